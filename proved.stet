// Laws that compare two calls of the library.

import ./shrimp_groups { PondFacts, analyze_catches, is_too_many, sample_of }
import ./src/net { is_sound }
import ./src/pool { Catch, believed, weighed }

// If some catches get an answer, so do any with the same shrimp from the same nets, however they're
// ordered or split. They get the same groups, grades and evidence, to the last bit.
pub proof fn shuffling_changes_nothing(catches: [Catch], shuffled: [Catch], pond: PondFacts) {
  require is_permutation(weighed(catches), weighed(shuffled)), has_sound_nets(shuffled)

  claim if analyze_catches(catches, pond) returns first {
    identical(analyze_catches(shuffled, pond).groups, first.groups)
      and identical(analyze_catches(shuffled, pond).grades, first.grades)
      and identical(analyze_catches(shuffled, pond).evidence, first.evidence)
  }

  shuffling_keeps_the_sample(catches, shuffled, pond)
}

// A catch with no shrimp is still refused for a faulty net.
spec fn has_sound_nets(catches: [Catch]) -> Bool {
  every haul in catches { is_sound(haul.net) }
}

// The same is said of a shrimp, wherever it comes in the catches.
pub proof fn shuffling_keeps_each_shrimps_group(
  catches: [Catch],
  shuffled: [Catch],
  pond: PondFacts,
  from: Size,
  to: Size,
) {
  require is_permutation(weighed(catches), weighed(shuffled)), has_sound_nets(shuffled)
  require from < weighed(catches).size, to < weighed(shuffled).size
  require identical(weighed(catches)[from], weighed(shuffled)[to])

  claim if analyze_catches(catches, pond) returns first {
    identical(analyze_catches(shuffled, pond).shrimp.flatten()[to], first.shrimp.flatten()[from])
  }

  shuffling_keeps_the_sample(catches, shuffled, pond)
  shuffling_changes_nothing(catches, shuffled, pond)
}

proof fn shuffling_keeps_the_sample(catches: [Catch], shuffled: [Catch], pond: PondFacts) {
  require is_permutation(weighed(catches), weighed(shuffled)), has_sound_nets(shuffled)

  claim if sample_of(catches, pond) returns sample { identical(sample_of(shuffled, pond), sample) }
}

// An answer has the groups, grades and evidence that the believed weights would get with no limit,
// to the last bit. If they would get one, so does the whole sample, unless it has too many strays.
pub proof fn setting_aside_changes_nothing(catches: [Catch], others: [Catch], pond: PondFacts) {
  require identical(weighed(others), believed(catches, pond.heaviest_believed_mg))
  require has_sound_nets(catches), has_sound_nets(others)

  spec unlimited = PondFacts { ..pond, heaviest_believed_mg: none }
  claim if analyze_catches(catches, pond) returns first {
    identical(analyze_catches(others, unlimited).groups, first.groups)
      and identical(analyze_catches(others, unlimited).grades, first.grades)
      and identical(analyze_catches(others, unlimited).evidence, first.evidence)
  }

  spec total = weighed(catches).size
  claim if analyze_catches(others, unlimited) returns plain
      and not is_too_many(
        plain.shrimp.flatten().count(each => each.is_stray) + total - weighed(others).size,
        total,
      ) {
    analyze_catches(catches, pond) succeeds
  }

  setting_aside_keeps_the_sample(catches, others, pond)
}

// The same is said of a believed shrimp, with the others or without them.
pub proof fn setting_aside_keeps_each_shrimps_group(
  catches: [Catch],
  others: [Catch],
  pond: PondFacts,
  from: Size,
  to: Size,
) {
  require identical(weighed(others), believed(catches, pond.heaviest_believed_mg))
  require has_sound_nets(catches), has_sound_nets(others)
  require from < weighed(catches).size, to < weighed(others).size
  require identical(weighed(catches)[from], weighed(others)[to])

  spec unlimited = PondFacts { ..pond, heaviest_believed_mg: none }
  claim if analyze_catches(catches, pond) returns first {
    identical(analyze_catches(others, unlimited).shrimp.flatten()[to], first.shrimp.flatten()[from])
  }

  setting_aside_keeps_the_sample(catches, others, pond)
  setting_aside_changes_nothing(catches, others, pond)
}

proof fn setting_aside_keeps_the_sample(catches: [Catch], others: [Catch], pond: PondFacts) {
  require identical(weighed(others), believed(catches, pond.heaviest_believed_mg))
  require has_sound_nets(catches), has_sound_nets(others)

  spec unlimited = PondFacts { ..pond, heaviest_believed_mg: none }
  claim if sample_of(catches, pond) returns sample {
    identical(sample_of(others, unlimited), sample)
  }

  spec total = weighed(catches).size
  claim if sample_of(others, unlimited) returns sample
      and not is_too_many(total - weighed(others).size, total) {
    identical(sample_of(catches, pond), sample)
  }
}
