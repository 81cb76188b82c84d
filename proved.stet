// Laws that compare two calls of the library.

import ./shrimp_groups { JointAnalysis, analyze_catches }
import ./src/facts { PondFacts }
import ./src/harvest { SmallestLot }
import ./src/intake { sample_of }
import ./src/net { is_sound }
import ./src/pool { Catch, believed, weighed }
import ./src/sample { order_is_forgotten }
import ./src/strays { is_too_many }

// If some catches get an answer, so do any with the same shrimp from the same nets, however they're
// ordered or split. They get the same groups, grades and evidence, to the last bit.
pub proof fn shuffling_changes_nothing(catches: [Catch], shuffled: [Catch], pond: PondFacts) {
  require is_permutation(weighed(catches), weighed(shuffled)), has_sound_nets(shuffled)

  claim not (analyze_catches(catches, pond) succeeds and analyze_catches(shuffled, pond) fails)
  claim if analyze_catches(catches, pond) returns first
      and analyze_catches(shuffled, pond) returns second {
    tell_of_the_same_pond(first, second)
  }

  believed_shrimp_decide_the_answer(catches, pond, shuffled, pond)
}

// A catch with no shrimp is still refused for a faulty net.
spec fn has_sound_nets(catches: [Catch]) -> Bool {
  every haul in catches { is_sound(haul.net) }
}

spec fn tell_of_the_same_pond(a: JointAnalysis, b: JointAnalysis) -> Bool {
  identical(a.groups, b.groups)
    and identical(a.grades, b.grades)
    and identical(a.evidence, b.evidence)
}

// The same is said of a shrimp, wherever it comes in the catches.
pub proof fn shuffling_keeps_each_shrimps_group(
  catches: [Catch],
  shuffled: [Catch],
  pond: PondFacts,
  from: Size,
  to: Size,
) {
  require is_permutation(weighed(catches), weighed(shuffled)), has_sound_nets(shuffled)
  require from < weighed(catches).size, to < weighed(shuffled).size
  require identical(weighed(catches)[from], weighed(shuffled)[to])

  claim if analyze_catches(catches, pond) returns first
      and analyze_catches(shuffled, pond) returns second {
    identical(first.shrimp.flatten()[from], second.shrimp.flatten()[to])
  }

  believed_shrimp_decide_the_sample(catches, pond, shuffled, pond)
}

// An answer has the groups, grades and evidence that the believed weights would get with no limit,
// to the last bit. If they would get one, so does the whole sample, unless it has too many strays.
pub proof fn setting_aside_changes_nothing(catches: [Catch], others: [Catch], pond: PondFacts) {
  require identical(weighed(others), believed(catches, pond.heaviest_believed_mg))
  require has_sound_nets(catches), has_sound_nets(others)

  spec unlimited = PondFacts { ..pond, heaviest_believed_mg: none }
  claim not (analyze_catches(catches, pond) succeeds and analyze_catches(others, unlimited) fails)
  claim if analyze_catches(catches, pond) returns first
      and analyze_catches(others, unlimited) returns second {
    tell_of_the_same_pond(first, second)
  }

  spec total = weighed(catches).size
  claim if analyze_catches(others, unlimited) returns plain
      and analyze_catches(catches, pond) fails {
    is_too_many(
      plain.shrimp.flatten().count(each => each.is_stray) + total - weighed(others).size,
      total,
    )
  }

  believed_shrimp_decide_the_answer(catches, pond, others, unlimited)
  believed_shrimp_decide_the_answer(others, unlimited, catches, pond)
}

// The same is said of a believed shrimp, with the others or without them.
pub proof fn setting_aside_keeps_each_shrimps_group(
  catches: [Catch],
  others: [Catch],
  pond: PondFacts,
  from: Size,
  to: Size,
) {
  require identical(weighed(others), believed(catches, pond.heaviest_believed_mg))
  require has_sound_nets(others), from < weighed(catches).size, to < weighed(others).size
  require identical(weighed(catches)[from], weighed(others)[to])

  spec unlimited = PondFacts { ..pond, heaviest_believed_mg: none }
  claim if analyze_catches(catches, pond) returns first
      and analyze_catches(others, unlimited) returns second {
    identical(first.shrimp.flatten()[from], second.shrimp.flatten()[to])
  }

  prove identical(believed(others, none), weighed(others))
  believed_shrimp_decide_the_sample(catches, pond, others, unlimited)
}

// Whatever the smallest lot, the same records get an answer, and only its grades can differ.
pub proof fn the_smallest_lot_only_changes_the_grades(
  catches: [Catch],
  pond: PondFacts,
  smallest_lot: SmallestLot?,
) {
  spec other = PondFacts { ..pond, smallest_lot }
  claim not (analyze_catches(catches, pond) succeeds and analyze_catches(catches, other) fails)
  claim if analyze_catches(catches, pond) returns first
      and analyze_catches(catches, other) returns second {
    identical(first.groups, second.groups)
      and identical(first.evidence, second.evidence)
      and identical(first.shrimp.flatten(), second.shrimp.flatten())
  }
}

proof fn believed_shrimp_decide_the_answer(
  a: [Catch],
  pond_a: PondFacts,
  b: [Catch],
  pond_b: PondFacts,
) {
  require is_permutation(
    believed(a, pond_a.heaviest_believed_mg),
    believed(b, pond_b.heaviest_believed_mg),
  )
  require has_sound_nets(b)
  require pond_b == PondFacts { ..pond_a, heaviest_believed_mg: pond_b.heaviest_believed_mg }

  claim if analyze_catches(a, pond_a) returns first and analyze_catches(b, pond_b) returns second {
    tell_of_the_same_pond(first, second)
  }

  claim if analyze_catches(a, pond_a) returns first and analyze_catches(b, pond_b) fails {
    strays = first.shrimp.flatten().count(each => each.is_stray)
    is_too_many(strays + weighed(b).size - weighed(a).size, weighed(b).size)
  }

  believed_shrimp_decide_the_sample(a, pond_a, b, pond_b)
}

proof fn believed_shrimp_decide_the_sample(
  a: [Catch],
  pond_a: PondFacts,
  b: [Catch],
  pond_b: PondFacts,
) {
  require is_permutation(
    believed(a, pond_a.heaviest_believed_mg),
    believed(b, pond_b.heaviest_believed_mg),
  )
  require has_sound_nets(b), pond_a.scale_step_mg == pond_b.scale_step_mg

  spec of_a = believed(a, pond_a.heaviest_believed_mg)
  spec of_b = believed(b, pond_b.heaviest_believed_mg)
  claim if sample_of(a, pond_a) returns sample and sample_of(b, pond_b) returns other {
    identical(other, sample)
  }

  claim if sample_of(a, pond_a) succeeds and sample_of(b, pond_b) fails {
    is_too_many(weighed(b).size - of_b.size, weighed(b).size)
  }

  if pool.nets_of(a, pond_a.heaviest_believed_mg) returns nets
      and pool.nets_of(b, pond_b.heaviest_believed_mg) returns others {
    pool.shrimp_decide_the_nets(nets, others, of_a, of_b)
    if pool.shrimp_of(a, nets, pond_a.heaviest_believed_mg) returns first
        and pool.shrimp_of(b, nets, pond_b.heaviest_believed_mg) returns second {
      order_is_forgotten(first, second, nets, pond_a.scale_step_mg)
    }
  }
}
