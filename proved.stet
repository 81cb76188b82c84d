// Laws that compare two calls of the library.

import ./shrimp_groups { Pond, analyze, believed, is_too_many, sample_of }
import ./src/sample { Milligrams }

// If one order of the weights gets an answer, no other order is refused. It gets the same groups,
// grades and evidence, to the last bit.
pub proof fn shuffling_changes_nothing(weights: [Milligrams], shuffled: [Milligrams], pond: Pond) {
  require is_permutation(weights, shuffled)

  claim if analyze(weights, pond) returns first {
    identical(analyze(shuffled, pond).groups, first.groups)
      and identical(analyze(shuffled, pond).grades, first.grades)
      and identical(analyze(shuffled, pond).evidence, first.evidence)
  }

  shuffling_keeps_the_sample(weights, shuffled, pond)
}

// The same is said of a shrimp, wherever it comes in the sample.
pub proof fn shuffling_keeps_each_shrimps_group(
  weights: [Milligrams],
  shuffled: [Milligrams],
  pond: Pond,
  from: Size,
  to: Size,
) {
  require is_permutation(weights, shuffled)
  require from < weights.size, to < shuffled.size, weights[from] == shuffled[to]

  claim if analyze(weights, pond) returns first {
    identical(analyze(shuffled, pond).shrimp[to], first.shrimp[from])
  }

  shuffling_keeps_the_sample(weights, shuffled, pond)
  shuffling_changes_nothing(weights, shuffled, pond)
}

proof fn shuffling_keeps_the_sample(weights: [Milligrams], shuffled: [Milligrams], pond: Pond) {
  require is_permutation(weights, shuffled)

  claim if sample_of(weights, pond) returns sample { identical(sample_of(shuffled, pond), sample) }

  prove is_permutation(believed(weights, pond), believed(shuffled, pond))
  prove believed(weights, pond).sorted() == believed(shuffled, pond).sorted()
}

// An answer has the groups, grades and evidence that the believed weights would get with no limit,
// to the last bit. If they would get one, so does the whole sample, unless it has too many strays.
pub proof fn setting_aside_changes_nothing(
  weights: [Milligrams],
  others: [Milligrams],
  pond: Pond,
) {
  require others == believed(weights, pond)

  spec unlimited = Pond { ..pond, heaviest_believed_mg: none }
  claim if analyze(weights, pond) returns first {
    identical(analyze(others, unlimited).groups, first.groups)
      and identical(analyze(others, unlimited).grades, first.grades)
      and identical(analyze(others, unlimited).evidence, first.evidence)
  }

  claim if analyze(others, unlimited) returns plain
      and not is_too_many(
        plain.shrimp.count(each => each.is_stray) + weights.size - others.size,
        weights.size,
      ) {
    analyze(weights, pond) succeeds
  }

  prove believed(others, unlimited) == others
  setting_aside_keeps_the_sample(weights, others, pond)
}

// The same is said of a believed shrimp, with the others or without them.
pub proof fn setting_aside_keeps_each_shrimps_group(
  weights: [Milligrams],
  others: [Milligrams],
  pond: Pond,
  from: Size,
  to: Size,
) {
  require others == believed(weights, pond)
  require from < weights.size, to < others.size, weights[from] == others[to]

  spec unlimited = Pond { ..pond, heaviest_believed_mg: none }
  claim if analyze(weights, pond) returns first {
    identical(analyze(others, unlimited).shrimp[to], first.shrimp[from])
  }

  setting_aside_keeps_the_sample(weights, others, pond)
  setting_aside_changes_nothing(weights, others, pond)
}

proof fn setting_aside_keeps_the_sample(weights: [Milligrams], others: [Milligrams], pond: Pond) {
  require others == believed(weights, pond)

  spec unlimited = Pond { ..pond, heaviest_believed_mg: none }
  claim if sample_of(weights, pond) returns sample {
    identical(sample_of(others, unlimited), sample)
  }

  claim if sample_of(others, unlimited) returns sample
      and not is_too_many(weights.size - others.size, weights.size) {
    identical(sample_of(weights, pond), sample)
  }

  prove believed(others, unlimited) == others
}
