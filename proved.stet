// Laws that compare two calls of the library.

import ./shrimp_groups { Pond, analyze }
import ./src/net { Net }
import ./src/sample { Milligrams, Sample }

// If one order of the weights gets an answer, no other order is refused. It gets the same groups,
// grades and evidence, to the last bit.
pub proof fn shuffling_changes_nothing(weights: [Milligrams], shuffled: [Milligrams], pond: Pond) {
  require is_permutation(weights, shuffled)

  claim if analyze(weights, pond) returns first {
    identical(analyze(shuffled, pond).groups, first.groups)
      and identical(analyze(shuffled, pond).grades, first.grades)
      and identical(analyze(shuffled, pond).evidence, first.evidence)
  }

  shuffling_keeps_the_sample(weights, shuffled, pond)
}

// The same is said of a shrimp, wherever it comes in the sample.
pub proof fn shuffling_keeps_each_shrimps_group(
  weights: [Milligrams],
  shuffled: [Milligrams],
  pond: Pond,
  from: Size,
  to: Size,
) {
  require is_permutation(weights, shuffled)
  require from < weights.size, to < shuffled.size, weights[from] == shuffled[to]

  claim if analyze(weights, pond) returns first {
    identical(analyze(shuffled, pond).shrimp[to], first.shrimp[from])
  }

  shuffling_keeps_the_sample(weights, shuffled, pond)
  shuffling_changes_nothing(weights, shuffled, pond)
}

proof fn shuffling_keeps_the_sample(weights: [Milligrams], shuffled: [Milligrams], pond: Pond) {
  require is_permutation(weights, shuffled)

  claim if Net(pond.net) returns net and Sample(weights, net, pond.scale_step_mg) returns sample {
    identical(Sample(shuffled, net, pond.scale_step_mg), sample)
  }

  prove weights.sorted() == shuffled.sorted()
}
