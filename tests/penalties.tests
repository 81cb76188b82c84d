// An extra group has to beat the best simpler fit by more than its penalty (rule 2).

import random
import /shrimp_groups { analyze, analyze_catches }
import /src/model { plain_group }
import /src/ponds {
  Cohort, cast, coarse_net, example_net, fair_net, in_grams, ramp, split_pond, tally,
  three_way_pond,
}
import /src/sample { Milligrams }
import ./helpers/answers { means }
import ./helpers/excuses { answer_unless_excused }
import ./helpers/records { caught, gram_facts, gram_pond, pond }

// If the fit with one group were understated, a second would get in too easily.
test "the log-likelihood that a split has to beat is that of the best single curve" {
  weights = cast(split_pond, fair_net, 100, each<u64>(1, 2, 3))
  plain = model.log_likelihood(model.odds([plain_group(weights, 100)], weights, fair_net, 100.0))

  // The best curve does a little better than that one, by allowing for its cut at a weight of 0.
  analysis = analyze(weights, pond(fair_net))
  expect analysis.groups.size > 1
  expect analysis.evidence.log_likelihoods[0] is some(one) and plain <= one < plain + 0.3
}

const runts_and_a_near_split: List<Milligrams> =
  in_grams([4, 6, 21, 21, 21, 21, 22, 22, 22, 23, 25, 25, 26, 26, 27, 28])

test "a second group has to beat the one curve that leaves two runts as strays" {
  analysis = analyze(runts_and_a_near_split, gram_pond(ramp(2, 0.0, 9)))
  expect analysis.evidence.log_likelihoods[0] is some(one) and one >= -160.91
}

// Only the start that joins the two groups finds this fit. The other starts reach -190.1.
test "a second group has to beat the one curve that leaves a stray which isn't far" {
  weights = tally([(1, 9), (1, 19), (3, 20), (5, 21), (2, 22), (2, 23), (6, 24)])
  analysis = analyze(weights, gram_pond())
  expect analysis.evidence.log_likelihoods[0] is some(one) and one >= -187.15
  expect analysis.groups.size == 1
}

// Each shrimp may read a gram more or less. The net is level across the growers.
test "the log-likelihood that a second group has to beat is no worse than with the two joined" (
  seed: u64,
) {
  set_time_limit(120s)
  var rng = random.new(seed), weights = List<Milligrams>()
  for weight in runts_and_a_near_split { weights.push(weight + 1_000 * u32(rng.below(3)) - 1_000) }

  record = gram_pond(ramp(2, 0.0, 9))
  analysis = answer_unless_excused(weights, record) else return
  if analysis.groups.size != 2 { return }

  var members = List<Milligrams>()
  for at, shrimp in analysis.shrimp {
    if not shrimp.is_stray { members.push(weights[at]) }
  }

  plain = model.log_likelihood(
    model.odds([plain_group(members, members.size)], weights, record.net, 1_000.0)
  )
  expect analysis.evidence.log_likelihoods[0] is some(one) and one >= plain - 1e-3
}

test "three groups have to beat a fit with two, and not only a fit with one" {
  weights = cast(three_way_pond, coarse_net, 300, 1)
  expect analyze(weights, pond(coarse_net)).evidence.log_likelihoods
      is [some(one), some(two), some(three)]
    and one < two < three
}

test "the log-likelihood that a third group has to beat is no worse than with two of them joined" (
  picks: [u8; 3],
  seed: u64,
) {
  set_time_limit(120s)
  var weights = List<Milligrams>()
  for at, (mean, spread, least) in [(8.0, 1.2, 3), (20.0, 1.5, 3), (27.0, 1.2, 10)] {
    size = least + Int(picks[at] % 5)
    weights += cast([Cohort { share: 1.0, mean, spread }], fair_net, size, seed +% u64(at))
  }

  analysis = answer_unless_excused(weights, pond(fair_net)) else return
  if analysis.groups.size < 3 { return }
  for alone in [0, 2] {
    var parts = [List<Milligrams>(), List<Milligrams>()]
    for at, shrimp in analysis.shrimp { parts[Int(shrimp.group == alone)].push(weights[at]) }

    plain = model.log_likelihood(
      model.odds(parts.map(part => plain_group(part, weights.size)), weights, fair_net, 100.0)
    )
    expect analysis.evidence.log_likelihoods[1] is some(two) and two >= plain - 1e-3
  }
}

test "a third group doesn't get in because the best fit with two was missed" {
  tenths = [
    74, 74, 90, 102, 173, 200, 212, 235, 253, 255, 262, 271, 271, 274, 277, 278, 279, 292, 294, 311,
  ]

  weights = tenths.map(weight => Milligrams(weight * 100))
  expect means(analyze(weights, pond(example_net))) == [8.0, 26.0]
}

test "a third group isn't let in because the best fit with two has a group that reads the same" {
  weights = tally([(14, 5), (each(1, 0), 7), (14, 9), (30, 10), (33, 11), (20, 12), (2, 13)])
  expect analyze_catches([caught(weights, fair_net)], gram_facts) fails :overall(:flat_group(5_000))
}

// One shrimp is between the runts and the growers, so whether the runts are flat depends on the
// fit.
test "a third group has to beat two plain curves, even if the runts all read the same" (seed: u64) {
  set_time_limit(120s)
  var rng = random.new(seed)
  grams = 3 + rng.below(4)
  runts = tally([(8 + rng.below(20), grams), (1, grams + 2)])
  cohort = Cohort { share: 1.0, mean: F64(grams) + 5.0 + rng.float(), spread: 1.0 }
  var growers = cast([cohort], fair_net, 40 + rng.below(80), seed, 1_000)
  if rng.chance(0.5) {
    growers += tally([(rng.below(9), grams + 10), (rng.below(9), grams + 11)])
  }

  weights = runts + growers

  analysis = answer_unless_excused(weights, gram_pond()) else return
  expect analysis.groups.size >= 2
  if analysis.groups.size == 2 { return }

  var plain = [runts, growers].map(part => plain_group(part, weights.size))
  plain[0].spread_mg = max(plain[0].spread_mg, 500.0)
  two = model.log_likelihood(model.odds(plain, weights, fair_net, 1_000.0))
  expect analysis.evidence.log_likelihoods[2] is some(three)
    and three - two > 1.5 * F64(weights.size).ln()
}
