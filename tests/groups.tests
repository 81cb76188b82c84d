// A pond's groups are found, even small ones beside a large one.

import random
import /shrimp_groups { analyze, analyze_catches }
import /src/facts { PondFacts }
import /src/model { plain_group }
import /src/ponds {
  Cohort, cast, coarse_net, even_pond, fair_net, in_grams, ramp, split_pond, tally,
}
import /src/pool { Catch }
import /src/sample { Milligrams }
import ./helpers/answers { expect_counts, expect_groups, means }
import ./helpers/excuses { answer_unless_excused }
import ./helpers/records { caught, gram_facts, pond }
import ./helpers/rules { expect_rules }

test "an even pond has one group, through any net and on any scale" {
  (net, step) = (each(fair_net, coarse_net), each<Milligrams>(10, 1_000))
  weights = cast(even_pond, net, 200, each<u64>(1, 2), step)
  analysis = analyze(weights, pond(net, step))
  expect_rules(weights, pond(net, step), analysis)
  expect means(analysis) == [12.0]
}

test "a split pond has two groups, and its grades are the pond's and not the net's" {
  weights = cast(split_pond, coarse_net, 10_000, 1)
  analysis = analyze(weights, pond(coarse_net))
  expect_rules(weights, pond(coarse_net), analysis)
  expect means(analysis) == [7.0, 16.0]

  // These are the true pond's counts, from a table of the normal distribution.
  for at, truth in [20_010, 21_202, 28_788, 30_000] {
    expect (analysis.grades[at].count - truth).abs() < 1_500
  }

  // Ignoring the net's bias loses more than half of the lightest grade.
  expect analyze(weights, pond(fair_net)).grades[0].count < 10_000
}

test "a pond with three groups has three" {
  cohorts = [6.0, 14.0, 25.0].map(mean => Cohort { share: 1.0, mean, spread: mean / 8.0 })
  weights = cast(cohorts, coarse_net, 1_000, 1)
  analysis = analyze(weights, pond(coarse_net))
  expect_rules(weights, pond(coarse_net), analysis)
  expect means(analysis) == [6.0, 14.0, 25.0]
}

// Returns how many of 40 samples of 100 shrimp were found to have that many groups.
fn times_found(cohorts: [Cohort], group_count: Size) -> Int {
  List
    .filled_by(40, seed => cast(cohorts, coarse_net, 100, u64(seed)))
    .count(weights => analyze(weights, pond(coarse_net)).groups.size == group_count)
}

test "a sample of 100 nearly always tells an even pond from a split one" {
  set_time_limit(120s)
  expect times_found(even_pond, 1) >= 38
  expect times_found(split_pond, 2) >= 38
}

const big_shrimp: List<Milligrams> =
  tally([(1, 16), (3, 17), (6, 18), (9, 19), (12, 20), (9, 21), (6, 22), (3, 23), (1, 24)])

const three_sizes: List<Milligrams> =
  tally([(2, 3), (6, 4), (2, 5), (2, 8), (6, 9), (2, 10)]) + big_shrimp

fn expect_three_sizes(catches: [Catch], counts: [Int]) {
  analysis =
    analyze_catches(catches, PondFacts { ..gram_facts, grade_limits_mg: in_grams([6, 8, 15]) })
  expect_groups(analysis, [(4.0, 0.6), (9.0, 0.6), (20.0, 1.7)])
  expect_counts(analysis, counts)
}

test "two light groups aren't joined when a second net brings more big shrimp" {
  catches = [caught(three_sizes, fair_net), caught(big_shrimp + big_shrimp, ramp(13, 0.0, 14))]
  expect_three_sizes(catches, [14_185, 540, 13_895, 71_380])
}

test "two light groups aren't joined when most of one catch is heavier" {
  catches = [caught(three_sizes + big_shrimp + big_shrimp, fair_net)]
  expect_three_sizes(catches, [5_775, 220, 5_830, 88_175])
}

test "a small middle group is found beside a large one, with no gap between them" {
  weights = tally([(2, 3), (15, 4), (1, 7), (15, 8), (7, 9), (26, 10), (90, 11), (233, 12)])
    + tally([(266, 13), (193, 14), (114, 15), (28, 16), (9, 17), (1, 18)])
  analysis = analyze_catches([caught(weights, fair_net)], gram_facts)
  expect_groups(analysis, [(3.9, 0.5), (8.1, 0.5), (13.0, 1.4)])
}

// The reference has a curve on the shrimp of each true group, and owes nothing to the search.
fn expect_true_groups_do_no_better(seed: u64) {
  var rng = random.new(seed), parts = List<List<Milligrams>>(), mean = 4.0 + 2.0 * rng.float()
  large = rng.below(3)
  for at in 0..3 {
    size = if at == large { 60 + rng.below(240) } else { 4 + rng.below(12) }
    cohort = Cohort { share: 1.0, mean, spread: 0.3 + 0.04 * mean }
    parts.push(cast([cohort], fair_net, size, seed +% u64(at), 500))
    mean *= 1.8 + 0.6 * rng.float()
  }

  (weights, record) = (parts.flatten(), pond(fair_net, 500))
  analysis = answer_unless_excused(weights, record) else return

  // If all but one of a true group read the same, its best curve may be flat, and be thrown out.
  if parts.any(part => part.any(common => part.count(weight => weight != common) <= 1)) { return }

  var truth = parts.map(part => plain_group(part, weights.size))
  for edit group in truth { group.spread_mg = max(group.spread_mg, 250.0) }

  score = model.log_likelihood(model.odds(truth, weights, fair_net, 500.0))
  owed = F64(3 - analysis.groups.size) * analysis.evidence.penalty
  expect analysis.evidence.log_likelihoods[analysis.groups.size - 1] is some(chosen)
    and chosen >= score - owed - 1e-3
}

test "no fit of the true groups beats the answer, whichever of three is the large one" (seed: u64) {
  set_time_limit(120s)
  expect_true_groups_do_no_better(seed)
}

test "a small middle group isn't smeared across a large light one" {
  expect_true_groups_do_no_better(3_865_940_842_290_917_359)
}
