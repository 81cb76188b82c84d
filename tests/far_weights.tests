// A far weight is always a stray, and hardly moves the curves (rule 15).

import random
import /shrimp_groups { JointAnalysis, analyze, analyze_catches }
import /src/evidence { Evidence }
import /src/facts { PondFacts }
import /src/model
import /src/net { NetPoint }
import /src/ponds {
  Cohort, cast, coarse_net, even_sample, fair_net, in_grams, ramp, slow_net, split_sample, tally,
}
import /src/sample { Milligrams }
import ./helpers/answers { counts_of, expect_counts, expect_groups, kilograms, summary }
import ./helpers/excuses { answer_unless_excused }
import ./helpers/records { believing, caught, gram_facts, gram_pond, pond, wide_mesh }
import ./helpers/rules { expect_rules }

const leaky_net: List<NetPoint> = ramp(8, 0.1, 12)

// Returns the answer for one catch, in which just the first weights have to be strays.
fn with_strays(
  strays: [Milligrams],
  others: [Milligrams],
  net: [NetPoint],
  record: PondFacts = gram_facts,
) -> JointAnalysis {
  analysis = analyze_catches([caught(strays + others, net)], record)
  expect analysis.shrimp[0].map(shrimp => shrimp.is_stray)
    == List.filled(strays.size, true) + List.filled(others.size, false)
  analysis
}

test "two far weights don't join the runts" {
  far = in_grams(each([40, 45], [37, 37]))
  analysis = with_strays(far, even_sample + in_grams([5, 7, 8, 9]), leaky_net)
  expect_groups(analysis, [(6.8, 1.2), (15.0, 1.4)])
  expect_counts(analysis, [24_780, 75_210, 10])
  expect kilograms(analysis.grades).round() == 1_296.0
}

test "two far weights don't join a small heavy group" {
  weights = tally([(5, 5), (19, 6), (26, 7), (26, 8), (13, 9)])
    + in_grams([10, 15, 15, 15, 16, 16, 18, 19, 19, 21, 22])
  net = [NetPoint { weight_mg: 17_000, chance: 1.0 }, NetPoint { weight_mg: 25_000, chance: 0.2 }]
  analysis = with_strays(in_grams([51, 59]), weights, net)
  expect_counts(analysis, [87_490, 9_570, 2_940])
  expect kilograms(analysis.grades).round() == 858.0
}

test "two far light weights don't make a group with two runts" {
  weights = in_grams([6, 8])
    + tally([(4, 11), (11, 12), (12, 13), (22, 14), (19, 15), (15, 16), (9, 17), (6, 18)])
  analysis = with_strays([1_300, 1_400], weights, leaky_net)
  expect_groups(analysis, [(14.3, 2.1)])
  expect_counts(analysis, [2_240, 97_400, 360])
}

test "two far weights don't make a group with one that isn't far" {
  analysis = with_strays(in_grams([40, 110, 120]), even_sample, fair_net)
  expect analysis.groups.size == 1 and kilograms(analysis.grades).round() == 1_500.0
}

test "two giants that aren't far are strays, behind two that are" {
  giants = in_grams([60, 61, 150, 160])
  expect model.near(giants + even_sample) == giants[..2] + even_sample

  analysis = with_strays(giants, even_sample, fair_net)
  expect summary(analysis) == ["15.00 ± 1.38 g, 100.0%", "strays: 4"]
  expect counts_of(analysis.grades) == [14, 99_972, 14]
  expect kilograms(analysis.grades).round() == 1_500.0
}

test "a far weight is put in the group at its end, and lowers every fit's score alike" {
  analysis = with_strays([500, 40_000], split_sample, fair_net)
  expect analysis.shrimp[0][..2].map(each => (each.group, each.confidence)) == [(0, 0.0), (1, 0.0)]

  without = analyze(split_sample, gram_pond())
  expect counts_of(analysis.grades) == [40_005, 59_990, 5]
  expect counts_of(without.grades) == [40_005, 59_990, 5]
  for at in 0..3 {
    expect without.evidence.log_likelihoods[at] is some(before)
      and analysis.evidence.log_likelihoods[at] is some(after)
      and (before - after).is_near(32.31, 0.01)
  }
}

test "two far weights among eight are strays" {
  weights: List<Milligrams> = [3_800, 4_200, 8_600, 9_100, 9_400, 9_600]
  record = PondFacts { ..gram_facts, scale_step_mg: 100 }
  analysis = with_strays([19_900, 34_400], weights, fair_net, record)
  expect_groups(analysis, [(7.4, 2.5)])
  expect kilograms(analysis.grades).round() == 745.0
}

test "a far weight is still believed, and counts toward too many strays" {
  weights = even_sample[..30] + in_grams([2, 3, 40, 45])
  analysis = analyze_catches([caught(weights, fair_net)], believing(60).facts())
  expect analysis.evidence.penalty == 1.5 * F64(34).ln()
  expect analyze_catches([caught(weights, wide_mesh)], gram_facts) fails :in_catch(
    0,
    :uncatchable(2_000),
  )

  more = [caught(weights + [150_000], fair_net)]
  expect analyze_catches(more, believing(60).facts()) fails :overall(:too_many_strays(5))
}

test "whether a weight is far goes by the believed weights of all the catches" {
  first = caught(even_sample + in_grams([5, 7, 8, 9, 150]), leaky_net)
  analysis = analyze_catches([first, caught(in_grams([40, 45]), fair_net)], believing(60).facts())
  expect analysis.shrimp[1].all(shrimp => shrimp.is_stray and shrimp.confidence == 0.0)
  expect_counts(analysis, [24_780, 75_210, 10])
}

test "a far weight is no second reading, even within a step of the others" {
  catches = [caught(tally([(6, 1)]) + [100], fair_net)]
  expect analyze_catches(catches, gram_facts) fails :overall(:one_reading)
}

// The sample has a small group at one end, which a wide curve could join to the far weights.
test "far weights at either end are strays, and hardly move the curves" (seed: u64) {
  set_time_limit(120s)
  var rng = random.new(seed)
  record = pond([fair_net, coarse_net, slow_net][rng.below(3)], 1_000)
  few = Cohort { share: 1.0, mean: [7.0, 24.0][rng.below(2)], spread: 1.2 }
  real = even_sample + cast([few], fair_net, 3 + rng.below(5), seed, 1_000)
  sorted = real.sorted()

  var far = List<Milligrams>()
  for _ in 0..rng.below(3) {
    far.push(2 * sorted[real.size - 1] + 1 + u32(rng.below(20_000)))
  }

  for _ in 0..rng.below(3) { far.push((sorted[0] - 1) / u32(3 + rng.below(3))) }

  analysis = answer_unless_excused(far + real, record) else return
  expect analysis.shrimp[..far.size].all(shrimp => shrimp.is_stray)
  expect_rules(far + real, record, analysis)

  // Far weights add to the penalty, which can tip the number of groups.
  without = analyze(real, record)
  expect Evidence { ..without.evidence, penalty: analysis.evidence.penalty }.group_count()
    == analysis.groups.size
  if analysis.groups.size != without.groups.size { return }

  for at, group in analysis.groups {
    expect group.mean_mg.is_near(without.groups[at].mean_mg, 10.0)
    expect group.spread_mg.is_near(without.groups[at].spread_mg, 10.0)
    expect group.share.is_near(without.groups[at].share, 0.001)
  }
}
