// No group is just one reading of the scale (rule 3).

import /shrimp_groups { analyze }
import /src/ponds { Cohort, cast, coarse_net, even_sample, example_net, fair_net, ramp, tally }
import /src/sample { Milligrams }
import ./helpers/answers { as_joint, means, summary }
import ./helpers/excuses { is_excused }
import ./helpers/records { gram_pond, pond }
import ./helpers/rules { expect_answer, expect_rules }

test "shrimp that all read the same are refused" {
  weights = List.filled(each(3, 100), each<Milligrams>(1, 12_000, u32.max_value()))
  expect analyze(weights, pond(coarse_net, min(weights[0], 100))) fails :one_reading
}

test "shrimp that read the same but for one are one group" {
  weight = each<Milligrams>(100, 12_000, u32.max_value() - 100)
  weights = List.filled(each(2, 99), weight) + [weight + 100]
  analysis = analyze(weights, pond(coarse_net))
  expect_rules(weights, pond(coarse_net), analysis)
  expect analysis.groups.size == 1
  expect F64(weight) <= analysis.groups[0].mean_mg < F64(weight) + 34.0
}

test "weights aren't rounded to the step, so a milligram makes a second reading" {
  analysis = analyze([12_000, 12_000, 12_001], gram_pond())
  expect summary(as_joint(analysis)) == ["12.00 ± 0.50 g, 100.0%, narrow"]
  expect analyze([12_000, 12_000, 12_000], gram_pond()) fails :one_reading
}

test "a stray doesn't count as a group's second reading" {
  weights = List.filled(100, Milligrams(12_000)) + [120_000]
  expect analyze(weights, pond(coarse_net)) fails :one_reading
}

test "a fair net isn't blamed when all but the strays read the same" {
  weights: List<Milligrams> = [1_000, 1_000, 9_000, 9_000, 9_000, 45_000]
  expect analyze(weights, pond(fair_net, 1_000)) fails :flat_group(9_000)
}

test "three shrimp that read the same aren't a group, but are if one reads a step more" {
  var weights =
    [8, 8, 8, 14, 14, 15, 15, 16, 16, 29, 30, 31].map(grams => Milligrams(grams * 1_000))
  expect analyze(weights, pond(fair_net, 1_000)) fails :flat_group(8_000)

  weights[2] = 9_000
  analysis = analyze(weights, pond(fair_net, 1_000))
  expect_rules(weights, pond(fair_net, 1_000), analysis)
  expect analysis.groups.size == 3
}

test "runts that all read the same join the next group, if that fits nearly as well" {
  weights = [8, 8, 8, 13, 13, 14, 14, 16, 16, 29, 30, 31].map(grams => Milligrams(grams * 1_000))
  analysis = analyze(weights, pond(fair_net, 1_000))
  expect_rules(weights, pond(fair_net, 1_000), analysis)
  expect means(analysis) == [12.0, 30.0]
}

test "many runts that all read the same are refused, and not left out of the harvest" {
  weights = List.filled(31, Milligrams(4_000))
    + cast([Cohort { share: 1.0, mean: 26.0, spread: 1.7 }], fair_net, 269, 1, 1_000)
  expect analyze(weights, pond(coarse_net, 1_000)) fails :flat_group(4_000)
}

test "a tie is refused when its only neighbor belongs with another tie" {
  weights = tally([(22, 1), (1, 2), (18, 3)])
  expect analyze(weights, gram_pond()) fails :flat_group(3_000)
  expect is_excused(:flat_group(3_000), weights, gram_pond())
}

test "the ties of an ordinary sample are no excuse for refusing it" {
  expect not is_excused(:flat_group(1_000 * u32(each(12..=18))), even_sample, gram_pond())
}

// The runts are far below the growers, and the net is level across each, so they can be counted by
// hand.
test "an answer counts the runts, however many there are and however they tie" (
  picks: [u8; 5],
  seed: u64,
) {
  set_time_limit(120s)
  (count, grams) = (3 + Int(picks[0] % 60), 1 + u32(picks[1] % 3))
  heavier = Int(picks[2] % 3)
  runts = List.filled_by(count, at => Milligrams(1_000 * (grams + u32(at < heavier))))
  growers = [Cohort { share: 1.0, mean: 26.0, spread: 2.0 }]
  weights = runts + cast(growers, fair_net, 40 + Int(picks[3] % 100), seed, 1_000)

  chance = (F64(picks[4]) + 1.0) / 256.0
  net = ramp(10, chance, 12)
  analysis = analyze(weights, pond(net, 1_000)) catch problem {
    expect heavier == 0 and problem == :flat_group(runts[0])
    return
  }

  stand_for = F64(count) / chance
  expect F64(analysis.grades[0].count)
    .is_near(1e5 * stand_for / (stand_for + F64(weights.size - count)), 1_000.0)
}

// With so few readings to choose from, many of them tie.
test "a small sample on a coarse scale keeps the rules" (first: [u8; 9], rest: List<u8>) {
  grams = [1, 8, 9, 14, 16, 29, 30, 90]
  weights = (first[..] + rest).map(pick => Milligrams(grams[pick % 8] * 1_000))
  expect_answer(weights, pond(fair_net, 1_000))
}

// There may be more strays than shrimp that tie, on either side of them.
test "a sound net is never blamed, whatever is sampled with a few shrimp that tie" (
  ties: u8,
  picks: [u8; 4],
) {
  grams = [1, 2, 8, 10, 16, 45, 90, 900]
  others = picks[..each(2, 3, 4)].map(pick => Milligrams(grams[pick % 8] * 1_000))
  weights = List.filled(3 + ties % 2, Milligrams(9_000)) + others
  expect_answer(weights, pond(each(fair_net, example_net), 1_000))
}
