// Weights above the heaviest believed change nothing, unless there are too many (rule 8).

import random
import /shrimp_groups { Analysis, JointAnalysis, analyze, analyze_catches }
import /src/facts { Pond }
import /src/mixture { Membership }
import /src/net { NetPoint }
import /src/ponds { even_sample, fair_net, in_grams, ramp, tally }
import /src/sample { Milligrams }
import ./helpers/answers { counts_of, kilograms }
import ./helpers/records {
  believing, caught, coarse_catch, gram_facts, gram_pond, seed_of_tied_runts, simulated,
}

// Returns the answer with so many more shrimp after its own, which were set aside.
fn with_set_aside(analysis: Analysis, count: Size) -> Analysis {
  stray = Membership { group: analysis.groups.size - 1, confidence: 0.0, is_stray: true }
  Analysis { ..analysis, shrimp: analysis.shrimp + List.filled(count, stray) }
}

test "three lost decimal points add nothing to the harvest, if the farm doesn't believe them" {
  weights = even_sample + in_grams([140, 150, 160])
  analysis = analyze(weights, believing(60))
  expect kilograms(analysis.grades).round() == 1_500.0
  expect counts_of(analysis.grades) == [14, 99_972, 14]
  expect analysis.evidence.penalty == 1.5 * F64(97).ln()
  expect analysis == with_set_aside(analyze(even_sample, gram_pond()), 3)

  expect kilograms(analyze(weights, gram_pond()).grades).round() == 1_905.0
}

test "a weight at the heaviest believed is believed, and one above it isn't" {
  expect analyze(even_sample, believing(18)) == analyze(even_sample, gram_pond())
  expect not analyze(even_sample, believing(18)).shrimp.any(shrimp => shrimp.is_stray)
  expect analyze(even_sample, believing(17))
    == with_set_aside(analyze(even_sample[..93], gram_pond()), 4)
  expect analyze(even_sample, believing(16)) fails :too_many_strays(14)
  expect analyze(even_sample, believing(5)) fails :too_many_strays(97)
}

test "a catch that's all set aside only adds its strays" {
  alone = analyze_catches([coarse_catch], gram_facts)
  strays = List.filled(10, Membership { group: 0, confidence: 0.0, is_stray: true })
  expect analyze_catches(
    [coarse_catch, caught(tally([(10, 150)]), fair_net)],
    believing(60).facts(),
  ) == JointAnalysis { ..alone, shrimp: alone.shrimp + [strays] }

  catches = [coarse_catch, caught(tally([(11, 150)]), fair_net)]
  expect analyze_catches(catches, believing(60).facts()) fails :overall(:too_many_strays(11))
}

test "up to a tenth of all that were weighed may be set aside" {
  expect analyze(even_sample + tally([(10, 150)]), believing(60))
    == with_set_aside(analyze(even_sample, gram_pond()), 10)
  expect analyze(even_sample + tally([(11, 150)]), believing(60)) fails :too_many_strays(11)
}

test "the fit's strays count with those set aside, unless those alone are too many" {
  record = Pond { ..believing(60), net: ramp(9, 1e-30, 10) }
  weights = even_sample + in_grams([6, 7, 8])
  expect analyze(weights + tally([(7, 150)]), record).shrimp.count(each => each.is_stray) == 10
  expect analyze(weights + tally([(8, 150)]), record) fails :too_many_strays(11)
  expect analyze(weights + tally([(11, 150)]), record) fails :too_many_strays(14)
  expect analyze(weights + tally([(12, 150)]), record) fails :too_many_strays(12)
}

// The heaviest believed is at or just above the heaviest real weight. The others come anywhere in
// the sample, and the net can't catch the heaviest of them.
fn expect_set_aside_changes_nothing(set_aside: Size, margin_mg: u32, seed: u64) {
  (simulated_weights, usual) = simulated(seed)
  real = simulated_weights.filter(weight => weight < 100_000)
  heaviest_believed = Milligrams((real.max() else panic("there are shrimp")) + margin_mg)
  unlimited = Pond { ..usual, net: usual.net + [NetPoint { weight_mg: 900_000, chance: 0.0 }] }
  record = Pond { ..unlimited, heaviest_believed_mg: heaviest_believed }

  var weights = copy real, rng = random.new(seed)
  for _ in 0..set_aside {
    excess = [u32(1), 100, 150_000, 15_000_000][rng.below(4)]
    weights.insert(rng.below(weights.size + 1), heaviest_believed + excess)
  }

  if set_aside > weights.size / 10 {
    expect analyze(weights, record) fails :too_many_strays(set_aside)
    return
  }

  var expected = analyze(real, unlimited) catch problem {
    expect analyze(weights, record) fails problem
    return
  }

  stray = Membership { group: expected.groups.size - 1, confidence: 0.0, is_stray: true }
  for at, weight in weights {
    if weight > heaviest_believed { expected.shrimp.insert(at, stray) }
  }

  marked = expected.shrimp.count(shrimp => shrimp.is_stray)
  if marked > weights.size / 10 {
    expect analyze(weights, record) fails :too_many_strays(marked)
  } else {
    expect analyze(weights, record) == expected
  }
}

test "weights above the heaviest believed change nothing, unless there are too many strays" (
  picks: [u8; 2],
  seed: u64,
) {
  set_time_limit(120s)
  expect_set_aside_changes_nothing(picks[0] % 8, picks[1] % 3, seed)
}

test "weights above the heaviest believed don't change a refusal for runts that tie" {
  (weights, record) = simulated(seed_of_tied_runts)
  expect analyze(weights, record) fails :flat_group(6_000)
  expect_set_aside_changes_nothing(each(0, 3), 0, seed_of_tied_runts)
}
