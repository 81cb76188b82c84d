// A group is hard to catch, or too narrow for the scale, exactly when its rule says so (rule 9).

import random
import /shrimp_groups { Analysis, analyze, analyze_catches }
import /src/net { NetPoint }
import /src/ponds { Cohort, even_sample, fair_net, few_runts, ramp, tally, tray, typical_cast }
import ./helpers/answers { as_joint, summary }
import ./helpers/records { caught, fair_catch, gram_facts, gram_pond }
import ./helpers/rules { expect_answer }

// Returns whether each group is hard to catch, and whether it's too narrow.
fn warnings(analysis: Analysis) -> List<(Bool, Bool)> {
  analysis.groups.map(group => (group.is_hard_to_catch, group.is_too_narrow))
}

test "an even pond gets no warning" {
  analysis = analyze(even_sample, gram_pond())
  expect summary(as_joint(analysis)) == ["15.00 ± 1.38 g, 100.0%"]
}

test "runts that the net mostly misses are hard to catch" {
  analysis = analyze(even_sample + few_runts, gram_pond(ramp(6, 0.0, 7)))
  expect summary(as_joint(analysis)) == ["6.00 ± 1.26 g, 22.7%, hard", "15.00 ± 1.38 g, 77.3%"]
}

test "a chance of a tenth gets no warning, and one under it does" {
  (chance, is_hard) = each((0.1, false), (0.09, true))
  expect warnings(analyze(even_sample + few_runts, gram_pond(ramp(9, chance, 10))))
    == [(is_hard, false), (false, false)]
}

test "a better net only lifts a group's warning if it caught one of the group" {
  first = caught(even_sample + few_runts, ramp(6, 0.0, 7))
  alone = analyze_catches([first], gram_facts)
  expect summary(alone)[0].ends_with("22.7%, hard")
  expect summary(analyze_catches([first, fair_catch], gram_facts))
    == ["5.19 ± 1.01 g, 42.2%", "15.00 ± 1.36 g, 57.8%"]
  expect summary(analyze_catches([first, caught([15_000], fair_net)], gram_facts))
    == ["6.34 ± 1.14 g, 18.4%, hard", "15.00 ± 1.37 g, 81.6%"]
}

test "a better net's stray doesn't lift a warning" {
  catches = [caught(even_sample, ramp(13, 0.05, 14)), caught([40_000], fair_net)]
  analysis = analyze_catches(catches, gram_facts)
  expect analysis.shrimp[1][0].is_stray
    and analysis.groups[analysis.shrimp[1][0].group].is_hard_to_catch
}

test "nets that are poor at opposite ends of a group give no warning together" {
  light = caught(tally([(4, 12), (10, 13), (20, 14), (29, 15), (18, 16), (2, 17)]), tray(0.05, 16))
  heavy =
    caught(tally([(2, 13), (18, 14), (29, 15), (20, 16), (10, 17), (4, 18)]), ramp(13, 0.05, 14))
  for alone in [light, heavy] {
    expect analyze_catches([alone], gram_facts).groups.map(group => group.is_hard_to_catch)
      == [true]
  }

  expect summary(analyze_catches([light, heavy], gram_facts)) == ["15.00 ± 1.36 g, 100.0%"]
}

test "runts that nearly all read the same are too narrow for the scale" {
  analysis = analyze(even_sample + tally([(28, 3), (2, 4)]), gram_pond())
  expect summary(as_joint(analysis)) == ["3.07 ± 0.50 g, 23.6%, narrow", "15.00 ± 1.38 g, 76.4%"]
}

test "a group that's held at 3% of its mean gets no warning" {
  analysis = analyze(tally([(28, 30), (2, 31)]), gram_pond())
  expect analysis.groups[0].spread_mg == 0.03 * analysis.groups[0].mean_mg
  expect warnings(analysis) == [(false, false)]
}

test "a group can have both warnings" {
  analysis = analyze(even_sample + tally([(28, 3), (2, 4)]), gram_pond(ramp(9, 0.05, 10)))
  expect warnings(analysis) == [(true, true), (false, false)]
}

// The net may rise, fall or dip anywhere across the groups, and the runts may span a step or
// several.
test "each group has just the warnings that its rules give" (picks: [u8; 2], seed: u64) {
  set_time_limit(120s)
  var rng = random.new(seed), net = List<NetPoint>()
  for at in 0..6 {
    chance = [0.0, 0.02, 0.3, 0.5, 0.8, 0.9][rng.below(6)]
    net.push(NetPoint { weight_mg: u32(4_000 * at + rng.below(4_000)), chance })
  }

  net[picks[0] % 6].chance = 0.7
  cohorts = [
    Cohort { share: 0.4, mean: 4.0, spread: 0.3 + F64(picks[1] % 16) / 10.0 },
    Cohort { share: 0.6, mean: 16.0, spread: 2.5 },
  ]

  expect_answer(typical_cast(cohorts, net, 60, 1_000), gram_pond(net))
}
