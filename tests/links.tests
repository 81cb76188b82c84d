// Catches only get an answer if they're all linked (rule 10).

import /shrimp_groups { JointAnalysis, analyze_catches }
import /src/ponds {
  even_sample, fair_net, forty_runts, in_grams, ramp, scaled, sixty_growers, ten_growers, tray,
}
import /src/pool { Catch }
import ./helpers/answers { counts_of, kilograms, summary }
import ./helpers/records { believing, caught, coarse_catch, fair_catch, gram_facts }

fn with_tray(least: F64) -> JointAnalysis {
  analyze_catches([coarse_catch, caught(forty_runts + ten_growers, tray(least))], gram_facts)
}

test "a tray is linked to a coarse net if it catches a tenth of the big shrimp" {
  expect summary(with_tray(0.25)) == ["5.00 ± 0.64 g, 50.0%", "15.00 ± 1.35 g, 50.0%"]
  expect kilograms(with_tray(0.25).grades).round() == 1_000.0
  expect summary(with_tray(0.1)) == ["5.00 ± 0.64 g, 28.6%", "15.00 ± 1.35 g, 71.4%"]
  expect with_tray(0.09) fails :unlinked
}

test "nets that don't overlap are refused, until a third has caught what links them" {
  apart: List<Catch> = [coarse_catch, caught(forty_runts, tray(0.0))]
  expect analyze_catches(apart, gram_facts) fails :unlinked
  expect analyze_catches(apart + [caught([], fair_net)], gram_facts) fails :unlinked

  analysis = analyze_catches(apart + [fair_catch], gram_facts)
  expect summary(analysis) == ["5.00 ± 0.64 g, 40.0%", "15.00 ± 1.36 g, 60.0%"]
  expect analysis.evidence.log_likelihoods[1] is some(two) and two.to_fixed(2) == "-2064.23"
}

test "catches that their net is poor at are linked by the same points, and not by the same shape" {
  net = ramp(20, 0.0625, 21)
  halved = scaled(net, 0.5)
  expect summary(
    analyze_catches([caught(even_sample, net), caught(sixty_growers, net)], gram_facts)
  ) == ["15.00 ± 1.35 g, 100.0%, hard"]
  expect analyze_catches(
    [caught(even_sample, net), caught(sixty_growers, halved)],
    gram_facts,
  ) fails :unlinked
}

test "a weight that's set aside is no link" {
  net = tray(0.0) + ramp(100, 0.0, 101)
  catches = [coarse_catch, caught(forty_runts + in_grams([150]), net)]
  expect analyze_catches(catches, believing(60).facts()) fails :unlinked
}

test "a far weight can be the only link" {
  far = caught([150_000], ramp(100, 0.0, 101))
  analysis = analyze_catches([caught(even_sample, fair_net), far], gram_facts)
  expect analysis.shrimp[1][0].is_stray
  expect counts_of(analysis.grades) == [14, 99_972, 14]
  expect analyze_catches([caught(even_sample, tray(0.0, 50)), far], gram_facts) fails :unlinked
}
