// Catches by different nets describe one pond together (rule 5).

import /shrimp_groups { analyze_catches }
import /src/ponds {
  Cohort, even_sample, fair_net, forty_runts, in_grams, ramp, scaled, sieve, ten_growers,
  three_way_pond, tray, typical_cast,
}
import /src/pool { Catch }
import ./helpers/answers { kilograms, summary }
import ./helpers/records { caught, coarse_catch, fair_catch, gram_facts, pond, wide_mesh }

test "a net that misses the runts adds to what's known of the others, and not to their share" {
  analysis = analyze_catches([coarse_catch, fair_catch], gram_facts)
  expect summary(analysis) == ["5.00 ± 0.64 g, 40.0%", "15.00 ± 1.36 g, 60.0%"]
  for at, count in [40_007, 59_986, 7] { expect (analysis.grades[at].count - count).abs() <= 20 }

  expect kilograms(analysis.grades).round() == 1_100.0
  expect analysis.evidence.penalty == 1.5 * F64(197).ln()
  expect analysis.evidence.log_likelihoods[1] is some(two) and two.to_fixed(2) == "-1745.09"
  expect analysis.shrimp.map(said => said.map(shrimp => Int(shrimp.group)))
    == [List.filled(97, 1), List.filled(40, 0) + List.filled(60, 1)]
}

test "nets that each miss a group tell of the whole pond together" {
  catches = [(sieve(1, 16, 0.0), 500), (ramp(11, 0.0, 13), 5_000)].map(((net, size)) => {
    Catch { weights_mg: typical_cast(three_way_pond, net, size, 500), net }
  })

  groups = analyze_catches(catches, pond(fair_net, 500).facts()).groups
  expect groups.size == 3
  for at, truth in three_way_pond {
    expect groups[at].share.is_near(truth.share, 0.005)
    expect groups[at].mean_mg.is_near(1_000.0 * truth.mean, 25.0)
    expect groups[at].spread_mg.is_near(1_000.0 * truth.spread, 25.0)
  }
}

test "a catch of one shrimp can complete a group" {
  first = caught(even_sample + in_grams([4, 5]), fair_net)
  analysis = analyze_catches([first, caught([6_000], tray())], gram_facts)
  expect summary(analysis) == ["5.00 ± 0.76 g, 2.9%", "15.00 ± 1.38 g, 97.1%"]
  expect analysis.shrimp.flatten()[97..].all(shrimp => shrimp.group == 0)
  expect summary(analyze_catches([first], gram_facts)) == ["15.00 ± 1.38 g, 100.0%", "strays: 2"]
}

test "only the ratios within each net matter" {
  weak = scaled(tray(), 1.0 / 64.0)
  expect analyze_catches([coarse_catch, caught(forty_runts + ten_growers, weak)], gram_facts)
    == analyze_catches([coarse_catch, caught(forty_runts + ten_growers, tray())], gram_facts)
}

// The tray's one grower stands for four, whatever the coarse net caught.
test "a catch's size says nothing about the shares, even if the nets hardly overlap" {
  cohort = Cohort { share: 1.0, mean: 15.0, spread: 1.4 }
  large = caught(typical_cast([cohort], wide_mesh, each(100, 3_000, 100_000), 1_000), wide_mesh)
  analysis = analyze_catches([large, caught(forty_runts + [15_000], tray())], gram_facts)
  expect analysis.groups[0].share.is_near(40.0 / 44.0, 0.001)
}
