// The answer describes the pond, and not the net (rule 5).

import /shrimp_groups { analyze }
import /src/net { NetPoint }
import /src/ponds {
  Cohort, cast, coarse_net, fair_net, ramp, scaled, slow_net, split_pond, three_way_pond,
  typical_cast,
}
import /src/sample { Milligrams }
import ./helpers/records { pond }

// The net is level across each clump, so the pond's counts can be worked out by hand.
test "each caught shrimp stands for as many as slipped through" (
  runts: u8,
  growers: u8,
  runt_chance: u8,
  grower_chance: u8,
) {
  set_time_limit(120s)
  counts = [runts, growers].map(count => Int(count % 20) + 3)
  chances = [runt_chance, grower_chance].map(chance => (F64(chance) + 1.0) / 256.0)
  weights = List.filled_by(counts[0], at => Milligrams(4_000 + at % 3 * 100))
    + List.filled_by(counts[1], at => Milligrams(25_000 + at % 3 * 100))
  net = [
    NetPoint { weight_mg: 10_000, chance: chances[0] },
    NetPoint { weight_mg: 12_000, chance: chances[1] },
  ]

  // The fit leaves up to 6.2 parts in 100,000 of a clump to the strays. That moves a count by up to
  // 1.6 shrimp, and rounding moves it by 0.5.
  (light, heavy) = (F64(counts[0]) / chances[0], F64(counts[1]) / chances[1])
  expect F64(analyze(weights, pond(net)).grades[0].count)
    .is_near(1e5 * light / (light + heavy), 2.1)
}

test "nets with opposite biases tell of the same pond" {
  net = each(fair_net, coarse_net, slow_net)
  analysis = analyze(cast(three_way_pond, net, 20_000, 1), pond(net))
  expect analysis.groups.size == 3
  for at, group in analysis.groups {
    truth = three_way_pond[at]
    expect group.share.is_near(truth.share, 0.015)
    expect group.mean_mg.is_near(1_000.0 * truth.mean, 100.0)
    expect group.spread_mg.is_near(1_000.0 * truth.spread, 100.0)
  }
}

test "only the ratios between a net's chances matter" {
  weights = cast(split_pond, coarse_net, 100, 1)
  smaller = scaled(coarse_net, 1.0 / 64.0)
  expect analyze(weights, pond(smaller)) == analyze(weights, pond(coarse_net))
}

test "runts at the edge of the mesh aren't overcounted on a scale that shows whole grams" {
  net = ramp(6, 0.0, 8)
  analysis = analyze(typical_cast(split_pond, net, 2_000, 1_000), pond(net, 1_000))
  for at, truth in [20_010, 21_202, 28_788, 30_000] {
    expect (analysis.grades[at].count - truth).abs() < 500
  }
}

test "runts that differ by less than a step of the scale aren't overcounted" {
  cohorts = [
    Cohort { share: 0.4, mean: 4.0, spread: 0.5 },
    Cohort { share: 0.6, mean: 16.0, spread: 2.5 },
  ]
  net = ramp(3, 0.0, 8)
  analysis = analyze(typical_cast(cohorts, net, 5_000, 1_000), pond(net, 1_000))
  expect analysis.groups[0].share.is_near(0.4, 0.01)
}

// The mesh begins to hold shrimp somewhere in the two spreads below their mean.
test "a sample with no luck in it gives the true pond, whatever the mesh and the scale" (
  picks: [u8; 4],
) {
  set_time_limit(120s)
  [size, coarseness, opening, slope] =
    picks.map(pick => F64(pick) / 255.0) else panic("there are four picks")
  truth = Cohort { share: 1.0, mean: 8.0 + 8.0 * size, spread: 2.0 }
  step = 500 + (1_400.0 * coarseness).to_int_clamped(0, 1_400)
  slips_mg = (1_000.0 * truth.mean - 1_000.0 - 3_000.0 * opening).to_int_clamped(0, 16_000)
  holds_mg = slips_mg + 1 + (3_000.0 * slope).to_int_clamped(0, 3_000)
  net = [
    NetPoint { weight_mg: u32(slips_mg), chance: 0.0 },
    NetPoint { weight_mg: u32(holds_mg), chance: 1.0 },
  ]

  [group] = analyze(typical_cast([truth], net, 2_000, step), pond(net, u32(step))).groups
    else panic("an even pond has one group")
  expect group.mean_mg.is_near(1_000.0 * truth.mean, 50.0)
  expect group.spread_mg.is_near(1_000.0 * truth.spread, 25.0)
}

test "a group that spans only a few readings is the true one, whichever way the net slopes" (
  picks: [u8; 3],
  is_rising: Bool,
) {
  mean_mg = 5_000 + 30 * u32(picks[0])
  truth = Cohort { share: 1.0, mean: F64(mean_mg) / 1_000.0, spread: 0.5 + F64(picks[1]) / 510.0 }
  reach = 1_000 + 10 * u32(picks[2])
  net = [
    NetPoint { weight_mg: mean_mg - reach, chance: F64(Int(not is_rising)) },
    NetPoint { weight_mg: mean_mg + reach, chance: F64(Int(is_rising)) },
  ]

  [group] = analyze(typical_cast([truth], net, 2_000, 1_000), pond(net, 1_000)).groups
    else panic("an even pond has one group")
  expect group.mean_mg.is_near(1_000.0 * truth.mean, 50.0)
  expect group.spread_mg.is_near(1_000.0 * truth.spread, 25.0)
}
