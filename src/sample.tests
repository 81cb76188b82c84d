import ./net { NetPoint }
import ./ponds { caught_by, fair_net, ramp }

const rising_net: List<NetPoint> = ramp(4, 0.0, 12)

fn sampled(weights: [Milligrams], step: Milligrams) -> Sample {
  Sample(caught_by(0, weights), [Net(rising_net)], step)
}

test "equal weights become one reading, and the lightest comes first" {
  expect sampled([13_000, 6_000, 13_000], 100).readings == [
    Reading {
      weight: 6_000.0,
      net: 0,
      count: 1.0,
      bands: [Band { low: 5_950.0, high: 6_050.0, at_low: 0.24375, at_high: 0.25625 }],
    },
    Reading {
      weight: 13_000.0,
      net: 0,
      count: 2.0,
      bands: [Band { low: 12_950.0, high: 13_050.0 }],
    },
  ]
}

test "a weight is a reading for each net that caught it" {
  shrimp = caught_by(1, [6_000, 3_000, 6_000]) + caught_by(0, [6_000])
  sample = Sample(shrimp, [Net(rising_net), Net(fair_net)], 100)
  expect sample.readings.map(each => (each.weight, each.net, each.count, each.bands[0].at_low))
    == [(3_000.0, 1, 1.0, 1.0), (6_000.0, 0, 1.0, 0.24375), (6_000.0, 1, 2.0, 1.0)]
  expect sample.net_shares == [0.25, 0.75]
}

test "a sample that's too small for a group is refused" {
  expect sampled([], 100) fails :too_few_shrimp
  expect sampled([9_000, 10_000], 100) fails :too_few_shrimp
}

test "the lightest shrimp that the net couldn't have caught is named" {
  expect sampled([9_000, 4_000, 3_000], 100) fails :uncatchable(3_000)
  expect sampled([9_000, 3_900, 5_000], 100) fails :uncatchable(3_900)
}

test "a shrimp isn't refused because the scale rounded it down to where the chance is 0" {
  expect sampled([9_000, 4_000, 5_000], 1_000).readings[0].bands
    == [Band { low: 4_000.0, high: 4_500.0, at_low: 0.0, at_high: 0.0625 }]
}

test "one or two giants don't widen the sample's range, unless a group needs them" {
  usual: List<Milligrams> = [5_000, 6_000, 10_000]
  expect sampled(usual + [30_000, 30_001], 100).heaviest_ordinary() == 30_000.0
  expect sampled(usual + [30_001, 900_000], 100).heaviest_ordinary() == 10_000.0
  expect sampled(usual + [90_000], 100).heaviest_ordinary() == 10_000.0
  expect sampled(usual + [90_000, 90_000, 99_000], 100).heaviest_ordinary() == 99_000.0
  expect sampled(usual[..2] + [90_000], 100).heaviest_ordinary() == 90_000.0
}

test "a curve stays inside the sample, and can't be too narrow" {
  sample = sampled([5_000, 10_000, 30_000], 500)
  expect sample.allowed_bell(9_000.0, 2_000.0) == Bell { mean: 9_000.0, spread: 2_000.0 }
  expect sample.allowed_bell(1_000.0, 0.0) == Bell { mean: 5_000.0, spread: 250.0 }
  expect sample.allowed_bell(1e6, 0.0) == Bell { mean: 30_000.0, spread: 900.0 }
  expect sample.allowed_bell(9_000.0, 1e6) == Bell { mean: 9_000.0, spread: 25_000.0 }
}

test "a weight is only far beyond twice the third heaviest, or a third of the third lightest" {
  usual: List<Milligrams> = [15_000, 15_000, 20_000]
  expect sampled(usual + [4_999, 5_000, 40_000, 40_001], 100).ordinary()
    == [5_000, 15_000, 15_000, 20_000, 40_000]
}

test "equal weights each count, and none is far among fewer than seven" {
  usual: List<Milligrams> = [9_000, 10_000, 10_000, 10_000]
  expect sampled(usual + [9_000, 25_000, 25_000], 100).heaviest_ordinary() == 10_000.0
  expect sampled(usual + [25_000, 25_000, 25_000], 100).heaviest_ordinary() == 25_000.0
  expect sampled(usual + [25_000, 25_000], 100).heaviest_ordinary() == 25_000.0
}
