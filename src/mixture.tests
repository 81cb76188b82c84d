import ./net { NetPoint }
import ./ponds {
  cast, caught_by, coarse_net, even_pond, fair_net, plain_chance, ramp, sample_by, slow_net,
  split_pond,
}

// Starts with equal, wide curves at these means.
pub fn start(sample: Sample, means: [F64]) -> Mixture {
  share = 1.0 / F64(means.size)
  Mixture(
    means.map(mean => Curve(Bell { mean, spread: 4_000.0 }, share, sample.nets, sample.net_shares)),
    sample,
  )
}

// The likelihood as it's defined, one shrimp at a time, and with its integrals in thin slices.
fn plain_log_likelihood(bells: [Bell], shares: [F64], sample: Sample, net: [NetPoint]) -> F64 {
  var densities = List.filled(sample.weights.size, 0.0001 / (sample.heaviest_ordinary() + 100.0))
  for at, bell in bells {
    slices = List.filled_by(6_000, slice => F64(slice) * 10.0 + 5.0)
    caught = slices.sum(weight => 10.0 * plain_chance(net, weight) * height(bell, weight))
    for shrimp, weight in sample.weights {
      near = List.filled_by(20, slice => F64(weight) - 47.5 + 5.0 * F64(slice))
      seen = near.sum(mg => plain_chance(net, mg) * height(bell, mg)) / 20.0
      densities[shrimp] += 0.9999 * shares[at] * seen / caught
    }
  }

  densities.sum(density => density.ln())
}

fn height(bell: Bell, weight: F64) -> F64 {
  (-((weight - bell.mean) / bell.spread).powi(2) / 2.0).exp()
}

test "with a fair net, one curve is the sample's mean and standard deviation" {
  // Rounding adds a twelfth of a squared step to the readings' variance (Sheppard's correction).
  sample = sample_by([18_000, 20_000, 20_000, 22_000], fair_net)
  bell = start(sample, [19_000.0]).improved(sample, 100).curves[0].bell
  expect bell.mean.is_near(20_000.0, 0.1) and bell.spread.is_near((2e6 - 1e4 / 12.0).sqrt(), 0.1)
}

test "a curve describes the pond, though the net's catch is heavier" {
  sample = sample_by(cast(even_pond, coarse_net, 20_000, 1), coarse_net)
  expect sample.weights.sum() / 20_000 > 12_500

  bell = start(sample, [15_000.0]).improved(sample, 100).curves[0].bell
  expect bell.mean.is_near(12_000.0, 60.0) and bell.spread.is_near(2_500.0, 50.0)
}

test "a stray doesn't stretch the curve" {
  sample = sample_by(cast(even_pond, fair_net, 200, 1) + [120_000], fair_net)
  bell = start(sample, [15_000.0]).improved(sample, 100).curves[0].bell
  expect bell.mean.is_near(12_000.0, 500.0) and bell.spread.is_near(2_500.0, 400.0)
}

test "no round makes the fit worse" (seed: u64) {
  sample = sample_by(cast(split_pond, coarse_net, 60, seed), coarse_net)
  var mixture = start(sample, [sample.lightest_ordinary(), 14_000.0, sample.heaviest_ordinary()])
  for _ in 0..30 {
    next = Mixture(mixture.maximized(sample), sample)
    expect next.log_likelihood >= mixture.log_likelihood - 1e-9
    mixture = next
  }
}

test "no round makes the fit to several nets worse" (sizes: [u8; 3], seed: u64) {
  nets: List<List<NetPoint>> = [coarse_net, slow_net, ramp(11, 0.0, 12)]
  var shrimp = List<Shrimp>()
  for at, net in nets {
    shrimp += caught_by(at, cast(split_pond, net, 1 + Int(sizes[at] % 40), seed +% u64(at)))
  }

  sample = Sample(shrimp, nets.map(net => Net(net)), 100)
  var mixture = start(sample, [sample.lightest_ordinary(), sample.heaviest_ordinary()])
  for _ in 0..30 {
    next = Mixture(mixture.maximized(sample), sample)
    expect next.log_likelihood >= mixture.log_likelihood - 1e-9
    mixture = next
  }
}

test "a converged fit is at a peak of the plain likelihood" {
  sample = sample_by(cast(split_pond, coarse_net, 300, each<u64>(1, 2, 3)), coarse_net)
  fit = start(sample, [9_000.0, 14_000.0]).improved(sample, 1_000)
  bells = fit.curves.map(curve => curve.bell)
  shares = fit.curves.map(curve => curve.catch_share)
  peak = plain_log_likelihood(bells, shares, sample, coarse_net)
  expect fit.log_likelihood.is_near(peak, 1e-3)

  for nudge in [-0.002, 0.002] {
    other_shares = [shares[0] + nudge, shares[1] - nudge]
    expect plain_log_likelihood(bells, other_shares, sample, coarse_net) < peak
    for at in 0..2 {
      var moved = copy bells, widened = copy bells
      moved[at].mean *= 1.0 + nudge
      widened[at].spread *= 1.0 + nudge
      expect plain_log_likelihood(moved, shares, sample, coarse_net) < peak
      expect plain_log_likelihood(widened, shares, sample, coarse_net) < peak
    }
  }
}

const two_clumps: List<Milligrams> = [5_000, 6_000, 7_000, 19_000, 20_000, 21_000]

test "a shrimp's likely group is counted from the lightest" {
  sample = sample_by(two_clumps, fair_net)
  fit = start(sample, [18_000.0, 8_000.0]).improved(sample, 100).lightest_first(sample)
  shrimp = two_clumps.map(weight => fit.membership(Shrimp { weight, net: 0 }, sample))
  expect shrimp.map(each => each.group) == [0, 0, 0, 1, 1, 1]
  expect shrimp.all(each => each.confidence > 0.999 and not each.is_stray)
  expect not fit.has_collapsed(sample)
}

test "a shrimp halfway between two like groups is a toss-up" {
  sample = sample_by(two_clumps, fair_net)
  expect start(sample, [20_000.0, 30_000.0])
    .membership(Shrimp { weight: 25_000, net: 0 }, sample).confidence
    .is_near(0.5, 1e-3)
}

test "a stray is marked, and still gets the nearest group" {
  sample = sample_by(two_clumps, fair_net)
  expect start(sample, [6_000.0, 20_000.0]).membership(Shrimp { weight: 9_000_000, net: 0 }, sample)
    == Membership { group: 1, confidence: 0.0, is_stray: true }
}

test "a curve on one or two shrimp has collapsed, even with a stray beside them" {
  weights = two_clumps[..each(4, 5)] + each<List<Milligrams>>([], [900_000])
  sample = sample_by(weights, fair_net)
  expect start(sample, [6_000.0, 20_000.0]).improved(sample, 100).has_collapsed(sample)
}

test "a group that the net seldom catches is a larger share of the pond than of the sample" {
  sample = sample_by(cast(split_pond, coarse_net, 20_000, 1), coarse_net)
  fit = start(sample, [9_000.0, 14_000.0]).improved(sample, 1_000)
  expect fit.curves[0].catch_share.is_near(0.2, 0.01)
  groups = fit.groups(sample)
  expect groups[0].share.is_near(0.4, 0.01) and groups[1].share.is_near(0.6, 0.01)
}
