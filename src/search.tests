import random
import ./mixture { Curve }
import ./ponds { Cohort, cast, coarse_net, even_pond, fair_net, sample_by, split_pond }

fn best_fit(sample: Sample, curve_count: Size, simpler: Mixture?) -> Mixture? {
  best_fits(sample, curve_count, simpler).best
}

fn means(fit: Mixture?) -> List<F64> {
  (fit else panic("a fit was found")).curves.map(curve => (curve.bell.mean / 1_000.0).round())
}

test "three groups are found, lightest first, whichever is the largest" {
  shares = each([0.8, 0.1, 0.1], [0.1, 0.8, 0.1], [0.1, 0.1, 0.8], [0.45, 0.1, 0.45])
  pond =
    List.filled_by(3, at => Cohort { share: shares[at], mean: 6.0 + 8.0 * F64(at), spread: 1.0 })
  sample = sample_by(cast(pond, coarse_net, 3_000, 1), coarse_net)
  expect means(best_fit(sample, 3, none)) == [6.0, 14.0, 22.0]
}

test "four giants among a thousand shrimp get a curve" {
  weights = cast(split_pond, fair_net, 1_000, 1) + [59_000, 60_000, 60_000, 61_000]
  sample = sample_by(weights, fair_net)
  expect means(best_fit(sample, 3, best_fit(sample, 2, none))) == [7.0, 16.0, 60.0]
}

test "one giant neither gets a curve nor hides the split" {
  sample = sample_by(cast(split_pond, fair_net, 300, 1) + [160_000], fair_net)
  expect means(best_fit(sample, 2, best_fit(sample, 1, none))) == [7.0, 16.0]
}

test "there's no fit when every one would collapse" {
  few = sample_by([5_000, 6_000, 7_000, 20_000, 21_000], fair_net)
  expect best_fit(few, 2, none) is none

  alike = sample_by(List.filled(50, Milligrams(9_000)), fair_net)
  expect best_fit(alike, 2, none) is none and best_fit(alike, 1, none) is none
}

test "a fit of the right size is as good as the best of many random starts" {
  (pond, curve_count) = each((even_pond, 1), (split_pond, 2))
  sample = sample_by(cast(pond, coarse_net, 80, each<u64>(1, 2, 3, 4)), coarse_net)
  found = best_fit(sample, curve_count, none) else panic("a fit was found")

  var rng = random.new(1)
  for _ in 0..20 {
    var curves = List<Curve>()
    for _ in 0..curve_count {
      bell = sample.allowed_bell(25_000.0 * rng.float(), 5_000.0 * rng.float())
      curves.push(Curve(bell, 1.0 / F64(curve_count), sample.nets, sample.net_shares))
    }

    expect Mixture(curves, sample).improved(sample, 500).log_likelihood
      < found.log_likelihood + 1e-3
  }
}

// Curves that overlap this much are still moving when their trial ends.
test "the best fit has converged" {
  pond = [10.0, 14.0].map(mean => Cohort { share: mean, mean, spread: 1.8 })
  sample = sample_by(cast(pond, coarse_net, 2_000, 1), coarse_net)
  found = best_fit(sample, 2, none) else panic("a fit was found")
  expect found.improved(sample, 1_000).log_likelihood < found.log_likelihood + 1e-4
}
