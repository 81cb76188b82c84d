const curve = Bell { mean: 10_000.0, spread: 2_000.0 }

// Integrates the slow way, in thin slices.
fn sliced(bell: Bell, band: Band) -> Moments {
  slices = 4_000
  var total = Moments {}
  for slice in 0..slices {
    along = (F64(slice) + 0.5) / F64(slices)
    z = (band.low + along * (band.high - band.low) - bell.mean) / bell.spread
    factor = band.at_low + along * (band.at_high - band.at_low)
    width = (band.high - band.low) / F64(slices) / bell.spread
    mass = factor * width * (-z * z / 2.0).exp() / 2.5066282746310002
    total.add(Moments { mass, first: mass * z, second: mass * z * z })
  }

  total
}

test "areas match the published table" {
  expect curve.moments(Band { low: 8_000.0, high: 12_000.0 }).mass.is_near(0.682689492137, 1e-12)
  expect curve.moments(Band { low: 14_000.0, high: F64.infinity() }).mass
    .is_near(0.022750131948, 1e-12)
  expect Bell { mean: 1_000.0, spread: 1_000.0 }.positive_mass().is_near(0.841344746069, 1e-12)
}

test "an area far out in either tail keeps its digits" {
  band = each(Band { low: 120.0, high: F64.infinity() }, Band { low: 0.0, high: 100.0 })
  expect Bell { mean: 110.0, spread: 1.0 }.moments(band).mass.is_near(7.61985302416e-24, 1e-34)
}

test "a sloping band agrees with thin slices" (start: u8, width: u8, at_low: u8, at_high: u8) {
  band = Band {
    low: F64(start) * 100.0,
    high: F64(start) * 100.0 + F64(width) * 50.0 + 1.0,
    at_low: F64(at_low) / 255.0,
    at_high: F64(at_high) / 255.0,
  }

  (exact, slow) = (curve.moments(band), sliced(curve, band))
  expect exact.mass.is_near(slow.mass, 1e-6)
  expect exact.first.is_near(slow.first, 1e-6)
  expect exact.second.is_near(slow.second, 1e-6)
}

test "a steep sliver of a wide curve keeps its digits" {
  wide = Bell { mean: 1e9, spread: 1e9 }
  band = Band { low: 5.0, high: 6.0, at_low: 0.0, at_high: 1.0 }
  expect (wide.moments(band).mass / sliced(wide, band).mass).is_near(1.0, 1e-8)
}

test "a narrow band agrees with thin slices, on both sides of where the series takes over" {
  (low, width) = (each(2_000.0, 9_990.0, 13_000.0), each(1.0, 19.9, 20.1))
  band = Band { low, high: low + width, at_low: each(0.0, 0.5, 1.0), at_high: 0.5 }
  (exact, slow) = (curve.moments(band), sliced(curve, band))
  expect exact.mass.is_near(slow.mass, 1e-6 * slow.mass)
  expect exact.first.is_near(slow.first, 1e-5 * slow.mass)
  expect exact.second.is_near(slow.second, 1e-5 * slow.mass)
}

test "a sloping band's area isn't negative where the curve fades out" {
  (at_low, at_high) = each((0.0, 1.0), (1.0, 0.0))
  for start in 80_000..92_000 by 10 {
    expect curve.moments(Band { low: F64(start), high: F64(start) + 100.0, at_low, at_high }).mass
      >= 0.0
  }
}

test "the log of the density goes on where the density is 0" {
  expect curve.log_density(13_000.0).is_near((height(1.5) / 2_000.0).ln(), 1e-12)
  expect height(curve.score(1e6)) == 0.0 and curve.log_density(1e6) > curve.log_density(2e6)
}

// With so few weights to choose from, many of the bands share an edge.
test "an integrator gives each band's own moments, whatever came before" (picks: List<[u8; 3]>) {
  var integrator = Integrator(curve)
  for [start, width, factor] in picks {
    low = 4_000.0 * F64(start % 5)
    high = low + [1.0, 4_000.0, 8_000.0][width % 3]
    band = Band { low, high, at_low: F64(factor) / 255.0 }
    expect integrator.moments(band) == curve.moments(band)
  }
}
