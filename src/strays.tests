fn strays_among(light: Size, heavy: Size) -> Strays {
  Strays(List.filled(light, Milligrams(1_600)) + List.filled(heavy, Milligrams(16_000)), 100)
}

test "slips are only expected of one or two light weights, among enough others for a group" {
  expect strays_among(1, 3).share().is_near(0.0001 + 1.0 / 12.0, 1e-15)
  expect strays_among(2, 98).share().is_near(0.0001 + 1.0 / 150.0, 1e-15)
  expect strays_among(each(0, 3), 100).share() == 0.0001
  expect strays_among(each(1, 2), 2).share() == 0.0001
}

test "the strays' density adds up to their share" {
  strays = strays_among(each(0, 1, 2), each(4, 100))
  total = List.filled_by(16_100, mg => strays.density(F64(mg) + 0.5)).sum()
  expect total.is_near(strays.share(), 1e-12)
}

test "the giants' density adds up to a third of a stray for each, whether or not they're far" {
  size = each(6, 100)
  giants = each(1, 2)
  share = F64(giants) / F64(3 * size)
  sorted = List.filled(size - giants, Milligrams(16_000)) + List.filled(giants, Milligrams(160_000))
  strays = Strays(sorted, 100)
  expect strays.share().is_near(0.0001 + share, 1e-15)

  // Each slice is a thousandth of its weight wide.
  slices = List.filled_by(20_000, slice => 48_000.0 * ((F64(slice) + 0.5) / 1_000.0).exp())
  expect slices.sum(mg => strays.density(mg) * mg / 1_000.0).is_near(share, 1e-7 * share)
}
