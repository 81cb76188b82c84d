fn strays_among(light: Size, heavy: Size) -> Strays {
  Strays(List.filled(light, Milligrams(1_600)) + List.filled(heavy, Milligrams(16_000)), 100)
}

test "slips are only expected of one or two light weights, among enough others for a group" {
  expect strays_among(1, 3).share().is_near(0.0001 + 1.0 / 12.0, 1e-15)
  expect strays_among(2, 98).share().is_near(0.0001 + 1.0 / 150.0, 1e-15)
  expect strays_among(each(0, 3), 100).share() == 0.0001
  expect strays_among(each(1, 2), 2).share() == 0.0001
}

test "the strays' density adds up to their share" {
  strays = strays_among(each(0, 1, 2), 100)
  total = List.filled_by(16_100, mg => strays.density(F64(mg) + 0.5)).sum()
  expect total.is_near(strays.share(), 1e-12)
}
