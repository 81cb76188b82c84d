// The first net takes only growers. The second takes all of the runts, and a quarter of those.
fn runts_and_growers(runt_size: F64, growers: F64) -> List<Stock> {
  [
    Stock { size: runt_size, caught: [0.0, 1.0], credited: 40.0 },
    Stock { size: 1.0, caught: [1.0, 0.25], credited: growers },
  ]
}

test "a net's effort is its part of the sample, over the part of the pond that it catches" {
  found = efforts(runts_and_growers(1.0, 160.0), [150.0, 50.0])
  expect found[0].is_near(0.75 / 0.5, 1e-12) and found[1].is_near(0.25 / 0.625, 1e-12)
}

test "a size settles in a few steps, and never overshoots, however large the other catch is" {
  (start, others) = (each(0.01, 0.9, 1.1, 100.0), each(1.0, 1e6))
  var stocks = runts_and_growers(start, others + 10.0)
  for _ in 0..8 {
    stocks[0].size *= growth(stocks[0], stocks, [others, 50.0])
    expect min(start, 1.0) - 1e-12 <= stocks[0].size <= max(start, 1.0) + 1e-12
  }

  expect stocks[0].size.is_near(1.0, 1e-9)
}

test "a net that catches none of the curves, and has only strays, gets no effort" {
  expect efforts([Stock { size: 3.0, caught: [0.5, 0.0], credited: 9.0 }], [9.0, 0.0]) == [2.0, 0.0]
}
