import ./model

const one_group: List<Group> = [Group { mean_mg: 20_000.0, spread_mg: 2_000.0, share: 1.0 }]

fn counts(groups: [Group], limits: [Milligrams], population: Population) -> List<Int> {
  grades(groups, limits, population).map(grade => grade.count)
}

test "a grade's count is its area under the curves" {
  expect counts(one_group, [18_000, 22_000, 24_000], 100_000) == [15_866, 68_269, 13_590, 2_275]

  two_groups = [
    Group { mean_mg: 8_000.0, spread_mg: 500.0, share: 0.25 },
    Group { mean_mg: 20_000.0, spread_mg: 1_000.0, share: 0.75 },
  ]
  expect counts(two_groups, [8_000, 14_000, 20_000], 800) == [100, 100, 300, 300]
}

test "a grade says which weights it has, and what they come to" {
  [light, heavy] = grades(one_group, [20_000], 2_000) else panic("one limit makes two grades")
  expect (light.from_mg, light.below_mg) == (0, some(20_000))
  expect (heavy.from_mg, heavy.below_mg) == (20_000, none)

  // Half of a bell curve has its mean at 0.797885 spreads from the middle.
  expect light.kilograms.is_near(18.40423, 1e-5) and heavy.kilograms.is_near(21.59577, 1e-5)
}

test "with no limits, the whole pond is one grade" {
  expect counts(one_group, [], 12_345) == [12_345]
}

test "a grade out of every curve's reach is empty" {
  expect grades(one_group, [900_000], 10)[1]
    == Grade { from_mg: 900_000, below_mg: none, count: 0, kilograms: 0.0 }
}

test "no shrimp weighs less than nothing, however wide its curve" {
  // This is the upper half of a curve, and half of that is within 0.67449 spreads.
  wide = [Group { mean_mg: 0.0, spread_mg: 100_000.0, share: 1.0 }]
  expect counts(wide, [67_449], 1_000) == [500, 500]
  expect grades(wide, [67_449], 1_000)[0].kilograms > 0.0
}

test apportion {
  100, [0.335, 0.333, 0.332] => [34, 33, 33]
  1, [0.3, 0.4, 0.3]         => [0, 1, 0]
  3, [0.5, 0.0, 0.5]         => [2, 0, 1]
  0, [0.5, 0.5]              => [0, 0]
}

test "the largest population is counted exactly" {
  expect counts(one_group, [20_000], Int.max_value()) == [1 << 62, (1 << 62) - 1]
}

test "each count is within one shrimp of its share" (population: u32, sizes: List<u16>) {
  whole = F64(sizes.sum() + 1)
  shares = sizes.map(size => F64(size) / whole) + [1.0 / whole]
  for at, count in apportion(Int(population), shares) {
    expect (F64(count) - shares[at] * F64(population)).abs() < 1.0
  }
}

test "limits have to rise" {
  check_limits([])
  check_limits([1, 2])
  expect check_limits([5, 9, each<Milligrams>(8, 9)]) fails :limits_out_of_order(2)
}

// Returns grades with these counts, whose shrimp weigh 1 kg in the lightest, 2 kg in the next, and
// so on. Their limits only tell them apart.
fn stocked(counts: [Int]) -> List<Grade> {
  List.filled_by(counts.size, at => Grade {
    from_mg: u32(at),
    below_mg: if at + 1 < counts.size { u32(at + 1) } else { none },
    count: counts[at],
    kilograms: F64(counts[at]) * F64(at + 1),
  })
}

fn lots(counts: [Int], smallest_lot: SmallestLot) -> List<(Int, F64)> {
  in_lots(stocked(counts), smallest_lot).map(grade => (grade.count, grade.kilograms))
}

test "a short grade's shrimp go down, at their own weight, until they're part of a lot" {
  expect lots([9, 5, 5], 5) == [(9, 9.0), (5, 10.0), (5, 15.0)]
  expect lots([9, 1, 4], 5) == [(9, 9.0), (5, 14.0), (0, 0.0)]
  expect lots([9, 0, 4], 5) == [(13, 21.0), (0, 0.0), (0, 0.0)]
  expect lots([9, 4, 5], 5) == [(13, 17.0), (0, 0.0), (5, 15.0)]
}

test "the lightest grade keeps its shrimp, even if it's short" {
  expect lots([2], 5) == [(2, 2.0)]
  expect lots([2, 9], 5) == [(2, 2.0), (9, 18.0)]
  expect lots([0, 1, 2], 5) == [(3, 8.0), (0, 0.0), (0, 0.0)]
}

test "the largest population and the largest lot are counted exactly" {
  most = Int.max_value()
  expect lots([0, 1, most - 1], most).map(((count, _)) => count) == [0, most, 0]
  expect lots([1, 1, most - 2], most).map(((count, _)) => count) == [most, 0, 0]
}

// The numbers are small, so that empty grades and exact lots are common.
test "lots are made up as the model says" (first: u8, rest: List<u8>, pick: u8) {
  (by_weight, smallest_lot) = (stocked(([first] + rest).map(size => size % 8)), 1 + pick % 16)
  model.expect_lots(in_lots(by_weight, smallest_lot), by_weight, smallest_lot)
}
