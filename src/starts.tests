test "a partition has every weight once, and no empty part" (weights: List<Milligrams>) {
  part_count = each(2, 3)
  at_gaps = partitions(weights, part_count, part => gap_cuts(part, 1))
  for parts in partitions(weights, part_count, percentile_cuts) + at_gaps {
    expect parts.size == part_count and parts.all(part => not part.is_empty())
    expect parts.flat_map(part => copy part) == weights
  }
}

test "a gap has to skip a reading, and leave three on each side, and the widest comes first" {
  weights: List<Milligrams> = [1, 4, 4, 5, 7, 8, 20, 21, 22, 90, 91]
  expect gap_cuts(weights, 1) == [6, 4]
}
