test "steps that shrink by a quarter are followed to their end" {
  ahead = Course([26.0, -30.0], [22.0, -22.0], [19.0, -16.0])
  expect ahead.after(1.0) == [19.0, -16.0]
  expect ahead.after(ahead.length()) == [10.0, 2.0]
}
