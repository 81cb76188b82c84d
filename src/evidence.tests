// Each extra group has a penalty of 10.
fn chosen(one: F64?, two: F64?, three: F64?) -> Size? {
  Evidence { log_likelihoods: [one, two, three], penalty: 10.0 }.group_count()
}

test chosen {
  -100.0, -95.0, -90.0 => some(1)
  -100.0, -89.0, -85.0 => some(2)
  -100.0, -89.0, -78.0 => some(3)
  // A tie with the penalty isn't enough.
  -100.0, -90.0, -80.0 => some(1)
  -100.0, -50.0, -40.0 => some(2)
  // A third group can make up for a weak second one, but only by paying for both.
  -100.0, -99.0, -79.0 => some(3)
  -100.0, -99.0, -85.0 => some(1)
  // A fit that collapsed is never chosen.
  -100.0, none, none   => some(1)
  -100.0, -50.0, none  => some(2)
  -100.0, none, -85.0  => some(1)
  -100.0, none, -79.0  => some(3)
  none, -50.0, -10.0   => none
}

// The fit with two groups is compared with another.
fn is_outdone_by(other_count: Size, other: F64) -> Bool {
  Evidence { log_likelihoods: [-100.0, -50.0, none], penalty: 10.0 }.is_outdone(
    2,
    other_count,
    other,
  )
}

test is_outdone_by {
  1, -61.0 => false
  1, -60.0 => true
  1, -50.0 => true
  1, -49.0 => true
  2, -40.0 => false
  2, -39.0 => true
  3, -30.0 => false
  3, -29.0 => true
}

expect group_penalty(100).is_near(6.907755, 1e-6)
