// Which weights are so far from the rest of a sample that they're always strays.

import ./sample { Milligrams }

// A smaller sample has no far weights.
const fewest_weights = 7

// A far weight is over this many times the third heaviest,
const heavy_ratio = 2

// or the third lightest is over this many times it.
const light_ratio = 3

// The least and the most that a shrimp can weigh and not be far.
pub data FarLimits { low: Int, high: Int }

pub fn FarLimits.new(sorted: [Milligrams]) -> FarLimits {
  if sorted.size < fewest_weights { return FarLimits { low: 0, high: Int.max_value() } }

  FarLimits {
    low: Int(sorted[2]).ceil_div(light_ratio),
    high: heavy_ratio * Int(sorted[sorted.size - 3]),
  }
}

pub fn counts_as_far(weight: Milligrams, sorted: [Milligrams]) -> Bool {
  claim result == is_far(weight, sorted)

  limits = FarLimits(sorted)
  weight < limits.low or weight > limits.high
}

// This is the rule as claims state it, with none of the code above. Among seven or more, the weight
// is over twice the third heaviest, or under a third of the third lightest.
pub spec fn is_far(weight: Milligrams, sorted: [Milligrams]) -> Bool {
  sorted.size >= 7 and (weight > 2 * sorted[sorted.size - 3] or 3 * weight < sorted[2])
}
