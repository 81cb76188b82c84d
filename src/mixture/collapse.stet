// Whether a fit has a curve that can't be a group. A small one has too few shrimp, and a flat one's
// shrimp all read the same.

part of mixture

// Returns true if some curve is the likely group of too few shrimp to be a group, or of shrimp that
// all read the same.
pub fn Mixture.has_collapsed(self, sample: Sample) -> Bool {
  claim result or every group in 0..@curves.size {
    member_count(sample.shrimp.map(each => @membership(each, sample)), group) >= 3
  }

  shrimp = @memberships(sample)
  has_small_group(shrimp, @curves.size)
    or first_flat_reading(shrimp, sample, @curves.size) is not none
}

// Returns the reading of the first group whose shrimp all read the same, unless a group is too
// small.
pub fn Mixture.flat_reading(self, sample: Sample) -> Milligrams? {
  claim if result is some(reading) { sample.weights.count_of(reading) >= 3 }

  shrimp = @memberships(sample)
  if has_small_group(shrimp, @curves.size) { return none }
  first_flat_reading(shrimp, sample, @curves.size)
}

fn has_small_group(shrimp: [Membership], group_count: Size) -> Bool {
  claim result == any group in 0..group_count { member_count(shrimp, group) < 3 }

  for group in 0..group_count {
    if shrimp.count(each => each.is_in(group)) < min_members { return true }
  }

  false
}

// `shrimp` is what's said of each of the sample's. A group with none of them has no reading.
fn first_flat_reading(shrimp: [Membership], sample: Sample, group_count: Size) -> Milligrams? {
  require shrimp.size == sample.weights.size

  spec none_is_small = every group in 0..group_count { member_count(shrimp, group) >= 3 }
  claim if none_is_small and result is none {
    every group in 0..group_count { has_two_readings(shrimp, sample.weights, group) }
  }

  claim if none_is_small and result is some(reading) { sample.weights.count_of(reading) >= 3 }

  // The weights are sorted, so a group's first and last shrimp are its lightest and its heaviest.
  for group in 0..group_count {
    first = shrimp.find_where(each => each.is_in(group)) else continue
    last = shrimp.find_last_where(each => each.is_in(group)) else continue
    if sample.weights[first] == sample.weights[last] {
      prove if none_is_small {
        last - first >= 2 and sample.weights[first..first + 3].count_of(sample.weights[first]) == 3
      } by {
        members_span_three(shrimp, group, first, last)
      }

      return sample.weights[first]
    }
  }

  none
}

pub spec fn member_count(shrimp: [Membership], group: Int) -> Int {
  shrimp.count(each => each.group == group and not each.is_stray)
}

// Two of the group's shrimp, neither of them a stray, have different weights.
pub spec fn has_two_readings(shrimp: [Membership], weights: [Milligrams], group: Int) -> Bool {
  shrimp.size == weights.size and any a in 0..shrimp.size {
    shrimp[a].group == group and not shrimp[a].is_stray and any b in 0..shrimp.size {
      shrimp[b].group == group and not shrimp[b].is_stray and weights[a] != weights[b]
    }
  }
}

proof fn members_span_three(shrimp: [Membership], group: Size, first: Size, last: Size) {
  require first <= last < shrimp.size, member_count(shrimp, group) >= 3
  require every at, each in shrimp { first <= at <= last or not each.is_in(group) }

  claim last - first >= 2
}
