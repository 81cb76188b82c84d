// Divides a pond's population among the buyer's grades.

import decimal
import ./bell { Band, Bell }
import ./mixture { Group }
import ./problem { Problem }
import ./sample { Milligrams }

pub type Population = Int where it >= 0

// What the pond is expected to hold of one sale grade.
pub data Grade {
  // The grade has the weights from this one,
  from_mg: u32,
  // up to but not including this one. The heaviest grade has no upper limit.
  below_mg: u32?,
  count: Int,
  // What that many shrimp of this grade are expected to weigh together.
  kilograms: F64,
}

// A grade's fraction of the pond, and the mean weight of its shrimp times that fraction.
data Portion { share: F64, weight: F64 }

// Shares are rounded to whole numbers of this many parts, so that counting is exact from there on.
const parts_in_pond = 1e18

const milligrams_per_kilogram = 1e6

pub fn check_limits(limits: [Milligrams]) fails Problem {
  claim succeeds == every at in 1..limits.size { limits[at - 1] < limits[at] }
  claim if fails problem {
    problem is :limits_out_of_order(at) and 1 <= at < limits.size and limits[at] <= limits[at - 1]
  }

  for at in 1..limits.size {
    if limits[at] <= limits[at - 1] { fail :limits_out_of_order(at) }
  }
}

// Returns a grade below the first limit, and one from each limit up, lightest first.
pub fn grades(groups: [Group], limits: [Milligrams], population: Population) -> List<Grade> {
  claim result.size == limits.size + 1
  claim result.sum(grade => grade.count) == population
  claim every grade in result { grade.count >= 0 }

  portions = List.filled_by(limits.size + 1, at => {
    portion(groups, lower_limit(limits, at), limits.get(at))
  })

  counts = apportion(population, portions.map(each => each.share))
  List.filled_by(counts.size, at => Grade {
    from_mg: lower_limit(limits, at),
    below_mg: limits.get(at),
    count: counts[at],
    kilograms: portions[at].kilograms(counts[at]),
  })
}

fn lower_limit(limits: [Milligrams], grade: Size) -> u32 {
  if grade == 0 { 0 } else { limits[grade - 1] }
}

fn portion(groups: [Group], from_mg: u32, below_mg: u32?) -> Portion {
  band = Band { low: F64(from_mg), high: below_mg.map(mg => F64(mg)) else F64.infinity() }
  var share = 0.0, weight = 0.0
  for group in groups {
    bell = Bell { mean: group.mean_mg, spread: group.spread_mg }
    moments = bell.moments(band)
    scale = group.share / bell.positive_mass()
    share += scale * moments.mass
    weight += scale * (bell.mean * moments.mass + bell.spread * moments.first)
  }

  Portion { share, weight }
}

fn Portion.kilograms(self, count: Int) -> F64 {
  // A grade that's out of every curve's reach has no mean weight.
  if count == 0 { return 0.0 }
  F64(count) * (@weight / @share) / milligrams_per_kilogram
}

// Rounds each share of the population up or down, by the largest remainder. A tie goes to the
// lighter grade.
fn apportion(population: Population, shares: [F64]) -> List<Int> {
  claim result.size == shares.size and result.sum() == population
  claim every count in result { count >= 0 }

  parts =
    shares.map(share => (share * parts_in_pond).round().to_int() else panic("a share is at most 1"))
  decimal.split_by_weights(population, parts) else panic("the shares add up to 1")
}
