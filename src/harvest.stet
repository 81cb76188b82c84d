// Divides a pond's population among the buyer's grades.

import decimal
import ./bell { Band, Bell }
import ./mixture { Group }
import ./problem { Problem }
import ./sample { Milligrams }

pub type Population = Int where it >= 0

// The fewest shrimp that the buyer takes as a grade of their own.
pub type SmallestLot = Int where it >= 1

// What the pond is expected to hold of one sale grade.
pub data Grade {
  // The grade has the weights from this one,
  from_mg: u32,
  // up to but not including this one. The heaviest grade has no upper limit.
  below_mg: u32?,
  // With a smallest lot, this includes any heavier shrimp that are sold with the grade, and is 0 if
  // its own are sold with a lighter one.
  count: Int,
  // What those shrimp are expected to weigh together.
  kilograms: F64,
}

// A grade's fraction of the pond, and the mean weight of its shrimp times that fraction.
data Portion { share: F64, weight: F64 }

// Shares are rounded to whole numbers of this many parts, so that counting is exact from there on.
const parts_in_pond = 1e18

const milligrams_per_kilogram = 1e6

pub fn check_limits(limits: [Milligrams]) fails Problem {
  claim succeeds == every at in 1..limits.size { limits[at - 1] < limits[at] }
  claim if fails problem {
    problem is :limits_out_of_order(at) and 1 <= at < limits.size and limits[at] <= limits[at - 1]
  }

  for at in 1..limits.size {
    if limits[at] <= limits[at - 1] { fail :limits_out_of_order(at) }
  }
}

// Returns a grade below the first limit, and one from each limit up, lightest first.
pub fn grades(groups: [Group], limits: [Milligrams], population: Population) -> List<Grade> {
  claim has_limits(result, limits)
  claim is_divided_fairly(result, groups, population)
  claim result.sum(grade => grade.count) == population
  claim every grade in result { grade.count >= 0 }
  claim every grade in result {
    if grade.count == 0 { grade.kilograms == 0.0 }
  }

  portions = List.filled_by(limits.size + 1, at => {
    portion(groups, lower_limit(limits, at), limits.get(at))
  })

  shares = portions.map(each => each.share)
  counts = apportion(population, shares)
  found = List.filled_by(counts.size, at => Grade {
    from_mg: lower_limit(limits, at),
    below_mg: limits.get(at),
    count: counts[at],
    kilograms: portions[at].kilograms(counts[at]),
  })

  prove identical(shares, shares_of(found, groups))
  found
}

// From the heaviest down, each grade that's short of a lot hands its shrimp and their kilograms to
// the next lighter one. The lightest has nowhere to hand them, so it keeps however few it has.
pub fn in_lots(take grades: List<Grade>, smallest_lot: SmallestLot) -> List<Grade> {
  proved require every grade in grades { grade.count >= 0 }
  claim is_sold_in_lots(result, old grades, smallest_lot)
  claim result.sum(grade => grade.count) == (old grades).sum(grade => grade.count)
  claim every grade in result { grade.count >= 0 }
  claim moves_none_up(result, old grades)
  claim if smallest_lot == 1 { identical(result, old grades) }

  spec by_weight = grades
  for at in reverse 1..grades.size {
    invariant grades.sum(grade => grade.count) == by_weight.sum(grade => grade.count)
    invariant every grade in grades { grade.count >= 0 }
    invariant moves_none_up(grades, by_weight)
    invariant every other in 0..grades.size {
      if other >= at {
        is_sold_at(other, grades, by_weight, smallest_lot)
      } else if other == at - 1 {
        has(grades[other], by_weight[other], on_offer(other, by_weight, smallest_lot))
      } else {
        identical(grades[other], by_weight[other])
      }
    }

    // An empty grade has nothing to hand down. Skipping it means that a lot of 1 touches no grade,
    // so the claim that it changes nothing holds to the last bit, whatever the kilograms are.
    if 0 < grades[at].count < smallest_lot {
      grades[at - 1].count += replace(edit grades[at].count, 0)
      grades[at - 1].kilograms += replace(edit grades[at].kilograms, 0.0)
    }
  }

  grades
}

pub spec fn is_sold_in_lots(sold: [Grade], by_weight: [Grade], lot: Int) -> Bool {
  sold.size == by_weight.size and every at in 0..sold.size { is_sold_at(at, sold, by_weight, lot) }
}

// A short grade has nothing, unless it's the lightest. Any other has all that it's offered. An
// empty one isn't short, since it has nothing to hand down.
spec fn is_sold_at(at: Int, sold: [Grade], by_weight: [Grade], lot: Int) -> Bool {
  offer = on_offer(at, by_weight, lot)
  0 <= at < min(sold.size, by_weight.size)
    and has(sold[at], by_weight[at], if at > 0 and 0 < offer.0 < lot { (0, 0.0) } else { offer })
}

// A grade is offered its own shrimp and kilograms, and the next heavier one's if those are too few.
// If that one has no shrimp, nothing is added, not even its 0 kg.
spec fn on_offer(at: Int, by_weight: [Grade], lot: Int) -> (Int, F64) {
  decreases by_weight.size - at

  own = by_weight.get(at) else return (0, 0.0)
  (count, kilograms) = on_offer(at + 1, by_weight, lot)
  if 0 < count < lot {
    (own.count + count, own.kilograms + kilograms)
  } else {
    (own.count, own.kilograms)
  }
}

spec fn has(sold: Grade, own: Grade, amount: (Int, F64)) -> Bool {
  sold.from_mg == own.from_mg
    and sold.below_mg == own.below_mg
    and sold.count == amount.0
    and identical(sold.kilograms, amount.1)
}

// From any grade up, no more shrimp are sold than weigh that much.
pub spec fn moves_none_up(sold: [Grade], by_weight: [Grade]) -> Bool {
  sold.size == by_weight.size and every at in 0..sold.size {
    sold[at..].sum(grade => grade.count) <= by_weight[at..].sum(grade => grade.count)
  }
}

// The grades run from 0 to the first limit, from each limit to the next, and from the last one up.
pub spec fn has_limits(grades: [Grade], limits: [Milligrams]) -> Bool {
  grades.size == limits.size + 1
    and grades[0].from_mg == 0
    and grades[limits.size].below_mg is none
    and every at, limit in limits {
      grades[at].below_mg is some(below) and below == limit and grades[at + 1].from_mg == limit
    }
}

// The counts go by how much of the groups lies between each grade's own limits.
pub spec fn is_divided_fairly(grades: [Grade], groups: [Group], population: Int) -> Bool {
  shares = shares_of(grades, groups)
  every at, grade in grades { is_fair(grade.count, population, shares[at], shares) }
}

// The count is less than one shrimp from this share's part of the population. So a share of 0 gets
// no shrimp. Shares are taken to 18 places.
spec fn is_fair(count: Int, population: Int, share: F64, shares: [F64]) -> Bool {
  whole = shares.map(each => parts_of(each)).sum()
  -whole < count * whole - population * parts_of(share) < whole
}

spec fn parts_of(share: F64) -> Int { (share * 1e18).round().to_int() else 0 }

spec fn shares_of(grades: [Grade], groups: [Group]) -> [F64] {
  grades.map(grade => share_between(groups, grade.from_mg, grade.below_mg))
}

// Each group adds its share, times the fraction of its curve above 0 that's in the range.
spec fn share_between(groups: [Group], from_mg: u32, below_mg: u32?) -> F64 {
  last = groups.last() else return 0.0
  bell = Bell { mean: last.mean_mg, spread: last.spread_mg }
  high = if below_mg is some(mg) { F64(mg) } else { F64.infinity() }
  share_between(groups[..groups.size - 1], from_mg, below_mg)
    + last.share / bell.positive_mass() * bell.moments(Band { low: F64(from_mg), high }).mass
}

fn lower_limit(limits: [Milligrams], grade: Size) -> u32 {
  if grade == 0 { 0 } else { limits[grade - 1] }
}

fn portion(groups: [Group], from_mg: u32, below_mg: u32?) -> Portion {
  claim identical(result.share, share_between(groups, from_mg, below_mg))

  band = Band { low: F64(from_mg), high: below_mg.map(mg => F64(mg)) else F64.infinity() }
  var share = 0.0, weight = 0.0
  for group in groups {
    bell = Bell { mean: group.mean_mg, spread: group.spread_mg }
    moments = bell.moments(band)
    scale = group.share / bell.positive_mass()
    share += scale * moments.mass
    weight += scale * (bell.mean * moments.mass + bell.spread * moments.first)
  }

  Portion { share, weight }
}

fn Portion.kilograms(self, count: Int) -> F64 {
  // A grade that's out of every curve's reach has no mean weight.
  if count == 0 { return 0.0 }
  F64(count) * (@weight / @share) / milligrams_per_kilogram
}

// Rounds each share of the population up or down, by the largest remainder. A tie goes to the
// lighter grade.
fn apportion(population: Population, shares: [F64]) -> List<Int> {
  claim result.size == shares.size and result.sum() == population
  claim every count in result { count >= 0 }
  claim every at, count in result { is_fair(count, population, shares[at], shares) }

  parts =
    shares.map(share => (share * parts_in_pond).round().to_int() else panic("a share is at most 1"))
  decimal.split_by_weights(population, parts) else panic("the shares add up to 1")
}
