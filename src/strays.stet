// How often a sampled weight belongs to no group. Such a weight can't have a group of its own, and
// would stretch a real one if the fit didn't allow for it.

import ./problem { Problem }
import ./sample { Milligrams, min_members }

// This fraction of a sample may have any weight up to the heaviest that isn't a giant, such as a
// survivor of the last crop.
const anywhere_share = 1.0 / 10_000.0

// A giant is over this many times the third heaviest weight, so there are too few for a group. A
// lost decimal point makes one.
const giant_ratio = 3.0

// Giants are suspect, and so are slips, which were typed at a tenth of their size. A curve would
// stretch to reach them unless they were expected far more often than other strays. This many are
// expected for each suspect. More would take real runts for slips.
const strays_per_suspect = 1.0 / 3.0

// A sample may always have this many strays. A large one may have one in this many.
const always_allowed = 4
const shrimp_per_stray = 10

pub type Strays {
  pub readonly giant_count: Size,
  anywhere_density: F64,
  slip_share: F64,
  slip_limit: F64,
  giant_share: F64,
  giant_limit: F64,
}

pub fn Strays.new(sorted: [Milligrams], scale_step: Milligrams) -> Strays {
  require sorted.size >= min_members

  // The three lightest are never giants, since a group needs them.
  giant_limit = giant_ratio * F64(sorted[max(sorted.size - min_members, min_members - 1)])
  giant_count = sorted.count(weight => F64(weight) > giant_limit)
  others = sorted.size - giant_count

  // This is about a tenth of the heaviest real weight. It goes by the 90th percentile, since even
  // a weight that isn't a giant may be a stray.
  slip_limit = F64(sorted[(others - 1) * 9 / 10]) / 8.0 + F64(scale_step)

  // Lighter weights are suspect, unless they're enough for a group, or the others aren't.
  light = sorted.count(weight => F64(weight) < slip_limit)
  slips = if light < min_members <= others - light { light } else { 0 }

  Strays {
    giant_count,
    anywhere_density: anywhere_share / (F64(sorted[others - 1]) + F64(scale_step)),
    slip_share: strays_per_suspect * F64(slips) / F64(sorted.size),
    slip_limit,
    giant_share: strays_per_suspect * F64(giant_count) / F64(sorted.size),
    giant_limit,
  }
}

// Returns the fraction of the sample that's expected to be strays.
pub fn Strays.share(self) -> F64 { anywhere_share + @slip_share + @giant_share }

// Returns the strays' part of the sample's density at a weight.
pub fn Strays.density(self, weight: F64) -> F64 {
  if weight < @slip_limit { return @anywhere_density + @slip_share / @slip_limit }

  // This has no upper end, so one giant's weight says nothing about another's.
  if weight > @giant_limit and @giant_share > 0.0 {
    return @giant_share * @giant_limit / weight.powi(2)
  }

  @anywhere_density
}

pub fn check_count(stray_count: Size, weighed: Size) fails Problem {
  if stray_count > always_allowed and shrimp_per_stray * stray_count > weighed {
    fail :too_many_strays(stray_count)
  }
}
