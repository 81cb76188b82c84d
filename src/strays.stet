// How often a sampled weight belongs to no group. Such a weight can't have a group of its own, and
// would stretch a real one if the fit didn't allow for it.

import ./sample { Milligrams, min_members }

// This fraction of a sample may have any weight up to the heaviest reading, such as a survivor of
// the last crop, or a weight that has lost its decimal point.
const anywhere_share = 1.0 / 10_000.0

// A slip is a weight that was typed at a tenth of its size. It's only a few spreads below the
// runts, so their curve would stretch to reach it unless slips were expected far more often than
// other strays. This many are expected for each suspect. More would take real runts for slips.
const slips_per_suspect = 1.0 / 3.0

pub type Strays { heaviest: F64, slip_share: F64, slip_limit: F64 }

pub fn Strays.new(sorted: [Milligrams], scale_step: Milligrams) -> Strays {
  require sorted.size >= 1

  // This is about a tenth of the heaviest real weight. It goes by the 90th percentile, since the
  // heaviest reading may be a stray itself.
  last = sorted.size - 1
  slip_limit = F64(sorted[last * 9 / 10]) / 8.0 + F64(scale_step)

  // Lighter weights are suspect, unless they're enough for a group, or the others aren't.
  light = sorted.count(weight => F64(weight) < slip_limit)
  suspects = if light < min_members <= sorted.size - light { light } else { 0 }

  Strays {
    heaviest: F64(sorted[last]) + F64(scale_step),
    slip_share: slips_per_suspect * F64(suspects) / F64(sorted.size),
    slip_limit,
  }
}

// Returns the fraction of the sample that's expected to be strays.
pub fn Strays.share(self) -> F64 { anywhere_share + @slip_share }

// Returns the strays' part of the sample's density at a weight.
pub fn Strays.density(self, weight: F64) -> F64 {
  anywhere = anywhere_share / @heaviest
  if weight < @slip_limit { anywhere + @slip_share / @slip_limit } else { anywhere }
}
