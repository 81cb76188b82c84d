// How often a sampled weight belongs to no group. Such a weight can't have a group of its own, and
// would stretch a real one if the fit didn't allow for it.

import ./far { FarLimits }
import ./problem { Problem }
import ./sample { Milligrams, min_members }

// This fraction of a sample may have any weight up to the heaviest ordinary one, such as a survivor
// of the last crop.
const anywhere_share = 1.0 / 10_000.0

// A giant is over this many times the third heaviest weight, so there are too few for a group. A
// lost decimal point makes one. For a weight that isn't far, the far ones don't count.
const giant_ratio = 3.0

// Giants and far light weights are suspect, and so are slips, which were typed at a tenth of their
// size. A curve would stretch to those that aren't far, unless they were expected much more often
// than other strays. This many are expected for each suspect. More would take real runts for slips.
const strays_per_suspect = 1.0 / 3.0

// A sample may always have this many strays. A large one may have one in this many.
const always_allowed = 4
const shrimp_per_stray = 10

pub type Strays {
  // Where the weights that are neither far nor giants are, among the sorted ones.
  pub readonly first_ordinary: Size,
  pub readonly ordinary_count: Size,
  anywhere_density: F64,
  far_light: Suspects,
  far_giants: Suspects,
  slips: Suspects,
  giants: Suspects,
}

// The fraction of a sample that's expected to be strays beyond a limit.
data Suspects { share: F64, limit: F64 }

pub fn Strays.new(sorted: [Milligrams], scale_step: Milligrams) -> Strays {
  require sorted.size >= min_members

  // Far weights have no say in which others are suspect, since that would move the curves.
  FarLimits { low: lightest, high: heaviest } = FarLimits(sorted)
  below = sorted.count(weight => weight < lightest)
  above = sorted.count(weight => weight > heaviest)
  near = sorted[below..sorted.size - above]

  far_giant_limit = giant_ratio * F64(sorted[sorted.size - min_members])
  far_giants = sorted.last_items(above).count(weight => F64(weight) > far_giant_limit)

  // The three lightest are never giants, since a group needs them.
  giant_limit = giant_ratio * F64(near[max(near.size - min_members, min_members - 1)])
  giant_count = near.count(weight => F64(weight) > giant_limit)
  others = near.size - giant_count

  // This is about a tenth of the heaviest real weight. It goes by the 90th percentile, since even
  // a weight that isn't a giant may be a stray.
  slip_limit = F64(near[(others - 1) * 9 / 10]) / 8.0 + F64(scale_step)

  // Lighter weights are suspect, unless they're enough for a group, or the others aren't.
  light = near.count(weight => F64(weight) < slip_limit)
  slips = if light < min_members <= others - light { light } else { 0 }

  Strays {
    first_ordinary: below,
    ordinary_count: others,
    anywhere_density: anywhere_share / (F64(near[others - 1]) + F64(scale_step)),
    far_light: suspects(below, sorted.size, F64(lightest)),
    far_giants: suspects(far_giants, sorted.size, far_giant_limit),
    slips: suspects(slips, sorted.size, slip_limit),
    giants: suspects(giant_count, sorted.size, giant_limit),
  }
}

fn suspects(count: Size, sample_size: Size, limit: F64) -> Suspects {
  Suspects { share: strays_per_suspect * F64(count) / F64(sample_size), limit }
}

// Returns the fraction of the sample that's expected to be strays.
pub fn Strays.share(self) -> F64 {
  anywhere_share + @slips.share + @giants.share + @far_light.share + @far_giants.share
}

// Returns the strays' part of the sample's density at a weight.
pub fn Strays.density(self, weight: F64) -> F64 {
  heavy = @giants.density_above(weight) + @far_giants.density_above(weight)
  if heavy > 0.0 { return heavy }
  @anywhere_density + @slips.density_below(weight) + @far_light.density_below(weight)
}

fn Suspects.density_below(self, weight: F64) -> F64 {
  if weight < @limit { @share / @limit } else { 0.0 }
}

// This has no upper end, so one heavy stray's weight says nothing about another's.
fn Suspects.density_above(self, weight: F64) -> F64 {
  if weight > @limit { @share * @limit / weight.powi(2) } else { 0.0 }
}

pub fn check_count(stray_count: Size, weighed: Size) fails Problem {
  if stray_count > always_allowed and shrimp_per_stray * stray_count > weighed {
    fail :too_many_strays(stray_count)
  }
}
