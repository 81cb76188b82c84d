// How often a sampled weight belongs to no group. Such a weight can't have a group of its own, and
// would stretch a real one if the fit didn't allow for it.

import ./far { FarLimits }
import ./problem { Problem }
import ./sample { Milligrams, min_members }

// This fraction of a sample may have any weight up to the heaviest ordinary one, such as a survivor
// of the last crop.
const anywhere_share = 1.0 / 10_000.0

// A giant is over this many times the third heaviest weight, so there are too few for a group. A
// lost decimal point makes one.
const giant_ratio = 3.0

// Giants and far light weights are suspect, and so are slips, which were typed at a tenth of their
// size. A curve would stretch to those that aren't far, unless they were expected much more often
// than other strays. This many are expected for each suspect. More would take real runts for slips.
const strays_per_suspect = 1.0 / 3.0

// A sample may always have this many strays. A large one may have one in this many.
const always_allowed = 4
const shrimp_per_stray = 10

pub type Strays {
  // Where the weights that are neither far nor giants are, among the sorted ones.
  pub readonly first_ordinary: Size,
  pub readonly ordinary_count: Size,
  anywhere_density: F64,
  // These go by the weights that aren't far. If far ones had a say, they would move the curves, and
  // two of them could hide two lesser giants.
  slips: Suspects,
  giants: Suspects,
  // These go by the whole sample, as being far does. A far weight is a stray anyway, so they're
  // there to give it a score. Giants are counted here as well, so that a lost decimal point scores
  // as a giant whether or not it's far.
  far_light: Suspects,
  far_giants: Suspects,
}

// So many weights are beyond a limit, and so this share of the sample is expected to be strays
// there.
data Suspects { count: Size, limit: F64, share: F64 }

pub fn Strays.new(sorted: [Milligrams], scale_step: Milligrams) -> Strays {
  require sorted.size >= min_members

  far_limits = FarLimits(sorted)
  far_light = sorted.first_items(sorted.count(weight => weight < far_limits.low))
  far_heavy = sorted.last_items(sorted.count(weight => weight > far_limits.high))
  not_far = sorted[far_light.size..sorted.size - far_heavy.size]

  giants = giants_among(not_far, giant_limit(not_far), sorted.size)
  ordinary = not_far[..not_far.size - giants.count]

  Strays {
    first_ordinary: far_light.size,
    ordinary_count: ordinary.size,
    anywhere_density: anywhere_share / (F64(ordinary[ordinary.size - 1]) + F64(scale_step)),
    slips: slips_among(ordinary, scale_step, sorted.size),
    giants,
    far_light: Suspects(far_light.size, F64(far_limits.low), sorted.size),
    far_giants: giants_among(far_heavy, giant_limit(sorted), sorted.size),
  }
}

// The three lightest are never giants, since a group needs them.
fn giant_limit(sorted: [Milligrams]) -> F64 {
  giant_ratio * F64(sorted[max(sorted.size - min_members, min_members - 1)])
}

fn giants_among(weights: [Milligrams], limit: F64, sample_size: Size) -> Suspects {
  Suspects(weights.count(weight => F64(weight) > limit), limit, sample_size)
}

fn slips_among(ordinary: [Milligrams], scale_step: Milligrams, sample_size: Size) -> Suspects {
  // This is about a tenth of the heaviest real weight. It goes by the 90th percentile, since even
  // an ordinary weight may be a stray.
  limit = F64(ordinary[(ordinary.size - 1) * 9 / 10]) / 8.0 + F64(scale_step)

  // Lighter weights are suspect, unless they're enough for a group, or the others aren't.
  lighter_count = ordinary.count(weight => F64(weight) < limit)
  are_suspect = lighter_count < min_members <= ordinary.size - lighter_count
  Suspects(if are_suspect { lighter_count } else { 0 }, limit, sample_size)
}

fn Suspects.new(count: Size, limit: F64, sample_size: Size) -> Suspects {
  Suspects { count, limit, share: strays_per_suspect * F64(count) / F64(sample_size) }
}

// Returns the fraction of the sample that's expected to be strays.
pub fn Strays.share(self) -> F64 {
  anywhere_share + @slips.share + @giants.share + @far_light.share + @far_giants.share
}

// Returns the strays' part of the sample's density at a weight.
pub fn Strays.density(self, weight: F64) -> F64 {
  heavy = @giants.density_above(weight) + @far_giants.density_above(weight)
  if heavy > 0.0 { return heavy }
  @anywhere_density + @slips.density_below(weight) + @far_light.density_below(weight)
}

fn Suspects.density_below(self, weight: F64) -> F64 {
  if weight < @limit { @share / @limit } else { 0.0 }
}

// This has no upper end, so one heavy stray's weight says nothing about another's.
fn Suspects.density_above(self, weight: F64) -> F64 {
  if weight > @limit { @share * @limit / weight.powi(2) } else { 0.0 }
}

pub fn check_count(stray_count: Size, weighed: Size) fails Problem {
  if stray_count > always_allowed and shrimp_per_stray * stray_count > weighed {
    fail :too_many_strays(stray_count)
  }
}

// There are more than four strays, and they're more than a tenth of all that were weighed.
pub spec fn is_too_many(stray_count: Int, weighed: Int) -> Bool {
  stray_count > 4 and 10 * stray_count > weighed
}
