// The fits that the search starts from. None of them is random. These are all the kinds:
//
// `main_starts`
// - Cut the sample at its percentiles, and put a curve on each part.
// - Add a curve to a simpler fit, on that fit's strays.
//
// `small_group_starts`
// - Cut the sample at its widest gaps, and put a curve on each part.
// - Add a curve to a simpler fit, on the few shrimp at either end of one of its groups.
//
// `joined_starts`
// - Join two curves of a richer fit into one.

import ./bell { Bell }
import ./far { counts_as_far }
import ./mixture { Curve, Membership, Mixture }
import ./sample { Milligrams, Sample, min_members }

// A start cuts the sorted sample into parts, and puts a curve on each. Each cut is at one of these
// percentiles of what's left.
const cut_percents = [10, 30, 50, 70, 90]

// Other starts cut at one of this many gaps, or put a curve on this much of a group at an end.
const gap_count = 3
const end_percent = 1

// A bell curve's spread is this many times its median distance from its middle.
const spreads_per_median_distance = 1.4826

// `simpler` is the best fit with a curve less, if there is one.
pub fn main_starts(sample: Sample, curve_count: Size, simpler: Mixture?) -> List<Mixture> {
  require curve_count >= 1, simpler is not some(fit) or fit.curves.size == curve_count - 1
  claim every start in result { start.curves.size == curve_count }
  claim if suits(simpler, sample) {
    every start in result { start.suits(sample) }
  }

  var found = starts_on_parts(sample, curve_count, percentile_cuts)
  if simpler is some(fit) and start_on_strays(fit, sample) is some(start) { found.push(start) }
  found
}

// These look for a group that's too small for a percentile to find, and that the simpler fit has
// taken into a larger group's curve.
pub fn small_group_starts(simpler: Mixture, sample: Sample) -> List<Mixture> {
  claim every start in result { start.curves.size == simpler.curves.size + 1 }
  claim if simpler.suits(sample) {
    every start in result { start.suits(sample) }
  }

  var found =
    starts_on_parts(sample, simpler.curves.size + 1, part => gap_cuts(part, sample.scale_step))

  said = simpler.memberships(sample)
  for group in 0..simpler.curves.size {
    members = ordinary_members(group, said, sample)
    if members.is_empty() { continue }

    few = max(min_members, members.size * end_percent / 100)
    for end in [members.first_items(few), members.last_items(few)] {
      found.push(with_curve_on(end, simpler, sample, bell_by_mean))
      found.push(with_curve_on(end, simpler, sample, bell_by_median))
    }
  }

  found
}

pub fn joined_starts(richer: Mixture, sample: Sample) -> List<Mixture> {
  claim every start in result { start.curves.size == richer.curves.size - 1 }
  claim if richer.suits(sample) {
    every start in result { start.suits(sample) }
  }

  var found = List<Mixture>()
  for heavy in 1..richer.curves.size {
    for light in 0..heavy {
      var curves = richer.curves
      removed = curves.remove(heavy)
      curves[light] = joined(curves[light], removed, sample, richer.efforts())
      found.push(Mixture(curves, sample))
    }
  }

  found
}

fn starts_on_parts(
  sample: Sample,
  curve_count: Size,
  cuts_in: fn([Milligrams]) -> List<Int>,
) -> List<Mixture> {
  require curve_count >= 1
  claim every start in result { start.curves.size == curve_count and start.suits(sample) }

  var found = List<Mixture>()
  for parts in partitions(sample.ordinary(), curve_count, cuts_in) {
    found.push(start_on(parts, sample, bell_by_mean))
    found.push(start_on(parts, sample, bell_by_median))
  }

  found
}

// Returns each way to cut the weights into that many parts, none of them empty.
fn partitions(
  weights: [Milligrams],
  part_count: Size,
  cuts_in: fn([Milligrams]) -> List<Int>,
) -> List<List<[Milligrams]>> {
  require part_count >= 1
  claim every parts in result { parts.size == part_count }

  if part_count == 1 { return [[weights]] }

  var found = List<List<[Milligrams]>>()
  for cut in cuts_in(weights) {
    if cut == 0 { continue }

    // allow(may-not-terminate): each call has a part less, and there are at most three.
    for rest in partitions(weights[cut..], part_count - 1, cuts_in) {
      found.push([weights[..cut]] + rest)
    }
  }

  found
}

fn percentile_cuts(weights: [Milligrams]) -> List<Int> {
  var cuts = cut_percents.map(percent => weights.size * percent / 100)
  cuts.dedup()
  cuts
}

// Cuts sorted weights at their widest gaps, by ratio, that leave enough for a group on each side.
fn gap_cuts(weights: [Milligrams], scale_step: Milligrams) -> List<Int> {
  var gaps = List<(F64, Int)>()
  for at in min_members..=weights.size - min_members {
    ratio = F64(weights[at]) / (F64(weights[at - 1]) + F64(scale_step))
    if ratio > 1.0 { gaps.push((ratio, at)) }
  }

  gaps.sort_by(((ratio, _)) => -ratio)
  gaps.first_items(gap_count).map(((_, at)) => at)
}

fn start_on(
  parts: [[Milligrams]],
  sample: Sample,
  bell_on: fn([Milligrams], Sample) -> Bell,
) -> Mixture {
  claim result.curves.size == parts.size and result.suits(sample)

  size = F64(parts.sum(part => part.size))
  Mixture(
    parts.map(
      part => Curve(bell_on(part, sample), F64(part.size) / size, sample.nets, sample.net_shares)
    ),
    sample,
  )
}

// A group that's too small for a percentile to find shows up as the strays of a simpler fit.
fn start_on_strays(simpler: Mixture, sample: Sample) -> Mixture? {
  claim if result is some(start) { start.curves.size == simpler.curves.size + 1 }
  claim if simpler.suits(sample) { suits(result, sample) }

  strays = sample.shrimp
    .filter(each => simpler.membership(each, sample).is_stray)
    .map(each => each.weight)
    .filter(weight => not counts_as_far(weight, sample.weights))
  if strays.is_empty() { return none }
  with_curve_on(strays, simpler, sample, bell_by_median)
}

// Returns the ordinary weights that a group explains best, even as strays, lightest first.
fn ordinary_members(group: Size, said: [Membership], sample: Sample) -> List<Milligrams> {
  var found = List<Milligrams>()
  for at, weight in sample.ordinary() {
    if said[sample.strays.first_ordinary + at].group == group { found.push(weight) }
  }

  found
}

fn with_curve_on(
  part: [Milligrams],
  simpler: Mixture,
  sample: Sample,
  bell_on: fn([Milligrams], Sample) -> Bell,
) -> Mixture {
  claim result.curves.size == simpler.curves.size + 1
  claim if simpler.suits(sample) { result.suits(sample) }

  share = F64(part.size) / F64(sample.weights.size)
  var curves = simpler.curves.map(curve => {
    Curve(curve.bell, curve.catch_share * (1.0 - share), sample.nets, sample.net_shares)
  })

  curves.push(Curve(bell_on(part, sample), share, sample.nets, sample.net_shares))
  Mixture(curves, sample)
}

// Returns one curve with the mean and the spread of the two together.
fn joined(a: Curve, b: Curve, sample: Sample, efforts: [F64]) -> Curve {
  claim result.suits(sample)

  share = a.catch_share + b.catch_share
  (of_a, of_b) = (a.catch_share / share, b.catch_share / share)
  variance = of_a * a.bell.spread.powi(2)
    + of_b * b.bell.spread.powi(2)
    + of_a * of_b * (a.bell.mean - b.bell.mean).powi(2)
  bell = sample.allowed_bell(of_a * a.bell.mean + of_b * b.bell.mean, variance.sqrt())
  Curve(bell, share, sample.nets, efforts)
}

// Returns a curve that's wide enough to take in all of the part.
fn bell_by_mean(part: [Milligrams], sample: Sample) -> Bell {
  mean = part.sum(weight => F64(weight)) / F64(part.size)
  variance = part.sum(weight => (F64(weight) - mean).powi(2)) / F64(part.size)
  sample.allowed_bell(mean, variance.sqrt())
}

// Returns a curve on the bulk of a sorted part, whatever strays it has.
fn bell_by_median(part: [Milligrams], sample: Sample) -> Bell {
  median = Int(part[part.size / 2])
  distances = part.map(weight => (Int(weight) - median).abs()).sorted()
  sample.allowed_bell(F64(median), spreads_per_median_distance * F64(distances[part.size / 2]))
}

// The fit suits the sample, if there is one.
pub spec fn suits(found: Mixture?, sample: Sample) -> Bool {
  found is not some(fit) or fit.suits(sample)
}
