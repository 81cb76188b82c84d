// Looks for the best fit with a given number of curves. Expectation maximization only climbs to the
// nearest peak, so it's run from several starts. None of them is random.

import ./bell { Bell }
import ./evidence { group_penalty }
import ./far { counts_as_far }
import ./leap { Leaper }
import ./mixture { Curve, Membership, Mixture }
import ./sample { Milligrams, Sample, min_members }

// A start cuts the sorted sample into parts, and puts a curve on each. Each cut is at one of these
// percentiles of what's left.
const cut_percents = [10, 30, 50, 70, 90]

// Other starts cut at one of this many gaps, or put a curve on this much of a group at an end.
const gap_count = 3
const end_percent = 1

// Every start gets a trial. The most promising are then run to the end, until there are enough
// finalists that haven't collapsed.
const trial_rounds = 30
const final_leaps = 200
const finalist_count = 3

// A fit with more curves than the pond has groups creeps on for a long time, and is never chosen.
// So one that hasn't earned its penalty stops when a few leaps add less than this for each reading.
// It's the readings that make a round slow, so a small sample's fits still all but converge.
const leaps_per_check = 5
const stalled_gain = 5e-6

// A bell curve's spread is this many times its median distance from its middle.
const spreads_per_median_distance = 1.4826

pub data Fits {
  // The best fit that was found, with its lightest curve first, or none if every one collapsed.
  best: Mixture?,
  // The best one that was thrown out only because a group's shrimp all read the same.
  flat: FlatFit?,
  // The log-likelihood that a fit has to pass, to earn the penalty for its last curve.
  bar: F64,
}

pub data FlatFit { reading: Milligrams, fit: Mixture }

// The best fit has that many curves and hasn't collapsed, and a flat one names a real tie.
spec fn Fits.are_sound(self, sample: Sample, curve_count: Int) -> Bool {
  (@best is not some(fit) or (fit.curves.size == curve_count and not fit.has_collapsed(sample)))
    and (@flat is not some(tied) or sample.weights.count_of(tied.reading) >= 3)
}

// Returns what's found with one, two and three curves.
pub fn all_fits(sample: Sample) -> [Fits; 3] {
  claim every at, found in result {
    found.are_sound(sample, at + 1) and suits(found.best, sample)
  }

  var one = best_fits(sample, 1, none)
  var two = best_fits(sample, 2, one.best)
  three = best_fits(sample, 3, two.best)
  two.try_joining(three.best, sample)
  one.try_joining(two.best, sample)
  [one, two, three]
}

// `simpler` is the best fit with a curve less, if there is one.
fn best_fits(sample: Sample, curve_count: Size, simpler: Mixture?) -> Fits {
  require curve_count >= 1, simpler is not some(fit) or fit.curves.size == curve_count - 1
  claim result.are_sound(sample, curve_count)
  claim if suits(simpler, sample) { suits(result.best, sample) }

  penalty = group_penalty(sample.weights.size)
  bar = (simpler?.log_likelihood else -F64.infinity()) + penalty
  var found = Fits { best: none, flat: none, bar }
  found.try_starts(starts(sample, curve_count, simpler), sample)

  // These have finalists of their own, so they can't crowd out a start that's slower to climb.
  // A small group that stands apart is found quickly, so only those that have soon earned half of
  // its penalty go on.
  if simpler is some(fit) {
    hopeful = small_group_starts(fit, sample)
      .map(start => start.improved(sample, trial_rounds))
      .filter(start => start.log_likelihood > bar - penalty / 2.0)
    found.try_starts(hopeful, sample)
  }

  found
}

// `richer` is the best fit with a curve more, if there is one. This starts from each way to join
// two of its curves, so that it can't win just because a fit that's next to it was missed.
fn Fits.try_joining(edit self, richer: Mixture?, sample: Sample) {
  claim every count in 1..3 {
    if (old self).are_sound(sample, count)
        and (richer is not some(fit) or fit.curves.size == count + 1) {
      @are_sound(sample, count)
    }
  }

  claim if suits(old @best, sample) and suits(richer, sample) { suits(@best, sample) }

  if richer is some(fit) { @try_starts(joined_starts(fit, sample), sample) }
}

// Climbs from each start, and keeps any fit that's better than those found so far.
fn Fits.try_starts(edit self, starts: [Mixture], sample: Sample) {
  claim every count: Int {
    if (old self).are_sound(sample, count)
        and every start in starts { start.curves.size == count } {
      @are_sound(sample, count)
    }
  }

  claim if suits(old @best, sample) and every start in starts { start.suits(sample) } {
    suits(@best, sample)
  }

  var trials = starts.map(start => start.improved(sample, trial_rounds))
  trials.sort_by(trial => -trial.log_likelihood)

  var finalists = 0
  for trial in take trials {
    fit = finished(trial, sample, @bar).lightest_first(sample)
    if not fit.log_likelihood.is_finite() { continue }
    if fit.has_collapsed(sample) {
      is_ahead = @flat is not some(leader) or fit.log_likelihood > leader.fit.log_likelihood
      if is_ahead and fit.flat_reading(sample) is some(reading) { @flat = FlatFit { reading, fit } }

      continue
    }

    if @best is not some(leader) or fit.log_likelihood > leader.log_likelihood { @best = fit }
    finalists += 1
    if finalists == finalist_count { break }
  }
}

// Leaps until the fit converges, or stalls below the bar, or the leaps run out.
fn finished(take fit: Mixture, sample: Sample, bar: F64) -> Mixture {
  claim result.curves.size == (old fit).curves.size
  claim if (old fit).suits(sample) { result.suits(sample) }

  var leaper = Leaper(), checked = fit.log_likelihood
  for done in 1..final_leaps + 1 {
    has_converged = leaper.leap(edit fit, sample)
    if has_converged { break }

    if done % leaps_per_check == 0 and fit.log_likelihood < bar {
      if fit.log_likelihood - checked < stalled_gain * F64(sample.readings.size) { break }
      checked = fit.log_likelihood
    }
  }

  fit
}

spec fn suits(found: Mixture?, sample: Sample) -> Bool {
  found is not some(fit) or fit.suits(sample)
}

fn starts(sample: Sample, curve_count: Size, simpler: Mixture?) -> List<Mixture> {
  require curve_count >= 1, simpler is not some(fit) or fit.curves.size == curve_count - 1
  claim every start in result { start.curves.size == curve_count }
  claim if suits(simpler, sample) {
    every start in result { start.suits(sample) }
  }

  var found = starts_on_parts(sample, curve_count, percentile_cuts)
  if simpler is some(fit) and start_on_strays(fit, sample) is some(start) { found.push(start) }
  found
}

fn starts_on_parts(
  sample: Sample,
  curve_count: Size,
  cuts_in: fn([Milligrams]) -> List<Int>,
) -> List<Mixture> {
  require curve_count >= 1
  claim every start in result { start.curves.size == curve_count and start.suits(sample) }

  var found = List<Mixture>()
  for parts in partitions(sample.ordinary(), curve_count, cuts_in) {
    found.push(start_on(parts, sample, bell_by_mean))
    found.push(start_on(parts, sample, bell_by_median))
  }

  found
}

// Returns each way to cut the weights into that many parts, none of them empty.
fn partitions(
  weights: [Milligrams],
  part_count: Size,
  cuts_in: fn([Milligrams]) -> List<Int>,
) -> List<List<[Milligrams]>> {
  require part_count >= 1
  claim every parts in result { parts.size == part_count }

  if part_count == 1 { return [[weights]] }

  var found = List<List<[Milligrams]>>()
  for cut in cuts_in(weights) {
    if cut == 0 { continue }

    // allow(may-not-terminate): each call has a part less, and there are at most three.
    for rest in partitions(weights[cut..], part_count - 1, cuts_in) {
      found.push([weights[..cut]] + rest)
    }
  }

  found
}

fn percentile_cuts(weights: [Milligrams]) -> List<Int> {
  var cuts = cut_percents.map(percent => weights.size * percent / 100)
  cuts.dedup()
  cuts
}

// Cuts sorted weights at their widest gaps, by ratio, that leave enough for a group on each side.
fn gap_cuts(weights: [Milligrams], scale_step: Milligrams) -> List<Int> {
  var gaps = List<(F64, Int)>()
  for at in min_members..=weights.size - min_members {
    ratio = F64(weights[at]) / (F64(weights[at - 1]) + F64(scale_step))
    if ratio > 1.0 { gaps.push((ratio, at)) }
  }

  gaps.sort_by(((ratio, _)) => -ratio)
  gaps.first_items(gap_count).map(((_, at)) => at)
}

fn start_on(
  parts: [[Milligrams]],
  sample: Sample,
  bell_on: fn([Milligrams], Sample) -> Bell,
) -> Mixture {
  claim result.curves.size == parts.size and result.suits(sample)

  size = F64(parts.sum(part => part.size))
  Mixture(
    parts.map(
      part => Curve(bell_on(part, sample), F64(part.size) / size, sample.nets, sample.net_shares)
    ),
    sample,
  )
}

// A group that's too small for a percentile to find shows up as the strays of a simpler fit.
fn start_on_strays(simpler: Mixture, sample: Sample) -> Mixture? {
  claim if result is some(start) { start.curves.size == simpler.curves.size + 1 }
  claim if simpler.suits(sample) { suits(result, sample) }

  strays = sample.shrimp
    .filter(each => simpler.membership(each, sample).is_stray)
    .map(each => each.weight)
    .filter(weight => not counts_as_far(weight, sample.weights))
  if strays.is_empty() { return none }
  with_curve_on(strays, simpler, sample, bell_by_median)
}

// Such a group may also share a curve of the simpler fit. So these starts cut the sample at its
// gaps, or add a curve on the few shrimp at either end of a group.
fn small_group_starts(simpler: Mixture, sample: Sample) -> List<Mixture> {
  claim every start in result { start.curves.size == simpler.curves.size + 1 }
  claim if simpler.suits(sample) {
    every start in result { start.suits(sample) }
  }

  var found =
    starts_on_parts(sample, simpler.curves.size + 1, part => gap_cuts(part, sample.scale_step))

  said = simpler.memberships(sample)
  for group in 0..simpler.curves.size {
    members = ordinary_members(group, said, sample)
    if members.is_empty() { continue }

    few = max(min_members, members.size * end_percent / 100)
    for end in [members.first_items(few), members.last_items(few)] {
      found.push(with_curve_on(end, simpler, sample, bell_by_mean))
      found.push(with_curve_on(end, simpler, sample, bell_by_median))
    }
  }

  found
}

// Returns the ordinary weights that a group explains best, even as strays, lightest first.
fn ordinary_members(group: Size, said: [Membership], sample: Sample) -> List<Milligrams> {
  var found = List<Milligrams>()
  for at, weight in sample.ordinary() {
    if said[sample.strays.first_ordinary + at].group == group { found.push(weight) }
  }

  found
}

fn with_curve_on(
  part: [Milligrams],
  simpler: Mixture,
  sample: Sample,
  bell_on: fn([Milligrams], Sample) -> Bell,
) -> Mixture {
  claim result.curves.size == simpler.curves.size + 1
  claim if simpler.suits(sample) { result.suits(sample) }

  share = F64(part.size) / F64(sample.weights.size)
  var curves = simpler.curves.map(curve => {
    Curve(curve.bell, curve.catch_share * (1.0 - share), sample.nets, sample.net_shares)
  })

  curves.push(Curve(bell_on(part, sample), share, sample.nets, sample.net_shares))
  Mixture(curves, sample)
}

fn joined_starts(richer: Mixture, sample: Sample) -> List<Mixture> {
  claim every start in result { start.curves.size == richer.curves.size - 1 }
  claim if richer.suits(sample) {
    every start in result { start.suits(sample) }
  }

  var found = List<Mixture>()
  for heavy in 1..richer.curves.size {
    for light in 0..heavy {
      var curves = richer.curves
      removed = curves.remove(heavy)
      curves[light] = joined(curves[light], removed, sample, richer.efforts())
      found.push(Mixture(curves, sample))
    }
  }

  found
}

// Returns one curve with the mean and the spread of the two together.
fn joined(a: Curve, b: Curve, sample: Sample, efforts: [F64]) -> Curve {
  claim result.suits(sample)

  share = a.catch_share + b.catch_share
  (of_a, of_b) = (a.catch_share / share, b.catch_share / share)
  variance = of_a * a.bell.spread.powi(2)
    + of_b * b.bell.spread.powi(2)
    + of_a * of_b * (a.bell.mean - b.bell.mean).powi(2)
  bell = sample.allowed_bell(of_a * a.bell.mean + of_b * b.bell.mean, variance.sqrt())
  Curve(bell, share, sample.nets, efforts)
}

// Returns a curve that's wide enough to take in all of the part.
fn bell_by_mean(part: [Milligrams], sample: Sample) -> Bell {
  mean = part.sum(weight => F64(weight)) / F64(part.size)
  variance = part.sum(weight => (F64(weight) - mean).powi(2)) / F64(part.size)
  sample.allowed_bell(mean, variance.sqrt())
}

// Returns a curve on the bulk of a sorted part, whatever strays it has.
fn bell_by_median(part: [Milligrams], sample: Sample) -> Bell {
  median = Int(part[part.size / 2])
  distances = part.map(weight => (Int(weight) - median).abs()).sorted()
  sample.allowed_bell(F64(median), spreads_per_median_distance * F64(distances[part.size / 2]))
}
