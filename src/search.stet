// Looks for the best fit with a given number of curves. Expectation maximization only climbs to the
// nearest peak, so it's run from many starts, which starts.stet lists.

import ./evidence { group_penalty }
import ./leap { Leaper }
import ./mixture { Mixture }
import ./sample { Milligrams, Sample }
import ./starts { joined_starts, main_starts, small_group_starts, suits }

// A start for a small group has this long to show that it's worth a trial.
const screening_rounds = 30

// A trial ranks the starts. The most promising are then run to the end, until there are enough
// finalists that haven't collapsed.
const trial_rounds = 30
const final_leaps = 200
const finalist_count = 3

// A fit with more curves than the pond has groups creeps on for a long time, and is never chosen.
// So one that hasn't earned its penalty stops when a few leaps add less than this for each reading.
// It's the readings that make a round slow, so a small sample's fits still all but converge.
const leaps_per_check = 5
const stalled_gain = 5e-6

pub data Fits {
  // The best fit that was found, with its lightest curve first, or none if every one collapsed.
  best: Mixture?,
  // The best one that was thrown out only because a group's shrimp all read the same.
  flat: FlatFit?,
}

pub data FlatFit { reading: Milligrams, fit: Mixture }

// The best fit has that many curves and hasn't collapsed, and a flat one names a real tie.
spec fn Fits.are_sound(self, sample: Sample, curve_count: Int) -> Bool {
  (@best is not some(fit) or (fit.curves.size == curve_count and not fit.has_collapsed(sample)))
    and (@flat is not some(tied) or sample.weights.count_of(tied.reading) >= 3)
}

// Returns what's found with one, two and three curves.
pub fn all_fits(sample: Sample) -> [Fits; 3] {
  claim every at, found in result {
    found.are_sound(sample, at + 1) and suits(found.best, sample)
  }

  var one = best_fits(sample, 1, none)
  var two = best_fits(sample, 2, one.best)
  three = best_fits(sample, 3, two.best)
  two.try_joining(three.best, sample, bar_above(one.best, sample))
  one.try_joining(two.best, sample, bar_above(none, sample))
  [one, two, three]
}

// `simpler` is the best fit with a curve less, if there is one.
fn best_fits(sample: Sample, curve_count: Size, simpler: Mixture?) -> Fits {
  require curve_count >= 1, simpler is not some(fit) or fit.curves.size == curve_count - 1
  claim result.are_sound(sample, curve_count)
  claim if suits(simpler, sample) { suits(result.best, sample) }

  bar = bar_above(simpler, sample)
  var found = Fits { best: none, flat: none }
  found.try_starts(main_starts(sample, curve_count, simpler), sample, bar)

  // These have finalists of their own, so they can't crowd out a start that's slower to climb.
  if simpler is some(fit) {
    found.try_starts(screened(small_group_starts(fit, sample), sample, bar), sample, bar)
  }

  found
}

// Returns the log-likelihood that a fit has to pass, to earn the penalty for having a curve more
// than `simpler`. With no simpler fit, any will do.
fn bar_above(simpler: Mixture?, sample: Sample) -> F64 {
  (simpler?.log_likelihood else -F64.infinity()) + group_penalty(sample.weights.size)
}

// A small group that stands apart is found quickly, so this keeps just the starts that soon earn
// half of its penalty. That spares a pond with no such group the cost of finishing them. These
// rounds only decide which starts go on, and those are then ranked by a trial, like any others.
fn screened(starts: [Mixture], sample: Sample, bar: F64) -> List<Mixture> {
  halfway = bar - group_penalty(sample.weights.size) / 2.0
  starts
    .map(start => start.improved(sample, screening_rounds))
    .filter(start => start.log_likelihood > halfway)
}

// `richer` is the best fit with a curve more, if there is one. This starts from each way to join
// two of its curves, so that it can't win just because a fit that's next to it was missed.
fn Fits.try_joining(edit self, richer: Mixture?, sample: Sample, bar: F64) {
  claim every count in 1..3 {
    if (old self).are_sound(sample, count)
        and (richer is not some(fit) or fit.curves.size == count + 1) {
      @are_sound(sample, count)
    }
  }

  claim if suits(old @best, sample) and suits(richer, sample) { suits(@best, sample) }

  if richer is some(fit) { @try_starts(joined_starts(fit, sample), sample, bar) }
}

// Climbs from each start, and keeps any fit that's better than those found so far. It gives up
// on one that stalls below the bar.
fn Fits.try_starts(edit self, starts: [Mixture], sample: Sample, bar: F64) {
  claim every count: Int {
    if (old self).are_sound(sample, count)
        and every start in starts { start.curves.size == count } {
      @are_sound(sample, count)
    }
  }

  claim if suits(old @best, sample) and every start in starts { start.suits(sample) } {
    suits(@best, sample)
  }

  var trials = starts.map(start => start.improved(sample, trial_rounds))
  trials.sort_by(trial => -trial.log_likelihood)

  var finalists = 0
  for trial in take trials {
    fit = finished(trial, sample, bar).lightest_first(sample)
    if not fit.log_likelihood.is_finite() { continue }
    if fit.has_collapsed(sample) {
      is_ahead = @flat is not some(leader) or fit.log_likelihood > leader.fit.log_likelihood
      if is_ahead and fit.flat_reading(sample) is some(reading) { @flat = FlatFit { reading, fit } }

      continue
    }

    if @best is not some(leader) or fit.log_likelihood > leader.log_likelihood { @best = fit }
    finalists += 1
    if finalists == finalist_count { break }
  }
}

// Leaps until the fit converges, or stalls below the bar, or the leaps run out.
fn finished(take fit: Mixture, sample: Sample, bar: F64) -> Mixture {
  claim result.curves.size == (old fit).curves.size
  claim if (old fit).suits(sample) { result.suits(sample) }

  var leaper = Leaper(), checked = fit.log_likelihood
  for done in 1..final_leaps + 1 {
    has_converged = leaper.leap(edit fit, sample)
    if has_converged { break }

    if done % leaps_per_check == 0 and fit.log_likelihood < bar {
      if fit.log_likelihood - checked < stalled_gain * F64(sample.readings.size) { break }
      checked = fit.log_likelihood
    }
  }

  fit
}
