// Looks for the best fit with a given number of curves. Expectation maximization only climbs to the
// nearest peak, so it's run from several starts. None of them is random.

import ./bell { Bell }
import ./mixture { Curve, Mixture }
import ./sample { Milligrams, Sample }

// A start cuts the sorted sample into parts, and puts a curve on each. Each cut is at one of these
// percentiles of what's left.
const cut_percents = [10, 30, 50, 70, 90]

// Every start gets a trial. The most promising are then run to the end, until there are enough
// finalists that haven't collapsed.
const trial_rounds = 30
const final_rounds = 2_000
const finalist_count = 3

// A bell curve's spread is this many times its median distance from its middle.
const spreads_per_median_distance = 1.4826

pub data Fits {
  // The best fit that was found, with its lightest curve first, or none if every one collapsed.
  best: Mixture?,
  // The best one that was thrown out only because a group's shrimp all read the same.
  flat: FlatFit?,
}

pub data FlatFit { reading: Milligrams, log_likelihood: F64 }

// `simpler` is the best fit with a curve less, if there is one.
pub fn best_fits(sample: Sample, curve_count: Size, simpler: Mixture?) -> Fits {
  require curve_count >= 1, simpler is not some(fit) or fit.curves.size == curve_count - 1
  claim if result.best is some(fit) {
    fit.curves.size == curve_count and not fit.has_collapsed(sample)
  }

  claim if suits(simpler, sample) { suits(result.best, sample) }
  claim if result.flat is some(fit) { sample.weights.count_of(fit.reading) >= 3 }

  var trials =
    starts(sample, curve_count, simpler).map(start => { start.improved(sample, trial_rounds) })
  trials.sort_by(trial => -trial.log_likelihood)

  var best: Mixture? = none, flat: FlatFit? = none, finalists = 0
  for trial in take trials {
    fit = trial.improved(sample, final_rounds).lightest_first(sample)
    if not fit.log_likelihood.is_finite() { continue }
    if fit.has_collapsed(sample) {
      is_ahead = flat is not some(leader) or fit.log_likelihood > leader.log_likelihood
      if is_ahead and fit.flat_reading(sample) is some(reading) {
        flat = FlatFit { reading, log_likelihood: fit.log_likelihood }
      }

      continue
    }

    if best is not some(leader) or fit.log_likelihood > leader.log_likelihood { best = fit }
    finalists += 1
    if finalists == finalist_count { break }
  }

  Fits { best, flat }
}

spec fn suits(found: Mixture?, sample: Sample) -> Bool {
  found is not some(fit) or fit.suits(sample)
}

fn starts(sample: Sample, curve_count: Size, simpler: Mixture?) -> List<Mixture> {
  require curve_count >= 1, simpler is not some(fit) or fit.curves.size == curve_count - 1
  claim every start in result { start.curves.size == curve_count }
  claim if suits(simpler, sample) {
    every start in result { start.suits(sample) }
  }

  var found = List<Mixture>()
  for parts in partitions(sample.without_giants(), curve_count) {
    found.push(start_on(parts, sample, bell_by_mean))
    found.push(start_on(parts, sample, bell_by_median))
  }

  if simpler is some(fit) and start_on_strays(fit, sample) is some(start) { found.push(start) }
  found
}

// Returns each way to cut the weights into that many parts, none of them empty.
fn partitions(weights: [Milligrams], part_count: Size) -> List<List<[Milligrams]>> {
  require part_count >= 1
  claim every parts in result { parts.size == part_count }

  if part_count == 1 { return [[weights]] }

  var cuts = cut_percents.map(percent => weights.size * percent / 100)
  cuts.dedup()

  var found = List<List<[Milligrams]>>()
  for cut in cuts {
    if cut == 0 { continue }
    for rest in partitions(weights[cut..], part_count - 1) { found.push([weights[..cut]] + rest) }
  }

  found
}

fn start_on(
  parts: [[Milligrams]],
  sample: Sample,
  bell_on: fn([Milligrams], Sample) -> Bell,
) -> Mixture {
  claim result.curves.size == parts.size and result.suits(sample)

  size = F64(parts.sum(part => part.size))
  Mixture(
    parts.map(part => Curve(bell_on(part, sample), F64(part.size) / size, sample.net)),
    sample,
  )
}

// A group that's too small for any cut to find shows up as the strays of a simpler fit.
fn start_on_strays(simpler: Mixture, sample: Sample) -> Mixture? {
  claim if result is some(start) { start.curves.size == simpler.curves.size + 1 }
  claim if simpler.suits(sample) { suits(result, sample) }

  strays = sample.weights.filter(weight => simpler.membership(weight, sample).is_stray)
  if strays.is_empty() { return none }

  share = F64(strays.size) / F64(sample.weights.size)
  var curves = simpler.curves.map(curve => {
    Curve(curve.bell, curve.catch_share * (1.0 - share), sample.net)
  })

  curves.push(Curve(bell_by_median(strays, sample), share, sample.net))
  Mixture(curves, sample)
}

// Returns a curve that's wide enough to take in all of the part.
fn bell_by_mean(part: [Milligrams], sample: Sample) -> Bell {
  mean = part.sum(weight => F64(weight)) / F64(part.size)
  variance = part.sum(weight => (F64(weight) - mean).powi(2)) / F64(part.size)
  sample.allowed_bell(mean, variance.sqrt())
}

// Returns a curve on the bulk of a sorted part, whatever strays it has.
fn bell_by_median(part: [Milligrams], sample: Sample) -> Bell {
  median = Int(part[part.size / 2])
  distances = part.map(weight => (Int(weight) - median).abs()).sorted()
  sample.allowed_bell(F64(median), spreads_per_median_distance * F64(distances[part.size / 2]))
}
