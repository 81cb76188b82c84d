// A sample, with what's known of the nets that caught it and the scale that weighed it.

import ./bell { Band, Bell }
import ./far { counts_as_far, is_far }
import ./net { Net }
import ./problem { Problem }
import ./strays { Strays }

pub type Milligrams = u32 where it >= 1

// A group has to be the likely group of at least this many sampled shrimp.
pub const min_members = 3

// Even shrimp that grow alike differ by more than this fraction of their weight. Without this
// limit, a few weights that happen to be close on a fine scale would pass for a group.
const min_relative_spread = 0.03

// A curve that's narrower than this many steps of the scale is little more than one reading. A
// higher limit would widen real groups, and the net's correction would then make up shrimp.
const min_spread_in_steps = 0.5

// `net` is the position, among the sample's nets, of the one that caught it.
pub data Shrimp { weight: Milligrams, net: Size }

pub Shrimp is Ordered

// All the shrimp of one weight from one net. A scale repeats its readings, so there are far fewer
// of these than there are shrimp in a large sample.
pub data Reading {
  weight: F64,
  net: Size,
  count: F64,
  // The true weights that round to this one, with the net's chance of catching each. A far weight
  // has none, so no curve can explain it, or gain by reaching for it.
  bands: List<Band>,
}

pub type Sample {
  // The lightest comes first, in these three lists.
  pub readonly shrimp: List<Shrimp>,
  pub readonly weights: List<Milligrams>,
  pub readonly readings: List<Reading>,
  pub readonly nets: List<Net>,
  // The fraction of the shrimp that each net caught.
  pub readonly net_shares: List<F64>,
  pub readonly scale_step: Milligrams,
  pub readonly strays: Strays,
} where weights.size >= min_members
  claim @weights == @shrimp.map(each => each.weight)
  claim @weights.is_sorted() and @net_shares.size == @nets.size
  claim not is_mostly_under(@weights, @scale_step)
  claim every each in @shrimp { each.net < @nets.size }
  claim every reading in @readings { reading.net < @nets.size }

// The order of the shrimp is forgotten here, so nothing that's fitted can depend on it.
pub fn Sample.new(shrimp: [Shrimp], take nets: List<Net>, scale_step: Milligrams) -> Sample
    fails Problem {
  require every each in shrimp { each.net < nets.size }
  claim if succeeds {
    is_permutation(result.shrimp, shrimp) and result.scale_step == scale_step
  }

  claim if succeeds {
    every each in shrimp { result.nets[each.net].reaches(each.weight, scale_step) }
  }

  claim if fails :step_too_large(named) {
    named == scale_step and is_mostly_under(shrimp.map(each => each.weight), scale_step)
  }

  claim if succeeds { identical(result.nets, old nets) }
  claim if succeeds {
    identical(result.readings, readings_of(shrimp.sorted(), result.weights, old nets, scale_step))
  }

  sorted = shrimp.sorted()
  if sorted.size < min_members { fail :too_few_shrimp }

  weights = sorted.map(each => each.weight)
  if 2 * weights.count(weight => weight < scale_step) > weights.size {
    fail :step_too_large(scale_step)
  }

  readings = readings_of(sorted, weights, nets, scale_step)
  net_shares = net_counts(readings, nets.size).map(count => count / F64(sorted.size))
  strays = Strays(weights, scale_step)
  Sample { shrimp: sorted, weights, readings, nets, net_shares, scale_step, strays }
}

pub proof fn order_is_forgotten(a: [Shrimp], b: [Shrimp], nets: List<Net>, scale_step: Milligrams) {
  require is_permutation(a, b), every each in a { each.net < nets.size }

  claim if Sample(a, nets, scale_step) returns first {
    identical(Sample(b, nets, scale_step), first)
  }

  prove a.sorted() == b.sorted()
}

fn readings_of(
  sorted: [Shrimp],
  weights: [Milligrams],
  nets: [Net],
  scale_step: Milligrams,
) -> List<Reading> fails Problem {
  require every each in sorted { each.net < nets.size }
  claim if succeeds {
    every each in sorted { nets[each.net].reaches(each.weight, scale_step) }
  }

  // Each run of equal shrimp is one reading, with the part of its net that's around it.
  spec runs = sorted.chunks_by(each => each)
  claim if succeeds {
    result.size == runs.size and every at, run in runs {
      identical(result[at], Reading {
        weight: F64(run[0].weight),
        net: run[0].net,
        count: F64(run.size),
        bands: if is_far(run[0].weight, weights) {
          []
        } else {
          nets[run[0].net].around(run[0].weight, scale_step)
        },
      })
    }
  }

  claim if fails problem {
    problem is :uncatchable(weight) and any each in sorted {
      each.weight == weight and nets[each.net].around(weight, scale_step).size == 0
    }
  }

  var readings = List<Reading>()
  for done, run in sorted.chunks_by(each => each) {
    invariant every at in 0..done {
      every each in runs[at] { nets[each.net].reaches(each.weight, scale_step) }
    }

    Shrimp { weight, net } = run[0]
    var bands = nets[net].around(weight, scale_step)
    if bands.is_empty() { fail :uncatchable(weight) }
    if counts_as_far(weight, weights) { bands = [] }

    // The rest of the run has the same weight and net.
    prove every each in run { nets[each.net].reaches(each.weight, scale_step) }
    readings.push(Reading { weight: F64(weight), net, count: F64(run.size), bands })
  }

  prove every each in sorted {
    any run in runs { run.has(each) }
  }

  readings
}

fn net_counts(readings: [Reading], net_count: Size) -> List<F64> {
  var counts = List.filled(net_count, 0.0)
  for reading in readings { counts[reading.net] += reading.count }

  counts
}

// Returns the weights that are neither far nor giants.
pub fn Sample.ordinary(self) -> [Milligrams] {
  @weights[@strays.first_ordinary..][..@strays.ordinary_count]
}

// A far weight may be lighter than this, but no curve may reach for it.
pub fn Sample.lightest_ordinary(self) -> F64 { F64(@ordinary()[0]) }

// A far weight or a giant may be heavier than this. A curve that could stretch to one would take in
// a few odd shrimp on the way, and so pass for a group.
pub fn Sample.heaviest_ordinary(self) -> F64 {
  F64(@ordinary().last() else panic("at least three weights are ordinary"))
}

// Returns true if over half of the shrimp read the same, and no other reads within a step of them.
// That reading has to be the middle one.
pub fn Sample.is_mostly_one_reading(self) -> Bool {
  middle = @weights[@weights.size / 2]
  2 * @weights.count(weight => weight == middle) > @weights.size and @stands_alone(middle)
}

// Returns true if no other reading is within a step of this one, far weights apart.
pub fn Sample.stands_alone(self, reading: Milligrams) -> Bool {
  not @weights.any(weight => {
    0 < (Int(weight) - Int(reading)).abs() <= @scale_step and not counts_as_far(weight, @weights)
  })
}

// Returns the nearest mean that a curve may have. One beyond the sample could hide any number of
// shrimp where the net seldom catches them.
pub fn Sample.allowed_mean(self, mean: F64) -> F64 {
  limited(mean, @lightest_ordinary(), @heaviest_ordinary())
}

// Returns the least spread that the scale can show.
pub fn Sample.finest_spread(self) -> F64 { min_spread_in_steps * F64(@scale_step) }

// Returns the nearest curve that this sample can be evidence for. A narrower one could collapse
// onto one reading.
pub fn Sample.allowed_bell(self, mean: F64, spread: F64) -> Bell {
  claim is_wide_enough(result.mean, result.spread, @scale_step)

  allowed = @allowed_mean(mean)
  narrowest = max(@finest_spread(), min_relative_spread * allowed)
  widest = max(narrowest, @heaviest_ordinary() - @lightest_ordinary())
  Bell { mean: allowed, spread: limited(spread, narrowest, widest) }
}

pub spec fn is_mostly_under(weights: [Milligrams], scale_step: Milligrams) -> Bool {
  2 * weights.count(weight => weight < scale_step) > weights.size
}

// A curve's spread is at least half a step of the scale, and at least 3% of its mean.
pub spec fn is_wide_enough(mean: F64, spread: F64, scale_step: Milligrams) -> Bool {
  spread >= 0.5 * F64(scale_step) and spread >= 0.03 * mean
}

// Unlike `clamp`, this doesn't let NaN through.
fn limited(number: F64, low: F64, high: F64) -> F64 {
  number.max_ignoring_nan(low).min_ignoring_nan(high)
}
