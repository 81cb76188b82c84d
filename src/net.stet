// The net's chance of catching each size, and what that does to a bell curve.

part proofs/net

import ./bell { Band, Bell, Moments }
import ./problem { Problem }

// The net's chance, from 0 to 1, of catching a shrimp of one weight.
pub data NetPoint { weight_mg: u32, chance: F64 }

// The bands cover every weight from 0 up, in order. Only the ratios between chances affect a
// sample, so the bands' factors are scaled to make the best one 1.
pub type Net { pub readonly points: List<NetPoint>, bands: List<Band> }
  claim is_sound(@points)
  claim every point in @points { identical(point.chance, point.chance.abs()) }
  claim @follows(@points)

// A net's shape, and then its points.
pub type NetKey = (List<(u64, u64)>, List<(u32, u64)>)

// The weights between these two.
data Span { low: F64, high: F64 }

// A factor under this is poor. Rounding takes a ratio such as 0.09 / 0.9 just under 0.1, so this
// leaves room for it, and a chance of exactly a tenth of the best isn't poor.
const poor_factor = 0.1 - 1e-15

// The chance runs in a straight line from each point to the next, and is level beyond the ends.
pub fn Net.new(points: [NetPoint]) -> Net fails Problem {
  claim succeeds == is_sound(points)
  claim if succeeds { result.points == points }
  claim if fails problem { is_fault_of(points, problem) }

  for at, point in points {
    if not 0.0 <= point.chance <= 1.0 { fail :bad_chance(at) }
    if at > 0 and point.weight_mg <= points[at - 1].weight_mg { fail :net_out_of_order(at) }
  }

  if not points.any(point => point.chance > 0.0) { fail :net_catches_nothing }

  // This turns a chance of -0 into 0, so that equal nets have equal keys.
  unsigned = points.map(point => NetPoint { ..point, chance: point.chance.abs() })
  Net { bands: bands_of(unsigned), points: unsigned }
}

fn bands_of(points: [NetPoint]) -> List<Band> {
  claim result.size == points.size + 1 and every at, band in result { joins(band, points, at) }

  best = points.map(point => point.chance).max() else panic("a net has a point")
  var bands = List<Band>(), low = 0.0, at_low = points[0].chance / best
  for done, point in points {
    invariant bands.size == done and every at, band in bands { joins(band, points, at) }
    invariant identical(low, if done == 0 { 0.0 } else { F64(points[done - 1].weight_mg) })
    invariant identical(at_low, points[max(done - 1, 0)].chance / best)

    (high, at_high) = (F64(point.weight_mg), point.chance / best)
    bands.push(Band { low, high, at_low, at_high })
    (low, at_low) = (high, at_high)
  }

  bands.push(Band { low, high: F64.infinity(), at_low, at_high: at_low })
  bands
}

// Puts nets in a fixed order. Their shapes come first, so scaling a net's chances doesn't move it.
pub fn Net.key(self) -> NetKey {
  (
    @bands.map(band => (band.high.bits(), band.at_high.bits())),
    @points.map(point => (point.weight_mg, point.chance.bits())),
  )
}

// Returns the parts of the net's bands that hold the weights which a scale shows as this one. There
// are none if the net catches no such weight.
pub fn Net.around(self, weight_mg: u32, scale_step: u32) -> List<Band> {
  claim if result.size > 0 { @reaches(weight_mg, scale_step) }

  half_step = F64(scale_step) / 2.0
  var parts = List<Band>()
  for band in @bands {
    low = max(band.low, F64(weight_mg) - half_step)
    high = min(band.high, F64(weight_mg) + half_step)
    if low < high and not (band.at_low == 0.0 and band.at_high == 0.0) {
      parts.push(Band { low, high, at_low: band.factor(low), at_high: band.factor(high) })
    }
  }

  parts
}

// Returns true if the chance at this very weight is at least a tenth of the net's best.
pub fn Net.is_good_at(self, weight_mg: u32) -> Bool {
  weight = F64(weight_mg)
  @bands.any(band => band.low <= weight < band.high and band.factor(weight) >= poor_factor)
}

// Returns true if there's a weight in the range, from 0 up, at which each of the nets has under a
// tenth of its own best chance.
pub fn are_poor_between(nets: [Net], lightest: F64, heaviest: F64) -> Bool {
  var spans: List<Span> = [Span { low: lightest, high: heaviest }]
  for net in nets { spans = spans.flat_map(span => net.poor_parts(span)) }

  not spans.is_empty()
}

fn Net.poor_parts(self, span: Span) -> List<Span> {
  @bands.filter_map(poor_span)
    .map(poor => Span { low: max(poor.low, span.low), high: min(poor.high, span.high) })
    .filter(both => both.low < both.high)
}

// A band's factor is a straight line, so it crosses the limit at most once.
fn poor_span(band: Band) -> Span? {
  crossing =
    band.low + (band.high - band.low) * ((poor_factor - band.at_low) / (band.at_high - band.at_low))
  match (band.at_low < poor_factor, band.at_high < poor_factor) {
    (true, true) => Span { low: band.low, high: band.high }
    (true, false) => Span { low: band.low, high: crossing }
    (false, true) => Span { low: crossing, high: band.high }
    (false, false) => none
  }
}

// Returns the moments of the part of a curve that the net catches.
pub fn Net.caught(self, bell: Bell) -> Moments {
  claim identical(result.mass, @caught_mass(bell))

  bell.moments_over(@bands)
}

// What the net catches of a curve is the sum of what each of its bands does.
pub spec fn Net.caught_mass(self, bell: Bell) -> F64 { bell.mass_over(@bands) }

// Some weight that rounds to this reading is on the slope of a point whose chance is above 0.
pub spec fn can_catch(points: [NetPoint], weight_mg: u32, scale_step: u32) -> Bool {
  half_step = F64(scale_step) / 2.0
  any at in 0..points.size {
    points[at].chance > 0.0
      and slope_overlaps(points, at, F64(weight_mg) - half_step, F64(weight_mg) + half_step)
  }
}

// A point's slope runs from the point before it to the point after it, or on without end.
spec fn slope_overlaps(points: [NetPoint], at: Int, low: F64, high: F64) -> Bool {
  0 <= at < points.size
    and (at == 0 or F64(points[at - 1].weight_mg) < high)
    and (at == points.size - 1 or low < F64(points[at + 1].weight_mg))
}

// The weights are rising, the chances are from 0 to 1, and one of them is above 0.
pub spec fn is_sound(points: [NetPoint]) -> Bool {
  points.any(point => point.chance > 0.0)
    and (every point in points { 0.0 <= point.chance <= 1.0 })
    and every at in 1..points.size { points[at - 1].weight_mg < points[at].weight_mg }
}

// The problem is about a net, and is true of these points.
pub spec fn is_fault_of(points: [NetPoint], problem: Problem) -> Bool {
  match problem {
    :net_catches_nothing => every point in points { point.chance == 0.0 }
    :bad_chance(at) => at < points.size and not 0.0 <= points[at].chance <= 1.0
    :net_out_of_order(at) =>
      1 <= at < points.size and points[at].weight_mg <= points[at - 1].weight_mg
    else => false
  }
}

// There's a band before each point, and one after the last.
pub spec fn Net.follows(self, points: [NetPoint]) -> Bool {
  @bands.size == points.size + 1 and every at, band in @bands { joins(band, points, at) }
}

// The band runs from the point before `at` to that one, and is level if either is missing.
spec fn joins(band: Band, points: [NetPoint], at: Int) -> Bool {
  best = points.map(point => point.chance).max() else return false
  0 <= at <= points.size
    and identical(band.low, if at == 0 { 0.0 } else { F64(points[at - 1].weight_mg) })
    and identical(
      band.high,
      if at == points.size { F64.infinity() } else { F64(points[at].weight_mg) },
    )
    and identical(band.at_low, points[max(at - 1, 0)].chance / best)
    and identical(band.at_high, points[min(at, points.size - 1)].chance / best)
}

// Some weight that rounds to this reading is in a band whose factor isn't 0 throughout.
pub spec fn Net.reaches(self, weight_mg: u32, scale_step: u32) -> Bool {
  any band in @bands { band_reaches(band, weight_mg, scale_step) }
}

spec fn band_reaches(band: Band, weight_mg: u32, scale_step: u32) -> Bool {
  half_step = F64(scale_step) / 2.0
  band.low < F64(weight_mg) + half_step
    and F64(weight_mg) - half_step < band.high
    and not (band.at_low == 0.0 and band.at_high == 0.0)
}
