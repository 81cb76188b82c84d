// The net's chance of catching each size, and what that does to a bell curve.

import ./bell { Band, Bell, Moments }
import ./problem { Problem }

// The net's chance, from 0 to 1, of catching a shrimp of one weight.
pub data NetPoint { weight_mg: u32, chance: F64 }

// The bands cover every weight from 0 up, in order. Only the ratios between chances affect a
// sample, so the bands' factors are scaled to make the best one 1.
pub type Net { bands: List<Band> }

// The chance runs in a straight line from each point to the next, and is level beyond the ends.
pub fn Net.new(points: [NetPoint]) -> Net fails Problem {
  claim succeeds
    == (points.any(point => point.chance > 0.0)
      and (every point in points { 0.0 <= point.chance <= 1.0 })
      and every at in 1..points.size { points[at - 1].weight_mg < points[at].weight_mg })

  for at, point in points {
    if not 0.0 <= point.chance <= 1.0 { fail :bad_chance(at) }
    if at > 0 and point.weight_mg <= points[at - 1].weight_mg { fail :net_out_of_order(at) }
  }

  best = points.map(point => point.chance).max() else fail :net_catches_nothing
  if best == 0.0 { fail :net_catches_nothing }

  var bands = List<Band>(), low = 0.0, at_low = points[0].chance / best
  for point in points {
    (high, at_high) = (F64(point.weight_mg), point.chance / best)
    bands.push(Band { low, high, at_low, at_high })
    (low, at_low) = (high, at_high)
  }

  bands.push(Band { low, high: F64.infinity(), at_low, at_high: at_low })
  Net { bands }
}

// Returns the chance of catching a shrimp that a scale shows as this weight, as a fraction of the
// net's best chance. It's the mean over all the weights that round to that reading.
pub fn Net.chance(self, weight_mg: u32, scale_step: u32) -> F64 {
  require scale_step >= 1

  half_step = F64(scale_step) / 2.0
  var chance = 0.0
  for band in @bands {
    low = max(band.low, F64(weight_mg) - half_step)
    high = min(band.high, F64(weight_mg) + half_step)
    if low < high {
      chance += (high - low) / F64(scale_step) * band.factor((low + high) / 2.0)
    }
  }

  chance
}

// Returns the moments of the part of a curve that the net catches.
pub fn Net.caught(self, bell: Bell) -> Moments {
  var total = Moments {}
  for band in @bands { total.add(bell.moments(band)) }
  total
}
