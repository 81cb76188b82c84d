// Bell curves, and integrals of them over a band of weights. Weights are in milligrams.

import math { tau }

pub data Bell { mean: F64, spread: F64 }

// The integrals of 1, z and z² under a curve, where z is a weight's standard score.
pub data Moments { mass: F64 = 0.0, first: F64 = 0.0, second: F64 = 0.0 }

// The weights from `low` to `high`, with a factor that runs in a straight line between its values
// at the two ends. `high` may be infinite if the factor is the same at both.
pub data Band { low: F64, high: F64, at_low: F64 = 1.0, at_high: F64 = 1.0 }

const peak = 1.0 / tau.sqrt()
const root_two = F64(2).sqrt()

// Beyond this standard score, both the curve and its tail are 0 in an F64.
const vanishing_score = 40.0

// In a band that's narrower than this many spreads, the exact formulas would subtract nearly equal
// numbers, and the band's midpoint gives a better answer.
const sliver = 1e-4

// Returns how many spreads a weight is above the mean.
pub fn Bell.score(self, weight: F64) -> F64 { (weight - @mean) / @spread }

pub fn Bell.density(self, weight: F64) -> F64 { height(@score(weight)) / @spread }

// Unlike `density`, this can still compare two curves at a weight that's far from both.
pub fn Bell.log_density(self, weight: F64) -> F64 {
  z = @score(weight)
  (peak / @spread).ln() - z * z / 2.0
}

// Integrates the curve, times the band's factor, over the band.
pub fn Bell.moments(self, band: Band) -> Moments {
  width = (band.high - band.low) / @spread
  if width < sliver {
    z = @score((band.low + band.high) / 2.0)
    mass = width * height(z) * (band.at_low + band.at_high) / 2.0
    return Moments { mass, first: mass * z, second: mass * z * z }
  }

  // In standard scores, the factor is `level + slope * z`.
  slope = (band.at_high - band.at_low) / width
  level = band.at_low - slope * @score(band.low)

  // These are the integrals of z⁰ to z³ under the plain curve, from a to b.
  a = @score(band.low).clamp(-vanishing_score, vanishing_score)
  b = @score(band.high).clamp(-vanishing_score, vanishing_score)
  (at_a, at_b) = (height(a), height(b))
  m0 = if a > 0.0 { tail(a) - tail(b) } else { tail(-b) - tail(-a) }
  m1 = at_a - at_b
  m2 = m0 + a * at_a - b * at_b
  m3 = 2.0 * m1 + a * a * at_a - b * b * at_b

  Moments {
    mass: level * m0 + slope * m1,
    first: level * m1 + slope * m2,
    second: level * m2 + slope * m3,
  }
}

// Returns the part of the curve that's above zero, since no shrimp weighs less.
pub fn Bell.positive_mass(self) -> F64 { tail(@score(0.0)) }

pub fn Band.factor(self, weight: F64) -> F64 {
  @at_low + (@at_high - @at_low) * (weight - @low) / (@high - @low)
}

pub fn Moments.add(edit self, other: Moments) {
  @mass += other.mass
  @first += other.first
  @second += other.second
}

fn height(z: F64) -> F64 { peak * (-z * z / 2.0).exp() }

// Returns the area of the standard curve above z.
fn tail(z: F64) -> F64 { (z / root_two).erfc() / 2.0 }
