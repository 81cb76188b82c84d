// Bell curves, and integrals of them over a band of weights. Weights are in milligrams.

import math { tau }

pub data Bell { mean: F64, spread: F64 }

// The integrals of 1, z and z² under a curve, where z is a weight's standard score.
pub data Moments { mass: F64 = 0.0, first: F64 = 0.0, second: F64 = 0.0 }

// The weights from `low` to `high`, with a factor that runs in a straight line between its values
// at the two ends. `high` may be infinite if the factor is the same at both.
pub data Band { low: F64, high: F64, at_low: F64 = 1.0, at_high: F64 = 1.0 }

// The curve at one end of a band. `beyond` is its area on the side that's away from the mean.
data Edge { weight: F64, z: F64, height: F64, beyond: F64 }

// Integrates one curve over many bands. Their edges take most of the work, and a band often has
// those of the last one, or starts where that ended. So it keeps those two.
pub type Integrator { pub readonly bell: Bell, low: Edge, high: Edge }
  claim identical(@low, @bell.edge(@low.weight)) and identical(@high, @bell.edge(@high.weight))

const peak = 1.0 / tau.sqrt()
const root_two = F64(2).sqrt()

// Beyond this standard score, both the curve and its tail are 0 in an F64.
const vanishing_score = 40.0

// In a band that's narrower than this many spreads, the exact formulas would subtract nearly equal
// numbers. A series gives a better answer there, and is four times as fast.
const sliver = 0.01

// Returns how many spreads a weight is above the mean.
pub fn Bell.score(self, weight: F64) -> F64 { (weight - @mean) / @spread }

// This can compare two curves at a weight that's far from both, where their heights round to 0.
pub fn Bell.log_density(self, weight: F64) -> F64 {
  z = @score(weight)
  (peak / @spread).ln() - z * z / 2.0
}

// Integrates the curve, times the band's factor, over the band.
pub fn Bell.moments(self, band: Band) -> Moments {
  width = (band.high - band.low) / @spread
  if width < sliver {
    return sliver_moments(band, @score((band.low + band.high) / 2.0), width)
  }

  @wide_moments(band, width, @edge(band.low), @edge(band.high))
}

fn Bell.wide_moments(self, band: Band, width: F64, a: Edge, b: Edge) -> Moments {
  // In standard scores, the factor is `level + slope * z`.
  slope = (band.at_high - band.at_low) / width
  level = band.at_low - slope * @score(band.low)

  // These are the integrals of z⁰ to z³ under the plain curve, from a to b.
  m0 = if a.z > 0.0 { a.beyond - b.beyond } else { b.area_below() - a.beyond }
  m1 = a.height - b.height
  m2 = m0 + a.z * a.height - b.z * b.height
  m3 = 2.0 * m1 + a.z * a.z * a.height - b.z * b.z * b.height

  Moments {
    // Where the curve fades out, rounding can take this just below 0.
    mass: max(level * m0 + slope * m1, 0.0),
    first: level * m1 + slope * m2,
    second: level * m2 + slope * m3,
  }
}

fn Bell.edge(self, weight: F64) -> Edge {
  z = @score(weight).clamp(-vanishing_score, vanishing_score)
  Edge { weight, z, height: height(z), beyond: tail(z.abs()) }
}

fn Edge.area_below(self) -> F64 {
  if @z > 0.0 { 1.0 - @beyond } else { @beyond }
}

// Integrates the curve over each of the bands, and adds up the results.
pub fn Bell.moments_over(self, bands: [Band]) -> Moments {
  claim identical(result.mass, @mass_over(bands))

  var integrator = Integrator(self)
  integrator.moments_over(bands)
}

pub fn Integrator.new(bell: Bell) -> Integrator {
  zero = bell.edge(0.0)
  Integrator { bell, low: zero, high: zero }
}

pub fn Integrator.moments_over(edit self, bands: [Band]) -> Moments {
  claim identical(@bell, old @bell) and identical(result.mass, @bell.mass_over(bands))

  var total = Moments {}
  for band in bands { total.add(@moments(band)) }

  total
}

fn Integrator.moments(edit self, band: Band) -> Moments {
  claim identical(@bell, old @bell) and identical(result, @bell.moments(band))

  width = (band.high - band.low) / @bell.spread
  if width < sliver { return @bell.moments(band) }

  if not @low.is_at(band.low) {
    @low = if @high.is_at(band.low) { @high } else { @bell.edge(band.low) }
  }

  if not @high.is_at(band.high) { @high = @bell.edge(band.high) }
  @bell.wide_moments(band, width, @low, @high)
}

fn Edge.is_at(self, weight: F64) -> Bool { @weight.bits() == weight.bits() }

pub spec fn Bell.mass_over(self, bands: [Band]) -> F64 {
  last = bands.last() else return 0.0
  @mass_over(bands[..bands.size - 1]) + @moments(last).mass
}

// Returns the part of the curve that's above zero, since no shrimp weighs less.
pub fn Bell.positive_mass(self) -> F64 { tail(@score(0.0)) }

pub fn Band.factor(self, weight: F64) -> F64 {
  @at_low + (@at_high - @at_low) * (weight - @low) / (@high - @low)
}

pub fn Moments.add(edit self, other: Moments) {
  @mass += other.mass
  @first += other.first
  @second += other.second
}

pub fn Moments.times(self, factor: F64) -> Moments {
  Moments { mass: factor * @mass, first: factor * @first, second: factor * @second }
}

// Integrates a narrow band by the curve's Taylor series around its middle, z, to the second order.
fn sliver_moments(band: Band, z: F64, width: F64) -> Moments {
  area = width * height(z)

  // These are the means over the band of the factor times 1, t and t², where t is the score less z.
  level = (band.at_low + band.at_high) / 2.0
  tilt = (band.at_high - band.at_low) * width / 12.0
  extent = level * width * width / 12.0

  mass = area * (level - z * tilt + (z * z - 1.0) / 2.0 * extent)
  offset = area * (tilt - z * extent)
  Moments { mass, first: z * mass + offset, second: z * (z * mass + 2.0 * offset) + area * extent }
}

fn height(z: F64) -> F64 { peak * (-z * z / 2.0).exp() }

// Returns the area of the standard curve above z.
fn tail(z: F64) -> F64 { (z / root_two).erfc() / 2.0 }
