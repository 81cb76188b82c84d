// Fits a mixture of bell curves to a sample, by expectation maximization.
//
// The curves describe the pond. Of a curve with density f, the net delivers the density
// f(w) * chance(w) / caught, where `caught` is the integral of f * chance. A reading's density is
// the mean of that over all the weights that round to it. It's the likelihood of the sample under
// those densities that is maximized, and that is what corrects for the net and for the scale.
//
// With several nets, `caught` is what a blend of them catches, so `catch_share / caught` is still a
// curve's size in the pond. Each reading goes by its own net's chance, and its density is divided
// by that net's yield, which is what it catches of all the curves together.

part mixture/collapse, mixture/groups, mixture/membership

import ./bell { Band, Bell, Integrator, Moments }
import ./effort { Stock, least_yield }
import ./far { counts_as_far, is_far }
import ./net { Net, are_poor_between }
import ./sample { Milligrams, Reading, Sample, Shrimp, is_wide_enough, min_members }

pub type Curve {
  pub readonly bell: Bell,
  // The fraction of the sample, and not of the pond, that comes from this curve.
  pub readonly catch_share: F64,
  // What the blend of the nets catches of it, and what each of them does.
  caught: Moments,
  by_net: List<Moments>,
}

pub type Mixture {
  pub readonly curves: List<Curve>,
  pub readonly log_likelihood: F64,
  // The moments of the shrimp that each curve is responsible for.
  credited: List<Moments>,
  // For each net, its yield, and how many of its shrimp the curves are responsible for.
  yields: List<F64>,
  explained_counts: List<F64>,
} where curves.size >= 1, credited.size == curves.size

// A fit has converged when a round adds less log-likelihood than this for each shrimp.
const tolerance = 1e-9

const max_halvings = 12

// `efforts` has each net's weight in the blend.
pub fn Curve.new(bell: Bell, catch_share: F64, nets: [Net], efforts: [F64]) -> Curve {
  require efforts.size == nets.size

  by_net = nets.map(net => net.caught(bell))
  Curve { bell, catch_share, caught: blend(by_net, efforts), by_net }
}

fn blend(by_net: [Moments], efforts: [F64]) -> Moments {
  if by_net is [only] { return only }

  var total = Moments {}
  for net, moments in by_net { total.add(moments.times(efforts[net])) }

  total
}

fn Curve.size(self) -> F64 { @catch_share / @caught.mass }

// Returns what turns the curve's mass over a reading into its part of the sample's density there.
fn Curve.scale(self, sample: Sample) -> F64 {
  (1.0 - sample.strays.share()) * @catch_share / @caught.mass / F64(sample.scale_step)
}

// This is the expectation step. It shares out each shrimp among the curves that may have made it.
pub fn Mixture.new(take curves: List<Curve>, sample: Sample) -> Mixture {
  claim identical(result.curves, old curves) and result.yields.size == sample.nets.size
  claim identical(result.log_likelihood, log_likelihood_of(old curves, sample.readings, sample))

  scales = curves.map(curve => curve.scale(sample))
  yields = List.filled_by(sample.nets.size, net => net_yield(curves, net, sample))
  var credited = List.filled(curves.size, Moments {}), parts = List.filled(curves.size, Moments {})
  var densities = List.filled(curves.size, 0.0), log_likelihood = 0.0
  var explained_counts = List.filled(sample.nets.size, 0.0)
  var integrators = curves.map(curve => Integrator(curve.bell))
  for reading in sample.readings {
    for at in 0..curves.size {
      parts[at] = integrators[at].moments_over(reading.bands).times(scales[at])
      densities[at] = parts[at].mass
    }

    prove identical(
      densities.sum(),
      curves.map(curve => density_of(curve, reading.bands, sample)).sum(),
    )

    explained = densities.sum() / yields[reading.net]
    total = explained + sample.strays.density(reading.weight)
    log_likelihood += reading.count * total.ln()
    explained_counts[reading.net] += reading.count / total * explained

    credit = reading.count / total / yields[reading.net]
    for at, each in parts { credited[at].add(each.times(credit)) }
  }

  Mixture { curves, log_likelihood, credited, yields, explained_counts }
}

fn net_yield(curves: [Curve], net: Size, sample: Sample) -> F64 {
  claim identical(result, yield_of(curves, net, sample))

  // One net's yield is the sum of the catch shares, which only rounding keeps from being 1.
  if sample.nets.size == 1 { return 1.0 }
  max(curves.map(curve => curve.size() * curve.by_net[net].mass).sum(), least_yield)
}

// This is the maximization step. It fits each curve to the shrimp that were credited to it.
fn Mixture.maximized(self, sample: Sample) -> List<Curve> {
  claim result.size == @curves.size
  claim if @suits(sample) {
    every curve in result { curve.suits(sample) }
  }

  total = @credited.sum(moments => moments.mass)
  efforts = @efforts()
  List.filled_by(@curves.size, at => {
    @curves[at].refitted(@credited[at], @credited[at].mass / total, sample, efforts)
  })
}

// At the maximum, what the net would catch of the curve has the same moments as the credited
// shrimp. So the curve is moved by the difference. With a fair net, that's the usual weighted mean
// and variance. With a biased one it may overshoot, so the stride is halved until the fit is
// better.
fn Curve.refitted(
  self,
  credited: Moments,
  catch_share: F64,
  sample: Sample,
  efforts: [F64],
) -> Curve {
  claim if @suits(sample) { result.suits(sample) }

  caught = blend(@by_net, efforts)
  if credited.mass == 0.0 { return Curve { ..self, catch_share, caught } }

  first_gap = credited.first / credited.mass - caught.first / caught.mass
  second_gap = credited.second / credited.mass - caught.second / caught.mass
  current_fit = fit_to(@bell, caught.mass, credited, @bell)

  var stride = 1.0
  for _ in 0..=max_halvings {
    mean = sample.allowed_mean(@bell.mean + stride * first_gap * @bell.spread)
    shift = @bell.score(mean)
    variance = 1.0 + stride * (second_gap - 2.0 * shift * first_gap) + shift * shift
    bell = sample.allowed_bell(mean, @bell.spread * max(variance, 0.0).sqrt())
    next = Curve(bell, catch_share, sample.nets, efforts)
    if next.caught.mass > 0.0 and fit_to(bell, next.caught.mass, credited, @bell) >= current_fit {
      return next
    }

    stride /= 2.0
  }

  Curve { ..self, catch_share, caught }
}

// Returns the mean log-likelihood of some shrimp under a curve, apart from a constant. Their
// moments are in the standard scores of `unit`.
fn fit_to(bell: Bell, caught: F64, shrimp: Moments, unit: Bell) -> F64 {
  shift = unit.score(bell.mean)
  squared_distance = (shrimp.second - 2.0 * shift * shrimp.first) / shrimp.mass + shift * shift
  -(bell.spread * caught).ln() - squared_distance * (unit.spread / bell.spread).powi(2) / 2.0
}

// Returns each net's weight in the blend that this fit's curves should be refitted through.
pub fn Mixture.efforts(self) -> List<F64> {
  if @yields.size == 1 { return [1.0] }

  stocks = List.filled_by(@curves.size, at => Stock {
    size: @curves[at].size(),
    caught: @curves[at].by_net.map(moments => moments.mass),
    credited: @credited[at].mass,
  })

  effort.efforts(stocks, @explained_counts)
}

// Maximizes and takes expectations in turn, until the fit converges or the rounds run out.
pub fn Mixture.improved(take self, sample: Sample, rounds: Size) -> Mixture {
  claim result.curves.size == (old self).curves.size
  claim if (old self).suits(sample) { result.suits(sample) }

  var best = self
  for _ in 0..rounds {
    if best.climb(sample) { break }
  }

  best
}

// Takes one round, and returns true if the fit has converged.
pub fn Mixture.climb(edit self, sample: Sample) -> Bool {
  claim @curves.size == (old self).curves.size
  claim if (old self).suits(sample) { @suits(sample) }

  next = Mixture(@maximized(sample), sample)
  gain = next.log_likelihood - @log_likelihood
  if gain > 0.0 { self = next }
  not gain > tolerance * F64(sample.weights.size)
}

pub fn Mixture.lightest_first(self, sample: Sample) -> Mixture {
  claim result.curves.size == @curves.size
  claim if @suits(sample) { result.suits(sample) }

  Mixture(@curves.sorted_by(curve => curve.bell.mean), sample)
}

// The curve is wide enough for the sample's scale, and `by_net` is what its nets catch of the
// curve. A blend of one net is that net.
pub spec fn Curve.suits(self, sample: Sample) -> Bool {
  is_wide_enough(@bell.mean, @bell.spread, sample.scale_step)
    and @by_net.size == sample.nets.size
    and (every at, net in sample.nets { identical(@by_net[at].mass, net.caught_mass(@bell)) })
    and (@by_net.size != 1 or identical(@caught, @by_net[0]))
}

// The curves suit the sample, and the log-likelihood is that of the sample under these very curves.
pub spec fn Mixture.suits(self, sample: Sample) -> Bool {
  (every curve in @curves { curve.suits(sample) })
    and @yields.size == sample.nets.size
    and identical(@log_likelihood, log_likelihood_of(@curves, sample.readings, sample))
}

spec fn log_likelihood_of(curves: [Curve], readings: [Reading], sample: Sample) -> F64 {
  last = readings.last() else return 0.0
  log_likelihood_of(curves, readings[..readings.size - 1], sample) + term_of(curves, last, sample)
}

spec fn term_of(curves: [Curve], reading: Reading, sample: Sample) -> F64 {
  explained = curves.map(curve => density_of(curve, reading.bands, sample)).sum()
    / yield_of(curves, reading.net, sample)
  reading.count * (explained + sample.strays.density(reading.weight)).ln()
}

// A curve is seen through the net and the scale, as the top of this file says.
spec fn density_of(curve: Curve, reading: [Band], sample: Sample) -> F64 {
  (1.0 - sample.strays.share()) * curve.catch_share / curve.caught.mass / F64(sample.scale_step)
    * curve.bell.mass_over(reading)
}

spec fn yield_of(curves: [Curve], net: Size, sample: Sample) -> F64 {
  if sample.nets.size == 1 { return 1.0 }
  parts = curves.map(curve => {
    curve.catch_share / curve.caught.mass * (curve.by_net.get(net)?.mass else 0.0)
  })

  max(parts.sum(), least_yield)
}
