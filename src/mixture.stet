// Fits a mixture of bell curves to a sample, by expectation maximization.
//
// The curves describe the pond. Of a curve with density f, the net delivers the density
// f(w) * chance(w) / caught, where `caught` is the integral of f * chance. A reading's density is
// the mean of that over all the weights that round to it. It's the likelihood of the sample under
// those densities that is maximized, and that is what corrects for the net and for the scale.
//
// With several nets, `caught` is what a blend of them catches, so `catch_share / caught` is still a
// curve's size in the pond. Each reading goes by its own net's chance, and its density is divided
// by that net's yield, which is what it catches of all the curves together.

import ./bell { Band, Bell, Integrator, Moments }
import ./effort { Stock, least_yield }
import ./far { counts_as_far, is_far }
import ./net { Net, are_poor_between }
import ./sample { Milligrams, Reading, Sample, Shrimp, is_wide_enough, min_members }

pub type Curve {
  pub readonly bell: Bell,
  // The fraction of the sample, and not of the pond, that comes from this curve.
  pub readonly catch_share: F64,
  // What the blend of the nets catches of it, and what each of them does.
  caught: Moments,
  by_net: List<Moments>,
}

pub type Mixture {
  pub readonly curves: List<Curve>,
  pub readonly log_likelihood: F64,
  // The moments of the shrimp that each curve is responsible for.
  credited: List<Moments>,
  // For each net, its yield, and how many of its shrimp the curves are responsible for.
  yields: List<F64>,
  explained_counts: List<F64>,
} where curves.size >= 1, credited.size == curves.size

// Where one sampled shrimp most likely belongs.
pub data Membership {
  // The position of its likely group. A stray gets the one that explains it best, and a weight
  // that was set aside gets the heaviest.
  group: Size,
  // The chance, from 0 to 1, that it really is in that group.
  confidence: F64,
  // True if it was set aside, or is so far from the other weights or from every group that the fit
  // all but ignored it. Check its weight.
  is_stray: Bool,
}

// A size group as it is in the pond. Its bell curve is cut off at a weight of 0.
pub data Group {
  mean_mg: F64,
  // The standard deviation.
  spread_mg: F64,
  // The fraction of the pond's shrimp that are in this group.
  share: F64,
  // Somewhere within two spreads of the mean, each net that caught one of its shrimp has under a
  // tenth of its best chance. The group may be miscounted, so use another net.
  is_hard_to_catch: Bool = false,
  // The spread is half a step of the scale, which is the least allowed. The group may really be
  // narrower, and overcounted, so use a finer scale.
  is_too_narrow: Bool = false,
}

// A fit has converged when a round adds less log-likelihood than this for each shrimp.
const tolerance = 1e-9

const max_halvings = 12

// The net should catch a group well for this many spreads on each side of its mean.
const spreads_to_catch = 2.0

// The curve is wide enough for the sample's scale, and `by_net` is what its nets catch of the
// curve. A blend of one net is that net.
pub spec fn Curve.suits(self, sample: Sample) -> Bool {
  is_wide_enough(@bell.mean, @bell.spread, sample.scale_step)
    and @by_net.size == sample.nets.size
    and (every at, net in sample.nets { identical(@by_net[at].mass, net.caught_mass(@bell)) })
    and (@by_net.size != 1 or identical(@caught, @by_net[0]))
}

// The curves suit the sample, and the log-likelihood is that of the sample under these very curves.
pub spec fn Mixture.suits(self, sample: Sample) -> Bool {
  (every curve in @curves { curve.suits(sample) })
    and @yields.size == sample.nets.size
    and identical(@log_likelihood, log_likelihood_of(@curves, sample.readings, sample))
}

spec fn log_likelihood_of(curves: [Curve], readings: [Reading], sample: Sample) -> F64 {
  last = readings.last() else return 0.0
  log_likelihood_of(curves, readings[..readings.size - 1], sample) + term_of(curves, last, sample)
}

spec fn term_of(curves: [Curve], reading: Reading, sample: Sample) -> F64 {
  explained = curves.map(curve => density_of(curve, reading.bands, sample)).sum()
    / yield_of(curves, reading.net, sample)
  reading.count * (explained + sample.strays.density(reading.weight)).ln()
}

// A curve is seen through the net and the scale, as the top of this file says.
spec fn density_of(curve: Curve, reading: [Band], sample: Sample) -> F64 {
  (1.0 - sample.strays.share()) * curve.catch_share / curve.caught.mass / F64(sample.scale_step)
    * curve.bell.mass_over(reading)
}

spec fn yield_of(curves: [Curve], net: Size, sample: Sample) -> F64 {
  if sample.nets.size == 1 { return 1.0 }
  parts = curves.map(curve => {
    curve.catch_share / curve.caught.mass * (curve.by_net.get(net)?.mass else 0.0)
  })

  max(parts.sum(), least_yield)
}

// `efforts` has each net's weight in the blend.
pub fn Curve.new(bell: Bell, catch_share: F64, nets: [Net], efforts: [F64]) -> Curve {
  require efforts.size == nets.size

  by_net = nets.map(net => net.caught(bell))
  Curve { bell, catch_share, caught: blend(by_net, efforts), by_net }
}

fn blend(by_net: [Moments], efforts: [F64]) -> Moments {
  if by_net is [only] { return only }

  var total = Moments {}
  for net, moments in by_net { total.add(moments.times(efforts[net])) }

  total
}

// This is the expectation step. It shares out each shrimp among the curves that may have made it.
pub fn Mixture.new(take curves: List<Curve>, sample: Sample) -> Mixture {
  claim identical(result.curves, old curves) and result.yields.size == sample.nets.size
  claim identical(result.log_likelihood, log_likelihood_of(old curves, sample.readings, sample))

  scales = curves.map(curve => curve.scale(sample))
  yields = List.filled_by(sample.nets.size, net => net_yield(curves, net, sample))
  var credited = List.filled(curves.size, Moments {}), parts = List.filled(curves.size, Moments {})
  var densities = List.filled(curves.size, 0.0), log_likelihood = 0.0
  var explained_counts = List.filled(sample.nets.size, 0.0)
  var integrators = curves.map(curve => Integrator(curve.bell))
  for reading in sample.readings {
    for at in 0..curves.size {
      parts[at] = integrators[at].moments_over(reading.bands).times(scales[at])
      densities[at] = parts[at].mass
    }

    prove identical(
      densities.sum(),
      curves.map(curve => density_of(curve, reading.bands, sample)).sum(),
    )

    explained = densities.sum() / yields[reading.net]
    total = explained + sample.strays.density(reading.weight)
    log_likelihood += reading.count * total.ln()
    explained_counts[reading.net] += reading.count / total * explained

    credit = reading.count / total / yields[reading.net]
    for at, each in parts { credited[at].add(each.times(credit)) }
  }

  Mixture { curves, log_likelihood, credited, yields, explained_counts }
}

fn net_yield(curves: [Curve], net: Size, sample: Sample) -> F64 {
  claim identical(result, yield_of(curves, net, sample))

  // One net's yield is the sum of the catch shares, which only rounding keeps from being 1.
  if sample.nets.size == 1 { return 1.0 }
  max(curves.map(curve => curve.size() * curve.by_net[net].mass).sum(), least_yield)
}

fn Curve.size(self) -> F64 { @catch_share / @caught.mass }

// Returns each net's weight in the blend that this fit's curves should be refitted through.
pub fn Mixture.efforts(self) -> List<F64> {
  if @yields.size == 1 { return [1.0] }

  stocks = List.filled_by(@curves.size, at => Stock {
    size: @curves[at].size(),
    caught: @curves[at].by_net.map(moments => moments.mass),
    credited: @credited[at].mass,
  })

  effort.efforts(stocks, @explained_counts)
}

// Maximizes and takes expectations in turn, until the fit converges or the rounds run out.
pub fn Mixture.improved(take self, sample: Sample, rounds: Size) -> Mixture {
  claim result.curves.size == (old self).curves.size
  claim if (old self).suits(sample) { result.suits(sample) }

  var best = self
  for _ in 0..rounds {
    if best.climb(sample) { break }
  }

  best
}

// Takes one round, and returns true if the fit has converged.
pub fn Mixture.climb(edit self, sample: Sample) -> Bool {
  claim @curves.size == (old self).curves.size
  claim if (old self).suits(sample) { @suits(sample) }

  next = Mixture(@maximized(sample), sample)
  gain = next.log_likelihood - @log_likelihood
  if gain > 0.0 { self = next }
  not gain > tolerance * F64(sample.weights.size)
}

pub fn Mixture.lightest_first(self, sample: Sample) -> Mixture {
  claim result.curves.size == @curves.size
  claim if @suits(sample) { result.suits(sample) }

  Mixture(@curves.sorted_by(curve => curve.bell.mean), sample)
}

// Undoes the net's bias: the less of a curve that's caught, the more each catch stands for.
pub fn Mixture.groups(self, sample: Sample) -> List<Group> {
  claim @stands_for(result)
  claim every at, group in result {
    (mean, reach) = (group.mean_mg, 2.0 * group.spread_mg)
    group.is_hard_to_catch == are_poor_between(@catchers(at, sample), mean - reach, mean + reach)
      and group.is_too_narrow == (group.spread_mg == 0.5 * F64(sample.scale_step))
  }

  // Working relative to this keeps the sum from overflowing, however small the chances are.
  least_caught = @curves.map(curve => curve.caught.mass).min() else panic("a mixture has a curve")
  sizes = @curves.map(curve => {
    curve.catch_share * curve.bell.positive_mass() * (least_caught / curve.caught.mass)
  })

  shrimp = @memberships(sample)
  prove identical(sizes.sum(), pond_sizes(@curves).sum())
  List.filled_by(@curves.size, at => {
    bell = @curves[at].bell
    reach = spreads_to_catch * bell.spread
    nets = @nets_that_caught(at, shrimp, sample)
    Group {
      mean_mg: bell.mean,
      spread_mg: bell.spread,
      share: sizes[at] / sizes.sum(),
      is_hard_to_catch: are_poor_between(nets, bell.mean - reach, bell.mean + reach),
      is_too_narrow: bell.spread == sample.finest_spread(),
    }
  })
}

// These are the nets that caught one of the group's shrimp, strays apart.
pub spec fn Mixture.catchers(self, group: Int, sample: Sample) -> [Net] {
  range_list(0, sample.nets.size)
    .filter(net => @has_member_from(net, group, sample))
    .map(net => sample.nets[net])
}

spec fn Mixture.has_member_from(self, net: Int, group: Int, sample: Sample) -> Bool {
  said = sample.shrimp.map(each => @membership(each, sample))
  any at in 0..said.size {
    sample.shrimp[at].net == net and said[at].group == group and not said[at].is_stray
  }
}

fn Mixture.nets_that_caught(self, group: Size, shrimp: [Membership], sample: Sample) -> List<Net> {
  proved require identical(shrimp, sample.shrimp.map(each => @membership(each, sample)))
  claim identical(result, @catchers(group, sample))

  var has_caught = List.filled(sample.nets.size, false)
  for at, each in shrimp {
    invariant every net in 0..sample.nets.size {
      has_caught[net]
        == any done in 0..at { sample.shrimp[done].net == net and shrimp[done].is_in(group) }
    }

    if each.is_in(group) { has_caught[sample.shrimp[at].net] = true }
  }

  positions = List.filled_by(sample.nets.size, net => net)
  prove positions == range_list(0, sample.nets.size)
  positions.filter(net => has_caught[net]).map(net => sample.nets[net])
}

// Each group has its curve's mean and spread, and its share of the pond goes by `pond_sizes`.
pub spec fn Mixture.stands_for(self, groups: [Group]) -> Bool {
  sizes = pond_sizes(@curves)
  groups.size == @curves.size and every at, group in groups {
    identical(group.mean_mg, @curves[at].bell.mean)
      and identical(group.spread_mg, @curves[at].bell.spread)
      and identical(group.share, sizes[at] / sizes.sum())
  }
}

// Each is a curve's share of the catch, divided by the fraction of its shrimp that the net catches,
// which is `caught.mass / positive_mass`. The unit is the same for all, so it cancels in a share.
spec fn pond_sizes(curves: [Curve]) -> [F64] {
  unit = curves.map(curve => curve.caught.mass).min() else 1.0
  curves.map(curve => curve.catch_share * curve.bell.positive_mass() * (unit / curve.caught.mass))
}

pub fn Mixture.membership(self, shrimp: Shrimp, sample: Sample) -> Membership {
  claim result.group < @curves.size
  claim if is_far(shrimp.weight, sample.weights) { result.is_stray }

  Shrimp { weight, net } = shrimp
  bands = sample.nets[net].around(weight, sample.scale_step)
  densities =
    @curves.map(curve => curve.scale(sample) * curve.bell.moments_over(bands).mass / @yields[net])
  (explained, unexplained) = (densities.sum(), sample.strays.density(F64(weight)))

  likeliest = if explained > 0.0 {
    densities.find_max_by(density => density)
  } else {
    @curves.find_max_by(curve => curve.log_odds(F64(weight)))
  }

  group = likeliest else panic("a mixture has a curve")
  if counts_as_far(weight, sample.weights) {
    return Membership { group, confidence: 0.0, is_stray: true }
  }

  Membership {
    group,
    confidence: densities[group] / (explained + unexplained),
    is_stray: explained < unexplained,
  }
}

// Judges each of the sample's shrimp, and a run of equal ones only once.
pub fn Mixture.memberships(self, sample: Sample) -> List<Membership> {
  claim identical(result, sample.shrimp.map(each => @membership(each, sample)))

  var found = List<Membership>()
  for at, each in sample.shrimp {
    is_repeat = at > 0 and each == sample.shrimp[at - 1]
    found.push(if is_repeat { found[at - 1] } else { @membership(each, sample) })
  }

  found
}

// Returns true if some curve is the likely group of too few shrimp to be a group, or of shrimp that
// all read the same.
pub fn Mixture.has_collapsed(self, sample: Sample) -> Bool {
  claim result or every group in 0..@curves.size {
    member_count(sample.shrimp.map(each => @membership(each, sample)), group) >= 3
  }

  shrimp = @memberships(sample)
  has_small_group(shrimp, @curves.size) or has_flat_group(shrimp, sample.weights, @curves.size)
}

// Returns the reading of the first group whose shrimp all read the same, unless a group is too
// small.
pub fn Mixture.flat_reading(self, sample: Sample) -> Milligrams? {
  claim if result is some(reading) { sample.weights.count_of(reading) >= 3 }

  shrimp = @memberships(sample)
  if has_small_group(shrimp, @curves.size) { return none }

  for group in 0..@curves.size {
    first = shrimp.find_where(each => each.is_in(group)) else panic("no group is small")
    last = shrimp.find_last_where(each => each.is_in(group)) else panic("no group is small")
    if sample.weights[first] == sample.weights[last] {
      proof members_span_three(shrimp, group, first, last)
      prove sample.weights[first..first + 3].count_of(sample.weights[first]) == 3
      return sample.weights[first]
    }
  }

  none
}

proof fn members_span_three(shrimp: [Membership], group: Size, first: Size, last: Size) {
  require first <= last < shrimp.size, member_count(shrimp, group) >= 3
  require every at, each in shrimp { first <= at <= last or not each.is_in(group) }

  claim last - first >= 2
}

// The weights are sorted, so a group's first and last shrimp are its lightest and its heaviest.
fn has_flat_group(shrimp: [Membership], weights: [Milligrams], group_count: Size) -> Bool {
  require shrimp.size == weights.size
  claim result or every group in 0..group_count { has_two_readings(shrimp, weights, group) }

  for group in 0..group_count {
    first = shrimp.find_where(each => each.is_in(group)) else return true
    last = shrimp.find_last_where(each => each.is_in(group)) else return true
    if weights[first] == weights[last] { return true }
  }

  false
}

fn has_small_group(shrimp: [Membership], group_count: Size) -> Bool {
  claim result == any group in 0..group_count { member_count(shrimp, group) < 3 }

  for group in 0..group_count {
    if shrimp.count(each => each.is_in(group)) < min_members { return true }
  }

  false
}

fn Membership.is_in(self, group: Size) -> Bool { @group == group and not @is_stray }

pub spec fn member_count(shrimp: [Membership], group: Int) -> Int {
  shrimp.count(each => each.group == group and not each.is_stray)
}

// Two of the group's shrimp, neither of them a stray, have different weights.
pub spec fn has_two_readings(shrimp: [Membership], weights: [Milligrams], group: Int) -> Bool {
  shrimp.size == weights.size and any a in 0..shrimp.size {
    shrimp[a].group == group and not shrimp[a].is_stray and any b in 0..shrimp.size {
      shrimp[b].group == group and not shrimp[b].is_stray and weights[a] != weights[b]
    }
  }
}

// This is the maximization step. It fits each curve to the shrimp that were credited to it.
fn Mixture.maximized(self, sample: Sample) -> List<Curve> {
  claim result.size == @curves.size
  claim if @suits(sample) {
    every curve in result { curve.suits(sample) }
  }

  total = @credited.sum(moments => moments.mass)
  efforts = @efforts()
  List.filled_by(@curves.size, at => {
    @curves[at].refitted(@credited[at], @credited[at].mass / total, sample, efforts)
  })
}

// At the maximum, what the net would catch of the curve has the same moments as the credited
// shrimp. So the curve is moved by the difference. With a fair net, that's the usual weighted mean
// and variance. With a biased one it may overshoot, so the stride is halved until the fit is
// better.
fn Curve.refitted(
  self,
  credited: Moments,
  catch_share: F64,
  sample: Sample,
  efforts: [F64],
) -> Curve {
  claim if @suits(sample) { result.suits(sample) }

  caught = blend(@by_net, efforts)
  if credited.mass == 0.0 { return Curve { ..self, catch_share, caught } }

  first_gap = credited.first / credited.mass - caught.first / caught.mass
  second_gap = credited.second / credited.mass - caught.second / caught.mass
  current_fit = fit_to(@bell, caught.mass, credited, @bell)

  var stride = 1.0
  for _ in 0..=max_halvings {
    mean = sample.allowed_mean(@bell.mean + stride * first_gap * @bell.spread)
    shift = @bell.score(mean)
    variance = 1.0 + stride * (second_gap - 2.0 * shift * first_gap) + shift * shift
    bell = sample.allowed_bell(mean, @bell.spread * max(variance, 0.0).sqrt())
    next = Curve(bell, catch_share, sample.nets, efforts)
    if next.caught.mass > 0.0 and fit_to(bell, next.caught.mass, credited, @bell) >= current_fit {
      return next
    }

    stride /= 2.0
  }

  Curve { ..self, catch_share, caught }
}

// Returns the mean log-likelihood of some shrimp under a curve, apart from a constant. Their
// moments are in the standard scores of `unit`.
fn fit_to(bell: Bell, caught: F64, shrimp: Moments, unit: Bell) -> F64 {
  shift = unit.score(bell.mean)
  squared_distance = (shrimp.second - 2.0 * shift * shrimp.first) / shrimp.mass + shift * shift
  -(bell.spread * caught).ln() - squared_distance * (unit.spread / bell.spread).powi(2) / 2.0
}

// Returns what turns the curve's mass over a reading into its part of the sample's density there.
fn Curve.scale(self, sample: Sample) -> F64 {
  (1.0 - sample.strays.share()) * @catch_share / @caught.mass / F64(sample.scale_step)
}

// Ranks curves at a weight where all of their densities round to 0.
fn Curve.log_odds(self, weight: F64) -> F64 {
  (@catch_share / @caught.mass).ln() + @bell.log_density(weight)
}
