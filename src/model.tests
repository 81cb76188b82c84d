// Works out again what follows from the groups of an answer, in thin slices and with none of the
// library's code. It starts from the pond and passes it through the net, where the library goes the
// other way.

import ./harvest { Grade }
import ./mixture { Group }
import ./net { NetPoint }
import ./ponds { plain_chance }
import ./pool { Catch }
import ./sample { Milligrams }

// No group of the tests' ponds reaches this weight.
pub const top_mg = 80_000.0

fn integral(low: F64, high: F64, f: fn(F64) -> F64, slices: Int = 8_000) -> F64 {
  width = (high - low) / F64(slices)
  var total = 0.0
  for slice in 0..slices { total += width * f(low + width * (F64(slice) + 0.5)) }
  total
}

fn height(group: Group, weight: F64) -> F64 {
  (-((weight - group.mean_mg) / group.spread_mg).powi(2) / 2.0).exp()
}

// Returns what turns a group's height into its part of the pond's density.
fn scale(group: Group) -> F64 { group.share / integral(0.0, top_mg, mg => height(group, mg)) }

// Returns the mean of `f` over the pond's shrimp, counting those outside the range as 0.
pub fn over_pond(groups: [Group], low: F64, high: F64, f: fn(F64) -> F64) -> F64 {
  groups.sum(group => scale(group) * integral(low, high, mg => height(group, mg) * f(mg)))
}

// Returns the group that has the mean and standard deviation of part of a fair sample.
pub fn plain_group(part: [Milligrams], sample_size: Size) -> Group {
  size = F64(part.size)
  mean_mg = F64(part.sum()) / size
  spread_mg = (part.sum(weight => (F64(weight) - mean_mg).powi(2)) / size).sqrt()
  Group { mean_mg, spread_mg: max(spread_mg, 0.03 * mean_mg), share: size / F64(sample_size) }
}

// Returns the weights that aren't far. With seven or more, that takes three which are at least half
// as heavy, and three which are at most three times as heavy.
pub fn near(weights: [Milligrams]) -> List<Milligrams> {
  far = Set.of(weights).keys().filter(weight => {
    weights.count(other => 2 * Int(other) >= weight) < 3
      or weights.count(other => other <= 3 * Int(weight)) < 3
  })

  weights.filter(weight => weights.size < 7 or not far.has(weight))
}

// The density of one sampled weight as a shrimp of each group, and as a stray.
pub data Odds { groups: List<F64>, stray: F64 }

pub fn Odds.total(self) -> F64 { @groups.sum() + @stray }

pub fn log_likelihood(shrimp: [Odds]) -> F64 { shrimp.sum(each => each.total().ln()) }

pub fn odds(groups: [Group], weights: [Milligrams], net: [NetPoint], step: F64) -> List<Odds> {
  odds_among(weights, groups, weights, net, step)
}

// Each catch sees the same pond through its own net.
pub fn joint_odds(groups: [Group], catches: [Catch], step: F64) -> List<Odds> {
  all = catches.flat_map(haul => haul.weights_mg)
  catches.flat_map(haul => odds_among(all, groups, haul.weights_mg, haul.net, step))
}

fn odds_among(
  all: [Milligrams],
  groups: [Group],
  weights: [Milligrams],
  net: [NetPoint],
  step: F64,
) -> List<Odds> {
  // NOTES.md has the rules for strays.
  sorted = near(all).sorted().map(weight => F64(weight))
  giant_limit = 3.0 * max(sorted[2], sorted[sorted.size - 3])
  others = sorted.filter(weight => weight <= giant_limit)
  giants = F64(sorted.size - others.size) / F64(3 * all.size)

  slip_limit = others[(others.size - 1) * 90 / 100] / 8.0 + step
  light = others.count(weight => weight < slip_limit)
  slips = if light <= 2 and others.size - light >= 3 { F64(light) / F64(3 * all.size) } else { 0.0 }

  anywhere = 0.0001 / (others[others.size - 1] + step)

  far = all.filter(weight => not sorted.has(F64(weight)))
  far_below = (F64(all.sorted()[2]) / 3.0).ceil()
  far_limit = 3.0 * F64(all.sorted()[all.size - 3])
  far_light = F64(far.count(weight => F64(weight) < far_below)) / F64(3 * all.size)
  far_giants = F64(far.count(weight => F64(weight) > far_limit)) / F64(3 * all.size)
  real = 0.9999 - slips - giants - far_light - far_giants

  caught = over_pond(groups, 0.0, top_mg, mg => plain_chance(net, mg))
  scales = groups.map(group => real * scale(group) / caught)
  weights.map(reading => {
    weight = F64(reading)
    lightest = max(weight - step / 2.0, 0.0)
    is_heavy = (weight > far_limit and far_giants > 0.0) or (weight > giant_limit and giants > 0.0)
    var stray = if is_heavy { 0.0 } else { anywhere }
    if weight > giant_limit { stray += giants * giant_limit / weight / weight }
    if weight > far_limit { stray += far_giants * far_limit / weight / weight }
    if weight < slip_limit { stray += slips / slip_limit }
    if weight < far_below { stray += far_light / far_below }

    Odds {
      // The shrimp may really have had any weight that rounds to its reading.
      groups: List.filled_by(groups.size, at => {
        if not sorted.has(weight) { return 0.0 }
        scales[at] / step
          * integral(
            lightest,
            weight + step / 2.0,
            mg => height(groups[at], mg) * plain_chance(net, mg),
            slices: 400,
          )
      }),
      stray,
    }
  })
}

// Returns how far the net's chance is above a tenth of its best, times 10.
fn margin(net: [NetPoint], weight: F64) -> F64 {
  best = net.map(point => point.chance).max() else panic("a net has a point")
  10.0 * plain_chance(net, weight) - best
}

// The margins run in straight lines, so the greatest of them is least at an end, at one of the
// nets' points, or where two of them cross.
pub fn is_hard_to_catch(group: Group, nets: [List<NetPoint>]) -> Bool {
  low = max(group.mean_mg - 2.0 * group.spread_mg, 0.0)
  high = group.mean_mg + 2.0 * group.spread_mg
  inside = nets.flatten().map(point => F64(point.weight_mg)).filter(weight => low <= weight <= high)
  corners = (inside + [low, high]).sorted()

  var tried = copy corners
  for at in 1..corners.size {
    (left, right) = (corners[at - 1], corners[at])
    for a in nets {
      for b in nets {
        (before, after) = (margin(a, left) - margin(b, left), margin(a, right) - margin(b, right))
        if before > 0.0 > after {
          tried.push(left + (right - left) * before / (before - after))
        }
      }
    }
  }

  tried.any(weight => nets.all(net => margin(net, weight) < 0.0))
}

// All of the weights are taken as believed.
pub fn are_all_linked(catches: [Catch]) -> Bool {
  var left = catches.filter(haul => not haul.weights_mg.is_empty())
  var reached: List<Catch> = [left.pop() else return true]
  while left.find_where(a => reached.any(b => are_linked(a, b))) is some(at) {
    reached.push(left.remove(at))
  }

  left.is_empty()
}

fn are_linked(a: Catch, b: Catch) -> Bool {
  a.net == b.net or (a.weights_mg + b.weights_mg).any(weight => {
    margin(a.net, F64(weight)) >= 0.0 and margin(b.net, F64(weight)) >= 0.0
  })
}

// Returns the position of the grade that each grade's own shrimp are sold in. It's the first, going
// down, at which those that aren't yet sold make up a lot, or else the lightest.
fn sold_in(grades: [Grade], smallest_lot: Int) -> List<Int> {
  var places = List.filled(grades.size, 0), unsold = grades.size
  for at in reverse 0..grades.size {
    if grades[at..unsold].sum(grade => grade.count) >= smallest_lot {
      for from in at..unsold { places[from] = at }
      unsold = at
    }
  }

  places
}

pub fn expect_lots(sold: [Grade], by_weight: [Grade], smallest_lot: Int) {
  expect sold.size == by_weight.size
  places = sold_in(by_weight, smallest_lot)
  for at, grade in sold {
    var count = 0, kilograms = 0.0
    for from, own in by_weight {
      if places[from] == at {
        count += own.count
        kilograms += own.kilograms
      }
    }

    expect grade == Grade { ..by_weight[at], count, kilograms: grade.kilograms }
    expect grade.kilograms.is_near(kilograms, 1e-12 * kilograms)
  }
}
