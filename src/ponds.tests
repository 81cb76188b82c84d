// Makes up ponds and casts nets in them, for the other tests.

import random
import ./net { Net, NetPoint }
import ./sample { Milligrams, Sample, Shrimp }

// One true size group, in grams.
pub data Cohort { share: F64, mean: F64, spread: F64 }

pub const fair_net: List<NetPoint> = [NetPoint { weight_mg: 0, chance: 1.0 }]

pub const coarse_net: List<NetPoint> = [
  NetPoint { weight_mg: 4_000, chance: 0.1 },
  NetPoint { weight_mg: 16_000, chance: 0.9 },
]

// The heaviest shrimp outswim this one.
pub const slow_net: List<NetPoint> = [
  NetPoint { weight_mg: 5_000, chance: 0.3 },
  NetPoint { weight_mg: 10_000, chance: 0.8 },
  NetPoint { weight_mg: 22_000, chance: 0.2 },
]

pub const even_pond: List<Cohort> = [Cohort { share: 1.0, mean: 12.0, spread: 2.5 }]

pub const split_pond: List<Cohort> = [
  Cohort { share: 0.4, mean: 7.0, spread: 1.5 },
  Cohort { share: 0.6, mean: 16.0, spread: 2.5 },
]

pub const three_way_pond: List<Cohort> = [
  Cohort { share: 0.3, mean: 6.0, spread: 1.0 },
  Cohort { share: 0.3, mean: 14.0, spread: 1.5 },
  Cohort { share: 0.4, mean: 25.0, spread: 3.0 },
]

// The net of examples/pond.txt, and a pond like its own.
pub const example_net: List<NetPoint> = [
  NetPoint { weight_mg: 4_000, chance: 0.15 },
  NetPoint { weight_mg: 8_000, chance: 0.5 },
  NetPoint { weight_mg: 12_000, chance: 0.85 },
  NetPoint { weight_mg: 16_000, chance: 0.9 },
]

pub const example_pond: List<Cohort> = [
  Cohort { share: 0.35, mean: 8.0, spread: 1.5 },
  Cohort { share: 0.65, mean: 17.0, spread: 2.4 },
]

// Returns a net whose chance rises from `least` to 1 between two weights.
pub fn ramp(from_grams: u32, least: F64, to_grams: u32) -> List<NetPoint> {
  [
    NetPoint { weight_mg: 1_000 * from_grams, chance: least },
    NetPoint { weight_mg: 1_000 * to_grams, chance: 1.0 },
  ]
}

// Returns a net whose chance falls from 1 to `least`, in the gram after a weight.
pub fn tray(least: F64 = 0.25, grams: u32 = 8) -> List<NetPoint> {
  [
    NetPoint { weight_mg: 1_000 * grams, chance: 1.0 },
    NetPoint { weight_mg: 1_000 * grams + 1_000, chance: least },
  ]
}

// Returns a net that only catches well between two weights, in grams.
pub fn sieve(from: u32, to: u32, outside: F64) -> List<NetPoint> {
  ramp(from - 1, outside, from) + [
    NetPoint { weight_mg: 1_000 * to, chance: 1.0 },
    NetPoint { weight_mg: 1_000 * to + 1_003, chance: outside },
  ]
}

// Returns the net with each chance multiplied by a factor.
pub fn scaled(net: [NetPoint], factor: F64) -> List<NetPoint> {
  net.map(point => NetPoint { ..point, chance: factor * point.chance })
}

pub fn in_grams(weights: [Int]) -> List<Milligrams> {
  weights.map(grams => Milligrams(grams * 1_000))
}

// Returns so many shrimp of each weight, from pairs of a count and grams.
pub fn tally(pairs: [(Size, Int)]) -> List<Milligrams> {
  in_grams(pairs.flat_map(((count, grams)) => List.filled(count, grams)))
}

// These 97 are one group of 15 g.
pub const even_sample: List<Milligrams> =
  tally([(4, 12), (10, 13), (20, 14), (29, 15), (20, 16), (10, 17), (4, 18)])

pub const few_runts: List<Milligrams> = tally([(1, 6), (6, 7), (2, 8), (1, 9)])

pub const forty_runts: List<Milligrams> = tally([(10, 4), (20, 5), (10, 6)])
pub const ten_growers: List<Milligrams> = tally([(1, 13), (2, 14), (4, 15), (2, 16), (1, 17)])

pub const sixty_growers: List<Milligrams> =
  tally([(2, 12), (6, 13), (13, 14), (18, 15), (13, 16), (6, 17), (2, 18)])

// These 100 are two groups, of 5 g and 15 g.
pub const split_sample: List<Milligrams> = forty_runts + sixty_growers

// Works out a net's chance from its points, with none of the library's code.
pub fn plain_chance(net: [NetPoint], weight: F64) -> F64 {
  after = net.find_where(point => F64(point.weight_mg) > weight) else net.size
  if after == 0 { return net[0].chance }
  if after == net.size { return net[after - 1].chance }

  (left, right) = (net[after - 1], net[after])
  along = (weight - F64(left.weight_mg)) / F64(right.weight_mg - left.weight_mg)
  left.chance * (1.0 - along) + right.chance * along
}

// Returns the sample of one catch, weighed in tenths of a gram.
pub fn sample_by(weights: [Milligrams], net: [NetPoint]) -> Sample {
  Sample(caught_by(0, weights), [Net(net)], 100)
}

pub fn caught_by(net: Size, weights: [Milligrams]) -> List<Shrimp> {
  weights.map(weight => Shrimp { weight, net })
}

// Draws shrimp from the pond until the net has kept `size` of them, and weighs each.
pub fn cast(
  pond: [Cohort],
  net: [NetPoint],
  size: Size,
  seed: u64,
  step: Int = 100,
) -> List<Milligrams> {
  var rng = random.new(seed), weights = List<Milligrams>()
  shares = pond.map(cohort => cohort.share)
  while weights.size < size {
    cohort = pond[rng.weighted(shares) else panic("a pond has shrimp")]
    weight = 1_000.0 * (cohort.mean + cohort.spread * rng.normal())
    steps = (weight / F64(step)).round().to_int() else panic("a weight is finite")
    if steps > 0 and rng.chance(plain_chance(net, weight)) { weights.push(u32(steps * step)) }
  }

  weights
}

// Returns a sample with no luck in it: each reading up to 40 g comes as often as it's expected to.
pub fn typical_cast(pond: [Cohort], net: [NetPoint], size: Size, step: Int) -> List<Milligrams> {
  odds = List.filled_by(40_000 / step, below => {
    slices = List.filled_by(50, slice => (F64(below) + 0.51 + F64(slice) / 50.0) * F64(step))
    slices.sum(weight => plain_chance(net, weight) * pond.sum(cohort => cohort.height(weight)))
  })

  var weights = List<Milligrams>(), expected = 0.0
  for below, reading_odds in odds {
    expected += F64(size) * reading_odds / odds.sum()
    while F64(weights.size) < expected.round() { weights.push(u32((below + 1) * step)) }
  }

  weights
}

fn Cohort.height(self, weight_mg: F64) -> F64 {
  @share / @spread * (-((weight_mg / 1_000.0 - @mean) / @spread).powi(2) / 2.0).exp()
}
