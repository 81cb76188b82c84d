// The records and catches that the tests pass to the two calls.

import random
import /src/facts { Pond, PondFacts }
import /src/net { NetPoint }
import /src/ponds {
  cast, coarse_net, even_pond, even_sample, example_net, fair_net, ramp, sieve, slow_net,
  split_pond, split_sample, three_way_pond,
}
import /src/pool { Catch }
import /src/sample { Milligrams }

pub fn pond(net: [NetPoint], scale_step_mg: Milligrams = 100) -> Pond {
  Pond { population: 100_000, net, scale_step_mg, grade_limits_mg: [7_000, 11_000, 16_000] }
}

// Most worked cases use this one, whose scale shows whole grams.
pub fn gram_pond(net: [NetPoint] = fair_net) -> Pond {
  Pond { ..pond(net, 1_000), grade_limits_mg: [10_000, 20_000] }
}

pub const gram_facts: PondFacts = gram_pond().facts()

pub fn believing(grams: Int) -> Pond {
  Pond { ..gram_pond(), heaviest_believed_mg: Milligrams(grams * 1_000) }
}

pub fn caught(weights_mg: [Milligrams], net: [NetPoint]) -> Catch { Catch { weights_mg, net } }

pub const wide_mesh: List<NetPoint> = ramp(9, 0.0, 10)

pub const coarse_catch: Catch = caught(even_sample, wide_mesh)

pub const fair_catch: Catch = caught(split_sample, fair_net)

// Returns a sample and its record, from one of several ponds, nets and scales. Some have a slip
// or a giant, and a very few are refused.
pub fn simulated(seed: u64) -> (List<Milligrams>, Pond) {
  var rng = random.new(seed)
  cohorts = [even_pond, split_pond, three_way_pond][rng.below(3)]
  net = [fair_net, coarse_net, example_net, slow_net][rng.below(4)]
  step = [Milligrams(100), 1_000][rng.below(2)]
  var weights = cast(cohorts, net, 50, seed, step)
  if rng.chance(0.3) { weights[0] /= 10 }
  if rng.chance(0.3) { weights[1] *= 100 }
  (weights, pond(net, step))
}

// This seed's sample is refused, since its runts all read the same.
pub const seed_of_tied_runts: u64 = 6_018_422_980_550_535_596

// Returns a few catches from one pond. Some are empty, or share a net, or aren't linked.
pub fn simulated_catches(seed: u64) -> (List<Catch>, PondFacts) {
  var rng = random.new(seed), catches = List<Catch>()
  cohorts = [even_pond, split_pond, three_way_pond][rng.below(3)]
  step = [Milligrams(250), 1_000][rng.below(2)]
  nets = [fair_net, example_net, slow_net, ramp(11, 0.0, 13), sieve(1, 10, 0.02), sieve(9, 15, 0.0)]
  for size in [25, 15, [0, 1, 20][rng.below(3)], 2][..2 + rng.below(3)] {
    net = nets[rng.below(6)]
    catches.push(Catch { weights_mg: cast(cohorts, net, size, u64(rng.below(1 << 40)), step), net })
  }

  if rng.chance(0.2) { catches.push(Catch { weights_mg: [200_000], net: slow_net }) }
  (catches, pond(fair_net, step).facts())
}

// Turns generated numbers into grade limits that span the simulated ponds.
pub fn rising_limits(picks: [u8]) -> List<Milligrams> {
  Set.of(picks).keys().sorted().map(pick => Milligrams(u32(pick) * 120 + 1))
}
