fn points(pairs: [(u32, F64)]) -> List<NetPoint> {
  pairs.map(((weight_mg, chance)) => NetPoint { weight_mg, chance })
}

fn Net.mean_chance(self, weight_mg: u32, scale_step: u32) -> F64 {
  @around(weight_mg, scale_step)
    .sum(band => (band.high - band.low) / F64(scale_step) * (band.at_low + band.at_high) / 2.0)
}

test "the chance follows the line between points, and is level beyond them" {
  net = Net(points([(4_000, 0.25), (8_000, 1.0), (20_000, 0.5)]))
  weights: List<u32> = [1, 4_000, 6_000, 8_000, 14_000, 20_000, 4_000_000_000]
  expect weights.map(weight => net.mean_chance(weight, 1).round_to(4))
    == [0.25, 0.25, 0.625, 1.0, 0.75, 0.5, 0.5]
}

test "a reading's chance is the mean over the scale's step" {
  net = Net(points([(4_000, 0.0), (8_000, 1.0)]))
  expect [3_000, 4_000, 6_000, 8_000].map(weight => net.mean_chance(u32(weight), 2_000))
    == [0.0, 0.0625, 0.5, 0.9375]
}

test "a net with one point catches every size alike" {
  net = Net(points([(each<u32>(0, 10_000), 0.3)]))
  expect net.mean_chance(1, 1) == 1.0 and net.mean_chance(50_000, 100) == 1.0

  caught = net.caught(Bell { mean: 10_000.0, spread: 1_000.0 })
  expect caught.mass.is_near(1.0, 1e-12)
  expect caught.first.is_near(0.0, 1e-12) and caught.second.is_near(1.0, 1e-12)
}

test "a net that favors heavy shrimp catches a heavier curve" {
  // The chance is 0.5 + z / 20 for ten spreads on each side of the mean.
  net = Net(points([(10_000, 0.0), (30_000, 1.0)]))
  caught = net.caught(Bell { mean: 20_000.0, spread: 1_000.0 })
  expect caught.mass.is_near(0.5, 1e-12) and caught.first.is_near(0.05, 1e-12)
}

test "a net that makes no sense is refused" {
  expect Net([]) fails :net_catches_nothing
  expect Net(points([(1, 0.0), (2, 0.0)])) fails :net_catches_nothing
  expect Net(points([(1, 0.5), (2, each(-0.1, 1.1, F64.nan(), F64.infinity()))])) fails :bad_chance(
    1
  )
  expect Net(points([(5, 0.5), (each<u32>(4, 5), 0.6)])) fails :net_out_of_order(1)
}

test "a chance of exactly a tenth of the best isn't poor, however it's rounded" {
  best = F64(each(1..=100))
  for (tenth, is_poor) in [(best / 1_000.0, false), (best / 1_000.0 * (1.0 - 1e-12), true)] {
    net = Net(points([(4_000, tenth), (8_000, best / 100.0), (20_000, tenth)]))
    expect are_poor_between([net], -1_000.0, 5_000.0) == is_poor
    expect are_poor_between([net], 9_000.0, 30_000.0) == is_poor
    expect [u32(1), 4_000, 20_000, 30_000].all(weight => net.is_good_at(weight) != is_poor)
  }
}

// The chances are whole percents, so each milligram can be tried with no rounding.
test "a net is poor in a range exactly when it is at some weight in it, from 0 up" (
  picks: [u8; 4],
  first: u8,
  width: u8,
) {
  percents = picks.map(pick => [0, 1, 5, 7, 9, 10, 50, 70, 90, 100][pick % 10])
  best = percents.max() else panic("there are four points")
  if best == 0 { return }

  net = Net(points(List.filled_by(4, at => (u32(10 * at), F64(percents[at]) / 100.0))))
  low = Int(first % 45) - 5
  high = max(low, 0) + 1 + Int(width % 25)

  var is_poor = false
  for weight in max(low, 0)..=high {
    (before, along) = (min(weight / 10, 3), weight % 10)
    thousandths = percents[before] * (10 - along) + percents[min(before + 1, 3)] * along
    expect net.is_good_at(u32(weight)) == (thousandths >= best)
    if thousandths < best { is_poor = true }
  }

  expect are_poor_between([net], F64(low), F64(high)) == is_poor
}

test "nets that are each poor in a range needn't be poor at one weight" {
  falling = Net(points([(1_000, 1.0), (2_000, 0.0)]))
  (opening, is_poor) = each<(u32, Bool)>((1_000, false), (1_800, false), (1_801, true))
  rising = Net(points([(opening, 0.0), (opening + 1_000, 0.5)]))
  expect are_poor_between([falling, rising], 0.0, 5_000.0) == is_poor
  expect are_poor_between([rising, falling], 0.0, 5_000.0) == is_poor
}

// A chance changes by 10, 20, 30, 70, 80, 90 or 100% between points, so it can only cross a
// tenth at a whole 504th of the way. Every 1,008th is tried, with no rounding.
test "nets are poor together exactly when they all are at some weight" (picks: [[u8; 3]; 3]) {
  percents = picks.map(net => net.map(pick => [0, 10, 20, 30, 100][pick % 5]) + [100])
  nets = percents.map(net => {
    Net(points(List.filled_by(4, at => (u32(10 * at), F64(net[at]) / 100.0))))
  })

  var is_poor = false
  for before in 0..3 {
    for along in 0..1_008 {
      if percents.all(net => net[before] * (1_008 - along) + net[before + 1] * along < 10_080) {
        is_poor = true
      }
    }
  }

  expect are_poor_between(nets, 0.0, 30.0) == is_poor
}
