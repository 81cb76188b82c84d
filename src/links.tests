import ./net { Net, NetPoint }
import ./ponds { caught_by }

// This net is good from one weight to another, and poor at the rest.
fn window(from: u32, to: u32) -> Net {
  pairs = [(from - 1, 0.01), (from, 1.0), (to, 1.0), (to + 1, 0.01)]
  Net(pairs.map(((weight_mg, chance)) => NetPoint { weight_mg, chance }))
}

test "one net needs no link, however poor it is" {
  expect are_all_linked(Sample(caught_by(0, [1, 2, 3]), [window(10, 20)], 1))
}

test "nets that overlap are only linked if one of them caught a shrimp there" {
  (net, weight) = (each(0, 1), Milligrams(each(14..=21)))
  shrimp = caught_by(0, [10]) + caught_by(1, [30]) + caught_by(net, [weight])
  expect are_all_linked(Sample(shrimp, [window(10, 20), window(15, 30)], 1)) == (15 <= weight <= 20)
}

// Each net has one shrimp, at its light end, which is the heavy end of the window before it.
test "nets are linked through others in any order, unless a window between them is missing" {
  places = [each(1..=4), each(1..=4), each(1..=5), each(1..=5)]
  nets = places.map(place => window(u32(10 * place), u32(10 * place + 10)))
  shrimp = List.filled_by(4, net => Shrimp { weight: Milligrams(10 * places[net]), net })
  rising = places.sorted()
  expect are_all_linked(Sample(shrimp, nets, 1))
    == [1, 2, 3].all(at => rising[at] - rising[at - 1] <= 1)
}
