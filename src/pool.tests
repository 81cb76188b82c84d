import ./ponds { coarse_net, fair_net, ramp, scaled, slow_net }

fn one_each(nets: [List<NetPoint>]) -> List<Catch> {
  nets.map(net => Catch { weights_mg: [9_000], net })
}

test "nets come once each and in one order, whatever the catches' order or the sign of a zero" {
  nets = nets_of(one_each([fair_net, ramp(4, 0.0, 9), coarse_net]), none)
  others =
    nets_of(one_each([coarse_net, ramp(4, -0.0, 9), fair_net, ramp(4, 0.0, 9), coarse_net]), none)
  expect nets.size == 3 and others.map(net => net.key()) == nets.map(net => net.key())
}

test "scaling a net's chances doesn't move it" {
  net = scaled(ramp(4, 0.5, 9), each(1.0, 0.125))
  expect nets_of(one_each([net, coarse_net]), none)[1].points == net
}

test "a catch with no believed weight only has its net checked" {
  var catches = one_each([slow_net, fair_net, coarse_net])
  catches[1].weights_mg = each<List<Milligrams>>([], [9_001])
  nets = nets_of(catches, 9_000)
  expect nets.map(net => net.points) == [coarse_net, slow_net]
  expect shrimp_of(catches, nets, 9_000).map(each => each.net) == [1, 0]

  catches[1].net = ramp(4, 2.0, 9)
  catches[2].net = []
  expect nets_of(catches, 9_000) fails :in_catch(1, :bad_chance(0))
}

test "an uncatchable weight is blamed on a catch that has it, and can't catch it" {
  var catches = one_each([fair_net, ramp(4, 0.0, 9), ramp(4, 0.0, 9), ramp(4, 0.0, 9)])
  for at in [0, 2, 3] { catches[at].weights_mg.push(2_000) }
  expect first_to_miss(catches, 2_000, 100) == 2
}
