// Pools catches by their nets. How they were ordered or split is forgotten here, and so are the
// weights that are set aside, so nothing that's fitted can depend on any of that.

part proofs/pool

import ./net { Net, NetPoint, a_key_decides_the_points, is_fault_of, is_sound, keys_are_ordered }
import ./problem { Refusal }
import ./sample { Milligrams, Shrimp }

// The shrimp that one net caught.
pub data Catch {
  weights_mg: List<Milligrams>,
  // The net's chance of catching each size, as in a `Pond`.
  net: List<NetPoint>,
}

// One shrimp of a catch, as claims speak of it.
pub data Weighed { weight: Milligrams, net: List<NetPoint> }

pub spec fn weighed(catches: [Catch]) -> [Weighed] {
  catches.flat_map(haul => haul.weights_mg.map(weight => Weighed { weight, net: haul.net }))
}

// The weight is above the heaviest believed, if there is one.
pub spec fn is_set_aside(weight: Milligrams, heaviest_believed: Milligrams?) -> Bool {
  heaviest_believed is some(heaviest) and weight > heaviest
}

pub spec fn believed(catches: [Catch], heaviest_believed: Milligrams?) -> [Weighed] {
  weighed(catches).filter(each => not is_set_aside(each.weight, heaviest_believed))
}

// This is the shrimp as a sample with these nets has it, if one of them is its own.
pub spec fn Weighed.among(self, nets: [Net]) -> Shrimp {
  Shrimp { weight: @weight, net: nets.find_where(net => net.points == @net) else 0 }
}

// The nets are just those that caught these shrimp.
pub spec fn are_nets_of(nets: [Net], shrimp: [Weighed]) -> Bool {
  (every each in shrimp { nets.any(net => net.points == each.net) })
    and every net in nets { shrimp.any(each => net.points == each.net) }
}

pub spec fn is_in_order(nets: [Net]) -> Bool { nets.strictly_sorted((a, b) => a.key() < b.key()) }

pub fn is_believed(weight: Milligrams, heaviest_believed: Milligrams?) -> Bool {
  heaviest = heaviest_believed else return true
  weight <= heaviest
}

// Checks every net, and returns one of each that caught a believed weight, in a fixed order.
pub fn nets_of(catches: [Catch], heaviest_believed: Milligrams?) -> List<Net> fails Refusal {
  claim succeeds == every haul in catches { is_sound(haul.net) }
  claim if succeeds { are_nets_of(result, believed(catches, heaviest_believed)) }
  claim if succeeds { is_in_order(result) }
  claim if fails refusal {
    refusal is :in_catch(at, problem)
      and at < catches.size
      and is_fault_of(catches[at].net, problem)
      and every earlier in 0..at { is_sound(catches[earlier].net) }
  }

  var nets = List<Net>()
  for at, haul in catches {
    invariant every earlier in 0..at { is_sound(catches[earlier].net) }
    invariant are_nets_of(nets, believed(catches[..at], heaviest_believed))
    invariant are_distinct(nets)

    proof one_more_catch(catches, at, heaviest_believed)
    net = Net(haul.net) catch problem { fail :in_catch(at, problem) }
    is_used = haul.weights_mg.any(weight => is_believed(weight, heaviest_believed))
    if is_used and haul.net_among(nets) is none { nets.push(net) }
  }

  in_order(nets)
}

fn in_order(nets: [Net]) -> List<Net> {
  claim is_permutation(result, nets)
  claim if are_distinct(nets) { is_in_order(result) }

  proof keys_can_be_sorted(nets)
  var sorted = copy nets
  sorted.sort_with((a, b) => a.key() < b.key())
  prove if are_distinct(nets) { is_in_order(sorted) } by { distinct_nets_never_tie(sorted) }
  sorted
}

pub fn Catch.net_among(self, nets: [Net]) -> Size? { nets.find_where(net => net.points == @net) }

// Returns the believed shrimp. `nets` has each net that caught one.
pub fn shrimp_of(catches: [Catch], nets: [Net], heaviest_believed: Milligrams?) -> List<Shrimp> {
  proved require are_nets_of(nets, believed(catches, heaviest_believed))
  claim result == believed(catches, heaviest_believed).map(each => each.among(nets))

  var found = List<Shrimp>()
  for at, haul in catches {
    invariant found == believed(catches[..at], heaviest_believed).map(each => each.among(nets))

    proof one_more_catch(catches, at, heaviest_believed)
    kept = haul.weights_mg.filter(weight => is_believed(weight, heaviest_believed))
    if kept.is_empty() { continue }

    net = haul.net_among(nets) else panic("a believed weight's net is among the nets")
    found += kept.map(weight => Shrimp { weight, net })
  }

  found
}

// Returns the position of the first catch that has this weight, though its net can't catch it.
pub fn first_to_miss(catches: [Catch], weight: u32, scale_step: Milligrams) -> Size {
  claim result < catches.size and catches[result].weights_mg.any(each => each == weight)

  for at, haul in catches {
    net = Net(haul.net) catch _ { panic("the nets were checked") }
    if haul.weights_mg.any(each => each == weight) and net.around(weight, scale_step).is_empty() {
      return at
    }
  }

  panic("an uncatchable weight is from one of the catches")
}
