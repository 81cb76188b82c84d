// Whether a sample's nets can be compared. If one takes only runts and another only big shrimp,
// nothing shows how many of each the pond has.

part proofs/links

import ./sample { Milligrams, Sample, Shrimp }

// One of the two nets caught a weight at which both are good.
pub spec fn has_link(sample: Sample, a: Int, b: Int) -> Bool {
  0 <= a < sample.nets.size and 0 <= b < sample.nets.size and any each in sample.shrimp {
    (each.net == a or each.net == b)
      and sample.nets[a].is_good_at(each.weight)
      and sample.nets[b].is_good_at(each.weight)
  }
}

// Some nets are on each side, and no link joins the sides.
pub spec fn is_gap(sides: [Bool], sample: Sample) -> Bool {
  sides.size == sample.nets.size
    and sides.has(true)
    and sides.has(false)
    and every a in 0..sides.size {
      every b in 0..sides.size {
        if sides[a] and not sides[b] { not has_link(sample, a, b) }
      }
    }
}

// Returns true if each net is linked to every other, directly or through others.
pub fn are_all_linked(sample: Sample) -> Bool {
  claim result == every sides: List<Bool> { not is_gap(sides, sample) }

  (nets, weights) = (sample.nets[..], weights_by_net(sample))
  var is_reached = List.filled_by(nets.size, net => net == 0), waiting: List<Size> = [0]
  while waiting.pop() is some(from) {
    invariant is_reached[0] and is_on_one_side(is_reached, sample)
    invariant every net in waiting { net < nets.size and is_reached[net] }
    invariant every net in 0..nets.size {
      if is_reached[net] {
        waiting.has(net) or has_spread(net, nets.size, is_reached, sample)
      }
    }

    for to in 0..nets.size {
      invariant every net in waiting { net < nets.size and is_reached[net] }
      invariant has_spread(from, to, is_reached, sample)
      invariant every net in 0..nets.size {
        if is_reached[net] and net != from {
          waiting.has(net) or has_spread(net, nets.size, is_reached, sample)
        }
      }

      if not is_reached[to] and are_linked(from, to, weights, sample) {
        proof a_link_keeps_the_side(from, to, is_reached, sample)
        is_reached[to] = true
        waiting.push(to)
      }
    }
  }

  prove if is_reached.has(false) { is_gap(is_reached, sample) }
  not is_reached.has(false)
}

// Returns the weights that each net caught, with no repeats.
fn weights_by_net(sample: Sample) -> List<List<Milligrams>> {
  claim result.size == sample.nets.size and lists_weights(result, sample.shrimp)

  var found = List.filled(sample.nets.size, List<Milligrams>())
  for at, each in sample.shrimp {
    invariant lists_weights(found, sample.shrimp[..at])

    if found[each.net].last() != each.weight { found[each.net].push(each.weight) }
  }

  found
}

fn are_linked(a: Size, b: Size, weights: [List<Milligrams>], sample: Sample) -> Bool {
  proved require weights.size == sample.nets.size and lists_weights(weights, sample.shrimp)
  claim result == has_link(sample, a, b)

  first = sample.nets[a]
  second = sample.nets[b]
  weights[a].any(weight => first.is_good_at(weight) and second.is_good_at(weight))
    or weights[b].any(weight => first.is_good_at(weight) and second.is_good_at(weight))
}
