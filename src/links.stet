// Whether a sample's nets can be compared. If one takes only runts and another only big shrimp,
// nothing shows how many of each the pond has.

import ./net { Net }
import ./sample { Milligrams, Sample }

// One of the two nets caught a weight at which both are good.
pub spec fn has_link(sample: Sample, a: Int, b: Int) -> Bool {
  0 <= a < sample.nets.size and 0 <= b < sample.nets.size and any each in sample.shrimp {
    (each.net == a or each.net == b)
      and sample.nets[a].is_good_at(each.weight)
      and sample.nets[b].is_good_at(each.weight)
  }
}

// Some nets are on each side, and no link joins the sides.
pub spec fn is_gap(sides: [Bool], sample: Sample) -> Bool {
  sides.size == sample.nets.size
    and sides.has(true)
    and sides.has(false)
    and every a in 0..sides.size {
      every b in 0..sides.size {
        if sides[a] and not sides[b] { not has_link(sample, a, b) }
      }
    }
}

// Returns true if each net is linked to every other, directly or through others.
pub fn are_all_linked(sample: Sample) -> Bool {
  claim result == every sides: List<Bool> { not is_gap(sides, sample) }

  (nets, weights) = (sample.nets[..], weights_by_net(sample))
  var is_reached = List.filled_by(nets.size, net => net == 0), waiting: List<Size> = [0]
  while waiting.pop() is some(from) {
    for to in 0..nets.size {
      if is_reached[to] { continue }
      if overlap(nets[from], nets[to], weights[from])
          or overlap(nets[from], nets[to], weights[to]) {
        is_reached[to] = true
        waiting.push(to)
      }
    }
  }

  not is_reached.has(false)
}

// Returns the weights that each net caught, with no repeats.
fn weights_by_net(sample: Sample) -> List<List<Milligrams>> {
  var found = List.filled(sample.nets.size, List<Milligrams>())
  for each in sample.shrimp {
    if found[each.net].last() != each.weight { found[each.net].push(each.weight) }
  }

  found
}

fn overlap(a: Net, b: Net, weights: [Milligrams]) -> Bool {
  weights.any(weight => a.is_good_at(weight) and b.is_good_at(weight))
}
