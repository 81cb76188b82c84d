// Lemmas that lead from the sorted sample back to the catches that it was made from.

part of intake

pub proof fn the_sample_has_the_weights(sample: Sample, kept: [Weighed]) {
  require is_sample_of(sample, kept)

  claim is_permutation(sample.weights, kept.map(each => each.weight))
  claim sample.weights == kept.map(each => each.weight).sorted()

  spec unsorted = kept.map(each => each.among(sample.nets))
  prove unsorted.map(each => each.weight) == kept.map(each => each.weight)
}

// A catch on the true side plays a part with this net.
spec fn is_used_on(
  sides: [Bool],
  catches: [Catch],
  heaviest_believed: Milligrams?,
  used: Net,
) -> Bool {
  any at, haul in catches {
    at < sides.size
      and sides[at]
      and plays_a_part(haul, heaviest_believed)
      and used.points == haul.net
  }
}

proof fn a_gap_in_the_catches_is_one_in_the_nets(
  sides: [Bool],
  catches: [Catch],
  heaviest_believed: Milligrams?,
  sample: Sample,
) {
  require is_sample_of(sample, believed(catches, heaviest_believed)),
    is_gap(sides, catches, heaviest_believed)

  claim any net_sides: List<Bool> { links.is_gap(net_sides, sample) }

  pool.shrimp_come_from_catches(catches, heaviest_believed)
  spec net_sides = sample.nets.map(used => is_used_on(sides, catches, heaviest_believed, used))
  prove every at, haul in catches {
    every position, used in sample.nets {
      if plays_a_part(haul, heaviest_believed) and used.points == haul.net {
        net_sides[position] == sides[at]
      }
    }
  }

  // Each side has a catch that plays a part, and so has its net.
  prove every haul in catches {
    if plays_a_part(haul, heaviest_believed) { sample.nets.any(used => used.points == haul.net) }
  }

  prove every shrimp in sample.shrimp {
    every other, used in sample.nets {
      if sample.nets[shrimp.net].is_good_at(shrimp.weight) and used.is_good_at(shrimp.weight) {
        net_sides[shrimp.net] == net_sides[other]
      }
    }
  } by {
    a_shrimp_joins_the_sides(shrimp, other, sides, catches, heaviest_believed, sample)
  }

  // So putting each net on its catches' side gives the gap.
  prove links.is_gap(net_sides, sample)
}

// The shrimp links its own catch to any by the other net, so those are on the same side.
proof fn a_shrimp_joins_the_sides(
  shrimp: Shrimp,
  other: Int,
  sides: [Bool],
  catches: [Catch],
  heaviest_believed: Milligrams?,
  sample: Sample,
) {
  require is_sample_of(sample, believed(catches, heaviest_believed)),
    is_gap(sides, catches, heaviest_believed)
  require sample.shrimp.has(shrimp), 0 <= other < sample.nets.size
  require sample.nets[shrimp.net].is_good_at(shrimp.weight),
    sample.nets[other].is_good_at(shrimp.weight)

  spec own = sample.nets[shrimp.net]
  spec used = sample.nets[other]
  claim any a, first in catches {
    plays_a_part(first, heaviest_believed)
      and own.points == first.net
      and any b, second in catches {
        plays_a_part(second, heaviest_believed)
          and used.points == second.net
          and sides[a] == sides[b]
      }
  }

  pool.shrimp_come_from_catches(catches, heaviest_believed)
  prove any each in believed(catches, heaviest_believed) {
    each.weight == shrimp.weight and own.points == each.net
  }

  spec from =
    catches.find_where(haul => haul.weights_mg.has(shrimp.weight) and own.points == haul.net)
  spec to =
    catches.find_where(haul => plays_a_part(haul, heaviest_believed) and used.points == haul.net)
  prove from is not none and to is not none
  if from is some(a) and to is some(b) {
    prove plays_a_part(catches[a], heaviest_believed)
      and has_weight_for(catches[a], catches[b].net, heaviest_believed)
    prove sides[a] == sides[b]
  }
}
