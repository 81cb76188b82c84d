// Lemmas that lead from the sorted sample back to the catches that it was made from.

part of shrimp_groups

proof fn the_sample_has_the_weights(sample: Sample, kept: [Weighed]) {
  require is_sample_of(sample, kept)

  claim is_permutation(sample.weights, kept.map(each => each.weight))
  claim sample.weights == kept.map(each => each.weight).sorted()

  spec unsorted = kept.map(each => each.among(sample.nets))
  prove unsorted.map(each => each.weight) == kept.map(each => each.weight)
}

proof fn members_in_any_order(
  fit: Mixture,
  sample: Sample,
  all: [Weighed],
  limit: Milligrams?,
  group: Int,
) {
  require is_sample_of(sample, all.filter(each => not is_set_aside(each.weight, limit)))
  require 0 <= group < fit.curves.size, fit.suits(sample), not fit.has_collapsed(sample)

  claim member_count(all.map(each => verdict(each, fit, sample, limit)), group) >= 3

  counts_are_the_samples(fit, sample, all, limit, group)
}

proof fn counts_are_the_samples(
  fit: Mixture,
  sample: Sample,
  all: [Weighed],
  limit: Milligrams?,
  group: Int,
) {
  require is_sample_of(sample, all.filter(each => not is_set_aside(each.weight, limit))),
    fit.suits(sample)

  spec said = all.map(each => verdict(each, fit, sample, limit))
  spec sorted = sample.shrimp.map(each => fit.membership(each, sample))
  claim member_count(said, group) == member_count(sorted, group)
  claim said.count(each => each.is_stray)
    == all.size - sample.shrimp.size + strays_of(fit, sample, sample.shrimp)

  set_aside_are_strays(fit, sample, all, limit, group)
}

// Each weight that's set aside adds one stray, and adds no member to a group.
proof fn set_aside_are_strays(
  fit: Mixture,
  sample: Sample,
  all: [Weighed],
  limit: Milligrams?,
  group: Int,
) {
  require fit.suits(sample)

  spec said = all.map(each => verdict(each, fit, sample, limit))
  spec kept =
    all.filter(each => not is_set_aside(each.weight, limit)).map(each => each.among(sample.nets))
  claim member_count(said, group)
    == member_count(kept.map(each => fit.membership(each, sample)), group)
  claim said.count(each => each.is_stray) == all.size - kept.size + strays_of(fit, sample, kept)

  if all.size > 0 {
    set_aside_are_strays(fit, sample, all[..all.size - 1], limit, group)
  }
}

proof fn two_readings_in_any_order(
  fit: Mixture,
  sample: Sample,
  all: [Weighed],
  limit: Milligrams?,
  group: Int,
) {
  require is_sample_of(sample, all.filter(each => not is_set_aside(each.weight, limit)))
  require 0 <= group < fit.curves.size, fit.suits(sample), not fit.has_collapsed(sample)

  spec said = all.map(each => verdict(each, fit, sample, limit))
  claim has_two_readings(said, all.map(each => each.weight), group)

  // The two shrimp that differ in the sorted sample are both somewhere in the catches too.
  prove every shrimp in sample.shrimp {
    any at in 0..all.size {
      all[at].among(sample.nets) == shrimp and not is_set_aside(shrimp.weight, limit)
    }
  }
}

// A catch on the true side plays a part with this net.
spec fn is_used_on(sides: [Bool], catches: [Catch], limit: Milligrams?, used: Net) -> Bool {
  any at, haul in catches {
    at < sides.size and sides[at] and plays_a_part(haul, limit) and used.points == haul.net
  }
}

proof fn a_gap_in_the_catches_is_one_in_the_nets(
  sides: [Bool],
  catches: [Catch],
  limit: Milligrams?,
  sample: Sample,
) {
  require is_sample_of(sample, believed(catches, limit)), is_gap(sides, catches, limit)

  claim any net_sides: List<Bool> { links.is_gap(net_sides, sample) }

  pool.shrimp_come_from_catches(catches, limit)
  spec net_sides = sample.nets.map(used => is_used_on(sides, catches, limit, used))
  prove every at, haul in catches {
    every position, used in sample.nets {
      if plays_a_part(haul, limit) and used.points == haul.net { net_sides[position] == sides[at] }
    }
  }

  // Each side has a catch that plays a part, and so has its net.
  prove every haul in catches {
    if plays_a_part(haul, limit) { sample.nets.any(used => used.points == haul.net) }
  }

  prove net_sides.has(true) and net_sides.has(false)
  prove every shrimp in sample.shrimp {
    every other, used in sample.nets {
      if sample.nets[shrimp.net].is_good_at(shrimp.weight) and used.is_good_at(shrimp.weight) {
        net_sides[shrimp.net] == net_sides[other]
      }
    }
  } by {
    a_shrimp_joins_the_sides(shrimp, other, sides, catches, limit, sample)
  }

  // So putting each net on its catches' side gives the gap.
  prove links.is_gap(net_sides, sample)
}

// The shrimp links its own catch to any by the other net, so those are on the same side.
proof fn a_shrimp_joins_the_sides(
  shrimp: Shrimp,
  other: Int,
  sides: [Bool],
  catches: [Catch],
  limit: Milligrams?,
  sample: Sample,
) {
  require is_sample_of(sample, believed(catches, limit)), is_gap(sides, catches, limit)
  require sample.shrimp.has(shrimp), 0 <= other < sample.nets.size
  require sample.nets[shrimp.net].is_good_at(shrimp.weight),
    sample.nets[other].is_good_at(shrimp.weight)

  spec own = sample.nets[shrimp.net]
  spec used = sample.nets[other]
  claim any a, first in catches {
    plays_a_part(first, limit) and own.points == first.net and any b, second in catches {
      plays_a_part(second, limit) and used.points == second.net and sides[a] == sides[b]
    }
  }

  pool.shrimp_come_from_catches(catches, limit)
  prove any each in believed(catches, limit) {
    each.weight == shrimp.weight and own.points == each.net
  }

  spec from =
    catches.find_where(haul => haul.weights_mg.has(shrimp.weight) and own.points == haul.net)
  spec to = catches.find_where(haul => plays_a_part(haul, limit) and used.points == haul.net)
  prove from is not none and to is not none
  if from is some(a) and to is some(b) {
    prove plays_a_part(catches[a], limit) and has_weight_for(catches[a], catches[b].net, limit)
    prove sides[a] == sides[b]
  }
}
