// Turns a fit's curves into the pond's size groups, each with its share and its warnings.

part of mixture

// A size group as it is in the pond. Its bell curve is cut off at a weight of 0.
pub data Group {
  mean_mg: F64,
  // The standard deviation.
  spread_mg: F64,
  // The fraction of the pond's shrimp that are in this group.
  share: F64,
  // Somewhere within two spreads of the mean, each net that caught one of its shrimp has under a
  // tenth of its best chance. The group may be miscounted, so use another net.
  is_hard_to_catch: Bool = false,
  // The spread is half a step of the scale, which is the least allowed. The group may really be
  // narrower, and overcounted, so use a finer scale.
  is_too_narrow: Bool = false,
}

// The net should catch a group well for this many spreads on each side of its mean.
const spreads_to_catch = 2.0

// Undoes the net's bias: the less of a curve that's caught, the more each catch stands for.
pub fn Mixture.groups(self, sample: Sample) -> List<Group> {
  claim @stands_for(result)
  claim every at, group in result {
    (mean, reach) = (group.mean_mg, 2.0 * group.spread_mg)
    group.is_hard_to_catch == are_poor_between(@catchers(at, sample), mean - reach, mean + reach)
      and group.is_too_narrow == (group.spread_mg == 0.5 * F64(sample.scale_step))
  }

  // Working relative to this keeps the sum from overflowing, however small the chances are.
  least_caught = @curves.map(curve => curve.caught.mass).min() else panic("a mixture has a curve")
  sizes = @curves.map(curve => {
    curve.catch_share * curve.bell.positive_mass() * (least_caught / curve.caught.mass)
  })

  shrimp = @memberships(sample)
  prove identical(sizes.sum(), pond_sizes(@curves).sum())
  List.filled_by(@curves.size, at => {
    bell = @curves[at].bell
    reach = spreads_to_catch * bell.spread
    nets = @nets_that_caught(at, shrimp, sample)
    Group {
      mean_mg: bell.mean,
      spread_mg: bell.spread,
      share: sizes[at] / sizes.sum(),
      is_hard_to_catch: are_poor_between(nets, bell.mean - reach, bell.mean + reach),
      is_too_narrow: bell.spread == sample.finest_spread(),
    }
  })
}

fn Mixture.nets_that_caught(self, group: Size, shrimp: [Membership], sample: Sample) -> List<Net> {
  proved require identical(shrimp, sample.shrimp.map(each => @membership(each, sample)))
  claim identical(result, @catchers(group, sample))

  var has_caught = List.filled(sample.nets.size, false)
  for at, each in shrimp {
    invariant every net in 0..sample.nets.size {
      has_caught[net]
        == any done in 0..at { sample.shrimp[done].net == net and shrimp[done].is_in(group) }
    }

    if each.is_in(group) { has_caught[sample.shrimp[at].net] = true }
  }

  positions = List.filled_by(sample.nets.size, net => net)
  prove positions == range_list(0, sample.nets.size)
  positions.filter(net => has_caught[net]).map(net => sample.nets[net])
}

// These are the nets that caught one of the group's shrimp, strays apart.
pub spec fn Mixture.catchers(self, group: Int, sample: Sample) -> [Net] {
  range_list(0, sample.nets.size)
    .filter(net => @has_member_from(net, group, sample))
    .map(net => sample.nets[net])
}

spec fn Mixture.has_member_from(self, net: Int, group: Int, sample: Sample) -> Bool {
  said = sample.shrimp.map(each => @membership(each, sample))
  any at in 0..said.size {
    sample.shrimp[at].net == net and said[at].group == group and not said[at].is_stray
  }
}

// Each group has its curve's mean and spread, and its share of the pond goes by `pond_sizes`.
pub spec fn Mixture.stands_for(self, groups: [Group]) -> Bool {
  sizes = pond_sizes(@curves)
  groups.size == @curves.size and every at, group in groups {
    identical(group.mean_mg, @curves[at].bell.mean)
      and identical(group.spread_mg, @curves[at].bell.spread)
      and identical(group.share, sizes[at] / sizes.sum())
  }
}

// Each is a curve's share of the catch, divided by the fraction of its shrimp that the net catches,
// which is `caught.mass / positive_mass`. The unit is the same for all, so it cancels in a share.
spec fn pond_sizes(curves: [Curve]) -> [F64] {
  unit = curves.map(curve => curve.caught.mass).min() else 1.0
  curves.map(curve => curve.catch_share * curve.bell.positive_mass() * (unit / curve.caught.mass))
}
