// Which of a fit's curves each sampled shrimp most likely came from.

part of mixture

// Where one sampled shrimp most likely belongs.
pub data Membership {
  // The position of its likely group. A stray gets the one that explains it best, and a weight
  // that was set aside gets the heaviest.
  group: Size,
  // The chance, from 0 to 1, that it really is in that group.
  confidence: F64,
  // True if it was set aside, or is so far from the other weights or from every group that the fit
  // all but ignored it. Check its weight.
  is_stray: Bool,
}

pub fn Mixture.membership(self, shrimp: Shrimp, sample: Sample) -> Membership {
  claim result.group < @curves.size
  claim if is_far(shrimp.weight, sample.weights) { result.is_stray }

  Shrimp { weight, net } = shrimp
  bands = sample.nets[net].around(weight, sample.scale_step)
  densities =
    @curves.map(curve => curve.scale(sample) * curve.bell.moments_over(bands).mass / @yields[net])
  (explained, unexplained) = (densities.sum(), sample.strays.density(F64(weight)))

  likeliest = if explained > 0.0 {
    densities.find_max_by(density => density)
  } else {
    @curves.find_max_by(curve => curve.log_odds(F64(weight)))
  }

  group = likeliest else panic("a mixture has a curve")
  if counts_as_far(weight, sample.weights) {
    return Membership { group, confidence: 0.0, is_stray: true }
  }

  Membership {
    group,
    confidence: densities[group] / (explained + unexplained),
    is_stray: explained < unexplained,
  }
}

// Judges each of the sample's shrimp, and a run of equal ones only once.
pub fn Mixture.memberships(self, sample: Sample) -> List<Membership> {
  claim identical(result, sample.shrimp.map(each => @membership(each, sample)))

  var found = List<Membership>()
  for at, each in sample.shrimp {
    is_repeat = at > 0 and each == sample.shrimp[at - 1]
    found.push(if is_repeat { found[at - 1] } else { @membership(each, sample) })
  }

  found
}

fn Membership.is_in(self, group: Size) -> Bool { @group == group and not @is_stray }

// Ranks curves at a weight where all of their densities round to 0.
fn Curve.log_odds(self, weight: F64) -> F64 {
  (@catch_share / @caught.mass).ln() + @bell.log_density(weight)
}
