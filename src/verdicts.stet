// Says where each weighed shrimp belongs, once a fit has been chosen.

part proofs/verdicts

import ./far { is_far }
import ./intake { is_sample_of }
import ./mixture { Membership, Mixture, has_two_readings, member_count }
import ./pool { Catch, Weighed, is_set_aside, weighed }
import ./sample { Milligrams, Sample, Shrimp }

// Returns a list for each catch, with all of its shrimp in the order given, even those set aside.
pub fn memberships(
  catches: [Catch],
  fit: Mixture,
  sample: Sample,
  heaviest_believed: Milligrams?,
) -> List<List<Membership>> {
  proved require fit.suits(sample)
  claim identical(
    result.flatten(),
    weighed(catches).map(each => verdict(each, fit, sample, heaviest_believed)),
  )
  claim every each in result.flatten() { each.group < fit.curves.size }
  claim marks_far(result.flatten(), weighed(catches), sample.weights)
  claim result.size == catches.size
    and every at, haul in catches { result[at].size == haul.weights_mg.size }

  var found = List<List<Membership>>()
  for done, haul in catches {
    invariant identical(
      found.flat_map(list => list),
      weighed(catches[..done]).map(each => verdict(each, fit, sample, heaviest_believed)),
    )
    invariant every each in found.flat_map(list => list) { each.group < fit.curves.size }
    invariant marks_far(found.flat_map(list => list), weighed(catches[..done]), sample.weights)
    invariant found.size == done
      and every at in 0..done { found[at].size == catches[at].weights_mg.size }

    found.push(memberships_in(haul, fit, sample, heaviest_believed))
  }

  found
}

fn memberships_in(
  haul: Catch,
  fit: Mixture,
  sample: Sample,
  heaviest_believed: Milligrams?,
) -> List<Membership> {
  proved require fit.suits(sample)
  claim identical(
    result,
    haul.weights_mg
      .map(weight => Weighed { weight, net: haul.net })
      .map(each => verdict(each, fit, sample, heaviest_believed)),
  )

  claim every each in result { each.group < fit.curves.size }
  claim every at, weight in haul.weights_mg {
    if is_far(weight, sample.weights) { result[at].is_stray }
  }

  position = haul.net_among(sample.nets)
  haul.weights_mg.map(weight => {
    if not pool.is_believed(weight, heaviest_believed) {
      return Membership { group: fit.curves.size - 1, confidence: 0.0, is_stray: true }
    }

    net = position else panic("the sample has each net that caught a believed weight")
    fit.membership(Shrimp { weight, net }, sample)
  })
}

// This is what's said of one shrimp.
pub spec fn verdict(
  each: Weighed,
  fit: Mixture,
  sample: Sample,
  heaviest_believed: Milligrams?,
) -> Membership {
  if not is_set_aside(each.weight, heaviest_believed) {
    return fit.membership(each.among(sample.nets), sample)
  }

  Membership { group: fit.curves.size - 1, confidence: 0.0, is_stray: true }
}

// Each shrimp that's far from the sorted weights is said to be a stray.
pub spec fn marks_far(said: [Membership], shrimp: [Weighed], sorted: [Milligrams]) -> Bool {
  said.size == shrimp.size and every at, each in shrimp {
    if is_far(each.weight, sorted) { said[at].is_stray }
  }
}

pub spec fn strays_of(fit: Mixture, sample: Sample, shrimp: [Shrimp]) -> Int {
  shrimp.map(each => fit.membership(each, sample)).count(each => each.is_stray)
}
