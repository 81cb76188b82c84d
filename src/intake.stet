// Makes one sample of a record's catches, or refuses them before anything is fitted.

part proofs/intake

import ./facts { PondFacts }
import ./links
import ./net { Net, NetPoint, can_catch, is_sound }
import ./pool { Catch, Weighed, believed, is_set_aside, weighed }
import ./problem { Refusal }
import ./reasons { is_true_of }
import ./sample { Milligrams, Sample, Shrimp }
import ./strays { is_too_many }

// Returns the sample without the weights that are set aside, so that nothing can depend on them.
pub fn sample_of(catches: [Catch], pond: PondFacts) -> Sample fails Refusal {
  claim if succeeds {
    is_sample_of(result, believed(catches, pond.heaviest_believed_mg))
      and result.scale_step == pond.scale_step_mg
  }

  claim if succeeds {
    every each in believed(catches, pond.heaviest_believed_mg) {
      can_catch(each.net, each.weight, pond.scale_step_mg)
    }
  }

  claim if succeeds {
    every sides: List<Bool> { not is_gap(sides, catches, pond.heaviest_believed_mg) }
  }

  claim if fails refusal { is_true_of(catches, pond, refusal) }

  spec are_sound = every haul in catches { is_sound(haul.net) }
  spec set_aside = weighed(catches).size - believed(catches, pond.heaviest_believed_mg).size
  claim if not are_sound {
    fails refusal
      and refusal is :in_catch(at, problem)
      and at < catches.size
      and net.is_fault_of(catches[at].net, problem)
  } else if is_too_many(set_aside, weighed(catches).size) {
    fails refusal and refusal is :overall(:too_many_strays(count)) and count == set_aside
  } else {
    never fails :overall(:too_many_strays(_))
  }

  // Nothing else goes into the sample, or into refusing it.
  claim if are_sound and not is_too_many(set_aside, weighed(catches).size) {
    used = pool.nets_of(catches, pond.heaviest_believed_mg)
    pooled = pool.shrimp_of(catches, used, pond.heaviest_believed_mg)
    if Sample(pooled, used, pond.scale_step_mg) returns made and links.are_all_linked(made) {
      succeeds and identical(result, made)
    } else {
      fails
    }
  }

  // A fault in a net comes before any in the sample.
  nets = pool.nets_of(catches, pond.heaviest_believed_mg)
  kept = pool.shrimp_of(catches, nets, pond.heaviest_believed_mg)
  total = catches.sum(haul => haul.weights_mg.size)
  prove total == weighed(catches).size
  strays.check_count(total - kept.size, total) catch problem { fail :overall(problem) }

  // The step is judged by the believed weights.
  prove kept.map(each => each.weight)
    == believed(catches, pond.heaviest_believed_mg).map(each => each.weight)
  sample = Sample(kept, nets, pond.scale_step_mg) catch problem {
    :uncatchable(weight) = problem else fail :overall(problem)
    fail :in_catch(pool.first_to_miss(catches, weight, pond.scale_step_mg), problem)
  }

  if not links.are_all_linked(sample) { fail :unlinked }

  prove every sides: List<Bool> { not is_gap(sides, catches, pond.heaviest_believed_mg) } by {
    if is_gap(sides, catches, pond.heaviest_believed_mg) {
      a_gap_in_the_catches_is_one_in_the_nets(sides, catches, pond.heaviest_believed_mg, sample)
    }
  }

  prove every each in believed(catches, pond.heaviest_believed_mg) {
    can_catch(each.net, each.weight, pond.scale_step_mg)
  } by {
    own = sample.nets[each.among(sample.nets).net]
    net.a_chance_needs_a_point(own, each.net, each.weight, pond.scale_step_mg)
  }

  sample
}

pub spec fn is_sample_of(sample: Sample, kept: [Weighed]) -> Bool {
  pool.are_nets_of(sample.nets, kept)
    and is_permutation(sample.shrimp, kept.map(each => each.among(sample.nets)))
}

// Catches that play a part are on each side, and none is linked to one on the other side.
pub spec fn is_gap(sides: [Bool], catches: [Catch], heaviest_believed: Milligrams?) -> Bool {
  sides.size == catches.size
    and (any at in 0..sides.size { sides[at] and plays_a_part(catches[at], heaviest_believed) })
    and (any at in 0..sides.size {
      not sides[at] and plays_a_part(catches[at], heaviest_believed)
    })
    and every a, first in catches {
      every b, second in catches {
        if sides[a]
            and not sides[b]
            and plays_a_part(first, heaviest_believed)
            and plays_a_part(second, heaviest_believed) {
          not are_linked(first, second, heaviest_believed)
        }
      }
    }
}

spec fn plays_a_part(haul: Catch, heaviest_believed: Milligrams?) -> Bool {
  any weight in haul.weights_mg { not is_set_aside(weight, heaviest_believed) }
}

spec fn are_linked(a: Catch, b: Catch, heaviest_believed: Milligrams?) -> Bool {
  a.net == b.net
    or has_weight_for(a, b.net, heaviest_believed)
    or has_weight_for(b, a.net, heaviest_believed)
}

// The catch has a believed weight at which its own net and the other are both good.
spec fn has_weight_for(haul: Catch, other: [NetPoint], heaviest_believed: Milligrams?) -> Bool {
  any weight in haul.weights_mg {
    not is_set_aside(weight, heaviest_believed)
      and is_good_at(haul.net, weight)
      and is_good_at(other, weight)
  }
}

spec fn is_good_at(points: [NetPoint], weight: Milligrams) -> Bool {
  any joined: Net { joined.points == points and joined.is_good_at(weight) }
}
