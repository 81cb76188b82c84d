// Finds the size groups in a sample of shrimp weights, and estimates the harvest in each grade.

import ./src/evidence { Evidence, group_penalty }
import ./src/harvest { Grade, Population }
import ./src/mixture { Group, Membership, Mixture, has_two_readings, member_count }
import ./src/net { Net, NetPoint, can_catch }
import ./src/problem { Problem }
import ./src/sample { Milligrams, Sample, Shrimp, is_wide_enough }
import ./src/search { best_fits }
import ./src/strays

// What the farm knows about a pond, apart from the sample.
pub data Pond {
  // How many shrimp are in the pond.
  population: Population,
  // The net's chance of catching each size, lightest first. It runs in a straight line from each
  // point to the next, and is level beyond the ends. So one point means a net with no bias.
  net: List<NetPoint>,
  // What the weights were rounded to, such as 100 for a scale that shows tenths of a gram.
  scale_step_mg: Milligrams,
  // The weights at which one sale grade ends and the next begins, lightest first.
  grade_limits_mg: List<Milligrams>,
  // Any weight above this is set aside: it's marked as a stray, and left out of everything else.
  heaviest_believed_mg: Milligrams? = none,
}

pub data Analysis {
  // One, two or three size groups, lightest first.
  groups: List<Group>,
  // The likely group of each sampled shrimp, in the order that their weights were given.
  shrimp: List<Membership>,
  // The expected harvest in each grade, lightest first. There's one more grade than limits.
  grades: List<Grade>,
  // Why there are this many groups.
  evidence: Evidence,
}

// Fits one, two and three bell curves to the sampled weights, corrected for the net's bias, and
// describes the pond by as many as the evidence supports.
export fn analyze(weights_mg: [Milligrams], pond: Pond) -> Analysis fails Problem {
  // The grades account for every shrimp in the pond, and none has fewer than no shrimp.
  claim if succeeds { result.grades.sum(grade => grade.count) == pond.population }
  claim if succeeds {
    every grade in result.grades { grade.count >= 0 }
  }

  // The grades are the buyer's, and each has its part of the groups that are returned.
  claim if succeeds { harvest.has_limits(result.grades, pond.grade_limits_mg) }
  claim if succeeds {
    harvest.is_divided_fairly(result.grades, result.groups, pond.population)
  }

  // There are as many groups as beat their penalties, and no more.
  claim if succeeds { result.evidence.supports(result.groups.size) }
  claim if succeeds {
    every more in result.groups.size + 1..4 { not result.evidence.supports(more) }
  }

  claim if succeeds {
    identical(result.evidence.penalty, 1.5 * F64(believed(weights_mg, pond).size).ln())
  }

  // The evidence is about the believed weights, and the fit that it chose is the one that's
  // returned.
  claim if succeeds { is_scored_on(result.evidence, sample_of(weights_mg, pond)) }
  claim if succeeds {
    any fit: Mixture { result.reports(fit, sample_of(weights_mg, pond)) }
  }

  // The net that the fit allows for, and that its shares are corrected for, is the pond's own.
  claim if succeeds { sample_of(weights_mg, pond).nets[0].follows(pond.net) }

  // Every shrimp has a group, and every group has at least three shrimp that aren't strays.
  claim if succeeds { result.shrimp.size == weights_mg.size }
  claim if succeeds {
    every each in result.shrimp { each.group < result.groups.size }
  }

  claim if succeeds {
    every group in 0..result.groups.size { member_count(result.shrimp, group) >= 3 }
  }

  // No group is just one reading of the scale, by its shrimp or by its curve.
  claim if succeeds {
    every group in 0..result.groups.size { has_two_readings(result.shrimp, weights_mg, group) }
  }

  claim if succeeds {
    every group in result.groups {
      is_wide_enough(group.mean_mg, group.spread_mg, pond.scale_step_mg)
    }
  }

  // A group has a warning exactly when its rule says so.
  claim if succeeds {
    every group in result.groups {
      group.is_too_narrow == (group.spread_mg == 0.5 * F64(pond.scale_step_mg))
    }
  }

  claim if succeeds {
    every group in result.groups {
      (mean, reach) = (group.mean_mg, 2.0 * group.spread_mg)
      group.is_hard_to_catch == net.are_poor_between([Net(pond.net)], mean - reach, mean + reach)
    }
  }

  // A weight above the farm's limit is marked as a stray, in the heaviest group.
  claim if succeeds {
    every at, weight in weights_mg {
      if is_set_aside(weight, pond) {
        result.shrimp[at].is_stray
          and result.shrimp[at].group == result.groups.size - 1
          and result.shrimp[at].confidence == 0.0
      }
    }
  }

  // No answer leaves out much of the sample.
  claim if succeeds {
    not is_too_many(result.shrimp.count(each => each.is_stray), weights_mg.size)
  }

  // A record that makes no sense never gets an answer.
  spec limits = pond.grade_limits_mg
  claim if succeeds {
    every at in 1..limits.size { limits[at - 1] < limits[at] }
  }

  claim if succeeds {
    every point in pond.net { 0.0 <= point.chance <= 1.0 }
  }

  claim if succeeds {
    every at in 1..pond.net.size { pond.net[at - 1].weight_mg < pond.net[at].weight_mg }
  }

  claim if succeeds {
    every weight in believed(weights_mg, pond) { can_catch(pond.net, weight, pond.scale_step_mg) }
  }

  // A refusal's reason is true of the record.
  claim if fails problem { is_true_of(weights_mg, pond, problem) }

  // If too many weights are set aside, only a fault in the net or the grade limits comes first.
  spec set_aside = weights_mg.size - believed(weights_mg, pond).size
  claim if is_too_many(set_aside, weights_mg.size) { fails }
  claim if fails problem and is_too_many(set_aside, weights_mg.size) {
    if harvest.check_limits(limits) succeeds and Net(pond.net) succeeds {
      problem is :too_many_strays(count) and count == set_aside
    } else {
      problem is :limits_out_of_order(_) or net.is_fault_of(pond.net, problem)
    }
  }

  // Otherwise the strays are those and the fit's own, and only their number can refuse a fit.
  claim if fails :too_many_strays(_) and not is_too_many(set_aside, weights_mg.size) {
    harvest.check_limits(limits) succeeds and supported_fit(sample_of(weights_mg, pond)) succeeds
  }

  claim if harvest.check_limits(limits) succeeds
      and sample_of(weights_mg, pond) returns judged
      and supported_fit(judged) returns (chosen, _) {
    marked = set_aside + strays_of(chosen, judged, believed(weights_mg, pond))
    if is_too_many(marked, weights_mg.size) {
      fails problem and problem is :too_many_strays(count) and count == marked
    } else {
      succeeds and result.shrimp.count(each => each.is_stray) == marked
    }
  }

  harvest.check_limits(pond.grade_limits_mg)
  sample = sample_of(weights_mg, pond)
  prove every weight in believed(weights_mg, pond) {
    can_catch(pond.net, weight, pond.scale_step_mg)
  } by {
    net.a_chance_needs_a_point(sample.nets[0], pond.net, weight, pond.scale_step_mg)
  }

  (fit, evidence) = supported_fit(sample)
  groups = fit.groups(sample)
  shrimp = weights_mg.map(weight => membership(weight, fit, sample, pond))
  proof set_aside_are_strays(fit, sample, weights_mg, pond, 0)
  strays.check_count(shrimp.count(each => each.is_stray), shrimp.size)

  // The fit was judged on the sorted sample, which has the same shrimp.
  prove every group in 0..groups.size { member_count(shrimp, group) >= 3 } by {
    members_in_any_order(fit, sample, weights_mg, pond, group)
  }

  prove every group in 0..groups.size { has_two_readings(shrimp, weights_mg, group) } by {
    two_readings_in_any_order(fit, sample, weights_mg, pond, shrimp, group)
  }

  Analysis {
    groups,
    shrimp,
    grades: harvest.grades(groups, pond.grade_limits_mg, pond.population),
    evidence,
  }
}

// Returns the sample without the weights that are set aside, so that nothing can depend on them.
pub fn sample_of(weights: [Milligrams], pond: Pond) -> Sample fails Problem {
  claim if succeeds {
    is_permutation(result.weights, believed(weights, pond))
      and result.scale_step == pond.scale_step_mg
  }

  // A fault in the net comes before any in the sample.
  checked_net = Net(pond.net)
  kept = weights.filter(weight => pond.believes(weight))
  strays.check_count(weights.size - kept.size, weights.size)
  Sample(kept.map(weight => Shrimp { weight, net: 0 }), [checked_net], pond.scale_step_mg)
}

fn Pond.believes(self, weight: Milligrams) -> Bool {
  limit = @heaviest_believed_mg else return true
  weight <= limit
}

fn membership(weight: Milligrams, fit: Mixture, sample: Sample, pond: Pond) -> Membership {
  if pond.believes(weight) { return fit.membership(Shrimp { weight, net: 0 }, sample) }
  Membership { group: fit.curves.size - 1, confidence: 0.0, is_stray: true }
}

// The chosen log-likelihood is this fit's, and the groups are its curves with the net's bias
// undone.
spec fn Analysis.reports(self, fit: Mixture, sample: Sample) -> Bool {
  fit.suits(sample)
    and 1 <= @groups.size <= 3
    and fit.stands_for(@groups)
    and identical(@evidence.log_likelihoods[@groups.size - 1], some(fit.log_likelihood))
}

// One group always has a log-likelihood, and each is that of a fit with so many curves.
spec fn is_scored_on(evidence: Evidence, sample: Sample) -> Bool {
  evidence.log_likelihoods[0] is not none and every at in 0..3 {
    if evidence.log_likelihoods[at] is some(score) {
      any fit: Mixture {
        fit.curves.size == at + 1 and fit.suits(sample) and identical(fit.log_likelihood, score)
      }
    }
  }
}

spec fn is_true_of(weighed: [Milligrams], pond: Pond, problem: Problem) -> Bool {
  (weights, limits) = (believed(weighed, pond), pond.grade_limits_mg)
  match problem {
    :net_catches_nothing | :bad_chance(_) | :net_out_of_order(_) =>
      net.is_fault_of(pond.net, problem)
    :limits_out_of_order(at) => 1 <= at < limits.size and limits[at] <= limits[at - 1]
    :too_few_shrimp => weights.size < 3
    :one_reading => any common in weights { 2 * weights.count_of(common) > weights.size }
    // That they're a group of their own depends on the search, and is left to tests.
    :flat_group(named) => any common in weights {
      common == named and weights.count_of(common) >= 3
    }
    // That the net really can't catch it is left to tests.
    :uncatchable(named) => weights.any(weight => weight == named)
    // This depends on the search, and is left to tests too.
    :no_fit => true
    :too_many_strays(count) =>
      is_too_many(count, weighed.size) and weighed.size - weights.size <= count <= weighed.size
  }
}

// The weight is above the farm's limit, if there is one.
pub spec fn is_set_aside(weight: Milligrams, pond: Pond) -> Bool {
  pond.heaviest_believed_mg is some(limit) and weight > limit
}

pub spec fn believed(weights: [Milligrams], pond: Pond) -> [Milligrams] {
  weights.filter(weight => not is_set_aside(weight, pond))
}

spec fn strays_of(fit: Mixture, sample: Sample, weights: [Milligrams]) -> Int {
  weights
    .map(weight => fit.membership(Shrimp { weight, net: 0 }, sample))
    .count(each => each.is_stray)
}

// There are more than four strays, and they're more than a tenth of all that were weighed.
pub spec fn is_too_many(stray_count: Int, weighed: Int) -> Bool {
  stray_count > 4 and 10 * stray_count > weighed
}

fn supported_fit(sample: Sample) -> (Mixture, Evidence) fails Problem {
  claim if fails problem {
    problem is :no_fit
      or (problem is :one_reading and sample.is_mostly_one_reading())
      or (problem is :flat_group(named) and any common in sample.weights {
        common == named and sample.weights.count_of(common) >= 3
      })
  }

  claim if succeeds { result.0.suits(sample) }
  claim if succeeds {
    result.1.supports(result.0.curves.size) and not result.0.has_collapsed(sample)
  }

  claim if succeeds {
    every more in result.0.curves.size + 1..4 { not result.1.supports(more) }
  }

  claim if succeeds {
    identical(result.1.penalty, 1.5 * F64(sample.weights.size).ln())
  }

  claim if succeeds { is_scored_on(result.1, sample) }
  claim if succeeds {
    identical(
      result.1.log_likelihoods.get(result.0.curves.size - 1),
      some(some(result.0.log_likelihood)),
    )
  }

  var one = best_fits(sample, 1, none)
  var two = best_fits(sample, 2, one.best)
  three = best_fits(sample, 3, two.best)
  two.try_joining(three.best, sample)
  one.try_joining(two.best, sample)

  evidence = Evidence {
    log_likelihoods: [
      one.best?.log_likelihood,
      two.best?.log_likelihood,
      three.best?.log_likelihood,
    ],
    penalty: group_penalty(sample.weights.size),
  }

  count = evidence.group_count() else {
    if sample.is_mostly_one_reading() { fail :one_reading }
    if one.flat is some(flat) and sample.stands_alone(flat.reading) {
      fail :flat_group(flat.reading)
    }

    fail :no_fit
  }

  // A group can't be one reading, but the next best fit may lose those shrimp or smear them.
  for at, found in [one.flat, two.flat, three.flat] {
    if found is some(flat) and evidence.is_outdone(count, at + 1, flat.fit.log_likelihood) {
      fail :flat_group(flat.reading)
    }
  }

  fit = [one.best, two.best, three.best][count - 1]
    else panic("the evidence only supports a fit that was found")
  (fit, evidence)
}

proof fn members_in_any_order(
  fit: Mixture,
  sample: Sample,
  weights: [Milligrams],
  pond: Pond,
  group: Int,
) {
  require is_permutation(sample.weights, believed(weights, pond))
  require 0 <= group < fit.curves.size, not fit.has_collapsed(sample)

  claim member_count(weights.map(weight => membership(weight, fit, sample, pond)), group) >= 3

  set_aside_are_strays(fit, sample, weights, pond, group)
  spec kept =
    believed(weights, pond).map(weight => fit.membership(Shrimp { weight, net: 0 }, sample))
  spec sorted = sample.weights.map(weight => fit.membership(Shrimp { weight, net: 0 }, sample))
  prove is_permutation(kept, sorted)
}

// Each weight that's set aside adds one stray, and adds no member to a group.
proof fn set_aside_are_strays(
  fit: Mixture,
  sample: Sample,
  weights: [Milligrams],
  pond: Pond,
  group: Int,
) {
  spec all = weights.map(weight => membership(weight, fit, sample, pond))
  spec kept =
    believed(weights, pond).map(weight => fit.membership(Shrimp { weight, net: 0 }, sample))
  claim member_count(all, group) == member_count(kept, group)
  claim all.count(each => each.is_stray)
    == all.size - kept.size + strays_of(fit, sample, believed(weights, pond))

  if weights.size > 0 {
    set_aside_are_strays(fit, sample, weights[..weights.size - 1], pond, group)
  }
}

proof fn two_readings_in_any_order(
  fit: Mixture,
  sample: Sample,
  weights: [Milligrams],
  pond: Pond,
  shrimp: [Membership],
  group: Int,
) {
  require is_permutation(sample.weights, believed(weights, pond)), shrimp.size == weights.size
  require every at, weight in weights {
    identical(shrimp[at], membership(weight, fit, sample, pond))
  }

  require 0 <= group < fit.curves.size, not fit.has_collapsed(sample)

  claim has_two_readings(shrimp, weights, group)

  // The two weights that differ in the sorted sample are both somewhere in this order too.
  prove every weight in sample.weights {
    any at in 0..weights.size { weights[at] == weight }
  }
}
