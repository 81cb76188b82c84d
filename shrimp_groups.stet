// Finds the size groups in a sample of shrimp weights, and estimates the harvest in each grade.

import ./src/choice { beats_flat_fits, is_scored_on, supported_fit }
import ./src/evidence { Evidence }
import ./src/facts { Pond, PondFacts }
import ./src/harvest { Grade }
import ./src/intake { is_gap, is_sample_of, sample_of, the_sample_has_the_weights }
import ./src/mixture { Group, Membership, Mixture, has_two_readings, member_count }
import ./src/net { are_poor_between, can_catch, is_sound }
import ./src/pool { Catch, believed, is_set_aside, weighed }
import ./src/problem { Problem, Refusal }
import ./src/reasons { is_true_of }
import ./src/sample { Milligrams, Sample, is_mostly_under, is_wide_enough }
import ./src/search { all_fits }
import ./src/strays { is_too_many }
import ./src/verdicts {
  counts_are_the_samples, marks_far, members_in_any_order, memberships, strays_of,
  two_readings_in_any_order, verdict,
}

pub data Analysis {
  // One, two or three size groups, lightest first.
  groups: List<Group>,
  // The likely group of each sampled shrimp, in the order that their weights were given.
  shrimp: List<Membership>,
  // The expected harvest in each grade, lightest first. There's one more grade than limits.
  grades: List<Grade>,
  // Why there are this many groups.
  evidence: Evidence,
}

// One answer from several catches. Apart from `shrimp`, it's as an `Analysis` is.
pub data JointAnalysis {
  groups: List<Group>,
  // A list for each catch, with the likely group of each of its shrimp, all in the order given.
  shrimp: List<List<Membership>>,
  grades: List<Grade>,
  evidence: Evidence,
}

// Gives what `analyze_catches` does for a single catch, by the pond's net.
export fn analyze(weights_mg: [Milligrams], pond: Pond) -> Analysis fails Problem {
  spec only = [Catch { weights_mg, net: pond.net }]
  claim if succeeds {
    joint = analyze_catches(only, pond.facts())
    identical(joint.groups, result.groups)
      and identical(joint.shrimp, [result.shrimp])
      and identical(joint.grades, result.grades)
      and identical(joint.evidence, result.evidence)
  }

  claim if fails problem {
    analyze_catches(only, pond.facts()) fails refusal
      and (refusal == :in_catch(0, problem) or refusal == :overall(problem))
  }

  found = analyze_catches([Catch { weights_mg, net: pond.net }], pond.facts()) catch refusal {
    match refusal {
      :in_catch(_, problem) | :overall(problem) => fail problem
      :unlinked => panic("one catch needs no link")
    }
  }

  JointAnalysis { groups, shrimp, grades, evidence } = take found
  Analysis { groups, shrimp: shrimp[0], grades, evidence }
}

// Fits one, two and three bell curves to all the catches, each corrected for its own net's bias,
// and describes the pond by as many as the evidence supports.
export fn analyze_catches(catches: [Catch], pond: PondFacts) -> JointAnalysis fails Refusal {
  spec all = weighed(catches)
  spec kept = believed(catches, pond.heaviest_believed_mg)

  // The grades account for every shrimp in the pond, and none has fewer than no shrimp.
  claim if succeeds { result.grades.sum(grade => grade.count) == pond.population }
  claim if succeeds {
    every grade in result.grades { grade.count >= 0 }
  }

  // The grades are the buyer's. Each starts with its part of the groups that are returned, and only
  // the smallest lot changes that.
  claim if succeeds { harvest.has_limits(result.grades, pond.grade_limits_mg) }
  claim if succeeds {
    by_weight = harvest.grades(result.groups, pond.grade_limits_mg, pond.population)
    harvest.is_divided_fairly(by_weight, result.groups, pond.population)
      and identical(result.grades, harvest.in_lots(by_weight, pond.smallest_lot else 1))
      and harvest.is_sold_in_lots(result.grades, by_weight, pond.smallest_lot else 1)
  }

  // With no smallest lot, or one of 1, no shrimp moves. With any other, none moves up.
  claim if succeeds {
    by_weight = harvest.grades(result.groups, pond.grade_limits_mg, pond.population)
    harvest.moves_none_up(result.grades, by_weight)
      and if pond.smallest_lot is none | some(1) { identical(result.grades, by_weight) }
  }

  // Only the lightest grade can be too small to sell, and an empty one weighs nothing.
  claim if succeeds and pond.smallest_lot is some(lot) {
    every grade in result.grades[1..] { grade.count == 0 or grade.count >= lot }
  }

  claim if succeeds {
    every grade in result.grades {
      if grade.count == 0 { grade.kilograms == 0.0 }
    }
  }

  // There are as many groups as beat their penalties, and no more.
  claim if succeeds { result.evidence.supports(result.groups.size) }
  claim if succeeds {
    every more in result.groups.size + 1..4 { not result.evidence.supports(more) }
  }

  claim if succeeds {
    identical(result.evidence.penalty, 1.5 * F64(kept.size).ln())
  }

  // They also beat any fewer that were thrown out because a group's shrimp all read the same.
  claim if succeeds {
    beats_flat_fits(result.evidence, result.groups.size, all_fits(sample_of(catches, pond)))
  }

  // The evidence is about the believed weights, and the fit that it chose is the one that's
  // returned.
  claim if succeeds { is_scored_on(result.evidence, sample_of(catches, pond)) }
  claim if succeeds {
    any fit: Mixture { result.reports(fit, sample_of(catches, pond)) }
  }

  // The fit is to the believed shrimp, each seen through its own catch's net.
  claim if succeeds { is_sample_of(sample_of(catches, pond), kept) }

  // Nothing but that sample goes into the groups, the evidence or what's said of a shrimp.
  claim if succeeds {
    judged = sample_of(catches, pond)
    identical(result.groups, supported_fit(judged).0.groups(judged))
      and identical(result.evidence, supported_fit(judged).1)
  }

  claim if succeeds {
    judged = sample_of(catches, pond)
    chosen = supported_fit(judged).0
    identical(
      result.shrimp.flatten(),
      all.map(each => verdict(each, chosen, judged, pond.heaviest_believed_mg)),
    )
  }

  // Every shrimp has a group, and every group has at least three shrimp that aren't strays.
  claim if succeeds {
    result.shrimp.size == catches.size
      and every at, haul in catches { result.shrimp[at].size == haul.weights_mg.size }
  }

  claim if succeeds {
    every each in result.shrimp.flatten() { each.group < result.groups.size }
  }

  claim if succeeds {
    every group in 0..result.groups.size { member_count(result.shrimp.flatten(), group) >= 3 }
  }

  // No group is just one reading of the scale, by its shrimp or by its curve.
  claim if succeeds {
    every group in 0..result.groups.size {
      has_two_readings(result.shrimp.flatten(), all.map(each => each.weight), group)
    }
  }

  claim if succeeds {
    every group in result.groups {
      is_wide_enough(group.mean_mg, group.spread_mg, pond.scale_step_mg)
    }
  }

  // A group is too narrow exactly when its rule says so. `reports` has the other warning.
  claim if succeeds {
    every group in result.groups {
      group.is_too_narrow == (group.spread_mg == 0.5 * F64(pond.scale_step_mg))
    }
  }

  // A weight above the heaviest believed is marked as a stray, in the heaviest group.
  claim if succeeds {
    every at, each in all {
      if is_set_aside(each.weight, pond.heaviest_believed_mg) {
        said = result.shrimp.flatten()[at]
        said.is_stray and said.group == result.groups.size - 1 and said.confidence == 0.0
      }
    }
  }

  // A weight that's far from the believed ones is marked as a stray.
  claim if succeeds {
    marks_far(result.shrimp.flatten(), all, kept.map(each => each.weight).sorted())
  }

  // No answer leaves out much of the sample.
  claim if succeeds {
    not is_too_many(result.shrimp.flatten().count(each => each.is_stray), all.size)
  }

  // A record that makes no sense never gets an answer.
  spec limits = pond.grade_limits_mg
  claim if succeeds {
    every at in 1..limits.size { limits[at - 1] < limits[at] }
  }

  claim if succeeds {
    every haul in catches { is_sound(haul.net) }
  }

  claim if succeeds {
    every each in kept { can_catch(each.net, each.weight, pond.scale_step_mg) }
  }

  claim if succeeds {
    not is_mostly_under(kept.map(each => each.weight), pond.scale_step_mg)
  }

  // However the catches are put on two sides, a link joins them.
  claim if succeeds {
    every sides: List<Bool> { not is_gap(sides, catches, pond.heaviest_believed_mg) }
  }

  // A refusal's reason is true of the record.
  claim if fails refusal { is_true_of(catches, pond, refusal) }

  // If too many weights are set aside, only a fault in a net or the grade limits comes first.
  spec set_aside = all.size - kept.size
  claim if is_too_many(set_aside, all.size) { fails }
  claim if fails refusal and is_too_many(set_aside, all.size) {
    if harvest.check_limits(limits) succeeds and every haul in catches { is_sound(haul.net) } {
      refusal is :overall(:too_many_strays(count)) and count == set_aside
    } else {
      refusal is :overall(:limits_out_of_order(_))
        or (refusal is :in_catch(at, problem) and net.is_fault_of(catches[at].net, problem))
    }
  }

  // Otherwise the strays are those and the fit's own, and only their number can refuse a fit.
  claim if fails :overall(:too_many_strays(_)) and not is_too_many(set_aside, all.size) {
    harvest.check_limits(limits) succeeds and supported_fit(sample_of(catches, pond)) succeeds
  }

  claim if harvest.check_limits(limits) succeeds
      and sample_of(catches, pond) returns judged
      and supported_fit(judged) returns (chosen, _) {
    marked = set_aside + strays_of(chosen, judged, judged.shrimp)
    if is_too_many(marked, all.size) {
      fails refusal and refusal is :overall(:too_many_strays(count)) and count == marked
    } else {
      succeeds and result.shrimp.flatten().count(each => each.is_stray) == marked
    }
  }

  harvest.check_limits(pond.grade_limits_mg) catch problem { fail :overall(problem) }
  sample = sample_of(catches, pond)
  proof the_sample_has_the_weights(sample, kept)
  (fit, evidence) = supported_fit(sample) catch problem { fail :overall(problem) }
  groups = fit.groups(sample)
  prove every at, group in groups {
    fit.curves[at].suits(sample)
      and is_wide_enough(group.mean_mg, group.spread_mg, pond.scale_step_mg)
  }

  shrimp = memberships(catches, fit, sample, pond.heaviest_believed_mg)

  together = shrimp.flatten()
  proof counts_are_the_samples(fit, sample, all, pond.heaviest_believed_mg, 0)
  strays.check_count(together.count(each => each.is_stray), together.size) catch problem {
    fail :overall(problem)
  }

  // The fit was judged on the sorted sample, which has the same shrimp.
  prove every group in 0..groups.size { member_count(together, group) >= 3 } by {
    members_in_any_order(fit, sample, all, pond.heaviest_believed_mg, group)
  }

  prove every group in 0..groups.size {
    has_two_readings(together, all.map(each => each.weight), group)
  } by {
    two_readings_in_any_order(fit, sample, all, pond.heaviest_believed_mg, group)
  }

  by_weight = harvest.grades(groups, pond.grade_limits_mg, pond.population)
  grades = harvest.in_lots(by_weight, pond.smallest_lot else 1)
  JointAnalysis { groups, shrimp, grades, evidence }
}

// The chosen log-likelihood is this fit's, and the groups are its curves with the nets' bias
// undone. Whether one is hard to catch is asked of the nets that caught it.
spec fn JointAnalysis.reports(self, fit: Mixture, sample: Sample) -> Bool {
  fit.suits(sample)
    and 1 <= @groups.size <= 3
    and fit.stands_for(@groups)
    and identical(@evidence.log_likelihoods[@groups.size - 1], some(fit.log_likelihood))
    and every at, group in @groups {
      (mean, reach) = (group.mean_mg, 2.0 * group.spread_mg)
      group.is_hard_to_catch
        == are_poor_between(fit.catchers(at, sample), mean - reach, mean + reach)
    }
}
