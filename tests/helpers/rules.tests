// What every answer has to meet, whatever else its test is about.

import /shrimp_groups { Analysis, JointAnalysis }
import /src/facts { Pond, PondFacts }
import /src/model
import /src/net { NetPoint }
import /src/pool { Catch }
import /src/sample { Milligrams }
import ./answers { as_joint }
import ./excuses { answer_unless_excused }
import ./records { caught }

// The sample gets an answer that keeps the rules, or a refusal that has an excuse.
pub fn expect_answer(weights: [Milligrams], record: Pond) {
  analysis = answer_unless_excused(weights, record) else return
  expect_rules(weights, record, analysis)
}

pub fn expect_rules(weights: [Milligrams], record: Pond, analysis: Analysis) {
  expect_joint_rules([caught(weights, record.net)], record.facts(), as_joint(analysis))
}

// The rules of NOTES.md that can be read off one answer.
pub fn expect_joint_rules(catches: [Catch], record: PondFacts, analysis: JointAnalysis) {
  (weights, said) = (catches.flat_map(haul => haul.weights_mg), analysis.shrimp.flatten())
  expect model.are_all_linked(catches)
  expect analysis.grades.sum(grade => grade.count) == record.population
  expect analysis.grades.all(grade => grade.count >= 0 and grade.kilograms.is_finite())
  expect analysis.groups.sum(group => group.share).is_near(1.0, 1e-12)
  expect analysis.groups.map(group => group.mean_mg).is_sorted()
  expect analysis.shrimp.map(each => each.size) == catches.map(haul => haul.weights_mg.size)
  expect said.all(shrimp => 0.0 <= shrimp.confidence <= 1.0)
  expect said.count(shrimp => shrimp.is_stray) <= max(4, weights.size / 10)

  near = Set.of(model.near(weights))
  for at, shrimp in said { expect shrimp.is_stray or near.has(weights[at]) }

  fits = analysis.evidence.log_likelihoods
  chosen = fits[analysis.groups.size - 1] else panic("the chosen fit is in the evidence")
  for at, group in analysis.groups {
    var members = List<Milligrams>()
    for position, shrimp in said {
      if shrimp.group == at and not shrimp.is_stray { members.push(weights[position]) }
    }

    var nets = List<List<NetPoint>>()
    for position, haul in catches {
      if analysis.shrimp[position].any(shrimp => shrimp.group == at and not shrimp.is_stray) {
        nets.push(haul.net)
      }
    }

    expect members.size >= 3 and Set.of(members).size >= 2
    expect group.spread_mg >= max(0.5 * F64(record.scale_step_mg), 0.03 * group.mean_mg)
    expect group.is_hard_to_catch == model.is_hard_to_catch(group, nets)
    expect group.is_too_narrow == (2.0 * group.spread_mg == F64(record.scale_step_mg))
    extra = analysis.groups.size - 1 - at
    if extra > 0 and fits[at] is some(simpler) {
      expect chosen - simpler > F64(extra) * 1.5 * F64(weights.size).ln()
    }
  }
}
