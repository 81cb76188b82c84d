// The evidence, and what's said of each shrimp, agree with the slow model in src/model.tests.

import /shrimp_groups { analyze, analyze_catches }
import /src/facts { PondFacts }
import /src/mixture { Group, Membership }
import /src/model
import /src/net { NetPoint }
import /src/ponds { cast, coarse_net, fair_net, ramp, sieve, slow_net, split_pond }
import /src/pool { Catch }
import ./helpers/excuses { answer_unless_excused, joint_answer_unless_excused }
import ./helpers/records { pond, seed_of_tied_runts, simulated, simulated_catches }
import ./helpers/rules { expect_joint_rules }

fn expect_odds(odds: [model.Odds], chosen: F64?, said: [Membership]) {
  expect chosen is some(reported) and reported.is_near(model.log_likelihood(odds), 1e-3)
  for at, shrimp in said {
    expect odds[at].groups.all(density => density <= odds[at].groups[shrimp.group] * 1.00001)
    expect shrimp.confidence.is_near(odds[at].groups[shrimp.group] / odds[at].total(), 1e-5)
    expect shrimp.is_stray == (odds[at].stray > odds[at].groups.sum())
  }
}

fn expect_model_agrees(seed: u64) {
  (weights, record) = simulated(seed)
  analysis = answer_unless_excused(weights, record) else return
  odds = model.odds(analysis.groups, weights, record.net, F64(record.scale_step_mg))

  chosen = analysis.evidence.log_likelihoods[analysis.groups.size - 1]
  expect_odds(odds, chosen, analysis.shrimp)
}

test "the log-likelihood and each shrimp's group follow from the groups that are returned" (
  seed: u64,
) {
  set_time_limit(120s)
  expect_model_agrees(seed)
}

test "the model agrees about a slip that's lighter than half a step" {
  (weights, record) = simulated(59_401)
  expect (weights[0], record.scale_step_mg) == (400, 1_000)
  expect analyze(weights, record) succeeds
  expect_model_agrees(59_401)
}

test "the model isn't asked about a simulated sample that's rightly refused" {
  expect_model_agrees(seed_of_tied_runts)
}

test "linked catches get an answer that keeps the rules and that the model agrees with" (
  seed: u64,
) {
  set_time_limit(120s)
  (catches, record) = simulated_catches(seed)
  if not model.are_all_linked(catches) {
    expect analyze_catches(catches, record) fails :unlinked
    return
  }

  analysis = joint_answer_unless_excused(catches, record) else return
  expect_joint_rules(catches, record, analysis)
  odds = model.joint_odds(analysis.groups, catches, F64(record.scale_step_mg))
  expect_odds(
    odds,
    analysis.evidence.log_likelihoods[analysis.groups.size - 1],
    analysis.shrimp.flatten(),
  )
}

fn model_score(groups: [Group], catches: [Catch], record: PondFacts) -> F64 {
  model.log_likelihood(model.joint_odds(groups, catches, F64(record.scale_step_mg)))
}

test "a joint fit is at a peak of the model's likelihood" {
  nets = each<List<List<NetPoint>>>(
    [ramp(11, 0.0, 13), sieve(1, 10, 0.15)],
    [coarse_net, slow_net],
    [sieve(1, 10, 0.0), sieve(7, 15, 0.0), ramp(13, 0.0, 14)],
  )

  catches = nets.map(net => Catch { weights_mg: cast(split_pond, net, 100, 1, 500), net })
  record = pond(fair_net, 500).facts()
  groups = analyze_catches(catches, record).groups
  expect groups.size == 2

  peak = model_score(groups, catches, record)
  for factor in [0.997, 1.003] {
    for at in 0..2 {
      var nudged = List.filled(3, groups)
      nudged[0][at].mean_mg *= factor
      nudged[1][at].spread_mg *= factor
      nudged[2][at].share *= factor
      expect nudged.all(other => model_score(other, catches, record) < peak)
    }
  }
}
