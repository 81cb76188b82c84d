import ./src/model
import ./src/ponds {
  cast, coarse_net, even_sample, fair_net, few_runts, ramp, sieve, slow_net, split_pond,
}
import ./tests/helpers/answers { as_joint }
import ./tests/helpers/excuses { answer_unless_excused, joint_answer_unless_excused }
import ./tests/helpers/records {
  caught, gram_pond, pond, rising_limits, seed_of_tied_runts, simulated, simulated_catches,
}
import ./tests/helpers/rules { expect_joint_rules }

fn expect_model_agrees(seed: u64) {
  (weights, record) = simulated(seed)
  analysis = answer_unless_excused(weights, record) else return
  odds = model.odds(analysis.groups, weights, record.net, F64(record.scale_step_mg))

  chosen = analysis.evidence.log_likelihoods[analysis.groups.size - 1]
  expect_odds(odds, chosen, analysis.shrimp)
}

fn expect_odds(odds: [model.Odds], chosen: F64?, said: [Membership]) {
  expect chosen is some(reported) and reported.is_near(model.log_likelihood(odds), 1e-3)
  for at, shrimp in said {
    expect odds[at].groups.all(density => density <= odds[at].groups[shrimp.group] * 1.00001)
    expect shrimp.confidence.is_near(odds[at].groups[shrimp.group] / odds[at].total(), 1e-5)
    expect shrimp.is_stray == (odds[at].stray > odds[at].groups.sum())
  }
}

test "the log-likelihood and each shrimp's group follow from the groups that are returned" (
  seed: u64,
) {
  set_time_limit(120s)
  expect_model_agrees(seed)
}

test "the model agrees about a slip that's lighter than half a step" {
  (weights, record) = simulated(59_401)
  expect (weights[0], record.scale_step_mg) == (400, 1_000)
  expect analyze(weights, record) succeeds
  expect_model_agrees(59_401)
}

test "the model isn't asked about a simulated sample that's rightly refused" {
  expect_model_agrees(seed_of_tied_runts)
}

fn expect_grades_follow(seed: u64, limits: [u8]) {
  (weights, usual) = simulated(seed)
  rising = rising_limits(limits)
  analysis = answer_unless_excused(weights, Pond { ..usual, grade_limits_mg: rising }) else return

  edges = [0.0] + rising.map(limit => F64(limit)) + [model.top_mg]
  for at, grade in analysis.grades {
    share = model.over_pond(analysis.groups, edges[at], edges[at + 1], _ => 1.0)
    expect F64(grade.count).is_near(share * F64(usual.population), 1.0)

    weight = model.over_pond(analysis.groups, edges[at], edges[at + 1], mg => mg / 1e6)
    expected = if grade.count == 0 { 0.0 } else { F64(grade.count) * weight / share }
    expect grade.kilograms.is_near(expected, 1e-4 * expected)
  }
}

test "each grade's count and weight follow from the groups that are returned" (
  seed: u64,
  limits: [u8; 3],
) {
  set_time_limit(120s)
  expect_grades_follow(seed, limits)
}

test "a simulated sample that's rightly refused has no grades to check" {
  expect_grades_follow(seed_of_tied_runts, [50, 100, 150])
}

fn model_score(groups: [Group], catches: [Catch], record: PondFacts) -> F64 {
  model.log_likelihood(model.joint_odds(groups, catches, F64(record.scale_step_mg)))
}

test "linked catches get an answer that keeps the rules and that the model agrees with" (
  seed: u64,
) {
  set_time_limit(120s)
  (catches, record) = simulated_catches(seed)
  if not model.are_all_linked(catches) {
    expect analyze_catches(catches, record) fails :unlinked
    return
  }

  analysis = joint_answer_unless_excused(catches, record) else return
  expect_joint_rules(catches, record, analysis)
  odds = model.joint_odds(analysis.groups, catches, F64(record.scale_step_mg))
  expect_odds(
    odds,
    analysis.evidence.log_likelihoods[analysis.groups.size - 1],
    analysis.shrimp.flatten(),
  )
}

test "a smallest lot moves shrimp down as the model says, and changes nothing else" (
  seed: u64,
  limits: [u8; 6],
  picks: [u8; 2],
) {
  set_time_limit(120s)
  (large, usual) = simulated_catches(seed)
  catches = large.map(haul => Catch { ..haul, weights_mg: haul.weights_mg.first_items(6) })
  rising = rising_limits(limits)
  record = PondFacts { ..usual, grade_limits_mg: rising, population: picks[0] }
  smallest_lot = 1 + Int(picks[1]) / 4

  plain = analyze_catches(catches, record) catch refusal {
    expect analyze_catches(catches, PondFacts { ..record, smallest_lot }) fails again
      and again == refusal
    return
  }

  analysis = analyze_catches(catches, PondFacts { ..record, smallest_lot })
  expect analysis == JointAnalysis { ..plain, grades: analysis.grades }
  expect_joint_rules(catches, record, analysis)
  model.expect_lots(analysis.grades, plain.grades, smallest_lot)
}

test "a joint fit is at a peak of the model's likelihood" {
  nets = each<List<List<NetPoint>>>(
    [ramp(11, 0.0, 13), sieve(1, 10, 0.15)],
    [coarse_net, slow_net],
    [sieve(1, 10, 0.0), sieve(7, 15, 0.0), ramp(13, 0.0, 14)],
  )

  catches = nets.map(net => Catch { weights_mg: cast(split_pond, net, 100, 1, 500), net })
  record = pond(fair_net, 500).facts()
  groups = analyze_catches(catches, record).groups
  expect groups.size == 2

  peak = model_score(groups, catches, record)
  for factor in [0.997, 1.003] {
    for at in 0..2 {
      var nudged = List.filled(3, groups)
      nudged[0][at].mean_mg *= factor
      nudged[1][at].spread_mg *= factor
      nudged[2][at].share *= factor
      expect nudged.all(other => model_score(other, catches, record) < peak)
    }
  }
}

test "one catch gets the same answer from either call" {
  (weights, net) = (even_sample + few_runts, ramp(6, 0.0, 7))
  facts = PondFacts { population: 100_000, scale_step_mg: 1_000, grade_limits_mg: [10_000, 20_000] }
  expect analyze_catches([caught(weights, net)], facts)
    == as_joint(analyze(weights, gram_pond(net)))
}
