import random
import ./src/model
import ./src/ponds {
  cast, coarse_net, even_sample, fair_net, few_runts, in_grams, plain_chance, ramp, sieve, slow_net,
  split_pond, tally,
}
import ./tests/helpers/answers { as_joint }
import ./tests/helpers/excuses {
  answer_unless_excused, is_excused, is_jointly_excused, joint_answer_unless_excused,
}
import ./tests/helpers/records {
  believing, caught, gram_pond, pond, rising_limits, seed_of_tied_runts, simulated,
  simulated_catches,
}
import ./tests/helpers/rules { expect_answer, expect_joint_rules, expect_rules }

test "each shrimp's group is in the order that it was weighed" {
  weights: List<Milligrams> = [20_000, 5_000, 5_500, 21_000, 19_000, 4_500, 5_000, 20_500]
  expect analyze(weights, pond(fair_net)).shrimp.map(shrimp => shrimp.group)
    == [1, 0, 0, 1, 1, 0, 0, 1]
}

test "a shuffled sample gets the same answer, to the last bit" (seed: u64) {
  weights = cast(split_pond, coarse_net, 20, seed)
  var order = List.filled_by(weights.size, at => at), rng = random.new(seed)
  rng.shuffle(edit order)

  analysis = analyze(weights, pond(coarse_net))
  expect analyze(order.map(at => weights[at]), pond(coarse_net))
    == Analysis { ..analysis, shrimp: order.map(at => analysis.shrimp[at]) }
}

test "three or more weights get an answer that keeps the rules, unless they tie or scatter" (
  first: [Milligrams; 3],
  rest: List<Milligrams>,
  population: Population,
  step: Milligrams,
  limits: List<Milligrams>,
  is_fair: Bool,
) {
  weights = first[..] + rest
  record = Pond {
    population,
    net: if is_fair { fair_net } else { coarse_net },
    scale_step_mg: step,
    grade_limits_mg: Set.of(limits).keys().sorted(),
  }

  expect_answer(weights, record)

  // A step that's refused says little about the rest, so the largest that's allowed is tried too.
  largest = weights.sorted()[weights.size / 2]
  if step > largest {
    expect_answer(weights, Pond { ..record, scale_step_mg: largest })
  }
}

test "a record that makes no sense is refused" {
  weights: List<Milligrams> = [5_000, 6_000, 7_000]
  expect analyze(weights[..2], pond(fair_net)) fails :too_few_shrimp
  expect analyze(weights, pond([])) fails :net_catches_nothing
  expect analyze(weights, Pond {
    ..pond(fair_net),
    grade_limits_mg: [9, 8],
  }) fails :limits_out_of_order(1)
}

// The weights are just under the step, at it, above it or set aside, and two nets caught them.
test "a step is refused exactly when over half of the believed weights are under it" {
  (under, at_step, above, set_aside) = (each(0..5), each(0..3), each(0..3), each(0, 2))
  catches = [
    Catch { weights_mg: List.filled(under, Milligrams(7_999)), net: fair_net },
    Catch { weights_mg: tally([(at_step, 8), (above, 16), (set_aside, 150)]), net: coarse_net },
  ]

  is_due = under > at_step + above and under + at_step + above >= 3
  record = PondFacts { ..believing(60).facts(), scale_step_mg: 8_000 }
  _ = analyze_catches(catches, record) catch refusal {
    expect (refusal == :overall(:step_too_large(8_000))) == is_due
    return
  }

  expect not is_due
}

// This tries every net of four points that are open or shut, against readings on and between them.
test "a weight is refused exactly when the net catches nothing that rounds to it" {
  (open, step) = (each(1..16), each<Milligrams>(1_000, 2_000, 3_000))
  net = List.filled_by(4, at => {
    NetPoint { weight_mg: u32(4_000 * (at + 1)), chance: F64((open >> at) & 1) }
  })

  for grams in 1..20 {
    weight = Milligrams(grams * 1_000)
    is_catchable =
      [-0.499, 0.499].any(steps => { plain_chance(net, F64(weight) + steps * F64(step)) > 0.0 })

    // A catchable sample gets as far as the fit, which finds it to be all one reading.
    _ = analyze([weight, weight, weight], pond(net, step)) catch problem {
      expect problem
        == if weight < step {
          Problem.step_too_large(step)
        } else if is_catchable {
          :one_reading
        } else {
          :uncatchable(weight)
        }

      continue
    }

    panic("one reading is never a group")
  }
}

// Nets with holes, cliffs and vanishing chances, on weights in a range where they overlap.
test "an odd net gets an answer that keeps the rules, or a reason" (
  first: [u8; 3],
  rest: List<u8>,
  points: List<(u8, u8)>,
  step: u8,
) {
  set_time_limit(120s)
  chances = [0.0, 1.0, 0.5, 0.01, 1e-12, 1e-150, 1e-308, 5e-324]
  var net = points.map(((weight, pick)) => NetPoint {
    weight_mg: u32(weight) * 200,
    chance: chances[pick % 8],
  })

  net.push(NetPoint { weight_mg: 60_000, chance: 1.0 })
  net.sort_by(point => point.weight_mg)
  net.dedup_by(point => point.weight_mg)

  weights = (first[..] + rest).map(weight => Milligrams(u32(weight) * 200 + 1))
  record = pond(net, u32(step) + 1)
  analysis = analyze(weights, record) catch problem {
    if problem is :step_too_large(_) | :one_reading | :flat_group(_) {
      expect is_excused(problem, weights, record)
      return
    }

    if problem is :too_many_strays(_) {
      expect is_excused(problem, weights, record)
    } else {
      expect problem is :uncatchable(_) | :no_fit
    }

    // The only other reason to refuse is a shrimp that the net could hardly have caught.
    expect weights.any(weight => plain_chance(net, F64(weight)) < 1e-3)
    return
  }

  expect_rules(weights, record, analysis)
}

test "a net that could hardly have caught the sample gives no fit" {
  net = [
    NetPoint { weight_mg: 900_000, chance: 1e-320 },
    NetPoint { weight_mg: 901_000, chance: 1.0 },
  ]

  expect analyze([5_000, 6_000, 7_000], pond(net)) fails :no_fit
}

test "the scale isn't blamed when it shows a spread, and it's the net that leaves no fit" {
  net = [NetPoint { weight_mg: 399, chance: 1e-12 }, NetPoint { weight_mg: 60_000, chance: 1.0 }]
  expect analyze([200, 200, 400], pond(net, 200)) fails :no_fit
}

fn expect_model_agrees(seed: u64) {
  (weights, record) = simulated(seed)
  analysis = answer_unless_excused(weights, record) else return
  odds = model.odds(analysis.groups, weights, record.net, F64(record.scale_step_mg))

  chosen = analysis.evidence.log_likelihoods[analysis.groups.size - 1]
  expect_odds(odds, chosen, analysis.shrimp)
}

fn expect_odds(odds: [model.Odds], chosen: F64?, said: [Membership]) {
  expect chosen is some(reported) and reported.is_near(model.log_likelihood(odds), 1e-3)
  for at, shrimp in said {
    expect odds[at].groups.all(density => density <= odds[at].groups[shrimp.group] * 1.00001)
    expect shrimp.confidence.is_near(odds[at].groups[shrimp.group] / odds[at].total(), 1e-5)
    expect shrimp.is_stray == (odds[at].stray > odds[at].groups.sum())
  }
}

test "the log-likelihood and each shrimp's group follow from the groups that are returned" (
  seed: u64,
) {
  set_time_limit(120s)
  expect_model_agrees(seed)
}

test "the model agrees about a slip that's lighter than half a step" {
  (weights, record) = simulated(59_401)
  expect (weights[0], record.scale_step_mg) == (400, 1_000)
  expect analyze(weights, record) succeeds
  expect_model_agrees(59_401)
}

test "the model isn't asked about a simulated sample that's rightly refused" {
  expect_model_agrees(seed_of_tied_runts)
}

fn expect_grades_follow(seed: u64, limits: [u8]) {
  (weights, usual) = simulated(seed)
  rising = rising_limits(limits)
  analysis = answer_unless_excused(weights, Pond { ..usual, grade_limits_mg: rising }) else return

  edges = [0.0] + rising.map(limit => F64(limit)) + [model.top_mg]
  for at, grade in analysis.grades {
    share = model.over_pond(analysis.groups, edges[at], edges[at + 1], _ => 1.0)
    expect F64(grade.count).is_near(share * F64(usual.population), 1.0)

    weight = model.over_pond(analysis.groups, edges[at], edges[at + 1], mg => mg / 1e6)
    expected = if grade.count == 0 { 0.0 } else { F64(grade.count) * weight / share }
    expect grade.kilograms.is_near(expected, 1e-4 * expected)
  }
}

test "each grade's count and weight follow from the groups that are returned" (
  seed: u64,
  limits: [u8; 3],
) {
  set_time_limit(120s)
  expect_grades_follow(seed, limits)
}

test "a simulated sample that's rightly refused has no grades to check" {
  expect_grades_follow(seed_of_tied_runts, [50, 100, 150])
}

test "too many set aside comes after faults in the net and the limits, and before the sample's" {
  record = Pond { ..believing(60), net: ramp(6, 0.0, 7) }
  (others, reason) = each<(List<Int>, Problem)>(
    ([], :too_few_shrimp),
    ([14, 15], :too_few_shrimp),
    ([3, 14, 15], :uncatchable(3_000)),
    ([15, 15, 15], :one_reading),
  )

  expect analyze(in_grams(others) + tally([(4, 150)]), record) fails reason

  weights = in_grams(others) + tally([(5, 150)])
  expect analyze(weights, record) fails :too_many_strays(5)
  expect analyze(weights, Pond { ..record, net: [] }) fails :net_catches_nothing
  expect analyze(weights, Pond { ..record, grade_limits_mg: [9, 8] }) fails :limits_out_of_order(1)
}

fn model_score(groups: [Group], catches: [Catch], record: PondFacts) -> F64 {
  model.log_likelihood(model.joint_odds(groups, catches, F64(record.scale_step_mg)))
}

test "linked catches get an answer that keeps the rules and that the model agrees with" (
  seed: u64,
) {
  set_time_limit(120s)
  (catches, record) = simulated_catches(seed)
  if not model.are_all_linked(catches) {
    expect analyze_catches(catches, record) fails :unlinked
    return
  }

  analysis = joint_answer_unless_excused(catches, record) else return
  expect_joint_rules(catches, record, analysis)
  odds = model.joint_odds(analysis.groups, catches, F64(record.scale_step_mg))
  expect_odds(
    odds,
    analysis.evidence.log_likelihoods[analysis.groups.size - 1],
    analysis.shrimp.flatten(),
  )
}

test "catches that are shuffled and split get the same answer, to the last bit" (seed: u64) {
  set_time_limit(120s)
  (large, record) = simulated_catches(seed)
  catches = large.map(haul => Catch { ..haul, weights_mg: haul.weights_mg.first_items(6) })

  // Each piece has a catch's position, and the positions of some of its shrimp.
  var rng = random.new(seed), pieces = List<(Int, List<Int>)>()
  for from, haul in catches {
    var order = List.filled_by(haul.weights_mg.size, at => at)
    rng.shuffle(edit order)
    cut = rng.below(order.size + 1)
    pieces += [(from, copy order[..cut]), (from, copy order[cut..])]
  }

  rng.shuffle(edit pieces)
  shuffled = pieces.map(((from, order)) => {
    Catch { weights_mg: order.map(at => catches[from].weights_mg[at]), net: catches[from].net }
  })

  analysis = analyze_catches(catches, record) catch refusal {
    expect analyze_catches(shuffled, record) fails again and again == refusal
    return
  }

  shrimp = pieces.map(((from, order)) => order.map(at => analysis.shrimp[from][at]))
  expect analyze_catches(shuffled, record) == JointAnalysis { ..analysis, shrimp }
}

test "a smallest lot moves shrimp down as the model says, and changes nothing else" (
  seed: u64,
  limits: [u8; 6],
  picks: [u8; 2],
) {
  set_time_limit(120s)
  (large, usual) = simulated_catches(seed)
  catches = large.map(haul => Catch { ..haul, weights_mg: haul.weights_mg.first_items(6) })
  rising = rising_limits(limits)
  record = PondFacts { ..usual, grade_limits_mg: rising, population: picks[0] }
  smallest_lot = 1 + Int(picks[1]) / 4

  plain = analyze_catches(catches, record) catch refusal {
    expect analyze_catches(catches, PondFacts { ..record, smallest_lot }) fails again
      and again == refusal
    return
  }

  analysis = analyze_catches(catches, PondFacts { ..record, smallest_lot })
  expect analysis == JointAnalysis { ..plain, grades: analysis.grades }
  expect_joint_rules(catches, record, analysis)
  model.expect_lots(analysis.grades, plain.grades, smallest_lot)
}

test "a joint fit is at a peak of the model's likelihood" {
  nets = each<List<List<NetPoint>>>(
    [ramp(11, 0.0, 13), sieve(1, 10, 0.15)],
    [coarse_net, slow_net],
    [sieve(1, 10, 0.0), sieve(7, 15, 0.0), ramp(13, 0.0, 14)],
  )

  catches = nets.map(net => Catch { weights_mg: cast(split_pond, net, 100, 1, 500), net })
  record = pond(fair_net, 500).facts()
  groups = analyze_catches(catches, record).groups
  expect groups.size == 2

  peak = model_score(groups, catches, record)
  for factor in [0.997, 1.003] {
    for at in 0..2 {
      var nudged = List.filled(3, groups)
      nudged[0][at].mean_mg *= factor
      nudged[1][at].spread_mg *= factor
      nudged[2][at].share *= factor
      expect nudged.all(other => model_score(other, catches, record) < peak)
    }
  }
}

// The nets have holes, cliffs and vanishing chances, and the catches are tiny and scattered.
fn expect_odd_catches_are_answered(seed: u64) {
  chances = [0.0, 1.0, 1.0, 0.5, 0.3, 0.013, 1e-12, 1e-150, 1e-308, 5e-324]
  var rng = random.new(seed), catches = List<Catch>()
  for _ in 0..3 {
    var net = List<NetPoint>(), weights_mg = List<Milligrams>()
    for at in 0..3 {
      weight_mg = u32(15_000 * at + 200 * rng.below(75))
      net.push(NetPoint { weight_mg, chance: chances[rng.below(10)] })
    }

    net[rng.below(3)].chance = 1.0
    size = 1 + rng.below(5)
    while weights_mg.size < size {
      weight = Milligrams([500, 3_000, 14_000, 27_000, 50_000][rng.below(5)] + 100 * rng.below(4))
      if plain_chance(net, F64(weight)) > 0.0 { weights_mg.push(weight) }
    }

    catches.push(Catch { weights_mg, net })
  }

  record = pond(fair_net).facts()
  analysis = analyze_catches(catches, record) catch refusal {
    expect match refusal {
      :unlinked => not model.are_all_linked(catches)
      :overall(:no_fit) => catches.any(haul => {
        haul.weights_mg.any(weight => plain_chance(haul.net, F64(weight)) < 1e-3)
      })
      :overall(problem) => is_jointly_excused(problem, catches, record)
      :in_catch(_, _) => false
    }

    return
  }

  expect_joint_rules(catches, record, analysis)
}

test "odd nets together get an answer that keeps the rules, or a reason" (seed: u64) {
  set_time_limit(120s)
  expect_odd_catches_are_answered(seed)
}

test "one catch gets the same answer from either call" {
  (weights, net) = (even_sample + few_runts, ramp(6, 0.0, 7))
  facts = PondFacts { population: 100_000, scale_step_mg: 1_000, grade_limits_mg: [10_000, 20_000] }
  expect analyze_catches([caught(weights, net)], facts)
    == as_joint(analyze(weights, gram_pond(net)))
}
