import random
import ./src/model
import ./src/ponds {
  Cohort, cast, coarse_net, even_sample, fair_net, few_runts, in_grams, plain_chance, ramp, scaled,
  sieve, slow_net, split_pond, tally, three_way_pond, typical_cast,
}
import ./tests/helpers/answers { as_joint, summary }
import ./tests/helpers/excuses {
  answer_unless_excused, is_excused, is_jointly_excused, joint_answer_unless_excused,
}
import ./tests/helpers/records {
  believing, gram_pond, pond, rising_limits, seed_of_tied_runts, simulated, simulated_catches,
}
import ./tests/helpers/rules { expect_answer, expect_joint_rules, expect_rules }

test "runts at the edge of the mesh aren't overcounted on a scale that shows whole grams" {
  net = ramp(6, 0.0, 8)
  analysis = analyze(typical_cast(split_pond, net, 2_000, 1_000), pond(net, 1_000))
  for at, truth in [20_010, 21_202, 28_788, 30_000] {
    expect (analysis.grades[at].count - truth).abs() < 500
  }
}

test "runts that differ by less than a step of the scale aren't overcounted" {
  cohorts = [
    Cohort { share: 0.4, mean: 4.0, spread: 0.5 },
    Cohort { share: 0.6, mean: 16.0, spread: 2.5 },
  ]
  net = ramp(3, 0.0, 8)
  analysis = analyze(typical_cast(cohorts, net, 5_000, 1_000), pond(net, 1_000))
  expect analysis.groups[0].share.is_near(0.4, 0.01)
}

test "each shrimp's group is in the order that it was weighed" {
  weights: List<Milligrams> = [20_000, 5_000, 5_500, 21_000, 19_000, 4_500, 5_000, 20_500]
  expect analyze(weights, pond(fair_net)).shrimp.map(shrimp => shrimp.group)
    == [1, 0, 0, 1, 1, 0, 0, 1]
}

test "a shuffled sample gets the same answer, to the last bit" (seed: u64) {
  weights = cast(split_pond, coarse_net, 20, seed)
  var order = List.filled_by(weights.size, at => at), rng = random.new(seed)
  rng.shuffle(edit order)

  analysis = analyze(weights, pond(coarse_net))
  expect analyze(order.map(at => weights[at]), pond(coarse_net))
    == Analysis { ..analysis, shrimp: order.map(at => analysis.shrimp[at]) }
}

test "three or more weights get an answer that keeps the rules, unless they tie or scatter" (
  first: [Milligrams; 3],
  rest: List<Milligrams>,
  population: Population,
  step: Milligrams,
  limits: List<Milligrams>,
  is_fair: Bool,
) {
  weights = first[..] + rest
  record = Pond {
    population,
    net: if is_fair { fair_net } else { coarse_net },
    scale_step_mg: step,
    grade_limits_mg: Set.of(limits).keys().sorted(),
  }

  expect_answer(weights, record)

  // A step that's refused says little about the rest, so the largest that's allowed is tried too.
  largest = weights.sorted()[weights.size / 2]
  if step > largest {
    expect_answer(weights, Pond { ..record, scale_step_mg: largest })
  }
}

test "a record that makes no sense is refused" {
  weights: List<Milligrams> = [5_000, 6_000, 7_000]
  expect analyze(weights[..2], pond(fair_net)) fails :too_few_shrimp
  expect analyze(weights, pond([])) fails :net_catches_nothing
  expect analyze(weights, Pond {
    ..pond(fair_net),
    grade_limits_mg: [9, 8],
  }) fails :limits_out_of_order(1)
}

// The weights are just under the step, at it, above it or set aside, and two nets caught them.
test "a step is refused exactly when over half of the believed weights are under it" {
  (under, at_step, above, set_aside) = (each(0..5), each(0..3), each(0..3), each(0, 2))
  catches = [
    Catch { weights_mg: List.filled(under, Milligrams(7_999)), net: fair_net },
    Catch { weights_mg: tally([(at_step, 8), (above, 16), (set_aside, 150)]), net: coarse_net },
  ]

  is_due = under > at_step + above and under + at_step + above >= 3
  record = PondFacts { ..believing(60).facts(), scale_step_mg: 8_000 }
  _ = analyze_catches(catches, record) catch refusal {
    expect (refusal == :overall(:step_too_large(8_000))) == is_due
    return
  }

  expect not is_due
}

// This tries every net of four points that are open or shut, against readings on and between them.
test "a weight is refused exactly when the net catches nothing that rounds to it" {
  (open, step) = (each(1..16), each<Milligrams>(1_000, 2_000, 3_000))
  net = List.filled_by(4, at => {
    NetPoint { weight_mg: u32(4_000 * (at + 1)), chance: F64((open >> at) & 1) }
  })

  for grams in 1..20 {
    weight = Milligrams(grams * 1_000)
    is_catchable =
      [-0.499, 0.499].any(steps => { plain_chance(net, F64(weight) + steps * F64(step)) > 0.0 })

    // A catchable sample gets as far as the fit, which finds it to be all one reading.
    _ = analyze([weight, weight, weight], pond(net, step)) catch problem {
      expect problem
        == if weight < step {
          Problem.step_too_large(step)
        } else if is_catchable {
          :one_reading
        } else {
          :uncatchable(weight)
        }

      continue
    }

    panic("one reading is never a group")
  }
}

// Nets with holes, cliffs and vanishing chances, on weights in a range where they overlap.
test "an odd net gets an answer that keeps the rules, or a reason" (
  first: [u8; 3],
  rest: List<u8>,
  points: List<(u8, u8)>,
  step: u8,
) {
  set_time_limit(120s)
  chances = [0.0, 1.0, 0.5, 0.01, 1e-12, 1e-150, 1e-308, 5e-324]
  var net = points.map(((weight, pick)) => NetPoint {
    weight_mg: u32(weight) * 200,
    chance: chances[pick % 8],
  })

  net.push(NetPoint { weight_mg: 60_000, chance: 1.0 })
  net.sort_by(point => point.weight_mg)
  net.dedup_by(point => point.weight_mg)

  weights = (first[..] + rest).map(weight => Milligrams(u32(weight) * 200 + 1))
  record = pond(net, u32(step) + 1)
  analysis = analyze(weights, record) catch problem {
    if problem is :step_too_large(_) | :one_reading | :flat_group(_) {
      expect is_excused(problem, weights, record)
      return
    }

    if problem is :too_many_strays(_) {
      expect is_excused(problem, weights, record)
    } else {
      expect problem is :uncatchable(_) | :no_fit
    }

    // The only other reason to refuse is a shrimp that the net could hardly have caught.
    expect weights.any(weight => plain_chance(net, F64(weight)) < 1e-3)
    return
  }

  expect_rules(weights, record, analysis)
}

test "a net that could hardly have caught the sample gives no fit" {
  net = [
    NetPoint { weight_mg: 900_000, chance: 1e-320 },
    NetPoint { weight_mg: 901_000, chance: 1.0 },
  ]

  expect analyze([5_000, 6_000, 7_000], pond(net)) fails :no_fit
}

test "the scale isn't blamed when it shows a spread, and it's the net that leaves no fit" {
  net = [NetPoint { weight_mg: 399, chance: 1e-12 }, NetPoint { weight_mg: 60_000, chance: 1.0 }]
  expect analyze([200, 200, 400], pond(net, 200)) fails :no_fit
}

test "only the ratios between a net's chances matter" {
  weights = cast(split_pond, coarse_net, 100, 1)
  smaller = scaled(coarse_net, 1.0 / 64.0)
  expect analyze(weights, pond(smaller)) == analyze(weights, pond(coarse_net))
}

fn expect_model_agrees(seed: u64) {
  (weights, record) = simulated(seed)
  analysis = answer_unless_excused(weights, record) else return
  odds = model.odds(analysis.groups, weights, record.net, F64(record.scale_step_mg))

  chosen = analysis.evidence.log_likelihoods[analysis.groups.size - 1]
  expect_odds(odds, chosen, analysis.shrimp)
}

fn expect_odds(odds: [model.Odds], chosen: F64?, said: [Membership]) {
  expect chosen is some(reported) and reported.is_near(model.log_likelihood(odds), 1e-3)
  for at, shrimp in said {
    expect odds[at].groups.all(density => density <= odds[at].groups[shrimp.group] * 1.00001)
    expect shrimp.confidence.is_near(odds[at].groups[shrimp.group] / odds[at].total(), 1e-5)
    expect shrimp.is_stray == (odds[at].stray > odds[at].groups.sum())
  }
}

test "the log-likelihood and each shrimp's group follow from the groups that are returned" (
  seed: u64,
) {
  set_time_limit(120s)
  expect_model_agrees(seed)
}

test "the model agrees about a slip that's lighter than half a step" {
  (weights, record) = simulated(59_401)
  expect (weights[0], record.scale_step_mg) == (400, 1_000)
  expect analyze(weights, record) succeeds
  expect_model_agrees(59_401)
}

test "the model isn't asked about a simulated sample that's rightly refused" {
  expect_model_agrees(seed_of_tied_runts)
}

// The net is level across each clump, so the pond's counts can be worked out by hand.
test "each caught shrimp stands for as many as slipped through" (
  runts: u8,
  growers: u8,
  runt_chance: u8,
  grower_chance: u8,
) {
  set_time_limit(120s)
  counts = [runts, growers].map(count => Int(count % 20) + 3)
  chances = [runt_chance, grower_chance].map(chance => (F64(chance) + 1.0) / 256.0)
  weights = List.filled_by(counts[0], at => Milligrams(4_000 + at % 3 * 100))
    + List.filled_by(counts[1], at => Milligrams(25_000 + at % 3 * 100))
  net = [
    NetPoint { weight_mg: 10_000, chance: chances[0] },
    NetPoint { weight_mg: 12_000, chance: chances[1] },
  ]

  // The fit leaves up to 6.2 parts in 100,000 of a clump to the strays. That moves a count by up to
  // 1.6 shrimp, and rounding moves it by 0.5.
  (light, heavy) = (F64(counts[0]) / chances[0], F64(counts[1]) / chances[1])
  expect F64(analyze(weights, pond(net)).grades[0].count)
    .is_near(1e5 * light / (light + heavy), 2.1)
}

test "nets with opposite biases tell of the same pond" {
  net = each(fair_net, coarse_net, slow_net)
  analysis = analyze(cast(three_way_pond, net, 20_000, 1), pond(net))
  expect analysis.groups.size == 3
  for at, group in analysis.groups {
    truth = three_way_pond[at]
    expect group.share.is_near(truth.share, 0.015)
    expect group.mean_mg.is_near(1_000.0 * truth.mean, 100.0)
    expect group.spread_mg.is_near(1_000.0 * truth.spread, 100.0)
  }
}

// The mesh begins to hold shrimp somewhere in the two spreads below their mean.
test "a sample with no luck in it gives the true pond, whatever the mesh and the scale" (
  picks: [u8; 4],
) {
  set_time_limit(120s)
  [size, coarseness, opening, slope] =
    picks.map(pick => F64(pick) / 255.0) else panic("there are four picks")
  truth = Cohort { share: 1.0, mean: 8.0 + 8.0 * size, spread: 2.0 }
  step = 500 + (1_400.0 * coarseness).to_int_clamped(0, 1_400)
  slips_mg = (1_000.0 * truth.mean - 1_000.0 - 3_000.0 * opening).to_int_clamped(0, 16_000)
  holds_mg = slips_mg + 1 + (3_000.0 * slope).to_int_clamped(0, 3_000)
  net = [
    NetPoint { weight_mg: u32(slips_mg), chance: 0.0 },
    NetPoint { weight_mg: u32(holds_mg), chance: 1.0 },
  ]

  [group] = analyze(typical_cast([truth], net, 2_000, step), pond(net, u32(step))).groups
    else panic("an even pond has one group")
  expect group.mean_mg.is_near(1_000.0 * truth.mean, 50.0)
  expect group.spread_mg.is_near(1_000.0 * truth.spread, 25.0)
}

test "a group that spans only a few readings is the true one, whichever way the net slopes" (
  picks: [u8; 3],
  is_rising: Bool,
) {
  mean_mg = 5_000 + 30 * u32(picks[0])
  truth = Cohort { share: 1.0, mean: F64(mean_mg) / 1_000.0, spread: 0.5 + F64(picks[1]) / 510.0 }
  reach = 1_000 + 10 * u32(picks[2])
  net = [
    NetPoint { weight_mg: mean_mg - reach, chance: F64(Int(not is_rising)) },
    NetPoint { weight_mg: mean_mg + reach, chance: F64(Int(is_rising)) },
  ]

  [group] = analyze(typical_cast([truth], net, 2_000, 1_000), pond(net, 1_000)).groups
    else panic("an even pond has one group")
  expect group.mean_mg.is_near(1_000.0 * truth.mean, 50.0)
  expect group.spread_mg.is_near(1_000.0 * truth.spread, 25.0)
}

fn expect_grades_follow(seed: u64, limits: [u8]) {
  (weights, usual) = simulated(seed)
  rising = rising_limits(limits)
  analysis = answer_unless_excused(weights, Pond { ..usual, grade_limits_mg: rising }) else return

  edges = [0.0] + rising.map(limit => F64(limit)) + [model.top_mg]
  for at, grade in analysis.grades {
    share = model.over_pond(analysis.groups, edges[at], edges[at + 1], _ => 1.0)
    expect F64(grade.count).is_near(share * F64(usual.population), 1.0)

    weight = model.over_pond(analysis.groups, edges[at], edges[at + 1], mg => mg / 1e6)
    expected = if grade.count == 0 { 0.0 } else { F64(grade.count) * weight / share }
    expect grade.kilograms.is_near(expected, 1e-4 * expected)
  }
}

test "each grade's count and weight follow from the groups that are returned" (
  seed: u64,
  limits: [u8; 3],
) {
  set_time_limit(120s)
  expect_grades_follow(seed, limits)
}

test "a simulated sample that's rightly refused has no grades to check" {
  expect_grades_follow(seed_of_tied_runts, [50, 100, 150])
}

test "too many set aside comes after faults in the net and the limits, and before the sample's" {
  record = Pond { ..believing(60), net: ramp(6, 0.0, 7) }
  (others, reason) = each<(List<Int>, Problem)>(
    ([], :too_few_shrimp),
    ([14, 15], :too_few_shrimp),
    ([3, 14, 15], :uncatchable(3_000)),
    ([15, 15, 15], :one_reading),
  )

  expect analyze(in_grams(others) + tally([(4, 150)]), record) fails reason

  weights = in_grams(others) + tally([(5, 150)])
  expect analyze(weights, record) fails :too_many_strays(5)
  expect analyze(weights, Pond { ..record, net: [] }) fails :net_catches_nothing
  expect analyze(weights, Pond { ..record, grade_limits_mg: [9, 8] }) fails :limits_out_of_order(1)
}

// Returns whether each group is hard to catch, and whether it's too narrow.
fn warnings(analysis: Analysis) -> List<(Bool, Bool)> {
  analysis.groups.map(group => (group.is_hard_to_catch, group.is_too_narrow))
}

test "an even pond gets no warning" {
  analysis = analyze(even_sample, gram_pond())
  expect summary(as_joint(analysis)) == ["15.00 ± 1.38 g, 100.0%"]
}

test "runts that the net mostly misses are hard to catch" {
  analysis = analyze(even_sample + few_runts, gram_pond(ramp(6, 0.0, 7)))
  expect summary(as_joint(analysis)) == ["6.00 ± 1.26 g, 22.7%, hard", "15.00 ± 1.38 g, 77.3%"]
}

test "a chance of a tenth gets no warning, and one under it does" {
  (chance, is_hard) = each((0.1, false), (0.09, true))
  expect warnings(analyze(even_sample + few_runts, gram_pond(ramp(9, chance, 10))))
    == [(is_hard, false), (false, false)]
}

test "runts that nearly all read the same are too narrow for the scale" {
  analysis = analyze(even_sample + tally([(28, 3), (2, 4)]), gram_pond())
  expect summary(as_joint(analysis)) == ["3.07 ± 0.50 g, 23.6%, narrow", "15.00 ± 1.38 g, 76.4%"]
}

// The net may rise, fall or dip anywhere across the groups, and the runts may span a step or
// several.
test "each group has just the warnings that its rules give" (picks: [u8; 2], seed: u64) {
  set_time_limit(120s)
  var rng = random.new(seed), net = List<NetPoint>()
  for at in 0..6 {
    chance = [0.0, 0.02, 0.3, 0.5, 0.8, 0.9][rng.below(6)]
    net.push(NetPoint { weight_mg: u32(4_000 * at + rng.below(4_000)), chance })
  }

  net[picks[0] % 6].chance = 0.7
  cohorts = [
    Cohort { share: 0.4, mean: 4.0, spread: 0.3 + F64(picks[1] % 16) / 10.0 },
    Cohort { share: 0.6, mean: 16.0, spread: 2.5 },
  ]

  expect_answer(typical_cast(cohorts, net, 60, 1_000), gram_pond(net))
}

test "a group can have both warnings" {
  analysis = analyze(even_sample + tally([(28, 3), (2, 4)]), gram_pond(ramp(9, 0.05, 10)))
  expect warnings(analysis) == [(true, true), (false, false)]
}

test "a group that's held at 3% of its mean gets no warning" {
  analysis = analyze(tally([(28, 30), (2, 31)]), gram_pond())
  expect analysis.groups[0].spread_mg == 0.03 * analysis.groups[0].mean_mg
  expect warnings(analysis) == [(false, false)]
}

fn model_score(groups: [Group], catches: [Catch], record: PondFacts) -> F64 {
  model.log_likelihood(model.joint_odds(groups, catches, F64(record.scale_step_mg)))
}

test "linked catches get an answer that keeps the rules and that the model agrees with" (
  seed: u64,
) {
  set_time_limit(120s)
  (catches, record) = simulated_catches(seed)
  if not model.are_all_linked(catches) {
    expect analyze_catches(catches, record) fails :unlinked
    return
  }

  analysis = joint_answer_unless_excused(catches, record) else return
  expect_joint_rules(catches, record, analysis)
  odds = model.joint_odds(analysis.groups, catches, F64(record.scale_step_mg))
  expect_odds(
    odds,
    analysis.evidence.log_likelihoods[analysis.groups.size - 1],
    analysis.shrimp.flatten(),
  )
}

test "catches that are shuffled and split get the same answer, to the last bit" (seed: u64) {
  set_time_limit(120s)
  (large, record) = simulated_catches(seed)
  catches = large.map(haul => Catch { ..haul, weights_mg: haul.weights_mg.first_items(6) })

  // Each piece has a catch's position, and the positions of some of its shrimp.
  var rng = random.new(seed), pieces = List<(Int, List<Int>)>()
  for from, haul in catches {
    var order = List.filled_by(haul.weights_mg.size, at => at)
    rng.shuffle(edit order)
    cut = rng.below(order.size + 1)
    pieces += [(from, copy order[..cut]), (from, copy order[cut..])]
  }

  rng.shuffle(edit pieces)
  shuffled = pieces.map(((from, order)) => {
    Catch { weights_mg: order.map(at => catches[from].weights_mg[at]), net: catches[from].net }
  })

  analysis = analyze_catches(catches, record) catch refusal {
    expect analyze_catches(shuffled, record) fails again and again == refusal
    return
  }

  shrimp = pieces.map(((from, order)) => order.map(at => analysis.shrimp[from][at]))
  expect analyze_catches(shuffled, record) == JointAnalysis { ..analysis, shrimp }
}

test "a smallest lot moves shrimp down as the model says, and changes nothing else" (
  seed: u64,
  limits: [u8; 6],
  picks: [u8; 2],
) {
  set_time_limit(120s)
  (large, usual) = simulated_catches(seed)
  catches = large.map(haul => Catch { ..haul, weights_mg: haul.weights_mg.first_items(6) })
  rising = rising_limits(limits)
  record = PondFacts { ..usual, grade_limits_mg: rising, population: picks[0] }
  smallest_lot = 1 + Int(picks[1]) / 4

  plain = analyze_catches(catches, record) catch refusal {
    expect analyze_catches(catches, PondFacts { ..record, smallest_lot }) fails again
      and again == refusal
    return
  }

  analysis = analyze_catches(catches, PondFacts { ..record, smallest_lot })
  expect analysis == JointAnalysis { ..plain, grades: analysis.grades }
  expect_joint_rules(catches, record, analysis)
  model.expect_lots(analysis.grades, plain.grades, smallest_lot)
}

test "a joint fit is at a peak of the model's likelihood" {
  nets = each<List<List<NetPoint>>>(
    [ramp(11, 0.0, 13), sieve(1, 10, 0.15)],
    [coarse_net, slow_net],
    [sieve(1, 10, 0.0), sieve(7, 15, 0.0), ramp(13, 0.0, 14)],
  )

  catches = nets.map(net => Catch { weights_mg: cast(split_pond, net, 100, 1, 500), net })
  record = pond(fair_net, 500).facts()
  groups = analyze_catches(catches, record).groups
  expect groups.size == 2

  peak = model_score(groups, catches, record)
  for factor in [0.997, 1.003] {
    for at in 0..2 {
      var nudged = List.filled(3, groups)
      nudged[0][at].mean_mg *= factor
      nudged[1][at].spread_mg *= factor
      nudged[2][at].share *= factor
      expect nudged.all(other => model_score(other, catches, record) < peak)
    }
  }
}

test "nets that each miss a group tell of the whole pond together" {
  catches = [(sieve(1, 16, 0.0), 500), (ramp(11, 0.0, 13), 5_000)].map(((net, size)) => {
    Catch { weights_mg: typical_cast(three_way_pond, net, size, 500), net }
  })

  groups = analyze_catches(catches, pond(fair_net, 500).facts()).groups
  expect groups.size == 3
  for at, truth in three_way_pond {
    expect groups[at].share.is_near(truth.share, 0.005)
    expect groups[at].mean_mg.is_near(1_000.0 * truth.mean, 25.0)
    expect groups[at].spread_mg.is_near(1_000.0 * truth.spread, 25.0)
  }
}

// The nets have holes, cliffs and vanishing chances, and the catches are tiny and scattered.
fn expect_odd_catches_are_answered(seed: u64) {
  chances = [0.0, 1.0, 1.0, 0.5, 0.3, 0.013, 1e-12, 1e-150, 1e-308, 5e-324]
  var rng = random.new(seed), catches = List<Catch>()
  for _ in 0..3 {
    var net = List<NetPoint>(), weights_mg = List<Milligrams>()
    for at in 0..3 {
      weight_mg = u32(15_000 * at + 200 * rng.below(75))
      net.push(NetPoint { weight_mg, chance: chances[rng.below(10)] })
    }

    net[rng.below(3)].chance = 1.0
    size = 1 + rng.below(5)
    while weights_mg.size < size {
      weight = Milligrams([500, 3_000, 14_000, 27_000, 50_000][rng.below(5)] + 100 * rng.below(4))
      if plain_chance(net, F64(weight)) > 0.0 { weights_mg.push(weight) }
    }

    catches.push(Catch { weights_mg, net })
  }

  record = pond(fair_net).facts()
  analysis = analyze_catches(catches, record) catch refusal {
    expect match refusal {
      :unlinked => not model.are_all_linked(catches)
      :overall(:no_fit) => catches.any(haul => {
        haul.weights_mg.any(weight => plain_chance(haul.net, F64(weight)) < 1e-3)
      })
      :overall(problem) => is_jointly_excused(problem, catches, record)
      :in_catch(_, _) => false
    }

    return
  }

  expect_joint_rules(catches, record, analysis)
}

test "odd nets together get an answer that keeps the rules, or a reason" (seed: u64) {
  set_time_limit(120s)
  expect_odd_catches_are_answered(seed)
}
