// A record that makes no sense is refused with a reason (rule 6), and any other is answered.

import random
import /shrimp_groups { analyze, analyze_catches }
import /src/facts { Pond, PondFacts }
import /src/harvest { Population }
import /src/model
import /src/net { NetPoint }
import /src/ponds { coarse_net, fair_net, in_grams, plain_chance, ramp, split_sample, tally, tray }
import /src/pool { Catch }
import /src/problem { Problem }
import /src/sample { Milligrams }
import ./helpers/excuses { is_excused, is_jointly_excused }
import ./helpers/records { believing, caught, fair_catch, gram_facts, pond, wide_mesh }
import ./helpers/rules { expect_answer, expect_joint_rules, expect_rules }

test "a record that makes no sense is refused" {
  weights: List<Milligrams> = [5_000, 6_000, 7_000]
  expect analyze(weights[..2], pond(fair_net)) fails :too_few_shrimp
  expect analyze(weights, pond([])) fails :net_catches_nothing
  expect analyze(weights, Pond {
    ..pond(fair_net),
    grade_limits_mg: [9, 8],
  }) fails :limits_out_of_order(1)
}

test "a refusal names the catch whose net is faulty, or can't have caught a weight" {
  twice: List<Catch> = [fair_catch, caught(split_sample, wide_mesh)]
  expect analyze_catches(twice, gram_facts) fails :in_catch(1, :uncatchable(4_000))

  faulty = caught([], [NetPoint { weight_mg: 0, chance: 2.0 }])
  expect analyze_catches(twice + [faulty], gram_facts) fails :in_catch(2, :bad_chance(0))
  expect analyze_catches([], gram_facts) fails :overall(:too_few_shrimp)
}

// This tries every net of four points that are open or shut, against readings on and between them.
test "a weight is refused exactly when the net catches nothing that rounds to it" {
  (open, step) = (each(1..16), each<Milligrams>(1_000, 2_000, 3_000))
  net = List.filled_by(4, at => {
    NetPoint { weight_mg: u32(4_000 * (at + 1)), chance: F64((open >> at) & 1) }
  })

  for grams in 1..20 {
    weight = Milligrams(grams * 1_000)
    is_catchable =
      [-0.499, 0.499].any(steps => { plain_chance(net, F64(weight) + steps * F64(step)) > 0.0 })

    // A catchable sample gets as far as the fit, which finds it to be all one reading.
    _ = analyze([weight, weight, weight], pond(net, step)) catch problem {
      expect problem
        == if weight < step {
          Problem.step_too_large(step)
        } else if is_catchable {
          :one_reading
        } else {
          :uncatchable(weight)
        }

      continue
    }

    panic("one reading is never a group")
  }
}

test "a net that could hardly have caught the sample gives no fit" {
  net = [
    NetPoint { weight_mg: 900_000, chance: 1e-320 },
    NetPoint { weight_mg: 901_000, chance: 1.0 },
  ]

  expect analyze([5_000, 6_000, 7_000], pond(net)) fails :no_fit
}

test "the scale isn't blamed when it shows a spread, and it's the net that leaves no fit" {
  net = [NetPoint { weight_mg: 399, chance: 1e-12 }, NetPoint { weight_mg: 60_000, chance: 1.0 }]
  expect analyze([200, 200, 400], pond(net, 200)) fails :no_fit
}

// Each step mends the fault that was just named.
test "refusals come in their order" {
  var catches: List<Catch> = [
    caught(tally([(5, 150)]), fair_net),
    caught([], []),
    caught([5_000], tray(2.0)),
  ]
  record = believing(60).facts()
  unsorted = PondFacts { ..record, grade_limits_mg: [9, 8] }
  expect analyze_catches(catches, unsorted) fails :overall(:limits_out_of_order(1))
  expect analyze_catches(catches, record) fails :in_catch(1, :net_catches_nothing)

  catches[1].net = tray(0.0)
  catches[2].net = wide_mesh
  wrong_unit = PondFacts { ..record, scale_step_mg: 1_000_000 }
  either = each(record, wrong_unit)
  expect analyze_catches(catches, either) fails :overall(:too_many_strays(5))

  catches[0].weights_mg = []
  expect analyze_catches(catches, either) fails :overall(:too_few_shrimp)

  catches[1].weights_mg = in_grams([15, 15])
  expect analyze_catches(catches, wrong_unit) fails :overall(:step_too_large(1_000_000))
  expect analyze_catches(catches, record) fails :in_catch(2, :uncatchable(5_000))

  catches[1].net = tray(0.05)
  catches[2].weights_mg = [15_000]
  expect analyze_catches(catches, record) fails :unlinked

  catches[1].net = tray()
  expect analyze_catches(catches, record) fails :overall(:one_reading)
}

test "too many set aside comes after faults in the net and the limits, and before the sample's" {
  record = Pond { ..believing(60), net: ramp(6, 0.0, 7) }
  (others, reason) = each<(List<Int>, Problem)>(
    ([], :too_few_shrimp),
    ([14, 15], :too_few_shrimp),
    ([3, 14, 15], :uncatchable(3_000)),
    ([15, 15, 15], :one_reading),
  )

  expect analyze(in_grams(others) + tally([(4, 150)]), record) fails reason

  weights = in_grams(others) + tally([(5, 150)])
  expect analyze(weights, record) fails :too_many_strays(5)
  expect analyze(weights, Pond { ..record, net: [] }) fails :net_catches_nothing
  expect analyze(weights, Pond { ..record, grade_limits_mg: [9, 8] }) fails :limits_out_of_order(1)
}

test "three or more weights get an answer that keeps the rules, unless they tie or scatter" (
  first: [Milligrams; 3],
  rest: List<Milligrams>,
  population: Population,
  step: Milligrams,
  limits: List<Milligrams>,
  is_fair: Bool,
) {
  weights = first[..] + rest
  record = Pond {
    population,
    net: if is_fair { fair_net } else { coarse_net },
    scale_step_mg: step,
    grade_limits_mg: Set.of(limits).keys().sorted(),
  }

  expect_answer(weights, record)

  // A step that's refused says little about the rest, so the largest that's allowed is tried too.
  largest = weights.sorted()[weights.size / 2]
  if step > largest {
    expect_answer(weights, Pond { ..record, scale_step_mg: largest })
  }
}

// Nets with holes, cliffs and vanishing chances, on weights in a range where they overlap.
test "an odd net gets an answer that keeps the rules, or a reason" (
  first: [u8; 3],
  rest: List<u8>,
  points: List<(u8, u8)>,
  step: u8,
) {
  set_time_limit(120s)
  chances = [0.0, 1.0, 0.5, 0.01, 1e-12, 1e-150, 1e-308, 5e-324]
  var net = points.map(((weight, pick)) => NetPoint {
    weight_mg: u32(weight) * 200,
    chance: chances[pick % 8],
  })

  net.push(NetPoint { weight_mg: 60_000, chance: 1.0 })
  net.sort_by(point => point.weight_mg)
  net.dedup_by(point => point.weight_mg)

  weights = (first[..] + rest).map(weight => Milligrams(u32(weight) * 200 + 1))
  record = pond(net, u32(step) + 1)
  analysis = analyze(weights, record) catch problem {
    if problem is :step_too_large(_) | :one_reading | :flat_group(_) {
      expect is_excused(problem, weights, record)
      return
    }

    if problem is :too_many_strays(_) {
      expect is_excused(problem, weights, record)
    } else {
      expect problem is :uncatchable(_) | :no_fit
    }

    // The only other reason to refuse is a shrimp that the net could hardly have caught.
    expect weights.any(weight => plain_chance(net, F64(weight)) < 1e-3)
    return
  }

  expect_rules(weights, record, analysis)
}

// The nets have holes, cliffs and vanishing chances, and the catches are tiny and scattered.
fn expect_odd_catches_are_answered(seed: u64) {
  chances = [0.0, 1.0, 1.0, 0.5, 0.3, 0.013, 1e-12, 1e-150, 1e-308, 5e-324]
  var rng = random.new(seed), catches = List<Catch>()
  for _ in 0..3 {
    var net = List<NetPoint>(), weights_mg = List<Milligrams>()
    for at in 0..3 {
      weight_mg = u32(15_000 * at + 200 * rng.below(75))
      net.push(NetPoint { weight_mg, chance: chances[rng.below(10)] })
    }

    net[rng.below(3)].chance = 1.0
    size = 1 + rng.below(5)
    while weights_mg.size < size {
      weight = Milligrams([500, 3_000, 14_000, 27_000, 50_000][rng.below(5)] + 100 * rng.below(4))
      if plain_chance(net, F64(weight)) > 0.0 { weights_mg.push(weight) }
    }

    catches.push(Catch { weights_mg, net })
  }

  record = pond(fair_net).facts()
  analysis = analyze_catches(catches, record) catch refusal {
    expect match refusal {
      :unlinked => not model.are_all_linked(catches)
      :overall(:no_fit) => catches.any(haul => {
        haul.weights_mg.any(weight => plain_chance(haul.net, F64(weight)) < 1e-3)
      })
      :overall(problem) => is_jointly_excused(problem, catches, record)
      :in_catch(_, _) => false
    }

    return
  }

  expect_joint_rules(catches, record, analysis)
}

test "odd nets together get an answer that keeps the rules, or a reason" (seed: u64) {
  set_time_limit(120s)
  expect_odd_catches_are_answered(seed)
}
