// Worked cases, through the calls that a farm's program has.

import ./shrimp_groups { Analysis, JointAnalysis, Pond, PondFacts, analyze, analyze_catches }
import ./src/harvest { Grade, SmallestLot }
import ./src/net { NetPoint }
import ./src/ponds {
  even_sample, fair_net, forty_runts, in_grams, sixty_growers, split_sample, tally, tray,
}
import ./src/pool { Catch }
import ./src/sample { Milligrams }
import ./tests/helpers/answers { counts_of }
import ./tests/helpers/records {
  believing, caught, coarse_catch, fair_catch, gram_facts, gram_pond, wide_mesh,
}

test "swapping catches, splitting one or adding an empty one changes nothing" {
  analysis = analyze_catches([coarse_catch, fair_catch], gram_facts)
  [coarse, fair] = analysis.shrimp else panic("there are two catches")
  expect analyze_catches([fair_catch, coarse_catch], gram_facts)
    == JointAnalysis { ..analysis, shrimp: [fair, coarse] }
  expect analyze_catches(
    [coarse_catch, caught(forty_runts, fair_net), caught(sixty_growers, fair_net)],
    gram_facts,
  ) == JointAnalysis { ..analysis, shrimp: [coarse, fair[..40], fair[40..]] }
  expect analyze_catches([coarse_catch, fair_catch, caught([], tray())], gram_facts)
    == JointAnalysis { ..analysis, shrimp: [coarse, fair, []] }
}

test "a refusal names the catch whose net is faulty, or can't have caught a weight" {
  twice: List<Catch> = [fair_catch, caught(split_sample, wide_mesh)]
  expect analyze_catches(twice, gram_facts) fails :in_catch(1, :uncatchable(4_000))

  faulty = caught([], [NetPoint { weight_mg: 0, chance: 2.0 }])
  expect analyze_catches(twice + [faulty], gram_facts) fails :in_catch(2, :bad_chance(0))
  expect analyze_catches([], gram_facts) fails :overall(:too_few_shrimp)
}

// Each step mends the fault that was just named.
test "refusals come in their order" {
  var catches: List<Catch> = [
    caught(tally([(5, 150)]), fair_net),
    caught([], []),
    caught([5_000], tray(2.0)),
  ]
  record = believing(60).facts()
  unsorted = PondFacts { ..record, grade_limits_mg: [9, 8] }
  expect analyze_catches(catches, unsorted) fails :overall(:limits_out_of_order(1))
  expect analyze_catches(catches, record) fails :in_catch(1, :net_catches_nothing)

  catches[1].net = tray(0.0)
  catches[2].net = wide_mesh
  wrong_unit = PondFacts { ..record, scale_step_mg: 1_000_000 }
  either = each(record, wrong_unit)
  expect analyze_catches(catches, either) fails :overall(:too_many_strays(5))

  catches[0].weights_mg = []
  expect analyze_catches(catches, either) fails :overall(:too_few_shrimp)

  catches[1].weights_mg = in_grams([15, 15])
  expect analyze_catches(catches, wrong_unit) fails :overall(:step_too_large(1_000_000))
  expect analyze_catches(catches, record) fails :in_catch(2, :uncatchable(5_000))

  catches[1].net = tray(0.05)
  catches[2].weights_mg = [15_000]
  expect analyze_catches(catches, record) fails :unlinked

  catches[1].net = tray()
  expect analyze_catches(catches, record) fails :overall(:one_reading)
}

// Returns the grades of the fair catch, of which nothing else may depend on the smallest lot.
fn sold(smallest_lot: SmallestLot?, limits: [Int] = [10, 14, 17, 18, 19]) -> List<Grade> {
  record = Pond { ..gram_pond(), grade_limits_mg: in_grams(limits) }
  analysis = analyze(split_sample, Pond { ..record, smallest_lot })
  expect analysis == Analysis { ..analyze(split_sample, record), grades: analysis.grades }
  expect analysis.grades.filter_map(grade => grade.below_mg) == in_grams(limits).map(mg => u32(mg))
  analysis.grades
}

fn expect_harvest(grades: [Grade], counts: [Int], weights_kg: [F64]) {
  expect counts_of(grades) == counts
  for at, grade in grades {
    expect grade.kilograms.is_near(weights_kg[at], if grade.count == 0 { 0.0 } else { 0.1 })
  }
}

test "a smallest lot that every grade meets changes nothing" {
  expect_harvest(
    sold(none),
    [40_005, 13_484, 42_596, 3_215, 625, 75],
    [200.0, 178.5, 652.6, 55.9, 11.5, 1.4],
  )

  expect sold(each<SmallestLot>(1, 75)) == sold(none)
}

test "shrimp that are handed down help to make up a lot" {
  expect_harvest(
    sold(each<SmallestLot>(76, 700)),
    [40_005, 13_484, 42_596, 3_215, 700, 0],
    [200.0, 178.5, 652.6, 55.9, 12.9, 0.0],
  )
}

test "a grade that's still short hands them on" {
  expect_harvest(
    sold(701),
    [40_005, 13_484, 42_596, 3_915, 0, 0],
    [200.0, 178.5, 652.6, 68.8, 0.0, 0.0],
  )
}

test "a short grade below a full one goes down too" {
  expect_harvest(sold(15_000), [53_489, 0, 46_511, 0, 0, 0], [378.5, 0.0, 721.5, 0.0, 0.0, 0.0])
  expect counts_of(sold(none, [7, 12, 16])) == [39_964, 736, 45_812, 13_488]
  expect_harvest(sold(1_000, [7, 12, 16]), [40_700, 0, 45_812, 13_488], [208.1, 0.0, 665.8, 226.1])
}

test "no shrimp is lost or moved up when the lightest grade is short" {
  expect_harvest(sold(50_000, [10]), [40_005, 59_995], [200.0, 900.0])
  expect_harvest(sold(100_001, [10]), [100_000, 0], [1_100.0, 0.0])
}

test "several catches take a smallest lot" {
  plain = analyze_catches([fair_catch, coarse_catch], gram_facts)
  analysis =
    analyze_catches([fair_catch, coarse_catch], PondFacts { ..gram_facts, smallest_lot: 500 })
  expect counts_of(plain.grades) == [40_007, 59_986, 7]
  expect counts_of(analysis.grades) == [40_007, 59_993, 0]
  expect analysis == JointAnalysis { ..plain, grades: analysis.grades }
}

test "a step in the wrong unit is refused, by either call" {
  weights = even_sample + in_grams([150])[..each(0, 1)]
  step = each<Milligrams>(100_000, 16_000)
  record = Pond { population: 100_000, net: fair_net, scale_step_mg: step, grade_limits_mg: [] }
  expect analyze(weights, record) fails :step_too_large(step)

  facts = PondFacts { ..gram_facts, scale_step_mg: step }
  expect analyze_catches([caught(weights, fair_net)], facts) fails :overall(:step_too_large(step))
}

test "a step that just a third of the weights are under is answered" {
  facts = PondFacts { ..gram_facts, scale_step_mg: 15_000 }
  expect analyze_catches([caught(even_sample, fair_net)], facts).groups.size == 1
}
