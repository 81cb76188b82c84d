// The smallest lot moves shrimp to lighter grades, and changes nothing else (rules 12 to 14).

import /shrimp_groups { Analysis, JointAnalysis, analyze, analyze_catches }
import /src/facts { Pond, PondFacts }
import /src/harvest { Grade, SmallestLot }
import /src/model
import /src/ponds { in_grams, split_sample }
import /src/pool { Catch }
import ./helpers/answers { counts_of }
import ./helpers/records {
  coarse_catch, fair_catch, gram_facts, gram_pond, rising_limits, simulated_catches,
}
import ./helpers/rules { expect_joint_rules }

// Returns the grades of the fair catch, of which nothing else may depend on the smallest lot.
fn sold(smallest_lot: SmallestLot?, limits: [Int] = [10, 14, 17, 18, 19]) -> List<Grade> {
  record = Pond { ..gram_pond(), grade_limits_mg: in_grams(limits) }
  analysis = analyze(split_sample, Pond { ..record, smallest_lot })
  expect analysis == Analysis { ..analyze(split_sample, record), grades: analysis.grades }
  expect analysis.grades.filter_map(grade => grade.below_mg) == in_grams(limits).map(mg => u32(mg))
  analysis.grades
}

fn expect_harvest(grades: [Grade], counts: [Int], weights_kg: [F64]) {
  expect counts_of(grades) == counts
  for at, grade in grades {
    expect grade.kilograms.is_near(weights_kg[at], if grade.count == 0 { 0.0 } else { 0.1 })
  }
}

test "a smallest lot that every grade meets changes nothing" {
  expect_harvest(
    sold(none),
    [40_005, 13_484, 42_596, 3_215, 625, 75],
    [200.0, 178.5, 652.6, 55.9, 11.5, 1.4],
  )

  expect sold(each<SmallestLot>(1, 75)) == sold(none)
}

test "shrimp that are handed down help to make up a lot" {
  expect_harvest(
    sold(each<SmallestLot>(76, 700)),
    [40_005, 13_484, 42_596, 3_215, 700, 0],
    [200.0, 178.5, 652.6, 55.9, 12.9, 0.0],
  )
}

test "a grade that's still short hands them on" {
  expect_harvest(
    sold(701),
    [40_005, 13_484, 42_596, 3_915, 0, 0],
    [200.0, 178.5, 652.6, 68.8, 0.0, 0.0],
  )
}

test "a short grade below a full one goes down too" {
  expect_harvest(sold(15_000), [53_489, 0, 46_511, 0, 0, 0], [378.5, 0.0, 721.5, 0.0, 0.0, 0.0])
  expect counts_of(sold(none, [7, 12, 16])) == [39_964, 736, 45_812, 13_488]
  expect_harvest(sold(1_000, [7, 12, 16]), [40_700, 0, 45_812, 13_488], [208.1, 0.0, 665.8, 226.1])
}

test "no shrimp is lost or moved up when the lightest grade is short" {
  expect_harvest(sold(50_000, [10]), [40_005, 59_995], [200.0, 900.0])
  expect_harvest(sold(100_001, [10]), [100_000, 0], [1_100.0, 0.0])
}

test "several catches take a smallest lot" {
  plain = analyze_catches([fair_catch, coarse_catch], gram_facts)
  analysis =
    analyze_catches([fair_catch, coarse_catch], PondFacts { ..gram_facts, smallest_lot: 500 })
  expect counts_of(plain.grades) == [40_007, 59_986, 7]
  expect counts_of(analysis.grades) == [40_007, 59_993, 0]
  expect analysis == JointAnalysis { ..plain, grades: analysis.grades }
}

test "a smallest lot moves shrimp down as the model says, and changes nothing else" (
  seed: u64,
  limits: [u8; 6],
  picks: [u8; 2],
) {
  set_time_limit(120s)
  (large, usual) = simulated_catches(seed)
  catches = large.map(haul => Catch { ..haul, weights_mg: haul.weights_mg.first_items(6) })
  rising = rising_limits(limits)
  record = PondFacts { ..usual, grade_limits_mg: rising, population: picks[0] }
  smallest_lot = 1 + Int(picks[1]) / 4

  plain = analyze_catches(catches, record) catch refusal {
    expect analyze_catches(catches, PondFacts { ..record, smallest_lot }) fails again
      and again == refusal
    return
  }

  analysis = analyze_catches(catches, PondFacts { ..record, smallest_lot })
  expect analysis == JointAnalysis { ..plain, grades: analysis.grades }
  expect_joint_rules(catches, record, analysis)
  model.expect_lots(analysis.grades, plain.grades, smallest_lot)
}
