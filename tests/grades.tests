// The grades divide the whole population by the groups that are returned (rule 1).

import /shrimp_groups { analyze_catches }
import /src/facts { Pond, PondFacts }
import /src/model
import ./helpers/answers { counts_of, summary }
import ./helpers/excuses { answer_unless_excused }
import ./helpers/records { fair_catch, gram_facts, rising_limits, seed_of_tied_runts, simulated }

test "a population that's smaller than the sample, or even 0, only changes the grades" {
  [usual, seven, empty] = [100_000, 7, 0].map(population => {
    analyze_catches([fair_catch], PondFacts { ..gram_facts, population })
  }) else panic("there are three populations")

  expect summary(usual) == ["5.00 ± 0.64 g, 40.0%", "15.00 ± 1.32 g, 60.0%"]
  expect seven.groups == usual.groups and empty.groups == usual.groups
  expect counts_of(seven.grades) == [3, 4, 0]
  expect counts_of(empty.grades) == [0, 0, 0] and empty.grades.all(grade => grade.kilograms == 0.0)
}

fn expect_grades_follow(seed: u64, limits: [u8]) {
  (weights, usual) = simulated(seed)
  rising = rising_limits(limits)
  analysis = answer_unless_excused(weights, Pond { ..usual, grade_limits_mg: rising }) else return

  edges = [0.0] + rising.map(limit => F64(limit)) + [model.top_mg]
  for at, grade in analysis.grades {
    share = model.over_pond(analysis.groups, edges[at], edges[at + 1], _ => 1.0)
    expect F64(grade.count).is_near(share * F64(usual.population), 1.0)

    weight = model.over_pond(analysis.groups, edges[at], edges[at + 1], mg => mg / 1e6)
    expected = if grade.count == 0 { 0.0 } else { F64(grade.count) * weight / share }
    expect grade.kilograms.is_near(expected, 1e-4 * expected)
  }
}

test "each grade's count and weight follow from the groups that are returned" (
  seed: u64,
  limits: [u8; 3],
) {
  set_time_limit(120s)
  expect_grades_follow(seed, limits)
}

test "a simulated sample that's rightly refused has no grades to check" {
  expect_grades_follow(seed_of_tied_runts, [50, 100, 150])
}
