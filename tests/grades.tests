// The grades divide the whole population by the groups that are returned (rule 1).

import /shrimp_groups { Pond }
import /src/model
import ./helpers/excuses { answer_unless_excused }
import ./helpers/records { rising_limits, seed_of_tied_runts, simulated }

fn expect_grades_follow(seed: u64, limits: [u8]) {
  (weights, usual) = simulated(seed)
  rising = rising_limits(limits)
  analysis = answer_unless_excused(weights, Pond { ..usual, grade_limits_mg: rising }) else return

  edges = [0.0] + rising.map(limit => F64(limit)) + [model.top_mg]
  for at, grade in analysis.grades {
    share = model.over_pond(analysis.groups, edges[at], edges[at + 1], _ => 1.0)
    expect F64(grade.count).is_near(share * F64(usual.population), 1.0)

    weight = model.over_pond(analysis.groups, edges[at], edges[at + 1], mg => mg / 1e6)
    expected = if grade.count == 0 { 0.0 } else { F64(grade.count) * weight / share }
    expect grade.kilograms.is_near(expected, 1e-4 * expected)
  }
}

test "each grade's count and weight follow from the groups that are returned" (
  seed: u64,
  limits: [u8; 3],
) {
  set_time_limit(120s)
  expect_grades_follow(seed, limits)
}

test "a simulated sample that's rightly refused has no grades to check" {
  expect_grades_follow(seed_of_tied_runts, [50, 100, 150])
}
