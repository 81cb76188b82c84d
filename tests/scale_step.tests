// A sample that's mostly under the scale's step is refused (rule 16).

import /shrimp_groups { analyze, analyze_catches }
import /src/facts { Pond, PondFacts }
import /src/ponds { coarse_net, even_sample, fair_net, in_grams, tally }
import /src/pool { Catch }
import /src/sample { Milligrams }
import ./helpers/records { believing, caught, gram_facts }

test "a step in the wrong unit is refused, by either call" {
  weights = even_sample + in_grams([150])[..each(0, 1)]
  step = each<Milligrams>(100_000, 16_000)
  record = Pond { population: 100_000, net: fair_net, scale_step_mg: step, grade_limits_mg: [] }
  expect analyze(weights, record) fails :step_too_large(step)

  facts = PondFacts { ..gram_facts, scale_step_mg: step }
  expect analyze_catches([caught(weights, fair_net)], facts) fails :overall(:step_too_large(step))
}

test "a step that just a third of the weights are under is answered" {
  facts = PondFacts { ..gram_facts, scale_step_mg: 15_000 }
  expect analyze_catches([caught(even_sample, fair_net)], facts).groups.size == 1
}

// The weights are just under the step, at it, above it or set aside, and two nets caught them.
test "a step is refused exactly when over half of the believed weights are under it" {
  (under, at_step, above, set_aside) = (each(0..5), each(0..3), each(0..3), each(0, 2))
  catches = [
    Catch { weights_mg: List.filled(under, Milligrams(7_999)), net: fair_net },
    Catch { weights_mg: tally([(at_step, 8), (above, 16), (set_aside, 150)]), net: coarse_net },
  ]

  is_due = under > at_step + above and under + at_step + above >= 3
  record = PondFacts { ..believing(60).facts(), scale_step_mg: 8_000 }
  _ = analyze_catches(catches, record) catch refusal {
    expect (refusal == :overall(:step_too_large(8_000))) == is_due
    return
  }

  expect not is_due
}
