// The two calls agree (rule 11). The other rules of NOTES.md have their tests in tests/.

import ./src/ponds { even_sample, few_runts, ramp }
import ./tests/helpers/answers { as_joint }
import ./tests/helpers/records { caught, gram_pond }

test "one catch gets the same answer from either call" {
  (weights, net) = (even_sample + few_runts, ramp(6, 0.0, 7))
  facts = PondFacts { population: 100_000, scale_step_mg: 1_000, grade_limits_mg: [10_000, 20_000] }
  expect analyze_catches([caught(weights, net)], facts)
    == as_joint(analyze(weights, gram_pond(net)))
}
