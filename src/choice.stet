// Chooses among the fits that the search found, or says why none of them will do.

import ./evidence { Evidence, group_penalty }
import ./mixture { Mixture }
import ./problem { Problem }
import ./sample { Sample }
import ./search { Fits, FlatFit, all_fits }

// Returns the fit with as many groups as the sample supports, and the evidence for that number.
pub fn supported_fit(sample: Sample) -> (Mixture, Evidence) fails Problem {
  claim if fails problem {
    problem is :no_fit
      or (problem is :one_reading and sample.is_mostly_one_reading())
      or (problem is :flat_group(named) and any common in sample.weights {
        common == named and sample.weights.count_of(common) >= 3
      })
  }

  claim if succeeds { result.0.suits(sample) }
  claim if succeeds {
    result.1.supports(result.0.curves.size) and not result.0.has_collapsed(sample)
  }

  claim if succeeds {
    every more in result.0.curves.size + 1..4 { not result.1.supports(more) }
  }

  claim if succeeds {
    identical(result.1.penalty, 1.5 * F64(sample.weights.size).ln())
  }

  claim if succeeds {
    beats_flat_fits(result.1, result.0.curves.size, all_fits(sample))
  }

  claim if succeeds { is_scored_on(result.1, sample) }
  claim if succeeds {
    identical(
      result.1.log_likelihoods.get(result.0.curves.size - 1),
      some(some(result.0.log_likelihood)),
    )
  }

  found = all_fits(sample)
  evidence = Evidence {
    log_likelihoods: [
      found[0].best?.log_likelihood,
      found[1].best?.log_likelihood,
      found[2].best?.log_likelihood,
    ],
    penalty: group_penalty(sample.weights.size),
  }

  count = evidence.group_count() else fail why_no_fit(found[0].flat, sample)
  check_flat_fits(found, evidence, count)
  fit = found[count - 1].best else panic("the evidence only supports a fit that was found")
  (fit, evidence)
}

// Returns why a sample has no fit with one group. `flat` is the best with one that was thrown out
// because its shrimp all read the same.
fn why_no_fit(flat: FlatFit?, sample: Sample) -> Problem {
  if sample.is_mostly_one_reading() { return :one_reading }
  if flat is some(tied) and sample.stands_alone(tied.reading) { return :flat_group(tied.reading) }
  :no_fit
}

// Refuses the fit with `count` groups if a flat one outdoes it. A group can't be one reading, but
// the next best fit may lose those shrimp or smear them.
fn check_flat_fits(found: [Fits; 3], evidence: Evidence, count: Size) fails Problem {
  claim if succeeds and evidence.supports(count) { beats_flat_fits(evidence, count, found) }

  for at, fits in found {
    if fits.flat is some(flat) and evidence.is_outdone(count, at + 1, flat.fit.log_likelihood) {
      fail :flat_group(flat.reading)
    }
  }
}

// One group always has a log-likelihood, and each is that of a fit with so many curves.
pub spec fn is_scored_on(evidence: Evidence, sample: Sample) -> Bool {
  evidence.log_likelihoods[0] is not none and every at in 0..3 {
    if evidence.log_likelihoods[at] is some(score) {
      any fit: Mixture {
        fit.curves.size == at + 1 and fit.suits(sample) and identical(fit.log_likelihood, score)
      }
    }
  }
}

// The fit with this many groups beats each simpler flat one, by a penalty for each extra group.
pub spec fn beats_flat_fits(evidence: Evidence, count: Int, found: [Fits; 3]) -> Bool {
  1 <= count <= 3
    and evidence.log_likelihoods[count - 1] is some(chosen)
    and every fewer in 1..count {
      if found[fewer - 1].flat is some(flat) {
        chosen - flat.fit.log_likelihood > F64(count - fewer) * evidence.penalty
      }
    }
}
