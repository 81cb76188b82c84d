// Finds the size groups in a sample of shrimp weights, and estimates the harvest in each grade.

import ./src/evidence { Evidence, group_penalty }
import ./src/harvest { Grade, Population }
import ./src/mixture { Group, Membership, Mixture }
import ./src/net { Net, NetPoint }
import ./src/problem { Problem }
import ./src/sample { Milligrams, Sample }
import ./src/search { best_fit }

// What the farm knows about a pond, apart from the sample.
pub data Pond {
  // How many shrimp are in the pond.
  population: Population,
  // The net's chance of catching each size, lightest first. It runs in a straight line from each
  // point to the next, and is level beyond the ends. So one point means a net with no bias.
  net: List<NetPoint>,
  // What the weights were rounded to, such as 100 for a scale that shows tenths of a gram.
  scale_step_mg: Milligrams,
  // The weights at which one sale grade ends and the next begins, lightest first.
  grade_limits_mg: List<Milligrams>,
}

pub data Analysis {
  // One, two or three size groups, lightest first.
  groups: List<Group>,
  // The likely group of each sampled shrimp, in the order that their weights were given.
  shrimp: List<Membership>,
  // The expected harvest in each grade, lightest first. There's one more grade than limits.
  grades: List<Grade>,
  // Why there are this many groups.
  evidence: Evidence,
}

// Fits one, two and three bell curves to the sampled weights, corrected for the net's bias, and
// describes the pond by as many as the evidence supports.
export fn analyze(weights_mg: [Milligrams], pond: Pond) -> Analysis fails Problem {
  harvest.check_limits(pond.grade_limits_mg)
  sample = Sample(weights_mg, Net(pond.net), pond.scale_step_mg)
  (fit, evidence) = supported_fit(sample)
  groups = fit.groups()
  Analysis {
    groups,
    shrimp: weights_mg.map(weight => fit.membership(weight, sample)),
    grades: harvest.grades(groups, pond.grade_limits_mg, pond.population),
    evidence,
  }
}

fn supported_fit(sample: Sample) -> (Mixture, Evidence) fails Problem {
  one = best_fit(sample, 1, none)
  two = best_fit(sample, 2, one)
  three = best_fit(sample, 3, two)
  evidence = Evidence {
    log_likelihoods: [one?.log_likelihood, two?.log_likelihood, three?.log_likelihood],
    penalty: group_penalty(sample.weights.size),
  }

  count = evidence.group_count() else fail :no_fit
  fit = [one, two, three][count - 1] else panic("the evidence only supports a fit that was found")
  (fit, evidence)
}
