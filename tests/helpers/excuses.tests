// A generated sample may tie or scatter so much that it's refused. These check that such a
// refusal's reason is true. They take all of the weights as believed.

import /shrimp_groups { Analysis, JointAnalysis, analyze, analyze_catches }
import /src/choice { supported_fit }
import /src/facts { Pond, PondFacts }
import /src/intake { sample_of }
import /src/mixture { Mixture }
import /src/model
import /src/pool { Catch }
import /src/problem { Problem }
import /src/sample { Milligrams, Sample }
import /src/search { all_fits }
import ./records { caught }

// Returns the answer, or none for a refusal that has an excuse. Any other fails the test.
pub fn answer_unless_excused(weights: [Milligrams], record: Pond) -> Analysis? {
  analyze(weights, record) catch problem {
    expect is_excused(problem, weights, record)
    return none
  }
}

pub fn joint_answer_unless_excused(catches: [Catch], record: PondFacts) -> JointAnalysis? {
  analyze_catches(catches, record) catch refusal {
    expect refusal is :overall(problem) and is_jointly_excused(problem, catches, record)
    return none
  }
}

pub fn is_excused(problem: Problem, weights: [Milligrams], record: Pond) -> Bool {
  is_jointly_excused(problem, [caught(weights, record.net)], record.facts())
}

pub fn is_jointly_excused(problem: Problem, catches: [Catch], record: PondFacts) -> Bool {
  weights = catches.flat_map(haul => haul.weights_mg)
  match problem {
    :step_too_large(step) =>
      step == record.scale_step_mg and weights.sorted()[weights.size / 2] < step
    :one_reading => has_lone_majority(weights, record.scale_step_mg)
    :flat_group(reading) => has_lone_tie(weights, reading, record.scale_step_mg)
      or meets_flat_rule(sample_of(catches, record), reading)
    :too_many_strays(count) =>
      count > max(4, weights.size / 10) and count == strays_in_fit(sample_of(catches, record))
    else => false
  }
}

// This is the only excuse for `one_reading`: over half of the shrimp read the same, and none but a
// far one reads within a step of them.
fn has_lone_majority(weights: [Milligrams], step: Milligrams) -> Bool {
  weights.any(common => {
    2 * weights.count(weight => weight == common) > weights.size
      and not model.near(weights).any(weight => 0 < (Int(weight) - Int(common)).abs() <= step)
  })
}

// This is one excuse for `flat_group`: enough shrimp for a group read that, and none but a far one
// reads within a step of them.
fn has_lone_tie(weights: [Milligrams], reading: u32, step: Milligrams) -> Bool {
  weights.count(weight => weight == reading) >= 3
    and not model.near(weights).any(weight => 0 < (Int(weight) - Int(reading)).abs() <= step)
}

// The only other is the rule itself. A fit's only fault is a group that all reads this. Once each
// has paid for its groups, it beats the fit that would be returned by more than a penalty, or it
// has fewer groups and does no worse.
fn meets_flat_rule(sample: Sample, reading: u32) -> Bool {
  fits = all_fits(sample)
  penalty = 1.5 * F64(sample.weights.size).ln()
  sound = fits.filter_map(found => found.best)
  returned = sound.max_by(fit => after_paying(fit, penalty)) else return false
  fits.any(found => {
    flat = found.flat else return false
    lead = after_paying(flat.fit, penalty) - after_paying(returned, penalty)
    is_only_flat(flat.fit, sample, reading)
      and (lead > penalty or (lead >= 0.0 and flat.fit.curves.size < returned.curves.size))
  })
}

fn after_paying(fit: Mixture, penalty: F64) -> F64 {
  fit.log_likelihood - F64(fit.curves.size) * penalty
}

// Every group has enough shrimp, and one has no reading but this.
fn is_only_flat(fit: Mixture, sample: Sample, reading: u32) -> Bool {
  var members = List.filled(fit.curves.size, List<Milligrams>())
  for shrimp in sample.shrimp {
    said = fit.membership(shrimp, sample)
    if not said.is_stray { members[said.group].push(shrimp.weight) }
  }

  members.all(group => group.size >= 3)
    and members.any(group => group.all(weight => weight == reading))
}

// Returns how many shrimp the chosen fit marks, whether or not that's too many for an answer.
fn strays_in_fit(sample: Sample) -> Int {
  (fit, _) = supported_fit(sample)
  sample.shrimp.count(shrimp => fit.membership(shrimp, sample).is_stray)
}
