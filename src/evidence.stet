// Decides how many groups a sample supports, by the Bayesian information criterion.

pub data Evidence {
  // The log-likelihood of the best fit that was found with one, two and three groups, in that
  // order. It's missing where every fit collapsed. The search gives up on a fit that stalls short
  // of its penalty, so one that wasn't chosen can be a little low.
  log_likelihoods: [F64?; 3],
  // How much log-likelihood each extra group has to add.
  penalty: F64,
}

// An extra group has three more numbers to fit: its mean, its spread and its share.
pub fn group_penalty(sample_size: Size) -> F64 { 3.0 / 2.0 * F64(sample_size).ln() }

// A fit with this many groups was found, and it beats each simpler fit by more than the penalties
// of its extra groups.
pub spec fn Evidence.supports(self, count: Int) -> Bool {
  1 <= count <= 3 and @log_likelihoods[count - 1] is some(fit) and every fewer in 1..count {
    if @log_likelihoods[fewer - 1] is some(simpler) {
      fit - simpler > F64(count - fewer) * @penalty
    }
  }
}

// Returns the most groups that the evidence supports, or none if there's no fit with one group to
// compare the others with.
pub fn Evidence.group_count(self) -> Size? {
  claim (result is none) == (@log_likelihoods[0] is none)
  claim if result is some(count) {
    @supports(count) and every more in count + 1..4 { not @supports(more) }
  }

  [one, two, three] = @log_likelihoods
  if one is none { return none }
  if is_better(three, two, @penalty) and is_better(three, one, 2.0 * @penalty) { return 3 }
  if is_better(two, one, @penalty) { 2 } else { 1 }
}

// Returns true if some other fit rules out the one with `count` groups. Once each has paid for its
// groups, a simpler fit only has to tie. Any other has to win by more than a penalty.
pub fn Evidence.is_outdone(self, count: Size, other_count: Size, other: F64) -> Bool {
  require 1 <= count <= 3

  chosen = @log_likelihoods[count - 1]
  if other_count < count {
    return not is_better(chosen, other, F64(count - other_count) * @penalty)
  }

  is_better(other, chosen, F64(other_count - count + 1) * @penalty)
}

fn is_better(fit: F64?, simpler: F64?, margin: F64) -> Bool {
  ours = fit else return false
  theirs = simpler else return true
  ours - theirs > margin
}
