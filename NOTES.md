# Notes

## Open questions about the spec
- **May a third group be accepted when a second wasn't?** Decided: yes, if three groups beat two by
  more than one penalty and beat one by more than two. Otherwise three evenly spaced groups, which
  two curves fit little better than one, would be reported as one.
- **What is the penalty?** The spec doesn't say. Decided: the Bayesian information criterion's,
  which is 1.5 ln n of log-likelihood for each extra group in a sample of n shrimp.
- **When has a group collapsed?** Decided: when it's the likely group of fewer than three sampled
  shrimp. And no curve is narrower than one step of the scale, so that it can't sit on one reading.
  That takes an input which the spec doesn't list: the step of the scale.

## Rules that must always hold
1. The grade counts add up exactly to the population that I stated.
2. I'm only told of an extra group if it improves the fit by more than its penalty.
3. No group is just one shrimp, or just one reading of my scale.
4. The order in which I weighed the shrimp never changes the answer.
5. The answer describes my pond, and not my net: sizes that slip through still get counted.
6. A record that makes no sense is refused with a reason, and never answered with a guess.
