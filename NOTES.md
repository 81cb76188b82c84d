# Notes

## Open questions about the spec
- **May a third group be accepted when a second wasn't?** Decided: yes, if three groups beat two by
  more than one penalty and beat one by more than two. Otherwise three evenly spaced groups, which
  two curves fit little better than one, would be reported as one.
- **What is the penalty?** The spec doesn't say. Decided: the Bayesian information criterion's,
  which is 1.5 ln n of log-likelihood for each extra group in a sample of n shrimp.
- **When has a group collapsed?** Decided: when it's the likely group of fewer than three sampled
  shrimp, or of shrimp that all read the same. Strays don't count. And no curve is narrower than
  half a step of the scale, which is an input that the spec doesn't list. A group that's really
  narrower is widened, and overcounted where the net is steep. The alternative is to refuse it.
- **Does rule 3 hold even when the shrimp really do all read the same?** Decided: yes. Such a sample
  is refused as `OneReading`, since its spread would be a guess. So is one whose runts are plainly a
  group but all read the same, as `FlatGroup`. The spec only forbids a group of one shrimp, so the
  alternative is to report them as a group, with a spread of half a step.
- **Is a lone, very light weight a typing slip or a runt?** Nothing in a sample can tell. Decided:
  one or two that are far below the groups are strays, and three or more are real. So a few tiny
  runts can go uncounted, but they're marked for the farmer to check.
- **Are very heavy weights mistakes or fast growers?** Decided the same way. So two real fast growers
  in a small sample can be marked and go uncounted, and three lost decimal points pass for real
  shrimp. The alternative is for the farm to pass in the heaviest weight that it believes.
- **Should a group that the net mostly misses be refused?** Decided: no. Its mean is held at the
  lightest sampled weight, so it's undercounted, with no warning. The alternatives are to refuse the
  sample, or to flag the group.

## Rules that must always hold
1. The grade counts add up exactly to the population that I stated.
2. I'm only told of an extra group if it improves the fit by more than its penalty.
3. No group is just one shrimp, or just one reading of my scale.
4. The order in which I weighed the shrimp never changes the answer.
5. The answer describes my pond, and not my net: sizes that slip through still get counted.
6. A record that makes no sense is refused with a reason, and never answered with a guess.

## Other rules that a user would notice
- No curve is narrower than 3% of its mean. None is wider than the sample's range, unless that's
  less than the narrowest allowed.
- A curve's mean stays between the lightest and the heaviest sampled shrimp.
- Curves are cut off at a weight of 0, so a very wide group's average is above its `mean_mg`.
- A giant is a weight that's over three times the third heaviest, and isn't one of the three
  lightest. A third of a stray is expected above that limit for each giant, thinning out with the
  square of the weight. Giants don't count in the sample's range, its heaviest or its percentiles.
- One shrimp in 10,000 is expected to be a stray of any weight up to the heaviest.
- A weight is suspected of being typed at a tenth of its size if it's under an eighth of the
  sample's 90th percentile plus a step of the scale, at most two are, and at least three aren't. A
  third of a stray is expected in that range for each suspect.
- A shrimp is marked as a stray when that explains it better than all the groups do. Strays add
  nothing to the harvest in their grade. There's no limit on their number: a fourth group can be
  strays, and so can many shrimp that the net's chances make all but impossible.
- A reading stands for every weight that rounds to it, each at the net's own chance. So a spread is
  the pond's, without what the rounding adds. A sample with a reading that the net can't give is
  refused, and the error names the lightest such weight.
- Two shrimp read the same only if their weights are equal. Weights aren't rounded to the step.
- A sample with no fit for one group is refused as `OneReading` if over half of it reads the same
  and no other weight is within a step of that. It's `FlatGroup` if there are fewer such shrimp, but
  the rest are strays, and otherwise `NoFit`.
- A sample is refused as `FlatGroup` if a fit was thrown out only because a group's shrimp all read
  the same, and it beats the fit that would be returned by more than a penalty, once each has paid
  for its groups. If it's closer than that, those shrimp join another group or are strays.
- Only the ratios between the net's chances matter.
- Grade counts are rounded by the largest remainder, and a tie goes to the lighter grade.
- Any population from 0 up is accepted, even one that's smaller than the sample.
