# Notes

## Open questions
None.

## Rules that must always hold
1. The grade counts add up exactly to the population that I stated.
2. I'm only told of an extra group if it improves the fit by more than its penalty. That holds even
   against a simpler fit that can't be returned, because a group's shrimp all read the same.
3. No group is just one shrimp, or just one reading of my scale.
4. Reordering my catches or their shrimp, or splitting a catch into several with the same net,
   changes nothing in the groups, grades, evidence or what's said of any shrimp.
5. The answer describes my pond, and not my net: sizes that slip through still get counted.
6. A record that makes no sense is refused with a reason, and never answered with a guess.
7. I never get an answer in which more than four shrimp, and more than a tenth of my sample, are
   strays.
8. Unless there are too many of them, weights above my limit change nothing: the groups, grades and
   evidence, and what's said of the other shrimp, are exactly what I'd get without them.
9. A group has a warning exactly when its rule says so, and a warning changes no number. It's hard
   to catch if there's a weight, from 0 up and within two spreads of its mean, at which each net
   that caught one of its shrimp, strays apart, has under a tenth of its own best chance. It's too
   narrow for the scale if its spread is half a step.
10. I never get an answer from catches that aren't all linked, directly or through others. Two are
    linked if their nets have the same points, or if either has a believed weight at which both nets
    have at least a tenth of their own best chance.
11. One catch gets the same answer from either call, and every rule above holds for several.
12. With no smallest lot, or one of 1, no shrimp changes its grade, and no kilograms do.
13. The smallest lot changes nothing in the groups, the warnings, the evidence or what's said of any
    shrimp.
14. No shrimp is moved to a heavier grade.
15. A far weight is always marked as a stray. With seven or more believed weights, one is far if
    it's over twice the third heaviest of them, or under a third of the third lightest. Equal
    weights each count.
16. I never get an answer when over half of my believed weights are under the scale's step.

## Other rules that a user would notice
- A fit's log-likelihood is the sum of each catch's, with the same pond seen through that catch's
  net. A catch's size says nothing about the pond. Each shrimp is judged through its own net.
- The sample is all the catches together, in every rule that counts or ranks shrimp. A catch with no
  believed weight has its net checked and its strays counted, and plays no other part.
- A weight that's set aside counts as a stray and as weighed for rule 7, so a few of them can refuse
  a sample that already has strays. Every other rule below goes by the believed weights alone.
- Refusals come in this order: grade limits, a faulty net, too many set aside (with just their
  number), too few shrimp (also for no catches), a step that's too large, an uncatchable weight,
  unlinked catches, and then those of the fit. A faulty net is named by the first catch with one.
- A link goes by the chances at the weight as it's written, and not at others that round to it. Nets
  whose chances are only in proportion don't have the same points.
- One believed weight is enough for a link, even if it's marked as a stray, or the other net caught
  nothing like it.
- The penalty is the Bayesian information criterion's: 1.5 ln n of log-likelihood for each extra
  group in a sample of n shrimp.
- Three groups are accepted if they beat two by more than one penalty and one by more than two, even
  when two didn't beat one. Otherwise three evenly spaced groups would be reported as one.
- The search gives up on a fit that hasn't earned its penalty and has all but stopped improving. So
  the log-likelihood that's reported for a number of groups that wasn't chosen can be a little low.
- A group is the likely group of at least three sampled shrimp, with at least two readings among
  them. Strays don't count.
- Rule 3 holds even when the shrimp really do all read the same, since their spread would be a
  guess. The sample is refused as `OneReading` or `FlatGroup`.
- Every group is a bell curve, even if the pond's is lopsided.
- No curve is narrower than half a step of the scale, or than 3% of its mean. A group that's really
  narrower is widened. None is wider than the sample's range, unless that's less than the narrowest
  allowed.
- A curve's mean stays between the lightest and the heaviest sampled shrimp. So a group that the net
  mostly misses is undercounted. It isn't refused.
- A chance that's a tenth of the best but for rounding, such as 0.09 beside 0.9, isn't under it.
- A group that's held at 3% of its mean, where that's over half a step, isn't too narrow for the
  scale, and gets no warning for it.
- A far weight has a confidence of 0, in the group that explains it best. It's scored only as a
  stray, so it adds the same to every fit's log-likelihood. It still counts toward the penalty, and
  can be a link or be uncatchable.
- Far weights are left out of the sample's range, and of the rules below for giants, suspects and
  what's within a step of a reading. Those go by the other weights alone.
- A third of a stray is expected under the limit for each far light weight. A far heavy one is
  scored as a giant if it's one in the whole sample, and otherwise as a stray of any weight.
- One or two weights that no curve reaches are strays even if they aren't far, and three or more
  that can be a group are real. So a few tiny runts or fast growers can go uncounted, but they're
  marked for the farmer to check.
- Curves are cut off at a weight of 0, so a very wide group's average is above its `mean_mg`.
- A giant is a weight that's over three times the third heaviest, and isn't one of the three
  lightest. A third of a stray is expected above that limit for each giant, thinning out with the
  square of the weight. Giants don't count in the sample's range, its heaviest or its percentiles.
- One shrimp in 10,000 is expected to be a stray of any weight up to the heaviest.
- A weight is suspected of being typed at a tenth of its size if it's under an eighth of the
  sample's 90th percentile plus a step of the scale, at most two are, and at least three aren't. A
  third of a stray is expected in that range for each suspect.
- A shrimp is marked as a stray when that explains it better than all the groups do. Strays add
  nothing to the harvest in their grade. Up to rule 7's limit, a fourth group can be strays, and so
  can shrimp that the net's chances make all but impossible.
- The strays that count for rule 7 are those of the fit that the evidence chose. No other fit is
  tried, and a sample that's refused as `OneReading`, `FlatGroup` or `NoFit` keeps that reason.
- A reading stands for every weight that rounds to it, each at the net's own chance. So a spread is
  the pond's, without what the rounding adds. A sample with a reading that its own net can't give is
  refused, and the error names the lightest such weight, and the first catch where it's uncatchable.
- Two shrimp read the same only if their weights are equal. Weights aren't rounded to the step.
- A sample with no fit for one group is refused as `OneReading` if over half of it reads the same
  and no other weight is within a step of that. It's `FlatGroup` if there are fewer such shrimp, but
  the rest are strays, and otherwise `NoFit`.
- A sample is refused as `FlatGroup` if a fit was thrown out only because a group's shrimp all read
  the same, and it beats the fit that would be returned by more than a penalty, once each has paid
  for its groups. If it has fewer groups, it only has to tie. Otherwise those shrimp join another
  group or are strays.
- Only the ratios between each net's own chances matter.
- Grade counts are rounded by the largest remainder, and a tie goes to the lighter grade.
- The smallest lot starts from those counts, and goes from the heaviest grade to the lightest. A
  grade is short if it has fewer shrimp than the lot, counting any that were handed down to it. It
  then shows 0 shrimp and 0 kg, and hands both to the next lighter grade, even an empty one. So if
  the whole pond is under the lot, it's all in the lightest grade.
- A short lightest grade keeps its shrimp and kilograms, with no warning.
- Any population from 0 up is accepted, even one that's smaller than the sample.
