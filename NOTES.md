# Notes

## Open questions
None.

## Rules that must always hold
1. The grade counts add up exactly to the population that I stated.
2. I'm only told of an extra group if it improves the fit by more than its penalty. That holds even
   against a simpler fit that can't be returned, because a group's shrimp all read the same.
3. No group is just one shrimp, or just one reading of my scale, even if its shrimp really do all
   read the same.
4. Reordering my catches or their shrimp, or splitting a catch into several with the same net,
   changes nothing in the groups, grades, evidence or what's said of any shrimp.
5. The answer describes my pond, and not my net: sizes that slip through still get counted.
6. A record that makes no sense is refused with a reason, and never answered with a guess.
7. I never get an answer in which more than four shrimp, and more than a tenth of my sample, are
   strays.
8. Unless there are too many of them, weights above my limit change nothing: the groups, grades and
   evidence, and what's said of the other shrimp, are exactly what I'd get without them.
9. A group has a warning exactly when its rule says so, and a warning changes no number. It's hard
   to catch if there's a weight, from 0 up and within two spreads of its mean, at which each net
   that caught one of its shrimp, strays apart, has under a tenth of its own best chance. It's too
   narrow for the scale if its spread is half a step.
10. I never get an answer from catches that aren't all linked, directly or through others. Two are
    linked if their nets have the same points, or if either has a believed weight at which both nets
    have at least a tenth of their own best chance.
11. One catch gets the same answer from either call, and every rule here holds for several.
12. With no smallest lot, or one of 1, no shrimp changes its grade, and no kilograms do.
13. The smallest lot changes nothing in the groups, the warnings, the evidence or what's said of any
    shrimp.
14. No shrimp is moved to a heavier grade.
15. A far weight is always marked as a stray. With seven or more believed weights, one is far if
    it's over twice the third heaviest of them, or under a third of the third lightest. Equal
    weights each count.
16. I never get an answer when over half of my believed weights are under the scale's step.

## Other rules that a user would notice
These are the ones that neither SPEC.md nor README.md gives.

### The sample
- A reading stands for every weight that rounds to it, each at the net's own chance, so a spread is
  the pond's, without what the rounding adds. Weights aren't rounded to the step, and two shrimp
  read the same only if their weights are equal.
- A catch with no believed weight has its net checked and its strays counted, and plays no other
  part.
- A link goes by the chances at the weight as it's written, and not at others that round to it. Nets
  whose chances are only in proportion don't have the same points.
- A chance that's a tenth of the best but for rounding, such as 0.09 beside 0.9, isn't under it.

### The groups
- A curve's mean stays within the range of the ordinary weights (see "Strays"). Its spread is no
  more than that range, unless the range is less than the narrowest spread allowed.
- Curves are cut off at a weight of 0, so a very wide group's average is above its `mean_mg`.
- Three groups are accepted if they beat two by more than one penalty and one by more than two, even
  when two didn't beat one. Otherwise three evenly spaced groups would be reported as one.
- The search gives up on a fit that hasn't earned its penalty and has all but stopped improving. So
  the log-likelihood that's reported for a number of groups that wasn't chosen can be a little low.
- A fit is thrown out if a group's shrimp all read the same. They then join another group or are
  strays, unless the sample is refused, which happens in two cases:
  - The fit had no other fault, and it beats the one that would be returned by more than a penalty,
    once each has paid for its groups. If it has fewer groups, it only has to tie. That's
    `FlatGroup`.
  - No fit with one group is left. That's `OneReading` if over half of the sample reads the same,
    and no other weight but a far one is within a step of that. It's `FlatGroup` if there are fewer
    such shrimp and the rest are strays, and otherwise `NoFit`.

### Strays
- A shrimp is a stray when that explains it better than all the groups together do. One or two that
  no curve reaches are strays, and three or more that can be a group are real. Up to rule 7's limit,
  a fourth group can be strays, and so can shrimp that the net's chances make all but impossible.
- One shrimp in 10,000 is expected to be a stray of any weight up to the heaviest ordinary one. A
  weight is ordinary if it's neither far nor a giant. For each of these suspects, a third of a stray
  is also expected beyond the limit that it passed:
  - A far weight at the light end.
  - A giant, which is over three times the third heaviest weight, and isn't one of the three
    lightest. For a far weight, that goes by all the believed weights, and for any other, by those
    that aren't far. Above the limit, these strays thin out with the square of the weight.
  - A slip, which may have been typed at a tenth of its size. It's an ordinary weight that's under
    an eighth of their 90th percentile plus a step of the scale, if at most two are, and at least
    three aren't.
- A far weight has a confidence of 0, in the group that explains it best. It's scored only as a
  stray, so it adds the same to every fit's log-likelihood.
- Rule 7 counts the weights that are set aside, both as strays and as part of the sample, and the
  strays of the fit that the evidence chose. No other fit is tried.

### The grades
- Any population from 0 up is accepted, even one that's smaller than the sample.
- Counts are rounded by the largest remainder, before any are handed down. A tie goes to the lighter
  grade.

### Refusals
- They come in this order: grade limits, a faulty net, too many set aside, too few shrimp (also for
  no catches), a step that's too large, an uncatchable weight, unlinked catches, no fit that can be
  returned, and too many strays in the chosen fit.
