# Reviews

Each review describes the commit that it names. Bugs 1 to 4 have since been fixed, and so have the
gaps for a scale step in the wrong unit, and for two lost decimal points with one big survivor.

## 2027-01-08, at 1166eb6

Two bugs, each seen through the small caller on a release build. None in the smallest lot.

### What I tried
- 6,000 simulated ponds through one to three nets, each against the likelihood of the true pond,
  worked out by a separate model.
- 600 smallest lots against the ticket's rule, in both calls, at the edge of each count and with
  populations from 0 to the largest. All agreed.
- 6,000 odd records, with ties, chances down to 5e-324 and weights from 1 mg to 4 tonnes. There was
  no panic or NaN, and each grade's average weight was within its limits.
- Times for a million weights, nets of 300 points and up to 1,000 nets.
- Records with CRLF, a byte order mark, decimal commas, bad lots, and the same content twice. Each
  was read rightly or refused with its line.

### Bug 1: two plainly separate light groups are joined when most of the sample is heavier
```
population 100000
scale_step 1
grade_limits 6 8 15
catch
net 0 1
weights 3 3 4 4 4 4 4 4 5 5 8 8 9 9 9 9 9 9 10 10
weights G
catch
net 13 0
net 14 1
weights G
weights G
```
Write out each `G` as these 50 shrimp: 1 of 16 g, 3 of 17 g, 6 of 18 g, 9 of 19 g, 12 of 20 g, 9 of
21 g, 6 of 22 g, 3 of 23 g and 1 of 24 g.

**The right answer** is three groups, at 4, 9 and 20 g, with counts of about 14,000, 540, 13,900 and
71,500. The program gives just that for the first catch alone, and the second net can't catch the
light groups. Curves of 4 g ± 0.56 g (1/7), 9 g ± 0.56 g (1/7) and 20 g ± 1.73 g (5/7) have a
log-likelihood of −1545.5 on both catches. That beats two groups by 14.8, and the penalty is 7.7.
SPEC.md says that the library decides how many groups the evidence supports.

**The program gave** two groups, 6.4 g ± 2.6 g and 20.0 g ± 1.7 g, with no warning. The counts are
12,149, **8,455**, 7,820 and 71,576, so the 6 to 8 g grade has 15 times too many, and the first
group's mean is at a weight that no shrimp had. It reports −1560.3 for two groups and −1559.9 for
three.

One fair net is enough. The first catch with `G` twice gets three groups. With `G` three times it
gets two, and 3,426 shrimp of 6 to 8 g where there are about 220. There it reports −1579.7 and
−1579.4, and three groups can reach −1565.2.

README.md said that the search "can miss the very best fit", but this is neither a near miss nor
rare. I drew 679 ponds with two small light groups and a large heavy one, and sampled 100 to 1,000
shrimp. In 77, the true pond beat the answer by more than 2 after penalties, and by as much as 52
in those that I looked at. With the large group in the middle it was 3 of about 660, and with it
lightest, none.

### Bug 2: a thousand nets take minutes, where README.md says about 7 s
```python
import random
r = random.Random(1)
print("population 100000\nscale_step 0.1\ngrade_limits 10 20")
for i in range(1000):
    print(f"catch\nnet {2 + i / 1000:.3f} 0.2\nnet 8 1")
    print("weights", *(f"{r.gauss(12, 2):.1f}" for _ in range(10)))
```
**It should take** seconds: "A thousand different nets with ten shrimp each take about 7 s."

**It took** 101 s on an idle machine, for the right answer. The same shrimp take 1.2 s if every
catch has the same net. On an ordinary build, another even pond took 157 s and a split one 37 s.
With four runs at once, a million weights from 100 nets took 96 and 137 s, where README.md says
15 s, and just 600 shrimp from 30 nets of 30 points took 37 s.

### Known gaps that could hurt, for the owner to decide
These follow NOTES.md or README.md, so they aren't counted as bugs. Sample A and the runts are as
in catches.tests: 97 shrimp around 15 g, and 40 around 5 g. The population is 100,000.
- **One mistyped weight can link catches.** A by a net that holds nothing under 9 g, and the runts
  by one that holds nothing over 9 g, are refused as unlinked. Add a catch of one 150 g shrimp by a
  fair net. It's marked as a stray, yet the pond is now 99.5% runts and 505 kg, with no warning,
  though nothing compares the groups. Should a stray be a link?
- **So can one real shrimp.** With one of 15 g in its place, the harvest is 1,492 kg. With one of
  5 g, it's 500 kg. Neither has a warning. README.md calls this "rough shares".
- **Two strays can stand for much of the pond.** Take 3 of 5 g, 15 of 6 g, 34 of 7 g, 28 of 8 g, 14
  of 9 g, 4 of 10 g, and one each of 18 and 20 g, by a net whose chance is 1 at 9 g and 0.1 at 14 g.
  The last two are marked as strays, and the harvest is 750 kg. With one more of 19 g, they're 23%
  of the pond, and it's 1,018 kg. The report only says to check their weights.
- **The lightest grade can be too small to sell,** with no warning. A, with limits of 10 and 20 g
  and a lot of 500, lists 14 shrimp under 10 g. With 400 in the pond and limits of 2, 5 and 10 g,
  all of these 15 g shrimp are listed under 2 g. This is the open question in NOTES.md.
- **Three lost decimal points** still add 27% to A's harvest, unmarked, unless the heaviest believed
  weight is given. The owner has settled this.

## 2027-01-08, a second review, at 19407b9

Two more bugs, each seen through the small caller on a release build. They're numbered on from those
above, which I didn't try again. Unless I say otherwise, the population is 100,000, the scale's step
is 1 g, the limits are 10 and 20 g, and the net is fair.

### What I tried
- 18,000 simulated ponds, each with and without one to four far or mistyped weights.
- 5,000 samples with a small group of runts, many of them tied.
- 1,500 ponds through one to three nets, then again with every weight ten times as large, with the
  chances scaled, with a needless net point, and split between nets in proportion. No count moved by
  over 0.3% of the pond. Reordering and splitting them, with a weight set aside, moved none at all.
- From Rust, 16 threads at once on 128 KB stacks, with bad calls among 9,600 good ones. All the good
  ones agreed, in under 5 MB. Bad arguments were rejected, and a million grades took 0.2 s.

### Bug 3: two far weights join a small group, unmarked, and spoil the harvest
```
population 100000
scale_step 1
grade_limits 10 20
net 8 0.1
net 12 1
weights 5 7 8 9
weights A
weights 40 45
```
Write out `A` as these 97 shrimp: 4 of 12 g, 10 of 13 g, 20 of 14 g, 29 of 15 g, 20 of 16 g, 10 of
17 g and 4 of 18 g.

**The right answer** marks 40 and 45 g as strays. NOTES.md says "One or two weights that are far
below or above the groups are strays", and README.md that such a shrimp "hardly moves the curves".
These are 18 spreads and more above the heavier group. The groups are 6.8 g ± 1.2 g and 15.0 g ±
1.4 g, and the counts about 24,780, 75,210 and 11, or 1,296 kg. The program gives that without the
two, with either one alone, and with 140 and 145 g in their place.

**The program gave** a first group of **5.0 g ± 16.6 g**, and put the 40 and 45 g shrimp in it with
the runts, "100% sure" and "99% sure". The counts are **5,171**, 90,853 and **3,976**, or 1,503 kg.
So four fifths of the runts are gone, with no stray and no warning. `heaviest_believed 60` doesn't
help.

It happens to a small heavy group too. Take 5 of 5 g, 19 of 6 g, 26 of 7 g, 26 of 8 g, 13 of 9 g,
and 10, 15, 15, 15, 16, 16, 18, 19, 19, 21 and 22 g, with `net 17 1` and `net 25 0.2`. That's 858 kg,
with 2,938 shrimp of 20 g and up. Add 51 and 59 g, and it's **1,371 kg** and **20,299**, again with
nothing marked.

I added two weights of 1.6 to 2.8 times the heaviest to samples of 100 from ponds with two groups.
Through a fair net, neither was marked in 123 of 983, where they typically added 6% to the harvest.
Through a net that falls to a fifth for heavy shrimp, it was 254 of 985, and 32%.

Two light weights can do the same, though less often (103 of 4,010 pairs went unmarked). Take 6 and
8 g, 4 of 11 g, 11 of 12 g, 12 of 13 g, 22 of 14 g, 19 of 15 g, 15 of 16 g, 9 of 17 g and 6 of 18 g,
through the first record's net. Add 1.3 and 1.4 g, and the count under 10 g goes from 2,237 to
22,043.

### Bug 4: a third group is accepted that doesn't earn its penalty
Take 14 of 5 g, 1 of 7 g, 14 of 9 g, 30 of 10 g, 33 of 11 g, 20 of 12 g and 2 of 13 g.

**The right answer** isn't three groups, by SPEC.md and rule 2: "An extra group is accepted only
when it improves the fit by more than its penalty". Curves of 5.15 g ± 0.55 g (13%) and 10.65 g ±
1.0 g (87%) have a log-likelihood of −985.1, by a separate model that matches the program's own
score. They keep rule 3, since the 7 g shrimp is in the first. Three groups beat that by 2.2, and
the penalty is 7.1. So it's two groups, with about 35,400 shrimp under 10 g. An owner might also
accept a refusal as `FlatGroup`, which is what the sample gets without its 7 g shrimp.

**The program gave** three groups at −982.9, and reported "two groups collapsed". It cut the one
plain bell into 9.7 g ± 0.5 g and 11.3 g ± 0.7 g, and counted 39,477 under 10 g. Two of the groups
are marked too narrow for the scale, but nothing says that the split is in doubt.

It's rare. Three groups were chosen with no fit for two in 20 of 2,000 samples whose runts I made
tie, and in none of 3,000 that were drawn from two bell curves through a fair net.

### Known gaps that could hurt, for the owner to decide
- **A scale step that's larger than every shrimp is answered.** The library takes milligrams and
  the record takes grams, so `scale_step 100` is an easy slip. A then weighs 4,458 kg, not 1,500,
  and the report only says to use a finer scale. Should rule 6 refuse it?
- **Catches that were weighed on different scales can show a split that isn't there.** I drew 54
  even ponds of 5 g, with 100 shrimp in tenths of a gram and 100 in whole grams. With
  `scale_step 0.1`, all got three groups. README.md warns of a step that's too fine, but doesn't
  say to give the coarser one.
- **One shrimp from another net clears "hard to catch".** A with one of 6 g, six of 7 g, two of 8 g
  and one of 9 g, with `net 6 0` and `net 7 1`, has 22.7% runts and the warning. It's about what a
  pond with 40% gives. Add a catch of one 7 g shrimp by a fair net, and it's 20.3%, with no warning.
- **Two lost decimal points and one big survivor are a group,** though they aren't alike. A with 40,
  110 and 120 g weighs 1,724 kg, with nothing marked, unless a heaviest believed weight is given.
