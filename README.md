# shrimp_groups

When a shrimp pond splits into fast growers and runts, its average weight misleads. This library,
for programs in Rust, fits one, two and three bell curves to sampled weights by expectation
maximization, corrects for the sizes that each net misses, and keeps as many groups as the evidence
supports. It returns each shrimp's likely group, and the pond's expected harvest in each grade.

## Try it
Build the crate, and run the small caller in hosts/rust on [a pond's record](examples/pond.txt):

    stet release --lib rust shrimp_groups.stet -o dist/rust
    cargo run --manifest-path hosts/rust/Cargo.toml examples/pond.txt

[Its report](examples/report.txt) begins:

    Size groups
      1: 7.8 g ± 1.1 g, 31.7% of the pond
      2: 16.9 g ± 2.4 g, 68.3% of the pond

    Expected harvest
      0 to 10 g         37198 shrimp    289.1 kg
      10 to 15 g        17819 shrimp    241.1 kg
      15 to 20 g        57112 shrimp    988.9 kg
      20 g and up        7871 shrimp    166.1 kg

### A record's lines
The small caller reads a text file with these lines. Its weights are in grams, and `#` begins a
comment.

| Line | What it gives | How often |
|-|-|-|
| `population 120000` | The number of shrimp in the pond | Once |
| `scale_step 0.1` | What the weights were rounded to | Once |
| `net 4 0.15` | A weight, and the net's chance of catching it | Once or more, lightest first |
| `weights 8.6 8.3 18.2` | Sampled weights | As often as you like |
| `grade_limits 10 15 20` | The weights that begin each heavier grade | Optional, and may repeat |
| `heaviest_believed 60` | The weight above which any is a mistake | At most once |
| `smallest_lot 500` | The fewest shrimp that make a grade | At most once |
| `catch` | The start of a catch | Before each, if there are several |

The `net` and `weights` lines after a `catch` are that catch's, as in
[a record with two nets](examples/two_nets.txt). [Its report](examples/two_nets_report.txt) lists
the shrimp under each catch, and numbers the catches from 1, as a refusal does. A record that's
refused gets its reason on standard error, and an exit code of 1.

## Call it from Rust
Add `stet_shrimp_groups = { path = "dist/rust" }` to your dependencies. Weights are whole
milligrams.

```rust
use stet_shrimp_groups::{analyze, NetPoint, Pond};

fn main() -> Result<(), Box<dyn std::error::Error>> {
    let pond = Pond {
        population: 10_000,
        // The chance runs in a straight line between points, and is level beyond the ends.
        net: vec![
            NetPoint { weight_mg: 10_000, chance: 0.25 },
            NetPoint { weight_mg: 12_000, chance: 1.0 },
        ],
        // What the weights were rounded to. If it's too fine, a reading can pass for a group.
        scale_step_mg: 100,
        // Each limit begins a heavier grade.
        grade_limits_mg: vec![11_000],
        // Any weight above this is set aside as a mistake. With `None`, no weight is.
        heaviest_believed_mg: Some(60_000),
        // A grade with fewer shrimp is sold with the next lighter one. With `None`, none is.
        smallest_lot: Some(500),
    };

    let analysis = analyze(&[20_000, 5_000, 5_500, 21_000, 19_000, 4_500, 5_000, 20_500], &pond)?;
    assert_eq!(analysis.groups.len(), 2);
    assert_eq!(analysis.shrimp[0].group, 1); // Groups count from 0, lightest first.
    assert_eq!(analysis.grades[0].count, 8_000); // Half of the sample, but most of the pond.
    Ok(())
}
```

### Several nets
If a group is hard to catch, add a catch from another net. `analyze_catches` fits one pond to any
number of catches, each seen through its own net. `analyze` is the same call with one catch.

```rust
use stet_shrimp_groups::{analyze_catches, Catch, NetPoint, PondFacts};

fn main() -> Result<(), Box<dyn std::error::Error>> {
    let point = |weight_mg, chance| NetPoint { weight_mg, chance };
    let cast_net = Catch {
        weights_mg: vec![20_000, 21_000, 19_000],
        net: vec![point(10_000, 0.0), point(12_000, 1.0)],
    };
    let tray = Catch { weights_mg: vec![5_000, 5_500, 4_500, 20_500], net: vec![point(0, 1.0)] };
    let pond = PondFacts {
        population: 10_000,
        scale_step_mg: 100,
        grade_limits_mg: vec![11_000],
        heaviest_believed_mg: Some(60_000),
        smallest_lot: None,
    };

    let analysis = analyze_catches(&[cast_net, tray], &pond)?;
    assert_eq!(analysis.shrimp[1][0].group, 0); // This is the first shrimp in the tray.
    assert_eq!(analysis.grades[0].count, 7_500); // Only the tray shows how the groups compare.
    Ok(())
}
```

A catch's size says nothing about the pond, and only the ratios within each net matter, so you
needn't know how hard each was fished. Rules that count or rank shrimp go by all the catches
together, so a catch may have just one.

The catches have to be linked, so that they can be compared. Two are linked if their nets have the
same points, or if either has a believed weight at which both nets have at least a tenth of their
best chance. All that have a believed weight must be linked, directly or through others.

### The buyer's smallest lot
If your buyer won't take a few shrimp as a grade of their own, give the fewest that they will as
`smallest_lot`, to either call.

From the heaviest grade to the lightest, one with fewer shrimp than that is short, counting any that
were handed down to it. It's still listed, with 0 shrimp and 0 kg, and its shrimp go to the next
lighter grade at their own weight. So with a lot of 500, counts of 40,007, 59,986 and 7 become
40,007, 59,993 and 0.

The lightest grade has nowhere to hand its shrimp, so it keeps them, and can be under the lot. If
the whole pond is under the lot, it's all in that grade.

## Strays
A stray is a weight that belongs to no group, often because it was mistyped. It's marked `is_stray`
for you to check, and adds nothing to the harvest. A shrimp can be one for three reasons.

- **It's above the heaviest weight that you believe,** if you gave one. It's then set aside, in the
  heaviest group with a confidence of 0. The rest of the answer goes by the other weights alone,
  which are called believed.
- **It's far from the rest.** With seven or more believed weights, one is far if it's over twice the
  third heaviest of them, or under a third of the third lightest. Equal weights each count, and
  exactly twice, or a third, isn't far. A far weight hardly moves the curves, but is still believed.
- **No group explains it well.**

## Warnings
A group can have two warnings, which the small caller prints beside it. Neither changes a number.

- `is_hard_to_catch` means that you should add another net. There's a weight, within two spreads of
  the group's mean, at which every net that caught one of its shrimp has under a tenth of its own
  best chance.
- `is_too_narrow` means that you should use a finer scale. The group's spread is half a step, which
  is the least allowed, so it may really be narrower.

## Refusals
A weight, limit or scale step of 0, a smallest lot below 1, or a negative population, is rejected as
`InvalidArgument`. For any other record that it can't answer, `analyze` fails with a `Problem`.

| `Problem` | What it means |
|-|-|
| `LimitsOutOfOrder` | A grade limit isn't heavier than the one before it. |
| `NetOutOfOrder` | A net's point isn't heavier than the one before it. |
| `BadChance` | A net's chance isn't from 0 to 1. |
| `NetCatchesNothing` | A net has no chance above 0. |
| `TooFewShrimp` | Fewer than three weights are believed. |
| `StepTooLarge` | Over half of the believed weights are under the scale's step. Check its unit. |
| `Uncatchable` | A believed weight's net can't catch anything that rounds to it. |
| `OneReading` | So many shrimp read the same that even one group would be just that reading. |
| `FlatGroup` | A whole group's shrimp read the same. Weigh more, or use a finer scale. |
| `NoFit` | No bell curve explains the sample through its nets. |
| `TooManyStrays` | More than four shrimp, and more than a tenth, would be strays of any kind. |

`analyze_catches` fails with a `Refusal`:
- `InCatch(position, problem)` names the first catch with a faulty net, or the first in which the
  lightest uncatchable weight is uncatchable. Positions count from 0.
- `Unlinked` means that the catches can't be compared, so add one from a net that overlaps them.
- `Overall(problem)` is any other `Problem`.

## Where an answer can mislead
### The sample
- Weigh 100 shrimp or more. In a simulated even pond, 13% of samples of 10 shrimp showed a split
  that wasn't there, and 1% of samples of 100 did.
- The groups are bell curves, so one lopsided group can be reported as two. A log-normal one with a
  spread of 25% was, in 23% of samples of 100 and 82% of samples of 300.

### The scale
- Use a scale that's fine enough to tell the runts apart. A group that's too narrow can be
  overcounted: runts of 4 g ± 0.3 g, on a gram scale and at the edge of the mesh, came out as 47% of
  a pond that had 40%.
- If catches were weighed on different scales, give the coarser step. The finer one can show a split
  that isn't there.

### The nets
- Use a net that can catch the average runt. Runts of 5 g ± 1.5 g, through a mesh that lets 6 g
  slip, came out as 24% of a pond that had 40%. A group that the net misses altogether gets no
  warning.
- One shrimp from another net can clear "hard to catch", while the count stays as poor.
- Only a net that can catch two groups says how they compare, so aim for one with plenty of both. A
  thin overlap gives rough shares, and gets no warning. Take 97 growers from a net that holds no
  runts, and 40 runts from a tray that holds a quarter of the growers. With ten growers in the tray,
  the runts are 50% of the pond. With two they're 83%, with one 91%, and with none nearly 100%.
- One shrimp, even a stray, can link catches, and the shares are then a guess.

### Mistyped weights and strays
- One mistyped weight is usually found. In 100 simulated samples of 100 shrimp from a pond like the
  example's, a weight typed at ten times its size was marked in all. One typed at a tenth was marked
  in 97, and typically moved the harvest's weight by 0.3%.
- A mistyped weight that lands near a group passes for one of its shrimp. With runts of 4 g or less,
  one typed at a tenth was seldom marked, and moved the harvest by about 4%. A pair that isn't quite
  far can also join a group, unmarked.
- Three or more similar mistakes are usually taken for real shrimp. Three lost decimal points in 100
  weights added about 25% to the harvest, and most went unmarked. So give the heaviest weight that
  you believe, though mistakes under it can still pass for shrimp.
- A real shrimp can be a stray, and go uncounted. Two strays, of a size that the net seldom catches,
  can stand for much of the pond.

## How long a call takes
These times are for an optimized build, nets of two points, and an even pond or a split one. Weights
are in tenths of a gram unless it says otherwise. `slow/times.sh` checks the last column.

| Sample | Measured | At most |
|-|-|-|
| 200 shrimp | usually 0.1 s, and up to 1 s | 2 s |
| A million from one or two nets, even as a million catches | 2 to 4 s | 6 s |
| A million from one net, in milligrams | 12 to 21 s | 60 s |
| A million from 100 nets | 10 to 14 s | 30 s |
| A thousand different nets, with ten shrimp each | usually 8 s, and 5 to 13 s | 20 s |

## What's proved
These hold whenever either call answers, and are numbered as the rules in NOTES.md are. A believed
weight is one that isn't above your heaviest believed. Three gaps apply to them all:
- **Nothing proves that the groups are the pond's,** or the best that fit the sample. The search for
  them is only tested, and it can miss a better fit.
- A number is proved to follow its formula in floating point, with no bound on the rounding. The
  area under a curve, which the counts, shares and scores all use, is only tested.
- The proofs are of `analyze_catches`. That `analyze` hands it your population, scale step, limits
  and smallest lot unchanged is only tested.

1. **Grades.** The grades have the buyer's limits. Their counts add up exactly to the stated
   population, and none is negative. Before any shrimp are handed down, each count is less than one
   shrimp from what the returned groups put in that grade. The kilograms of a grade's own shrimp are
   only tested.
2. **Penalties.** The penalty is 1.5 ln n, for n believed weights. The returned fit beats each
   simpler one that's reported, by more than a penalty for each extra group. No reported fit with
   more groups does that, and there's always a fit with one group. By the same margin, it beats any
   simpler fit that the search kept aside because a group's shrimp all read the same. That the
   search keeps the best of each kind is only tested. Each reported score, or log-likelihood, is
   that of the believed weights under a fit with that many groups, and the chosen score is the
   returned groups'. The score's allowance for strays is only tested.
3. **Collapse.** No curve is narrower than half a step of the scale, or than 3% of its mean. Every
   shrimp has a group. Every group has at least three shrimp that aren't strays, and they don't all
   read the same. That last rule is checked on every call, and a fit that breaks it is thrown out.
4. **Order.** The same shrimp from the same nets, however they're ordered or split into catches, get
   the same groups, grades and evidence, to the last bit, and the same is said of each shrimp.
5. **The nets.** A fit's score takes each shrimp through its own catch's net, with the same fitted
   pond behind every net. The groups' shares are of that pond, and not of the catch. With one net,
   they're in proportion to each group's share of the catch, divided by the fraction of it that the
   net catches. Finding the net's chances around a reading is only tested. So are each shrimp's
   group, confidence and stray mark, apart from 8 and 15, and that they go by its own net.
6. **Bad records.** A record only gets an answer if its grade limits and each net's weights are
   rising, and the chances are from 0 to 1. For every believed weight, its own net must be able to
   catch something that rounds to it.
7. **Strays.** At most four shrimp, or at most a tenth of the sample, are marked as strays. This is
   checked on every call.
8. **The heaviest believed weight.** A weight above it is a stray in the last group, with a
   confidence of 0. The rest of the answer is exactly what you'd get without those weights. They can
   only cause a refusal by making too many strays. That the last group is the heaviest is only
   tested.
9. **Warnings.** A group is too narrow exactly when its spread is half a step. "Hard to catch" looks
   at just the nets that caught one of the group's shrimp, strays apart, within two spreads of its
   mean. Whether they're all under a tenth of their best chance somewhere in that range is only
   tested. The shares and counts follow 1, 5 and 12, whatever the warnings.
10. **Links.** All the catches with a believed weight are linked, directly or through others. This
    is checked on every call. Whether a net has a tenth of its best chance at a weight is only
    tested.
11. **One catch.** `analyze` gives the answer or the problem that `analyze_catches` does for one.
12. **Lots.** With no smallest lot, or one of 1, nothing is handed down. Otherwise a short grade's
    shrimp and kilograms are handed down as "The buyer's smallest lot" says. Every grade but the
    lightest has at least a lot, or else 0 shrimp and 0 kg.
13. **Only the grades.** Whatever the smallest lot, the same records get an answer, with the same
    groups, warnings and evidence, and the same is said of each shrimp. That a refusal keeps its
    reason is only tested.
14. **Never up.** For any grade, the count in it and all heavier grades is no more than it was
    before any shrimp were handed down.
15. **Far weights.** Every far weight is marked as a stray. That it hardly moves the curves is only
    tested.
16. **The scale's step.** At most half of the believed weights are under it.

When a call refuses, this much is proved of its reason:
- A grade limit, net point or chance that it names really is wrong, and a net that's said to catch
  nothing does catch nothing. The catch that it names is the first with a faulty net.
- `TooFewShrimp`: there are fewer than three believed weights.
- `StepTooLarge`: it names your step, and over half of three or more believed weights are under it.
- `OneReading`: over half of the believed weights read the same.
- `FlatGroup`: three or more believed weights have the reading that it names.
- `Uncatchable`: the catch that it names has that weight, and it's believed.
- `TooManyStrays`: its number is over rule 7's limit. If the weights set aside are too many by
  themselves, it's their number, and only a fault in a net or the grade limits comes first.
  Otherwise it's those plus the chosen fit's strays.

## What's only tested
- A sensible record gets an answer, with no panic. The proofs would allow `NoFit` or `Uncatchable`
  for a good record, and `FlatGroup` for any with three equal weights. This is tried on generated
  weights and nets.
- `Unlinked` is only given for catches that aren't linked. An uncatchable weight that's named is the
  lightest, its catch is the first, and the refusals come in the order that NOTES.md gives.
- Runts that all read the same are refused, and not left out of the harvest.
- The likelihood, each shrimp's group, each grade's count and kilograms, and "hard to catch" agree
  with a slow model. It works them out from the returned groups, with none of the library's code.
- The fitting and the correction for the net agree with simulated ponds, and with counts worked out
  by hand. The search uses a fixed set of starts, so it can miss a better fit. In 2,550 simulated
  ponds, a fit near the true pond beat the answer by over 2, after penalties, in one. The misses
  that we've seen are groups of 2% of the sample or less.
- Three plainly separate groups are found, whichever is the large one.
- A second or third group is compared with a fit that's no worse than two groups joined.
- In a pond like the example's, one mistyped weight is nearly always marked, and one or two giants
  add nothing to the harvest.
- The small caller reads a record and prints its report as shown above.

## Working on it
    stet prove --thorough            # Proves the claims.
    stet test --thorough --scripts   # Runs the tests, and the Rust ones by test/hosts.sh.

The two calls and their claims are in shrimp_groups.stet, and proved.stet has the laws that compare
two calls. A call goes through these modules of src/, each of which says at its top what it's for:
`intake` builds the sample, `search` fits a `mixture` from each of its `starts`, `choice` picks one,
`verdicts` judges each shrimp, and `harvest` fills the grades.

tests/ has a file for each rule or subject, and a module's own tests are beside it. The slow model
is src/model.tests, and the made-up ponds and nets are in src/ponds.tests.
