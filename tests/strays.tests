// Weights that belong to no group, such as giants and slips, and how many are too many (rule 7).

import /shrimp_groups { analyze, analyze_catches }
import /src/facts { PondFacts }
import /src/ponds {
  Cohort, cast, coarse_net, even_pond, even_sample, example_net, example_pond, fair_net,
  plain_chance, ramp, split_pond, tally, typical_cast,
}
import /src/sample { Milligrams }
import ./helpers/answers { counts_of, kilograms, means, summary }
import ./helpers/records { caught, gram_facts, gram_pond, pond, wide_mesh }
import ./helpers/rules { expect_rules }

test "one or two giants are strays, and three are a group" {
  giants = each(1, 2, 3)
  weights = cast(even_pond, fair_net, 150, 1) + [Milligrams(90_000), 90_000, 90_100][..giants]
  analysis = analyze(weights, pond(fair_net))
  expect_rules(weights, pond(fair_net), analysis)
  expect means(analysis) == if giants == 3 { [12.0, 90.0] } else { [12.0] }
  expect analysis.shrimp.count(shrimp => shrimp.is_stray) == giants % 3
}

// Only a start on the simpler fit's strays finds these.
test "a few giants in a large sample are a group, even with a stray beyond them" {
  (cohorts, others) =
    each<(List<Cohort>, List<F64>)>((even_pond, [12.0]), (split_pond, [7.0, 16.0]))
  weights = cast(cohorts, fair_net, 1_000, 1) + [199_500, 200_000, 200_000, 200_500, 600_000]
  expect means(analyze(weights, pond(fair_net))) == others + [200.0]
}

test "a weight that was typed in milligrams doesn't make a group with two runts" {
  growers = cast([Cohort { share: 1.0, mean: 15.0, spread: 0.8 }], example_net, 97, 1)
  analysis = analyze([Milligrams(14_600_000), 2_600, 3_300] + growers, pond(example_net))
  expect kilograms(analysis.grades) < 1_600.0
  expect analysis.shrimp[0].is_stray
}

// The sample may also have a runt or two, which a wide curve could make into a group with the
// giants.
test "one or two weights that have lost their decimal point are strays, and add no harvest" (
  picks: [u8; 6],
  seed: u64,
) {
  set_time_limit(120s)
  cohorts = [even_pond, example_pond][picks[0] % 2]
  runts = [Milligrams(2_600), 3_300][..picks[1] % 3]
  real = cast(cohorts, example_net, 7 + Int(picks[2] % 50), seed) + runts
  heaviest = real.max() else panic("there are shrimp")
  giants = [picks[3], picks[4]][..1 + picks[5] % 2].map(
    pick => Milligrams(heaviest * [u32(6), 10, 100, 1_000][pick % 4])
  )

  analysis = analyze(giants + real, pond(example_net))
  expect analysis.shrimp[..giants.size].all(shrimp => shrimp.is_stray)

  // On average, the pond's 100,000 shrimp are no heavier than the heaviest that was really caught.
  expect kilograms(analysis.grades) * 1e6 / 1e5 <= F64(heaviest)
}

// The sample may be tiny, and may have a stray of its own that a giant mustn't hide.
test "how heavy a giant is changes nothing that's said of the others" (picks: [u8; 2], seed: u64) {
  set_time_limit(120s)
  real = cast(even_pond, example_net, 3 + Int(picks[0] % 30), seed)
    + [Milligrams(27_000)][..picks[1] % 2]
  near = analyze([Milligrams(300_000)] + real, pond(example_net))
  far = analyze([Milligrams(300_000_000)] + real, pond(example_net))

  expect near.shrimp[0].is_stray
  expect far.shrimp.map(shrimp => shrimp.is_stray) == near.shrimp.map(shrimp => shrimp.is_stray)
  expect counts_of(far.grades) == counts_of(near.grades)
}

test "a weight typed at a tenth of its size is nearly always a stray, and hardly moves the harvest" {
  set_time_limit(120s)
  has_giant = each(false, true)
  var marked = 0, moves = List<F64>()
  for seed in 0..40 {
    var weights = cast(example_pond, example_net, 100, u64(seed))
    if has_giant { weights[1] *= 10 }
    before = analyze(weights, pond(example_net))
    expect before.shrimp.count(shrimp => shrimp.is_stray) == Int(has_giant)
    expect before.shrimp[1].is_stray == has_giant

    weights[0] /= 10
    after = analyze(weights, pond(example_net))
    if after.shrimp[0].is_stray { marked += 1 }
    moves.push((kilograms(after.grades) / kilograms(before.grades) - 1.0).abs())
  }

  expect marked >= 37
  expect moves.sorted()[20] < 0.005
}

test "real runts at a tenth of the others' weight aren't taken for slips" {
  cohorts = [
    Cohort { share: 0.05, mean: 1.7, spread: 0.3 },
    Cohort { share: 0.95, mean: 17.0, spread: 2.4 },
  ]

  weights = cast(cohorts, example_net, each(1_000, 10_000), 1)
  analysis = analyze(weights, pond(example_net))
  expect means(analysis) == [2.0, 17.0]

  // Each shrimp that was caught stands for one over its chance.
  stand_for = weights.sorted().map(weight => 1.0 / plain_chance(example_net, F64(weight)))
  runts = stand_for[..weights.count(weight => weight < 4_000)].sum() / stand_for.sum()
  expect (analysis.groups[0].share / runts).is_near(1.0, 0.01)
}

test "a light weight isn't set aside if that would leave too few for a group" {
  weights = each<List<Milligrams>>([2, 1, 156], [1_700, 17_000, 17_500])
  expect_rules(weights, pond(coarse_net, 1), analyze(weights, pond(coarse_net, 1)))
}

test "a net that can catch none of the groups may still bring a stray" {
  fry = List.filled_by(90, at => Milligrams(900 + at % 3 * 100))
  catches = [caught(fry, fair_net), caught([30_000], wide_mesh)]
  expect summary(analyze_catches(catches, PondFacts { ..gram_facts, scale_step_mg: 100 }))
    == ["1.00 ± 0.08 g, 100.0%", "strays: 1"]
}

test "runts that the net's chances make all but impossible are refused, and not dropped" {
  weights = even_sample + tally([(10, 5), (10, 6), (10, 7)])
  expect analyze(weights, gram_pond(ramp(9, 1e-30, 10))) fails :too_many_strays(30)
}

// A curve on these runts would be caught by its tail beyond 9 g, and not where they are. So they
// are all strays, and can be counted by hand.
test "a sample is refused exactly when over four shrimp, and over a tenth, would be strays" (
  picks: [u8; 3],
) {
  set_time_limit(120s)
  (runts, growers) = (Int(picks[0] % 12), 18 + 9 * Int(picks[1] % 10) - Int(picks[2] % 2))
  weights = List.filled_by(runts, at => Milligrams(6_000 + at % 3 * 1_000))
    + typical_cast([Cohort { share: 1.0, mean: 20.0, spread: 1.5 }], fair_net, growers, 1_000)
  record = gram_pond(ramp(9, 1e-30, 10))

  if runts >= 5 and 9 * runts > growers {
    expect analyze(weights, record) fails :too_many_strays(runts)
  } else {
    expect analyze(weights, record).shrimp.count(shrimp => shrimp.is_stray) == runts
  }
}

test "five scattered shrimp in a small sample are too many strays, even through a fair net" {
  weights = tally([(2, 1), (9, 8), (1, 9), (1, 14), (2, 90)])
  expect analyze(weights, gram_pond()) fails :too_many_strays(5)
}
