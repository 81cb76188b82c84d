// Reordering or splitting the catches changes nothing (rule 4).

import random
import /shrimp_groups { Analysis, JointAnalysis, analyze, analyze_catches }
import /src/ponds { cast, coarse_net, fair_net, forty_runts, sixty_growers, split_pond, tray }
import /src/pool { Catch }
import /src/sample { Milligrams }
import ./helpers/records { caught, coarse_catch, fair_catch, gram_facts, pond, simulated_catches }

test "each shrimp's group is in the order that it was weighed" {
  weights: List<Milligrams> = [20_000, 5_000, 5_500, 21_000, 19_000, 4_500, 5_000, 20_500]
  expect analyze(weights, pond(fair_net)).shrimp.map(shrimp => shrimp.group)
    == [1, 0, 0, 1, 1, 0, 0, 1]
}

test "swapping catches, splitting one or adding an empty one changes nothing" {
  analysis = analyze_catches([coarse_catch, fair_catch], gram_facts)
  [coarse, fair] = analysis.shrimp else panic("there are two catches")
  expect analyze_catches([fair_catch, coarse_catch], gram_facts)
    == JointAnalysis { ..analysis, shrimp: [fair, coarse] }
  expect analyze_catches(
    [coarse_catch, caught(forty_runts, fair_net), caught(sixty_growers, fair_net)],
    gram_facts,
  ) == JointAnalysis { ..analysis, shrimp: [coarse, fair[..40], fair[40..]] }
  expect analyze_catches([coarse_catch, fair_catch, caught([], tray())], gram_facts)
    == JointAnalysis { ..analysis, shrimp: [coarse, fair, []] }
}

test "a shuffled sample gets the same answer, to the last bit" (seed: u64) {
  weights = cast(split_pond, coarse_net, 20, seed)
  var order = List.filled_by(weights.size, at => at), rng = random.new(seed)
  rng.shuffle(edit order)

  analysis = analyze(weights, pond(coarse_net))
  expect analyze(order.map(at => weights[at]), pond(coarse_net))
    == Analysis { ..analysis, shrimp: order.map(at => analysis.shrimp[at]) }
}

test "catches that are shuffled and split get the same answer, to the last bit" (seed: u64) {
  set_time_limit(120s)
  (large, record) = simulated_catches(seed)
  catches = large.map(haul => Catch { ..haul, weights_mg: haul.weights_mg.first_items(6) })

  // Each piece has a catch's position, and the positions of some of its shrimp.
  var rng = random.new(seed), pieces = List<(Int, List<Int>)>()
  for from, haul in catches {
    var order = List.filled_by(haul.weights_mg.size, at => at)
    rng.shuffle(edit order)
    cut = rng.below(order.size + 1)
    pieces += [(from, copy order[..cut]), (from, copy order[cut..])]
  }

  rng.shuffle(edit pieces)
  shuffled = pieces.map(((from, order)) => {
    Catch { weights_mg: order.map(at => catches[from].weights_mg[at]), net: catches[from].net }
  })

  analysis = analyze_catches(catches, record) catch refusal {
    expect analyze_catches(shuffled, record) fails again and again == refusal
    return
  }

  shrimp = pieces.map(((from, order)) => order.map(at => analysis.shrimp[from][at]))
  expect analyze_catches(shuffled, record) == JointAnalysis { ..analysis, shrimp }
}
