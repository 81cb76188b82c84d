// How hard each net has to be fished to get its catch from a given pond.
//
// Nets that are fished with those efforts act as one blended net, so a curve can be refitted as if
// there were only that one. A fit that's better for the blend is better for the separate catches.

// One curve, as the nets see it.
pub data Stock {
  // How many shrimp it has in the pond, in a unit that's the same for all the curves.
  size: F64,
  // The fraction of them that each net would catch.
  caught: List<F64>,
  // How many sampled shrimp it's responsible for.
  credited: F64,
}

// What a net catches of far curves rounds to 0, and then its shrimp are strays. Dividing by this
// instead gives the curves no part in them, where dividing by 0 would spoil the whole fit.
pub const least_yield = 1e-250

// If no net catches two curves, rounding is all that would move their sizes. So this fraction of a
// curve's shrimp is added to its variance, which only shortens a step.
const damping = 1e-9

// `counts` has the number of shrimp that each net caught, strays apart.
pub fn efforts(take stocks: List<Stock>, counts: [F64]) -> List<F64> {
  // Without this, the sizes would take thousands of rounds to settle where nets hardly overlap.
  for at in 0..stocks.size { stocks[at].size *= growth(stocks[at], stocks, counts) }

  pond = stocks.sum(stock => stock.size)
  for edit stock in stocks { stock.size /= pond }

  total = counts.sum()
  List.filled_by(counts.size, net => counts[net] / total / yield_of(stocks, net))
}

// Returns a factor that takes a curve's size toward the one at which the nets would catch as many
// as it's credited with. It's Newton's step near that size, and never overshoots.
fn growth(stock: Stock, stocks: [Stock], counts: [F64]) -> F64 {
  var gap = stock.credited, variance = damping * (1.0 + stock.credited)
  for net, count in counts {
    share = stock.size * stock.caught[net] / yield_of(stocks, net)
    gap -= count * share
    variance += count * share * (1.0 - share)
  }

  if gap > 0.0 { (variance + gap) / variance } else { variance / (variance - gap) }
}

fn yield_of(stocks: [Stock], net: Size) -> F64 {
  max(stocks.sum(stock => stock.size * stock.caught[net]), least_yield)
}
