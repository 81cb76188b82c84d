// Lemmas that lead from a net's bands back to the points that it was made from.

part of net

pub proof fn a_chance_needs_a_point(net: Net, points: [NetPoint], weight_mg: u32, scale_step: u32) {
  require net.follows(points), scale_step >= 1, points.any(point => point.chance > 0.0)
  require every point in points { 0.0 <= point.chance <= 1.0 }
  require every at in 1..points.size { points[at - 1].weight_mg < points[at].weight_mg }

  claim if net.reaches(weight_mg, scale_step) { can_catch(points, weight_mg, scale_step) }

  half_step = F64(scale_step) / 2.0
  best = points.map(point => point.chance).max() else 0.0
  prove best > 0.0
  prove every at, band in net.bands {
    if band_reaches(band, weight_mg, scale_step) { can_catch(points, weight_mg, scale_step) }
  } by {
    zero_scales_to_zero(points[max(at - 1, 0)].chance, best)
    zero_scales_to_zero(points[min(at, points.size - 1)].chance, best)
    band_is_on_both_slopes(band, points, at, F64(weight_mg) - half_step, F64(weight_mg) + half_step)
  }
}

proof fn band_is_on_both_slopes(band: Band, points: [NetPoint], at: Int, low: F64, high: F64) {
  require joins(band, points, at), band.low < high, low < band.high
  require every next in 1..points.size { points[next - 1].weight_mg < points[next].weight_mg }

  claim slope_overlaps(points, max(at - 1, 0), low, high)
  claim slope_overlaps(points, min(at, points.size - 1), low, high)

  prove if at >= 2 {
    F64(points[at - 2].weight_mg) <= F64(points[at - 1].weight_mg)
  }

  prove if at + 1 < points.size { F64(points[at].weight_mg) <= F64(points[at + 1].weight_mg) }
}

proof fn zero_scales_to_zero(chance: F64, best: F64) {
  require best > 0.0

  claim if chance == 0.0 { chance / best == 0.0 }
}
