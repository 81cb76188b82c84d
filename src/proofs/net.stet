// Lemmas that lead from a net's bands back to the points that it was made from.

part of net

pub proof fn a_chance_needs_a_point(net: Net, given: [NetPoint], weight_mg: u32, scale_step: u32) {
  require net.points == given, scale_step >= 1

  claim if net.reaches(weight_mg, scale_step) { can_catch(given, weight_mg, scale_step) }

  points = net.points
  half_step = F64(scale_step) / 2.0
  best = points.map(point => point.chance).max() else 0.0
  prove best > 0.0
  prove every at, band in net.bands {
    if band_reaches(band, weight_mg, scale_step) { can_catch(points, weight_mg, scale_step) }
  } by {
    // A factor that isn't 0 comes from a chance that isn't, either at the band's light end,
    zero_scales_to_zero(points[max(at - 1, 0)].chance, best)

    // or at its heavy end.
    zero_scales_to_zero(points[min(at, points.size - 1)].chance, best)
    band_is_on_both_slopes(band, points, at, F64(weight_mg) - half_step, F64(weight_mg) + half_step)
  }
}

proof fn band_is_on_both_slopes(band: Band, points: [NetPoint], at: Int, low: F64, high: F64) {
  require joins(band, points, at), band.low < high, low < band.high
  require every next in 1..points.size { points[next - 1].weight_mg < points[next].weight_mg }

  claim slope_overlaps(points, max(at - 1, 0), low, high)
  claim slope_overlaps(points, min(at, points.size - 1), low, high)
}

proof fn zero_scales_to_zero(chance: F64, best: F64) {
  require best > 0.0

  claim if chance == 0.0 { chance / best == 0.0 }
}

pub proof fn a_key_decides_the_points(a: Net, b: Net) {
  claim if a.key() == b.key() { a.points == b.points }
}

pub proof fn keys_are_ordered(a: NetKey, b: NetKey, c: NetKey) {
  claim a < b or b < a or a == b
  claim not (a < b and b < a)
  claim if a < c { a < b or b < c }
}
