// Speeds up a fit by leaping ahead of its rounds. Where curves overlap, one leap can save hundreds.

import ./course { Course }
import ./mixture { Curve, Mixture }
import ./sample { Sample }

// The limit on a leap's length starts at this. It grows by a factor each time that it's reached,
// and shrinks when a leap fails.
const first_leap = 4.0
const leap_growth = 4.0

// Takes the leaps of one fit, and keeps the limit on the next one's length.
pub type Leaper { longest: F64 }

pub fn Leaper.new() -> Leaper { Leaper { longest: first_leap } }

// Takes two rounds, and then leaps along the course that they began, if that's better. Returns true
// if the fit has converged.
pub fn Leaper.leap(edit self, edit fit: Mixture, sample: Sample) -> Bool {
  claim fit.curves.size == (old fit).curves.size
  claim if (old fit).suits(sample) { fit.suits(sample) }

  var positions: List<List<F64>> = [position_of(fit)]
  for _ in 0..2 {
    if fit.climb(sample) { return true }
    positions.push(position_of(fit))
  }

  ahead = Course(positions[0], positions[1], positions[2])
  length = min(ahead.length(), @longest)

  // A leap lands a little off the ridge, so it's judged after one more round.
  landed = moved_to(fit, ahead.after(length), sample).improved(sample, 1)
  if landed.log_likelihood.is_finite() and landed.log_likelihood > fit.log_likelihood {
    fit = landed
    if length == @longest { @longest *= leap_growth }
  } else {
    @longest = (length / leap_growth).max_ignoring_nan(first_leap)
  }

  false
}

// Returns the logarithms of each curve's mean, spread and catch share.
fn position_of(fit: Mixture) -> List<F64> {
  var numbers = List<F64>()
  for curve in fit.curves {
    numbers += [curve.bell.mean, curve.bell.spread, curve.catch_share]
  }

  numbers.map(number => number.ln())
}

fn moved_to(fit: Mixture, position: [F64], sample: Sample) -> Mixture {
  claim result.curves.size == fit.curves.size and result.suits(sample)

  numbers = position.map(logarithm => logarithm.exp())
  shares = List.filled_by(fit.curves.size, at => numbers[3 * at + 2])
  efforts = fit.efforts()
  curves = List.filled_by(fit.curves.size, at => {
    bell = sample.allowed_bell(numbers[3 * at], numbers[3 * at + 1])
    Curve(bell, shares[at] / shares.sum(), sample.nets, efforts)
  })

  Mixture(curves, sample)
}
