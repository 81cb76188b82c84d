// Why a record can't be analyzed. A position counts from 0.
pub type Problem =
  // The net has no points, or all of its chances are 0.
  | net_catches_nothing
  // The chance at this position in the net isn't a number from 0 to 1.
  | bad_chance(Size)
  // The point at this position in the net isn't heavier than the one before it.
  | net_out_of_order(Size)
  // The sample has fewer than three shrimp that aren't set aside, so that even one group would
  // collapse.
  | too_few_shrimp
  // Over half of the believed weights are under the scale's step, which is this many milligrams.
  | step_too_large(u32)
  // The sample has a shrimp of this many milligrams, which the net is said never to catch.
  | uncatchable(u32)
  // The grade limit at this position isn't heavier than the one before it.
  | limits_out_of_order(Size)
  // Not even one curve could be fitted, because the net's chances make the sample all but
  // impossible.
  | no_fit
  // So many of the shrimp read the same that even one group would be just that reading. It takes a
  // finer scale, or more shrimp, to show how the pond's weights spread.
  | one_reading
  // The shrimp that read this many milligrams are plainly a group of their own. But a group can't
  // be just one reading, and an answer without it would be wrong. The cure is the same.
  | flat_group(u32)
  // This many shrimp would be strays, which is over four and over a tenth of the sample. A harvest
  // that left them out could be far from the pond's. If those that are set aside are too many by
  // themselves, it's just their number.
  | too_many_strays(Size)

Problem is Shown {
  fn text(self) -> Text {
    match self {
      :net_catches_nothing => "the net has no chance of catching any size"
      :bad_chance(at) => "the chance at net point {at + 1} isn't from 0 to 1"
      :net_out_of_order(at) => "net point {at + 1} isn't heavier than the one before it"
      :too_few_shrimp => "a sample needs at least three shrimp"
      :step_too_large(mg) =>
        "over half of the weights are under the scale's step of {mg} mg, so check its unit"
      :uncatchable(mg) => "a shrimp of {mg} mg was caught, but the net's chance of that is 0"
      :limits_out_of_order(at) => "grade limit {at + 1} isn't heavier than the one before it"
      :no_fit => "no bell curve explains this sample with this net"
      :one_reading => "too many of the shrimp read the same, so weigh more or use a finer scale"
      :flat_group(mg) => "a whole group of shrimp reads {mg} mg, so weigh more or use a finer scale"
      :too_many_strays(count) =>
        "{count} shrimp would be strays, so check the weights, the heaviest believed and the net"
    }
  }
}

// Why some catches can't be analyzed together.
pub type Refusal =
  // The catch at this position is the first whose net has this fault, or the first in which this
  // weight is uncatchable.
  | in_catch(Size, Problem)
  // The nets don't overlap where shrimp were caught, so the groups' shares would be a guess.
  | unlinked
  // Any other problem is with the grade limits, or with all the catches together.
  | overall(Problem)

Refusal is Shown {
  fn text(self) -> Text {
    match self {
      :in_catch(at, problem) => "catch {at + 1}: {problem}"
      :unlinked => "the catches can't be compared, so add a catch from a net that overlaps them"
      :overall(problem) => "{problem}"
    }
  }
}
