// What the farm knows about a pond, apart from the sample. It's one idea in two shapes.
//
// `analyze_catches` takes a `PondFacts`, which has no net, since each catch brings its own. The
// library works from that. `analyze` takes a `Pond`, which adds the one net. It repeats the other
// fields, and doesn't hold a `PondFacts`, because Rust callers build both of them field by field.

import ./harvest { Population, SmallestLot }
import ./net { NetPoint }
import ./sample { Milligrams }

// What the farm knows about a pond that was sampled with one net.
pub data Pond {
  // How many shrimp are in the pond.
  population: Population,
  // The net's chance of catching each size, lightest first. It runs in a straight line from each
  // point to the next, and is level beyond the ends. So one point means a net with no bias.
  net: List<NetPoint>,
  // What the weights were rounded to, such as 100 for a scale that shows tenths of a gram.
  scale_step_mg: Milligrams,
  // The weights at which one sale grade ends and the next begins, lightest first.
  grade_limits_mg: List<Milligrams>,
  // Any weight above this is set aside: it's marked as a stray, and left out of everything else.
  heaviest_believed_mg: Milligrams? = none,
  // A grade with fewer shrimp than this is sold with the next lighter one, if there is one.
  smallest_lot: SmallestLot? = none,
}

// What all the catches from a pond share. These are as in a `Pond`.
pub data PondFacts {
  population: Population,
  scale_step_mg: Milligrams,
  grade_limits_mg: List<Milligrams>,
  heaviest_believed_mg: Milligrams? = none,
  smallest_lot: SmallestLot? = none,
}

pub fn Pond.facts(self) -> PondFacts {
  PondFacts {
    population: @population,
    scale_step_mg: @scale_step_mg,
    grade_limits_mg: @grade_limits_mg,
    heaviest_believed_mg: @heaviest_believed_mg,
    smallest_lot: @smallest_lot,
  }
}
