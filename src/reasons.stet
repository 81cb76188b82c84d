// What has to be true of a record, for each reason that it can be refused. Only claims use this.

import ./facts { PondFacts }
import ./net { is_sound }
import ./pool { Catch, believed, is_set_aside, weighed }
import ./problem { Refusal }
import ./sample { is_mostly_under }
import ./strays { is_too_many }

pub spec fn is_true_of(catches: [Catch], pond: PondFacts, refusal: Refusal) -> Bool {
  weights = believed(catches, pond.heaviest_believed_mg).map(each => each.weight)
  (total, limits) = (weighed(catches).size, pond.grade_limits_mg)
  match refusal {
    // That the net really can't catch it is left to tests.
    :in_catch(at, :uncatchable(named)) => at < catches.size
      and catches[at].weights_mg.any(weight => {
        weight == named and not is_set_aside(weight, pond.heaviest_believed_mg)
      })
    :in_catch(at, problem) => at < catches.size
      and net.is_fault_of(catches[at].net, problem)
      and every earlier in 0..at { is_sound(catches[earlier].net) }
    // That there's a gap between the nets is proved in links.stet.
    :unlinked => true
    :overall(:limits_out_of_order(at)) => 1 <= at < limits.size and limits[at] <= limits[at - 1]
    :overall(:too_few_shrimp) => weights.size < 3
    :overall(:step_too_large(named)) => named == pond.scale_step_mg
      and weights.size >= 3
      and is_mostly_under(weights, pond.scale_step_mg)
    :overall(:one_reading) => any common in weights { 2 * weights.count_of(common) > weights.size }
    // That they're a group of their own depends on the search, and is left to tests.
    :overall(:flat_group(named)) => any common in weights {
      common == named and weights.count_of(common) >= 3
    }
    // This depends on the search, and is left to tests too.
    :overall(:no_fit) => true
    :overall(:too_many_strays(count)) =>
      is_too_many(count, total) and total - weights.size <= count <= total
    :overall(_) => false
  }
}
