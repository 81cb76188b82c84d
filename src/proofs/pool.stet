// Lemmas that lead from catches to their shrimp, and show that their nets have only one order.

part of pool

pub proof fn one_more_catch(catches: [Catch], at: Int, heaviest_believed: Milligrams?) {
  require 0 <= at < catches.size

  spec haul = catches[at]
  claim identical(
    weighed(catches[..at + 1]),
    weighed(catches[..at]) + haul.weights_mg.map(weight => Weighed { weight, net: haul.net }),
  )

  claim identical(
    believed(catches[..at + 1], heaviest_believed),
    believed(catches[..at], heaviest_believed)
      + haul.weights_mg
        .filter(weight => is_believed(weight, heaviest_believed))
        .map(weight => Weighed { weight, net: haul.net }),
  )

  believing_goes_by_weight(haul.weights_mg, haul.net, heaviest_believed)
}

proof fn believing_goes_by_weight(
  weights: [Milligrams],
  net: [NetPoint],
  heaviest_believed: Milligrams?,
) {
  claim identical(
    weights
      .map(weight => Weighed { weight, net })
      .filter(each => not is_set_aside(each.weight, heaviest_believed)),
    weights
      .filter(weight => is_believed(weight, heaviest_believed))
      .map(weight => Weighed { weight, net }),
  )
}

spec fn are_distinct(nets: [Net]) -> Bool {
  every b in 0..nets.size {
    every a in 0..b { nets[a].points != nets[b].points }
  }
}

proof fn keys_can_be_sorted(nets: [Net]) {
  claim is_strict_weak_order(nets, (a, b) => a.key() < b.key())

  prove every a in nets {
    every b in nets {
      every c in nets {
        not (a.key() < b.key() and b.key() < a.key())
          and if a.key() < c.key() { a.key() < b.key() or b.key() < c.key() }
      }
    }
  } by {
    keys_are_ordered(a.key(), b.key(), c.key())
  }
}

proof fn distinct_nets_never_tie(nets: [Net]) {
  require are_distinct(nets), nets.sorted((a, b) => a.key() < b.key())

  claim is_in_order(nets)

  prove every b in 0..nets.size {
    every a in 0..b {
      nets[a].key() < nets[b].key() and not nets[b].key() < nets[a].key()
    }
  } by {
    a_key_decides_the_points(nets[a], nets[b])
    keys_are_ordered(nets[a].key(), nets[b].key(), nets[b].key())
  }
}

pub proof fn shrimp_decide_the_nets(a: [Net], b: [Net], of_a: [Weighed], of_b: [Weighed]) {
  require are_nets_of(a, of_a), is_in_order(a), are_nets_of(b, of_b), is_in_order(b)
  require is_permutation(of_a, of_b)

  claim identical(a, b)

  prove every net in a {
    any other in b { net.points == other.points }
  }

  prove every other in b {
    any net in a { net.points == other.points }
  }

  prove every net in a {
    every other in b {
      if net.points == other.points { identical(net, other) }
    }
  }

  same_members_sorted(a, b, (first, second) => first.key() < second.key())
}

pub proof fn shrimp_come_from_catches(catches: [Catch], heaviest_believed: Milligrams?) {
  claim every each in believed(catches, heaviest_believed) {
    not is_set_aside(each.weight, heaviest_believed) and any haul in catches {
      identical(haul.net, each.net) and haul.weights_mg.has(each.weight)
    }
  }

  claim every haul in catches {
    every weight in haul.weights_mg {
      is_set_aside(weight, heaviest_believed) or any each in believed(catches, heaviest_believed) {
        identical(haul.net, each.net) and each.weight == weight
      }
    }
  }

  if catches.size > 0 {
    shrimp_come_from_catches(catches[..catches.size - 1], heaviest_believed)
  }
}
