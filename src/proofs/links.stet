// What the search for linked nets keeps true as it goes.

part of links

// Each list has just the weights that the net at its position caught.
spec fn lists_weights(lists: [List<Milligrams>], shrimp: [Shrimp]) -> Bool {
  (every each in shrimp { each.net < lists.size and lists[each.net].has(each.weight) })
    and every net, list in lists {
      every weight in list {
        any each in shrimp { each.net == net and each.weight == weight }
      }
    }
}

// No gap lies between the first net and one that was reached.
spec fn is_on_one_side(is_reached: [Bool], sample: Sample) -> Bool {
  is_reached.size == sample.nets.size and every sides: List<Bool> {
    if is_gap(sides, sample) {
      every net in 0..sides.size { not is_reached[net] or sides[net] == sides[0] }
    }
  }
}

// Each net before `end` that's linked to this one was reached.
spec fn has_spread(net: Int, end: Int, is_reached: [Bool], sample: Sample) -> Bool {
  every other in 0..is_reached.size {
    other >= end or is_reached[other] or not has_link(sample, net, other)
  }
}

proof fn a_link_keeps_the_side(from: Size, to: Size, is_reached: [Bool], sample: Sample) {
  require is_on_one_side(is_reached, sample), has_link(sample, from, to), is_reached[from]

  claim is_on_one_side(is_reached.with_item_at(to, true), sample)
}
