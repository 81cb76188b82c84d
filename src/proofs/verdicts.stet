// Lemmas that what a fit says of the sorted sample, it also says of the catches in their own order.

part of verdicts

pub proof fn members_in_any_order(
  fit: Mixture,
  sample: Sample,
  all: [Weighed],
  heaviest_believed: Milligrams?,
  group: Int,
) {
  require is_sample_of(sample, all.filter(each => not is_set_aside(each.weight, heaviest_believed)))
  require 0 <= group < fit.curves.size, fit.suits(sample), not fit.has_collapsed(sample)

  claim member_count(all.map(each => verdict(each, fit, sample, heaviest_believed)), group) >= 3

  counts_are_the_samples(fit, sample, all, heaviest_believed, group)
}

pub proof fn counts_are_the_samples(
  fit: Mixture,
  sample: Sample,
  all: [Weighed],
  heaviest_believed: Milligrams?,
  group: Int,
) {
  require is_sample_of(
    sample,
    all.filter(each => not is_set_aside(each.weight, heaviest_believed)),
  ),
    fit.suits(sample)

  spec said = all.map(each => verdict(each, fit, sample, heaviest_believed))
  spec sorted = sample.shrimp.map(each => fit.membership(each, sample))
  claim member_count(said, group) == member_count(sorted, group)
  claim said.count(each => each.is_stray)
    == all.size - sample.shrimp.size + strays_of(fit, sample, sample.shrimp)

  set_aside_are_strays(fit, sample, all, heaviest_believed, group)
}

// Each weight that's set aside adds one stray, and adds no member to a group.
proof fn set_aside_are_strays(
  fit: Mixture,
  sample: Sample,
  all: [Weighed],
  heaviest_believed: Milligrams?,
  group: Int,
) {
  require fit.suits(sample)

  spec said = all.map(each => verdict(each, fit, sample, heaviest_believed))
  spec kept = all
    .filter(each => not is_set_aside(each.weight, heaviest_believed))
    .map(each => each.among(sample.nets))
  claim member_count(said, group)
    == member_count(kept.map(each => fit.membership(each, sample)), group)
  claim said.count(each => each.is_stray) == all.size - kept.size + strays_of(fit, sample, kept)

  if all.size > 0 {
    set_aside_are_strays(fit, sample, all[..all.size - 1], heaviest_believed, group)
  }
}

pub proof fn two_readings_in_any_order(
  fit: Mixture,
  sample: Sample,
  all: [Weighed],
  heaviest_believed: Milligrams?,
  group: Int,
) {
  require is_sample_of(sample, all.filter(each => not is_set_aside(each.weight, heaviest_believed)))
  require 0 <= group < fit.curves.size, fit.suits(sample), not fit.has_collapsed(sample)

  spec said = all.map(each => verdict(each, fit, sample, heaviest_believed))
  claim has_two_readings(said, all.map(each => each.weight), group)

  // The two shrimp that differ in the sorted sample are both somewhere in the catches too.
  prove every shrimp in sample.shrimp {
    any at in 0..all.size {
      all[at].among(sample.nets) == shrimp and not is_set_aside(shrimp.weight, heaviest_believed)
    }
  }
}
