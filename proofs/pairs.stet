part of pairs

// A circle is inside the square around it.
pub proof fn is_within_square(across: Int, along: Int, distance: Int) {
  require distance >= 0
  claim if is_within(across, along, distance) {
    -distance <= across <= distance and -distance <= along <= distance
  }
}

pub proof fn split_order(first: [Event], second: [Event]) {
  claim in_order(first + second)
    == (in_order(first) and in_order(second) and every a in first {
      every b in second { a.time <= b.time }
    })
}

pub proof fn keeps_order(touch: Event, samples: [Event], sample: Event, limits: Limits) {
  spec found = paired(touch, samples, limits)

  decreases samples.size

  claim found.count_of(sample)
    == if is_pair(touch, sample, limits) { samples.count_of(sample) } else { 0 }
  claim if in_order(samples) { in_order(found) }

  if samples.last() is some(last) {
    earlier = samples[..samples.size - 1]
    keeps_order(touch, earlier, sample, limits)
    prove samples == earlier + [last]
    split_order(earlier, [last])
    split_order(paired(touch, earlier, limits), [last])
  }
}

pub proof fn has_all_pairs_between(
  touch: Event,
  samples: [Event],
  limits: Limits,
  first: Int,
  end: Int,
) {
  require 0 <= first <= end <= samples.size
  require every k in 0..samples.size {
    if is_pair(touch, samples[k], limits) { first <= k < end }
  }

  claim paired(touch, samples[first..end], limits) == paired(touch, samples, limits)
}
