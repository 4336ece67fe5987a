part of search

// A touch, and the one before it in its spell.
spec data Step { last: Event?, touch: Event, limits: Limits }

spec fn pairs_with(touch: Event?, sample: Event, limits: Limits) -> Bool {
  touch is some(center) and is_pair(center, sample, limits)
}

spec fn paired_if_any(touch: Event?, samples: [Event], limits: Limits) -> [Event] {
  if touch is some(center) { paired(center, samples, limits) } else { [] }
}

// The candidates in the blocks `from..to`.
spec fn blocks(candidates: [Event], from: Int, to: Int) -> [Event] {
  if not (0 <= from <= to) { return [] }
  candidates[min(from * block_size, candidates.size)..min(to * block_size, candidates.size)]
}

// Whether a mask says which of a block's candidates are near a touch. The padding's bits are free.
spec fn tells_distance(
  mask: u64,
  touch: Event,
  candidates: [Event],
  number: Int,
  limits: Limits,
) -> Bool {
  every k in 0..block_size {
    if 0 <= number * block_size + k < candidates.size {
      has_bit(mask, k) == is_close(touch, candidates[number * block_size + k], limits)
    }
  }
}

// Whether a mask says which of a block's candidates are paired with a touch.
spec fn tells_pairs(
  mask: u64,
  touch: Event?,
  candidates: [Event],
  number: Int,
  limits: Limits,
) -> Bool {
  every k in 0..block_size {
    has_bit(mask, k)
      == (0 <= number * block_size + k < candidates.size
        and pairs_with(touch, candidates[number * block_size + k], limits))
  }
}

// Whether `first..end` are just the candidates within a touch's time limit.
spec fn is_window(
  first: Int,
  end: Int,
  touch: Event?,
  candidates: [Event],
  limits: Limits,
) -> Bool {
  center = touch else return first == 0 and end == 0
  0 <= first <= end <= candidates.size and every k in 0..candidates.size {
    (k < first) == (candidates[k].time < center.time - limits.time)
      and (k < end) == (candidates[k].time <= center.time + limits.time)
  }
}

// The blocks outside a touch's window have none of its pairs.
proof fn is_outside(
  first: Int,
  end: Int,
  touch: Event?,
  candidates: [Event],
  limits: Limits,
  from: Int,
  to: Int,
) {
  require is_window(first, end, touch, candidates, limits)
  require 0 <= from * block_size <= first, end <= to * block_size
  claim paired_if_any(touch, blocks(candidates, from, to), limits)
    == paired_if_any(touch, candidates, limits)

  if touch is some(center) {
    (start, stop) = (min(from * block_size, candidates.size), min(to * block_size, candidates.size))
    filter_none(candidates[..start], sample => is_pair(center, sample, limits))
  }
}

proof fn one_block(
  mask: u64,
  touch: Event?,
  candidates: [Event],
  from: Int,
  number: Int,
  to: Int,
  limits: Limits,
) {
  require 0 <= from <= number < to, number * block_size < candidates.size
  require tells_pairs(mask, touch, candidates, number, limits)

  spec rest = candidates[number * block_size..]

  claim fits(mask, rest.size)
  claim paired_if_any(touch, blocks(candidates, from, number + 1), limits)
    == paired_if_any(touch, blocks(candidates, from, number), limits) + marked(rest, mask)
  claim paired_if_any(touch, blocks(candidates, number, to), limits)
    == marked(rest, mask) + paired_if_any(touch, blocks(candidates, number + 1, to), limits)

  this = blocks(candidates, number, number + 1)
  marks.ignores_later_events(this, rest, mask)
  prove marked(this, mask) == paired_if_any(touch, this, limits) by {
    if touch is some(center) {
      marks.is_filter(this, mask, 0, sample => is_pair(center, sample, limits))
    } else {
      marks.is_filter(this, mask, 0, _ => false)
    }
  }

  prove blocks(candidates, from, number + 1) == blocks(candidates, from, number) + this
  prove blocks(candidates, number, to) == this + blocks(candidates, number + 1, to)
}

spec fn all_before(stretches: [Stretch], time: Int) -> Bool {
  every sample in samples_of(stretches) { sample.time < time }
}

proof fn locate(stretches: [Stretch], index: Int) {
  require 0 <= index < stretches.size

  spec all = samples_of(stretches)
  spec seen = samples_of(stretches[..index])
  spec next = stretches[index].samples

  claim samples_of(stretches[..index + 1]) == seen + next
  claim (seen + next).is_prefix_of(all) and seen.is_prefix_of(all)
  claim if next.size > 0 { all[seen.size] == next[0] }
  claim if in_order(all) { in_order(seen + next) and in_order(next) }
}

// What's picked for a spell has all of its touches' pairs.
proof fn serves_a_spell(
  touches: [Event],
  sought: Sought,
  picked: [Event],
  samples: [Event],
  limits: Limits,
) {
  require sought.is_met(picked, samples)
  require every touch in touches {
    surrounds(sought.area, touch, limits.distance)
      and sought.earliest <= max(touch.time - limits.time, Int.min_value())
      and sought.latest >= min(touch.time + limits.time, Int.max_value())
  }

  claim in_order(picked)
    and lists_for(touches, picked, limits) == lists_for(touches, samples, limits)

  prove every touch in touches {
    paired(touch, picked, limits) == paired(touch, samples, limits)
  } by {
    has_all_pairs(touch, sought, picked, limits)
  }
}

proof fn has_all_pairs(touch: Event, sought: Sought, samples: [Event], limits: Limits) {
  require surrounds(sought.area, touch, limits.distance)
  require sought.earliest <= max(touch.time - limits.time, Int.min_value())
  require sought.latest >= min(touch.time + limits.time, Int.max_value())
  decreases samples.size
  claim paired(touch, sought.among(samples), limits) == paired(touch, samples, limits)

  if samples.last() is some(sample) {
    has_all_pairs(touch, sought, samples[..samples.size - 1], limits)
    pairs.is_within_square(sample.x - touch.x, sample.y - touch.y, limits.distance)
  }
}
