// Says which events a mask stands for. Only proofs use this.

import masks
import ./rules { Event }

// The events whose bits are set in `mask`, in order.
pub spec fn marked(events: [Event], mask: u64) -> [Event] {
  decreases mask
  claim result.size == mask.count_ones()

  if mask == 0 { return [] }
  first = events.get(masks.first_set_bit(mask)) else Event { time: 0, id: 0, x: 0, y: 0 }
  [first] + marked(events, masks.clear_first_set_bit(mask))
}

// Whether each of a mask's bits has one of `count` events to stand for.
pub spec fn fits(mask: u64, count: Int) -> Bool {
  every k in 0..64 {
    if has_bit(mask, k) { k < count }
  }
}

pub proof fn ignores_later_events(events: [Event], longer: [Event], mask: u64) {
  decreases mask
  claim if events.is_prefix_of(longer) and fits(mask, events.size) {
    marked(longer, mask) == marked(events, mask)
  }

  if mask != 0 {
    ignores_later_events(events, longer, masks.clear_first_set_bit(mask))
  }
}

// `low` has all the bits below some position.
pub proof fn split(events: [Event], mask: u64, low: u64) {
  require low & (low +% 1) == 0
  decreases mask
  claim marked(events, mask) == marked(events, mask & low) + marked(events, mask & ~low)

  rest = masks.clear_first_set_bit(mask)
  if mask & low == 0 {
    prove mask & ~low == mask by bits
  } else {
    prove masks.first_set_bit(mask & low) == masks.first_set_bit(mask) by bits
    prove masks.clear_first_set_bit(mask & low) == rest & low by bits
    prove rest & ~low == mask & ~low by bits
    split(events, rest, low)
    prove marked(events, mask) == marked(events, mask)[..1] + marked(events, rest)
    prove marked(events, mask & low) == marked(events, mask)[..1] + marked(events, rest & low)
  }
}

// A mask with a bit for each event from `from` on that passes a test stands for just those.
pub proof fn is_filter(events: [Event], mask: u64, from: Int, passes: fn(Event) -> Bool) {
  require 0 <= from <= 64, from <= events.size
  require every k in 0..64 {
    has_bit(mask, k) == (from <= k < events.size and passes(events[k]))
  }

  decreases 64 - from
  claim marked(events, mask) == events[from..min(events.size, 64)].filter(passes)

  end = min(events.size, 64)
  if from == end {} else {
    prove events[from..end] == [events[from]] + events[from + 1..end]
    if passes(events[from]) {
      prove masks.first_set_bit(mask) == from
      is_filter(events, masks.clear_first_set_bit(mask), from + 1, passes)
    } else {
      is_filter(events, mask, from + 1, passes)
    }
  }
}
