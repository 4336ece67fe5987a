// Says what a player's entry should be, for claims to use. None of this is built, and it shares
// only types with the code.

part proofs/summaries

import ./pairs { in_order, is_close, is_pair, paired }
import ./rules { Event, Limits }

// An entry whose numbers have no limit.
pub spec data Summary {
  closest: Event,
  squared_distance: Int,
  first_time: Int,
  last_time: Int,
  count: Int,
}

pub spec fn sum_of_squares(across: Int, along: Int) -> Int {
  opaque

  across * across + along * along
}

pub spec fn square(touch: Event, sample: Event) -> Int {
  sum_of_squares(sample.x - touch.x, sample.y - touch.y)
}

pub spec fn delay(touch: Event, sample: Event) -> Int {
  max(sample.time - touch.time, touch.time - sample.time)
}

pub spec fn is_closer(touch: Event, a: Event, b: Event) -> Bool {
  square(touch, a) < square(touch, b)
    or square(touch, a) == square(touch, b) and delay(touch, a) < delay(touch, b)
}

// A sample only wins if it's closer than all that were given before it.
pub spec fn closest_of(touch: Event, samples: [Event]) -> Event? {
  claim (result is none) == samples.is_empty()
  claim if result is some(closest) {
    samples.has(closest) and every sample in samples { not is_closer(touch, sample, closest) }
  }

  last = try samples.last()
  earlier = closest_of(touch, samples[..samples.size - 1]) else return last
  if is_closer(touch, last, earlier) { last } else { earlier }
}

// The entry for one player's pairs, or none if he has none.
pub spec fn summary_of(touch: Event, samples: [Event]) -> Summary? {
  closest = try closest_of(touch, samples)
  Summary {
    closest,
    squared_distance: square(touch, closest),
    first_time: samples[0].time,
    last_time: samples[samples.size - 1].time,
    count: samples.size,
  }
}

pub spec fn own(samples: [Event], id: Int) -> [Event] { samples.filter(sample => sample.id == id) }

// The entry for a player, among all of a touch's pairs.
pub spec fn summary_for(id: Int, touch: Event, samples: [Event]) -> Summary? {
  opaque

  summary_of(touch, own(samples, id))
}

// Two entries for a player as one. The second is for samples that were given later.
pub spec fn merged(touch: Event, first: Summary?, second: Summary?) -> Summary? {
  early = first else return second
  late = second else return first
  best = if (late.squared_distance, delay(touch, late.closest))
      < (early.squared_distance, delay(touch, early.closest)) {
    late
  } else {
    early
  }

  Summary {
    ..best,
    first_time: early.first_time,
    last_time: late.last_time,
    count: early.count + late.count,
  }
}
