// Says what the join's answer is, for claims to use. None of this is built, and it shares only
// types with the code.

part proofs/pairs

import ./rules { Event, Limits }

pub spec fn is_within(across: Int, along: Int, distance: Int) -> Bool {
  opaque

  across * across + along * along <= distance * distance
}

pub spec fn is_close(touch: Event, sample: Event, limits: Limits) -> Bool {
  is_within(sample.x - touch.x, sample.y - touch.y, limits.distance)
}

pub spec fn is_pair(touch: Event, sample: Event, limits: Limits) -> Bool {
  -limits.time <= sample.time - touch.time <= limits.time and is_close(touch, sample, limits)
}

// The samples that a touch should be paired with, each once and in the order they were given.
pub spec fn paired(touch: Event, samples: [Event], limits: Limits) -> [Event] {
  samples.filter(sample => is_pair(touch, sample, limits))
}

pub spec fn in_order(events: [Event]) -> Bool {
  every j in 0..events.size {
    every i in 0..j { events[i].time <= events[j].time }
  }
}

// The same, for each of some touches.
pub spec fn lists_for(touches: [Event], samples: [Event], limits: Limits) -> [List<Event>] {
  touches.map(touch => paired(touch, samples, limits))
}

// Whether no event is more than `allowance` behind any that comes before it.
pub spec fn nearly_in_order(events: [Event], allowance: Int) -> Bool {
  every j in 0..events.size {
    every i in 0..j { events[i].time - events[j].time <= allowance }
  }
}

// Whether some events are in order, and could come between two frontiers of their stream.
pub spec fn is_between(since: Int, events: [Event], until: Int) -> Bool {
  since <= until and in_order(events) and every event in events { since <= event.time <= until }
}

// The same, for events that have an allowance, and so may be that far ahead of their frontier.
pub spec fn is_nearly_between(since: Int, events: [Event], until: Int, allowance: Int) -> Bool {
  since <= until
    and nearly_in_order(events, allowance)
    and every event in events { since <= event.time <= until + allowance }
}

// The frontier in front of some events, if `until` is the one behind them.
pub spec fn start_of(events: [Event], until: Int) -> Int {
  if events.is_empty() { until } else { events[0].time }
}
