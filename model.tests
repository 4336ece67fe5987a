// The join as the spec words it, and inputs to compare it on. It shares only types with the code.

import random
import ./batches { Pairing, TouchBatch }
import ./rules { Event, Limits }

// Tries every touch against every sample.
pub fn plain_join(touches: [Event], samples: [Event], limits: Limits) -> List<Pairing> {
  touches.map(touch => Pairing { touch, samples: samples.filter(s => is_pair(touch, s, limits)) })
}

fn is_pair(touch: Event, sample: Event, limits: Limits) -> Bool {
  delay = i128(sample.time) - i128(touch.time)
  dx = i128(sample.x) - i128(touch.x)
  dy = i128(sample.y) - i128(touch.y)
  radius = i128(limits.distance)
  -i128(limits.time) <= delay <= i128(limits.time) and dx * dx + dy * dy <= radius * radius
}

pub data Game { touches: List<Event>, samples: List<Event>, limits: Limits }

pub fn Game.pairings(self) -> List<Pairing> { plain_join(@touches, @samples, @limits) }

// Returns a game on a tiny pitch, so that many events are right at a limit.
pub fn crowded_game(edit rng: random.Rng, max_events: Size) -> Game {
  Game {
    touches: crowded_stream(edit rng, max_events),
    samples: crowded_stream(edit rng, max_events),
    limits: Limits { time: [0, 1, 5, 12, 40, 1000][rng.below(6)], distance: u32(rng.below(8)) },
  }
}

// The events come in bursts and ties, with some long silences. Each has an id of its own.
fn crowded_stream(edit rng: random.Rng, max_events: Size) -> List<Event> {
  max_step = rng.between(1, 4)
  var events = List<Event>(), time = rng.between(-20, 20)
  for id in 0..rng.between(0, max_events) {
    time += if rng.chance(0.03) { rng.below(60) } else { rng.between(0, max_step) }
    events.push(Event { time, id, x: i32(rng.between(-4, 4)), y: i32(rng.between(-4, 4)) })
  }

  events
}

// Returns a game in which the ball creeps along and sometimes jumps, at any scale of time and
// space, and often at the very edge of the coordinates.
pub fn roaming_game(edit rng: random.Rng, max_events: Size) -> Game {
  step = [1, 40, 1500, 3000, 1 << 27][rng.below(5)]
  tick = [1, 1000, 1 << 45][rng.below(3)]
  corner = [0, Int(i32.min_value()), i32.max_value() - 15 * step][rng.below(3)]
  Game {
    touches: roaming_stream(edit rng, max_events, tick, corner, step, jumps: 0.02),
    samples: roaming_stream(edit rng, max_events, tick, corner, step, jumps: 0.5),
    limits: Limits {
      time: tick * [1, 4, 30, 500][rng.below(4)],
      distance: u32(step * rng.below(6)),
    },
  }
}

// The events are on a grid of 16 by 16 places, and `jumps` is the chance that one is anywhere on
// it.
fn roaming_stream(
  edit rng: random.Rng,
  max_events: Size,
  tick: Int,
  corner: Int,
  step: Int,
  jumps: F64,
) -> List<Event> {
  var time = 0, x = 8, y = 8
  List.filled_by(rng.between(0, max_events), id => {
    time += tick * (if rng.chance(0.005) { rng.below(200) } else { rng.below(2) })
    if rng.chance(jumps) { (x, y) = (rng.below(16), rng.below(16)) }
    if rng.chance(0.05) { x = (x + 1) % 16 }
    Event { time, id, x: i32(corner + x * step), y: i32(corner + y * step) }
  })
}

// Returns any events as a stream.
pub fn in_time_order(events: [Event]) -> List<Event> { events.sorted_by(event => event.time) }

// Returns what has been found for a batch so far.
pub fn pairings_of(batch: TouchBatch) -> List<Pairing> {
  var pairings = List<Pairing>()
  batch.each_pairing(pairing => pairings.push(pairing))
  pairings
}
