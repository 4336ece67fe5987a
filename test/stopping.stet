// Stops joins whose threads are busy and never wait. The tests can't, since their time stands still
// while code runs.

import handshake { Event, Limits, Options }
import random
import tasks

// Any of these joins would take many times this long to finish what it has in hand.
const patience = 3s

data TooSlow { what: Text, took: Duration }

// Every touch is compared with every sample, though none is near, and there's room for all of them
// in the chain.
fn busy_workers() {
  (touches, samples) = (scattered(200_000, odd: 0), scattered(500_000, odd: 1))
  options = Options { room: 10_000, touch_batch: 64 }
  _ = handshake.join(touches, samples, Limits { time: 0, distance: 0 }, options)
}

fn scattered(count: Size, odd: Int) -> List<Event> {
  var rng = random.new(odd)
  List.filled_by(count, id => {
    Event { time: 0, id, x: i32(2 * rng.below(5250) + odd), y: i32(rng.below(6800)) }
  })
}

fn main() {
  start = Clock.monotonic()
  tasks.limit_waits(200ms, busy_workers) catch tasks.CancelReason(_) {}
  took = Clock.monotonic() - start
  if took > patience { fail TooSlow { what: "a deadline stops busy workers", took } }
}
