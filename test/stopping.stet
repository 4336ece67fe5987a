// Stops joins whose threads are busy and never wait. The tests can't, since their time stands still
// while code runs.

import handshake { Chunk, Event, Limits, Options }
import random
import tasks
import ./support/checks { verify }
import ./support/stops { Form, Stop, Unplugged, compute, idle, stop_after }

// The part of the join that has far more to do than `patience` allows.
type Busy = source | workers | reader

const delay = 200ms
const patience = 3s

// Every touch is compared with every sample, though none is near.
fn first_chunk(busy: Busy) -> Chunk {
  (touches, samples) = if busy is :workers { (200_000, 500_000) } else { (5000, 0) }
  Chunk {
    touches: scattered(touches, odd: 0),
    samples: scattered(samples, odd: 1),
    no_sample_before: 1,
  }
}

fn scattered(count: Size, odd: Int) -> List<Event> {
  var rng = random.new(odd)
  List.filled_by(count, id => {
    Event { time: 0, id, x: i32(2 * rng.below(5250) + odd), y: i32(rng.below(6800)) }
  })
}

fn next_chunk(edit given: Int, busy: Busy) -> Chunk {
  given += 1
  if given == 1 { return first_chunk(busy) }
  if busy is :source {
    // It's fast at first, which mustn't make it slower to stop.
    if given > 1000 { compute(5ms) }
  } else {
    _ = tasks.sleep(1h)
  }

  Chunk {}
}

// The reader is the one to fail, since a source's failure waits for the due touches.
fn read_touch(earlier: Int, busy: Busy, stop: Stop) {
  match busy {
    :source => idle(stop, delay)
    :workers => if stop is :failure { idle(stop, delay) }
    :reader => if stop is :failure and earlier >= 40 { fail Unplugged {} } else { compute(5ms) }
  }
}

fn check(form: Form, busy: Busy, stop: Stop) {
  start = Clock.monotonic()
  ending = stop_after(stop, delay, () => {
    form.fold(
      Limits { time: 0, distance: 0 },
      open: () => 0,
      next: (edit given) => next_chunk(edit given, busy),
      read: earlier => read_touch(earlier, busy, stop),
      options: Options { room: 10_000, touch_batch: if busy is :workers { 64 } else { 5000 } },
    )
  }) else panic("the source has no end")

  took = Clock.monotonic() - start
  what = "a {stop.name} with the {busy.name} busy: ended by a {ending.name} after {took}"
  verify(ending == stop and took <= patience, "{form.name}, {what}")
}

fn main() {
  for form in Form.all {
    for busy in Busy.all {
      for stop in Stop.all { check(form, busy, stop) }
    }
  }
}
