// Stops joins whose threads are busy and never wait. The tests can't, since their time stands still
// while code runs.

import handshake { Chunk, Event, Limits, Options }
import random
import tasks
import ./support/checks { verify }

// The part of the join that has far more to do than `patience` allows.
type Busy = source | workers | reader
type Form = pairs | players
type Stop = deadline | cancel | failure

const delay = 200ms
const patience = 3s

data Unplugged {}

// Every touch is compared with every sample, though none is near.
fn first_chunk(busy: Busy) -> Chunk {
  (touches, samples) = if busy is :workers { (200_000, 500_000) } else { (5000, 0) }
  Chunk {
    touches: scattered(touches, odd: 0),
    samples: scattered(samples, odd: 1),
    no_sample_before: 1,
  }
}

fn scattered(count: Size, odd: Int) -> List<Event> {
  var rng = random.new(odd)
  List.filled_by(count, id => {
    Event { time: 0, id, x: i32(2 * rng.below(5250) + odd), y: i32(rng.below(6800)) }
  })
}

fn compute(time: Duration) {
  start = Clock.monotonic()
  while Clock.monotonic() - start < time {}
}

// The reader is the one to fail, since a source's failure waits for the due touches.
fn run(form: Form, busy: Busy, stop: Stop) {
  limits = Limits { time: 0, distance: 0 }
  options = Options { room: 10_000, touch_batch: if busy is :workers { 64 } else { 5000 } }
  _ = match form {
    :pairs => handshake.fold(
      limits,
      open: () => 0,
      next: (edit given) => next_chunk(edit given, busy),
      initial: 0,
      add: (edit touches, _) => read_touch(edit touches, busy, stop),
      options,
    )
    :players => handshake.fold_players(
      limits,
      open: () => 0,
      next: (edit given) => next_chunk(edit given, busy),
      initial: 0,
      add: (edit touches, _) => read_touch(edit touches, busy, stop),
      options,
    )
  }
}

fn next_chunk(edit given: Int, busy: Busy) -> Chunk {
  given += 1
  if given == 1 { return first_chunk(busy) }
  if busy is :source {
    // It begins in a hurry, which makes it look for a cancel less often.
    if given > 1000 { compute(5ms) }
  } else {
    _ = tasks.sleep(1h)
  }

  Chunk {}
}

fn read_touch(edit touches: Int, busy: Busy, stop: Stop) {
  touches += 1
  match busy {
    :source => idle(stop)
    :workers => if stop is :failure { idle(stop) }
    :reader => if stop is :failure and touches > 40 { fail Unplugged {} } else { compute(5ms) }
  }
}

fn idle(stop: Stop) {
  _ = tasks.sleep(if stop is :failure { delay } else { 1h })
  if stop is :failure { fail Unplugged {} }
}

// Returns what ended the join.
fn stopped(form: Form, busy: Busy, stop: Stop) -> Stop {
  tasks.limit_waits(
    if stop is :deadline { delay } else { 1h },
    () => tasks.cancel_when(
      () => run(form, busy, stop),
      () => {
        _ = tasks.sleep(if stop is :cancel { delay } else { 1h })
      },
    ),
  ) catch e {
    match e {
      tasks.CancelReason(:timed_out) => return :deadline
      tasks.CancelReason(_) => return :cancel
      Unplugged(_) => return :failure
      handshake.OutOfOrder(_) => panic("every event has the same time")
    }
  }

  panic("the source has no end")
}

fn check(form: Form, busy: Busy, stop: Stop) {
  start = Clock.monotonic()
  outcome = stopped(form, busy, stop)
  took = Clock.monotonic() - start
  what = "a {stop.name} with the {busy.name} busy: ended by a {outcome.name} after {took}"
  verify(outcome == stop and took <= patience, "{form.name}, {what}")
}

fn main() {
  for form in Form.all {
    for busy in Busy.all {
      for stop in Stop.all { check(form, busy, stop) }
    }
  }
}
