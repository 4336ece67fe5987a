// Stops joins whose `next` or `add` computes for a long time and never waits.

import handshake { Chunk, Event, Limits }
import ./support/checks { verify }
import ./support/stops { Form, Stop, Unplugged, compute, idle, stop_after }

const limits = Limits { time: 0, distance: 0 }
const touch = Event { time: 0, id: 0, x: 0, y: 0 }
const call_time = 200ms

// It's in the middle of the second slow call.
const delay = 300ms

type Slow = source | reader

// The first chunk makes many touches due, and the rest are empty.
fn next_chunk(edit given: Int) -> Chunk {
  given += 1
  if given > 1 { return Chunk {} }
  Chunk { touches: List.filled(5000, touch), no_sample_before: 1 }
}

fn cancel_a_busy_reader() {
  start = Clock.monotonic()
  ending = stop_after(:cancel, 1s, () => {
    Form.pairs.fold(limits, open: () => 0, next: next_chunk, read: _ => compute(call_time))
  })

  took = Clock.monotonic() - start
  verify(ending == :cancel and took < 2s, "a cancel at 1s ends a busy reader's call after {took}")
}

// The source has failed by then, and the stop comes while the last due touch is being read.
fn stop_a_broken_feed(stop: Stop) {
  ending = stop_after(stop, delay, () => {
    Form.pairs.fold(
      limits,
      open: () => Deque.of([Chunk { touches: [touch], no_sample_before: 1 }]),
      next: (edit rest) => rest.pop_front() else fail Unplugged {},
      read: _ => compute(3 * delay),
    )
  })

  verify(ending == stop, "a {stop.name} outranks a source's failure that's waiting for the reader")
}

// The slow one's first `fast_calls` take no time. The other one waits, or fails if that's the stop.
data Trial { form: Form, slow: Slow, fast_calls: Int, stop: Stop }

locked port SlowCalls = Counter { add_one, count }

type Counter { total: Int = 0 }

fn Counter.add_one(edit self) { @total += 1 }

fn Counter.count(self) -> Int { @total }

fn Trial.call(self, caller: Slow, earlier_calls: Int) {
  if caller != @slow {
    idle(@stop, delay)
  } else if earlier_calls >= @fast_calls {
    SlowCalls.add_one()
    compute(call_time)
  }
}

fn Trial.next(self, edit given: Int) -> Chunk {
  if given > 0 { @call(:source, given - 1) }
  next_chunk(edit given)
}

fn Trial.ending(self) -> Stop {
  stop_after(@stop, delay, () => {
    @form.fold(
      limits,
      open: () => 0,
      next: (edit given) => @next(edit given),
      read: earlier => @call(:reader, earlier),
    )
  }) else panic("the source has no end")
}

// Two slow calls begin before the stop, and at most two more may.
fn Trial.check(self) {
  with SlowCalls = Counter {} {
    (ending, calls) = (@ending(), SlowCalls.count())
    verify(ending == @stop and calls <= 4, "{self}: a {ending.name} after {calls} slow calls")
  }
}

fn main() {
  for form in Form.all {
    for slow in Slow.all {
      for stop in Stop.all {
        // A source's failure doesn't stop the reader, which is still owed its due touches.
        if slow is :reader and stop is :failure { continue }
        for fast_calls in [0, 1001] { Trial { form, slow, fast_calls, stop }.check() }
      }
    }
  }

  cancel_a_busy_reader()
  for stop in [Stop.deadline, :cancel] { stop_a_broken_feed(stop) }
}
