// Says which event a recording is refused for, if any is too late.

import tasks
import ./cancels { fail_if_canceled }
import ./chunks { Checker, Chunk, OutOfOrder }
import ./rules { Allowance, Event }

// Fails at the first event that's too late. It reads the lists as a feed would bring them, so that
// the answer doesn't depend on which thread noticed.
pub fn check_order(touches: [Event], samples: [Event], allowance: Allowance)
    fails OutOfOrder | tasks.CancelReason {
  var cursor = Cursor {}, checker = Checker.new(allowance)
  while take cursor.next_chunk(touches, samples) is some(chunk) {
    _ = checker.check(chunk)
    fail_if_canceled()
  }
}

// Names an event that's out of order in lists that have one.
pub fn first_out_of_order(touches: [Event], samples: [Event]) -> OutOfOrder
    fails tasks.CancelReason {
  check_order(touches, samples, allowance: 0) catch OutOfOrder(late) { return late }
  panic("one of the lists is out of order")
}

const chunk_size = 4096

// How many events of each list have been read.
type Cursor { touches: Size = 0, samples: Size = 0 }

// Reads from the list that's further behind.
fn Cursor.next_chunk(edit self, touches: [Event], samples: [Event]) -> Chunk? {
  (touches_left, samples_left) = (touches[@touches..], samples[@samples..])
  if touches_left.is_empty() and samples_left.is_empty() { return none }

  var chunk = Chunk {}
  if not touches_left.is_empty() and next_time(touches_left) <= next_time(samples_left) {
    chunk.touches = touches_left.first_items(chunk_size)
  } else {
    chunk.samples = samples_left.first_items(chunk_size)
  }

  @touches += chunk.touches.size
  @samples += chunk.samples.size
  chunk
}

// No event of a sorted list is before this time.
fn next_time(events: [Event]) -> Int { events.first()?.time else Int.max_value() }
