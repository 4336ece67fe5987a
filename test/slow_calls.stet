// Stops joins whose `next` or `add` computes for a long time and never waits.

import handshake { Chunk, Event, Limits }
import tasks

const limits = Limits { time: 0, distance: 0 }
const call_time = 200ms

data Mismatch { what: Text }

fn verify(is_right: Bool, what: Str) {
  if not is_right { fail Mismatch { what } }
  Console.print("ok: {what}")
}

fn compute(time: Duration) {
  start = Clock.monotonic()
  while Clock.monotonic() - start < time {}
}

// The first chunk makes many touches due, and the rest are empty.
fn next_chunk(edit given: Int) -> Chunk {
  given += 1
  if given > 1 { return Chunk {} }
  Chunk { touches: List.filled(5000, Event { time: 0, id: 0, x: 0, y: 0 }), no_sample_before: 1 }
}

fn cancel_a_busy_reader() {
  start = Clock.monotonic()
  _ = tasks.cancel_when(
    () => handshake.fold(limits, () => 0, next_chunk, 0, (_, _) => compute(call_time)),
    () => { _ = tasks.sleep(1s) },
  ) catch tasks.CancelReason(_) {
    took = Clock.monotonic() - start
    return verify(took < 2s, "a cancel at 1s ends a busy reader's call after {took}")
  }

  panic("the source has no end")
}

fn main() { cancel_a_busy_reader() }
