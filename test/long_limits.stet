// Stops joins of a dense match under the largest time limit, where one batch takes many seconds.

import handshake { Chunk, Limits }
import ../demo/tracking { Match }
import ./support/checks { verify }
import ./support/stops { Form, stop_after }

const limits = Limits { time: Int.max_value(), distance: 300 }
const deadline = 2s

// It's more than the second that's promised, since the other scripts run beside this one.
const patience = 2s

// The ball is touched every 2 s.
fn next_chunk(edit game: Match) -> Chunk? {
  var chunk = try game.next_frames(1000)
  chunk.touches.truncate(1)
  chunk
}

fn open() -> Match { Match.new(seconds: 5400, rate: 500, seed: 1) }

fn check(form: Form) {
  start = Clock.monotonic()
  ending = stop_after(:deadline, deadline, () => form.fold(limits, open, next_chunk, _ => {}))
  took = Clock.monotonic() - start
  verify(ending == :deadline, "the deadline ends the join for {form.name}")
  verify(took <= deadline + patience, "that took {took}")
}

fn main() {
  for form in Form.all { check(form) }
}
