// Stops joins of a dense match under the largest time limit, where one batch takes many seconds.

import handshake { Chunk, Limits }
import tasks
import ../demo/tracking { Match }
import ./support/checks { Mismatch, verify }

const limits = Limits { time: Int.max_value(), distance: 300 }
const deadline = 2s

// It's more than the second that's promised, since the other scripts run beside this one.
const patience = 2s

type Form = players | pairs

// The ball is touched every 2 s.
fn next_chunk(edit game: Match) -> Chunk? {
  var chunk = try game.next_frames(1000)
  chunk.touches.truncate(1)
  chunk
}

fn open() -> Match { Match.new(seconds: 5400, rate: 500, seed: 1) }

fn check(form: Form) {
  start = Clock.monotonic()
  _ = tasks.limit_waits(deadline, () => match form {
    :players => handshake.fold_players(limits, open, next_chunk, 0, (_, _) => {})
    :pairs => handshake.fold(limits, open, next_chunk, 0, (_, _) => {})
  }) catch tasks.CancelReason(reason) {
    took = Clock.monotonic() - start
    is_prompt = reason is :timed_out and took <= deadline + patience
    return verify(is_prompt, "{form.name} ended as {reason.name} after {took}")
  }

  fail Mismatch { what: "{form.name} ended before the deadline" }
}

fn main() {
  for form in Form.all { check(form) }
}
