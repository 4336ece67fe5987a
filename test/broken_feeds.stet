// Has a dense live match go wrong after a minute, on real threads, and counts what the reader got.

import handshake { Chunk, Limits, Options, OutOfOrder }
import tasks
import ../demo/tracking { Match }
import ./support/checks { verify }
import ./support/stops { Unplugged }

const limits = Limits { time: 250_000, distance: 300 }
const allowance = 20_000

type Fault = late_sample | failure

data Tally { touches: Int = 0, pairs: Int = 0 }

locked port Read = Tally { add, so_far }

fn Tally.add(edit self, pairs: Int) -> Int {
  @touches += 1
  @pairs += pairs
  @touches
}

fn Tally.so_far(self) -> Tally { self }

fn a_minute() -> Match { Match.new(seconds: 60, rate: 500, seed: 1) }

fn due_in_a_minute() -> Tally {
  Chunk { touches, samples, .. } = a_minute().recording()
  earliest = samples[samples.size - 1].time - allowance
  due = touches.filter(touch => touch.time + limits.time < earliest)
  pairs = handshake.join(due, samples, limits).sum(pairing => pairing.samples.size)
  Tally { touches: due.size, pairs }
}

fn next_frame(edit game: Match, fault: Fault) -> Chunk? {
  if take game.next_frames(1) is some(frame) { return frame }
  if fault is :failure { fail Unplugged {} }
  a_minute().next_frames(1)
}

// Returns what ended the join. A slow reader waits at every hundredth touch.
fn ending(fault: Fault, options: Options, is_slow: Bool) -> Fault {
  _ = handshake.fold(
    limits,
    open: a_minute,
    next: (edit game) => next_frame(edit game, fault),
    initial: 0,
    add: (_, pairing) => {
      if Read.add(pairing.samples.size) % 100 == 0 and is_slow { _ = tasks.sleep(1ms) }
    },
    options,
    allowance,
  ) catch e {
    match e {
      Unplugged(_) => return :failure
      OutOfOrder(_) => return :late_sample
      tasks.CancelReason(_) => panic("nothing cancels the join")
    }
  }

  panic("the feed has no end")
}

fn main() {
  due = due_in_a_minute()
  for fault in Fault.all {
    for options in [Options { workers: 1 }, Options {}, Options { workers: 6, room: 1 }] {
      for is_slow in [false, true] {
        with Read = Tally {} {
          outcome = ending(fault, options, is_slow)
          what = "a {outcome.name} with {options} came after {Read.so_far()}"
          verify(outcome == fault and Read.so_far() == due, "{what}, with {due} due")
        }
      }
    }
  }
}
