// Joins a live feed. Its source runs on the caller's thread, and intake.stet carries what that
// gives to the feeder.

import tasks
import ./batches { TouchBatch }
import ./bells { Bells }
import ./cancels { fail_if_canceled }
import ./intake { Intake, Sender, Tray }
import ./pieces { Checker, Chunk, OutOfOrder, last_piece }
import ./rules { Allowance }
import ./sorter { Sorter }
import ./threads { Plan, run_chain }

pub fn join_feed<Source: Owned, Total: Copy + Owned, E: Copy>(
  plan: Plan,
  open: concurrent fn() -> Source fails E,
  next: concurrent fn(edit Source) -> Chunk? fails E,
  allowance: Allowance,
  initial: Total,
  add: concurrent fn(edit Total, TouchBatch) fails E,
) -> Total fails E | OutOfOrder | tasks.CancelReason {
  bells = Bells.new()
  with Intake = Tray.new(bells, plan.sizes) {
    run_chain(
      plan,
      recording: [],
      input_threads: 1,
      input: () => {
        sender = Sender.new(bells, plan.limits, plan.sizes)
        run_source(sender, open, next, allowance) catch failure {
          // Failing stops every thread, so the touches that are due have to come out first.
          intake.break_off(bells)
          fail failure
        }
      },
      refill: (edit feeder) => match take intake.receive(bells) {
        :pieces(all) => {
          for piece in take all { feeder.add(piece) }
        }
        :broken_off => feeder.break_off()
      },
      initial,
      add: (edit total, batch) => {
        add(edit total, batch)
        if batch.until == rules.end_of_time { intake.finish(bells) }
      },
    )
  }
}

fn run_source<Source: Owned, E>(
  take sender: Sender,
  open: fn() -> Source fails E,
  next: fn(edit Source) -> Chunk? fails E,
  allowance: Allowance,
) fails E | OutOfOrder | tasks.CancelReason {
  var source = open()

  // The literal gives callers with no allowance a loop that spends nothing on one.
  if allowance == 0 {
    send_chunks(sender, 0, () => next(edit source))
  } else {
    send_chunks(sender, allowance, () => next(edit source))
  }
}

inline fn send_chunks<E>(
  take new_sender: Sender,
  allowance: Allowance,
  next: fn() -> Chunk? fails E,
) fails E | OutOfOrder | tasks.CancelReason {
  var sender = new_sender, checker = Checker.new(allowance), sorter = Sorter.new(allowance)
  while take next() is some(chunk) {
    // A source that was interrupted may have returned only part of a chunk.
    fail_if_canceled()
    sender.send(sorter.sort(checker.check(chunk)))
  }

  // Or it may have returned none without having ended.
  fail_if_canceled()
  sender.end(sorter.sort(last_piece()))
}
