// Joins a live feed. Its source runs on the caller's thread, and intake.stet carries what that
// gives to the feeder.

import tasks
import ./batches { TouchBatch }
import ./bells { Bells }
import ./cancels { fail_if_canceled }
import ./chunks { Checker, Chunk, OutOfOrder, last_chunk }
import ./feeder { Feeder }
import ./intake { Intake, Sender, Tray }
import ./rules { Allowance }
import ./slots { Fault, Slot }
import ./sorter { Sorter }
import ./threads { Plan, run_chain }

pub fn join_feed<Source: Owned, Total: Copy + Owned, E: Copy>(
  plan: Plan,
  open: concurrent fn() -> Source fails E,
  next: concurrent fn(edit Source) -> Chunk? fails E,
  allowance: Allowance,
  initial: Total,
  add: concurrent fn(edit Total, TouchBatch) fails E,
) -> Total fails E | OutOfOrder | tasks.CancelReason {
  bells = Bells.new()
  with Intake = Tray.new(bells, plan.sizes) {
    drain_before_failing(
      plan,
      bells,
      source: () => run_source(Sender.new(bells, plan.limits, plan.sizes), open, next, allowance),
      initial,
      add,
    )
  }
}

// A feed breaks if its source fails or a chunk is refused. Failing there and then would stop every
// thread, though the reader is still owed the touches that are due. So the source's thread keeps
// its failure and abandons the tray, the feeder ends the streams after those touches, and the call
// fails once the chain has finished as usual.
fn drain_before_failing<Total: Copy + Owned, E: Copy>(
  plan: Plan,
  bells: Bells,
  source: concurrent fn() fails E,
  initial: Total,
  add: concurrent fn(edit Total, TouchBatch) fails E,
) -> Total fails E | tasks.CancelReason {
  with Fault = Slot<E>.new() {
    total = run_chain(
      plan,
      recording: [],
      input_threads: 1,
      input: () => source() catch failure {
        // A cancel doesn't wait for the due touches, and outranks a failure that it has caused.
        fail_if_canceled()
        Fault<E>.keep(failure)
        intake.abandon(bells)
      },
      refill: (edit feeder) => refill(edit feeder, bells),
      initial,
      add,
    )

    failure = take Fault<E>.take_kept() else return total

    // The reporter may not have heard of a cancel that came during the reader's last call.
    fail_if_canceled()
    fail failure
  }
}

fn refill(edit feeder: Feeder, bells: Bells) fails tasks.CancelReason {
  match take intake.receive(bells) {
    :pieces(all) => {
      for piece in take all { feeder.add(piece) }
    }
    :abandoned => feeder.break_off()
  }
}

fn run_source<Source: Owned, E>(
  take sender: Sender,
  open: fn() -> Source fails E,
  next: fn(edit Source) -> Chunk? fails E,
  allowance: Allowance,
) fails E | OutOfOrder | tasks.CancelReason {
  var source = open()

  // The literal gives callers with no allowance a loop that spends nothing on one.
  if allowance == 0 {
    send_chunks(sender, 0, () => next(edit source))
  } else {
    send_chunks(sender, allowance, () => next(edit source))
  }
}

inline fn send_chunks<E>(
  take new_sender: Sender,
  allowance: Allowance,
  next: fn() -> Chunk? fails E,
) fails E | OutOfOrder | tasks.CancelReason {
  var sender = new_sender, checker = Checker.new(allowance), sorter = Sorter.new(allowance)
  while take next() is some(chunk) {
    // A source that was interrupted may have returned only part of a chunk.
    fail_if_canceled()
    sender.send(sorter.sort(checker.check(chunk)))
  }

  // Or it may have returned none without having ended.
  fail_if_canceled()
  sender.end(sorter.sort(last_chunk()))
}
