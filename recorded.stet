// Joins a recording, which is two whole lists.

import cores
import tasks
import ./batches { TouchBatch }
import ./bells { Bells }
import ./chunks { OutOfOrder }
import ./list_order { check_order, first_out_of_order }
import ./live { join_feed }
import ./replay { Replay }
import ./rules { Allowance, Event }
import ./shelf { Parts, Shelf }
import ./threads { Plan, run_chain }

pub fn join_recording<Item: Copy + Owned>(
  plan: Plan,
  touches: [Event],
  samples: [Event],
  allowance: Allowance,
  add: concurrent fn(edit List<Item>, TouchBatch) fails tasks.CancelReason,
) -> List<Item> fails OutOfOrder | tasks.CancelReason {
  // Late samples can't be read where they are, so such a recording is played as a feed.
  if allowance > 0 and not samples.is_sorted_by(sample => sample.time) {
    check_order(touches, samples, allowance)
    return join_feed(
      plan,
      open: () => Replay.new(samples),
      next: (edit replay) => replay.next_chunk(touches, samples),
      allowance: 0,
      initial: List<Item>(),
      add,
    )
  }

  if not touches.is_sorted_by(touch => touch.time) { fail first_out_of_order(touches, samples) }

  bells = Bells.new()
  with Shelf = Parts.new(samples.size) {
    run_chain(
      plan,
      recording: samples,
      input_threads: shelf.input_thread_count(samples.size, cores.count()),
      input: () => shelf.sketch_parts(bells, touches, samples, plan.limits),
      refill: (edit feeder) => {
        for part in take shelf.receive(bells) { feeder.add_part(part, touches) }
      },
      initial: List<Item>(),
      add,
    )
  }
}
