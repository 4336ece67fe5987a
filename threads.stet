// Gives each station of the chain a thread and a mailbox, whatever the input is.

import cores
import tasks
import ./batches { Form, TouchBatch }
import ./feeder { Feeder }
import ./mail { Address, Mail }
import ./rules { Event, Limits }
import ./sizes { Sizes }
import ./slots { Outcome, Slot }
import ./stations { run_feeder, run_reporter, run_worker }
import ./worker { Worker }

// It's the most that `cores.each` can start.
const most_threads = 256

// What a call asks of its chain.
pub data Plan { limits: Limits, sizes: Sizes, form: Form }

fn Plan.worker(self, position: Size, recording: [Event]) -> Worker {
  Worker.new(@limits, position, @sizes.workers, @sizes.room, recording)
}

// Runs a chain to its end, and returns the total that `add` has built on the reporter's thread. A
// failure on any thread stops them all.
//
// `input` runs on up to `input_threads` more threads, of which the first is the caller's. `refill`
// waits for more of what they've brought, and gives it to the feeder.
pub fn run_chain<Total: Copy + Owned, E: Copy>(
  plan: Plan,
  recording: [Event],
  input_threads: Size,
  input: concurrent fn() fails E,
  refill: concurrent fn(edit Feeder) fails E,
  initial: Total,
  add: concurrent fn(edit Total, TouchBatch) fails E,
) -> Total fails E | tasks.CancelReason {
  workers = plan.sizes.workers
  addresses = mail.addresses(workers)
  with Mail = addresses.map(Address.new_mailbox), Outcome = Slot<Total>.new() {
    cores.each(min(workers + 1 + input_threads, most_threads), thread => {
      if thread == 1 {
        // The feeder has little to do, so it shares a thread with the worker that it talks to most.
        _ = tasks.all(
          () => run_worker(plan.worker(1, recording), addresses[1]),
          () => run_feeder(
            Feeder.new(plan.limits, plan.sizes, recording, plan.form),
            addresses[0],
            (edit feeder) => refill(edit feeder),
          ),
        )
      } else if 1 < thread <= workers {
        run_worker(plan.worker(thread, recording), addresses[thread])
      } else if thread == workers + 1 {
        var total = copy initial
        run_reporter(addresses[thread], batch => add(edit total, batch))
        Outcome<Total>.put(total)
      } else {
        input()
      }
    })

    Outcome<Total>.take_out() else panic("the reporter leaves a total unless it fails")
  }
}
