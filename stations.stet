// The loop that each station of the chain runs. The feeder and the workers are state machines, and
// their loops carry their mail.

import tasks
import ./batches { Pairing, TouchBatch }
import ./cancels { fail_if_canceled }
import ./feeder { Feeder }
import ./links { Outbox }
import ./mail { Address, Awaited }
import ./reports { Listing, Report }
import ./rules { end_of_time }
import ./worker { Worker }

pub fn run_feeder<E>(take new_feeder: Feeder, address: Address, refill: fn(edit Feeder) fails E)
    fails E | tasks.CancelReason {
  var feeder = new_feeder, outbox = Outbox.new()
  while not feeder.has_ended() {
    refill(edit feeder)

    var messages = address.poll()
    loop {
      for message in messages { feeder.receive(message) }
      feeder.step(edit outbox)
      _ = address.send_all(edit outbox)
      if not feeder.is_behind() { break }
      messages = address.wait()
    }
  }
}

pub fn run_worker(take new_worker: Worker, address: Address) fails tasks.CancelReason {
  var worker = new_worker, outbox = Outbox.new(), is_idle = true
  while not worker.is_finished() {
    // It doesn't wait while it has a backlog, so this is how it hears of a cancel then.
    fail_if_canceled()

    awaited: Awaited = if worker.needs_room() { :any_message } else { :batch }
    messages = if is_idle { address.wait(awaited) } else { address.poll() }
    for message in take messages { worker.receive(message) }
    worker = worker.step(edit outbox)
    is_idle = not address.send_all(edit outbox)
  }
}

pub fn run_reporter<E>(address: Address, add: fn(TouchBatch) fails E) fails E | tasks.CancelReason {
  var outbox = Outbox.new()
  loop {
    for message in take address.wait() {
      :touches(batch) = take message else panic("only touches reach the reporter")
      add(batch)
      fail_if_canceled()
      if batch.until == end_of_time { return }
      outbox.acknowledge_touches()
      _ = address.send_all(edit outbox)
    }
  }
}

// An `add` that was interrupted may have done only part of its work, and any call of one that never
// waits may be slow. So these look for a cancel after every call.
pub fn read_pairings<E>(batch: TouchBatch, add: fn(Pairing) fails E) fails E | tasks.CancelReason {
  batch.each_pairing(pairing => {
    add(pairing)
    fail_if_canceled()
  })
}

pub fn read_reports<E>(batch: TouchBatch, listing: Listing, add: fn(Report) fails E)
    fails E | tasks.CancelReason {
  batch.each_report(listing, report => {
    add(report)
    fail_if_canceled()
  })
}
