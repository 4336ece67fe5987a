// Pairs ball touches with the player samples that are close to them in time and position. The two
// streams pass each other along a chain of threads, which worker.stet describes.

pub module

import cores
import tasks
import ./batches
import ./feeder { Feeder }
import ./intake { Bells, Intake, Sender, Tray }
import ./links { Message }
import ./mail { Address, Mail, fail_if_canceled }
import ./pieces { Checker }
import ./rules
import ./worker { Worker }

pub type Event = rules.Event
pub type Limits = rules.Limits
pub type Pairing = batches.Pairing
pub type Chunk = pieces.Chunk
pub type Options = feeder.Options
pub type WorkerCount = feeder.WorkerCount
pub type Stream = pieces.Stream
pub type OutOfOrder = pieces.OutOfOrder

// How many events of a list `join` gives the feeder at a time.
const chunk_size = 4096

// Returns a pairing for each touch, in order. Both lists have to be in time order. It's `fold` for
// events that are already in memory.
pub fn join(
  touches: [Event],
  samples: [Event],
  limits: Limits,
  options: Options = Options {},
) -> List<Pairing> fails OutOfOrder | tasks.CancelReason uses tasks {
  fold(
    limits,
    open: () => Cursor {},
    next: (edit cursor) => cursor.next_chunk(touches, samples),
    initial: List<Pairing>(),
    add: (edit pairings, pairing) => pairings.push(pairing),
    options,
  )
}

// How many events of each list have been read.
type Cursor { touches: Size = 0, samples: Size = 0 }

// Reads from the list that's further behind, so that the other's events don't pile up.
fn Cursor.next_chunk(edit self, touches: [Event], samples: [Event]) -> Chunk? {
  (touches_left, samples_left) = (touches[@touches..], samples[@samples..])
  if touches_left.is_empty() and samples_left.is_empty() { return none }

  var chunk = Chunk {}
  if not touches_left.is_empty() and next_time(touches_left) <= next_time(samples_left) {
    chunk.touches = touches_left.first_items(chunk_size)
  } else {
    chunk.samples = samples_left.first_items(chunk_size)
  }

  @touches += chunk.touches.size
  @samples += chunk.samples.size
  chunk.no_touch_before = next_time(touches[@touches..])
  chunk.no_sample_before = next_time(samples[@samples..])
  chunk
}

// No event of a sorted list is before this time.
fn next_time(events: [Event]) -> Int { events.first()?.time else Int.max_value() }

// Joins two streams of any length, and returns the total that `add` has built from `initial`.
//
// On one thread, `open` makes a source, and `next` takes chunks from it until it returns none. On
// another, `add` gets each touch's pairing, in order, even if it has no samples. A touch comes out
// once the samples have passed its time limit, so `next` may wait for a live feed.
//
// It stops at the first failure, cancel or event that's out of order. `add` has then had some first
// part of the pairings, and each of those is whole. Like `cores.each`, this can only be called from
// main's own task.
pub fn fold<Source: Owned, Total: Copy + Owned, E: Copy>(
  limits: Limits,
  open: concurrent fn() -> Source fails E,
  next: concurrent fn(edit Source) -> Chunk? fails E,
  initial: Total,
  add: concurrent fn(edit Total, Pairing) fails E,
  options: Options = Options {},
) -> Total fails E | OutOfOrder | tasks.CancelReason uses tasks {
  addresses = mail.addresses(options.workers)
  bells = Bells.new()
  with Intake = Tray.new(bells, options),
      Mail = addresses.map(Address.new_mailbox),
      Outcome = Slot<Total> {} {
    cores.each(addresses.size, station => {
      address = addresses[station]
      if station == 0 {
        var source = open()
        read_source(Sender.new(bells, limits), () => next(edit source))
      } else if station == 1 {
        // The feeder has little to do, so it shares a thread with the worker that it talks to most.
        _ = tasks.all(
          () => work(Worker.new(limits, station, options.workers, options.room), address),
          () => feed(Feeder.new(limits, options), addresses[0], bells),
        )
      } else if station <= options.workers {
        work(Worker.new(limits, station, options.workers, options.room), address)
      } else {
        var total = copy initial
        report(address, pairing => add(edit total, pairing))
        Outcome<Total>.put(total)
      }
    })

    Outcome<Total>.take_out() else panic("the reporter leaves a total unless it fails")
  }
}

fn read_source<E>(take new_sender: Sender, next: fn() -> Chunk? fails E)
    fails E | OutOfOrder | tasks.CancelReason {
  var sender = new_sender, checker = Checker.new()
  while take next() is some(chunk) {
    // A source that was interrupted may have returned only part of a chunk.
    if tasks.is_canceled() { fail_if_canceled() }
    sender.send(checker.check(chunk))
  }

  // Or it may have returned none without having ended.
  fail_if_canceled()
  sender.end()
}

fn feed(take new_feeder: Feeder, address: Address, bells: Bells) fails tasks.CancelReason {
  var feeder = new_feeder, outbox = List<Message>(), was_hurried = false
  while not feeder.has_ended() {
    delivery = bells.receive(was_hurried)
    was_hurried = delivery.is_hurried
    for piece in take delivery.pieces { feeder.add(piece) }

    var messages = address.poll()
    loop {
      for message in messages { feeder.receive(message) }
      feeder.step(edit outbox)
      _ = address.send_all(edit outbox)
      if not feeder.is_behind() { break }
      messages = address.wait()
    }
  }
}

fn work(take new_worker: Worker, address: Address) fails tasks.CancelReason {
  var worker = new_worker, outbox = List<Message>(), is_idle = true
  while not worker.is_finished() {
    messages = if is_idle { address.wait() } else { address.poll() }
    for message in take messages { worker.receive(message) }
    worker.step(edit outbox)
    is_idle = not address.send_all(edit outbox)
  }
}

fn report<E>(address: Address, add: fn(Pairing) fails E) fails E | tasks.CancelReason {
  loop {
    for message in take address.wait() {
      :touches(batch) = take message else panic("only touches reach the reporter")
      batch.each_pairing(add)

      // An `add` that was interrupted may have done only part of its work.
      fail_if_canceled()
      if batch.until == rules.end_of_time { return }
      address.send(:touches_done)
    }
  }
}

// Brings the total back from the reporter's thread.
port Outcome<Total: Owned> {
  put(take total: Total)
  take_out() -> Total?
}

locked type Slot<Total: Owned> { total: Total? = none }

Slot<Total> is Outcome<Total> {
  fn put(edit self, take total: Total) { @total = total }
  fn take_out(edit self) -> Total? { @total.take() }
}
