// Pairs ball touches with the player samples that are close to them in time and position, or
// reports the players that those belong to. The two streams pass each other along a chain of
// threads, which worker.stet describes.

pub module

import cores
import tasks
import ./batches { Form, TouchBatch }
import ./bells { Bells }
import ./cancels { fail_if_canceled }
import ./feeder { Feeder }
import ./intake { Intake, Sender, Tray }
import ./links { Outbox }
import ./mail { Address, Awaited, Mail }
import ./pieces { Checker, last_piece }
import ./players
import ./replay { Replay }
import ./reports
import ./rules
import ./shelf { Parts, Shelf }
import ./sizes { Sizes }
import ./sorter { Sorter }
import ./worker { Worker }

pub type Event = rules.Event
pub type Limits = rules.Limits
pub type Allowance = rules.Allowance
pub type Pairing = batches.Pairing
pub type Report = reports.Report
pub type Entry = players.Entry
pub type Listing = reports.Listing
pub type Whom = reports.Whom
pub type EntryLimit = reports.EntryLimit
pub type Chunk = pieces.Chunk
pub type Options = sizes.Options
pub type WorkerCount = sizes.WorkerCount
pub type Stream = pieces.Stream
pub type OutOfOrder = pieces.OutOfOrder

// It's the most that `cores.each` can start.
const most_threads = 256

// Returns a pairing for each touch, in order. Both lists have to be in time order, except that a
// sample may be up to `allowance` behind the latest one before it. It's `fold` for events that are
// already in memory, and checks a long list's order on the spare cores.
pub fn join(
  touches: [Event],
  samples: [Event],
  limits: Limits,
  options: Options = Options {},
  allowance: Allowance = 0,
) -> List<Pairing> fails OutOfOrder | tasks.CancelReason uses tasks {
  run_lists(
    touches,
    samples,
    limits,
    Sizes.of(options),
    allowance,
    form: :pairs,
    add: (edit pairings, batch) => {
      if pairings.is_empty() { pairings.reserve_exact(touches.size) }
      read_pairings(batch, pairing => {
        // Making a pairing of a whole match takes over half a second, and so does copying it.
        fail_if_canceled()
        pairings.push(pairing)
      })
    },
  )
}

// Joins two streams of any length, and returns the total that `add` has built from `initial`.
//
// On one thread, `open` makes a source, and `next` takes chunks from it until it returns none. On
// another, `add` gets each touch's pairing, in order, even if it has no samples. A touch comes out
// once the samples have passed its time limit, so `next` may wait for a live feed.
//
// A sample may be up to `allowance` behind the latest one before it, unless that breaks a promise.
// A touch then waits until the samples are that much further on, or are promised past its limit.
//
// If the source fails or an event is too late, `add` first gets just the touches that were due
// after the last chunk that was accepted. A cancel or a failure of `add` stops it at once, even
// then, and `add` has had some first part of the pairings. Each one that it gets is whole.
//
// Like `cores.each`, this can only be called from main's own task.
pub fn fold<Source: Owned, Total: Copy + Owned, E: Copy>(
  limits: Limits,
  open: concurrent fn() -> Source fails E,
  next: concurrent fn(edit Source) -> Chunk? fails E,
  initial: Total,
  add: concurrent fn(edit Total, Pairing) fails E,
  options: Options = Options {},
  allowance: Allowance = 0,
) -> Total fails E | OutOfOrder | tasks.CancelReason uses tasks {
  run_feed(
    limits,
    open,
    next,
    Sizes.of(options),
    allowance,
    form: :pairs,
    initial,
    add: (edit total, batch) => read_pairings(batch, pairing => add(edit total, pairing)),
  )
}

// Returns a report for each touch, in order, of the players who have a sample that `join` would
// pair with it. It's far faster than reading those pairs.
pub fn join_players(
  touches: [Event],
  samples: [Event],
  limits: Limits,
  options: Options = Options {},
  listing: Listing = Listing {},
  allowance: Allowance = 0,
) -> List<Report> fails OutOfOrder | tasks.CancelReason uses tasks {
  run_lists(
    touches,
    samples,
    limits,
    Sizes.of(options),
    allowance,
    form: :players,
    add: (edit all, batch) => {
      if all.is_empty() { all.reserve_exact(touches.size) }
      read_reports(batch, listing, report => all.push(report))
    },
  )
}

// It's `fold`, except that `add` gets each touch's report in place of its pairing.
pub fn fold_players<Source: Owned, Total: Copy + Owned, E: Copy>(
  limits: Limits,
  open: concurrent fn() -> Source fails E,
  next: concurrent fn(edit Source) -> Chunk? fails E,
  initial: Total,
  add: concurrent fn(edit Total, Report) fails E,
  options: Options = Options {},
  listing: Listing = Listing {},
  allowance: Allowance = 0,
) -> Total fails E | OutOfOrder | tasks.CancelReason uses tasks {
  run_feed(
    limits,
    open,
    next,
    Sizes.of(options),
    allowance,
    form: :players,
    initial,
    add: (edit total, batch) => read_reports(batch, listing, report => add(edit total, report)),
  )
}

fn run_lists<Item: Copy + Owned>(
  touches: [Event],
  samples: [Event],
  limits: Limits,
  sizes: Sizes,
  allowance: Allowance,
  form: Form,
  add: concurrent fn(edit List<Item>, TouchBatch) fails tasks.CancelReason,
) -> List<Item> fails OutOfOrder | tasks.CancelReason {
  // Late samples can't be read where they are, so such a recording is played as a feed.
  if allowance > 0 and not samples.is_sorted_by(sample => sample.time) {
    shelf.check_order(touches, samples, allowance)
    return run_feed(
      limits,
      open: () => Replay.new(samples),
      next: (edit replay) => replay.next_chunk(touches, samples),
      sizes,
      allowance: 0,
      form,
      initial: List<Item>(),
      add,
    )
  }

  if not touches.is_sorted_by(touch => touch.time) {
    fail shelf.first_out_of_order(touches, samples)
  }

  bells = Bells.new()
  with Shelf = Parts.new(samples.size) {
    run_chain(
      limits,
      sizes,
      form,
      recording: samples,
      readers: shelf.reader_count(samples.size, cores.count()),
      read: () => shelf.read_parts(bells, touches, samples, limits),
      refill: (edit feeder) => {
        for part in take shelf.receive(bells) { feeder.add_part(part, touches) }
      },
      initial: List<Item>(),
      add,
    )
  }
}

fn run_feed<Source: Owned, Total: Copy + Owned, E: Copy>(
  limits: Limits,
  open: concurrent fn() -> Source fails E,
  next: concurrent fn(edit Source) -> Chunk? fails E,
  sizes: Sizes,
  allowance: Allowance,
  form: Form,
  initial: Total,
  add: concurrent fn(edit Total, TouchBatch) fails E,
) -> Total fails E | OutOfOrder | tasks.CancelReason {
  bells = Bells.new()
  with Intake = Tray.new(bells, sizes) {
    run_chain(
      limits,
      sizes,
      form,
      recording: [],
      readers: 1,
      read: () => read_feed(Sender.new(bells, limits, sizes), open, next, allowance) catch failure {
        // Failing stops every thread, so the touches that are due have to come out first.
        intake.break_off(bells)
        fail failure
      },
      refill: (edit feeder) => match take intake.receive(bells) {
        :pieces(all) => {
          for piece in take all { feeder.add(piece) }
        }
        :broken_off => feeder.break_off()
      },
      initial,
      add: (edit total, batch) => {
        add(edit total, batch)
        if batch.until == rules.end_of_time { intake.finish(bells) }
      },
    )
  }
}

// Runs the workers and the reporter, and `read` on up to `readers` more threads, of which the first
// is the caller's. `refill` waits for more of what they've read, and gives it to the feeder.
fn run_chain<Total: Copy + Owned, E: Copy>(
  limits: Limits,
  sizes: Sizes,
  form: Form,
  recording: [Event],
  readers: Size,
  read: concurrent fn() fails E,
  refill: concurrent fn(edit Feeder) fails E,
  initial: Total,
  add: concurrent fn(edit Total, TouchBatch) fails E,
) -> Total fails E | tasks.CancelReason {
  addresses = mail.addresses(sizes.workers)
  with Mail = addresses.map(Address.new_mailbox), Outcome = Slot<Total> {} {
    cores.each(min(sizes.workers + 1 + readers, most_threads), station => {
      if station == 1 {
        // The feeder has little to do, so it shares a thread with the worker that it talks to most.
        _ = tasks.all(
          () => work(Worker.new(limits, 1, sizes.workers, sizes.room, recording), addresses[1]),
          () => feed(
            Feeder.new(limits, sizes, recording, form),
            addresses[0],
            (edit feeder) => refill(edit feeder),
          ),
        )
      } else if 1 < station <= sizes.workers {
        work(Worker.new(limits, station, sizes.workers, sizes.room, recording), addresses[station])
      } else if station == sizes.workers + 1 {
        var total = copy initial
        run_reporter(addresses[station], batch => add(edit total, batch))
        Outcome<Total>.put(total)
      } else {
        read()
      }
    })

    Outcome<Total>.take_out() else panic("the reporter leaves a total unless it fails")
  }
}

fn read_feed<Source: Owned, E>(
  take sender: Sender,
  open: fn() -> Source fails E,
  next: fn(edit Source) -> Chunk? fails E,
  allowance: Allowance,
) fails E | OutOfOrder | tasks.CancelReason {
  var source = open()

  // The literal gives callers with no allowance a loop that spends nothing on one.
  if allowance == 0 {
    read_source(sender, 0, () => next(edit source))
  } else {
    read_source(sender, allowance, () => next(edit source))
  }
}

inline fn read_source<E>(
  take new_sender: Sender,
  allowance: Allowance,
  next: fn() -> Chunk? fails E,
) fails E | OutOfOrder | tasks.CancelReason {
  var sender = new_sender, checker = Checker.new(allowance), sorter = Sorter.new(allowance)
  while take next() is some(chunk) {
    // A source that was interrupted may have returned only part of a chunk.
    fail_if_canceled()
    sender.send(sorter.sort(checker.check(chunk)))
  }

  // Or it may have returned none without having ended.
  fail_if_canceled()
  sender.end(sorter.sort(last_piece()))
}

fn feed<E>(take new_feeder: Feeder, address: Address, refill: fn(edit Feeder) fails E)
    fails E | tasks.CancelReason {
  var feeder = new_feeder, outbox = Outbox.new()
  while not feeder.has_ended() {
    refill(edit feeder)

    var messages = address.poll()
    loop {
      for message in messages { feeder.receive(message) }
      feeder.step(edit outbox)
      _ = address.send_all(edit outbox)
      if not feeder.is_behind() { break }
      messages = address.wait()
    }
  }
}

fn work(take new_worker: Worker, address: Address) fails tasks.CancelReason {
  var worker = new_worker, outbox = Outbox.new(), is_idle = true
  while not worker.is_finished() {
    // It doesn't wait while it has a backlog, so this is how it hears of a cancel then.
    fail_if_canceled()

    awaited: Awaited = if worker.needs_room() { :any_message } else { :batch }
    messages = if is_idle { address.wait(awaited) } else { address.poll() }
    for message in take messages { worker.receive(message) }
    worker = worker.step(edit outbox)
    is_idle = not address.send_all(edit outbox)
  }
}

fn run_reporter<E>(address: Address, add: fn(TouchBatch) fails E) fails E | tasks.CancelReason {
  var outbox = Outbox.new()
  loop {
    for message in take address.wait() {
      :touches(batch) = take message else panic("only touches reach the reporter")
      add(batch)
      fail_if_canceled()
      if batch.until == rules.end_of_time { return }
      outbox.acknowledge_touches()
      _ = address.send_all(edit outbox)
    }
  }
}

// An `add` that was interrupted may have done only part of its work, and any call of one that never
// waits may be slow. So these look for a cancel after every call.
fn read_pairings<E>(batch: TouchBatch, add: fn(Pairing) fails E) fails E | tasks.CancelReason {
  batch.each_pairing(pairing => {
    add(pairing)
    fail_if_canceled()
  })
}

fn read_reports<E>(batch: TouchBatch, listing: Listing, add: fn(Report) fails E)
    fails E | tasks.CancelReason {
  batch.each_report(listing, report => {
    add(report)
    fail_if_canceled()
  })
}

// Brings the total back from the reporter's thread.
port Outcome<Total: Owned> {
  put(take total: Total)
  take_out() -> Total?
}

locked type Slot<Total: Owned> { total: Total? = none }

Slot<Total> is Outcome<Total> {
  fn put(edit self, take total: Total) { @total = total }
  fn take_out(edit self) -> Total? { @total.take() }
}
