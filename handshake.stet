// Pairs ball touches with the player samples that are close to them in time and position, or
// reports the players that those belong to. The two streams pass each other along a chain of
// threads, which worker.stet describes.

pub module

import tasks
import ./batches
import ./cancels { fail_if_canceled }
import ./chunks
import ./live { join_feed }
import ./players
import ./recorded { join_recording }
import ./reports
import ./rules
import ./sizes { Sizes }
import ./stations { read_pairings, read_reports }
import ./threads { Plan }

pub type Event = rules.Event
pub type Limits = rules.Limits
pub type Allowance = rules.Allowance
pub type Pairing = batches.Pairing
pub type Report = reports.Report
pub type Entry = players.Entry
pub type Listing = reports.Listing
pub type Whom = reports.Whom
pub type EntryLimit = reports.EntryLimit
pub type Chunk = chunks.Chunk
pub type Options = sizes.Options
pub type WorkerCount = sizes.WorkerCount
pub type Stream = chunks.Stream
pub type OutOfOrder = chunks.OutOfOrder

// Returns a pairing for each touch, in order. Both lists have to be in time order, except that a
// sample may be up to `allowance` behind the latest one before it. It's `fold` for events that are
// already in memory, and checks a long list's order on the spare cores.
pub fn join(
  touches: [Event],
  samples: [Event],
  limits: Limits,
  options: Options = Options {},
  allowance: Allowance = 0,
) -> List<Pairing> fails OutOfOrder | tasks.CancelReason uses tasks {
  join_recording(
    Plan { limits, sizes: Sizes.of(options), form: :pairs },
    touches,
    samples,
    allowance,
    add: (edit pairings, batch) => {
      if pairings.is_empty() { pairings.reserve_exact(touches.size) }
      read_pairings(batch, pairing => {
        // Making a pairing of a whole match takes over half a second, and so does copying it.
        fail_if_canceled()
        pairings.push(pairing)
      })
    },
  )
}

// Joins two streams of any length, and returns the total that `add` has built from `initial`.
//
// On one thread, `open` makes a source, and `next` takes chunks from it until it returns none. On
// another, `add` gets each touch's pairing, in order, even if it has no samples. A touch comes out
// once the samples have passed its time limit, so `next` may wait for a live feed.
//
// A sample may be up to `allowance` behind the latest one before it, unless that breaks a promise.
// A touch then waits until the samples are that much further on, or are promised past its limit.
//
// If the source fails or an event is too late, `add` first gets just the touches that were due
// after the last chunk that was accepted. A cancel or a failure of `add` stops it at once, even
// then, and `add` has had some first part of the pairings. Each one that it gets is whole.
//
// Like `cores.each`, this can only be called from main's own task.
pub fn fold<Source: Owned, Total: Copy + Owned, E: Copy>(
  limits: Limits,
  open: concurrent fn() -> Source fails E,
  next: concurrent fn(edit Source) -> Chunk? fails E,
  initial: Total,
  add: concurrent fn(edit Total, Pairing) fails E,
  options: Options = Options {},
  allowance: Allowance = 0,
) -> Total fails E | OutOfOrder | tasks.CancelReason uses tasks {
  join_feed(
    Plan { limits, sizes: Sizes.of(options), form: :pairs },
    open,
    next,
    allowance,
    initial,
    add: (edit total, batch) => read_pairings(batch, pairing => add(edit total, pairing)),
  )
}

// Returns a report for each touch, in order, of the players who have a sample that `join` would
// pair with it. It's far faster than reading those pairs.
pub fn join_players(
  touches: [Event],
  samples: [Event],
  limits: Limits,
  options: Options = Options {},
  listing: Listing = Listing {},
  allowance: Allowance = 0,
) -> List<Report> fails OutOfOrder | tasks.CancelReason uses tasks {
  join_recording(
    Plan { limits, sizes: Sizes.of(options), form: :players },
    touches,
    samples,
    allowance,
    add: (edit all, batch) => {
      if all.is_empty() { all.reserve_exact(touches.size) }
      read_reports(batch, listing, report => all.push(report))
    },
  )
}

// It's `fold`, except that `add` gets each touch's report in place of its pairing.
pub fn fold_players<Source: Owned, Total: Copy + Owned, E: Copy>(
  limits: Limits,
  open: concurrent fn() -> Source fails E,
  next: concurrent fn(edit Source) -> Chunk? fails E,
  initial: Total,
  add: concurrent fn(edit Total, Report) fails E,
  options: Options = Options {},
  listing: Listing = Listing {},
  allowance: Allowance = 0,
) -> Total fails E | OutOfOrder | tasks.CancelReason uses tasks {
  join_feed(
    Plan { limits, sizes: Sizes.of(options), form: :players },
    open,
    next,
    allowance,
    initial,
    add: (edit total, batch) => read_reports(batch, listing, report => add(edit total, report)),
  )
}
