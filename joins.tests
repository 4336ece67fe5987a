// The tests' one way to run any of the four public calls, and see what came of it.

import tasks
import ./batches { Form }
import ./handshake {
  Allowance, Chunk, Event, Limits, Listing, Options, OutOfOrder, Pairing, Report,
}
import ./model

pub const usual_limits = Limits { time: 100, distance: 50 }

// A call's arguments, but for its events.
pub data Join {
  limits: Limits = usual_limits,
  form: Form = :pairs,
  options: Options = Options {},
  listing: Listing = Listing {},
  allowance: Allowance = 0,
}

// What the caller was given, in the list for its form, and how the call ended.
pub data Outcome {
  pairings: List<Pairing> = [],
  reports: List<Report> = [],
  ending: Ending = :finished,
}

pub type Ending =
  | finished
  | refused(OutOfOrder)
  | source_failed
  | reader_failed
  | timed_out
  | canceled

// The failures of a source and of a reader.
pub data Unplugged {}
pub data Crashed {}

// Runs the test once in each form with each of 1, 2 and 6 workers.
pub fn each_join() -> Join {
  Join { form: each(Form.all), options: Options { workers: each(1, 2, 6) } }
}

// Returns the outcome in which the caller gets some pairings, or their plain reports.
pub fn Join.giving(self, pairings: [Pairing], ending: Ending = :finished) -> Outcome {
  match @form {
    :pairs => Outcome { pairings, ending }
    :players => Outcome {
      reports: pairings.map(pairing => model.plain_report(pairing, @listing)),
      ending,
    }
  }
}

pub fn Join.recorded(self, touches: [Event], samples: [Event]) -> Outcome {
  var outcome = Outcome {}
  ending = ending_of(() => match @form {
    :pairs => outcome.pairings = handshake.join(touches, samples, @limits, @options, @allowance)
    :players => outcome.reports =
      handshake.join_players(touches, samples, @limits, @options, @listing, @allowance)
  })

  Outcome { ..outcome, ending }
}

// Joins a live feed. For each touch, the reader calls `read` with how many came before it.
pub fn Join.live<Source: Owned>(
  self,
  open: concurrent fn() -> Source fails Unplugged,
  next: concurrent fn(edit Source) -> Chunk? fails Unplugged,
  read: concurrent fn(Int) fails Crashed,
) -> Outcome {
  with Given = Outcome {} {
    ending = ending_of(() => {
      total = match @form {
        :pairs => handshake.fold(
          @limits,
          open,
          next,
          initial: Outcome {},
          add: (edit all, pairing) => {
            Given.add_pairing(pairing)
            read(all.pairings.size)
            all.add_pairing(pairing)
          },
          @options,
          @allowance,
        )
        :players => handshake.fold_players(
          @limits,
          open,
          next,
          initial: Outcome {},
          add: (edit all, report) => {
            Given.add_report(report)
            read(all.reports.size)
            all.add_report(report)
          },
          @options,
          @listing,
          @allowance,
        )
      }

      expect total == Given.so_far()
    })

    Outcome { ..Given.so_far(), ending }
  }
}

// Joins a live feed of some chunks, in which nothing waits.
pub fn Join.fed(self, chunks: [Chunk]) -> Outcome {
  @live(open: () => Deque.of(chunks), next: (edit rest) => rest.pop_front(), read: _ => {})
}

// Returns the outcome, which has to be the same recorded or as one chunk, in several chains.
pub fn Join.every_way(self, touches: [Event], samples: [Event]) -> Outcome {
  outcome = @recorded(touches, samples)
  for workers in [1, 2, 6] {
    for options in [
      Options { workers },
      Options { workers, room: 1, touch_batch: 1, sample_batch: 1 },
    ] {
      join = Join { ..self, options }
      expect join.recorded(touches, samples) == outcome
      expect join.fed([Chunk { touches, samples }]) == outcome
    }
  }

  outcome
}

fn ending_of(call: fn() fails Unplugged | Crashed | OutOfOrder | tasks.CancelReason) -> Ending {
  call() catch e {
    return match e {
      Unplugged(_) => :source_failed
      Crashed(_) => :reader_failed
      OutOfOrder(late) => :refused(late)
      tasks.CancelReason(:timed_out) => :timed_out
      tasks.CancelReason(_) => :canceled
    }
  }

  :finished
}

// Keeps what the reader has been given, since a call that fails returns no total.
locked port Given = Outcome { add_pairing, add_report, so_far }

fn Outcome.add_pairing(edit self, take pairing: Pairing) { @pairings.push(pairing) }

fn Outcome.add_report(edit self, take report: Report) { @reports.push(report) }

fn Outcome.so_far(self) -> Outcome { self }

// Lets a test count calls that are made on a join's threads.
pub locked port Calls = Counter { add_one, count }

pub data Counter { total: Int = 0 }

fn Counter.add_one(edit self) { @total += 1 }

fn Counter.count(self) -> Int { @total }
