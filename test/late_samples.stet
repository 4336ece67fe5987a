// Gives the built package matches whose sensors lag, on real threads, and watches the time.

import handshake { Allowance, Chunk, Event, Limits, Options, Report }
import tasks
import ../demo/tracking { Match, frames_in_a_chunk, lagging }
import ./support/checks { verify }

const limits = Limits { time: 250_000, distance: 300 }
const lag: u32 = 20_000

fn live_reports(
  seconds: Size,
  frames: Size,
  options: Options,
  allowance: Allowance,
) -> List<Report> {
  handshake.fold_players(
    limits,
    open: () => Match.new(seconds, rate: 500, seed: 1),
    next: (edit game) => lagging(try game.next_frames(frames), lag),
    initial: List<Report>(),
    add: (edit all, report) => all.push(report),
    options,
    allowance: allowance,
  )
}

// The answers have to be those of the same samples in time order.
fn compare_with_sorted() {
  Chunk { touches, samples, .. } = lagging(Match.new(30, rate: 500, seed: 1).recording(), lag)
  sorted = samples.sorted_by(sample => sample.time)
  pairings = handshake.join(touches, sorted, limits)
  reports = handshake.join_players(touches, sorted, limits)
  verify(sorted != samples and reports.any(report => report.total > 1), "the play has late samples")

  for allowance in [Int(lag), Int.max_value()] {
    for options in [Options { workers: 1 }, Options { workers: 6, room: 1, sample_batch: 100 }] {
      verify(
        handshake.join(touches, samples, limits, options, allowance) == pairings
          and handshake.join_players(touches, samples, limits, options, allowance: allowance)
            == reports
          and live_reports(30, frames: 1, options, allowance) == reports,
        "an allowance of {allowance} with {options}",
      )
    }
  }
}

fn time_a_dense_match() {
  start = Clock.monotonic()
  reports = live_reports(5400, frames_in_a_chunk, Options {}, lag)
  took = Clock.monotonic() - start
  pairs = reports.sum(report => report.entries.sum(entry => entry.count))
  verify(pairs > 300_000_000 and took < 40s, "a whole match has {pairs} pairs, and takes {took}")
}

// Gives samples one at a time and latest first, so that all of them are held until the end.
fn backwards(count: Size) -> List<Event> {
  handshake.fold(
    Limits { time: count, distance: 0 },
    open: () => Int(count),
    next: (edit time) => {
      if time == 0 { return none }
      time -= 1
      Chunk { touches: if time == 0 { [at(0)] } else { [] }, samples: [at(time)] }
    },
    initial: List<Event>(),
    add: (edit all, pairing) => all.extend(pairing.samples),
    allowance: Int.max_value(),
  )
}

fn at(time: Int) -> Event { Event { time, id: 0, x: 0, y: 0 } }

fn turn_a_feed_around() {
  start = Clock.monotonic()
  paired = backwards(2_000_000)
  took = Clock.monotonic() - start
  verify(paired == List.filled_by(2_000_000, at) and took < 40s, "a backward feed takes {took}")
}

fn main() {
  compare_with_sorted()
  time_a_dense_match()
  turn_a_feed_around()
}
