// Times the package as an ordinary caller uses it. bench/all.sh runs every load.

import cli
import handshake { Chunk, Event, Limits, Options, Pairing, WorkerCount }
import random
import tasks
import ../demo/tracking { Match, frames_in_a_chunk }

// - `chunks` and `frames` give a dense match to `fold`, a few thousand events or 22 at a time.
// - `season` gives 380 recorded matches to `join`.
// - `tiny` gives a few events to `join`, 2,000 times.
// - `noise` gives `join` events that are all over the pitch, so that no two touches are alike.
type Load = chunks | frames | season | tiny | noise

// Joins one of the loads, reads every pair, and prints a checksum and the time.
data Settings {
  load: Load = :chunks,      // what to join
  time_ms: u32 = 250,        // the time limit
  workers: WorkerCount = 2,  // the number of worker threads
}

Settings is cli.Cli { load as "--load" }

data Tally { touches: Int = 0, pairs: Int = 0, checksum: Int = 0 }

fn Tally.add(edit self, pairing: Pairing) {
  var sum = 0
  for sample in pairing.samples { sum = sum +% (sample.time ^ sample.id) }

  @touches += 1
  @pairs += pairing.samples.size
  @checksum = @checksum *% 31 +% sum
}

fn dense_match(frames: Size, limits: Limits, options: Options) -> Tally {
  handshake.fold(
    limits,
    open: () => Match.new(seconds: 5400, rate: 500, seed: 1),
    next: (edit game) => game.next_frames(frames),
    initial: Tally {},
    add: Tally.add,
    options,
  )
}

// Joins the recordings in rotation, `count` times in all.
fn recorded(recordings: [Chunk], count: Size, limits: Limits, options: Options) -> Tally {
  var tally = Tally {}
  for number in 0..count {
    feeds = recordings[number % recordings.size]
    for pairing in handshake.join(feeds.touches, feeds.samples, limits, options) {
      tally.add(pairing)
    }
  }

  tally
}

// A match at 25 frames a second, with about 2,700 touches.
fn sparse_match(seconds: Size, seed: Int) -> Chunk {
  var feeds = Match.new(seconds, rate: 25, seed).recording()
  feeds.touches = List.filled_by(feeds.touches.size / 21, k => feeds.touches[21 * k])
  feeds
}

fn scattered(count: Size, seed: Int) -> List<Event> {
  var rng = random.new(seed), time = 0
  List.filled_by(count, id => {
    time += rng.below(200)
    Event { time, id, x: i32(rng.between(-5250, 5250)), y: i32(rng.between(-3400, 3400)) }
  })
}

fn timed(run: fn() -> Tally fails handshake.OutOfOrder | tasks.CancelReason) {
  start = Clock.monotonic()
  tally = run()
  Console.print("{tally.touches} touches, {tally.pairs} pairs, checksum {tally.checksum}")
  Log.line("took {(Clock.monotonic() - start).ms()} ms")
}

fn main() -> u8 {
  settings = cli.read<Settings>("bench") catch e { return cli.report(e) }
  limits = Limits { time: Int(settings.time_ms) * 1000, distance: 300 }
  options = Options { workers: settings.workers }

  match settings.load {
    :chunks => timed(() => dense_match(frames_in_a_chunk, limits, options))
    :frames => timed(() => dense_match(1, limits, options))
    :season => {
      // A whole season would take 27 GB. Eight matches are enough to be out of every cache.
      matches = List.filled_by(8, seed => sparse_match(5400, seed))
      timed(() => recorded(matches, 380, limits, options))
    }
    :tiny => {
      feeds = sparse_match(4, seed: 1)
      timed(() => recorded([feeds], 2000, limits, options))
    }
    :noise => {
      feeds = Chunk { touches: scattered(500_000, seed: 1), samples: scattered(500_000, seed: 2) }
      timed(() => recorded([feeds], 2, limits, options))
    }
  }

  0
}
