// Times the package as an ordinary caller uses it. bench/all.sh runs every load.

import cli
import handshake { Allowance, Chunk, Event, Limits, Options, Pairing, Report, WorkerCount }
import random
import tasks
import ../demo/tracking { Match, frames_in_a_chunk, lagging }

// - `chunks` and `frames` give a dense match to `fold`, a few thousand events or 22 at a time.
// - `minutes` gives five recorded minutes of a crowded one to `fold`, with a touch in every frame.
// - `season` gives 380 recorded matches to `join`.
// - `tiny` gives a few events to `join`, 2,000 times.
// - `noise` gives `join` events that are all over the pitch, so that no two touches are alike.
type Load = chunks | frames | minutes | season | tiny | noise

type Form = pairs | players

// Joins one of the loads, reads every pair or entry, and prints a checksum and the time.
data Settings {
  load: Load = :chunks,      // what to join
  form: Form = :pairs,       // what to ask for
  time_ms: u32 = 250,        // the time limit
  lag_ms: u16 = 0,           // how late a dense match's samples may be
  workers: WorkerCount = 2,  // the number of worker threads
}

Settings is cli.Cli { load as "--load", form as "--form" }

data Tally { touches: Int = 0, pairs: Int = 0, checksum: Int = 0 }

fn Tally.add(edit self, pairing: Pairing) {
  var sum = 0
  for sample in pairing.samples { sum = sum +% (sample.time ^ sample.id) }

  @touches += 1
  @pairs += pairing.samples.size
  @checksum = @checksum *% 31 +% sum
}

fn Tally.add_report(edit self, report: Report) {
  @touches += 1
  for entry in report.entries {
    @pairs += entry.count
    times = entry.closest.time ^ entry.first_time ^ entry.last_time
    @checksum = @checksum *% 31 +% (times ^ entry.closest.id)
  }
}

// What a load is joined with.
data Job { form: Form, limits: Limits, options: Options, lag: u32 }

fn Job.fed<Source: Owned>(
  self,
  open: concurrent fn() -> Source,
  next: concurrent fn(edit Source) -> Chunk?,
  allowance: Allowance = 0,
) -> Tally {
  match @form {
    :pairs => handshake.fold(@limits, open, next, Tally {}, Tally.add, @options, allowance)
    :players => handshake.fold_players(
      @limits,
      open,
      next,
      Tally {},
      Tally.add_report,
      @options,
      allowance: allowance,
    )
  }
}

fn Job.dense_match(self, frames: Size) -> Tally {
  @fed(
    () => Match.new(seconds: 5400, rate: 500, seed: 1),
    (edit game) => {
      if @lag == 0 { return game.next_frames(frames) }
      lagging(try game.next_frames(frames), @lag)
    },
    allowance: @lag,
  )
}

// While the ball is in the air, the last touch is repeated. The pitch is shrunk to crowd it.
fn five_busy_minutes() -> List<Chunk> {
  var game = Match.new(seconds: 300, rate: 500, seed: 1), frames = List<Chunk>()
  var touch = Event { time: 0, id: 0, x: 0, y: 0 }
  while take game.next_frames(1) is some(frame) {
    touch = Event { ..(frame.touches.first() else touch), time: frame.samples[0].time }
    frames.push(Chunk { touches: [touch], samples: frame.samples })
  }

  frames.chunks(frames_in_a_chunk).map(some_frames => Chunk {
    touches: some_frames.flat_map(frame => frame.touches.map(shrunk)),
    samples: some_frames.flat_map(frame => frame.samples.map(shrunk)),
  })
}

fn shrunk(event: Event) -> Event { Event { ..event, x: event.x / 5, y: event.y / 5 } }

fn Job.replayed(self, chunks: [Chunk]) -> Tally {
  @fed(
    () => 0,
    (edit given) => {
      given += 1
      chunks.get(given - 1)
    },
  )
}

// Joins the recordings in rotation, `count` times in all.
fn Job.recorded(self, recordings: [Chunk], count: Size) -> Tally {
  var tally = Tally {}
  for number in 0..count {
    feeds = recordings[number % recordings.size]
    match @form {
      :pairs => {
        for pairing in handshake.join(feeds.touches, feeds.samples, @limits, @options) {
          tally.add(pairing)
        }
      }
      :players => {
        for report in handshake.join_players(feeds.touches, feeds.samples, @limits, @options) {
          tally.add_report(report)
        }
      }
    }
  }

  tally
}

// A match at 25 frames a second, with about 2,700 touches.
fn sparse_match(seconds: Size, seed: Int) -> Chunk {
  var feeds = Match.new(seconds, rate: 25, seed).recording()
  feeds.touches = List.filled_by(feeds.touches.size / 21, k => feeds.touches[21 * k])
  feeds
}

fn scattered(count: Size, seed: Int) -> List<Event> {
  var rng = random.new(seed), time = 0
  List.filled_by(count, id => {
    time += rng.below(200)
    Event { time, id, x: i32(rng.between(-5250, 5250)), y: i32(rng.between(-3400, 3400)) }
  })
}

fn timed(run: fn() -> Tally fails handshake.OutOfOrder | tasks.CancelReason) {
  start = Clock.monotonic()
  tally = run()
  Console.print("{tally.touches} touches, {tally.pairs} pairs, checksum {tally.checksum}")
  Log.line("took {(Clock.monotonic() - start).ms()} ms")
}

fn main() -> u8 {
  settings = cli.read<Settings>("bench") catch e { return cli.report(e) }
  limits = Limits { time: Int(settings.time_ms) * 1000, distance: 300 }
  job = Job {
    form: settings.form,
    limits,
    options: Options { workers: settings.workers },
    lag: u32(settings.lag_ms) * 1000,
  }

  match settings.load {
    :chunks => timed(() => job.dense_match(frames_in_a_chunk))
    :frames => timed(() => job.dense_match(1))
    :minutes => {
      chunks = five_busy_minutes()
      timed(() => job.replayed(chunks))
    }
    :season => {
      // A whole season would take 27 GB. Eight matches are enough to be out of every cache.
      matches = List.filled_by(8, seed => sparse_match(5400, seed))
      timed(() => job.recorded(matches, 380))
    }
    :tiny => {
      feeds = sparse_match(4, seed: 1)
      timed(() => job.recorded([feeds], 2000))
    }
    :noise => {
      feeds = Chunk { touches: scattered(500_000, seed: 1), samples: scattered(500_000, seed: 2) }
      timed(() => job.recorded([feeds], 2))
    }
  }

  0
}
