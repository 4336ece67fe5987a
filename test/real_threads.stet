// Runs the built package on real threads and real vector instructions, which the tests only
// imitate.

import handshake { Chunk, Entry, Event, Limits, Options, OutOfOrder, Pairing, Report }
import random
import tasks
import ../demo/tracking { Match }
import ./support/checks { verify }
import ./support/stops { Unplugged }

const demo_limits = Limits { time: 250_000, distance: 300 }

const arrangements = [
  Options { workers: 1 },
  Options { workers: 2 },
  Options { workers: 3, room: 1, touch_batch: 7, sample_batch: 100 },
  Options { workers: 8, room: 4, touch_batch: 16, sample_batch: 65 },
  Options { workers: 254 },
]

// Any pair that's missing, repeated or out of place changes the hash.
data Digest { touches: Int = 0, pairs: Int = 0, hash: u64 = 0 }

fn Digest.add(edit self, pairing: Pairing) {
  @touches += 1
  @pairs += pairing.samples.size
  @mix(pairing.touch)
  for sample in pairing.samples { @mix(sample) }
}

inline fn Digest.mix(edit self, event: Event) {
  word = u64.wrap(event.time) *% 1_000_003 +% u64.wrap(event.id) *% 8191 +% u64.wrap(event.x)
  @hash = @hash *% 33 +% word +% u64.wrap(event.y) *% 127
}

// Slides one window over the samples, on one thread.
fn plain_digest(feeds: Chunk, limits: Limits) -> Digest {
  var digest = Digest {}, first = 0
  for touch in feeds.touches {
    while feeds.samples.get(first) is some(sample) and sample.time < touch.time - limits.time {
      first += 1
    }

    var pairing = Pairing { touch }
    for sample in feeds.samples[first..] {
      if sample.time > touch.time + limits.time { break }
      (dx, dy) = (Int(sample.x) - touch.x, Int(sample.y) - touch.y)
      if dx * dx + dy * dy <= Int(limits.distance) * limits.distance {
        pairing.samples.push(sample)
      }
    }

    digest.add(pairing)
  }

  digest
}

fn compare_with_plain(name: Str, feeds: Chunk, limits: Limits) {
  expected = plain_digest(feeds, limits)
  verify(expected.pairs > 0, "{name} has {expected.pairs} pairs")

  for options in arrangements {
    var digest = Digest {}
    for pairing in handshake.join(feeds.touches, feeds.samples, limits, options) {
      digest.add(pairing)
    }

    verify(digest == expected, "{name} with {options}")
  }
}

// Gives a match to `fold` a frame at a time, and in chunks of two sizes.
fn compare_fed(name: Str, seconds: Size, limits: Limits) {
  expected = plain_digest(Match.new(seconds, rate: 500, seed: 1).recording(), limits)
  for frames in [1, 30, 187] {
    for workers in [1, 4] {
      digest = handshake.fold(
        limits,
        open: () => Match.new(seconds, rate: 500, seed: 1),
        next: (edit game) => game.next_frames(frames),
        initial: Digest {},
        add: Digest.add,
        options: Options { workers },
      )

      verify(digest == expected, "{name}, {frames} frames at a time, with {workers} workers")
    }
  }
}

// The loop that a caller would write over a touch's pairs.
fn plain_report(pairing: Pairing) -> Report {
  touch = pairing.touch
  var players = Map<Int, Entry>()
  for sample in pairing.samples {
    (dx, dy) = (Int(sample.x) - touch.x, Int(sample.y) - touch.y)
    square = u64(dx * dx + dy * dy)
    edit entry = players.get_or_insert(sample.id, Entry {
      closest: sample,
      squared_distance: square,
      first_time: sample.time,
      last_time: sample.time,
      count: 0,
    })

    (entry.last_time, entry.count) = (sample.time, entry.count + 1)
    if (square, (sample.time - touch.time).abs())
        < (entry.squared_distance, (entry.closest.time - touch.time).abs()) {
      (entry.closest, entry.squared_distance) = (sample, square)
    }
  }

  entries = players.values().sorted_by(entry => (entry.squared_distance, entry.closest.id))
  Report { touch, entries, total: entries.size }
}

fn compare_reports(name: Str, feeds: Chunk, limits: Limits) {
  expected = handshake.fold(
    limits,
    open: () => Deque.of([feeds]),
    next: (edit rest) => rest.pop_front(),
    initial: List<Report>(),
    add: (edit all, pairing) => all.push(plain_report(pairing)),
  )

  verify(expected.any(report => report.total > 1), "{name} has several players near a touch")
  for options in arrangements {
    recorded = handshake.join_players(feeds.touches, feeds.samples, limits, options)
    live = handshake.fold_players(
      limits,
      open: () => Deque.of([feeds]),
      next: (edit rest) => rest.pop_front(),
      initial: List<Report>(),
      add: (edit all, report) => all.push(report),
      options,
    )

    verify(recorded == expected and live == expected, "the reports of {name} with {options}")
  }
}

// Changes the unit of distance. A coarse one makes many ties, and a fine one makes every area wide.
fn rescaled(feeds: Chunk, scale: fn(i32) -> i32) -> Chunk {
  Chunk {
    touches: feeds.touches.map(event => Event { ..event, x: scale(event.x), y: scale(event.y) }),
    samples: feeds.samples.map(event => Event { ..event, x: scale(event.x), y: scale(event.y) }),
  }
}

// Events that are all over the pitch, so that no batch of touches has a small area.
fn scattered(count: Size, seed: Int) -> List<Event> {
  var rng = random.new(seed), time = 0
  List.filled_by(count, id => {
    time += rng.below(3)
    Event { time, id, x: i32(rng.between(-5250, 5250)), y: i32(rng.between(-3400, 3400)) }
  })
}

// Each part of a long list is checked by whichever thread gets to it.
fn refuses_a_late_sample(index: Size) -> Bool {
  var feeds = Match.new(60, rate: 500, seed: 1).recording()
  feeds.samples[index].time = -1
  _ = handshake.join(feeds.touches, feeds.samples, demo_limits) catch OutOfOrder(late) {
    return late.stream == :samples and late.index == index
  }

  false
}

fn whole_match(options: Options) -> Digest {
  handshake.fold(
    demo_limits,
    open: () => Match.new(seconds: 5400, rate: 500, seed: 1),
    next: Match.next,
    initial: Digest {},
    add: Digest.add,
    options,
  )
}

// The source never waits and has no end, so only the reader's failure can stop it.
fn stops_when_the_reader_fails() -> Bool {
  first = Event { time: 0, id: 0, x: 0, y: 0 }
  _ = handshake.fold(
    Limits { time: 0, distance: 0 },
    open: () => Chunk { touches: [first], no_sample_before: 1 },
    next: (edit chunk) => replace(edit chunk, Chunk {}),
    initial: 0,
    add: (_, _) => fail Unplugged {},
  ) catch Unplugged(_) {
    return true
  }

  false
}

fn stops_at_a_deadline() -> Bool {
  tasks.limit_waits(50ms, () => {
    _ = handshake.fold(
      demo_limits,
      () => 0,
      _ => Chunk {},
      0,
      (_, _) => {},
    ) catch tasks.CancelReason(reason) {
      return reason == :timed_out
    }

    false
  })
}

fn main() {
  compare_with_plain("a minute's play", Match.new(60, rate: 500, seed: 1).recording(), demo_limits)

  compare_fed("a long time limit", 20, Limits { time: 10_000_000, distance: 30 })
  compare_fed("a short time limit", 60, demo_limits)

  noise = Chunk { touches: scattered(30_000, seed: 1), samples: scattered(30_000, seed: 2) }
  compare_with_plain("noise", noise, Limits { time: 2000, distance: 400 })

  play = Match.new(30, rate: 500, seed: 1).recording()
  compare_reports("some play", play, Limits { time: 2_000_000, distance: 800 })
  compare_reports("play in meters", rescaled(play, at => at / 100), Limits {
    time: 250_000,
    distance: 8,
  })

  compare_reports("play in microns", rescaled(play, at => at * 10_000), Limits {
    time: 250_000,
    distance: 8_000_000,
  })

  compare_reports("noise", noise, Limits { time: 2000, distance: 400 })

  // The touch is just after the cut between two parts, and comes after many parts that have none.
  still = List.filled_by(400_000, time => Event { time, id: 0, x: 0, y: 0 })
  lone = Chunk { touches: [still[393_220]], samples: still }
  compare_with_plain("a lone touch", lone, Limits { time: 20, distance: 0 })

  for index in [1, 32_768, 98_304, 196_608, 400_001, 659_999] {
    verify(refuses_a_late_sample(index), "a late sample at {index} is refused")
  }

  verify(stops_when_the_reader_fails(), "a failure stops every thread")
  verify(stops_at_a_deadline(), "a deadline stops every thread")

  alone = whole_match(Options { workers: 1 })
  shared = whole_match(Options { workers: 4, touch_batch: 32 })
  verify(alone == shared and alone.pairs > 300_000_000, "a whole match gives {shared}")
}
