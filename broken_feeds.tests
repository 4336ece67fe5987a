// What the reader gets from a live feed that's refused or whose source fails, and how that ends.

import random
import sim
import tasks
import ./batches { Form }
import ./events { at, event }
import ./feeds { beat, promising_turns_of }
import ./handshake { Chunk, Limits, Options, OutOfOrder, Pairing, Stream }
import ./joins { Crashed, Ending, Join, Outcome, Unplugged, each_join }
import ./model

// The source never waits, and fails once it has given its chunks.
fn unplugged_after(join: Join, chunks: [Chunk], read: concurrent fn(Int) fails Crashed) -> Outcome {
  join.live(() => Deque.of(chunks), (edit rest) => rest.pop_front() else fail Unplugged {}, read)
}

// The outcome has to be the same at either speed of reading.
fn check(join: Join, chunks: [Chunk], due: [Pairing], ending: Ending) {
  waits = each(false, true)
  outcome = unplugged_after(join, chunks, read: _ => if waits { _ = tasks.sleep(10ms) })
  expect outcome == join.giving(due, ending)
}

test "an event that's out of order stops the join" {
  join = Join { limits: Limits { time: 10, distance: 0 } }
  expect simulate(only: [], () => join.fed([beat(1), beat(3), beat(2)])).ending
    == :refused(OutOfOrder { stream: :touches, index: 2, time: 200, earliest: 300 })
}

test "a failure of the source stops every thread" {
  (join, chunks) = (Join { limits: Limits { time: 10, distance: 0 } }, [1, 2, 3].map(beat))
  expect simulate(only: [], () => unplugged_after(join, chunks, _ => {})).ending == :source_failed
}

test "a source that can't be opened ends the call with its failure" {
  outcome = each_join().live<Int>(open: () => fail Unplugged {}, next: _ => beat(1), read: _ => {})
  expect outcome == Outcome { ending: :source_failed }
}

const first_pairing = Pairing { touch: event(1000, 9, 0, 0), samples: [event(1000, 4, 3, 4)] }

fn feed_with_a_late_sample(latest: Int, late: Int) -> List<Chunk> {
  first = Chunk {
    touches: [event(1000, 9, 0, 0), event(1100, 8, 0, 0)],
    samples: [event(1000, 4, 3, 4), event(latest, 5, 6, 8)],
  }

  [first, Chunk { samples: [event(late, 6, 0, 0)] }]
}

test "a touch that was due comes out before a sample is refused" {
  late = OutOfOrder { stream: :samples, index: 2, time: 1100, earliest: 1101 }
  chunks = feed_with_a_late_sample(latest: 1111, late: 1100)
  check(Join { ..each_join(), allowance: 10 }, chunks, [first_pairing], :refused(late))
  expect "{late}"
    == "event 2 of the samples is at time 1100, but the earliest that would have been accepted is 1101"
}

test "a touch that could still have had a late sample doesn't come out before a refusal" {
  late = OutOfOrder { stream: :samples, index: 2, time: 1099, earliest: 1100 }
  chunks = feed_with_a_late_sample(latest: 1110, late: 1099)
  check(Join { ..each_join(), allowance: 10 }, chunks, [], :refused(late))
}

const chunk_with_a_promise = Chunk {
  touches: [event(1000, 9, 0, 0), event(1050, 8, 0, 0), event(1100, 7, 0, 0)],
  samples: [event(1000, 4, 3, 4)],
  no_sample_before: 1151,
}

test "the touches that a promise made due come out before the source's failure" {
  second = Pairing { ..first_pairing, touch: event(1050, 8, 0, 0) }
  check(each_join(), [chunk_with_a_promise], [first_pairing, second], :source_failed)
}

test "touches that were due as they were given come out before the source's failure" {
  chunks = [
    Chunk { samples: [event(1000, 4, 3, 4), event(2000, 4, 0, 0)] },
    Chunk { touches: [event(1000, 9, 0, 0), event(1899, 8, 0, 0), event(1900, 7, 0, 0)] },
  ]

  due = [first_pairing, Pairing { touch: event(1899, 8, 0, 0) }]
  check(each_join(), chunks, due, :source_failed)
}

test "a reader that fails meanwhile ends the call with its own failure" {
  join = each_join()
  expect unplugged_after(join, [chunk_with_a_promise], read: _ => fail Crashed {})
    == join.giving([first_pairing], :reader_failed)
}

test "a deadline that comes meanwhile ends the call at once" {
  sim.set_max_delay(0ms)
  join = each_join()
  start = Clock.monotonic()
  outcome = tasks.limit_waits(1s, () => {
    unplugged_after(join, [chunk_with_a_promise], read: _ => { _ = tasks.sleep(1h) })
  })

  expect outcome == join.giving([first_pairing], :timed_out)
  expect Clock.monotonic() - start == 1s
}

test "a refused chunk makes no touch due, even by its events before the late one" {
  chunks = [
    Chunk { touches: [event(1000, 9, 0, 0)], samples: [event(1000, 4, 3, 4)] },
    Chunk { samples: [event(1200, 5, 0, 0), event(1199, 6, 0, 0)] },
  ]

  late = OutOfOrder { stream: :samples, index: 2, time: 1199, earliest: 1200 }
  check(each_join(), chunks, [], :refused(late))
}

test "a touch that was due comes out before another is refused" {
  chunks = [
    Chunk {
      touches: [event(1000, 9, 0, 0)],
      samples: [1000, 1101].map(time => event(time, 4, 3, 4)),
    },
    Chunk { touches: [event(999, 8, 0, 0)] },
  ]

  late = OutOfOrder { stream: :touches, index: 1, time: 999, earliest: 1000 }
  check(each_join(), chunks, [first_pairing], :refused(late))
  expect "{late}"
    == "event 1 of the touches is at time 999, but the earliest that would have been accepted is 1000"
}

test "a touch that was due comes out before another breaks the stronger of two promises" {
  chunks = [
    Chunk {
      touches: [event(1000, 9, 0, 0)],
      samples: [event(1000, 4, 3, 4), event(1111, 4, 0, 0)],
      no_touch_before: 1500,
    },
    Chunk { no_touch_before: 1200 },
    Chunk { touches: [event(1499, 8, 0, 0)] },
  ]

  late = OutOfOrder { stream: :touches, index: 1, time: 1499, earliest: 1500 }
  check(Join { ..each_join(), allowance: 10 }, chunks, [first_pairing], :refused(late))
}

test "a second of dense play gives its 183 due touches before the source's failure" {
  chunks = List.filled_by(501, frame => Chunk {
    touches: if frame % 2 == 0 { [at(2000 * frame)] } else { [] },
    samples: List.filled_by(22, id => event(2000 * frame, id, i32(40 * id), 0)),
  })

  limits = Limits { time: 250_000, distance: 50 }
  touches = List.filled_by(183, number => at(4000 * number))
  due = model.plain_join(touches, chunks.flat_map(chunk => chunk.samples), limits)
  check(Join { ..each_join(), limits, allowance: 20_000 }, chunks, due, :source_failed)
}

test "wherever a feed goes wrong, the reader has had just the touches that were due" (
  seed: u32,
  form: Form,
  late_stream: Stream?,
) {
  var rng = random.new(seed)
  allowance = model.some_allowance(edit rng)
  game = model.crowded_game(edit rng, 20).among_players(edit rng).lagging(allowance, edit rng)
  var chunks = promising_turns_of(game, edit rng).map(turn => turn.chunk)
  chunks.truncate(rng.between(0, chunks.size))

  // A due touch is whole, so it has its pairs among the samples that never came too.
  touches = model.due_touches(chunks, game.limits, allowance)
  due = model.plain_join(touches, game.samples, game.limits)

  // But for its last event, this chunk would make every earlier touch due.
  var ending = Ending.source_failed
  if late_stream is some(stream) {
    var last = Chunk { touches: [at(Int.max_value())], samples: [at(9000)] }
    if stream is :touches { last.touches.push(at(0)) } else { last.samples.push(at(0)) }
    chunks.push(last)

    count =
      chunks.sum(chunk => if stream is :touches { chunk.touches.size } else { chunk.samples.size })
    earliest = if stream is :touches { Int.max_value() } else { 9000 - allowance }
    ending = :refused(OutOfOrder { stream, index: count - 1, time: 0, earliest })
  }

  options = Options {
    workers: rng.between(1, 4),
    room: rng.between(1, 4),
    touch_batch: rng.between(1, 5),
    sample_batch: rng.between(1, 5),
  }

  (join, waits) = (Join { limits: game.limits, form, options, allowance }, rng.chance(0.5))
  outcome = simulate(only: [], () => {
    unplugged_after(join, chunks, read: _ => if waits { _ = tasks.sleep(1s) })
  })

  expect outcome == join.giving(due, ending)
}
