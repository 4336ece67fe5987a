// What a cancel, a deadline or the reader's failure does to a call.

import random
import sim
import tasks
import ./batches { Form }
import ./events { at }
import ./feeds { beat, next_beat }
import ./handshake { Chunk, Limits, Options, OutOfOrder }
import ./joins { Calls, Counter, Crashed, Ending, Join, Outcome, Unplugged, each_join }
import ./model { Game }

const limits = Limits { time: 10, distance: 0 }

test "a failure of the reader stops a source that has no end" {
  join = Join { limits, form: each(Form.all), options: Options { room: 1, touch_batch: 1 } }
  outcome = simulate(
    only: [],
    () => join.live(
      open: () => 0,
      next: (edit number) => next_beat(edit number),
      read: earlier => if earlier == 3 { fail Crashed {} },
    ),
  )

  expect outcome.ending == :reader_failed
}

test "a deadline isn't taken for the end of the streams" {
  outcome = tasks.limit_waits(
    2500ms,
    () => Join { limits }.live(
      open: () => 0,
      next: (edit number) => if tasks.sleep(1s) is :woke { next_beat(edit number) } else { none },
      read: _ => {},
    ),
  )

  expect outcome.ending == :timed_out
}

test "a source that fails once a deadline has woken it ends the call as timed out" {
  sim.set_max_delay(0ms)
  (join, start) = (each_join(), Clock.monotonic())
  outcome = tasks.limit_waits(
    1s,
    () => join.live(
      open: () => 0,
      next: _ => {
        _ = tasks.sleep(1h)
        fail Unplugged {}
      },
      read: _ => {},
    ),
  )

  expect outcome == Outcome { ending: :timed_out }
  expect Clock.monotonic() - start == 1s
}

test "a total isn't returned if a deadline cut its last pairing short" {
  outcome = tasks.limit_waits(
    1s,
    () => Join { limits }.live(
      open: () => Deque.of([beat(1)]),
      next: (edit rest) => rest.pop_front(),
      read: _ => { _ = tasks.sleep(1h) },
    ),
  )

  expect outcome.ending == :timed_out
}

test "a reader that a deadline has cut short isn't given the rest of its batch" {
  sim.set_max_delay(0ms)
  outcome = tasks.limit_waits(
    2500ms,
    () => Join { limits }.live(
      open: () => Deque.of([Chunk { touches: List.filled(100, at(1)), no_sample_before: 99 }]),
      next: (edit rest) => rest.pop_front(),
      read: _ => { _ = tasks.sleep(1s) },
    ),
  )

  expect outcome.ending == :timed_out and outcome.pairings.size == 3
}

// Gives a whole game at once to a reader that takes a second for each touch, and brings about
// `ending` after a while. `Calls` counts the reader's calls that are cut short.
fn stopped(join: Join, game: Game, ending: Ending, after: Duration) -> Outcome {
  whole = Chunk { touches: game.touches, samples: game.samples, no_sample_before: Int.max_value() }
  tasks.limit_waits(
    if ending is :timed_out { after } else { 1h },
    () => tasks.cancel_when(
      () => join.live(
        open: () => true,
        next: (edit is_first) => {
          if replace(edit is_first, false) { return whole }
          _ = tasks.sleep(if ending is :source_failed | :refused(_) { after } else { 1h })
          if ending is :source_failed { fail Unplugged {} }
          Chunk { samples: [at(0)] }
        },
        read: _ => if tasks.sleep(1s) is not :woke { Calls.add_one() },
      ),
      () => {
        _ = tasks.sleep(if ending is :canceled { after } else { 1h })
      },
    ),
  )
}

fn check_stop(game: Game, form: Form, edit rng: random.Rng) {
  options = Options {
    workers: rng.between(1, 3),
    room: rng.between(1, 16),
    touch_batch: rng.between(1, 20),
  }

  late = OutOfOrder {
    stream: :samples,
    index: game.samples.size,
    time: 0,
    earliest: Int.max_value(),
  }

  ending = each(Ending.timed_out, :canceled, :source_failed, :refused(late))
  (join, after) = (Join { limits: game.limits, form, options }, Duration.from_ms(rng.below(10_000)))
  with Calls = Counter {} {
    outcome = simulate(only: [], () => stopped(join, game, ending, after))
    count = outcome.pairings.size + outcome.reports.size
    expect outcome == join.giving(game.pairings().first_items(count), ending)
    expect Calls.count() <= 1
  }
}

test "however a join is stopped, `add` has had its first pairings and is cut short at most once" (
  seed: u32,
) {
  var rng = random.new(seed)
  game = model.crowded_game(edit rng, 20)
  check_stop(game, :pairs, edit rng)
}

test "however a join is stopped, `add` has had its first reports and is cut short at most once" (
  seed: u32,
) {
  var rng = random.new(seed)
  game = model.crowded_game(edit rng, 20).among_players(edit rng)
  check_stop(game, :players, edit rng)
}
