// When a live feed's touches come out, and when its source is held back.

import random
import sim
import ./batches { Form }
import ./events { at, event }
import ./feeds { Turn, beat, next_beat, promising_turns_of, turns_of }
import ./handshake { Entry, Event, Limits, Options, Pairing, Report, fold }
import ./joins { Calls, Counter, Join }
import ./model
import ./sizes { Sizes }

const limits = Limits { time: 10, distance: 0 }

test "a live feed's touch is reported while the source waits for more" {
  sim.set_max_delay(0ms)
  start = Clock.monotonic()
  seconds = fold(
    limits,
    open: () => 0,
    next: (edit number) => {
      _ = tasks.sleep(1s)
      if number < 3 { next_beat(edit number) } else { none }
    },
    initial: List<Int>(),
    add: (edit all, _) => all.push((Clock.monotonic() - start).seconds()),
  )

  // Each beat's sample shows that the beat before it is over.
  expect seconds == [2, 3, 4]
}

test "a live feed's report comes out while the source waits, and a late sample then ends it" {
  (touch, closest) = (event(1000, 9, 0, 0), event(1000, 4, 6, 8))
  outcome = with Calls = Counter {} {
    Join { form: :players }.live(
      open: () => true,
      next: (edit is_first) => {
        if replace(edit is_first, false) {
          return Chunk { touches: [touch], samples: [closest, event(1101, 4, 0, 0)] }
        }

        _ = tasks.sleep(1s)
        expect Calls.count() == 1
        Chunk { samples: [event(1100, 4, 0, 0)] }
      },
      read: _ => Calls.add_one(),
    )
  }

  entry = Entry { closest, squared_distance: 100, first_time: 1000, last_time: 1000, count: 1 }
  expect outcome.reports == [Report { touch, entries: [entry], total: 1 }]
  expect outcome.ending
    == :refused(OutOfOrder { stream: :samples, index: 2, time: 1100, earliest: 1101 })
}

test "a burst of frames is reported within a millisecond, though the source then waits" {
  sim.set_max_delay(0ms)
  start = Clock.monotonic()
  delays = fold(
    limits,
    open: () => 0,
    next: (edit number) => {
      if number % 5 == 0 {
        _ = tasks.sleep(if number < 10 { 500us } else { 1h })
      }

      if number < 10 { next_beat(edit number) } else { none }
    },
    initial: List<Duration>(),
    add: (edit all, _) => all.push(Clock.monotonic() - start),
  )

  expect delays.size == 10 and delays[..9].all(delay => delay <= 2ms)
}

test "a touch isn't kept back among frames that nothing was waiting for" {
  sim.set_max_delay(0ms)
  start = Clock.monotonic()
  (touch_at, frames) = (each(0, 3, 5000), each(12, 30))
  reports = fold(
    limits,
    open: () => 0,
    next: (edit time) => {
      if time == touch_at + frames {
        _ = tasks.sleep(1h)
        return none
      }

      time += 1
      Chunk { touches: if time == touch_at + 1 { [at(time)] } else { [] }, samples: [at(time)] }
    },
    initial: List<(Int, Bool)>(),
    add: (edit all, pairing) => all.push((pairing.samples.size, Clock.monotonic() - start < 1h)),
  )

  expect reports == [(11 + min(touch_at, 10), true)]
}

// Returns the hour in which each touch has been given, and the samples have passed its time limit.
fn due_hours(turns: [Turn], within: Limits, allowance: Allowance) -> List<Int> {
  var hours = List<Int>(), waiting = Deque<Event>(), hour = 0, reached = Int.min_value()
  for turn in turns {
    for touch in turn.chunk.touches { waiting.push_back(touch) }
    for sample in turn.chunk.samples { reached = max(reached, sample.time - allowance) }
    if turn.chunk.no_sample_before is some(time) { reached = max(reached, time) }
    while waiting.first() is some(touch) and touch.time + within.time < reached {
      waiting.pop_front()
      hours.push(hour)
    }

    if turn.pauses { hour += 1 }
  }

  hours + List.filled(waiting.size, hour)
}

fn check_pauses(game: model.Game, turns: [Turn], allowance: Allowance, edit rng: random.Rng) {
  sim.set_max_delay(0ms)
  start = Clock.monotonic()
  reports = fold(
    game.limits,
    open: () => 0,
    next: (edit given) => {
      if turns.get(given - 1)?.pauses == true { _ = tasks.sleep(1h) }
      given += 1
      turns.get(given - 1)?.chunk
    },
    initial: List<(Pairing, Int)>(),
    add: (edit all, pairing) => all.push((pairing, (Clock.monotonic() - start).seconds() / 3600)),
    options: Options { workers: rng.between(1, 3) },
    allowance,
  )

  expect reports.map(((pairing, _)) => pairing) == game.pairings()
  expect reports.map(((_, hour)) => hour) == due_hours(turns, game.limits, allowance)
}

test "wherever a source pauses, just the touches that are due have been reported" (seed: u32) {
  var rng = random.new(seed)
  game = model.crowded_game(edit rng, 40)
  turns = turns_of(game, edit rng)
  check_pauses(game, turns, allowance: 0, edit rng)
}

test "wherever a source pauses, a touch waits only while a late sample could come" (seed: u32) {
  var rng = random.new(seed)
  allowance = model.some_allowance(edit rng)
  game = model.crowded_game(edit rng, 40).lagging(allowance, edit rng)
  turns = promising_turns_of(game, edit rng)
  check_pauses(game, turns, allowance, edit rng)
}

test "a slow reader holds the source back" {
  workers = each(1, 2, 3)
  options = Options { workers, room: 1, touch_batch: 1 }
  outcome = with Calls = Counter {} {
    Join { limits, form: each(Form.all), options }.live(
      open: () => 0,
      next: (edit number) => {
        Calls.add_one()
        if number < 50 { next_beat(edit number) } else { none }
      },
      read: earlier => {
        _ = tasks.sleep(1m)

        // Each link has one touch, and the feeder has one that's ready and the next.
        expect Calls.count() - earlier <= (workers + 1) + 2
      },
    )
  }

  expect outcome.ending == :finished
}

test "a chunk that a deadline may have cut short isn't passed on" {
  (bells, sizes) = (Bells.new(), Sizes.of(Options {}))
  with Intake = Tray.new(bells, sizes) {
    expect tasks.limit_waits(1s, () => send_chunks(Sender.new(bells, limits, sizes), 0, () => {
      _ = tasks.sleep(1h)
      beat(1)
    })) fails tasks.CancelReason.timed_out

    expect Intake.take_all() is none
  }
}
