// That the public calls give the plain model's answers, however the work is arranged.

import random
import ./events { at }
import ./feeds { turns_of }
import ./joins { Join, Outcome }
import ./model

const limits = Limits { time: 10, distance: 0 }

test "two lists give the plain join's pairs" (game: model.Game) {
  (touches, samples) = (model.in_time_order(game.touches), model.in_time_order(game.samples))
  expect join(touches, samples, game.limits) == model.plain_join(touches, samples, game.limits)
}

test "threads that run in any order report the plain join's pairs" (seed: u32) {
  var rng = random.new(seed)
  game = model.crowded_game(edit rng, 12)
  options = Options {
    workers: rng.between(1, 4),
    room: rng.between(1, 2),
    touch_batch: rng.between(1, 3),
    sample_batch: rng.between(1, 3),
  }

  chunks = [Chunk { touches: game.touches }, Chunk { samples: game.samples }]
  call = Join { limits: game.limits, options }
  expect simulate(only: [], () => call.fed(chunks)) == call.giving(game.pairings())
}

test "threads that run in any order give the plain reports, whatever the chunks" (seed: u32) {
  var rng = random.new(seed)
  game = model.crowded_game(edit rng, 12).among_players(edit rng)
  listing = model.some_listing(edit rng)
  chunks = turns_of(game, edit rng).map(turn => turn.chunk)
  options = Options {
    workers: rng.between(1, 4),
    room: rng.between(1, 2),
    touch_batch: rng.between(1, 3),
    sample_batch: rng.between(1, 3),
  }

  call = Join { limits: game.limits, form: :players, options, listing }
  expect simulate(only: [], () => call.fed(chunks)) == call.giving(game.pairings())
}

test "events that come one at a time give the plain join's pairs" (seed: u32) {
  var rng = random.new(seed)
  game = model.crowded_game(edit rng, 12)
  var chunks = game.touches.map(touch => Chunk { touches: [touch] })
  chunks.extend(game.samples.map(sample => Chunk { samples: [sample] }))
  chunks.sort_by(chunk => (chunk.touches + chunk.samples)[0].time)

  options = Options { workers: rng.between(1, 3), room: rng.between(1, 4), sample_batch: 2 }
  call = Join { limits: game.limits, options }
  expect simulate(only: [], () => call.fed(chunks)) == call.giving(game.pairings())
}

test "the longest chain gives the same pairs" {
  events = List.filled_by(30, time => at(time))
  found = join(events, events, limits, Options { workers: 254 })
  expect found == model.plain_join(events, events, limits)
}

test "huge options give the same answers as the default ones" {
  events = List.filled_by(3000, time => at(time))
  pairings = events.map(touch => {
    Pairing { touch, samples: events[max(touch.time - 100, 0)..min(touch.time + 101, 3000)] }
  })

  expect pairings.sum(pairing => pairing.samples.size) == 592_900

  (form, huge) = (each(batches.Form.all), 1_099_511_627_776)
  expected = Join { form }.giving(pairings)
  expect Join { form }.recorded(events, events) == expected
  for workers in [1, 2, 6] {
    options = Options { workers, room: huge, touch_batch: huge, sample_batch: huge }
    expect Join { form, options }.recorded(events, events) == expected
    expect Join { form, options }.fed([Chunk { touches: events, samples: events }]) == expected
  }
}

test "streams with no events give no pairings" {
  call = Join { limits }
  expect call.fed([]) == call.giving([])
  expect call.fed([Chunk { samples: [at(1)] }]) == call.giving([])
  expect call.fed([Chunk { touches: [at(1)] }]) == call.giving([Pairing { touch: at(1) }])
}

test "the latest time isn't taken for the end of the streams" {
  events = List.filled_by(3, id => Event { ..at(Int.max_value()), id })
  options = Options { workers: each(1, 2), touch_batch: 1 }
  expected = model.plain_join(events, events, limits)
  expect join(events, events, limits, options) == expected
  expect Join { limits, options }.fed([Chunk { touches: events }, Chunk { samples: events }])
    == Outcome { pairings: expected }
}

test "a report lists everyone unless a listing is given" {
  (touches, samples) = ([at(0)], [0, 1, 2].map(id => Event { ..at(0), id }))
  expected = model.Game { touches, samples, limits }.reports(Listing { whom: :everyone })
  live = fold_players(
    limits,
    open: () => Deque.of([Chunk { touches, samples }]),
    next: (edit rest) => rest.pop_front(),
    initial: List<Report>(),
    add: (edit all, report) => all.push(report),
  )

  expect live == expected and join_players(touches, samples, limits) == expected
}
