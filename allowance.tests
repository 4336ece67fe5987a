// Which late samples the public calls accept, and that those count like any others.

import random
import ./batches { Form }
import ./events { at, entry, event }
import ./feeds { turns_of }
import ./handshake { Allowance, Chunk, Limits, Listing, Options, OutOfOrder, Pairing, Report }
import ./joins { Join, Outcome, each_join, usual_limits }
import ./model

const join_of_others = Join { form: :players, listing: Listing { whom: :others }, allowance: 10 }

fn refusal(late: OutOfOrder) -> Outcome { Outcome { ending: :refused(late) } }

test "a feed's late samples count like any others, whatever the threads and chunks" (seed: u32) {
  var rng = random.new(seed)
  allowance = model.some_allowance(edit rng)
  game = model.crowded_game(edit rng, 12).among_players(edit rng).lagging(allowance, edit rng)
  listing = model.some_listing(edit rng)
  chunks = turns_of(game, edit rng).map(turn => turn.chunk)
  options = Options { workers: rng.between(1, 4), room: 1, sample_batch: rng.between(1, 3) }

  simulate(only: [], () => {
    for form in Form.all {
      join = Join { limits: game.limits, form, options, listing, allowance }
      expect join.fed(chunks) == join.giving(game.pairings())
    }
  })
}

test "a promise gets no allowance, even if the samples were already past it" {
  chunks = [
    Chunk { samples: [event(1000, 4, 0, 0)], no_sample_before: 998 },
    Chunk { samples: [event(998, 5, 0, 0), event(997, 6, 0, 0)] },
  ]

  expect Join { ..each_join(), allowance: 10 }.fed(chunks)
    == refusal(OutOfOrder { stream: :samples, index: 2, time: 997, earliest: 998 })
}

test "a feed ends though the samples that it still holds are more than there's room for" {
  chunks = [Chunk { touches: [at(2)], samples: [at(3), at(2), at(1)] }]
  options = Options { room: 1, sample_batch: 1 }
  join = Join { limits: Limits { time: 10, distance: 0 }, options, allowance: 10 }
  expect join.fed(chunks) == join.giving([Pairing { touch: at(2), samples: [at(1), at(2), at(3)] }])
}

test "a sample that's just the allowance late is paired, and is refused with any less" {
  (touch, samples) = (event(1000, 9, 0, 0), [event(1000, 4, 90, 0), event(990, 5, 3, 4)])
  expect Join { allowance: 10 }.every_way([touch], samples)
    == Outcome { pairings: [Pairing { touch, samples: [event(990, 5, 3, 4)] }] }
  expect Join { form: each(Form.all), allowance: 9 }.every_way([touch], samples)
    == refusal(OutOfOrder { stream: :samples, index: 1, time: 990, earliest: 991 })
}

test "there's no allowance unless one is given" {
  (touches, samples) = ([event(1000, 9, 0, 0)], [event(1000, 4, 90, 0), event(990, 5, 3, 4)])
  feed: Chunk? = Chunk { touches, samples }
  expect Join { form: each(Form.all), allowance: 0 }.every_way(touches, samples)
    == refusal(OutOfOrder { stream: :samples, index: 1, time: 990, earliest: 1000 })
  expect handshake.join(touches, samples, usual_limits) fails OutOfOrder { earliest: 1000, .. }
  expect handshake.join_players(touches, samples, usual_limits) fails OutOfOrder {
    earliest: 1000,
    ..,
  }

  expect handshake.fold(
    usual_limits,
    () => feed,
    (edit rest) => rest.take(),
    0,
    (_, _) => {},
  ) fails OutOfOrder { earliest: 1000, .. }
  expect handshake.fold_players(
    usual_limits,
    () => feed,
    (edit rest) => rest.take(),
    0,
    (_, _) => {},
  ) fails OutOfOrder { earliest: 1000, .. }
}

test "lateness doesn't add up" {
  samples = [event(1000, 4, 0, 0), event(994, 5, 0, 0), event(988, 6, 0, 0)]
  expect Join { form: each(Form.all), allowance: 10 }.every_way([], samples)
    == refusal(OutOfOrder { stream: :samples, index: 2, time: 988, earliest: 990 })
}

test "one sample that's far ahead makes all the others late by that much" {
  touches = [event(0, 9, 0, 0), event(1000, 9, 0, 0)]
  samples = [
    event(1000, 6, 0, 5),
    event(900_000, 5, 0, 0),
    event(1000, 4, 3, 4),
    event(0, 7, 0, 0),
    event(950, 4, 30, 40),
  ]

  pairings = [
    Pairing { touch: touches[0], samples: [samples[3]] },
    Pairing { touch: touches[1], samples: [samples[4], samples[0], samples[2]] },
  ]

  join = Join { form: each(Form.all), allowance: 900_000 }
  expect join.every_way(touches, samples) == join.giving(pairings)
  expect Join { ..join, allowance: 899_999 }.every_way(touches, samples)
    == refusal(OutOfOrder { stream: :samples, index: 3, time: 0, earliest: 1 })
}

test "late samples are reported like any others" {
  touch = event(1000, 9, 0, 0)
  samples = [event(1004, 4, 6, 8), event(1000, 5, 3, 4), event(996, 9, 0, 1)]
  entries = [entry(samples[1], 25, 1000, 1000, 1), entry(samples[0], 100, 1004, 1004, 1)]
  expect join_of_others.every_way([touch], samples)
    == Outcome { reports: [Report { touch, entries, total: 2 }] }
}

test "a tie for the closest goes to the earlier time, and then to the first given" {
  touch = event(1000, 9, 0, 0)
  samples = [event(1004, 4, 3, 4), event(996, 4, 5, 0), event(996, 4, 0, 5)]
  expect join_of_others.every_way([touch], samples) == Outcome {
    reports: [Report { touch, entries: [entry(samples[1], 25, 996, 1004, 3)], total: 1 }],
  }
}

test "touches get no allowance, whether or not the samples use theirs" {
  touches = [event(1000, 9, 0, 0), event(999, 8, 0, 0)]
  samples = [at(1000), at(990)].first_items(each(0, 2))
  expect Join { form: each(Form.all), allowance: 10 }.every_way(touches, samples)
    == refusal(OutOfOrder { stream: :touches, index: 1, time: 999, earliest: 1000 })
}

test "the largest allowance is exact at the earliest time" {
  (join, first) = (Join { form: each(Form.all), allowance: Int.max_value() }, Int.min_value())
  expect join.every_way([], [event(-2, 4, 0, 0), event(first, 5, 0, 0)]) == join.giving([])
  expect join.every_way([], [event(0, 4, 0, 0), event(first, 5, 0, 0)])
    == refusal(OutOfOrder { stream: :samples, index: 1, time: first, earliest: first + 1 })
}

test "samples in any order give the plain join's pairs, or its refusal" (
  game: model.Game,
  allowance: Allowance,
) {
  touches = model.in_time_order(game.touches)
  expected = match model.first_late_sample([Chunk { samples: game.samples }], allowance) {
    some(late) => refusal(late)
    none => Outcome { pairings: model.plain_join(touches, game.samples, game.limits) }
  }

  expect Join { limits: game.limits, allowance }.recorded(touches, game.samples) == expected
}
