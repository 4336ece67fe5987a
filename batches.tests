import random
import ./model

fn compared(touches: [Event], samples: [Event], limits: Limits, batch_size: Size) -> List<Pairing> {
  batches = cut_samples(:listed(samples), until: Int.max_value(), batch_size)

  // The samples are met in two stages, as they would be in two workers.
  var batch = TouchBatch.new(touches, until: 0)
  batch.compare(Deque.of(batches[..batches.size / 2]), limits)
  batch.compare(Deque.of(batches[batches.size / 2..]), limits)
  model.pairings_of(batch)
}

test "batches of any size give the plain join's pairs" (seed: u32) {
  var rng = random.new(seed)
  game = model.crowded_game(edit rng, 300)

  for touches in game.touches.chunks(rng.between(1, 40)) {
    found = compared(touches, game.samples, game.limits, rng.between(1, 200))
    expect found == model.plain_join(touches, game.samples, game.limits)
  }
}

test "any times, positions and limits give the plain join's pairs" (game: model.Game) {
  (touches, samples) = (model.in_time_order(game.touches), model.in_time_order(game.samples))
  found = compared(touches, samples, game.limits, 3)
  expect found == model.plain_join(touches, samples, game.limits)
}

test "the padding at the end of a block is never paired" {
  origin = Event { time: 0, id: 0, x: 0, y: 0 }
  samples = List.filled_by(each(0, 1, 31, 32, 33, 63, 64, 65, 128), id => Event { ..origin, id })
  limits = Limits { time: 0, distance: 0 }
  expect compared([origin], samples, limits, 200) == [Pairing { touch: origin, samples }]
}

test "samples that are sketched for a long time limit give the plain join's pairs" (seed: u32) {
  var rng = random.new(seed)
  game = model.roaming_game(edit rng, 30)
  samples = game.samples.flat_map(sample => List.filled_by(20, id => Event { ..sample, id }))
  limits = Limits { ..game.limits, time: Int.max_value() }
  backing = backing_of(samples, limits)
  expect (backing is :sketched(_, _)) == (samples.size >= fewest_to_sketch)

  var batch = TouchBatch.new(game.touches, until: 0)
  batch.compare(Deque.of(cut_samples(backing, until: Int.max_value(), rng.between(1, 700))), limits)
  expect model.pairings_of(batch) == model.plain_join(game.touches, samples, limits)
}

test "rounds of any size give the plain join's pairs and reports" (seed: u32, form: Form) {
  var rng = random.new(seed), game = model.crowded_game(edit rng, 200).among_players(edit rng)
  game.touches.retain(_ => rng.chance(0.2))
  held = Deque.of(cut_samples(:listed(game.samples), until: Int.max_value(), rng.between(1, 20)))

  var batch = TouchBatch.new(game.touches, until: 0, form)
  batch.compare(held, game.limits, round_size: rng.between(1, 100))
  match form {
    :pairs => expect model.pairings_of(batch) == game.pairings()
    :players => expect model.reports_of(batch, Listing {}) == game.reports(Listing {})
  }
}

test "a deadline stops a comparison after its first round" {
  samples = List.filled_by(6, time => Event { time, id: 0, x: 0, y: 0 })
  held = Deque.of(cut_samples(:listed(samples), until: 6, max_size: 1))
  var batch = TouchBatch.new([samples[0]], until: 0)
  expect tasks.limit_waits(1s, () => {
    _ = tasks.sleep(1h)
    batch.compare(held, Limits { time: 10, distance: 0 }, round_size: 2)
  }) fails tasks.CancelReason.timed_out

  expect model.pairings_of(batch) == [Pairing { touch: samples[0], samples: samples[..2] }]
}
