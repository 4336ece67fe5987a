import random
import ./model

fn compared(
  edit matcher: Matcher,
  touches: [Event],
  samples: [Event],
  batch_size: Size,
) -> List<Pairing> {
  batches = samples.chunks(batch_size).map(some_samples => {
    Frozen.of(SampleBatch.new(some_samples, some_samples[some_samples.size - 1].time))
  })

  var pairings = touches.map(touch => Pairing { touch })
  matcher.compare(edit pairings, Deque.of(batches))
  pairings
}

test "batches of any size give the plain join's pairs" (seed: u32) {
  var rng = random.new(seed)
  game = model.crowded_game(edit rng, 150)

  // One matcher makes all the calls, so what it has left over would show.
  var matcher = Matcher.new(game.limits)
  for touches in game.touches.chunks(rng.between(1, 40)) {
    found = compared(edit matcher, touches, game.samples, rng.between(1, 100))
    expect found == model.plain_join(touches, game.samples, game.limits)
  }
}

test "any times, positions and limits give the plain join's pairs" (game: model.Game) {
  (touches, samples) = (model.in_time_order(game.touches), model.in_time_order(game.samples))
  var matcher = Matcher.new(game.limits)
  found = compared(edit matcher, touches, samples, 3)
  expect found == model.plain_join(touches, samples, game.limits)
}

test "the padding at the end of a block is never paired" {
  origin = Event { time: 0, id: 0, x: 0, y: 0 }
  samples = List.filled_by(each(0, 1, 31, 32, 33, 64), id => Event { ..origin, id })
  var matcher = Matcher.new(Limits { time: 0, distance: 0 })
  expect compared(edit matcher, [origin], samples, 100) == [Pairing { touch: origin, samples }]
}
