import random
import ./batches { Pairing }
import ./events { at }
import ./findings as changes
import ./model

fn searched(touches: [Event], stretches: [Stretch], limits: Limits) -> List<Pairing> {
  parts = [find_pairs(touches, stretches, limits)]
  var samples = List<Event>()
  List.filled_by(touches.size, index => {
    changes.update(edit samples, parts, index)
    Pairing { touch: touches[index], samples }
  })
}

test "long spells at any scale give the plain join's pairs" (seed: u32) {
  var rng = random.new(seed)
  game = model.roaming_game(edit rng, 300)
  size = rng.between(1, 300)
  stretches = game.samples.chunks(size).map(samples => Stretch { samples })
  expect searched(game.touches, stretches, game.limits) == game.pairings()

  sketch = Sketch.of(game.samples, game.limits.distance) else panic("the samples are in order")
  sketched = List.filled_by(stretches.size, k => Stretch {
    samples: stretches[k].samples,
    sketch,
    start: k * size,
  })

  expect searched(game.touches, sketched, game.limits) == game.pairings()
}

test "areas on either side of the largest small one give the plain join's pairs" {
  distance: u32 = each(0, 1, 16_383, 16_384)
  far = i32(each(0, 1, 2, 32_765, 32_766, 32_767, 32_768))
  reach = i32(distance)
  places = [-reach - 1, -reach, 0, far, far + reach, far + reach + 1]
  samples = places.flat_map(x => places.map(y => at(0, x, y)))
  touches = [at(0), at(0, far, far)]
  limits = Limits { time: 0, distance }
  expect searched(touches, [Stretch { samples }], limits)
    == model.plain_join(touches, samples, limits)
}

test "touches that are all over the pitch don't carry off the samples that they missed" {
  samples = List.filled_by(5000, k => at(0, i32(k % 100 * 10), i32(k / 100 * 10)))
  limits = Limits { time: 0, distance: 0 }

  // Each spell spans the pitch, and ends with a jump to a touch that's off it.
  touches = List.filled_by(1024, k => match k % 64 {
    0 => at(0, i32(-5 - k), -5)
    1 => at(0, 995, 495)
    2 => samples[k]
    else => at(0, 5, 5)
  })

  stretches = [Stretch { samples }]
  expect searched(touches, stretches, limits) == model.plain_join(touches, samples, limits)
  expect find_pairs(touches, stretches, limits).candidates.size <= samples.size
}

test "a pause or a jump ends a spell, once it has paid for its pass" {
  limits = Limits { time: 10, distance: 5 }
  expect first_spell([at(0), at(10), at(21)], limits).touches.size == 2

  var touches = List.filled(100, at(0))
  (touches[10].x, touches[70].x, touches[80].x) = (100, 105, 111)
  expect first_spell(touches, limits).touches.size == 80
}

test "skipping stops just short of a time, however uneven the feed is" (
  times: List<Int>,
  time: Int,
  ties: u8,
) {
  samples = times.sorted().flat_map(each_time => List.filled(ties % 40 + 1, at(each_time)))
  for wanted in [time, times.first() else 0] {
    before = samples.count(sample => sample.time < wanted)
    expect before - stride <= skip_to(samples, wanted) <= before
  }
}
