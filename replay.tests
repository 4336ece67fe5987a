import ./model

fn check(touches: [Event], samples: [Event], span_size: Size) {
  var replay = Replay.new(samples, span_size), chunks = List<Chunk>()
  while take replay.next_chunk(touches, samples) is some(chunk) { chunks.push(chunk) }

  expect chunks.flat_map(chunk => chunk.samples) == model.in_time_order(samples)
  expect chunks.flat_map(chunk => chunk.touches) == touches
  for k, chunk in chunks {
    later = chunks[k + 1..].flat_map(each => each.touches)
    expect later.all(touch => touch.time >= (chunk.no_touch_before else Int.min_value()))
  }
}

test "a replay has every event once and in order, with ties as they were given" (seed: u32) {
  var rng = random.new(seed)
  var game =
    model.crowded_game(edit rng, 4 * section_size).lagging(model.some_allowance(edit rng), edit rng)
  share = [0.0, 0.002, 0.05, 1.0][rng.below(4)]
  for edit sample in game.samples {
    if rng.chance(share) { sample.time = rng.between(-100, 2000) }
  }

  check(game.touches.first_items(50), game.samples, span_size: rng.between(50, 500))
}

test "a replay has every event once and in order at both ends of time" (seed: u32) {
  var rng = random.new(seed)
  times = [Int.min_value(), Int.min_value() + 1, 0, Int.max_value() - 1, Int.max_value()]
  samples =
    List.filled_by(section_size + 9, id => Event { time: times[rng.below(5)], id, x: 0, y: 0 })
  check(
    times.map(time => Event { time, id: 0, x: 0, y: 0 }),
    samples,
    span_size: rng.between(10, 300),
  )
}

test "strays that come at a steady beat don't make any span long" {
  samples = List.filled_by(32 * shortest_span, id => {
    Event { time: if id % 64 == 0 { 0 } else { id }, id, x: 0, y: 0 }
  })

  var replay = Replay.new(samples)
  while take replay.next_chunk([], samples) is some(chunk) {
    expect chunk.samples.size < 3 * shortest_span
  }
}
