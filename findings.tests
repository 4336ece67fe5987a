import random

// Whole blocks come and go, or a few bits flip, as they do between neighboring touches.
fn next_mask(before: u64, edit rng: random.Rng) -> u64 {
  bit = u64(1) << rng.below(64)
  [before, 0, u64.max_value(), before ^ bit, before ^ bit ^ (u64(1) << rng.below(64))][rng.below(5)]
}

test "each touch gets just the samples whose bits are set, whatever the last one had" (seed: u32) {
  var rng = random.new(seed), parts = List<Findings>()
  var expected = List.filled(12, List<Event>())
  for id in 0..rng.below(4) {
    var part = Findings.new(), blocks = List<u64>.filled(rng.below(4), 0)
    part.candidates = List.filled_by(64 * blocks.size, time => Event { time, id, x: 0, y: 0 })
    for edit samples in expected {
      var at: Size = 0
      if rng.chance(0.2) {
        at = part.start_over()
        blocks.fill(0)
      }

      for number, edit mask in blocks {
        before = replace(edit mask, next_mask(mask, edit rng))
        if before != mask { part.change_block(at, 64 * number, before, mask) }
        at += before.count_ones()
      }

      marked =
        part.candidates.filter(event => (blocks[event.time / 64] >> (event.time % 64)) & 1 == 1)
      part.end_touch()
      samples.extend(marked)
    }

    // A spell with no pairs may leave so many candidates that the others are packed.
    part.candidates.grow_by([0, 5000][rng.below(2)], Event { time: 0, id: -1, x: 0, y: 0 })
    part.trim()
    expect part.candidates.size <= 64 * blocks.size * expected.size
    parts.push(part)
  }

  var samples = List<Event>()
  for touch, wanted in expected {
    update(edit samples, parts, touch)
    expect samples == wanted
  }
}
