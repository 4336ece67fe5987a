import random
import ./events { at_times }
import ./model

test "an event that goes back in time is refused, with the rest of its chunk" {
  var checker = Checker.new()
  _ = checker.check(Chunk { samples: at_times([1, 5]) })
  expect checker.check(Chunk {
    touches: at_times([7]),
    samples: at_times([5, 4]),
  }) fails OutOfOrder { stream: :samples, index: 3, time: 4, earliest: 5 }

  expect checker.check(Chunk {})
    == CheckedChunk { touches_until: Int.min_value(), samples_until: 5 }
}

test "a promise has to be kept, and a weaker one doesn't take it back" {
  var checker = Checker.new()
  _ = checker.check(Chunk { no_touch_before: 9 })
  _ = checker.check(Chunk { no_touch_before: 2 })
  expect checker.check(Chunk { touches: at_times([8]) }) fails OutOfOrder {
    stream: :touches,
    index: 0,
    time: 8,
    earliest: 9,
  }

  expect checker.check(Chunk { touches: at_times([9]) }) succeeds
}

test "the error says which event was late" {
  late = OutOfOrder { stream: :samples, index: 3, time: 4, earliest: 5 }
  expect "{late}"
    == "event 3 of the samples is at time 4, but the earliest that would have been accepted is 5"
}

test "a late event is named wherever it is in a chunk" {
  (size, index) = (each(9, 12), each(1..9))
  var times = List.filled_by(size, time => time), checker = Checker.new()
  times[index] = index - 2
  expect checker.check(Chunk { samples: at_times(times) }) fails OutOfOrder {
    stream: :samples,
    index,
    time: index - 2,
    earliest: index - 1,
  }
}

test "the samples' frontier stays the allowance behind the latest, or moves up to a promise" {
  var checker = Checker.new(allowance: 10)
  expect checker.check(Chunk { samples: at_times([997, 998, 999, 1000, 990]) }).samples_until == 990
  expect checker.check(Chunk { touches: at_times([5000]), no_sample_before: 998 }).samples_until
    == 998
  expect checker.check(Chunk { samples: at_times([1005]), no_sample_before: 0 }).samples_until
    == 998
  expect checker.check(Chunk { samples: at_times([1009]) }).samples_until == 999
}

fn first_refusal(chunks: [Chunk], allowance: Allowance) -> OutOfOrder? {
  var checker = Checker.new(allowance)
  for chunk in chunks {
    _ = checker.check(chunk) catch late { return late }
  }

  none
}

test "a sample is refused exactly when it's too late or breaks a promise" (seed: u32) {
  var rng = random.new(seed)
  start = [Int.min_value(), -10, Int.max_value() - 20][rng.below(3)]
  allowance = [0, 2, 4, 5, Int.max_value()][rng.below(5)]
  chunks = List.filled_by(6, number => Chunk {
    samples: at_times(List.filled_by(rng.below(7), _ => start + 3 * number + rng.below(6))),
    no_sample_before: if rng.chance(0.3) { start + 3 * number + rng.below(6) } else { none },
  })

  expect first_refusal(chunks, allowance) == model.first_late_sample(chunks, allowance)
}

test "any times and allowance give the plain refusal" (times: List<Int>, allowance: Allowance) {
  chunks = [Chunk { samples: at_times(times) }]
  expect first_refusal(chunks, allowance) == model.first_late_sample(chunks, allowance)
}

test "a refusal's text is true, whatever the allowance and promises" (seed: u32) {
  var rng = random.new(seed), chunks = List<Chunk>()
  allowance = [0, 2, 5][rng.below(3)]
  while first_refusal(chunks, allowance) is none {
    promise = if rng.chance(0.3) { rng.between(-20, 20) } else { none }
    chunks.push(Chunk { samples: at_times([rng.between(-20, 20)]), no_sample_before: promise })
  }

  late = first_refusal(chunks, allowance) else panic("the last chunk is refused")
  (index, accepted) = (chunks.size - 1, chunks[..chunks.size - 1])
  earliest = List.filled_by(41, k => k - 20).first_where(time => {
    first_refusal(accepted + [Chunk { samples: at_times([time]) }], allowance) is none
  }) else panic("the latest time is never refused")

  start = "event {index} of the samples is at time {chunks[index].samples[0].time}"
  expect "{late}" == "{start}, but the earliest that would have been accepted is {earliest}"
}
