fn at(times: [Int]) -> List<Event> { times.map(time => Event { time, id: 0, x: 0, y: 0 }) }

test "an event that goes back in time is refused, with the rest of its chunk" {
  var checker = Checker.new()
  _ = checker.check(Chunk { samples: at([1, 5]) })
  expect checker.check(Chunk { touches: at([7]), samples: at([5, 4]) }) fails OutOfOrder {
    stream: :samples,
    index: 3,
    time: 4,
    earliest: 5,
  }

  expect checker.check(Chunk {}) == Piece { touches_until: Int.min_value(), samples_until: 5 }
}

test "a promise has to be kept, and a weaker one doesn't take it back" {
  var checker = Checker.new()
  _ = checker.check(Chunk { no_touch_before: 9 })
  _ = checker.check(Chunk { no_touch_before: 2 })
  expect checker.check(Chunk { touches: at([8]) }) fails OutOfOrder {
    stream: :touches,
    index: 0,
    time: 8,
    earliest: 9,
  }

  expect checker.check(Chunk { touches: at([9]) }) succeeds
}

test "the error says which event was late" {
  late = OutOfOrder { stream: :samples, index: 3, time: 4, earliest: 5 }
  expect "{late}" == "event 3 of the samples is at time 4, but they had reached 5"
}

test "a late event is named wherever it is in a chunk" {
  (size, index) = (each(9, 12), each(1..9))
  var times = List.filled_by(size, time => time), checker = Checker.new()
  times[index] = index - 2
  expect checker.check(Chunk { samples: at(times) }) fails OutOfOrder {
    stream: :samples,
    index,
    time: index - 2,
    earliest: index - 1,
  }
}
