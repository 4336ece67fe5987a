// How `join` and `join_players` read long lists, and which lists they refuse.

import ./events { at }
import ./handshake { Limits, Pairing, join, join_players }
import ./joins { each_join }
import ./model

const limits = Limits { time: 10, distance: 0 }

test "lists that are longer than a part lose nothing where they're cut" {
  long = List.filled_by(2 * shelf.part_size + 1, time => at(time))
  short = [-11, shelf.part_size, 2 * shelf.part_size + 10].map(time => at(time))
  expect join(long, short, limits) == model.plain_join(long, short, limits)
  expect join(short, long, limits) == model.plain_join(short, long, limits)
}

test "a lone touch gets all its pairs, though many parts before it have no touches" {
  samples = List.filled_by(14 * shelf.part_size, time => at(time))
  touch = at(12 * shelf.part_size + 4)
  near = samples[touch.time - 10..touch.time + 11]
  expect join([touch], samples, limits) == [Pairing { touch, samples: near }]
}

test "a list is refused if it goes back in time, even between two chunks or parts" {
  index = each(1, 4096, shelf.part_size)
  var events = List.filled(shelf.part_size + 1, at(5))
  events[index] = at(4)
  expect join([], events, limits) fails OutOfOrder { stream: :samples, index, time: 4, earliest: 5 }
  expect join(events, [], limits) fails OutOfOrder { stream: :touches, index, time: 4, earliest: 5 }
}

test "lists that go back in time get no reports" {
  events = [at(5), at(4)]
  expect join_players([], events, limits) fails OutOfOrder { stream: :samples, index: 1, .. }
  expect join_players(events, [], limits) fails OutOfOrder { stream: :touches, index: 1, .. }
}

test "if both lists go back in time, the one that begins first is refused" {
  (early, late) = ([at(2), at(1)], [at(4), at(3)])
  expect join(early, late, limits) fails OutOfOrder { stream: :touches, .. }
  expect join(late, early, limits) fails OutOfOrder { stream: :samples, .. }
}

test "if both lists go back in time, they're read 4,096 events at a time to find which is refused" {
  (index, late) = each(
    (4095, OutOfOrder { stream: :samples, index: 4095, time: 0, earliest: 4094 }),
    (4097, OutOfOrder { stream: :touches, index: 1, time: 3999, earliest: 4000 }),
  )

  var samples = List.filled_by(5000, time => at(time))
  samples[index] = at(0)
  expect each_join().recorded([at(4000), at(3999)], samples).ending == :refused(late)
}

test "a late sample at the start of a part is refused, however far the chain has got" {
  index = 3 * shelf.part_size
  var samples = List.filled_by(index + 1, time => at(time))
  samples[index] = at(0)
  expect simulate(only: [], () => join([at(1)], samples, limits)) fails OutOfOrder {
    stream: :samples,
    index,
    time: 0,
    earliest: index - 1,
  }
}

test "a recording's allowance holds where it's cut into chunks" {
  index = each(4095, 4096, 4097)
  var samples = List.filled_by(4100, time => at(time))
  samples[index] = at(index - 11)
  expect join([at(4090)], samples, limits, allowance: 10)
    == model.plain_join([at(4090)], samples, limits)
  expect join([at(4090)], samples, limits, allowance: 9) fails OutOfOrder {
    stream: :samples,
    index,
    time: index - 11,
    earliest: index - 10,
  }
}
