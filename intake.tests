import random
import ./rules { Event }

// A touch and `samples` samples, all at `time`.
fn frame(time: Int, samples: Size) -> Piece {
  event = Event { time, id: 0, x: 0, y: 0 }
  Piece {
    touches: [event],
    samples: List.filled(samples, event),
    touches_until: time,
    samples_until: time,
  }
}

test "small pieces are gathered, and nothing is lost or moved" (seed: u32) {
  var rng = random.new(seed), tray = Tray.new(Bells.new(), Options {})
  given = List.filled_by(30, time => frame(time, [0, 22, 500, 510, 511, 600][rng.below(6)]))
  for piece in given { _ = tray.put(piece) }

  taken = tray.take_all() else []
  expect taken.flat_map(piece => piece.touches) == given.flat_map(piece => piece.touches)
  expect taken.flat_map(piece => piece.samples) == given.flat_map(piece => piece.samples)
  for piece in taken {
    expect piece.touches_until == piece.touches[piece.touches.size - 1].time
    expect piece.samples_until == piece.touches_until
  }
}

test "many frames make few pieces" {
  var tray = Tray.new(Bells.new(), Options {})
  for time in 0..400 { _ = tray.put(frame(time, 22)) }

  gathered = tray.take_all() else []
  expect gathered.map(piece => piece.touches.size) == [186, 186, 28]
  expect not tray.is_worth_taking()
}

test "a lone piece isn't a reason to let the next ones collect" {
  var tray = Tray.new(Bells.new(), Options {})
  expect tray.put(frame(0, 22)).was_empty
  expect tray.take_all() is not none and tray.is_worth_taking()
}

test "pieces keep their room until the feeder asks for more" {
  var tray = Tray.new(Bells.new(), Options { room: 2, sample_batch: 10 })
  expect tray.put(frame(0, 9)).was_empty and not tray.is_plenty()
  expect not tray.put(frame(1, 1)).is_full and tray.is_plenty()
  expect tray.put(frame(2, 10)).is_full

  _ = tray.take_all()
  expect not tray.has_room()
  expect tray.take_all() is none
  expect tray.has_room()
}
