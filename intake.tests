import random
import ./rules { Frontier }
import ./sizes { Options }

const usual_sizes = Sizes.of(Options {})

// A touch and `samples` samples, all at `time`.
fn frame(time: Int, samples: Size) -> Piece {
  event = Event { time, id: 0, x: 0, y: 0 }
  Piece {
    touches: [event],
    samples: List.filled(samples, event),
    touches_until: time,
    samples_until: time,
  }
}

// Returns a stream's next events, and moves its frontier up to the last of them.
fn next_events(count: Size, edit reached: Frontier, edit rng: random.Rng) -> List<Event> {
  List.filled_by(count, id => {
    reached += rng.below(5)
    Event { time: Int(reached), id, x: 0, y: 0 }
  })
}

test "small pieces are gathered, and nothing is lost or moved" (seed: u32) {
  var rng = random.new(seed), tray = Tray.new(Bells.new(), usual_sizes)
  given = List.filled_by(30, time => frame(time, [0, 22, 500, 510, 511, 600][rng.below(6)]))
  for piece in given { _ = tray.put(piece) }

  some(:pieces(taken)) = tray.take_all() else panic("the tray has pieces")
  expect taken.flat_map(piece => piece.touches) == given.flat_map(piece => piece.touches)
  expect taken.flat_map(piece => piece.samples) == given.flat_map(piece => piece.samples)
  for piece in taken {
    expect piece.touches_until == piece.touches[piece.touches.size - 1].time
    expect piece.samples_until == piece.touches_until
  }
}

test "many frames make few pieces" {
  var tray = Tray.new(Bells.new(), usual_sizes)
  for time in 0..400 { _ = tray.put(frame(time, 22)) }

  some(:pieces(gathered)) = tray.take_all() else panic("the tray has pieces")
  expect gathered.map(piece => piece.touches.size) == [186, 186, 28]
  expect not tray.is_worth_taking()
}

test "a lone piece isn't a reason to let the next ones collect" {
  var tray = Tray.new(Bells.new(), usual_sizes)
  expect tray.put(frame(0, 22)).was_empty
  expect tray.take_all() is not none and tray.is_worth_taking()
}

test "pieces keep their room until the feeder asks for more" {
  var tray = Tray.new(Bells.new(), Sizes.of(Options { room: 2, sample_batch: 10 }))
  expect tray.put(frame(0, 9)).was_empty and not tray.is_plenty()
  expect not tray.put(frame(1, 1)).is_full and tray.is_plenty()
  expect tray.put(frame(2, 10)).is_full

  _ = tray.take_all()
  expect not tray.has_room()
  expect tray.take_all() is none
  expect tray.has_room()
}

test "a source in a hurry keeps back nothing that a touch is waiting for" (seed: u32) {
  var rng = random.new(seed), touches = List<Event>(), samples = List<Event>()
  (bells, limits) = (Bells.new(), Limits { time: rng.below(6), distance: 0 })
  with Intake = Tray.new(bells, usual_sizes) {
    var sender = Sender.new(bells, limits, usual_sizes)
    var piece = Piece { touches_until: 0, samples_until: 0 }
    for _ in 0..rng.between(1, 30) {
      piece.touches = next_events([0, 0, 0, 2][rng.below(4)], edit piece.touches_until, edit rng)
      piece.samples = next_events(rng.below(3), edit piece.samples_until, edit rng)
      piece.touches_until += rng.below(4)
      touches.extend(piece.touches)
      samples.extend(piece.samples)
      sender.send(piece)
    }

    // The source now stalls, and the feeder can get only what's in the tray.
    some(:pieces(left)) = Intake.take_all() else panic("the first piece is never kept")
    expect left.flat_map(each_piece => each_piece.touches) == touches
    sent = left.flat_map(each_piece => each_piece.samples)
    expect sent == samples.first_items(sent.size)

    reached = left[left.size - 1].samples_until
    expect reached == piece.samples_until
      or touches.all(touch => reached > touch.time + limits.time)
  }
}

test "a piece that's too long goes as shorter ones, each of which keeps the last one's promises" (
  seed: u32,
) {
  var rng = random.new(seed), piece = Piece { touches_until: 0, samples_until: 0 }
  piece.touches = next_events(3, edit piece.touches_until, edit rng)
  piece.samples = next_events(rng.below(20), edit piece.samples_until, edit rng)
  last = Piece {
    ..pieces.last_piece(),
    samples: next_events(rng.below(20), edit piece.samples_until, edit rng),
  }

  piece.samples_until = last.samples.first()?.time else piece.samples_until

  bells = Bells.new()
  with Intake = Tray.new(bells, Sizes.of(Options { room: 1, sample_batch: 1 })) {
    (_, sent) = tasks.all(
      () => {
        var sender = Sender { bells, limits: Limits { time: 0, distance: 0 }, longest: 4 }
        sender.send(piece)
        sender.end(last)
      },
      () => {
        var taken = List<Piece>()
        while taken.last()?.touches_until != end_of_time {
          :pieces(more) = receive(bells) else panic("the feed doesn't go wrong")
          taken.extend(more)
        }

        taken
      },
    )

    expect sent.flat_map(each => each.touches) == piece.touches
    expect sent.flat_map(each => each.samples) == piece.samples + last.samples
    expect sent.size >= (piece.samples.size + last.samples.size) / 8
    for k in 1..sent.size {
      expect sent[k].samples.all(sample => sample.time >= sent[k - 1].samples_until)
      expect sent[k].touches_until >= sent[k - 1].touches_until
    }
  }
}
