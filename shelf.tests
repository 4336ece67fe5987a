fn Parts.finish(edit self, number: Size) {
  sketch = Sketch.of([], distance: 0) else panic("no samples are in order")
  _ = @put(number, Part { start: number, end: number, sketch })
}

fn Parts.ready_numbers(edit self) -> List<Size> { (@take_ready() else []).map(part => part.start) }

test "parts reach the feeder in order, whichever is sketched first" {
  var parts = Parts.new(samples: 4 * part_size + 1)
  for number in 0..5 { expect parts.begin() == :sketch_part(number) }
  expect parts.begin() == :stop

  for number in [4, 2, 1] { parts.finish(number) }
  expect parts.ready_numbers() == []
  parts.finish(0)
  expect parts.ready_numbers() == [0, 1, 2]
  parts.finish(3)
  expect parts.ready_numbers() == [3, 4]
}

test "input threads wait while the feeder is far behind" {
  var parts = Parts.new(samples: 100 * part_size)
  for number in 0..most_parts {
    _ = parts.begin()
    parts.finish(number)
  }

  expect parts.begin() is none
  expect parts.ready_numbers().size == most_parts
  expect parts.begin() == :sketch_part(most_parts)
}

test "input threads that have had to wait go on once the feeder has taken some parts" {
  count = most_parts + 2
  samples = List.filled(count * part_size, Event { time: 0, id: 0, x: 0, y: 0 })
  (bells, limits) = (Bells.new(), Limits { time: 0, distance: 0 })
  with Shelf = Parts.new(samples.size) {
    (_, _, starts) = tasks.all(
      () => sketch_parts(bells, [], samples, limits),
      () => sketch_parts(bells, [], samples, limits),
      () => {
        _ = tasks.sleep(1m)
        var taken = List<Size>()
        while taken.size < count { taken.extend(receive(bells).map(part => part.start)) }
        taken
      },
    )

    expect starts == List.filled_by(count, number => number * part_size)
  }
}
