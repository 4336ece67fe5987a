import ./areas { Bounds }
import ./events { at }

test "samples that go back in time anywhere have no sketch" {
  var samples = List.filled(150, at(5))
  expect Sketch.of(samples, distance: 0) is not none

  samples[each(1..150)] = at(4)
  expect Sketch.of(samples, distance: 0) is none
}

test "a sketch picks just the samples in an area, though far cells look alike" (
  given: List<Event>,
  a: Event,
  b: Event,
  distance: u32,
  scale: u8,
) {
  area =
    Bounds.of(a).including(if scale % 2 == 0 { a } else { b }).widened(distance >> (scale % 32))
  corners = [a, b].flat_map(event => [0, 256, 1 << 20].map(far => {
    Event { ..event, x: event.x +% i32(far) }
  }))

  samples = (given + corners).sorted_by(sample => sample.time)
  sketch = Sketch.of(samples, distance >> (scale % 32)) else panic("the samples are in order")
  var places = List<Size>(), picked = List<Event>()
  sketch.pick(samples, 0, Int.min_value(), Int.max_value(), area, edit places, edit picked)
  expect picked == samples.filter(sample => area.has(sample.x, sample.y))
}
