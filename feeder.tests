import ./chunks { Checker, Chunk }
import ./events { at_times }
import ./sizes { Options }
import ./sketch { Sketch }
import ./sorter { Sorter }

fn small_feeder(room: Size, recording: [Event] = []) -> Feeder {
  Feeder.new(
    Limits { time: 10, distance: 0 },
    Sizes.of(Options { room, touch_batch: 2, sample_batch: 2 }),
    recording,
  )
}

fn Feeder.give(edit self, chunk: Chunk) {
  var checker = Checker.new(), sorter = Sorter.new(allowance: 0)
  _ = checker.check(Chunk {
    no_touch_before: Int(@touches_given),
    no_sample_before: Int(@samples_given),
  })

  @add(sorter.sort(checker.check(chunk)))
}

fn Feeder.sends(edit self) -> List<Text> {
  var outbox = Outbox.new()
  @step(edit outbox)
  outbox.messages.map(message => match message {
    :touches(batch) => "touches {batch.touches.map(touch => touch.time)} until {batch.until}"
    :samples(batch) => "samples until {batch.until}"
    :touches_done | :samples_taken => panic("a feeder has nothing to acknowledge")
  })
}

test "a touch is sent once the samples have passed its time limit" {
  var feeder = small_feeder(room: 8)
  feeder.give(Chunk { touches: at_times([0, 1, 1, 5]), samples: at_times([3, 4, 10]) })
  expect feeder.sends() == ["samples until 10", "samples until 10", "touches [] until 0"]
  expect not feeder.is_behind()

  feeder.give(Chunk { no_sample_before: 12 })
  expect feeder.sends() == ["samples until 12", "touches [0, 1] until 1", "touches [1] until 5"]
}

test "the feeder is behind while the chain has no room for what it needs" {
  var feeder = small_feeder(room: 1)
  feeder.give(Chunk { touches: at_times([0]), samples: at_times([1, 2, 3, 20]) })
  expect feeder.sends() == ["samples until 3", "touches [] until 0"]
  expect feeder.is_behind()

  feeder.receive(:samples_taken)
  expect feeder.sends() == ["samples until 20"]
  expect feeder.is_behind()

  feeder.receive(:touches_done)
  expect feeder.sends() == ["touches [0] until 0"]
  expect not feeder.is_behind()
}

test "samples that are far ahead of the touches don't stop the caller from adding more" {
  var feeder = small_feeder(room: 1)
  feeder.give(Chunk { no_touch_before: 0, samples: at_times([50, 51, 52, 53, 54]) })
  _ = feeder.sends()
  expect not feeder.is_behind()
}

test "a short batch of touches waits for more, but only while the first worker has some" {
  var feeder = small_feeder(room: 2)
  feeder.give(Chunk {
    touches: at_times([0, 15, 50]),
    samples: at_times([1, 2, 3, 4, 20, 21, 30, 31, 99]),
  })

  expect feeder.sends() == ["samples until 3", "samples until 20", "touches [0] until 15"]

  feeder.receive(:samples_taken)
  expect feeder.sends() == ["samples until 30"]
  expect feeder.is_behind()

  feeder.receive(:touches_done)
  expect feeder.sends() == ["touches [15] until 50"]
}

test "a part promises no touch before the next one that's still to come" {
  (touches, samples) = (at_times([50, 70]), at_times([1, 2]))
  sketch = Sketch.of(samples[..1], distance: 0) else panic("the samples are in order")
  var feeder = small_feeder(room: 8, recording: samples)
  feeder.add_part(Part { start: 0, end: 1, sketch }, touches)
  expect feeder.sends() == ["samples until 2", "touches [] until 50"]
}

test "a feed that breaks off ends with just the touches that were due" {
  var feeder = small_feeder(room: 8)
  feeder.give(Chunk { touches: at_times([0, 1, 2]), no_sample_before: 12 })
  feeder.break_off()
  expect feeder.sends()
    == ["samples until 12", "samples until {end_of_time}", "touches [0, 1] until {end_of_time}"]
}
