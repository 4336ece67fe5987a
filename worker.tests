import ./batches
import ./events { at }
import ./model
import ./rules { Event }

const limits = Limits { time: 10, distance: 0 }

fn touch(time: Int, until: Frontier) -> Message { :touches(TouchBatch.new([at(time)], until)) }

fn no_touch_before(until: Frontier) -> Message { :touches(TouchBatch.new([], until)) }

fn sample(time: Int, until: Frontier) -> Message {
  :samples(batches.cut_samples(:listed([at(time)]), until, max_size: 1)[0])
}

// Delivers the messages, and describes all that the worker then sends.
fn Worker.answer(edit self, messages: [Message]) -> List<Text> {
  for message in messages { @receive(message) }

  var outbox = Outbox.new(), sent = -1
  while outbox.messages.size > sent {
    sent = outbox.messages.size
    self = @step(edit outbox)
  }

  outbox.messages.filter_map(message => match message {
    :touches(batch) => model.pairings_of(batch).first().map(pairing => {
      "touch {pairing.touch.time} with {pairing.samples.map(near => near.time)}"
    })
    :samples(batch) => "samples until {batch.until}"
    :samples_taken => "taken"
    :touches_done => none
  })
}

// Returns the last of two workers, which has sent a sample at 100 to the other.
fn with_a_sample_in_transit() -> Worker {
  var worker = Worker.new(limits, position: 2, workers: 2, room: 4)
  sent = worker.answer([no_touch_before(100), sample(100, until: 200)])
  expect sent == ["taken", "samples until 200"]
  worker
}

test "a touch that crosses a sample in transit still meets it" {
  var worker = with_a_sample_in_transit()
  expect worker.answer([touch(100, until: 100), :samples_taken]) == ["touch 100 with [100]"]
}

test "a touch that comes after the acknowledgment doesn't meet the sample again" {
  var worker = with_a_sample_in_transit()
  expect worker.answer([:samples_taken, touch(100, until: 100)]) == ["touch 100 with []"]
}

test "a touch doesn't leave the chain while a sample could still match it" {
  var worker = Worker.new(limits, position: 1, workers: 1, room: 4)
  expect worker.answer([touch(100, until: 100), sample(105, until: 110)]) == ["taken"]
  expect worker.answer([sample(110, until: 111)]) == ["taken", "touch 100 with [105, 110]"]
}

test "a sample is kept while a touch could still match it, and no longer" {
  var worker = Worker.new(limits, position: 1, workers: each(1, 2), room: 4)
  _ = worker.answer([no_touch_before(110), sample(100, until: 100)])
  expect worker.held.size == 1
  _ = worker.answer([no_touch_before(111)])
  expect worker.held.size == 0
}

test "samples wait until the left neighbor has room" {
  var worker = Worker.new(limits, position: 2, workers: 2, room: 1)
  _ = worker.answer([no_touch_before(100)])
  sent = worker.answer([sample(100, until: 101), sample(101, until: 102)])
  expect sent == ["taken", "taken", "samples until 101"]
  expect worker.answer([:samples_taken]) == ["samples until 102"]
}

test "touches wait until the right neighbor has room" {
  var worker = Worker.new(limits, position: 1, workers: 1, room: 1)
  sent = worker.answer([sample(1, until: 99), touch(1, until: 2), touch(2, until: 3)])
  expect sent == ["taken", "touch 1 with [1]"]
  expect worker.answer([:touches_done]) == ["touch 2 with [1]"]
}

test "the first of two workers takes the earlier half of a touch's samples" {
  var worker = Worker.new(limits, position: 1, workers: 2, room: 4)
  sent = worker.answer([no_touch_before(100), touch(100, until: 101), sample(95, until: 100)])
  expect sent == ["taken"]

  sent_later = worker.answer([sample(100, until: 105), sample(105, until: 200)])
  expect sent_later == ["taken", "touch 100 with [95, 100]"]
}
