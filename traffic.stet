// Says what a station's messages amount to, and what has to be true of them. Only proofs use this.

part proofs/traffic

import ./batches { SampleBatch, TouchBatch, is_stream, samples_in }
import ./links { FromLeft, Message }
import ./pairs { in_order, is_between, is_pair, paired }
import ./rules { Event, Limits, start_of_time }

// The batches of samples among some messages.
pub spec fn sample_batches(messages: [Message]) -> [SampleBatch] {
  messages.flat_map(message => if message is :samples(batch) { [batch] } else { [] })
}

// The messages that a worker handles in one line, which are touches and acknowledgments of samples.
pub spec fn line_of(messages: [Message]) -> [FromLeft] {
  messages.flat_map(message => as_line(message))
}

spec fn as_line(message: Message) -> [FromLeft] {
  match message {
    :touches(batch) => [:touches(batch)]
    :samples_taken => [:samples_taken]
    :samples(_) | :touches_done => []
  }
}

pub spec fn done_count(messages: [Message]) -> Int {
  messages.count(message => message is :touches_done)
}

pub spec fn taken_count(line: [FromLeft]) -> Int { line.count(item => item is :samples_taken) }

pub spec fn batch_count(line: [FromLeft]) -> Int { line.count(item => item is :touches(_)) }

pub spec fn touch_batches(line: [FromLeft]) -> [TouchBatch] {
  line.flat_map(item => if item is :touches(batch) { [batch] } else { [] })
}

pub spec fn touches_in(line: [FromLeft]) -> [Event] {
  line.flat_map(item => if item is :touches(batch) { batch.touches } else { [] })
}

// The touches' frontier behind a line.
pub spec fn touches_reached(line: [FromLeft]) -> Int {
  last = line.last() else return start_of_time
  if last is :touches(batch) { batch.until } else { touches_reached(line[..line.size - 1]) }
}

// The samples' frontier behind some batches.
pub spec fn samples_reached(batches: [SampleBatch]) -> Int {
  batches.last()?.until else start_of_time
}

// The handshake's rule. The line acknowledges `batches` in order. Its touches keep to their
// frontiers, and each has met just the samples that were acknowledged ahead of it.
pub spec fn is_line(line: [FromLeft], batches: [SampleBatch], limits: Limits) -> Bool {
  claim if result { taken_count(line) <= batches.size }

  last = line.last() else return true
  earlier = line[..line.size - 1]
  is_line(earlier, batches, limits) and match last {
    :samples_taken => taken_count(earlier) < batches.size
    :touches(batch) => is_between(touches_reached(earlier), batch.touches, batch.until)
      and batch.has_met(samples_in(batches[..taken_count(earlier)]), limits)
  }
}

// Whether `events` begin a stream, and `frontier` is true of all the rest of it.
pub spec fn begins(stream: [Event], events: [Event], frontier: Int) -> Bool {
  events.is_prefix_of(stream) and every i in events.size..stream.size { stream[i].time >= frontier }
}

// Whether the only new thing in `outbox` is what a station has added to its record of `said`.
pub spec fn is_recorded(
  old_said: [Message],
  said: [Message],
  old_outbox: [Message],
  outbox: [Message],
) -> Bool {
  old_outbox.is_prefix_of(outbox) and identical(said, old_said + outbox[old_outbox.size..])
}

// The batches that a touch from `frontier` on could still match.
pub spec fn unexpired(batches: [SampleBatch], frontier: Int, limits: Limits) -> [SampleBatch] {
  batches.filter(batch => frontier - batch.until <= limits.time)
}

// Whether each touch in a line has met all of `batches`, and no later sample could match it.
pub spec fn is_final(line: [FromLeft], batches: [SampleBatch], limits: Limits) -> Bool {
  every item in line {
    if item is :touches(batch) {
      batch.has_met(samples_in(batches), limits)
        and is_behind(batch, samples_reached(batches), limits)
    }
  }
}

pub spec fn is_behind(batch: TouchBatch, frontier: Int, limits: Limits) -> Bool {
  every touch in batch.touches { frontier - touch.time > limits.time }
}
