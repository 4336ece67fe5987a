part of traffic

// What one more message adds.
pub proof fn adds(messages: [Message], message: Message) {
  spec more = messages + [message]

  claim sample_batches(more)
    == sample_batches(messages) + (if message is :samples(batch) { [batch] } else { [] })
  claim identical(line_of(more), line_of(messages) + as_line(message))
  claim done_count(more) == done_count(messages) + Int(message is :touches_done)
}

pub proof fn extends(line: [FromLeft], item: FromLeft) {
  spec more = line + [item]

  claim identical(more[..line.size], line)
  claim if item is :touches(batch) {
    touches_in(more) == touches_in(line) + batch.touches
      and touches_reached(more) == batch.until
      and taken_count(more) == taken_count(line)
      and batch_count(more) == batch_count(line) + 1
  } else {
    touches_in(more) == touches_in(line)
      and touches_reached(more) == touches_reached(line)
      and taken_count(more) == taken_count(line) + 1
      and batch_count(more) == batch_count(line)
  }
}

pub proof fn join_streams(first: [SampleBatch], second: [SampleBatch], recording: [Event]) {
  claim samples_in(first + second) == samples_in(first) + samples_in(second)
  claim if is_stream(first, recording)
      and is_stream(second, recording)
      and every batch in second { batch.since() >= samples_reached(first) } {
    is_stream(first + second, recording)
  }
}

// The start of a line keeps the rule too, for any batches that begin with those it acknowledges.
pub proof fn shares_start(
  line: [FromLeft],
  batches: [SampleBatch],
  start: [FromLeft],
  others: [SampleBatch],
  limits: Limits,
) {
  spec count = taken_count(start)

  decreases line.size

  claim if is_line(line, batches, limits)
      and start.is_prefix_of(line)
      and (batches.is_prefix_of(others) or count <= others.size and others.is_prefix_of(batches)) {
    is_line(start, others, limits)
  }

  if line.size > 0 and start.is_prefix_of(line) and is_line(line, batches, limits) {
    earlier = line[..line.size - 1]
    if start.size < line.size {
      shares_start(earlier, batches, start, others, limits)
    } else {
      shares_start(earlier, batches, earlier, others, limits)
    }
  }
}

// Samples that come after a touch's time limit change nothing for it.
pub proof fn stays_met(
  batch: TouchBatch,
  samples: [Event],
  more: [Event],
  frontier: Int,
  limits: Limits,
) {
  claim if batch.has_met(samples, limits)
      and is_behind(batch, frontier, limits)
      and begins(more, samples, frontier) {
    batch.has_met(more, limits)
  }
}

// A frontier is true of all the batches after it.
pub proof fn samples_begin(batches: [SampleBatch], start: [SampleBatch], recording: [Event]) {
  claim if is_stream(batches, recording) and start.is_prefix_of(batches) {
    is_stream(start, recording)
      and begins(samples_in(batches), samples_in(start), samples_reached(start))
      and samples_reached(start) <= samples_reached(batches)
  }

  if is_stream(batches, recording) and start.is_prefix_of(batches) {
    rest = batches[start.size..]
    prove batches == start + rest

    prove every sample in samples_in(rest) { sample.time >= samples_reached(start) }
  }
}

pub proof fn stays_final(
  line: [FromLeft],
  start: [SampleBatch],
  batches: [SampleBatch],
  limits: Limits,
  recording: [Event],
) {
  claim if is_final(line, start, limits)
      and is_stream(batches, recording)
      and start.is_prefix_of(batches) {
    is_final(line, batches, limits)
  }

  samples_begin(batches, start, recording)
  if is_final(line, start, limits)
      and is_stream(batches, recording)
      and start.is_prefix_of(batches) {
    prove every item in line {
      if item is :touches(batch) { batch.has_met(samples_in(batches), limits) }
    } by {
      if item is :touches(batch) {
        stays_met(batch, samples_in(start), samples_in(batches), samples_reached(start), limits)
      }
    }
  }
}

// A worker accepts a batch of samples, and says so.
pub proof fn accepts(
  said: [FromLeft],
  accepted: [SampleBatch],
  kept: [SampleBatch],
  batch: SampleBatch,
  limits: Limits,
  recording: [Event],
) {
  spec more = accepted + [batch]

  claim if is_stream(more, recording) {
    is_stream(accepted, recording) and samples_reached(accepted) <= batch.until
  }

  claim if is_stream(more, recording)
      and is_stream(kept, recording)
      and every each in kept { each.until <= samples_reached(accepted) } {
    is_stream(kept + [batch], recording)
  }

  claim if is_line(said, accepted, limits) { is_line(said + [:samples_taken], more, limits) }
  claim if is_stream(more, recording) and is_final(said, accepted, limits) {
    is_final(said + [:samples_taken], more, limits)
  }

  stays_final(said, accepted, more, limits, recording)
}

// A worker drops a batch of samples.
pub proof fn expires(
  kept: [SampleBatch],
  at: Int,
  frontier: Int,
  limits: Limits,
  recording: [Event],
) {
  require 0 <= at < kept.size, frontier - kept[at].until > limits.time

  spec rest = kept[..at] + kept[at + 1..]

  claim if is_stream(kept, recording) { is_stream(rest, recording) }
  claim unexpired(rest, frontier, limits) == unexpired(kept, frontier, limits)
}

proof fn expires_later(batches: [SampleBatch], frontier: Int, later: Int, limits: Limits) {
  require frontier <= later
  decreases batches.size
  claim unexpired(unexpired(batches, frontier, limits), later, limits)
    == unexpired(batches, later, limits)

  if batches.last() is some(last) {
    expires_later(batches[..batches.size - 1], frontier, later, limits)
  }
}

// No touch that's still to come could have been paired with a sample that has expired.
proof fn expiry_loses_no_pair(
  touch: Event,
  batches: [SampleBatch],
  frontier: Int,
  limits: Limits,
  recording: [Event],
) {
  require touch.time >= frontier, every batch in batches { batch.is_valid(recording) }
  decreases batches.size
  claim paired(touch, samples_in(unexpired(batches, frontier, limits)), limits)
    == paired(touch, samples_in(batches), limits)

  if batches.last() is some(last) {
    expiry_loses_no_pair(touch, batches[..batches.size - 1], frontier, limits, recording)
    if frontier - last.until > limits.time {
      filter_none(last.events(), sample => is_pair(touch, sample, limits))
    }
  }
}

// A worker compares a batch of touches with the samples that it holds, and passes it on.
pub proof fn passes(
  said: [FromLeft],
  handled: [FromLeft],
  arrived: TouchBatch,
  leaving: TouchBatch,
  released: [SampleBatch],
  held: [SampleBatch],
  accepted: [SampleBatch],
  limits: Limits,
  recording: [Event],
) {
  spec frontier = touches_reached(handled)
  spec kept = released + held
  spec is_whole = unexpired(kept, frontier, limits) == unexpired(accepted, frontier, limits)
  spec is_fair = is_line(handled + [:touches(arrived)], released, limits)

  require leaving.touches == arrived.touches and leaving.until == arrived.until
  require released.size == taken_count(handled), accepted.size == taken_count(said)
  require touches_reached(said) == frontier
  require if arrived.is_valid() and in_order(arrived.touches) and is_stream(held, recording) {
    leaving.is_valid() and every index, touch in leaving.touches {
      leaving.found(index) == arrived.found(index) + paired(touch, samples_in(held), limits)
    }
  }

  claim if is_fair {
    is_line(handled, released, limits) and in_order(arrived.touches)
  }

  claim if is_fair and is_whole {
    unexpired(kept, arrived.until, limits) == unexpired(accepted, arrived.until, limits)
  }

  claim if is_fair
      and is_whole
      and is_stream(kept, recording)
      and is_stream(accepted, recording)
      and is_line(said, accepted, limits) {
    leaving.has_met(samples_in(accepted), limits)
      and is_line(said + [:touches(leaving)], accepted, limits)
  }

  if not (is_fair and is_whole) { return }
  expires_later(kept, frontier, arrived.until, limits)
  expires_later(accepted, frontier, arrived.until, limits)
  if not (is_stream(kept, recording) and is_stream(accepted, recording)) { return }
  prove every touch in arrived.touches {
    paired(touch, samples_in(accepted), limits)
      == paired(touch, samples_in(released), limits) + paired(touch, samples_in(held), limits)
  } by {
    expiry_loses_no_pair(touch, kept, frontier, limits, recording)
    expiry_loses_no_pair(touch, accepted, frontier, limits, recording)
  }
}

// A frontier is true of all the touches after it.
pub proof fn touches_begin(
  line: [FromLeft],
  batches: [SampleBatch],
  start: [FromLeft],
  touches: [Event],
  limits: Limits,
) {
  require is_line(line, batches, limits), start.is_prefix_of(line)
  require begins(touches, touches_in(line), touches_reached(line))
  decreases line.size
  claim begins(touches, touches_in(start), touches_reached(start))

  if start.size < line.size {
    earlier = line[..line.size - 1]
    touches_begin(earlier, batches, start, touches, limits)
  }
}

// The same, for the reporter, which doesn't hear the acknowledgments.
pub proof fn reporter_begins(
  line: [FromLeft],
  batches: [SampleBatch],
  reported: [TouchBatch],
  touches: [Event],
  limits: Limits,
) {
  require is_line(line, batches, limits), reported.is_prefix_of(touch_batches(line))
  require begins(touches, touches_in(line), touches_reached(line))
  decreases line.size
  claim begins(
    touches,
    reported.flat_map(batch => batch.touches),
    reported.last()?.until else start_of_time,
  )

  has_its_batches(line)
  if reported.size < touch_batches(line).size {
    earlier = line[..line.size - 1]
    reporter_begins(earlier, batches, reported, touches, limits)
  }
}

pub proof fn has_its_batches(line: [FromLeft]) {
  spec batches = touch_batches(line)

  decreases line.size

  claim batches.flat_map(batch => batch.touches) == touches_in(line)
  claim touches_reached(line) == (batches.last()?.until else start_of_time)
  claim every batch in batches {
    any item in line { item is :touches(same) and identical(same, batch) }
  }

  if line.last() is some(last) { has_its_batches(line[..line.size - 1]) }
}
