part of traffic

// What one more message adds.
pub proof fn adds(messages: [Message], message: Message) {
  spec more = messages + [message]

  claim sample_batches(more)
    == sample_batches(messages) + (if message is :samples(batch) { [batch] } else { [] })
  claim line_of(more) == line_of(messages) + as_line(message)
  claim done_count(more) == done_count(messages) + Int(message is :touches_done)
}

pub proof fn extends(line: [FromLeft], item: FromLeft) {
  spec more = line + [item]

  claim more[..line.size] == line
  claim if item is :touches(batch) {
    touches_in(more) == touches_in(line) + batch.touches
      and touches_reached(more) == batch.until
      and taken_count(more) == taken_count(line)
      and batch_count(more) == batch_count(line) + 1
  } else {
    touches_in(more) == touches_in(line)
      and touches_reached(more) == touches_reached(line)
      and taken_count(more) == taken_count(line) + 1
      and batch_count(more) == batch_count(line)
  }
}

pub proof fn join_streams(first: [SampleBatch], second: [SampleBatch], recording: [Event]) {
  claim samples_in(first + second) == samples_in(first) + samples_in(second)
  claim if is_stream(first, recording)
      and is_stream(second, recording)
      and every batch in second { batch.since() >= samples_reached(first) } {
    is_stream(first + second, recording)
  }
}
