// Cuts the two streams into batches, and sends those into the ends of the chain.

import ./batches { Block, Part, SampleBatch, TouchBatch, block_of, cut_samples }
import ./links { Link, Message, Outbox }
import ./pieces { Piece }
import ./rules { Event, Frontier, Limits, end_of_time, start_of_time }

// A chain can have 256 threads, and the feeder and the reporter take one each.
pub type WorkerCount = Int where 1 <= it <= 254

// How the work is arranged. None of this changes the pairs or their order.
pub data Options {
  workers: WorkerCount = 2,
  room: Size where it >= 1 = 16,  // Unacknowledged batches of one stream between two neighbors.
  touch_batch: Size where it >= 1 = 1024,  // The most touches in a batch.
  sample_batch: Size where it >= 1 = 16_384,  // The most samples in a batch.
}

pub type Feeder {
  limits: Limits,
  options: Options,
  recording: [Event],  // The samples that `join` was given, or none for a feed.

  touches_given: Frontier = start_of_time,
  samples_given: Frontier = start_of_time,

  // What has been given and not yet sent.
  touches: Deque<Event> = Deque(),
  samples: Deque<SampleBatch> = Deque(),

  to_first_worker: Link,
  to_last_worker: Link,
  touches_sent: Frontier = start_of_time,
  samples_sent: Frontier = start_of_time,
}

pub fn Feeder.new(limits: Limits, options: Options, recording: [Event] = []) -> Feeder {
  Feeder {
    limits,
    options,
    recording,
    to_first_worker: Link.new(options.room),
    to_last_worker: Link.new(options.room),
  }
}

pub fn Feeder.add(edit self, take piece: Piece) {
  for touch in piece.touches { @touches.push_back(touch) }

  if not piece.samples.is_empty() or piece.samples_until > @samples_given {
    @queue_samples(block_of(take piece.samples, @limits), piece.samples_until)
  }

  @touches_given = piece.touches_until
}

// Queues the next part of a recording's samples, and the touches that come before its next sample.
pub fn Feeder.add_part(edit self, take part: Part, touches: [Event]) {
  until: Frontier = @recording.get(part.end)?.time else end_of_time
  first = touches.partition_point(touch => touch.time < @samples_given)
  end = touches.partition_point(touch => touch.time < until)
  @touches.reserve(end - first)
  for touch in touches[first..end] { @touches.push_back(touch) }

  @touches_given = if until == end_of_time {
    until
  } else {
    touches.get(end)?.time else Int.max_value()
  }

  @queue_samples(:recorded(part), until)
}

fn Feeder.queue_samples(edit self, take block: Block, until: Frontier) {
  batches = cut_samples(block, until, @options.sample_batch, @recording)
  for batch in take batches { @samples.push_back(batch) }
  @samples_given = until
}

// Whether it has been given the end of both streams.
pub fn Feeder.has_ended(self) -> Bool { @touches_given == end_of_time }

pub fn Feeder.receive(edit self, message: Message) {
  match message {
    :touches_done => @to_first_worker.acknowledge()
    :samples_taken => @to_last_worker.acknowledge()
    :touches(_) | :samples(_) => panic("batches never come back to the feeder")
  }
}

// Sends all that the chain has room for.
pub fn Feeder.step(edit self, edit outbox: Outbox) {
  while @to_last_worker.has_room() and take @samples.pop_front() is some(batch) {
    @samples_sent = batch.until
    @to_last_worker.send(:samples(batch), edit outbox)
  }

  while @to_first_worker.has_room() and @has_news_of_touches() and not @should_fill_batch() {
    touches = @take_touches()
    @touches_sent = @unsent_touches()
    @to_first_worker.send(:touches(TouchBatch.new(touches, @touches_sent)), edit outbox)
  }
}

// Whether there's more to send once the chain has room, with no need for more input. The caller
// shouldn't add input till then, which is how a slow chain or a slow reader holds the source back.
pub fn Feeder.is_behind(self) -> Bool {
  if @has_news_of_touches() { return true }

  not @samples.is_empty()
    and not @limits.is_expired(@unsent_touches(), @samples_sent)
    and @touches_sent < end_of_time
}

// The frontier of the touches that haven't been sent.
fn Feeder.unsent_touches(self) -> Frontier {
  if @touches.first() is some(touch) { touch.time } else { @touches_given }
}

fn Feeder.has_news_of_touches(self) -> Bool { @is_ready(0) or @unsent_touches() > @touches_sent }

// Each batch of touches costs a pass over the samples. So while more are about to be ready, and the
// first worker still has some, a short batch waits for them.
fn Feeder.should_fill_batch(self) -> Bool {
  not @samples.is_empty()
    and @to_first_worker.unacknowledged > 0
    and not @is_ready(@options.touch_batch - 1)
}

// A touch is sent once all the samples that could match it have been. So whatever is in the chain
// can get to the end of it, and no touch is held up by a later one in its batch.
fn Feeder.is_ready(self, index: Size) -> Bool {
  @touches.get(index) is some(touch) and @limits.is_expired(touch.time, @samples_sent)
}

fn Feeder.take_touches(edit self) -> List<Event> {
  var touches = List<Event>()
  while touches.size < @options.touch_batch and @is_ready(0) {
    touches.push(@touches.pop_front() else panic("a touch is ready"))
  }

  touches
}
