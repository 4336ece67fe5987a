// Checks the two streams, cuts them into batches, and sends those into the ends of the chain.

import ./batches { SampleBatch, TouchBatch, cut_samples }
import ./links { Link, Message }
import ./rules { Event, Frontier, Limits, end_of_time, start_of_time }

// A chain can have 256 threads, and the feeder and the reporter take one each.
pub type WorkerCount = Int where 1 <= it <= 254

// How the work is arranged. None of this changes the pairs or their order.
pub data Options {
  workers: WorkerCount = 2,
  room: Size where it >= 1 = 32,  // Unacknowledged batches of one stream between two neighbors.
  touch_batch: Size where it >= 1 = 256,  // The most touches in a batch.
  sample_batch: Size where it >= 1 = 1024,  // The most samples in a batch.
}

// The next events of either stream or both, each in time order. A stream that has gone quiet can
// promise that its later events won't be before some time, which lets the other's move on.
pub data Chunk {
  touches: List<Event> = [],
  samples: List<Event> = [],
  no_touch_before: Int? = none,
  no_sample_before: Int? = none,
}

pub type Stream = touches | samples

// The event at `index` of a stream has a `time` before `earliest`, which is the time of an event
// that came before it or of a promise. What it should have been paired with may be gone.
pub data OutOfOrder { stream: Stream, index: Int, time: Int, earliest: Int }

pub OutOfOrder is Shown {
  fn text(self) -> LogLine {
    "event {@index} of the {@stream} is at time {@time}, but they had reached {@earliest}"
  }
}

// How far the caller has got with one stream.
type Progress { stream: Stream, count: Int = 0, reached: Int = Int.min_value() }

fn Progress.after(self, events: [Event], promise: Int?) -> Progress fails OutOfOrder {
  var reached = @reached
  for at, event in events {
    if event.time < reached {
      fail OutOfOrder { stream: @stream, index: @count + at, time: event.time, earliest: reached }
    }

    reached = event.time
  }

  if promise is some(time) { reached = max(reached, time) }
  Progress { stream: @stream, count: @count + events.size, reached }
}

pub type Feeder {
  limits: Limits,
  options: Options,

  touches_given: Progress = Progress { stream: :touches },
  samples_given: Progress = Progress { stream: :samples },
  has_ended: Bool = false,

  // What has been given and not yet sent.
  touches: Deque<Event> = Deque(),
  samples: Deque<SampleBatch> = Deque(),

  to_first_worker: Link,
  to_last_worker: Link,
  touches_sent: Frontier = start_of_time,
  samples_sent: Frontier = start_of_time,
}

pub fn Feeder.new(limits: Limits, options: Options) -> Feeder {
  Feeder {
    limits,
    options,
    to_first_worker: Link.new(options.room),
    to_last_worker: Link.new(options.room),
  }
}

// Queues a chunk. If any of it is out of order, none of it is queued.
pub fn Feeder.add(edit self, take chunk: Chunk) fails OutOfOrder {
  require not @has_ended

  touches_given = @touches_given.after(chunk.touches, chunk.no_touch_before)
  samples_given = @samples_given.after(chunk.samples, chunk.no_sample_before)

  for touch in chunk.touches { @touches.push_back(touch) }

  if not chunk.samples.is_empty() or samples_given.reached > @samples_given.reached {
    @queue_samples(take chunk.samples, samples_given.reached)
  }

  (@touches_given, @samples_given) = (touches_given, samples_given)
}

// Says that both streams have ended.
pub fn Feeder.end(edit self) {
  @has_ended = true
  @queue_samples([], end_of_time)
}

fn Feeder.queue_samples(edit self, take samples: List<Event>, until: Frontier) {
  for batch in take cut_samples(samples, until, @options.sample_batch) { @samples.push_back(batch) }
}

pub fn Feeder.receive(edit self, message: Message) {
  match message {
    :touches_done => @to_first_worker.acknowledge()
    :samples_taken => @to_last_worker.acknowledge()
    :touches(_) | :samples(_) => panic("batches never come back to the feeder")
  }
}

// Sends all that the chain has room for.
pub fn Feeder.step(edit self, edit outbox: List<Message>) {
  while @to_last_worker.has_room() and take @samples.pop_front() is some(batch) {
    @samples_sent = batch.until
    @to_last_worker.send(:samples(batch), edit outbox)
  }

  while @to_first_worker.has_room() and @has_news_of_touches() {
    touches = @take_touches()
    @touches_sent = @unsent_touches()
    @to_first_worker.send(:touches(TouchBatch.new(touches, @touches_sent)), edit outbox)
  }
}

// Whether there's more to send once the chain has room, with no need for more input. The caller
// shouldn't add input till then, which is how a slow chain or a slow reader holds the source back.
pub fn Feeder.is_behind(self) -> Bool {
  if @has_news_of_touches() { return true }

  not @samples.is_empty()
    and not @limits.is_expired(@unsent_touches(), @samples_sent)
    and @touches_sent < end_of_time
}

// The frontier of the touches that haven't been sent.
fn Feeder.unsent_touches(self) -> Frontier {
  if @touches.first() is some(touch) { return touch.time }
  if @has_ended { end_of_time } else { @touches_given.reached }
}

fn Feeder.has_news_of_touches(self) -> Bool { @is_ready(0) or @unsent_touches() > @touches_sent }

// A touch is sent once all the samples that could match it have been. So whatever is in the chain
// can get to the end of it, and no touch is held up by a later one in its batch.
fn Feeder.is_ready(self, index: Size) -> Bool {
  @touches.get(index) is some(touch) and @limits.is_expired(touch.time, @samples_sent)
}

fn Feeder.take_touches(edit self) -> List<Event> {
  var touches = List<Event>()
  while touches.size < @options.touch_batch and @is_ready(0) {
    touches.push(@touches.pop_front() else panic("a touch is ready"))
  }

  touches
}
