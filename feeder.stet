// Cuts the two streams into batches, and sends those into the ends of the chain.

import ./batches {
  Backing, Form, Part, SampleBatch, TouchBatch, backing_of, cut_samples, is_stream, samples_in,
}
import ./links { Link, Message, Outbox }
import ./pairs { in_order, is_between, start_of }
import ./pieces { Piece, last_piece }
import ./rules { Event, Frontier, Limits, end_of_time, start_of_time }
import ./sizes { Sizes }
import ./traffic {
  batch_count, begins, done_count, is_line, is_recorded, line_of, sample_batches, samples_reached,
  taken_count, touches_in, touches_reached,
}

pub type Feeder {
  pub readonly limits: Limits,
  pub readonly sizes: Sizes,
  pub readonly recording: [Event],  // The samples that `join` was given, or none for a feed.
  form: Form,

  pub readonly touches_given: Frontier = start_of_time,
  pub readonly samples_given: Frontier = start_of_time,

  // What has been given and not yet sent.
  touches: Deque<Event> = Deque(),
  samples: Deque<SampleBatch> = Deque(),

  to_first_worker: Link,
  to_last_worker: Link,
  touches_sent: Frontier = start_of_time,
  samples_sent: Frontier = start_of_time,

  // All the messages that it has received and sent.
  pub readonly heard: ProofOnly<List<Message>> = proof_only([]),
  pub readonly said: ProofOnly<List<Message>> = proof_only([]),
}
  // Its links count every batch that it sends, so neither end of the chain is overfilled.
  claim @to_first_worker.room == @sizes.room and @to_last_worker.room == @sizes.room
  claim batch_count(line_of(@said)) - done_count(@heard) == @to_first_worker.unacknowledged
  claim sample_batches(@said).size - taken_count(line_of(@heard)) == @to_last_worker.unacknowledged

  // Only new input could put it out of order, and only breaking off drops an event.
  claim every pub method except [add, add_part, break_off] { @keeps_up_with(old self) }

// What it has been given, whether or not that has been sent.
pub spec fn Feeder.all_touches(self) -> [Event] { touches_in(line_of(@said)) + @touches.items() }
pub spec fn Feeder.all_batches(self) -> [SampleBatch] { sample_batches(@said) + @samples.items() }
pub spec fn Feeder.all_samples(self) -> [Event] { samples_in(@all_batches()) }

// Whether every frontier that it has sent is true of all that it has been given since, and every
// touch that it has sent is due.
pub spec fn Feeder.is_sound(self) -> Bool {
  is_line(line_of(@said), [], @limits)
    and @touches_sent == touches_reached(line_of(@said))
    and is_between(@touches_sent, @touches.items(), @touches_given)
    and is_stream(@all_batches(), @recording)
    and samples_reached(@all_batches()) == @samples_given
    and @samples_sent <= @samples_given
    and every touch in touches_in(line_of(@said)) { @is_due(touch) }
}

spec fn Feeder.is_due(self, touch: Event) -> Bool { @samples_given - touch.time > @limits.time }

// Whether it has been given the start of two streams, and its frontiers are true of the rest.
pub spec fn Feeder.has_begun(self, touches: [Event], samples: [Event]) -> Bool {
  @is_sound()
    and begins(touches, @all_touches(), @touches_given)
    and begins(samples, @all_samples(), @samples_given)
}

// Whether it has been given its recording's first `count` samples, and the touches before the next.
pub spec fn Feeder.has_read(self, touches: [Event], count: Size) -> Bool {
  @has_begun(touches, @recording)
    and @all_samples().size == count
    and (every touch in @all_touches() { touch.time < @samples_given })
    and (@samples_given <= @touches_given <= Int.max_value())
}

// The last frontier that it has sent is true of every touch that it hasn't.
pub proof fn sends_true_frontiers(feeder: Feeder, touches: [Event]) {
  require feeder.is_sound(), begins(touches, feeder.all_touches(), feeder.touches_given)
  claim begins(touches, touches_in(line_of(feeder.said)), touches_reached(line_of(feeder.said)))
}

pub fn Feeder.new(
  limits: Limits,
  sizes: Sizes,
  recording: [Event] = [],
  form: Form = :pairs,
) -> Feeder {
  claim result.limits == limits and result.sizes == sizes and result.recording == recording
  claim result.said.is_empty() and result.heard.is_empty()
  claim every touches: List<Event> { result.has_read(touches, 0) }

  Feeder {
    limits,
    sizes,
    recording,
    form,
    to_first_worker: Link.new(sizes.room),
    to_last_worker: Link.new(sizes.room),
  }
}

pub fn Feeder.add(edit self, take piece: Piece) {
  claim identical(@said, old @said) and identical(@heard, old @heard)
  claim if (old self).is_sound() and (old piece).follows(old @touches_given, old @samples_given) {
    @is_sound()
      and @all_touches() == (old self).all_touches() + old piece.touches
      and @all_samples() == (old self).all_samples() + old piece.samples
      and @touches_given == old piece.touches_until
      and @samples_given == old piece.samples_until
  }

  @queue_touches(piece.touches, piece.touches_until)
  if not piece.samples.is_empty() or piece.samples_until > @samples_given {
    @queue_samples(backing_of(take piece.samples, @limits), piece.samples_until)
  }
}

// Ends both streams where they are, without the touches that could still have had more pairs.
pub fn Feeder.break_off(edit self) {
  spec due = (old self).all_touches().filter(touch => (old self).is_due(touch))

  claim identical(@said, old @said) and identical(@heard, old @heard)

  // Every touch that was due is kept, with all the samples, and no other touch is or has been sent.
  claim if (old self).is_sound() {
    @is_sound()
      and @has_ended()
      and @all_touches() == due
      and @all_samples() == (old self).all_samples()
  }

  while @touches.last() is some(touch) and not @limits.is_expired(touch.time, @samples_given) {
    invariant @touches.items().is_prefix_of((old @touches).items())
    invariant @all_touches().filter(each => (old self).is_due(each)) == due

    @touches.pop_back()
  }

  proof if (old self).is_sound() {
    filter_all(@all_touches(), touch => (old self).is_due(touch))
  }

  @add(last_piece())
}

// Queues the next part of a recording's samples, and the touches that come before its next sample.
pub fn Feeder.add_part(edit self, take part: Part, touches: [Event]) {
  spec is_next = in_order(touches)
    and in_order(old @recording)
    and (old part).is_of(old @recording)
    and (old self).has_read(touches, old part.start)

  claim identical(@said, old @said) and identical(@heard, old @heard)

  // No event is skipped or repeated, and both frontiers are true of the events still to come.
  claim if is_next {
    if old part.end < @recording.size {
      @has_read(touches, old part.end)
    } else {
      @has_begun(touches, @recording) and @has_ended() and @samples_given == end_of_time
    }
  }

  until: Frontier = @recording.get(part.end)?.time else end_of_time
  first = touches.partition_point(touch => touch.time < @samples_given)
  end = touches.partition_point(touch => touch.time < until)
  touches_until = if until == end_of_time {
    until
  } else {
    touches.get(end)?.time else Int.max_value()
  }

  prove if is_next { first == @all_touches().size }
  @touches.reserve(end - first)
  @queue_touches(touches[first..end], touches_until)
  @queue_samples(:recorded(part), until)
}

inline fn Feeder.queue_touches(edit self, touches: [Event], until: Frontier) {
  claim @all_touches() == (old self).all_touches() + touches and @touches_given == until
  claim if (old self).is_sound() and is_between(old @touches_given, touches, until) { @is_sound() }

  proof pairs.split_order(@touches.items(), touches)
  for touch in touches { @touches.push_back(touch) }

  @touches_given = until
}

fn Feeder.queue_samples(edit self, take backing: Backing, until: Frontier) {
  spec events = (old backing).events()

  claim if (old self).is_sound()
      and (old backing).is_valid(@recording)
      and is_between(old @samples_given, events, until) {
    @is_sound() and @all_samples() == (old self).all_samples() + events
  }

  batches = cut_samples(backing, until, @sizes.sample_batch, @recording)
  spec (earlier, added) = (@all_batches(), batches)
  for index, batch in take batches {
    invariant @samples.items() == (old @samples).items() + added[..index]

    @samples.push_back(batch)
  }

  @samples_given = until
  proof traffic.join_streams(earlier, added, @recording)
}

// Whether it has been given the end of both streams.
pub fn Feeder.has_ended(self) -> Bool { @touches_given == end_of_time }

pub fn Feeder.receive(edit self, message: Message) {
  claim identical(@heard, old @heard + [message]) and identical(@said, old @said)

  @heard = proof_only(@heard + [message])
  match message {
    :touches_done => @to_first_worker.acknowledge()
    :samples_taken => @to_last_worker.acknowledge()
    :touches(_) | :samples(_) => panic("batches never come back to the feeder")
  }
}

// Sends all that the chain has room for.
pub fn Feeder.step(edit self, edit outbox: Outbox) {
  claim is_recorded(old @said, @said, old outbox.messages, outbox.messages)
    and identical(@heard, old @heard)

  while @to_last_worker.has_room() and not @samples.is_empty() { @send_samples(edit outbox) }

  while @to_first_worker.has_room() and @has_news_of_touches() and not @should_fill_batch() {
    @send_touches(edit outbox)
  }
}

// Whether it has the same events as before, and is no less sound.
spec fn Feeder.keeps_up_with(self, before: Feeder) -> Bool {
  (@is_sound() or not before.is_sound())
    and @all_touches() == before.all_touches()
    and @all_batches() == before.all_batches()
    and @touches_given == before.touches_given
    and @samples_given == before.samples_given
}

inline fn Feeder.send_samples(edit self, edit outbox: Outbox) {
  proved require @to_last_worker.has_room()
  claim is_recorded(old @said, @said, old outbox.messages, outbox.messages)
    and @keeps_up_with(old self)

  batch = @samples.pop_front() else panic("there are samples to send")
  @samples_sent = batch.until
  @said = proof_only(@said + [:samples(batch)])
  @to_last_worker.send(:samples(batch), edit outbox)
}

inline fn Feeder.send_touches(edit self, edit outbox: Outbox) {
  proved require @to_first_worker.has_room()
  claim is_recorded(old @said, @said, old outbox.messages, outbox.messages)
    and @keeps_up_with(old self)

  touches = @take_touches()
  @touches_sent = @unsent_touches()
  batch = TouchBatch.new(touches, @touches_sent, @form)
  proof traffic.adds(@said, :touches(batch))
  proof traffic.extends(line_of(@said), :touches(batch))
  proof pairs.split_order(batch.touches, @touches.items())
  @said = proof_only(@said + [:touches(batch)])
  @to_first_worker.send(:touches(batch), edit outbox)
}

// Whether there's more to send once the chain has room, with no need for more input. The caller
// shouldn't add input till then, which is how a slow chain or a slow reader holds the source back.
pub fn Feeder.is_behind(self) -> Bool {
  if @has_news_of_touches() { return true }

  not @samples.is_empty()
    and not @limits.is_expired(@unsent_touches(), @samples_sent)
    and @touches_sent < end_of_time
}

// The frontier of the touches that haven't been sent.
fn Feeder.unsent_touches(self) -> Frontier {
  if @touches.first() is some(touch) { touch.time } else { @touches_given }
}

fn Feeder.has_news_of_touches(self) -> Bool { @is_ready(0) or @unsent_touches() > @touches_sent }

// Each batch of touches costs a pass over the samples. So while more are about to be ready, and the
// first worker still has some, a short batch waits for them.
fn Feeder.should_fill_batch(self) -> Bool {
  not @samples.is_empty()
    and @to_first_worker.unacknowledged > 0
    and not @is_ready(@sizes.touch_batch - 1)
}

// A touch is sent once all the samples that could match it have been. So whatever is in the chain
// can get to the end of it, and no touch is held up by a later one in its batch.
fn Feeder.is_ready(self, index: Size) -> Bool {
  @touches.get(index) is some(touch) and @limits.is_expired(touch.time, @samples_sent)
}

fn Feeder.take_touches(edit self) -> List<Event> {
  claim result + @touches.items() == (old @touches).items()
  claim every touch in result { @samples_sent - touch.time > @limits.time }

  var touches = List<Event>()
  while touches.size < @sizes.touch_batch and @is_ready(0) {
    touches.push(@touches.pop_front() else panic("a touch is ready"))
  }

  touches
}
