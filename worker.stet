// One worker of the chain, as a state machine that knows nothing of threads.
//
// Touches move right and samples move left. A worker compares a batch of touches with the samples
// that it holds, just before it passes those touches on.
//
// A touch and a sample can cross between two workers. So a worker keeps the samples that it has
// sent until its neighbor acknowledges them, and handles that acknowledgment in line with the
// touches from that neighbor. Touches that are ahead of it in the line left before the samples got
// there, and meet them here. Touches that are behind it have met them already.

import ./batches { SampleBatch, TouchBatch }
import ./links { FromLeft, Link, Message, Outbox }
import ./rules { Event, Frontier, Limits, end_of_time, start_of_time }

pub type Worker {
  limits: Limits,
  position: Size,  // It counts from 1, at the left.
  workers: Size,
  recording: [Event],  // The samples that `join` was given, or none for a feed.

  from_left: Deque<FromLeft> = Deque(),
  from_right: Deque<SampleBatch> = Deque(),  // These haven't been accepted yet.

  // The samples that it holds, oldest first. The first `to_left.unacknowledged` have been sent.
  held: Deque<SampleBatch> = Deque(),
  to_left: Link,
  to_right: Link,

  touches_passed: Frontier = start_of_time,
  samples_accepted: Frontier = start_of_time,
} where 1 <= position <= workers

pub fn Worker.new(
  limits: Limits,
  position: Size,
  workers: Size,
  room: Size,
  recording: [Event] = [],
) -> Worker {
  require 1 <= position <= workers

  Worker { limits, position, workers, recording, to_left: Link.new(room), to_right: Link.new(room) }
}

pub fn Worker.is_finished(self) -> Bool { @touches_passed == end_of_time }

// Whether an acknowledgment could give it something to do.
pub fn Worker.needs_room(self) -> Bool { not (@to_left.has_room() and @to_right.has_room()) }

pub fn Worker.receive(edit self, take message: Message) {
  match take message {
    :touches(batch) => @from_left.push_back(:touches(batch))
    :samples_taken => @from_left.push_back(:samples_taken)
    :samples(batch) => @from_right.push_back(batch)
    :touches_done => @to_right.acknowledge()
  }
}

// Does the next piece of work. If it adds nothing to `outbox`, there's none until a message comes.
pub fn Worker.step(edit self, edit outbox: Outbox) {
  already_sent = outbox.messages.size
  @release_samples()
  @accept_samples(edit outbox)
  @expire_samples()
  @pass_samples(edit outbox)

  // A neighbor may be waiting for those messages, so they go out before the slow part.
  if outbox.messages.size == already_sent { @pass_touches(edit outbox) }
}

// Drops the samples that the left neighbor has taken, once the touches that crossed them are gone.
fn Worker.release_samples(edit self) {
  while @from_left.first() is some(:samples_taken) {
    @from_left.pop_front()
    @to_left.acknowledge()
    @held.pop_front()
  }
}

// Accepts the samples that the next touches should meet here. Later ones stay with the right
// neighbor, which is what spreads the comparisons along the chain.
fn Worker.accept_samples(edit self, edit outbox: Outbox) {
  while not @has_its_share() and take @from_right.pop_front() is some(batch) {
    @samples_accepted = batch.until
    @held.push_back(batch)
    outbox.acknowledge_samples()
  }
}

// Whether it has accepted all the samples that the next touches should meet here.
fn Worker.has_its_share(self) -> Bool {
  if @position < @workers {
    share_end = @touches_passed - @limits.time + 2 * i128(@limits.time) * @position / @workers
    return @samples_accepted > share_end
  }

  // The touches leave the chain here, so they have to meet every sample that could match.
  @limits.is_expired(@next_touches()?.touches.last()?.time else @touches_passed, @samples_accepted)
}

fn Worker.next_touches(self) -> read TouchBatch? {
  if @from_left.first() is some(:touches(batch)) { batch } else { none }
}

// Drops the unsent samples that no touch can match any more. It goes by a batch's frontier and not
// its last time, so that it never drops news that the left neighbor is waiting for.
fn Worker.expire_samples(edit self) {
  oldest = @to_left.unacknowledged
  while @held.get(oldest) is some(batch) and @limits.is_expired(batch.until, @touches_passed) {
    @held.remove(oldest)
  }
}

fn Worker.pass_samples(edit self, edit outbox: Outbox) {
  if @position == 1 { return }

  while @to_left.has_room() and @to_left.unacknowledged < @held.size {
    @to_left.send(:samples(@held[@to_left.unacknowledged]), edit outbox)
  }
}

fn Worker.pass_touches(edit self, edit outbox: Outbox) {
  if not (@next_touches() is some(next) and @may_pass(next) and @to_right.has_room()) { return }
  :touches(arrived) = take @from_left.pop_front() else panic("touches are first in the line")

  var batch = arrived
  batch.compare(@held, @limits, @recording)
  @touches_passed = batch.until
  @to_right.send(:touches(batch), edit outbox)
  outbox.acknowledge_touches()
}

fn Worker.may_pass(self, batch: TouchBatch) -> Bool {
  if batch.touches.is_empty() or @has_its_share() { return true }

  // Only the last worker has to wait for its share. If the others did so for a batch that's longer
  // than a share, the chain would hold one batch at a time.
  @position < @workers and batch.until - @touches_passed > share_span(@limits, @workers)
}

// Returns the length of time that each worker's share of a touch's samples covers.
pub fn share_span(limits: Limits, workers: Size) -> i128 {
  require workers > 0

  2 * i128(limits.time) / workers
}
