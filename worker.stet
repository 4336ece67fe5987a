// One worker of the chain, as a state machine that knows nothing of threads.
//
// Touches move right and samples move left. A worker compares a batch of touches with the samples
// that it holds, just before it passes those touches on.
//
// A touch and a sample can cross between two workers. So a worker keeps the samples that it has
// sent until its neighbor acknowledges them, and handles that acknowledgment in line with the
// touches from that neighbor. Touches that are ahead of it in the line left before the samples got
// there, and meet them here. Touches that are behind it have met them already.

part proofs/worker

import tasks
import ./batches { SampleBatch, TouchBatch, is_stream }
import ./links { FromLeft, Link, Message, Outbox }
import ./rules { Event, Frontier, Limits, end_of_time, start_of_time }
import ./traffic {
  begins, batch_count, done_count, is_final, is_line, is_recorded, line_of, sample_batches,
  samples_reached, taken_count, touches_in, touches_reached, unexpired,
}

pub type Worker {
  pub readonly limits: Limits,
  pub readonly position: Size,  // It counts from 1, at the left.
  pub readonly workers: Size,
  pub readonly recording: [Event],  // The samples that `join` was given, or none for a feed.

  from_left: Deque<FromLeft> = Deque(),
  from_right: Deque<SampleBatch> = Deque(),  // These haven't been accepted yet.

  // The samples that it holds, oldest first. The first `to_left.unacknowledged` have been sent.
  held: Deque<SampleBatch> = Deque(),
  pub readonly to_left: Link,
  pub readonly to_right: Link,

  touches_passed: Frontier = start_of_time,
  samples_accepted: Frontier = start_of_time,

  // All the messages that it has received and sent.
  pub readonly heard: ProofOnly<List<Message>> = proof_only([]),
  pub readonly said: ProofOnly<List<Message>> = proof_only([]),

  // All that it has taken from the front of `from_left`, `from_right` and `held`.
  handled: ProofOnly<List<FromLeft>> = proof_only([]),
  accepted: ProofOnly<List<SampleBatch>> = proof_only([]),
  released: ProofOnly<List<SampleBatch>> = proof_only([]),
} where 1 <= position <= workers
  // It deals with messages in the order they came, and skips none.
  claim identical(line_of(@heard), @handled + @from_left.items())
  claim sample_batches(@heard) == @accepted + @from_right.items()
  claim @touches_passed == touches_reached(@handled)
    and @samples_accepted == samples_reached(@accepted)

  // It passes on each touch that it has dealt with, and their frontier.
  claim touches_in(line_of(@said)) == touches_in(@handled)
  claim touches_reached(line_of(@said)) == @touches_passed

  // It acknowledges just the batches that it has passed on or accepted.
  claim done_count(@said) == batch_count(@handled)
    and batch_count(line_of(@said)) == batch_count(@handled)
  claim taken_count(line_of(@said)) == @accepted.size

  // It keeps each batch of samples that it has sent until its neighbor has taken it.
  claim @to_left.unacknowledged <= @held.size and @released.size == taken_count(@handled)
  claim sample_batches(@said) == @released + @held.items()[..@to_left.unacknowledged]

  // With that, its links count every batch that it sends.
  claim batch_count(line_of(@said)) - done_count(@heard) == @to_right.unacknowledged
  claim every pub method {
    @to_left.room == old @to_left.room and @to_right.room == old @to_right.room
  }

  // The samples that it keeps are in the order they came.
  claim if is_stream(@accepted, @recording) {
    is_stream(@released + @held.items(), @recording)
      and every batch in @released + @held.items() { batch.until <= @samples_accepted }
  }

  // It has dropped no batch, unless that has expired or its neighbor has taken it.
  claim if is_line(@handled, @released, @limits) {
    unexpired(@released + @held.items(), @touches_passed, @limits)
      == unexpired(@accepted, @touches_passed, @limits)
  }

  // If its neighbors have kept the handshake's rule, so has it.
  claim if is_stream(@accepted, @recording) and is_line(@handled, @released, @limits) {
    is_line(line_of(@said), @accepted, @limits)
  }

  // No touch has left the chain while a sample that's still to come could match it.
  claim if is_stream(@accepted, @recording)
      and is_line(@handled, @released, @limits)
      and @position == @workers {
        is_final(line_of(@said), @accepted, @limits)
      }

// It never has more batches on their way to a neighbor than that has room for.
pub proof fn keeps_to_room(worker: Worker) {
  claim batch_count(line_of(worker.said)) - done_count(worker.heard) <= worker.to_right.room
  claim sample_batches(worker.said).size - taken_count(line_of(worker.heard)) <= worker.to_left.room
}

pub fn Worker.new(
  limits: Limits,
  position: Size,
  workers: Size,
  room: Size,
  recording: [Event] = [],
) -> Worker {
  require 1 <= position <= workers
  claim result.limits == limits and result.recording == recording
  claim result.position == position and result.workers == workers
  claim result.to_left.room == room and result.to_right.room == room
  claim result.said.is_empty() and result.heard.is_empty()

  Worker { limits, position, workers, recording, to_left: Link.new(room), to_right: Link.new(room) }
}

pub fn Worker.is_finished(self) -> Bool { @touches_passed == end_of_time }

// Whether an acknowledgment could give it something to do.
pub fn Worker.needs_room(self) -> Bool { not (@to_left.has_room() and @to_right.has_room()) }

pub fn Worker.receive(edit self, take message: Message) {
  claim identical(@heard, old @heard + [old message]) and identical(@said, old @said)

  @heard = proof_only(@heard + [message])
  match take message {
    :touches(batch) => @from_left.push_back(:touches(batch))
    :samples_taken => @from_left.push_back(:samples_taken)
    :samples(batch) => @from_right.push_back(batch)
    :touches_done => @to_right.acknowledge()
  }
}

// Does the next piece of work. If it adds nothing to `outbox`, there's none until a message comes.
// A cancel loses the touches that it was comparing, so there's then no worker to go on with.
pub fn Worker.step(take self, edit outbox: Outbox) -> Worker fails tasks.CancelReason {
  claim if succeeds { result.has_stepped(old self, old outbox, outbox) }

  var worker = self
  already_sent = outbox.messages.size
  worker.release_samples()
  worker.accept_samples(edit outbox)
  worker.expire_samples()
  worker.pass_samples(edit outbox)

  // A neighbor may be waiting for those messages, so they go out before the slow part.
  if outbox.messages.size > already_sent { return worker }
  worker.pass_touches(edit outbox)
}

// Whether it's the same worker as `before`, and has recorded just what it has added to the outbox.
spec fn Worker.has_stepped(self, before: Worker, old_outbox: Outbox, outbox: Outbox) -> Bool {
  is_recorded(before.said, @said, old_outbox.messages, outbox.messages)
    and identical(@heard, before.heard)
    and @to_left.room == before.to_left.room
    and @to_right.room == before.to_right.room
    and (@limits, @position, @workers) == (before.limits, before.position, before.workers)
    and @recording == before.recording
}

// Drops the samples that the left neighbor has taken, once the touches that crossed them are gone.
fn Worker.release_samples(edit self) {
  while @from_left.first() is some(:samples_taken) { @release_oldest() }
}

inline fn Worker.release_oldest(edit self) {
  proved require @from_left.first() is some(:samples_taken)

  proof traffic.extends(@handled, :samples_taken)
  proof traffic.shares_start(
    @handled,
    @released + @held.items()[..min(1, @held.size)],
    @handled,
    @released,
    @limits,
  )
  @from_left.pop_front()
  @to_left.acknowledge()
  @handled = proof_only(@handled + [:samples_taken])
  @released = proof_only(@released + [@held[0]])
  @held.pop_front()
  prove @released + @held.items() == old @released + (old @held).items()
}

// Accepts the samples that the next touches should meet here. Later ones stay with the right
// neighbor, which is what spreads the comparisons along the chain.
fn Worker.accept_samples(edit self, edit outbox: Outbox) {
  claim is_recorded(old @said, @said, old outbox.messages, outbox.messages)

  while not @from_right.is_empty() and not @has_its_share() { @accept_next(edit outbox) }
}

inline fn Worker.accept_next(edit self, edit outbox: Outbox) {
  claim is_recorded(old @said, @said, old outbox.messages, outbox.messages)

  batch = @from_right.pop_front() else panic("samples have come")
  proof traffic.adds(@said, :samples_taken)
  proof traffic.extends(line_of(@said), :samples_taken)
  proof traffic.accepts(
    line_of(@said),
    @accepted,
    @released + @held.items(),
    batch,
    @limits,
    @recording,
  )
  @accepted = proof_only(@accepted + [batch])
  @said = proof_only(@said + [:samples_taken])
  @samples_accepted = batch.until
  @held.push_back(batch)
  outbox.acknowledge_samples()
  prove @released + @held.items() == old @released + (old @held).items() + [(old @from_right)[0]]
}

// Whether it has accepted all the samples that the next touches should meet here.
fn Worker.has_its_share(self) -> Bool {
  if @position < @workers {
    share_end = @touches_passed - @limits.time + 2 * i128(@limits.time) * @position / @workers
    return @samples_accepted > share_end
  }

  // The touches leave the chain here, so they have to meet every sample that could match.
  @limits.is_expired(@next_touches()?.touches.last()?.time else @touches_passed, @samples_accepted)
}

fn Worker.next_touches(self) -> read TouchBatch? {
  if @from_left.first() is some(:touches(batch)) { batch } else { none }
}

// Drops the unsent samples that no touch can match any more. It goes by a batch's frontier and not
// its last time, so that it never drops news that the left neighbor is waiting for.
fn Worker.expire_samples(edit self) {
  while @can_expire() { @expire_oldest() }
}

inline fn Worker.can_expire(self) -> Bool {
  @held.get(@to_left.unacknowledged) is some(batch)
    and @limits.is_expired(batch.until, @touches_passed)
}

inline fn Worker.expire_oldest(edit self) {
  proved require @can_expire()

  spec (kept, at) = (@released + @held.items(), @released.size + @to_left.unacknowledged)
  proof traffic.expires(kept, at, @touches_passed, @limits, @recording)
  @held.remove(@to_left.unacknowledged)
}

fn Worker.pass_samples(edit self, edit outbox: Outbox) {
  claim is_recorded(old @said, @said, old outbox.messages, outbox.messages)

  if @position == 1 { return }

  while @to_left.has_room() and @to_left.unacknowledged < @held.size { @pass_next(edit outbox) }
}

inline fn Worker.pass_next(edit self, edit outbox: Outbox) {
  proved require @to_left.has_room()
  claim is_recorded(old @said, @said, old outbox.messages, outbox.messages)

  message: Message = :samples(@held[@to_left.unacknowledged])
  proof traffic.adds(@said, message)
  @said = proof_only(@said + [message])
  @to_left.send(message, edit outbox)
}

fn Worker.pass_touches(take self, edit outbox: Outbox) -> Worker fails tasks.CancelReason {
  claim if succeeds { result.has_stepped(old self, old outbox, outbox) }

  if not (@next_touches() is some(next) and @may_pass(next) and @to_right.has_room()) {
    return self
  }

  var worker = self
  :touches(arrived) = take worker.from_left.pop_front() else panic("touches are first in the line")

  proof traffic.extends(worker.handled, :touches(arrived))
  worker.handled = proof_only(worker.handled + [:touches(arrived)])
  spec before = arrived
  var batch = arrived
  batch.compare(worker.held, worker.limits, worker.recording)
  proof traffic.passes(
    line_of(worker.said),
    (old self).handled,
    before,
    batch,
    worker.released,
    worker.held.items(),
    worker.accepted,
    worker.limits,
    worker.recording,
  )
  worker.touches_passed = batch.until

  proof traffic.adds(worker.said, :touches(batch))
  proof traffic.adds(worker.said + [:touches(batch)], :touches_done)
  proof traffic.extends(line_of(worker.said), :touches(batch))
  worker.said = proof_only(worker.said + [:touches(batch)] + [:touches_done])
  worker.to_right.send(:touches(batch), edit outbox)
  outbox.acknowledge_touches()
  worker
}

fn Worker.may_pass(self, batch: TouchBatch) -> Bool {
  if batch.touches.is_empty() or @has_its_share() { return true }

  // Only the last worker has to wait for its share. If the others did so for a batch that's longer
  // than a share, the chain would hold one batch at a time.
  @position < @workers and batch.until - @touches_passed > share_span(@limits, @workers)
}

// Returns the length of time that each worker's share of a touch's samples covers.
pub fn share_span(limits: Limits, workers: Size) -> i128 {
  require workers > 0

  2 * i128(limits.time) / workers
}
