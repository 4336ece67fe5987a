// The batches that travel along the chain.

part proofs/batches

import tasks
import ./cancels { fail_if_canceled }
import ./findings { Findings, list_before }
import ./pairs { in_order, is_between, lists_for, paired, start_of }
import ./players { Nearby, keeps_summing_up }
import ./reports { Listing, Report }
import ./rules { Event, Frontier, Limits }
import ./search { Stretch }
import ./sketch { Sketch }
import ./tracks

// A touch, and the samples that are within both limits of it, in time order. Those with equal times
// are in the order they were given.
pub data Pairing { touch: Event, samples: List<Event> = [] }

// What a join finds for each touch.
pub type Form = pairs | players

// For pairs, it's each worker's findings. For players, it's one `Nearby` for each touch, which
// every worker adds to, so the pairs never leave the worker that found them. Only proofs have
// their lists.
type Collected = pairs(List<Findings>) | players(List<Nearby>, ProofOnly<List<List<Event>>>)

// Touches in time order, which collect each worker's findings as they travel. `until` is their
// stream's frontier behind them, so a batch with no touches still brings news.
pub type TouchBatch {
  pub readonly touches: List<Event>,
  pub readonly until: Frontier,
  collected: Collected,
}

// The samples that have been found for the touch at `index`.
pub spec fn TouchBatch.found(self, index: Int) -> [Event] {
  match @collected {
    :pairs(parts) => list_before(parts, index + 1)
    :players(_, lists) => lists.get(index) else []
  }
}

pub spec fn TouchBatch.is_valid(self) -> Bool {
  match @collected {
    :pairs(parts) => every each in parts {
      each.is_valid() and each.lists.size == @touches.size + 1
    }
    :players(nearby, lists) => sum_up(nearby, @touches, lists)
  }
}

spec fn sum_up(nearby: [Nearby], touches: [Event], lists: [List<Event>]) -> Bool {
  nearby.size == touches.size and lists.size == touches.size and every index, touch in touches {
    nearby[index].touch == touch and nearby[index].sums_up(lists[index])
  }
}

pub spec fn TouchBatch.nearby(self, index: Int) -> Nearby? {
  if @collected is :players(all, _) { all.get(index) } else { none }
}

// Whether a report is the right one for the pairs that have been found for the touch at `index`.
pub spec fn TouchBatch.is_reported(self, index: Int, report: Report, listing: Listing) -> Bool {
  @nearby(index) is some(nearby)
    and @touches.get(index) == nearby.touch
    and nearby.sums_up(@found(index))
    and listing.is_kept_by(report, nearby)
}

// Whether each touch has all of its pairs among `samples`, and nothing else.
pub spec fn TouchBatch.has_met(self, samples: [Event], limits: Limits) -> Bool {
  @is_valid() and every index, touch in @touches { @found(index) == paired(touch, samples, limits) }
}

pub fn TouchBatch.new(
  take touches: List<Event>,
  until: Frontier,
  form: Form = :pairs,
) -> TouchBatch {
  claim result.touches == old touches and result.until == until
  claim result.is_valid()
    and every index in 0..result.touches.size { result.found(index).is_empty() }

  collected: Collected = match form {
    :pairs => :pairs([])
    :players => :players(touches.map(Nearby.new), proof_only(touches.map(_ => List<Event>())))
  }

  TouchBatch { touches, until, collected }
}

// Samples that several batches share. They're either a caller's own list, or a part of the
// recording that `join` was given, which every thread can read where it is.
pub type Backing = listed(List<Event>) | sketched(List<Event>, Sketch) | recorded(Part)

pub spec fn Backing.events(self) -> [Event] {
  match self {
    :listed(samples) | :sketched(samples, _) => samples
    :recorded(part) => part.sketch.samples
  }
}

// Whether any sketch that it has is of its own samples.
pub spec fn Backing.is_valid(self, recording: [Event]) -> Bool {
  match self {
    :listed(_) => true
    :sketched(samples, sketch) => sketch.samples == samples
    :recorded(part) => part.is_of(recording)
  }
}

const fewest_to_sketch = 512
const passes_worth_a_sketch = 16

// Under a time limit that's far longer than some samples last, many spells will pass over them, and
// that pays for a sketch.
pub fn backing_of(take samples: List<Event>, limits: Limits) -> Backing {
  claim result.events() == old samples and result is not :recorded(_) and result.is_valid([])

  if samples.size < fewest_to_sketch { return :listed(samples) }

  span = i128(samples[samples.size - 1].time) - samples[0].time
  if limits.time <= passes_worth_a_sketch * span { return :listed(samples) }

  sketch = Sketch.of(samples, limits.distance) else panic("the samples have been checked")
  :sketched(samples, sketch)
}

// The samples `start..end` of a recording.
pub data Part { start: Size, end: Size, sketch: Sketch }

pub spec fn Part.is_of(self, recording: [Event]) -> Bool {
  @start <= @end <= recording.size and @sketch.samples == recording[@start..@end]
}

fn Backing.samples(self, recording: [Event]) -> [Event] {
  claim if @is_valid(recording) { result == @events() }

  match self {
    :listed(samples) | :sketched(samples, _) => samples
    :recorded(part) => recording[part.start..part.end]
  }
}

// Samples in time order, which are `start..end` of their backing. `until` is their stream's
// frontier behind them.
pub type SampleBatch {
  backing: Frozen<Backing>,
  start: Size,
  end: Size,
  pub readonly until: Frontier,
}

pub spec fn SampleBatch.events(self) -> [Event] {
  if @start <= @end <= @backing.events().size { @backing.events()[@start..@end] } else { [] }
}

// Nothing in the batch or behind it is before this time.
pub spec fn SampleBatch.since(self) -> Int { start_of(@events(), @until) }

pub spec fn SampleBatch.is_valid(self, recording: [Event]) -> Bool {
  opaque

  claim if result { is_between(@since(), @events(), @until) }

  @backing.is_valid(recording) and is_between(@since(), @events(), @until)
}

pub spec fn samples_in(batches: [SampleBatch]) -> [Event] {
  batches.flat_map(batch => batch.events())
}

// Whether the batches are in time order, and each one's frontier is true of all that follow it.
pub spec fn is_stream(batches: [SampleBatch], recording: [Event]) -> Bool {
  every j in 0..batches.size {
    batches[j].is_valid(recording) and every i in 0..j { batches[i].until <= batches[j].since() }
  }
}

// Cuts samples into batches without copying them. There's at least one batch, to carry `until`.
pub fn cut_samples(
  take whole: Backing,
  until: Frontier,
  max_size: Size,
  recording: [Event] = [],
) -> List<SampleBatch> {
  require max_size > 0
  spec events = (old whole).events()
  spec since = start_of(events, until)

  claim result.size > 0
  claim if (old whole).is_valid(recording) and is_between(since, events, until) {
    samples_in(result) == events
      and is_stream(result, recording)
      and result[result.size - 1].until == until
      and every batch in result { batch.since() >= since }
  }

  backing = Frozen.of(whole)
  samples = backing.samples(recording)
  var batches = List<SampleBatch>(), start: Size = 0
  batches.reserve_exact(max(1, samples.size.ceil_div(max_size)))
  loop {
    invariant if backing.is_valid(recording) and is_between(since, events, until) {
      samples_in(batches) == events[..start]
        and is_stream(batches, recording)
        and every batch in batches {
          since <= batch.since() and batch.until <= start_of(events[start..], until)
        }
    }

    end = min(start + max_size, samples.size)
    batch = SampleBatch { backing, start, end, until: samples.get(end)?.time else until }
    prove if backing.is_valid(recording) and is_between(since, events, until) {
      batch.is_valid(recording)
    }

    batches.push(batch)
    if end == samples.size { return batches }
    start = end
  }
}

// A worker may hold a whole match, which takes many seconds to search. It looks for a cancel after
// each round of about this many samples.
const samples_in_a_round = 262_144

// Finds the samples that are within both limits of each touch. The samples have to be in time
// order, and later than any that this batch has been compared with.
pub fn TouchBatch.compare(
  edit self,
  samples: Deque<SampleBatch>,
  limits: Limits,
  recording: [Event] = [],
  round_size: Size = samples_in_a_round,
) fails tasks.CancelReason {
  spec held = samples.items()
  spec is_sound = (old self).is_valid() and in_order(old @touches) and is_stream(held, recording)

  claim @touches == old @touches and @until == old @until
  claim if succeeds and is_sound { @has_added(old self, samples_in(held), limits) }

  if @touches.is_empty() { return }

  var stretches = List<Stretch>(), count: Size = 0
  spec var done = 0
  for index, batch in samples {
    invariant 0 <= done <= index and (index < held.size or done == index)
    invariant if is_sound {
      @has_added(old self, samples_in(held[..done]), limits)
        and search.samples_of(stretches) == samples_in(held[done..index])
        and every stretch in stretches { stretch.is_valid() }
    }

    stretch = batch.stretch(recording)
    count += stretch.samples.size
    stretches.push(stretch)
    if count >= round_size or index == samples.size - 1 {
      proof is_in_order(held[done..index + 1], recording)
      @search(stretches, limits)
      fail_if_canceled()
      stretches.clear()
      count = 0
      spec done = index + 1
    }
  }
}

// Whether each touch has taken in its pairs among some samples since `before`, and nothing else.
pub spec fn TouchBatch.has_added(
  self,
  before: TouchBatch,
  samples: [Event],
  limits: Limits,
) -> Bool {
  @is_valid() and every index, touch in @touches {
    @found(index) == before.found(index) + paired(touch, samples, limits)
  }
}

fn TouchBatch.search(edit self, stretches: [Stretch], limits: Limits) fails tasks.CancelReason {
  spec all = search.samples_of(stretches)
  spec is_sound = (old self).is_valid()
    and in_order(old @touches)
    and in_order(all)
    and every stretch in stretches { stretch.is_valid() }

  claim @touches == old @touches and @until == old @until
  claim if succeeds and is_sound { @has_added(old self, all, limits) }

  match edit @collected {
    :pairs(parts) => {
      found = search.find_pairs(@touches, stretches, limits)
      if not found.is_empty() { parts.push(found) }
    }
    :players(nearby, lists) => {
      spec (before, earlier) = (nearby, lists)
      spec more = lists_for(@touches, all, limits)
      tracks.find_players(@touches, stretches, limits, edit nearby)
      lists = proof_only(end_to_end(earlier, more))
      proof sum_up_more(before, nearby, @touches, earlier, more)
    }
  }
}

inline fn SampleBatch.stretch(self, recording: [Event]) -> Stretch {
  claim if @is_valid(recording) { result.is_valid() and result.samples == @events() }

  events = @backing.samples(recording)[@start..@end]
  match @backing {
    :listed(_) => Stretch { samples: events }
    :sketched(_, sketch) => Stretch { samples: events, sketch, start: @start }
    :recorded(part) => Stretch { samples: events, sketch: part.sketch, start: @start }
  }
}

// Calls `visit` with each touch's pairing, in order. A touch met older samples further left, so the
// findings are already in time order.
pub fn TouchBatch.each_pairing<E>(self, visit: fn(Pairing) fails E) fails E {
  claim before hand_over(pairing, _) {
    hand_over.calls.size < @touches.size
      and pairing.touch == @touches[hand_over.calls.size]
      and if @is_valid() { pairing.samples == @found(hand_over.calls.size) } else { true }
  }

  claim if succeeds { hand_over.calls.size == @touches.size }

  :pairs(parts) = @collected else panic("the batch collects pairs")
  var pairing = Pairing { touch: @touches.first() else return }
  for index, touch in @touches {
    invariant hand_over.calls.size == index
    invariant if @is_valid() { pairing.samples == list_before(parts, index) }

    pairing.touch = touch
    findings.update(edit pairing.samples, parts, index)
    hand_over(pairing, visit)
  }
}

// Calls `visit` with each touch's report, in order.
pub fn TouchBatch.each_report<E>(self, listing: Listing, visit: fn(Report) fails E) fails E {
  claim before hand_over_report(report, _) {
    if @is_valid() { @is_reported(hand_over_report.calls.size, report, listing) }
  }

  claim if succeeds and @is_valid() { hand_over_report.calls.size == @touches.size }

  :players(all, _) = @collected else panic("the batch collects players")
  for nearby in all { hand_over_report(listing.report(nearby), visit) }
}

// A claim can name these functions' calls, but not a closure's.
inline fn hand_over<E>(pairing: Pairing, visit: fn(Pairing) fails E) fails E { visit(pairing) }

inline fn hand_over_report<E>(report: Report, visit: fn(Report) fails E) fails E { visit(report) }
