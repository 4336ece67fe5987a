// Checks that nothing in the caller's chunks is too late, which makes them pieces.

import ./pairs { is_between, is_nearly_between, nearly_in_order }
import ./rules { Allowance, Event, Frontier, end_of_time }

// The next events of either stream or both, each in time order, but for any allowance that the
// samples have. A stream that has gone quiet can promise that its later events won't be before some
// time, which lets the other's move on. A promise gets no allowance.
pub data Chunk {
  touches: List<Event> = [],
  samples: List<Event> = [],
  no_touch_before: Int? = none,
  no_sample_before: Int? = none,
}

pub type Stream = touches | samples

// The event at `index` of a stream as it was given has a `time` before `earliest`, which is the
// earliest that would have been accepted there. What it should have been paired with may be gone.
pub data OutOfOrder { stream: Stream, index: Int, time: Int, earliest: Int }

pub OutOfOrder is Shown {
  fn text(self) -> LogLine {
    "event {@index} of the {@stream} is at time {@time}, but the earliest that would have been accepted is {@earliest}"
  }
}

// How far the caller has got with one stream. `reached` is the earliest time that it may still
// give.
type Progress {
  stream: Stream,
  allowance: Allowance = 0,
  count: Int = 0,
  reached: Int = Int.min_value(),
}

spec fn Progress.accepts(self, events: [Event]) -> Bool {
  nearly_in_order(events, @allowance) and every event in events { event.time >= @reached }
}

// The earliest time that may follow some events, if nothing more is promised.
spec fn Progress.earliest_after(self, events: [Event]) -> Int {
  claim result >= @reached and every event in events { event.time - result <= @allowance }
  claim result == @reached or any event in events { event.time - result == @allowance }

  last = events.last() else return @reached
  max(@earliest_after(events[..events.size - 1]), last.time - @allowance)
}

spec fn Progress.is_after(self, before: Progress, events: [Event], promise: Int?) -> Bool {
  earliest = before.earliest_after(events)
  @reached == max(earliest, promise else earliest)
    and @count == before.count + events.size
    and @stream == before.stream
    and @allowance == before.allowance
}

inline fn Progress.after(self, events: [Event], promise: Int?) -> Progress fails OutOfOrder {
  claim succeeds == @accepts(events)
  claim if succeeds { result.is_after(self, events, promise) }

  // It names the first event that's too late, and the earliest time that would have done there.
  claim if fails OutOfOrder { stream, index, time, earliest } {
    stream == @stream
      and events.get(index - @count)?.time == time
      and @accepts(events[..index - @count])
      and earliest == @earliest_after(events[..index - @count])
      and time < earliest
  }

  var reached = @reached, at: Size = 0

  // This is most of what the source's thread has to do, so it goes four at a time while it can.
  while @allowance == 0 and at + 4 <= events.size {
    (a, b, c, d) = (events[at].time, events[at + 1].time, events[at + 2].time, events[at + 3].time)
    if not (reached <= a <= b <= c <= d) { break }
    (reached, at) = (d, at + 4)
  }

  for index in at..events.size {
    invariant @accepts(events[..index]) and reached == @earliest_after(events[..index])

    time = events[index].time
    if time < reached {
      fail OutOfOrder { stream: @stream, index: @count + index, time, earliest: reached }
    }

    reached = Int(max(i128(reached), i128(time) - @allowance))
  }

  if promise is some(time) { reached = max(reached, time) }
  Progress { ..self, count: @count + events.size, reached }
}

// The next events of both streams, and each stream's frontier behind them. The chain only takes
// pieces that are in time order.
pub data Piece {
  touches: List<Event> = [],
  samples: List<Event> = [],
  touches_until: Frontier,
  samples_until: Frontier,
}

// Whether a piece keeps the promises of the frontiers in front of it, and its own are no earlier.
pub spec fn Piece.follows(self, touches_since: Frontier, samples_since: Frontier) -> Bool {
  is_between(touches_since, @touches, @touches_until)
    and is_between(samples_since, @samples, @samples_until)
}

// The same, for a piece whose samples have an allowance.
pub spec fn Piece.nearly_follows(
  self,
  touches_since: Frontier,
  samples_since: Frontier,
  allowance: Int,
) -> Bool {
  claim if allowance == 0 { result == @follows(touches_since, samples_since) }

  is_between(touches_since, @touches, @touches_until)
    and is_nearly_between(samples_since, @samples, @samples_until, allowance)
}

// Returns the piece that ends both streams.
pub fn last_piece() -> Piece {
  claim every touches: Frontier, samples: Frontier { result.follows(touches, samples) }

  Piece { touches_until: end_of_time, samples_until: end_of_time }
}

// A piece with fewer events than this is copied onto the one before it, up to `gathered_size`.
const small_size = 512
const gathered_size = 4096

pub inline fn Piece.is_small(self) -> Bool { @touches.size + @samples.size < small_size }

pub inline fn Piece.can_gather(self, next: Piece) -> Bool {
  next.is_small() and @samples.size + next.samples.size <= gathered_size
}

pub inline fn Piece.gather(edit self, next: Piece) {
  claim @touches == old @touches + next.touches and @samples == old @samples + next.samples
  claim every touches: Frontier, samples: Frontier {
    if (old self).follows(touches, samples)
        and next.follows(old @touches_until, old @samples_until) {
      @follows(touches, samples)
    }
  }

  claim @touches_until == next.touches_until and @samples_until == next.samples_until

  for touch in next.touches { @touches.push(touch) }
  @samples.extend(next.samples)
  (@touches_until, @samples_until) = (next.touches_until, next.samples_until)

  // A worker's core last had this memory, and an unlock waits until every write to it is done.
  for ahead in 0..next.samples.size by 3 { @samples.prefetch(@samples.size + 32 + ahead) }
}

// Returns a small piece with all the memory that it could need to gather others.
pub fn Piece.with_room_to_gather(take self) -> Piece {
  var piece = self
  piece.samples.reserve_exact(gathered_size - piece.samples.size)
  piece
}

pub type Checker { touches: Progress = Progress { stream: :touches }, samples: Progress }
  claim @touches.allowance == 0

pub fn Checker.new(allowance: Allowance = 0) -> Checker {
  // A stream may begin at any time.
  claim result.touches.reached == Int.min_value() and result.samples.reached == Int.min_value()
  claim result.touches.count == 0 and result.samples.count == 0
  claim result.samples.allowance == allowance

  Checker { samples: Progress { stream: :samples, allowance } }
}

// If any of the chunk is too late, all of it is refused.
pub inline fn Checker.check(edit self, take chunk: Chunk) -> Piece fails OutOfOrder {
  claim succeeds
    == ((old @touches).accepts(old chunk.touches) and (old @samples).accepts(old chunk.samples))
  claim if succeeds {
    result.touches == old chunk.touches
      and result.samples == old chunk.samples
      and result.nearly_follows(old @touches.reached, old @samples.reached, @samples.allowance)
      and result.touches_until == @touches.reached
      and result.samples_until == @samples.reached
  }

  // Later chunks are held to just what this one has said of each stream, and the earlier ones did.
  claim if succeeds {
    @touches.is_after(old @touches, old chunk.touches, old chunk.no_touch_before)
      and @samples.is_after(old @samples, old chunk.samples, old chunk.no_sample_before)
  }

  touches = @touches.after(chunk.touches, chunk.no_touch_before)
  samples = @samples.after(chunk.samples, chunk.no_sample_before)
  (@touches, @samples) = (touches, samples)

  Piece {
    touches: take chunk.touches,
    samples: take chunk.samples,
    touches_until: touches.reached,
    samples_until: samples.reached,
  }
}
