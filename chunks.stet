// Checks that nothing in the caller's chunks is too late.

import ./pairs { is_between, is_nearly_between, nearly_in_order }
import ./pieces { Piece }
import ./rules { Allowance, Event, Frontier, end_of_time }

// The next events of either stream or both, each in time order, but for any allowance that the
// samples have. A stream that has gone quiet can promise that its later events won't be before some
// time, which lets the other's move on. A promise gets no allowance.
pub data Chunk {
  touches: List<Event> = [],
  samples: List<Event> = [],
  no_touch_before: Int? = none,
  no_sample_before: Int? = none,
}

pub type Stream = touches | samples

// The event at `index` of a stream as it was given has a `time` before `earliest`, which is the
// earliest that would have been accepted there. What it should have been paired with may be gone.
pub data OutOfOrder { stream: Stream, index: Int, time: Int, earliest: Int }

pub OutOfOrder is Shown {
  fn text(self) -> LogLine {
    "event {@index} of the {@stream} is at time {@time}, but the earliest that would have been accepted is {@earliest}"
  }
}

// How far the caller has got with one stream. An event before `earliest` would be refused.
type Progress {
  stream: Stream,
  allowance: Allowance = 0,
  count: Int = 0,
  earliest: Int = Int.min_value(),
}

spec fn Progress.accepts(self, events: [Event]) -> Bool {
  nearly_in_order(events, @allowance) and every event in events { event.time >= @earliest }
}

// The earliest time that may follow some events, if nothing more is promised.
spec fn Progress.earliest_after(self, events: [Event]) -> Int {
  claim result >= @earliest and every event in events { event.time - result <= @allowance }
  claim result == @earliest or any event in events { event.time - result == @allowance }

  last = events.last() else return @earliest
  max(@earliest_after(events[..events.size - 1]), last.time - @allowance)
}

spec fn Progress.is_after(self, before: Progress, events: [Event], promise: Int?) -> Bool {
  unpromised = before.earliest_after(events)
  @earliest == max(unpromised, promise else unpromised)
    and @count == before.count + events.size
    and @stream == before.stream
    and @allowance == before.allowance
}

inline fn Progress.after(self, events: [Event], promise: Int?) -> Progress fails OutOfOrder {
  claim succeeds == @accepts(events)
  claim if succeeds { result.is_after(self, events, promise) }

  // It names the first event that's too late, and the earliest time that would have done there.
  claim if fails OutOfOrder { stream, index, time, earliest } {
    stream == @stream
      and events.get(index - @count)?.time == time
      and @accepts(events[..index - @count])
      and earliest == @earliest_after(events[..index - @count])
      and time < earliest
  }

  var earliest = @earliest, at: Size = 0

  // This is most of what the source's thread has to do, so it goes four at a time while it can.
  while @allowance == 0 and at + 4 <= events.size {
    (a, b, c, d) = (events[at].time, events[at + 1].time, events[at + 2].time, events[at + 3].time)
    if not (earliest <= a <= b <= c <= d) { break }
    (earliest, at) = (d, at + 4)
  }

  for index in at..events.size {
    invariant @accepts(events[..index]) and earliest == @earliest_after(events[..index])

    time = events[index].time
    if time < earliest {
      fail OutOfOrder { stream: @stream, index: @count + index, time, earliest }
    }

    earliest = Int(max(i128(earliest), i128(time) - @allowance))
  }

  if promise is some(time) { earliest = max(earliest, time) }
  Progress { ..self, count: @count + events.size, earliest }
}

// A chunk that has been accepted, and each stream's frontier behind it. Its samples are still as
// they were given, until the sorter makes it a `Piece`.
pub data CheckedChunk {
  touches: List<Event> = [],
  samples: List<Event> = [],
  touches_until: Frontier,
  samples_until: Frontier,
}

// The piece that has its touches and frontiers, and some samples in place of its own.
pub spec fn CheckedChunk.piece_with(self, samples: List<Event>) -> Piece {
  Piece { touches: @touches, samples, touches_until: @touches_until, samples_until: @samples_until }
}

// Whether it keeps the promises of the frontiers in front of it, and its own are no earlier.
pub spec fn CheckedChunk.nearly_follows(
  self,
  touches_since: Frontier,
  samples_since: Frontier,
  allowance: Int,
) -> Bool {
  claim if allowance == 0 {
    result == @piece_with(@samples).follows(touches_since, samples_since)
  }

  is_between(touches_since, @touches, @touches_until)
    and is_nearly_between(samples_since, @samples, @samples_until, allowance)
}

// Returns the chunk that ends both streams.
pub fn last_chunk() -> CheckedChunk {
  claim every touches: Frontier, samples: Frontier, allowance: Allowance {
    result.nearly_follows(touches, samples, allowance)
  }

  CheckedChunk { touches_until: end_of_time, samples_until: end_of_time }
}

pub type Checker { touches: Progress = Progress { stream: :touches }, samples: Progress }
  claim @touches.allowance == 0

pub fn Checker.new(allowance: Allowance = 0) -> Checker {
  // A stream may begin at any time.
  claim result.touches.earliest == Int.min_value() and result.samples.earliest == Int.min_value()
  claim result.touches.count == 0 and result.samples.count == 0
  claim result.samples.allowance == allowance

  Checker { samples: Progress { stream: :samples, allowance } }
}

// If any of the chunk is too late, all of it is refused.
pub inline fn Checker.check(edit self, take chunk: Chunk) -> CheckedChunk fails OutOfOrder {
  claim succeeds
    == ((old @touches).accepts(old chunk.touches) and (old @samples).accepts(old chunk.samples))
  claim if succeeds {
    result.touches == old chunk.touches
      and result.samples == old chunk.samples
      and result.nearly_follows(old @touches.earliest, old @samples.earliest, @samples.allowance)
      and result.touches_until == @touches.earliest
      and result.samples_until == @samples.earliest
  }

  // Later chunks are held to just what this one has said of each stream, and the earlier ones did.
  claim if succeeds {
    @touches.is_after(old @touches, old chunk.touches, old chunk.no_touch_before)
      and @samples.is_after(old @samples, old chunk.samples, old chunk.no_sample_before)
  }

  touches = @touches.after(chunk.touches, chunk.no_touch_before)
  samples = @samples.after(chunk.samples, chunk.no_sample_before)
  (@touches, @samples) = (touches, samples)

  CheckedChunk {
    touches: take chunk.touches,
    samples: take chunk.samples,
    touches_until: touches.earliest,
    samples_until: samples.earliest,
  }
}
