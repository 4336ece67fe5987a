// The batches that travel along the chain, and the loops that compare them.

import masks
import ./findings { Findings }
import ./rules { Event, Frontier, Limits }

// The number of positions that one vector test covers.
const block = 64

// A touch, and the samples that are within both limits of it, in the order they were given.
pub data Pairing { touch: Event, samples: List<Event> = [] }

// Touches in time order, which collect each worker's findings as they travel. `until` is their
// stream's frontier behind them, so a batch with no touches still brings news.
pub type TouchBatch {
  pub readonly touches: List<Event>,
  pub readonly until: Frontier,
  findings: List<Findings> = [],
}

pub fn TouchBatch.new(take touches: List<Event>, until: Frontier) -> TouchBatch {
  TouchBatch { touches, until }
}

// Samples in time order, which are `start..end` of a chunk that other batches share. `until` is
// their stream's frontier behind them.
pub type SampleBatch {
  chunk: Frozen<Columns>,
  start: Size,
  end: Size,
  pub readonly until: Frontier,
}

// Cuts samples into batches without copying them. There's at least one batch, to carry `until`.
pub fn cut_samples(
  take samples: List<Event>,
  until: Frontier,
  max_size: Size,
) -> List<SampleBatch> {
  require max_size > 0

  chunk = Frozen.of(Columns.new(samples))
  List.filled_by(max(1, chunk.events.size.ceil_div(max_size)), index => {
    start = index * max_size
    end = min(start + max_size, chunk.events.size)
    SampleBatch { chunk, start, end, until: chunk.events.get(end)?.time else until }
  })
}

// Events, with their coordinates repeated in columns that vectors can load. The columns are a block
// longer than `events`, so that a scan needs no scalar tail.
type Columns { events: List<Event>, xs: List<i32>, ys: List<i32> }

fn Columns.new(take events: List<Event>) -> Columns {
  var xs = List<i32>.filled(events.size + block, 0), ys = List<i32>.filled(events.size + block, 0)
  for at, event in events {
    xs[at] = event.x
    ys[at] = event.y
  }

  Columns { events, xs, ys }
}

// Returns a bit for each event in the block from `start` that's before `end` and passes `test`.
inline fn Columns.mask(self, start: Size, end: Size, test: fn(i32, i32) -> Bool) -> u64 {
  require start < end

  xs = @xs[start..start + block]
  ys = @ys[start..start + block]
  passed = masks.bitmask_x64(k => test(xs[k], ys[k]))
  if end - start < block { passed & ((u64(1) << (end - start)) - 1) } else { passed }
}

// Appends each of `events` whose bit is set in `mask`.
inline fn append_marked(edit list: List<Event>, events: [Event], mask: u64) {
  if mask == 0 { return }

  // Often a whole run matches, and it can be copied at once.
  if (mask & (mask +% 1)) == 0 {
    list.extend(events[..mask.count_ones()])
    return
  }

  var left = mask
  while left != 0 {
    list.push(events[masks.first_set_bit(left)])
    left = masks.clear_first_set_bit(left)
  }
}

// A rectangle on the pitch.
data Area { x: Interval, y: Interval }

// The coordinates from `low` to `low + width`, including both.
data Interval { low: i32, width: u32 }

// Returns the coordinates that are no more than `distance` outside `low..=high`.
inline fn Interval.around(low: i32, high: i32, distance: u32) -> Interval {
  require low <= high
  claim every value: i32 {
    result.has(value) == (low - distance <= value <= high + distance)
  }

  first = max(Int(low) - distance, i32.min_value())
  last = min(Int(high) + distance, i32.max_value())
  Interval { low: i32(first), width: u32(last - first) }
}

// A value below `low` wraps around to a large number, so one comparison tests both ends.
inline fn Interval.has(self, value: i32) -> Bool { u32.wrap(value -% @low) <= @width }

// Returns a rectangle that has every position within `distance` of one of the touches.
inline fn Area.around(touches: [Event], distance: u32) -> Area {
  require touches.size > 0

  var left = touches[0].x, right = left, bottom = touches[0].y, top = bottom
  for touch in touches {
    (left, right) = (min(left, touch.x), max(right, touch.x))
    (bottom, top) = (min(bottom, touch.y), max(top, touch.y))
  }

  Area { x: Interval.around(left, right, distance), y: Interval.around(bottom, top, distance) }
}

inline fn Area.has(self, x: i32, y: i32) -> Bool { @x.has(x) & @y.has(y) }

// Finds the samples that are within both limits of each touch. The samples have to be in time
// order, and later than any that this batch has been compared with.
//
// The ball moves little during a batch, while the players cover the pitch. So one pass picks the
// samples that are near any of the touches, and each touch then scans only those.
pub fn TouchBatch.compare(edit self, samples: Deque<SampleBatch>, limits: Limits) {
  if @touches.is_empty() { return }

  found = find_pairs(@touches, Columns.new(candidates_for(@touches, samples, limits)), limits)
  if not found.is_empty() { @findings.push(found) }
}

simd fn candidates_for(
  touches: [Event],
  batches: Deque<SampleBatch>,
  limits: Limits,
) -> List<Event> {
  require touches.size > 0

  area = Area.around(touches, limits.distance)
  earliest = i128(touches[0].time) - limits.time
  latest = i128(touches[touches.size - 1].time) + limits.time

  var candidates = List<Event>()
  for batch in batches {
    events = batch.chunk.events
    first = batch.start + count_before(events[batch.start..batch.end], earliest)
    end = batch.start + count_before(events[batch.start..batch.end], latest + 1)
    for start in first..end by block {
      inside = batch.chunk.mask(start, end, (x, y) => area.has(x, y))
      append_marked(edit candidates, events[start..], inside)
    }
  }

  candidates
}

// Most batches are wholly on one side of `time`, and a search of them would only miss the cache.
inline fn count_before(events: [Event], time: i128) -> Size {
  if events.is_empty() or events[0].time >= time { return 0 }
  if events[events.size - 1].time < time { return events.size }
  events.partition_point(event => event.time < time)
}

simd fn find_pairs(touches: [Event], take candidates: Columns, limits: Limits) -> Findings {
  events = candidates.events
  var found = Findings.new()

  // A bit for each candidate, which is set if it's paired with the last touch, and with this one.
  var before = List<u64>.filled(events.size / block + 1, 0), after = copy before

  // Both lists are in time order, so the candidates within a touch's time limit only slide forward.
  var first: Size = 0, end: Size = 0
  for touch in touches {
    earliest = i128(touch.time) - limits.time
    latest = i128(touch.time) + limits.time
    last_first = first
    while first < events.size and events[first].time < earliest { first += 1 }
    while end < events.size and events[end].time <= latest { end += 1 }

    square = Area.around([touch], limits.distance)
    for number in first / block..end.ceil_div(block) {
      // The circle's test takes lanes of 64 bits, so the square's is several times cheaper.
      start = number * block
      if candidates.mask(start, end, (x, y) => square.has(x, y)) == 0 { continue }
      after[number] = candidates.mask(start, end, (x, y) => limits.is_near(touch, x, y))
    }

    after[first / block] &= u64.max_value() <<% (first % block)

    var at: Size = 0, size: Size = 0
    for number in last_first / block..end.ceil_div(block) {
      (was, now) = (before[number], replace(edit after[number], 0))
      if was != now { found.change_block(at, number * block, was, now) }
      before[number] = now
      at += was.count_ones()
      size += now.count_ones()
    }

    found.end_touch(size)
  }

  found.candidates = take candidates.events
  found
}

// Calls `visit` with each touch's pairing, in order. A touch met older samples further left, so the
// findings are already in time order.
pub fn TouchBatch.each_pairing<E>(self, visit: fn(Pairing) fails E) fails E {
  var pairing = Pairing { touch: @touches.first() else return }
  for index, touch in @touches {
    pairing.touch = touch
    findings.update(edit pairing.samples, @findings, index)
    visit(pairing)
  }
}
