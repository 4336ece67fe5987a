// The batches that travel along the chain, and the loops that compare them.

import masks
import ./rules { Event, Frontier, Limits }

// The number of positions that one vector test covers.
const block = 32

// A touch, and the samples that are within both limits of it, in the order they were given.
pub data Pairing { touch: Event, samples: List<Event> = [] }

// Touches in time order, which collect their samples as they travel. `until` is their stream's
// frontier behind them, so a batch with no touches still brings news.
pub data TouchBatch { pairings: List<Pairing>, until: Frontier }

pub fn TouchBatch.last_time(self) -> Int? { @pairings.last()?.touch.time }

// Samples in time order. `until` is their stream's frontier behind them.
pub type SampleBatch { columns: Columns, pub readonly until: Frontier }

pub fn SampleBatch.new(samples: [Event], until: Frontier) -> SampleBatch {
  var columns = Columns { events: samples }
  columns.index()
  SampleBatch { columns, until }
}

// Events, with their coordinates repeated in columns that vectors can load. The columns are a block
// longer than `events`, so that a scan needs no scalar tail.
type Columns { events: List<Event> = [], xs: List<i32> = [], ys: List<i32> = [] }

// Fills in the columns from `events`.
fn Columns.index(edit self) {
  count = @events.size
  @xs.grow_to(count + block, 0)
  @ys.grow_to(count + block, 0)
  edit xs = @xs[..count]
  edit ys = @ys[..count]
  for at, event in @events {
    xs[at] = event.x
    ys[at] = event.y
  }
}

// Calls `visit` with each of `events[start..end]` that's inside `area`, in order.
inline fn Columns.each_inside(self, start: Size, end: Size, area: Area, visit: fn(Event)) {
  for at in start..end by block {
    xs = @xs[at..at + block]
    ys = @ys[at..at + block]
    var inside = u64(masks.bitmask_x32(k => area.x.has(xs[k]) & area.y.has(ys[k])))
    if end - at < block { inside &= (u64(1) << (end - at)) - 1 }

    while inside != 0 {
      visit(@events[at + masks.first_set_bit(inside)])
      inside = masks.clear_first_set_bit(inside)
    }
  }
}

// A rectangle on the pitch.
data Area { x: Interval, y: Interval }

// The coordinates from `low` to `low + width`, including both.
data Interval { low: i32, width: u32 }

// Returns the coordinates that are no more than `distance` outside `low..=high`.
inline fn Interval.around(low: i32, high: i32, distance: u32) -> Interval {
  require low <= high
  claim every value: i32 {
    result.has(value) == (low - distance <= value <= high + distance)
  }

  first = max(Int(low) - distance, i32.min_value())
  last = min(Int(high) + distance, i32.max_value())
  Interval { low: i32(first), width: u32(last - first) }
}

// A value below `low` wraps around to a large number, so one comparison tests both ends.
inline fn Interval.has(self, value: i32) -> Bool { u32.wrap(value -% @low) <= @width }

// Returns a rectangle that has every position within `distance` of one of the touches.
inline fn Area.around(pairings: [Pairing], distance: u32) -> Area {
  require pairings.size > 0

  first = pairings[0].touch
  var left = first.x, right = first.x, bottom = first.y, top = first.y
  for pairing in pairings {
    (left, right) = (min(left, pairing.touch.x), max(right, pairing.touch.x))
    (bottom, top) = (min(bottom, pairing.touch.y), max(top, pairing.touch.y))
  }

  Area { x: Interval.around(left, right, distance), y: Interval.around(bottom, top, distance) }
}

// Compares batches. It keeps its scratch space from one call to the next.
pub type Matcher { limits: Limits, candidates: Columns = Columns {} }

pub fn Matcher.new(limits: Limits) -> Matcher { Matcher { limits } }

// Adds to each pairing the samples that are within both limits of its touch. The batches have to be
// in time order.
//
// The ball moves little during a batch, while the players cover the pitch. So one pass picks the
// samples that are near any of the touches, and each touch then scans only those.
pub fn Matcher.compare(edit self, edit pairings: [Pairing], batches: Deque<Frozen<SampleBatch>>) {
  if pairings.is_empty() { return }

  area = Area.around(pairings, @limits.distance)
  earliest = i128(pairings[0].touch.time) - @limits.time
  latest = i128(pairings[pairings.size - 1].touch.time) + @limits.time

  @candidates.events.clear()
  for batch in batches {
    events = batch.columns.events
    start = events.partition_point(sample => sample.time < earliest)
    end = events.partition_point(sample => sample.time <= latest)
    select(batch.columns, start, end, area, edit @candidates.events)
  }

  @candidates.index()
  pair_up(edit pairings, @candidates, @limits)
}

simd fn select(samples: Columns, start: Size, end: Size, area: Area, edit selected: List<Event>) {
  samples.each_inside(start, end, area, sample => selected.push(sample))
}

simd fn pair_up(edit pairings: [Pairing], candidates: Columns, limits: Limits) {
  events = candidates.events

  // Both lists are in time order, so the candidates within a touch's time limit only slide forward.
  var start: Size = 0, end: Size = 0
  for edit pairing in pairings {
    touch = pairing.touch
    earliest = i128(touch.time) - limits.time
    latest = i128(touch.time) + limits.time
    while start < events.size and events[start].time < earliest { start += 1 }
    while end < events.size and events[end].time <= latest { end += 1 }

    square = Area {
      x: Interval.around(touch.x, touch.x, limits.distance),
      y: Interval.around(touch.y, touch.y, limits.distance),
    }

    candidates.each_inside(start, end, square, sample => {
      if limits.is_near(touch, sample) { pairing.samples.push(sample) }
    })
  }
}
