// Rectangles on the pitch, which rule out most samples before the exact test for distance.

import ./rules { Event }

pub data Area { x: Interval, y: Interval }

// The coordinates from `low` to `low + width`, including both.
pub data Interval { low: i32, width: u32 } where low + width <= i32.max_value()

// Returns the coordinates that are no more than `distance` outside `low..=high`.
inline fn Interval.around(low: i32, high: i32, distance: u32) -> Interval {
  require low <= high
  claim every value: i32 {
    result.has(value) == (low - distance <= value <= high + distance)
  }

  first = max(Int(low) - distance, i32.min_value())
  last = min(Int(high) + distance, i32.max_value())
  Interval { low: i32(first), width: u32(last - first) }
}

// A value below `low` wraps around to a large number, so one comparison tests both ends.
pub inline fn Interval.has(self, value: i32) -> Bool {
  claim result == (@low <= value <= @low + @width)

  u32.wrap(value -% @low) <= @width
}

pub inline fn Area.has(self, x: i32, y: i32) -> Bool { @x.has(x) & @y.has(y) }

// How far a coordinate is from the low end of a small area.
pub type Offset = i16 where it >= 0

pub inline fn Area.is_small(self) -> Bool { max(@x.width, @y.width) <= u32(i16.max_value()) }

// Returns the offsets of an event that's in a small area.
pub inline fn Area.offsets_of(self, event: Event) -> (Offset, Offset) {
  claim result.0 == event.x - @x.low and result.1 == event.y - @y.low

  (i16(event.x - @x.low), i16(event.y - @y.low))
}

// The smallest rectangle around some touches.
pub type Bounds { left: i32, right: i32, bottom: i32, top: i32 } where left <= right, bottom <= top

pub spec fn Bounds.covers(self, touch: Event) -> Bool {
  @left <= touch.x <= @right and @bottom <= touch.y <= @top
}

// Whether an area has every position that's within `distance` of a touch along both axes.
pub spec fn surrounds(area: Area, touch: Event, distance: Int) -> Bool {
  area.x.reaches(touch.x, distance) and area.y.reaches(touch.y, distance)
}

spec fn Interval.reaches(self, center: Int, distance: Int) -> Bool {
  @low <= max(center - distance, i32.min_value())
    and @low + @width >= min(center + distance, i32.max_value())
}

pub inline fn Bounds.of(touch: Event) -> Bounds {
  Bounds { left: touch.x, right: touch.x, bottom: touch.y, top: touch.y }
}

pub inline fn Bounds.including(self, touch: Event) -> Bounds {
  Bounds {
    left: min(@left, touch.x),
    right: max(@right, touch.x),
    bottom: min(@bottom, touch.y),
    top: max(@top, touch.y),
  }
}

// Returns a rectangle that has every position within `distance` of one of the touches.
pub inline fn Bounds.widened(self, distance: u32) -> Area {
  claim every touch: Event {
    if @covers(touch) { surrounds(result, touch, distance) }
  }

  Area { x: Interval.around(@left, @right, distance), y: Interval.around(@bottom, @top, distance) }
}
