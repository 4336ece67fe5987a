// Says which events make a pair, and when an event can't be in any more of them.

must only panic explicitly

// A ball touch, or a sample of a player's position. The units are the caller's. Pairings only pass
// `id` through, and reports take it to be a player.
pub data Event { time: Int, id: Int, x: i32, y: i32 }

// How far apart a touch and a sample may be and still make a pair. Both limits are inclusive.
pub data Limits { time: Int where it >= 0, distance: u32 }

// How far a sample may be behind the latest one that was given before it, in the times' units.
pub type Allowance = Int where it >= 0

// A promise about a stream: every event that's still to come has this time or a later one. It's
// wider than an Int, so that a limit can be added to any time.
pub type Frontier = i128 where start_of_time <= it <= end_of_time

// The frontier of a stream that has promised nothing.
pub const start_of_time: i128 = -(1 << 63)

// The frontier of a stream that has ended. It's out of reach of any event, under any limit.
pub const end_of_time: i128 = 1 << 64

// Whether an event at `time` is too old to match whatever the other stream still has to bring.
internal fn Limits.is_expired(self, time: Frontier, other_stream: Frontier) -> Bool {
  claim result == (other_stream - time > @time)

  // Neither that event nor an older one could have been in another pair.
  claim every held: Int, arrival: Int {
    if result and held <= time and arrival >= other_stream { arrival - held > @time }
  }

  // Nothing has to wait for a stream that has ended.
  claim if other_stream == end_of_time and time <= Int.max_value() { result }

  time + i128(@time) < other_stream
}

// Whether a position is within the distance limit of an event. It has no branch, so that it can run
// in vector lanes.
internal inline fn Limits.is_near(self, event: Event, x: i32, y: i32) -> Bool {
  claim result
    == ((x - event.x) * (x - event.x) + (y - event.y) * (y - event.y) <= @distance * @distance)

  across = squared_gap(x, event.x)
  along = squared_gap(y, event.y)
  limit = u64(@distance) * u64(@distance)

  // The sum of the two might not fit in 64 bits. If the difference wraps, the first test is false.
  (across <= limit) & (along <= limit -% across)
}

// It stops at the largest u64, which is beyond any limit.
internal inline fn squared_distance(event: Event, x: i32, y: i32) -> u64 {
  claim result
    == min((x - event.x) * (x - event.x) + (y - event.y) * (y - event.y), u64.max_value())

  squared_gap(x, event.x).saturating_add(squared_gap(y, event.y))
}

inline fn squared_gap(a: i32, b: i32) -> u64 {
  claim result == (a - b) * (a - b)

  gap = u64(u32.wrap(max(a, b) -% min(a, b)))
  gap * gap
}
