// Says which events make a pair, and when an event can't be in any more of them.

must only panic explicitly

// A ball touch, or a sample of a player's position. The units are the caller's, and the join only
// passes `id` through.
pub data Event { time: Int, id: Int, x: i32, y: i32 }

// How far apart a touch and a sample may be and still make a pair. Both limits are inclusive.
pub data Limits { time: Int where it >= 0, distance: u32 }

// A promise about a stream: every event that's still to come has this time or a later one. It's
// wider than an Int, so that a limit can be added to any time.
pub type Frontier = i128 where start_of_time <= it <= end_of_time

// The frontier of a stream that has promised nothing.
pub const start_of_time: i128 = -(1 << 63)

// The frontier of a stream that has ended. It's out of reach of any event, under any limit.
pub const end_of_time: i128 = 1 << 64

// Whether an event at `time` is too old to match whatever the other stream still has to bring.
internal fn Limits.is_expired(self, time: Frontier, other_stream: Frontier) -> Bool {
  claim result == (other_stream - time > @time)

  // Neither that event nor an older one could have been in another pair.
  claim every held: Int, arrival: Int {
    if result and held <= time and arrival >= other_stream { arrival - held > @time }
  }

  // Nothing has to wait for a stream that has ended.
  claim if other_stream == end_of_time and time <= Int.max_value() { result }

  time + i128(@time) < other_stream
}

// Whether two events are within the distance limit of each other.
internal inline fn Limits.is_near(self, a: Event, b: Event) -> Bool {
  claim result == ((a.x - b.x) * (a.x - b.x) + (a.y - b.y) * (a.y - b.y) <= @distance * @distance)

  dx = gap(a.x, b.x)
  dy = gap(a.y, b.y)
  limit = u64(@distance) * u64(@distance)

  // The sum of the two squares might not fit in 64 bits.
  dx * dx <= limit and dy * dy <= limit - dx * dx
}

inline fn gap(a: i32, b: i32) -> u64 { u64((Int(a) - Int(b)).abs()) }
