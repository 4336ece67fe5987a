// Short ways for the tests to write events.

import ./rules { Event }

pub fn event(time: Int, id: Int, x: i32, y: i32) -> Event { Event { time, id, x, y } }

// Returns an event whose id doesn't matter.
pub fn at(time: Int, x: i32 = 0, y: i32 = 0) -> Event { Event { time, id: 0, x, y } }

pub fn at_times(times: [Int]) -> List<Event> { times.map(time => at(time)) }
