// Short ways for the tests to write events and entries.

import ./players { Entry }
import ./rules { Event }

pub fn event(time: Int, id: Int, x: i32, y: i32) -> Event { Event { time, id, x, y } }

// Returns an event whose id doesn't matter.
pub fn at(time: Int, x: i32 = 0, y: i32 = 0) -> Event { Event { time, id: 0, x, y } }

pub fn at_times(times: [Int]) -> List<Event> { times.map(time => at(time)) }

pub fn entry(closest: Event, squared: u64, first_time: Int, last_time: Int, count: Int) -> Entry {
  Entry { closest, squared_distance: squared, first_time, last_time, count }
}
