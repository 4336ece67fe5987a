// Boils a touch's pairs down to one entry for each player.

import ./rules { Event }

// What one player's pairs with a touch amount to. His id is `closest.id`.
pub data Entry {
  // Of equally close samples, it's the one nearest in time, and of those, the one given first.
  closest: Event,
  squared_distance: u64,
  first_time: Int,
  last_time: Int,
  count: Int,
}

// Returns the entry for one sample, which has to be paired with the touch.
internal inline fn Entry.of(touch: Event, sample: Event) -> Entry {
  Entry {
    closest: sample,
    squared_distance: rules.squared_distance(touch, sample.x, sample.y),
    first_time: sample.time,
    last_time: sample.time,
    count: 1,
  }
}

// Takes in an entry for the same player's later samples.
inline fn Entry.extend(edit self, later: Entry, touch: Event) {
  if later.is_closer(self, touch) {
    (@closest, @squared_distance) = (later.closest, later.squared_distance)
  }

  @last_time = later.last_time
  @count += later.count
}

inline fn Entry.is_closer(self, other: Entry, touch: Event) -> Bool {
  if @squared_distance != other.squared_distance {
    return @squared_distance < other.squared_distance
  }

  time_between(touch, @closest) < time_between(touch, other.closest)
}

pub inline fn time_between(a: Event, b: Event) -> i128 {
  i128(max(a.time, b.time)) - min(a.time, b.time)
}

// The players who have been found near a touch so far, by id.
pub type Nearby { pub readonly touch: Event, pub readonly entries: Map<Int, Entry> = Map() }

pub fn Nearby.new(touch: Event) -> Nearby { Nearby { touch } }

// Adds an entry for samples that were given after any others of his that have been added.
pub fn Nearby.add(edit self, entry: Entry) {
  if edit @entries.get(entry.closest.id) is some(earlier) {
    earlier.extend(entry, @touch)
  } else {
    @entries[entry.closest.id] = entry
  }
}

// Adds samples that are paired with the touch, in the order they were given.
pub fn Nearby.add_pairs(edit self, samples: [Event]) {
  for sample in samples { @add(Entry.of(@touch, sample)) }
}
