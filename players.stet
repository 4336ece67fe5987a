// Boils a touch's pairs down to one entry for each player.

import ./rules { Event }
import ./summaries { Summary, delay, merged, square, summary_for }

// What one player's pairs with a touch amount to. His id is `closest.id`.
pub data Entry {
  // Of equally close samples, it's the one nearest in time, then the earlier, and then the one
  // given first.
  closest: Event,
  squared_distance: u64,
  first_time: Int,
  last_time: Int,
  count: Int,
}

internal spec fn Entry.as_summary(self) -> Summary {
  Summary {
    closest: @closest,
    squared_distance: @squared_distance,
    first_time: @first_time,
    last_time: @last_time,
    count: @count,
  }
}

// Returns the entry for one sample, which has to be paired with the touch.
internal inline fn Entry.of(touch: Event, sample: Event) -> Entry {
  claim result.closest == sample and result.count == 1
  claim result.first_time == sample.time and result.last_time == sample.time
  claim result.squared_distance == min(square(touch, sample), u64.max_value())

  Entry {
    closest: sample,
    squared_distance: rules.squared_distance(touch, sample.x, sample.y),
    first_time: sample.time,
    last_time: sample.time,
    count: 1,
  }
}

// Takes in an entry for the same player's later samples.
inline fn Entry.extend(edit self, later: Entry, touch: Event) {
  claim @as_summary() == merged(touch, (old self).as_summary(), later.as_summary())

  if later.is_closer(self, touch) {
    (@closest, @squared_distance) = (later.closest, later.squared_distance)
  }

  @last_time = later.last_time
  @count += later.count
}

inline fn Entry.is_closer(self, other: Entry, touch: Event) -> Bool {
  if @squared_distance != other.squared_distance {
    return @squared_distance < other.squared_distance
  }

  time_between(touch, @closest) < time_between(touch, other.closest)
}

pub inline fn time_between(a: Event, b: Event) -> i128 {
  claim result == delay(a, b)

  i128(max(a.time, b.time)) - min(a.time, b.time)
}

// The players who have been found near a touch so far, by id.
pub type Nearby { pub readonly touch: Event, pub readonly entries: Map<Int, Entry> = Map() }
  claim every id, entry in @entries { entry.closest.id == id }

pub spec fn Nearby.summary(self, id: Int) -> Summary? {
  entry = try @entries.get(id)
  entry.as_summary()
}

// Whether it has an entry for just the players in some pairs, and each says what his pairs do.
pub spec fn Nearby.sums_up(self, samples: [Event]) -> Bool {
  opaque

  every id: Int { @summary(id) == summary_for(id, @touch, samples) }
}

// Whether it has taken in some pairs since `before`, and nothing else.
pub spec fn Nearby.has_added(self, before: Nearby, samples: [Event]) -> Bool {
  opaque

  claim if result { @touch == before.touch }

  @touch == before.touch and every id: Int {
    @summary(id) == merged(@touch, before.summary(id), summary_for(id, @touch, samples))
  }
}

// The same, for one player's entry.
pub spec fn Nearby.has_added_one(self, before: Nearby, id: Int, added: Summary?) -> Bool {
  @touch == before.touch
    and @summary(id) == merged(@touch, before.summary(id), added)
    and every other: Int { other == id or @summary(other) == before.summary(other) }
}

pub proof fn keeps_summing_up(before: Nearby, after: Nearby, earlier: [Event], later: [Event]) {
  claim if before.sums_up(earlier) and after.has_added(before, later) {
    after.sums_up(earlier + later)
  }

  prove every id: Int {
    summary_for(id, after.touch, earlier + later) == merged(
      after.touch,
      summary_for(id, after.touch, earlier),
      summary_for(id, after.touch, later),
    )
  } by {
    summaries.merges(after.touch, earlier, later, id)
  }
}

proof fn adds_a_pair(
  start: Nearby,
  before: Nearby,
  after: Nearby,
  earlier: [Event],
  sample: Event,
) {
  require before.has_added(start, earlier)
  require after.has_added_one(before, sample.id, summaries.summary_of(start.touch, [sample]))
  claim after.has_added(start, earlier + [sample])

  touch = start.touch
  prove every id: Int {
    after.summary(id)
      == merged(touch, start.summary(id), summary_for(id, touch, earlier + [sample]))
  } by {
    summaries.merges(touch, earlier, [sample], id)
  }
}

pub fn Nearby.new(touch: Event) -> Nearby {
  claim result.touch == touch and result.sums_up([])

  Nearby { touch }
}

// Adds an entry for samples that were given after any others of his that have been added.
pub fn Nearby.add(edit self, entry: Entry) {
  claim @has_added_one(old self, entry.closest.id, entry.as_summary())

  if edit @entries.get(entry.closest.id) is some(earlier) {
    earlier.extend(entry, @touch)
  } else {
    @entries[entry.closest.id] = entry
  }
}

// Adds samples that are paired with the touch, in the order they were given.
pub fn Nearby.add_pairs(edit self, samples: [Event]) {
  spec is_sound = every sample in samples { square(old @touch, sample) <= u64.max_value() }

  claim if is_sound { @has_added(old self, samples) }

  for index, sample in samples {
    spec before = self
    @add(Entry.of(@touch, sample))
    proof if is_sound {
      adds_a_pair(old self, before, self, samples[..index], sample)
    }
  }
}
