// Plays a recording that has late samples as a feed that has none.
//
// A feed's sorter has to hold every sample for as long as the latest could be late. But a recording
// is all there, so each chunk can fetch the samples of the next span of time from wherever they
// are. A stray, which is a sample that's far from its place in time order, then only costs another
// look at its own section.

import random
import ./chunks { Chunk }
import ./pairs { in_order }
import ./rules { Event, Frontier, start_of_time }

// The number of neighboring samples that are read or passed over together.
const section_size = 256

// Each span looks at every section's time, so a long recording gets longer spans and not more.
const shortest_span = 4096
const most_spans = 1024

const probes_per_span = 16

pub type Replay {
  ends: Deque<Int>,  // The last time of each span that's to come, but for the final one.
  earliest: List<Int>,  // No section has a sample that's still to come before its time here.
  played_until: Frontier = start_of_time,  // Just the samples before this have been played.
  touches_played: Size = 0,
}

spec fn Replay.is_of(self, samples: [Event]) -> Bool {
  @earliest.size == samples.size.ceil_div(section_size) and every k, sample in samples {
    sample.time < @played_until or sample.time >= @earliest[k / section_size]
  }
}

spec fn during(samples: [Event], since: Int, until: Int) -> [Event] {
  samples.filter(sample => since <= sample.time < until)
}

pub fn Replay.new(samples: [Event], span_size: Size = shortest_span) -> Replay {
  require span_size > 0
  claim result.is_of(samples) and result.played_until == start_of_time

  Replay {
    ends: Deque.of(span_ends(samples, min(samples.size / span_size, most_spans))),
    earliest: List.filled(samples.size.ceil_div(section_size), Int.min_value()),
  }
}

// Returns times that share the samples out about evenly. They only affect speed and memory. The
// probes are at random places, so that no pattern in the recording can mislead them.
fn span_ends(samples: [Event], spans: Size) -> List<Int> {
  var rng = random.new(0), ends = List<Int>()
  probes = List.filled_by(spans * probes_per_span, _ => samples[rng.below(samples.size)].time)
  for times in probes.sorted().chunks(probes_per_span) {
    ends.push(times[0].saturating_sub(1))

    // A time that many samples share gets a span to itself, which then needs no sorting.
    if times.last() == times[0] { ends.push(times[0]) }
  }

  ends.sort()
  ends.dedup()
  ends
}

// Returns the events of the next span of time. The touches have to be in order.
pub fn Replay.next_chunk(edit self, touches: [Event], samples: [Event]) -> Chunk? {
  // The spans meet end to end, and go on until every time has been played.
  claim @played_until >= old @played_until
    and (result is none) == (old @played_until > Int.max_value())
  claim if (old self).is_of(samples) { @is_of(samples) }

  // Each has all of its samples once, in time order, with ties as they were given.
  claim if (old self).is_of(samples) and result is some(chunk) {
    in_order(chunk.samples)
      and keeps_ties(
        chunk.samples,
        during(samples, old @played_until, @played_until),
        (a, b) => a.time < b.time,
      )
  }

  if @played_until > Int.max_value() { return none }

  last = @ends.pop_front() else Int.max_value()
  var chunk = Chunk { samples: @fetch(samples, last) }
  chunk.samples.sort_by_int(sample => sample.time)

  touches_left = touches[@touches_played..]
  count = touches_left.partition_point(touch => touch.time <= last)
  @touches_played += count
  chunk.touches = touches_left[..count]
  chunk.no_touch_before = touches_left.get(count)?.time else Int.max_value()
  chunk
}

// Returns the samples that are still to come and no later than `last`, as they were given.
fn Replay.fetch(edit self, samples: [Event], last: Int) -> List<Event> {
  require @played_until <= Int.max_value()
  claim @played_until == max(old @played_until, last + 1)
  claim if (old self).is_of(samples) {
    @is_of(samples) and result == during(samples, old @played_until, last + 1)
  }

  first = Int(@played_until)
  var found = List<Event>()
  for number in 0..@earliest.size {
    spec done = min(number * section_size, samples.size)

    invariant if (old self).is_of(samples) {
      found == during(samples[..done], first, last + 1) and every k in 0..done {
        samples[k].time <= last
          or samples[k].time < first
          or samples[k].time >= @earliest[k / section_size]
      }
    }

    start = number * section_size
    if @earliest[number] <= last {
      section = samples[start..min(start + section_size, samples.size)]
      @earliest[number] = fetch_from(section, first, last, edit found)
    }
  }

  @played_until = max(@played_until, i128(last) + 1)
  found
}

// Appends a section's samples from `first` to `last`, and returns the earliest time of those after.
inline fn fetch_from(section: [Event], first: Int, last: Int, edit found: List<Event>) -> Int {
  claim found == old found + during(section, first, last + 1)
  claim every sample in section { sample.time <= last or sample.time >= result }

  var earliest = Int.max_value()
  for sample in section {
    if sample.time > last {
      earliest = min(earliest, sample.time)
    } else if sample.time >= first {
      found.push(sample)
    }
  }

  earliest
}
