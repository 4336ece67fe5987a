// Has several threads check and sketch the parts of a recording, and gives them to the feeder in
// order. Reading the samples from memory is most of a `join`'s work, and one core can't do it fast.

import tasks
import ./batches { Part }
import ./bells { Bells }
import ./cancels { cancel_reason, fail_if_canceled }
import ./chunks { OutOfOrder }
import ./list_order { first_out_of_order }
import ./pairs { in_order }
import ./rules { Event, Limits }
import ./sketch { Sketch }

// The most samples in a part.
pub const part_size = 32_768

// The feeder is woken for this many parts, or for the last.
const parts_per_wake = 3

// The input threads stop this many parts ahead of the feeder, and leave their cores to the chain.
const most_parts = 12

// There's at least one part, to carry the end of the streams.
fn part_count(samples: Size) -> Size { max(samples.ceil_div(part_size), 1) }

// One core is left for the chain.
pub fn input_thread_count(samples: Size, cores: Size) -> Size {
  min(min(part_count(samples), most_parts), max(cores - 1, 1))
}

// Only the input threads and the feeder take its lock, once or twice for each part.
pub locked port Shelf = Parts { begin, put, take_ready }

pub type Parts {
  count: Size,
  taken: Size = 0,
  begun: Deque<Part?> = Deque(),  // The parts after those, with none for an unfinished one.
  ready: Size = 0,                // How many at the front of `begun` have been sketched.
  is_awaited: Bool = false,
}

pub fn Parts.new(samples: Size) -> Parts { Parts { count: part_count(samples) } }

type Job = sketch_part(Size) | stop

// Returns none if the caller has to wait for room.
fn Parts.begin(edit self) -> Job? {
  number = @taken + @begun.size
  if number == @count { return :stop }
  if @begun.size == most_parts { return none }

  @begun.push_back(none)
  :sketch_part(number)
}

// Returns whether the feeder has to be woken.
fn Parts.put(edit self, number: Size, take part: Part) -> Bool {
  @begun[number - @taken] = part
  while @ready < @begun.size and @begun[@ready] is not none { @ready += 1 }
  @has_plenty() and replace(edit @is_awaited, false)
}

fn Parts.has_plenty(self) -> Bool { @ready >= min(parts_per_wake, @count - @taken) }

fn Parts.take_ready(edit self) -> List<Part>? {
  @is_awaited = not @has_plenty()
  if @is_awaited { return none }

  @taken += @ready
  var parts = List<Part>()
  for _ in 0..replace(edit @ready, 0) {
    some(some(part)) = take @begun.pop_front() else panic("the part is ready")
    parts.push(part)
  }

  parts
}

// Checks and sketches parts until there are none left.
pub fn sketch_parts(bells: Bells, touches: [Event], samples: [Event], limits: Limits)
    fails OutOfOrder | tasks.CancelReason {
  // The parts meet end to end, and each has the sketch of its own samples.
  claim before Shelf.put(number, part) {
    part.start == number * part_size
      and part.end == min(part.start + part_size, samples.size)
      and part.is_of(samples)
  }

  // It's in order as far as the sample that gives it its frontier.
  claim before Shelf.put(_, part) {
    in_order(samples[part.start..min(part.end + 1, samples.size)])
  }

  loop {
    fail_if_canceled()
    :ok(job) = bells.input.wait_for_item(() => Shelf.begin()) else fail cancel_reason()
    :sketch_part(number) = job else return

    start = number * part_size
    end = min(start + part_size, samples.size)

    // The next part's first time is this one's frontier, so it's checked along with this one.
    leads_on = end == samples.size or samples[end - 1].time <= samples[end].time
    sketch = if leads_on { Sketch.of(samples[start..end], limits.distance) } else { none }
    part = Part { start, end, sketch: take sketch else fail first_out_of_order(touches, samples) }
    if Shelf.put(number, part) { bells.feeder.wake_all() }
  }
}

// Returns the next parts, once they've been sketched.
pub fn receive(bells: Bells) -> List<Part> fails tasks.CancelReason {
  :ok(parts) = take bells.feeder.wait_for_item(() => Shelf.take_ready()) else fail cancel_reason()
  bells.input.wake_all()
  parts
}
