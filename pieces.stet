// What a live feed's source passes to the feeder, once its chunks have been checked and sorted.

import ./cache { events_per_line }
import ./pairs { is_between }
import ./rules { Event, Frontier, end_of_time }

// The next events of both streams, in time order, and each stream's frontier behind them.
pub data Piece {
  touches: List<Event> = [],
  samples: List<Event> = [],
  touches_until: Frontier,
  samples_until: Frontier,
}

// Whether a piece keeps the promises of the frontiers in front of it, and its own are no earlier.
pub spec fn Piece.follows(self, touches_since: Frontier, samples_since: Frontier) -> Bool {
  is_between(touches_since, @touches, @touches_until)
    and is_between(samples_since, @samples, @samples_until)
}

// Returns the piece that ends both streams.
pub fn last_piece() -> Piece {
  claim every touches: Frontier, samples: Frontier { result.follows(touches, samples) }

  Piece { touches_until: end_of_time, samples_until: end_of_time }
}

// A piece with fewer events than this is copied onto the one before it, up to `gathered_size`.
const small_size = 512
const gathered_size = 4096

// Gathering asks for memory this many samples past the end, which is a frame or two ahead.
const prefetch_lead = 32

pub inline fn Piece.is_small(self) -> Bool { @touches.size + @samples.size < small_size }

pub inline fn Piece.can_gather(self, next: Piece) -> Bool {
  next.is_small() and @samples.size + next.samples.size <= gathered_size
}

pub inline fn Piece.gather(edit self, next: Piece) {
  claim @touches == old @touches + next.touches and @samples == old @samples + next.samples
  claim every touches: Frontier, samples: Frontier {
    if (old self).follows(touches, samples)
        and next.follows(old @touches_until, old @samples_until) {
      @follows(touches, samples)
    }
  }

  claim @touches_until == next.touches_until and @samples_until == next.samples_until

  for touch in next.touches { @touches.push(touch) }
  @samples.extend(next.samples)
  (@touches_until, @samples_until) = (next.touches_until, next.samples_until)

  // A worker's core last had this memory, and an unlock waits until every write to it is done.
  for ahead in 0..next.samples.size by events_per_line {
    @samples.prefetch(@samples.size + prefetch_lead + ahead)
  }
}

// Returns a small piece with all the memory that it could need to gather others.
pub fn Piece.with_room_to_gather(take self) -> Piece {
  var piece = self
  piece.samples.reserve_exact(gathered_size - piece.samples.size)
  piece
}
