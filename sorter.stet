// Puts late samples back in time order, so that the chain never has to know of them.

import tasks
import ./mail { fail_if_canceled }
import ./pieces { Piece }
import ./rules { Allowance, Event }

// A sample, and its place in the stream as it was given.
data Held { sample: Event, place: Int }

// It has no branch, since a heap's comparisons are hard to predict.
inline fn is_before(a: Held, b: Held) -> Bool {
  (a.sample.time < b.sample.time) | ((a.sample.time == b.sample.time) & (a.place < b.place))
}

// A long allowance can make a whole match due at once, which takes seconds.
const samples_per_yield = 65_536

// Holds each sample until no earlier one can come.
pub type Sorter { allowance: Allowance, held: Heap<Held> = Heap(), count: Int = 0 }

pub fn Sorter.new(allowance: Allowance) -> Sorter { Sorter { allowance } }

// Swaps a checked piece's samples for all those that its frontier has reached, in time order.
pub inline fn Sorter.sort(edit self, take checked: Piece) -> Piece fails tasks.CancelReason {
  var piece = checked
  if @allowance > 0 {
    piece.samples = @exchange(piece.samples, piece.samples_until)
  }

  piece
}

fn Sorter.exchange(edit self, samples: [Event], until: i128) -> List<Event>
    fails tasks.CancelReason {
  var due = List<Event>()
  due.reserve(samples.size)
  for sample in samples {
    @hold(sample)

    // This keeps the heap small, however large the piece is.
    @release(i128(sample.time) - @allowance, edit due)
  }

  @release(until, edit due)
  due
}

inline fn Sorter.hold(edit self, sample: Event) {
  @held.push(Held { sample, place: @count }, is_before)
  @count += 1
}

// A sample that's right at the frontier can go, since any that ties with it belongs after it.
inline fn Sorter.release(edit self, until: i128, edit due: List<Event>) fails tasks.CancelReason {
  while @held.peek() is some(first) and first.sample.time <= until {
    due.push(first.sample)
    @held.pop(is_before)
    if due.size % samples_per_yield == 0 { fail_if_canceled() }
  }
}
