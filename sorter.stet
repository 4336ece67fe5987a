// Puts late samples back in time order, so that the chain never has to know of them.

part proofs/sorter

import tasks
import ./cancels { fail_if_canceled, samples_per_yield }
import ./chunks { CheckedChunk }
import ./pairs { in_order, is_between, is_nearly_between }
import ./pieces { Piece }
import ./rules { Allowance, Event, Frontier, end_of_time }

// A sample, and its place in the stream as it was given.
data Held { sample: Event, place: Int }

spec fn samples_of(all: [Held]) -> [Event] { all.map(held => held.sample) }

// Samples go by their times, and those with equal times stay as they were given.
spec fn may_precede(a: Held, b: Held) -> Bool {
  a.sample.time < b.sample.time or a.sample.time == b.sample.time and a.place <= b.place
}

spec fn in_turn(all: [Held]) -> Bool {
  every j in 0..all.size {
    every i in 0..j { may_precede(all[i], all[j]) }
  }
}

// It has no branch, since a heap's comparisons are hard to predict.
inline fn is_before(a: Held, b: Held) -> Bool {
  (a.sample.time < b.sample.time) | ((a.sample.time == b.sample.time) & (a.place < b.place))
}

// Holds each sample until no earlier one can come.
pub type Sorter {
  allowance: Allowance,
  held: Heap<Held> = Heap(),
  count: Int = 0,

  // All the samples that have gone into the heap, and that have come out.
  given: ProofOnly<List<Held>> = proof_only([]),
  sent: ProofOnly<List<Held>> = proof_only([]),
}
  claim @count == @given.size and every place, each in @given { each.place == place }
  claim is_heap(@held.items(), is_before)

  // No sample is lost, repeated or made up.
  claim is_permutation(@sent + @held.items(), @given)

// Whether it has sent nothing out of turn, and nothing after `until`.
spec fn Sorter.is_sound(self, until: Int) -> Bool {
  opaque

  in_turn(@sent) and every early in @sent {
    early.sample.time <= until and every late in @held.items() { may_precede(early, late) }
  }
}

// Whether it has also sent everything up to `until`.
spec fn Sorter.has_reached(self, until: Int) -> Bool {
  @is_sound(until) and every each in @held.items() { each.sample.time > until }
}

// Whether nothing that it holds or has just let go is before `since`.
spec fn Sorter.is_from(self, since: Int, due: [Event]) -> Bool {
  opaque

  (every each in @held.items() { each.sample.time >= since })
    and every sample in due { sample.time >= since }
}

spec fn Sorter.can_take(self, since: Int, samples: [Event], until: Int) -> Bool {
  @has_reached(since) and is_nearly_between(since, samples, until, @allowance)
}

// By the chunk that ends the streams, every sample has been sent once and in turn.
pub proof fn sends_every_sample(sorter: Sorter) {
  require sorter.has_reached(end_of_time)
  claim is_permutation(sorter.sent, sorter.given) and in_turn(sorter.sent)
}

pub fn Sorter.new(allowance: Allowance) -> Sorter {
  claim result.allowance == allowance and result.given.is_empty()
  claim result.has_reached(rules.start_of_time)

  Sorter { allowance }
}

// Swaps a checked chunk's samples for all those that its frontier has reached, in time order.
pub inline fn Sorter.sort(edit self, take checked: CheckedChunk) -> Piece fails tasks.CancelReason {
  claim if succeeds { result == (old checked).piece_with(result.samples) }
  claim if @allowance == 0 { succeeds and result.samples == old checked.samples }
  claim if succeeds and @allowance > 0 {
    samples_of(@given) == samples_of(old @given) + old checked.samples
      and samples_of(@sent) == samples_of(old @sent) + result.samples
  }

  // What the checker has accepted becomes what the feeder needs.
  claim every touches: Frontier, samples: Frontier {
    if succeeds
        and @allowance > 0
        and (old self).has_reached(samples)
        and (old checked).nearly_follows(touches, samples, @allowance) {
      result.follows(touches, samples) and @has_reached(result.samples_until)
    }
  }

  CheckedChunk { touches, samples, touches_until, samples_until } = take checked
  sorted = if @allowance > 0 { @exchange(samples, samples_until) } else { take samples }
  Piece { touches, samples: sorted, touches_until, samples_until }
}

fn Sorter.exchange(edit self, samples: [Event], until: Frontier) -> List<Event>
    fails tasks.CancelReason {
  claim if succeeds {
    samples_of(@given) == samples_of(old @given) + samples
      and samples_of(@sent) == samples_of(old @sent) + result
  }

  claim every since: Frontier {
    if succeeds and (old self).can_take(since, samples, until) {
      is_between(since, result, until) and @has_reached(until)
    }
  }

  var due = List<Event>()
  due.reserve(samples.size)
  for index, sample in samples {
    invariant samples_of(@given) == samples_of(old @given) + samples[..index]
    invariant samples_of(@sent) == samples_of(old @sent) + due
    invariant every since: Frontier {
      if (old self).can_take(since, samples, until) {
        @is_sound(earliest_of(samples[index..], until)) and @is_from(since, due)
      }
    }

    @hold(sample)

    // This keeps the heap small, however large the chunk is.
    @release(i128(sample.time) - @allowance, edit due)
    if @count % samples_per_yield == 0 { fail_if_canceled() }
  }

  prove earliest_of(samples[samples.size..], until) == until
  @release(until, edit due)
  proof ends_in_order(self, samples_of(old @sent), due, until)
  due
}

inline fn Sorter.hold(edit self, sample: Event) {
  claim samples_of(@given) == samples_of(old @given) + [sample]
  claim every time: Frontier {
    if (old self).is_sound(time) and time <= sample.time { @is_sound(time) }
  }

  claim every time: Frontier, due: List<Event> {
    if (old self).is_from(time, due) and time <= sample.time { @is_from(time, due) }
  }

  next = Held { sample, place: @count }
  @held.push(next, is_before)
  @given = proof_only(@given + [next])
  @count += 1
}

// Whether it has only moved samples from its heap to the end of `due`, each in its turn.
spec fn Sorter.has_released(
  self,
  due: [Event],
  before: Sorter,
  was_due: [Event],
  until: Int,
) -> Bool {
  was_due.is_prefix_of(due)
    and samples_of(@sent) == samples_of(before.sent) + due[was_due.size..]
    and (every time: Frontier {
      if before.is_sound(time) and time >= until { @is_sound(time) }
    })
    and every time: Frontier {
      if before.is_from(time, was_due) { @is_from(time, due) }
    }
}

// A sample that's right at the frontier can go, since any that ties with it belongs after it.
inline fn Sorter.release(edit self, until: i128, edit due: List<Event>) fails tasks.CancelReason {
  claim @has_released(due, old self, old due, until)
  claim if succeeds {
    every each in @held.items() { each.sample.time > until }
  }

  while @held.peek() is some(first) and first.sample.time <= until {
    invariant is_heap(@held.items(), is_before) and is_permutation(@sent + @held.items(), @given)
    invariant @has_released(due, old self, old due, until)

    due.push(first.sample)
    @sent = proof_only(@sent + [first])
    @held.pop(is_before)
    if due.size % samples_per_yield == 0 { fail_if_canceled() }
  }
}
