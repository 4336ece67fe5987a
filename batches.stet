// The batches that travel along the chain.

import ./findings { Findings }
import ./rules { Event, Frontier, Limits }
import ./search

// A touch, and the samples that are within both limits of it, in the order they were given.
pub data Pairing { touch: Event, samples: List<Event> = [] }

// Touches in time order, which collect each worker's findings as they travel. `until` is their
// stream's frontier behind them, so a batch with no touches still brings news.
pub type TouchBatch {
  pub readonly touches: List<Event>,
  pub readonly until: Frontier,
  findings: List<Findings> = [],
}

pub fn TouchBatch.new(take touches: List<Event>, until: Frontier) -> TouchBatch {
  TouchBatch { touches, until }
}

// Samples in time order, which are `start..end` of a chunk that other batches share. `until` is
// their stream's frontier behind them.
pub type SampleBatch {
  chunk: Frozen<List<Event>>,
  start: Size,
  end: Size,
  pub readonly until: Frontier,
}

// Cuts samples into batches without copying them. There's at least one batch, to carry `until`.
pub fn cut_samples(
  take samples: List<Event>,
  until: Frontier,
  max_size: Size,
) -> List<SampleBatch> {
  require max_size > 0

  chunk = Frozen.of(samples)
  List.filled_by(max(1, chunk.size.ceil_div(max_size)), index => {
    start = index * max_size
    end = min(start + max_size, chunk.size)
    SampleBatch { chunk, start, end, until: chunk.get(end)?.time else until }
  })
}

// Finds the samples that are within both limits of each touch. The samples have to be in time
// order, and later than any that this batch has been compared with.
pub fn TouchBatch.compare(edit self, samples: Deque<SampleBatch>, limits: Limits) {
  if @touches.is_empty() { return }

  var stretches = List<[Event]>()
  for batch in samples { stretches.push(batch.chunk[batch.start..batch.end]) }

  found = search.find_pairs(@touches, stretches, limits)
  if not found.is_empty() { @findings.push(found) }
}

// Calls `visit` with each touch's pairing, in order. A touch met older samples further left, so the
// findings are already in time order.
pub fn TouchBatch.each_pairing<E>(self, visit: fn(Pairing) fails E) fails E {
  var pairing = Pairing { touch: @touches.first() else return }
  for index, touch in @touches {
    pairing.touch = touch
    findings.update(edit pairing.samples, @findings, index)
    visit(pairing)
  }
}
