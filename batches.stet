// The batches that travel along the chain.

import ./findings { Findings }
import ./rules { Event, Frontier, Limits }
import ./search { Stretch }
import ./sketch { Sketch }

// A touch, and the samples that are within both limits of it, in the order they were given.
pub data Pairing { touch: Event, samples: List<Event> = [] }

// Touches in time order, which collect each worker's findings as they travel. `until` is their
// stream's frontier behind them, so a batch with no touches still brings news.
pub type TouchBatch {
  pub readonly touches: List<Event>,
  pub readonly until: Frontier,
  findings: List<Findings> = [],
}

pub fn TouchBatch.new(take touches: List<Event>, until: Frontier) -> TouchBatch {
  TouchBatch { touches, until }
}

// Samples that several batches share. They're either a caller's own list, or a part of the
// recording that `join` was given, which every thread can read where it is.
pub type Block = listed(List<Event>) | sketched(List<Event>, Sketch) | recorded(Part)

const fewest_to_sketch = 512
const passes_worth_a_sketch = 16

// Under a time limit that's far longer than some samples last, many spells will pass over them, and
// that pays for a sketch.
pub fn block_of(take samples: List<Event>, limits: Limits) -> Block {
  if samples.size < fewest_to_sketch { return :listed(samples) }

  span = i128(samples[samples.size - 1].time) - samples[0].time
  if limits.time <= passes_worth_a_sketch * span { return :listed(samples) }

  sketch = Sketch.of(samples, limits.distance) else panic("the samples have been checked")
  :sketched(samples, sketch)
}

// The samples `start..end` of a recording.
pub data Part { start: Size, end: Size, sketch: Sketch }

fn Block.samples(self, recording: [Event]) -> [Event] {
  match self {
    :listed(samples) | :sketched(samples, _) => samples
    :recorded(part) => recording[part.start..part.end]
  }
}

// Samples in time order, which are `start..end` of a block. `until` is their stream's frontier
// behind them.
pub type SampleBatch { block: Frozen<Block>, start: Size, end: Size, pub readonly until: Frontier }

// Cuts samples into batches without copying them. There's at least one batch, to carry `until`.
pub fn cut_samples(
  take whole: Block,
  until: Frontier,
  max_size: Size,
  recording: [Event] = [],
) -> List<SampleBatch> {
  require max_size > 0

  block = Frozen.of(whole)
  samples = block.samples(recording)
  List.filled_by(max(1, samples.size.ceil_div(max_size)), index => {
    start = index * max_size
    end = min(start + max_size, samples.size)
    SampleBatch { block, start, end, until: samples.get(end)?.time else until }
  })
}

// Finds the samples that are within both limits of each touch. The samples have to be in time
// order, and later than any that this batch has been compared with.
pub fn TouchBatch.compare(
  edit self,
  samples: Deque<SampleBatch>,
  limits: Limits,
  recording: [Event] = [],
) {
  if @touches.is_empty() { return }

  var stretches = List<Stretch>()
  for batch in samples {
    events = batch.block.samples(recording)[batch.start..batch.end]
    stretches.push(match batch.block {
      :listed(_) => Stretch { samples: events }
      :sketched(_, sketch) => Stretch { samples: events, sketch, start: batch.start }
      :recorded(part) => Stretch { samples: events, sketch: part.sketch, start: batch.start }
    })
  }

  found = search.find_pairs(@touches, stretches, limits)
  if not found.is_empty() { @findings.push(found) }
}

// Calls `visit` with each touch's pairing, in order. A touch met older samples further left, so the
// findings are already in time order.
pub fn TouchBatch.each_pairing<E>(self, visit: fn(Pairing) fails E) fails E {
  var pairing = Pairing { touch: @touches.first() else return }
  for index, touch in @touches {
    pairing.touch = touch
    findings.update(edit pairing.samples, @findings, index)
    visit(pairing)
  }
}
