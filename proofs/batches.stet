part of batches

pub proof fn is_in_order(batches: [SampleBatch], recording: [Event]) {
  decreases batches.size
  claim if is_stream(batches, recording) { in_order(samples_in(batches)) }
  claim if is_stream(batches, recording) and batches.last() is some(last) {
    every sample in samples_in(batches) { sample.time <= last.until }
  }

  if batches.last() is some(last) {
    earlier = batches[..batches.size - 1]
    is_in_order(earlier, recording)
  }
}

spec fn end_to_end(first: [List<Event>], second: [List<Event>]) -> [List<Event>] {
  range_list(0, min(first.size, second.size)).map(index => first[index] + second[index])
}

proof fn sum_up_more(
  before: [Nearby],
  after: [Nearby],
  touches: [Event],
  earlier: [List<Event>],
  more: [List<Event>],
) {
  spec is_sound = sum_up(before, touches, earlier)
    and after.size == before.size
    and more.size == before.size
    and every index in 0..after.size { after[index].has_added(before[index], more[index]) }

  claim if is_sound { sum_up(after, touches, end_to_end(earlier, more)) }

  if not is_sound { return }
  prove every index in 0..after.size { after[index].sums_up(earlier[index] + more[index]) } by {
    keeps_summing_up(before[index], after[index], earlier[index], more[index])
  }
}
