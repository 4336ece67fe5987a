part of batches

pub proof fn is_in_order(batches: [SampleBatch], recording: [Event]) {
  decreases batches.size
  claim if is_stream(batches, recording) { in_order(samples_in(batches)) }
  claim if is_stream(batches, recording) and batches.last() is some(last) {
    every sample in samples_in(batches) { sample.time <= last.until }
  }

  if batches.last() is some(last) {
    earlier = batches[..batches.size - 1]
    is_in_order(earlier, recording)
  }
}
