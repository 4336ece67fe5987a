part of worker

// If the samples that it has heard are in order, with true frontiers, so are those that it has
// sent.
pub proof fn passes_samples(worker: Worker) {
  require is_stream(sample_batches(worker.heard), worker.recording)
  claim is_stream(sample_batches(worker.said), worker.recording)
}

// If its left neighbor has kept the handshake's rule too, so has it.
pub proof fn passes_touches(worker: Worker, touches: [Event]) {
  spec heard = line_of(worker.heard)
  spec said = line_of(worker.said)
  spec samples = sample_batches(worker.heard)

  require is_stream(samples, worker.recording)
  require is_line(heard, sample_batches(worker.said), worker.limits)
  require begins(touches, touches_in(heard), touches_reached(heard))

  claim is_line(said, samples, worker.limits)
  claim begins(touches, touches_in(said), touches_reached(said))
  claim if worker.position == worker.workers { is_final(said, samples, worker.limits) }

  traffic.shares_start(
    heard,
    sample_batches(worker.said),
    worker.handled,
    worker.released,
    worker.limits,
  )
  traffic.shares_start(said, worker.accepted, said, samples, worker.limits)
  traffic.touches_begin(heard, sample_batches(worker.said), worker.handled, touches, worker.limits)
  traffic.stays_final(said, worker.accepted, samples, worker.limits, worker.recording)
}
