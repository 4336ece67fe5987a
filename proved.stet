// The package's main rule, for a chain of any length whose stations run in any order.
//
// The feeder and each worker keep a record for proofs of all that they've heard and said. Their
// types' claims tie those records to their real state, so this covers any point in any run.

import ./batches { TouchBatch, is_stream }
import ./feeder as feeding { Feeder, sends_true_frontiers }
import ./pairs { in_order, is_pair }
import ./rules { Event, Limits, end_of_time }
import ./traffic {
  begins, is_line, line_of, sample_batches, touch_batches, touches_in, touches_reached,
}
import ./worker { Worker }

// What the threads have to provide, which is only tested. Each station has heard the start of what
// its neighbors have said to it, so a message may be late, but isn't lost, repeated or overtaken.
pub spec fn is_wired(feeder: Feeder, workers: [Worker], reported: [TouchBatch]) -> Bool {
  last = workers.last() else return false
  (every k, each in workers {
    each.position == k + 1
      and each.workers == workers.size
      and each.limits == feeder.limits
      and each.recording == feeder.recording
      and line_of(each.heard)
        .is_prefix_of(line_of(if k == 0 { feeder.said } else { workers[k - 1].said }))
      and sample_batches(each.heard).is_prefix_of(
        sample_batches(if k + 1 == workers.size { feeder.said } else { workers[k + 1].said })
      )
  }) and reported.is_prefix_of(touch_batches(line_of(last.said)))
}

// `touches` and `samples` are the whole streams, of which the feeder may have had only the start.
// For `join`, `Feeder.add_part` claims that of the two lists. For `fold`, it's true of all that a
// sound feeder has been given, and of whatever may follow that. `reported` is what has reached the
// reporter.
pub proof fn reports_each_pair_once(
  feeder: Feeder,
  workers: [Worker],
  reported: [TouchBatch],
  touches: [Event],
  samples: [Event],
) {
  require feeder.has_begun(touches, samples), is_wired(feeder, workers, reported)

  spec so_far = reported.flat_map(batch => batch.touches)

  // The touches come in the order they were given, and none is skipped or repeated.
  claim so_far.is_prefix_of(touches)

  // By the batch that ends the join, all of them have come.
  claim if reported.last()?.until == end_of_time { so_far == touches }

  // Each has every sample that's within both limits, once and in order, and no other.
  claim every batch in reported { batch.has_met(samples, feeder.limits) }

  // The last worker has heard good samples and good touches, so what it says is final.
  last = workers[workers.size - 1]
  line = line_of(last.said)
  heard = sample_batches(last.heard)
  touches_flow(feeder, workers, reported, touches, workers.size - 1)
  worker.passes_touches(last, touches)
  traffic.reporter_begins(line, heard, reported, touches, feeder.limits)

  traffic.stays_final(line, heard, feeder.all_batches(), feeder.limits, feeder.recording)
  traffic.has_its_batches(line)
  prove every batch in reported { batch.has_met(samples, feeder.limits) } by {
    traffic.stays_met(batch, feeder.all_samples(), samples, feeder.samples_given, feeder.limits)
  }
}

// What `has_met` means for a caller, in other words than the rule's.
pub proof fn loses_and_repeats_nothing(
  batch: TouchBatch,
  index: Int,
  samples: [Event],
  sample: Event,
  limits: Limits,
) {
  require batch.has_met(samples, limits), 0 <= index < batch.touches.size

  claim batch.found(index).count_of(sample)
    == if is_pair(batch.touches[index], sample, limits) { samples.count_of(sample) } else { 0 }
  claim if in_order(samples) { in_order(batch.found(index)) }

  pairs.keeps_order(batch.touches[index], samples, sample, limits)
}

// Going left from the feeder, each worker hears samples whose frontiers are true.
proof fn samples_flow(feeder: Feeder, workers: [Worker], reported: [TouchBatch], k: Int) {
  require feeder.is_sound(), is_wired(feeder, workers, reported), 0 <= k < workers.size
  decreases workers.size - k
  claim is_stream(sample_batches(workers[k].heard), feeder.recording)

  heard = sample_batches(workers[k].heard)
  if k + 1 < workers.size {
    samples_flow(feeder, workers, reported, k + 1)

    // The right neighbor has sent some of what it heard, in the same order.
    worker.passes_samples(workers[k + 1])
    traffic.samples_begin(sample_batches(workers[k + 1].said), heard, feeder.recording)
  }
}

// Going right from the feeder, each worker hears touches that keep the handshake's rule.
proof fn touches_flow(
  feeder: Feeder,
  workers: [Worker],
  reported: [TouchBatch],
  touches: [Event],
  k: Int,
) {
  require feeder.is_sound(), begins(touches, feeder.all_touches(), feeder.touches_given)
  require is_wired(feeder, workers, reported), 0 <= k < workers.size

  spec heard = line_of(workers[k].heard)

  decreases k

  claim is_line(heard, sample_batches(workers[k].said), feeder.limits)
  claim begins(touches, touches_in(heard), touches_reached(heard))

  sent = sample_batches(workers[k].said)
  if k == 0 {
    sends_true_frontiers(feeder, touches)
    traffic.shares_start(line_of(feeder.said), [], heard, sent, feeder.limits)
    traffic.touches_begin(line_of(feeder.said), [], heard, touches, feeder.limits)
  } else {
    left = workers[k - 1]
    touches_flow(feeder, workers, reported, touches, k - 1)
    samples_flow(feeder, workers, reported, k - 1)
    worker.passes_touches(left, touches)
    traffic.shares_start(line_of(left.said), sample_batches(left.heard), heard, sent, feeder.limits)
  }
}
