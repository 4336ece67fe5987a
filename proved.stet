// The package's main rule, for a chain of any length whose stations run in any order.
//
// The feeder and each worker keep a record for proofs of all that they've heard and said. Their
// types' claims tie those records to their real state, so this covers any point in any run.

import ./batches { TouchBatch, is_stream }
import ./feeder as feeding { Feeder, sends_true_frontiers }
import ./pairs { in_order, is_pair, paired }
import ./players { Entry, Nearby }
import ./reports { Listing, Report }
import ./rules { Event, Limits, end_of_time }
import ./summaries { own, square }
import ./traffic {
  begins, is_line, line_of, sample_batches, touch_batches, touches_in, touches_reached,
}
import ./worker { Worker }

// What the threads have to provide, which is only tested. Each station has heard the start of what
// its neighbors have said to it, so a message may be late, but isn't lost, repeated or overtaken.
pub spec fn is_wired(feeder: Feeder, workers: [Worker], reported: [TouchBatch]) -> Bool {
  last = workers.last() else return false
  (every k, each in workers {
    each.position == k + 1
      and each.workers == workers.size
      and each.limits == feeder.limits
      and each.recording == feeder.recording
      and line_of(each.heard)
        .is_prefix_of(line_of(if k == 0 { feeder.said } else { workers[k - 1].said }))
      and sample_batches(each.heard).is_prefix_of(
        sample_batches(if k + 1 == workers.size { feeder.said } else { workers[k + 1].said })
      )
  }) and reported.is_prefix_of(touch_batches(line_of(last.said)))
}

// `touches` and `samples` are the whole streams, of which the feeder may have had only the start.
// For `join`, `Feeder.add_part` claims that of the two lists. For `fold`, it's true of all that a
// sound feeder has been given, and of whatever may follow that. With an allowance, `samples` is
// what the sorter sends. `reported` is what has reached the reporter.
pub proof fn reports_each_pair_once(
  feeder: Feeder,
  workers: [Worker],
  reported: [TouchBatch],
  touches: [Event],
  samples: [Event],
) {
  require feeder.has_begun(touches, samples), is_wired(feeder, workers, reported)

  spec so_far = reported.flat_map(batch => batch.touches)

  // The touches come in the order they were given, and none is skipped or repeated.
  claim so_far.is_prefix_of(touches)

  // By the batch that ends the join, all of them have come.
  claim if reported.last()?.until == end_of_time { so_far == touches }

  // Each has every sample that's within both limits, once and in order, and no other.
  claim every batch in reported { batch.has_met(samples, feeder.limits) }

  // The last worker has heard good samples and good touches, so what it says is final.
  last = workers[workers.size - 1]
  line = line_of(last.said)
  heard = sample_batches(last.heard)
  touches_flow(feeder, workers, reported, touches, workers.size - 1)
  worker.passes_touches(last, touches)
  traffic.reporter_begins(line, heard, reported, touches, feeder.limits)

  traffic.stays_final(line, heard, feeder.all_batches(), feeder.limits, feeder.recording)
  traffic.has_its_batches(line)
  prove every batch in reported { batch.has_met(samples, feeder.limits) } by {
    traffic.stays_met(batch, feeder.all_samples(), samples, feeder.samples_given, feeder.limits)
  }
}

// What `has_met` means for a caller, in other words than the rule's.
pub proof fn loses_and_repeats_nothing(
  batch: TouchBatch,
  index: Int,
  samples: [Event],
  sample: Event,
  limits: Limits,
) {
  require batch.has_met(samples, limits), 0 <= index < batch.touches.size

  claim batch.found(index).count_of(sample)
    == if is_pair(batch.touches[index], sample, limits) { samples.count_of(sample) } else { 0 }
  claim if in_order(samples) { in_order(batch.found(index)) }

  pairs.keeps_order(batch.touches[index], samples, sample, limits)
}

// What a report means for an analyst, in terms of all the samples. `each_report` claims
// `is_reported` of each one that it hands over.
pub proof fn misses_and_repeats_nobody(
  batch: TouchBatch,
  index: Int,
  report: Report,
  listing: Listing,
  samples: [Event],
  limits: Limits,
) {
  require batch.has_met(samples, limits), batch.is_reported(index, report, listing)

  spec touch = report.touch
  spec found = paired(touch, samples, limits)
  spec listed = report.entries

  // Nobody is listed twice, and each of a player's pairs is counted once.
  claim listed.all_distinct(entry => entry.closest.id)
  claim every entry in listed { entry.count == own(found, entry.closest.id).size }

  // His closest sample is one of his pairs, and he never came closer than it says.
  claim every entry in listed {
    found.has(entry.closest) and entry.squared_distance == square(touch, entry.closest)
  }

  claim every entry in listed {
    every sample in own(found, entry.closest.id) { square(touch, sample) >= entry.squared_distance }
  }

  // A player who is wanted is only left out of a full report, of players who came at least as
  // close.
  claim every sample in found {
    if listing.wants(touch.id, sample.id)
        and not listed.any(entry => entry.closest.id == sample.id) {
      listing.at_most == listed.size
        and every entry in listed { entry.squared_distance <= square(touch, sample) }
    }
  }

  nearby = batch.nearby(index) else return
  prove nearby.touch == touch and nearby.sums_up(found)
  prove every entry in listed {
    entry.as_summary() == summaries.summary_for(entry.closest.id, touch, found)
  }

  prove every sample in found {
    nearby.entries.get(sample.id) is some(entry) and entry.squared_distance <= square(touch, sample)
  } by {
    prove nearby.summary(sample.id) == summaries.summary_for(sample.id, touch, found)
    prove own(found, sample.id).has(sample)
  }
}

// Going left from the feeder, each worker hears samples whose frontiers are true.
proof fn samples_flow(feeder: Feeder, workers: [Worker], reported: [TouchBatch], k: Int) {
  require feeder.is_sound(), is_wired(feeder, workers, reported), 0 <= k < workers.size
  decreases workers.size - k
  claim is_stream(sample_batches(workers[k].heard), feeder.recording)

  if k + 1 < workers.size {
    samples_flow(feeder, workers, reported, k + 1)

    // The right neighbor has sent some of what it heard, in the same order.
    worker.passes_samples(workers[k + 1])
  }
}

// Going right from the feeder, each worker hears touches that keep the handshake's rule.
proof fn touches_flow(
  feeder: Feeder,
  workers: [Worker],
  reported: [TouchBatch],
  touches: [Event],
  k: Int,
) {
  require feeder.is_sound(), begins(touches, feeder.all_touches(), feeder.touches_given)
  require is_wired(feeder, workers, reported), 0 <= k < workers.size

  spec heard = line_of(workers[k].heard)

  decreases k

  claim is_line(heard, sample_batches(workers[k].said), feeder.limits)
  claim begins(touches, touches_in(heard), touches_reached(heard))

  sent = sample_batches(workers[k].said)
  if k == 0 {
    sends_true_frontiers(feeder, touches)
    traffic.shares_start(line_of(feeder.said), [], heard, sent, feeder.limits)
    traffic.touches_begin(line_of(feeder.said), [], heard, touches, feeder.limits)
  } else {
    left = workers[k - 1]
    touches_flow(feeder, workers, reported, touches, k - 1)
    samples_flow(feeder, workers, reported, k - 1)
    worker.passes_touches(left, touches)
    traffic.shares_start(line_of(left.said), sample_batches(left.heard), heard, sent, feeder.limits)
  }
}
