part of summaries

pub proof fn tells_closeness(touch: Event, sample: Event, limits: Limits) {
  claim is_close(touch, sample, limits)
    == (square(touch, sample) <= limits.distance * limits.distance)
}

proof fn closest_of_both(touch: Event, first: [Event], second: [Event]) {
  decreases second.size
  claim if closest_of(touch, first) is some(early) and closest_of(touch, second) is some(late) {
    closest_of(touch, first + second) == if is_closer(touch, late, early) { late } else { early }
  }

  if second.size > 0 { closest_of_both(touch, first, second[..second.size - 1]) }
}

// It doesn't matter where a touch's pairs are cut.
pub proof fn merges(touch: Event, first: [Event], second: [Event], id: Int) {
  claim summary_for(id, touch, first + second)
    == merged(touch, summary_for(id, touch, first), summary_for(id, touch, second))

  closest_of_both(touch, own(first, id), own(second, id))
}

// A player's pairs can be found among his own samples, or any others that include those.
pub proof fn pairs_own(touch: Event, samples: [Event], id: Int, limits: Limits) {
  decreases samples.size
  claim own(paired(touch, samples, limits), id) == paired(touch, own(samples, id), limits)

  if samples.size > 0 { pairs_own(touch, samples[..samples.size - 1], id, limits) }
}

// An entry can be read off some samples, given the places of its first, last and closest pair.
pub proof fn reads_off(
  touch: Event,
  samples: [Event],
  limits: Limits,
  first: Int,
  last: Int,
  closest: Int,
) {
  require 0 <= first <= closest <= last < samples.size
  require is_pair(touch, samples[first], limits), is_pair(touch, samples[last], limits)
  require is_pair(touch, samples[closest], limits)
  require every k in 0..samples.size {
    if is_pair(touch, samples[k], limits) {
      first <= k <= last
        and not is_closer(touch, samples[k], samples[closest])
        and (k >= closest or is_closer(touch, samples[closest], samples[k]))
    }
  }

  claim summary_of(touch, paired(touch, samples, limits)) == Summary {
    closest: samples[closest],
    squared_distance: square(touch, samples[closest]),
    first_time: samples[first].time,
    last_time: samples[last].time,
    count: paired(touch, samples[first..last + 1], limits).size,
  }

  found = paired(touch, samples, limits)
  cuts(touch, samples, limits, first)
  cuts(touch, samples, limits, last)
  cuts(touch, samples, limits, closest)
  pairs.has_all_pairs_between(touch, samples, limits, first, last + 1)
  prove found[0] == samples[first] and found[found.size - 1] == samples[last]

  before = paired(touch, samples[..closest], limits)
  after = paired(touch, samples[closest + 1..], limits)
  prove every sample in before { is_closer(touch, samples[closest], sample) }
  prove every sample in after { not is_closer(touch, sample, samples[closest]) }
  prove closest_of(touch, before + [samples[closest]]) == samples[closest]
  closest_of_both(touch, before + [samples[closest]], after)
}

proof fn cuts(touch: Event, samples: [Event], limits: Limits, at: Int) {
  require 0 <= at < samples.size, is_pair(touch, samples[at], limits)
  claim paired(touch, samples, limits)
    == paired(touch, samples[..at], limits)
      + [samples[at]]
      + paired(touch, samples[at + 1..], limits)
}
