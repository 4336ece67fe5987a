part of sorter

// The frontier in front of some samples that may be out of order, if `until` is the one behind
// them.
spec fn earliest_of(samples: [Event], until: Int) -> Int {
  claim result <= until and every sample in samples { result <= sample.time }
  claim result == until or any sample in samples { result == sample.time }

  first = samples.first() else return until
  min(first.time, earliest_of(samples[1..], until))
}

proof fn ends_in_order(sorter: Sorter, earlier: [Event], last: [Event], until: Int) {
  require samples_of(sorter.sent) == earlier + last
  claim if sorter.is_sound(until) {
    in_order(last) and every each in last { each.time <= until }
  }
}
