// Says what a pass over the samples has to pick for a spell of touches. Only proofs use this.

import ./areas { Area }
import ./pairs { in_order }
import ./rules { Event }

// The samples that a pass mustn't miss.
pub spec data Sought { earliest: Int, latest: Int, area: Area }

pub spec fn Sought.has(self, sample: Event) -> Bool {
  @earliest <= sample.time <= @latest and @area.has(sample.x, sample.y)
}

pub spec fn Sought.among(self, samples: [Event]) -> [Event] {
  samples.filter(sample => @has(sample))
}

// Whether `picked` has each of the sought samples once, in order. It may have a few that are too
// early or too late, but none from outside the area.
pub spec fn Sought.is_met(self, picked: [Event], samples: [Event]) -> Bool {
  opaque

  @among(picked) == @among(samples)
    and in_order(picked)
    and every sample in picked { @area.has(sample.x, sample.y) and samples.has(sample) }
}

pub proof fn join(
  sought: Sought,
  picked: [Event],
  samples: [Event],
  more: [Event],
  later: [Event],
) {
  claim if sought.is_met(picked, samples)
      and sought.is_met(more, later)
      and in_order(samples + later) {
    sought.is_met(picked + more, samples + later)
  }
}

// A pass may go on from `from` to `to`, if none of those samples is sought.
pub proof fn pass_over(sought: Sought, picked: [Event], samples: [Event], from: Int, to: Int) {
  require 0 <= from <= to <= samples.size
  claim if sought.is_met(picked, samples[..from])
      and (every i in from..to { not sought.has(samples[i]) }) {
    sought.is_met(picked, samples[..to])
  }
}

// It keeps the next sample if that's in the area.
pub proof fn look_at(sought: Sought, picked: [Event], samples: [Event], at: Int) {
  require 0 <= at < samples.size

  spec sample = samples[at]
  spec kept = if sought.area.has(sample.x, sample.y) { picked + [sample] } else { picked }

  claim if in_order(samples) and sought.is_met(picked, samples[..at]) {
    sought.is_met(kept, samples[..at + 1])
  }
}
