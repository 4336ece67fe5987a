// Finds the players near a batch of touches, among the samples that a worker holds.

import ./findings
import ./players { Nearby }
import ./rules { Event, Limits }
import ./search { Stretch }

// Adds each touch's pairs to its item of `nearby`. The samples have to be in time order, and later
// than any that have been added.
pub fn find_players(touches: [Event], stretches: [Stretch], limits: Limits, edit nearby: [Nearby]) {
  parts = [search.find_pairs(touches, stretches, limits)]
  var samples = List<Event>()
  for index, edit players in nearby {
    findings.update(edit samples, parts, index)
    players.add_pairs(samples)
  }
}
