// Chooses and ranks the players that a touch's report lists.

import ./players { Entry, Nearby }
import ./rules { Event }

// The players near a touch, nearest first, and then by id. `total` is how many entries there would
// be without `Listing.at_most`.
pub data Report { touch: Event, entries: List<Entry> = [], total: Int = 0 }

// All but `everyone` leave out the toucher, who is the player with the touch's id.
pub type Whom = everyone | others | teammates | opponents

pub type EntryLimit = Int where it >= 1

// Which of the players near a touch its report lists.
pub data Listing {
  whom: Whom = :everyone,

  // Each id's team. An id that has none is nobody's teammate or opponent, and has none.
  teams: Map<Int, Int> = Map(),
  at_most: EntryLimit? = none,
}

fn Listing.lists(self, toucher: Int, player: Int) -> Bool {
  match @whom {
    :everyone => true
    :others => player != toucher
    :teammates => player != toucher and @are_on_one_side(toucher, player) == true
    :opponents => @are_on_one_side(toucher, player) == false
  }
}

// Returns none if either of them has no team.
fn Listing.are_on_one_side(self, one: Int, other: Int) -> Bool? {
  (try @teams.get(one)) == (try @teams.get(other))
}

internal fn Listing.report(self, nearby: Nearby) -> Report {
  var entries = nearby.entries.values()
  entries.retain(entry => @lists(nearby.touch.id, entry.closest.id))
  entries.sort_with(ranks_before)

  total = entries.size
  if @at_most is some(limit) { entries.truncate(limit) }
  Report { touch: nearby.touch, entries, total }
}

inline fn ranks_before(a: Entry, b: Entry) -> Bool {
  (a.squared_distance, a.closest.id) < (b.squared_distance, b.closest.id)
}
