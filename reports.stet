// Chooses and ranks the players that a touch's report lists.

import ./players { Entry, Nearby }
import ./rules { Event }

// The players near a touch, nearest first, and then by id. `total` is how many entries there would
// be without `Listing.at_most`.
pub data Report { touch: Event, entries: List<Entry> = [], total: Int = 0 }

// All but `everyone` leave out the toucher, who is the player with the touch's id.
pub type Whom = everyone | others | teammates | opponents

pub type EntryLimit = Int where it >= 1

// Which of the players near a touch its report lists.
pub data Listing {
  whom: Whom = :everyone,

  // Each id's team. An id that has none is nobody's teammate or opponent, and has none.
  teams: Map<Int, Int> = Map(),
  at_most: EntryLimit? = none,
}

internal spec fn Listing.wants(self, toucher: Int, player: Int) -> Bool {
  have_teams = @teams.has(toucher) and @teams.has(player)
  share_a_team = @teams.get(toucher) == @teams.get(player)
  @whom is :everyone
    or player != toucher
      and (@whom is :others or have_teams and share_a_team == (@whom is :teammates))
}

pub spec fn is_ahead(a: Entry, b: Entry) -> Bool {
  a.squared_distance < b.squared_distance
    or a.squared_distance == b.squared_distance and a.closest.id < b.closest.id
}

// Whether a report counts the players that are wanted, and ranks as many as it may of the nearest.
internal spec fn Listing.is_kept_by(self, report: Report, nearby: Nearby) -> Bool {
  opaque

  (toucher, listed) = (nearby.touch.id, report.entries)
  report.touch == nearby.touch
    and report.total == nearby.entries.values().count(entry => @wants(toucher, entry.closest.id))
    and listed.size == min(report.total, @at_most else report.total)
    and (every entry in listed {
      @wants(toucher, entry.closest.id) and nearby.entries.get(entry.closest.id) == entry
    })
    and (every j in 0..listed.size {
      every i in 0..j { is_ahead(listed[i], listed[j]) }
    })
    and every id, entry in nearby.entries {
      if @wants(toucher, id) and not listed.has(entry) {
        listed.size < report.total and every other in listed { is_ahead(other, entry) }
      }
    }
}

fn Listing.lists(self, toucher: Int, player: Int) -> Bool {
  claim result == @wants(toucher, player)

  match @whom {
    :everyone => true
    :others => player != toucher
    :teammates => player != toucher and @are_on_one_side(toucher, player) == true
    :opponents => @are_on_one_side(toucher, player) == false
  }
}

// Returns none if either of them has no team.
fn Listing.are_on_one_side(self, one: Int, other: Int) -> Bool? {
  (try @teams.get(one)) == (try @teams.get(other))
}

internal fn Listing.report(self, nearby: Nearby) -> Report {
  claim @is_kept_by(result, nearby)

  var entries = nearby.entries.values()
  entries.retain(entry => @lists(nearby.touch.id, entry.closest.id))
  spec wanted = entries
  prove wanted.all_distinct(entry => entry.closest.id)
  prove every id, entry in nearby.entries { wanted.has(entry) == @wants(nearby.touch.id, id) }
  entries.sort_with(ranks_before)
  proof permutation_distinct(entries, wanted, entry => entry.closest.id)
  prove every j in 0..entries.size {
    every i in 0..j { is_ahead(entries[i], entries[j]) }
  }

  prove every entry in entries { wanted.has(entry) }
  prove every entry in wanted { entries.has(entry) }

  total = entries.size
  if @at_most is some(limit) { entries.truncate(limit) }
  Report { touch: nearby.touch, entries, total }
}

inline fn ranks_before(a: Entry, b: Entry) -> Bool {
  (a.squared_distance, a.closest.id) < (b.squared_distance, b.closest.id)
}
