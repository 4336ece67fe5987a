// Gives the built package more players and pairs than the tests can, and watches time and memory.

import handshake { Chunk, Entry, Event, Limits, Listing, Options, Report }
import tasks
import unix
import ./support/checks { Mismatch, verify }

fn on_the_spot(closest: Event, first_time: Int, last_time: Int, count: Int) -> Entry {
  Entry { closest, squared_distance: 0, first_time, last_time, count }
}

fn at_spot(time: Int, id: Int, spot: Int) -> Event {
  Event { time, id, x: i32(10_000 * spot), y: 0 }
}

// Each touch has 4,000 pairs and none in common with the last, so those would take about 900 MB.
fn stall_a_reader() {
  right = handshake.fold_players(
    Limits { time: 2000, distance: 50 },
    open: () => Deque.of([
      Chunk {
        touches: List.filled_by(22_000, k => at_spot(2000, 99, k % 22)),
        samples: List.filled_by(4000 * 22, k => at_spot(k / 22, k % 22, k % 22)),
      },
    ]),
    next: (edit rest) => rest.pop_front(),
    initial: 0,
    add: (edit count, report) => {
      if count == 0 { _ = tasks.sleep(3s) }

      spot = count % 22
      entries = [on_the_spot(at_spot(2000, spot, spot), 0, 3999, 4000)]
      if report != (Report { touch: at_spot(2000, 99, spot), entries, total: 1 }) {
        fail Mismatch { what: "report {count} is {report}" }
      }

      count += 1
    },
  )

  verify(right == 22_000, "a stalled reader gets {right} reports")
  :ok(_, _, peak) = Process.resource_usage() else panic("the memory can't be measured")
  verify(peak < 200_000_000, "that took {peak / 1_000_000} MB")
}

fn cut_a_crowd() {
  touch = at_spot(0, 9, 0)
  samples = List.filled_by(100_000, k => at_spot(0, 49_999 - k, 0))
  (limits, listing) = (Limits { time: 100, distance: 50 }, Listing { at_most: 2 })
  entries = [-50_000, -49_999].map(id => on_the_spot(at_spot(0, id, 0), 0, 0, 1))
  expected = [Report { touch, entries, total: 100_000 }]

  start = Clock.monotonic()
  found = handshake.join_players([touch], samples, limits, listing: listing)
  took = Clock.monotonic() - start
  verify(found == expected and took < 1s, "a crowd is cut in {took}")

  for workers in [1, 2, 6] {
    for options in [
      Options { workers },
      Options { workers, room: 1, touch_batch: 1, sample_batch: 1 },
    ] {
      recorded = handshake.join_players([touch], samples, limits, options, listing)
      live = handshake.fold_players(
        limits,
        open: () => Deque.of([Chunk { touches: [touch], samples }]),
        next: (edit rest) => rest.pop_front(),
        initial: List<Report>(),
        add: (edit all, report) => all.push(report),
        options,
        listing,
      )

      verify(recorded == expected and live == expected, "a crowd with {options}")
    }
  }
}

fn main() {
  // This goes first, since the peak of memory is the whole run's.
  stall_a_reader()
  cut_a_crowd()
}
