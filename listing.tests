// Which players a caller's reports list, and what their entries say.

import ./events { entry, event }
import ./handshake { EntryLimit, Limits, Listing, Report, Whom }
import ./joins { Join, Outcome }

fn only_report(outcome: Outcome) -> Report {
  expect outcome.ending == :finished and outcome.reports.size == 1
  outcome.reports[0]
}

fn ids_in(report: Report) -> List<Int> { report.entries.map(listed => listed.closest.id) }

test "a report has each player once, and is made from his paired samples alone" {
  touches = [event(1000, 9, 0, 0), event(5000, 9, 0, 0)]
  samples = [
    event(899, 4, 0, 0),
    event(900, 4, 30, 40),
    event(950, 9, 3, 4),
    event(1000, 4, 6, 8),
    event(1000, 5, 51, 0),
    event(1050, 4, 60, 0),
    event(1100, 4, 0, 20),
    event(1101, 5, 0, 0),
  ]

  entries = [
    entry(event(950, 9, 3, 4), 25, 950, 950, 1),
    entry(event(1000, 4, 6, 8), 100, 900, 1100, 3),
  ]

  reports = [Report { touch: touches[0], entries, total: 2 }, Report { touch: touches[1] }]
  expect Join { form: :players }.every_way(touches, samples) == Outcome { reports }
}

test "ties go to the nearest in time, then the first given, and between players the lowest id" {
  touch = event(1000, 9, 0, 0)
  samples = [
    event(950, 7, 5, 0),
    event(990, 7, 0, 5),
    event(1010, 7, 3, 4),
    event(1010, 2, -5, 0),
    event(1010, 2, 0, -5),
  ]

  entries = [
    entry(event(1010, 2, -5, 0), 25, 1010, 1010, 2),
    entry(event(990, 7, 0, 5), 25, 950, 1010, 3),
  ]

  expect Join { form: :players }.every_way([touch], samples)
    == Outcome { reports: [Report { touch, entries, total: 2 }] }
}

// Returns the ids and the total for a touch among two teams and a referee, whose id is 30.
fn listed_for(toucher: Int, whom: Whom, at_most: EntryLimit? = none) -> (List<Int>, Int) {
  teams = Map.of_pairs([(8, 1), (9, 1), (4, 2), (5, 2), (6, 2)])
  samples = [
    event(1000, 4, 10, 0),
    event(1000, 6, 4, 0),
    event(1000, 5, -4, 0),
    event(1000, 8, 3, 0),
    event(1000, 30, 2, 0),
    event(1000, 9, 1, 0),
  ]

  join = Join { form: :players, listing: Listing { whom, teams, at_most } }
  report = only_report(join.every_way([event(1000, toucher, 0, 0)], samples))
  (ids_in(report), report.total)
}

test "the caller chooses whom to list, and the cut comes after that" {
  expect listed_for(9, :everyone) == ([9, 30, 8, 5, 6, 4], 6)
  expect listed_for(9, :others) == ([30, 8, 5, 6, 4], 5)
  expect listed_for(9, :teammates) == ([8], 1)
  expect listed_for(9, :opponents) == ([5, 6, 4], 3)
  expect listed_for(9, :opponents, at_most: 1) == ([5], 3)
}

test "a toucher with no team has no teammates or opponents" {
  expect listed_for(30, :others) == ([9, 8, 5, 6, 4], 5)
  expect listed_for(30, :teammates) == ([], 0)
  expect listed_for(30, :opponents) == ([], 0)
}

test "squared distances are exact on the widest pitch" {
  samples = [
    event(0, 2, 2147483646, 1),
    event(0, 3, 2147483646, 0),
    event(0, 4, 2147483647, 0),
    event(0, 5, 2147483647, 1),
  ]

  join = Join { form: :players, limits: Limits { time: 100, distance: 4294967295 } }
  report = only_report(join.every_way([event(0, 1, -2147483648, 0)], samples))
  expect ids_in(report) == [3, 2, 4]
  expect report.entries.map(listed => listed.squared_distance)
    == [18446744056529682436, 18446744056529682437, 18446744065119617025]
}

// test/large_reports.stet has a crowd of 100,000.
test "a crowd is cut to its lowest ids, and counted whole" {
  samples = List.filled_by(100, k => event(0, 49 - k, 0, 0))
  join = Join { form: :players, listing: Listing { at_most: 2 } }
  report = only_report(join.every_way([event(0, 9, 0, 0)], samples))
  expect report.entries == [-50, -49].map(id => entry(event(0, id, 0, 0), 0, 0, 0, 1))
  expect report.total == 100
}
