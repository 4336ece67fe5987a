import random
import sim
import ./events { at, event }
import ./feeds { Turn, beat, next_beat, promising_turns_of, turns_of }
import ./joins { Calls, Counter, Unplugged, usual_limits }
import ./model

const limits = Limits { time: 10, distance: 0 }

fn joined(
  chunks: [Chunk],
  within: Limits,
  options: Options,
  allowance: Allowance = 0,
) -> List<Pairing> {
  fold(
    within,
    open: () => Deque.of(chunks),
    next: (edit rest) => rest.pop_front(),
    initial: List<Pairing>(),
    add: (edit all, pairing) => all.push(pairing),
    options,
    allowance,
  )
}

test "threads that run in any order report the plain join's pairs" (seed: u32) {
  var rng = random.new(seed)
  game = model.crowded_game(edit rng, 12)
  options = Options {
    workers: rng.between(1, 4),
    room: rng.between(1, 2),
    touch_batch: rng.between(1, 3),
    sample_batch: rng.between(1, 3),
  }

  chunks = [Chunk { touches: game.touches }, Chunk { samples: game.samples }]
  expect simulate(only: [], () => joined(chunks, game.limits, options)) == game.pairings()
}

test "streams with no events give no pairings" {
  expect joined([], limits, Options {}).is_empty()
  expect joined([Chunk { samples: [at(1)] }], limits, Options {}).is_empty()
  expect joined([Chunk { touches: [at(1)] }], limits, Options {}) == [Pairing { touch: at(1) }]
}

test "events that come one at a time give the plain join's pairs" (seed: u32) {
  var rng = random.new(seed)
  game = model.crowded_game(edit rng, 12)
  var chunks = game.touches.map(touch => Chunk { touches: [touch] })
  chunks.extend(game.samples.map(sample => Chunk { samples: [sample] }))
  chunks.sort_by(chunk => (chunk.touches + chunk.samples)[0].time)

  options = Options { workers: rng.between(1, 3), room: rng.between(1, 4), sample_batch: 2 }
  expect simulate(only: [], () => joined(chunks, game.limits, options)) == game.pairings()
}

test "the latest time isn't taken for the end of the streams" {
  events = List.filled_by(3, id => Event { ..at(Int.max_value()), id })
  options = Options { workers: each(1, 2), touch_batch: 1 }
  expected = model.plain_join(events, events, limits)
  expect join(events, events, limits, options) == expected
  expect joined([Chunk { touches: events }, Chunk { samples: events }], limits, options) == expected
}

test "a chunk that a deadline may have cut short isn't passed on" {
  bells = Bells.new()
  with Intake = Tray.new(bells, Options {}) {
    expect tasks.limit_waits(1s, () => read_source(Sender.new(bells, limits), 0, () => {
      _ = tasks.sleep(1h)
      beat(1)
    })) fails tasks.CancelReason.timed_out

    expect Intake.take_next() is none
  }
}

test "two lists give the plain join's pairs" (game: model.Game) {
  (touches, samples) = (model.in_time_order(game.touches), model.in_time_order(game.samples))
  expect join(touches, samples, game.limits) == model.plain_join(touches, samples, game.limits)
}

test "lists that are longer than a part lose nothing where they're cut" {
  long = List.filled_by(2 * shelf.part_size + 1, time => at(time))
  short = [-11, shelf.part_size, 2 * shelf.part_size + 10].map(time => at(time))
  expect join(long, short, limits) == model.plain_join(long, short, limits)
  expect join(short, long, limits) == model.plain_join(short, long, limits)
}

test "a lone touch gets all its pairs, though many parts before it have no touches" {
  samples = List.filled_by(14 * shelf.part_size, time => at(time))
  touch = at(12 * shelf.part_size + 4)
  near = samples[touch.time - 10..touch.time + 11]
  expect join([touch], samples, limits) == [Pairing { touch, samples: near }]
}

test "a list is refused if it goes back in time, even between two chunks or parts" {
  index = each(1, 4096, shelf.part_size)
  var events = List.filled(shelf.part_size + 1, at(5))
  events[index] = at(4)
  expect join([], events, limits) fails OutOfOrder { stream: :samples, index, time: 4, earliest: 5 }
  expect join(events, [], limits) fails OutOfOrder { stream: :touches, index, time: 4, earliest: 5 }
}

test "if both lists go back in time, the one that begins first is refused" {
  (early, late) = ([at(2), at(1)], [at(4), at(3)])
  expect join(early, late, limits) fails OutOfOrder { stream: :touches, .. }
  expect join(late, early, limits) fails OutOfOrder { stream: :samples, .. }
}

test "the longest chain gives the same pairs" {
  events = List.filled_by(30, time => at(time))
  found = join(events, events, limits, Options { workers: 254 })
  expect found == model.plain_join(events, events, limits)
}

test "a late sample at the start of a part is refused, however far the chain has got" {
  index = 3 * shelf.part_size
  var samples = List.filled_by(index + 1, time => at(time))
  samples[index] = at(0)
  expect simulate(only: [], () => join([at(1)], samples, limits)) fails OutOfOrder {
    stream: :samples,
    index,
    time: 0,
    earliest: index - 1,
  }
}

fn entry(closest: Event, squared: u64, first_time: Int, last_time: Int, count: Int) -> Entry {
  Entry { closest, squared_distance: squared, first_time, last_time, count }
}

fn fed_reports(
  chunks: [Chunk],
  within: Limits,
  options: Options,
  listing: Listing,
  allowance: Allowance = 0,
) -> List<Report> {
  fold_players(
    within,
    open: () => Deque.of(chunks),
    next: (edit rest) => rest.pop_front(),
    initial: List<Report>(),
    add: (edit all, report) => all.push(report),
    options,
    listing,
    allowance,
  )
}

// Returns the reports, which have to be the same recorded or live, in any of several chains.
fn reports_for(
  touches: [Event],
  samples: [Event],
  listing: Listing = Listing {},
  within: Limits = usual_limits,
) -> List<Report> {
  found = join_players(touches, samples, within, listing: listing)
  for workers in [1, 2, 6] {
    for options in [
      Options { workers },
      Options { workers, room: 1, touch_batch: 1, sample_batch: 1 },
    ] {
      expect join_players(touches, samples, within, options, listing) == found
      expect fed_reports([Chunk { touches, samples }], within, options, listing) == found
    }
  }

  found
}

fn ids_in(report: Report) -> List<Int> { report.entries.map(listed => listed.closest.id) }

test "a report has each player once, and is made from his paired samples alone" {
  touches = [event(1000, 9, 0, 0), event(5000, 9, 0, 0)]
  samples = [
    event(899, 4, 0, 0),
    event(900, 4, 30, 40),
    event(950, 9, 3, 4),
    event(1000, 4, 6, 8),
    event(1000, 5, 51, 0),
    event(1050, 4, 60, 0),
    event(1100, 4, 0, 20),
    event(1101, 5, 0, 0),
  ]

  entries = [
    entry(event(950, 9, 3, 4), 25, 950, 950, 1),
    entry(event(1000, 4, 6, 8), 100, 900, 1100, 3),
  ]

  expect reports_for(touches, samples)
    == [Report { touch: touches[0], entries, total: 2 }, Report { touch: touches[1] }]
}

test "ties go to the nearest in time, then the first given, and between players the lowest id" {
  touch = event(1000, 9, 0, 0)
  samples = [
    event(950, 7, 5, 0),
    event(990, 7, 0, 5),
    event(1010, 7, 3, 4),
    event(1010, 2, -5, 0),
    event(1010, 2, 0, -5),
  ]

  entries = [
    entry(event(1010, 2, -5, 0), 25, 1010, 1010, 2),
    entry(event(990, 7, 0, 5), 25, 950, 1010, 3),
  ]

  expect reports_for([touch], samples) == [Report { touch, entries, total: 2 }]
}

// Returns the ids and the total for a touch among two teams and a referee, whose id is 30.
fn listed_for(toucher: Int, whom: Whom, at_most: EntryLimit? = none) -> (List<Int>, Int) {
  teams = Map.of_pairs([(8, 1), (9, 1), (4, 2), (5, 2), (6, 2)])
  samples = [
    event(1000, 4, 10, 0),
    event(1000, 6, 4, 0),
    event(1000, 5, -4, 0),
    event(1000, 8, 3, 0),
    event(1000, 30, 2, 0),
    event(1000, 9, 1, 0),
  ]

  report = reports_for([event(1000, toucher, 0, 0)], samples, Listing { whom, teams, at_most })[0]
  (ids_in(report), report.total)
}

test "the caller chooses whom to list, and the cut comes after that" {
  expect listed_for(9, :everyone) == ([9, 30, 8, 5, 6, 4], 6)
  expect listed_for(9, :others) == ([30, 8, 5, 6, 4], 5)
  expect listed_for(9, :teammates) == ([8], 1)
  expect listed_for(9, :opponents) == ([5, 6, 4], 3)
  expect listed_for(9, :opponents, at_most: 1) == ([5], 3)
}

test "a toucher with no team has no teammates or opponents" {
  expect listed_for(30, :others) == ([9, 8, 5, 6, 4], 5)
  expect listed_for(30, :teammates) == ([], 0)
  expect listed_for(30, :opponents) == ([], 0)
}

test "squared distances are exact on the widest pitch" {
  samples = [
    event(0, 2, 2147483646, 1),
    event(0, 3, 2147483646, 0),
    event(0, 4, 2147483647, 0),
    event(0, 5, 2147483647, 1),
  ]

  widest = Limits { time: 100, distance: 4294967295 }
  report = reports_for([event(0, 1, -2147483648, 0)], samples, within: widest)[0]
  expect ids_in(report) == [3, 2, 4]
  expect report.entries.map(listed => listed.squared_distance)
    == [18446744056529682436, 18446744056529682437, 18446744065119617025]
}

// test/reports.stet has a crowd of 100,000.
test "a crowd is cut to its lowest ids, and counted whole" {
  samples = List.filled_by(100, k => event(0, 49 - k, 0, 0))
  report = reports_for([event(0, 9, 0, 0)], samples, Listing { at_most: 2 })[0]
  expect report.entries == [-50, -49].map(id => entry(event(0, id, 0, 0), 0, 0, 0, 1))
  expect report.total == 100
}

test "threads that run in any order give the plain reports, whatever the chunks" (seed: u32) {
  var rng = random.new(seed)
  game = model.crowded_game(edit rng, 12).among_players(edit rng)
  listing = model.some_listing(edit rng)
  chunks = turns_of(game, edit rng).map(turn => turn.chunk)
  options = Options {
    workers: rng.between(1, 4),
    room: rng.between(1, 2),
    touch_batch: rng.between(1, 3),
    sample_batch: rng.between(1, 3),
  }

  expect simulate(only: [], () => fed_reports(chunks, game.limits, options, listing))
    == game.reports(listing)
}

test "lists that go back in time get no reports" {
  events = [at(5), at(4)]
  expect join_players([], events, limits) fails OutOfOrder { stream: :samples, index: 1, .. }
  expect join_players(events, [], limits) fails OutOfOrder { stream: :touches, index: 1, .. }
}

test "a feed's late samples count like any others, whatever the threads and chunks" (seed: u32) {
  var rng = random.new(seed)
  allowance = model.some_allowance(edit rng)
  game = model.crowded_game(edit rng, 12).among_players(edit rng).lagging(allowance, edit rng)
  listing = model.some_listing(edit rng)
  chunks = turns_of(game, edit rng).map(turn => turn.chunk)
  options = Options { workers: rng.between(1, 4), room: 1, sample_batch: rng.between(1, 3) }

  simulate(only: [], () => {
    expect joined(chunks, game.limits, options, allowance) == game.pairings()
    expect fed_reports(chunks, game.limits, options, listing, allowance) == game.reports(listing)
  })
}

test "a promise gets no allowance, even if the samples were already past it" {
  chunks = [
    Chunk { samples: [event(1000, 4, 0, 0)], no_sample_before: 998 },
    Chunk { samples: [event(998, 5, 0, 0), event(997, 6, 0, 0)] },
  ]

  options = Options { workers: each(1, 2, 6) }
  expect joined(chunks, usual_limits, options, allowance: 10) fails OutOfOrder {
    stream: :samples,
    index: 2,
    time: 997,
    earliest: 998,
  }

  expect fed_reports(chunks, usual_limits, options, Listing {}, allowance: 10) fails OutOfOrder {
    stream: :samples,
    index: 2,
    time: 997,
    earliest: 998,
  }
}

test "a feed ends though the samples that it still holds are more than there's room for" {
  chunks = [Chunk { touches: [at(2)], samples: [at(3), at(2), at(1)] }]
  expect joined(chunks, limits, Options { room: 1, sample_batch: 1 }, allowance: 10)
    == [Pairing { touch: at(2), samples: [at(1), at(2), at(3)] }]
}

type Answer = pairings(List<Pairing>) | reports(List<Report>) | refused(OutOfOrder)

fn answer_of(run: fn() -> Answer fails OutOfOrder | tasks.CancelReason) -> Answer {
  run() catch OutOfOrder(late) { :refused(late) }
}

// Returns the answer, which has to be the same recorded or live, with 1, 2 or 6 workers. Reports
// are of the others.
fn answer_for(touches: [Event], samples: [Event], form: Form, allowance: Allowance) -> Answer {
  (chunks, listing) = ([Chunk { touches, samples }], Listing { whom: :others })
  var answers = List<Answer>()
  for workers in [1, 2, 6] {
    options = Options { workers }
    answers.push(answer_of(() => match form {
      :pairs => :pairings(join(touches, samples, usual_limits, options, allowance))
      :players =>
        :reports(join_players(touches, samples, usual_limits, options, listing, allowance))
    }))

    answers.push(answer_of(() => match form {
      :pairs => :pairings(joined(chunks, usual_limits, options, allowance))
      :players => :reports(fed_reports(chunks, usual_limits, options, listing, allowance))
    }))
  }

  expect answers.all(answer => answer == answers[0])
  answers[0]
}

test "a sample that's just the allowance late is paired, and is refused with any less" {
  (touch, samples) = (event(1000, 9, 0, 0), [event(1000, 4, 90, 0), event(990, 5, 3, 4)])
  expect answer_for([touch], samples, :pairs, allowance: 10)
    == :pairings([Pairing { touch, samples: [event(990, 5, 3, 4)] }])
  expect answer_for([touch], samples, each(Form.all), allowance: 9)
    == :refused(OutOfOrder { stream: :samples, index: 1, time: 990, earliest: 991 })
}

test "there's no allowance unless one is given" {
  (touches, samples) = ([event(1000, 9, 0, 0)], [event(1000, 4, 90, 0), event(990, 5, 3, 4)])
  feed: Chunk? = Chunk { touches, samples }
  expect answer_for(touches, samples, each(Form.all), allowance: 0)
    == :refused(OutOfOrder { stream: :samples, index: 1, time: 990, earliest: 1000 })
  expect join(touches, samples, usual_limits) fails OutOfOrder { earliest: 1000, .. }
  expect join_players(touches, samples, usual_limits) fails OutOfOrder { earliest: 1000, .. }
  expect fold(
    usual_limits,
    () => feed,
    (edit rest) => rest.take(),
    0,
    (_, _) => {},
  ) fails OutOfOrder { earliest: 1000, .. }
  expect fold_players(
    usual_limits,
    () => feed,
    (edit rest) => rest.take(),
    0,
    (_, _) => {},
  ) fails OutOfOrder { earliest: 1000, .. }
}

test "lateness doesn't add up" {
  samples = [event(1000, 4, 0, 0), event(994, 5, 0, 0), event(988, 6, 0, 0)]
  expect answer_for([], samples, each(Form.all), allowance: 10)
    == :refused(OutOfOrder { stream: :samples, index: 2, time: 988, earliest: 990 })
}

test "late samples are reported like any others" {
  touch = event(1000, 9, 0, 0)
  samples = [event(1004, 4, 6, 8), event(1000, 5, 3, 4), event(996, 9, 0, 1)]
  entries = [entry(samples[1], 25, 1000, 1000, 1), entry(samples[0], 100, 1004, 1004, 1)]
  expect answer_for([touch], samples, :players, allowance: 10)
    == :reports([Report { touch, entries, total: 2 }])
}

test "a tie for the closest goes to the earlier time, and then to the first given" {
  touch = event(1000, 9, 0, 0)
  samples = [event(1004, 4, 3, 4), event(996, 4, 5, 0), event(996, 4, 0, 5)]
  expect answer_for([touch], samples, :players, allowance: 10)
    == :reports([Report { touch, entries: [entry(samples[1], 25, 996, 1004, 3)], total: 1 }])
}

test "touches get no allowance, whether or not the samples use theirs" {
  touches = [event(1000, 9, 0, 0), event(999, 8, 0, 0)]
  samples = [at(1000), at(990)].first_items(each(0, 2))
  expect answer_for(touches, samples, each(Form.all), allowance: 10)
    == :refused(OutOfOrder { stream: :touches, index: 1, time: 999, earliest: 1000 })
}

test "the largest allowance is exact at the earliest time" {
  (form, first, allowance) = (each(Form.all), Int.min_value(), Int.max_value())
  nothing: Answer = if form is :pairs { :pairings([]) } else { :reports([]) }
  expect answer_for([], [event(-2, 4, 0, 0), event(first, 5, 0, 0)], form, allowance) == nothing
  expect answer_for([], [event(0, 4, 0, 0), event(first, 5, 0, 0)], form, allowance)
    == :refused(OutOfOrder { stream: :samples, index: 1, time: first, earliest: first + 1 })
}

test "samples in any order give the plain join's pairs, or its refusal" (
  game: model.Game,
  allowance: Allowance,
) {
  touches = model.in_time_order(game.touches)
  expected: Answer = match model.first_late_sample([Chunk { samples: game.samples }], allowance) {
    some(late) => :refused(late)
    none => :pairings(model.plain_join(touches, game.samples, game.limits))
  }

  expect answer_of(() => :pairings(join(touches, game.samples, game.limits, allowance: allowance)))
    == expected
}

test "a recording's allowance holds where it's cut into chunks" {
  index = each(4095, 4096, 4097)
  var samples = List.filled_by(4100, time => at(time))
  samples[index] = at(index - 11)
  expect join([at(4090)], samples, limits, allowance: 10)
    == model.plain_join([at(4090)], samples, limits)
  expect join([at(4090)], samples, limits, allowance: 9) fails OutOfOrder {
    stream: :samples,
    index,
    time: index - 11,
    earliest: index - 10,
  }
}
