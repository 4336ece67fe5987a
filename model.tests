// The join as the spec words it, and inputs to compare it on. It shares only types with the code.

import random
import ./batches { Pairing, TouchBatch }
import ./chunks { Chunk, OutOfOrder }
import ./players { Entry }
import ./reports { Listing, Report, Whom }
import ./rules { Event, Limits }

// Tries every touch against every sample.
pub fn plain_join(touches: [Event], samples: [Event], limits: Limits) -> List<Pairing> {
  touches.map(touch => Pairing {
    touch,
    samples: in_time_order(samples.filter(s => is_pair(touch, s, limits))),
  })
}

fn is_pair(touch: Event, sample: Event, limits: Limits) -> Bool {
  delay = i128(sample.time) - i128(touch.time)
  dx = i128(sample.x) - i128(touch.x)
  dy = i128(sample.y) - i128(touch.y)
  radius = i128(limits.distance)
  -i128(limits.time) <= delay <= i128(limits.time) and dx * dx + dy * dy <= radius * radius
}

// Makes each entry from all of that player's pairs at once.
pub fn plain_report(pairing: Pairing, listing: Listing) -> Report {
  touch = pairing.touch
  var entries = List<Entry>()
  for id, own in pairing.samples.group_by(sample => sample.id) {
    if not is_listed(id, touch.id, listing) { continue }

    // The sort is stable, so a tie goes to the one that was given first.
    closest = own.sorted_by(
      sample => (square(touch, sample), (sample.time - touch.time).abs(), sample.time)
    )[0]
    times = own.map(sample => sample.time).sorted()
    entries.push(Entry {
      closest,
      squared_distance: u64(square(touch, closest)),
      first_time: times[0],
      last_time: times[times.size - 1],
      count: own.size,
    })
  }

  entries.sort_by(entry => entry.closest.id)
  entries.sort_by(entry => entry.squared_distance)
  total = entries.size
  Report { touch, entries: entries.first_items(listing.at_most else total), total }
}

fn square(touch: Event, sample: Event) -> i128 {
  (dx, dy) = (i128(sample.x) - i128(touch.x), i128(sample.y) - i128(touch.y))
  dx * dx + dy * dy
}

fn is_listed(id: Int, toucher: Int, listing: Listing) -> Bool {
  if listing.whom is :everyone { return true }
  if id == toucher { return false }
  if listing.whom is :others { return true }
  if not (listing.teams.has(id) and listing.teams.has(toucher)) { return false }
  (listing.teams[id] == listing.teams[toucher]) == (listing.whom is :teammates)
}

// Puts most of the ids that `among_players` gives out in one of three teams.
pub fn some_listing(edit rng: random.Rng) -> Listing {
  var listing = Listing { whom: Whom.all[rng.below(4)] }
  for id in -3..40 {
    if rng.chance(0.8) { listing.teams[id] = rng.between(-1, 1) }
  }

  if rng.chance(0.5) { listing.at_most = rng.between(1, 3) }
  listing
}

// Holds each sample against every sample and promise that came before it.
pub fn first_late_sample(chunks: [Chunk], allowance: Int) -> OutOfOrder? {
  var bounds = List<i128>(), index = 0
  for chunk in chunks {
    for sample in chunk.samples {
      if bounds.max() is some(earliest) and sample.time < earliest {
        return OutOfOrder { stream: :samples, index, time: sample.time, earliest: Int(earliest) }
      }

      bounds.push(i128(sample.time) - allowance)
      index += 1
    }

    if chunk.no_sample_before is some(time) { bounds.push(time) }
  }

  none
}

// A touch is due once a sample at the end of its time limit would be refused.
pub fn due_touches(chunks: [Chunk], limits: Limits, allowance: Int) -> List<Event> {
  chunks.flat_map(chunk => chunk.touches).filter(touch => {
    last_match = Chunk { samples: [Event { ..touch, time: touch.time + limits.time }] }
    first_late_sample(chunks + [last_match], allowance) is not none
  })
}

pub data Game { touches: List<Event>, samples: List<Event>, limits: Limits }

pub fn Game.pairings(self) -> List<Pairing> { plain_join(@touches, @samples, @limits) }

pub fn Game.reports(self, listing: Listing) -> List<Report> {
  @pairings().map(pairing => plain_report(pairing, listing))
}

// Shares most of the events among a few players, and leaves the others their own ids.
pub fn Game.among_players(take self, edit rng: random.Rng) -> Game {
  (players, share) = ([1, 2, 3, 6][rng.below(4)], [0.5, 0.9, 1.0][rng.below(3)])
  var game = self
  for edit touch in game.touches { touch.id = rng.below(players + 1) - 3 }
  for edit sample in game.samples {
    if rng.chance(share) { sample.id = rng.below(players) - 3 }
  }

  game
}

pub fn some_allowance(edit rng: random.Rng) -> Int { [0, 1, 3, 10, 500][rng.below(5)] }

// Has each sample arrive up to `lag` after it was taken, and often at one end of that range.
pub fn Game.lagging(self, lag: Int, edit rng: random.Rng) -> Game {
  var arrivals = @samples.map(sample => {
    (sample.time + [0, lag, rng.between(0, lag)][rng.below(3)], sample)
  })

  rng.shuffle(edit arrivals)
  arrivals.sort_by(((time, _)) => time)
  Game { ..self, samples: arrivals.map(((_, sample)) => sample) }
}

// Returns a game on a tiny pitch, so that many events are right at a limit.
pub fn crowded_game(edit rng: random.Rng, max_events: Size) -> Game {
  Game {
    touches: crowded_stream(edit rng, max_events),
    samples: crowded_stream(edit rng, max_events),
    limits: Limits { time: [0, 1, 5, 12, 40, 1000][rng.below(6)], distance: u32(rng.below(8)) },
  }
}

// The events come in bursts and ties, with some long silences. Each has an id of its own.
fn crowded_stream(edit rng: random.Rng, max_events: Size) -> List<Event> {
  max_step = rng.between(1, 4)
  var events = List<Event>(), time = rng.between(-20, 20)
  for id in 0..rng.between(0, max_events) {
    time += if rng.chance(0.03) { rng.below(60) } else { rng.between(0, max_step) }
    events.push(Event { time, id, x: i32(rng.between(-4, 4)), y: i32(rng.between(-4, 4)) })
  }

  events
}

// Returns a game in which the ball creeps along and sometimes jumps, at any scale of time and
// space, and often at the very edge of the coordinates.
pub fn roaming_game(edit rng: random.Rng, max_events: Size) -> Game {
  step = [1, 40, 1500, 3000, 1 << 27][rng.below(5)]
  tick = [1, 1000, 1 << 45][rng.below(3)]
  corner = [0, Int(i32.min_value()), i32.max_value() - 15 * step][rng.below(3)]
  Game {
    touches: roaming_stream(edit rng, max_events, tick, corner, step, jumps: 0.02),
    samples: roaming_stream(edit rng, max_events, tick, corner, step, jumps: 0.5),
    limits: Limits {
      time: tick * [1, 4, 30, 500][rng.below(4)],
      distance: u32(step * rng.below(6)),
    },
  }
}

// The events are on a grid of 16 by 16 places, and `jumps` is the chance that one is anywhere on
// it.
fn roaming_stream(
  edit rng: random.Rng,
  max_events: Size,
  tick: Int,
  corner: Int,
  step: Int,
  jumps: F64,
) -> List<Event> {
  var time = 0, x = 8, y = 8
  List.filled_by(rng.between(0, max_events), id => {
    time += tick * (if rng.chance(0.005) { rng.below(200) } else { rng.below(2) })
    if rng.chance(jumps) { (x, y) = (rng.below(16), rng.below(16)) }
    if rng.chance(0.05) { x = (x + 1) % 16 }
    Event { time, id, x: i32(corner + x * step), y: i32(corner + y * step) }
  })
}

// Returns any events as a stream.
pub fn in_time_order(events: [Event]) -> List<Event> { events.sorted_by(event => event.time) }

// Returns what has been found for a batch so far.
pub fn pairings_of(batch: TouchBatch) -> List<Pairing> {
  var pairings = List<Pairing>()
  batch.each_pairing(pairing => pairings.push(pairing))
  pairings
}

pub fn reports_of(batch: TouchBatch, listing: Listing) -> List<Report> {
  var reports = List<Report>()
  batch.each_report(listing, report => reports.push(report))
  reports
}
