// Finds the players near a batch of touches, among the samples that a worker holds.
//
// A spell's candidates are sorted into a track for each player. A touch then measures its distance
// from a whole stretch of a track in vector lanes, and gets his entry without listing his pairs.
// A player with too few candidates for that is untracked, and they're searched for pairs as usual.

part proofs/tracks

import masks
import tasks
import ./areas { Area, Offset }
import ./cancels { fail_if_canceled }
import ./findings
import ./pairs { in_order, is_close, is_pair, lists_for, paired }
import ./players { Entry, Nearby, time_between }
import ./rules { Event, Limits }
import ./search { Pass, Spell, Stretch, earliest_match, latest_match, samples_of }
import ./summaries { delay, is_closer, own, square, sum_of_squares, summary_for, summary_of }
import ./vectors { in_every_lane, lanes, squares_between }

// A player with fewer candidates than this would leave most lanes empty.
const shortest_track = 32

// Sorting a candidate into its track costs about as much as adding this many pairs singly.
const shortest_spell = 4

// Each of a spell's touches looks at all of its tracks, even those that are long over.
const longest_spell = 1024

// Whether some touches are in order, and each has its own item of `nearby`.
pub spec fn are_for(nearby: [Nearby], touches: [Event]) -> Bool {
  in_order(touches)
    and nearby.size == touches.size
    and every k in 0..nearby.size { nearby[k].touch == touches[k] }
}

// Whether each touch has taken in its pairs among some samples.
pub spec fn have_added(
  after: [Nearby],
  before: [Nearby],
  samples: [Event],
  limits: Limits,
) -> Bool {
  after.size == before.size and every k in 0..after.size {
    after[k].has_added(before[k], paired(before[k].touch, samples, limits))
  }
}

// Adds each touch's pairs to its item of `nearby`. The samples have to be in time order, and later
// than any that have been added. An entry costs far more than a pair, and a crowd has one for each,
// so this looks for a cancel as it makes them.
pub fn find_players(touches: [Event], stretches: [Stretch], limits: Limits, edit nearby: [Nearby])
    fails tasks.CancelReason {
  spec all = samples_of(stretches)
  spec is_sound = are_for(old nearby, touches)
    and in_order(all)
    and every stretch in stretches { stretch.is_valid() }

  // Each pair is counted once, in its own player's entry, and nothing else is.
  claim if succeeds and is_sound { have_added(nearby, old nearby, all, limits) }

  var pass = Pass {}, candidates = List<Event>(), start: Size = 0
  while start < touches.size {
    invariant if is_sound {
      (every k in 0..start {
        nearby[k].has_added((old nearby)[k], paired(touches[k], all, limits))
      }) and every k in start..nearby.size { identical(nearby[k], (old nearby)[k]) }
    }

    invariant if is_sound and start < touches.size {
      pass.is_before(stretches, touches[start].time - limits.time)
    }

    candidates.clear()
    next = touches[start..].first_items(longest_spell)
    spell = search.next_spell(next, stretches, limits, edit pass, edit candidates)
    add_candidates(spell, candidates, limits, edit nearby[start..start + spell.touches.size])
    start += spell.touches.size
  }
}

fn add_candidates(spell: Spell, candidates: [Event], limits: Limits, edit nearby: [Nearby])
    fails tasks.CancelReason {
  spec is_sound = are_for(old nearby, spell.touches) and in_order(candidates)

  claim if succeeds and is_sound { have_added(nearby, old nearby, candidates, limits) }

  if spell.touches.size < shortest_spell {
    add_singly(spell.touches, candidates, limits, edit nearby)
    return
  }

  tracks = candidates.group_by(sample => sample.id)
  for id, track in tracks {
    invariant if is_sound {
      nearby.size == (old nearby).size and every k in 0..nearby.size {
        nearby[k].touch == (old nearby)[k].touch and every other: Int {
          nearby[k].summary(other)
            == if is_tracked(candidates, other) and not _rest.has(other) {
              with_track((old nearby)[k], other, candidates, limits)
            } else {
              (old nearby)[k].summary(other)
            }
        }
      }
    }

    prove track == own(candidates, id)
    proof keeps_order(candidates, id)
    if track.size >= shortest_track {
      add_track(spell, track, limits, edit nearby)
      fail_if_canceled()
    }
  }

  spec tracked = nearby
  prove if is_sound { have_tracks(tracked, old nearby, candidates, limits) }

  if tracks.any((_, track) => track.size < shortest_track) {
    untracked = candidates.filter(sample => tracks[sample.id].size < shortest_track)
    proof filter_same(
      candidates,
      sample => tracks[sample.id].size < shortest_track,
      sample => not is_tracked(candidates, sample.id),
    )
    prove untracked == untracked_in(candidates)
    proof keeps_order(candidates, 0)
    add_singly(spell.touches, untracked, limits, edit nearby)
    proof if is_sound {
      adds_the_rest(old nearby, tracked, nearby, candidates, limits)
    }
  } else {
    proof filter_none(candidates, sample => not is_tracked(candidates, sample.id))
    proof if is_sound {
      adds_the_rest(old nearby, tracked, nearby, candidates, limits)
    }
  }
}

// Finds the pairs as `join` does, and adds them one at a time.
fn add_singly(touches: [Event], samples: [Event], limits: Limits, edit nearby: [Nearby])
    fails tasks.CancelReason {
  spec is_sound = are_for(old nearby, touches) and in_order(samples)

  claim if succeeds and is_sound { have_added(nearby, old nearby, samples, limits) }

  parts = [search.find_pairs(touches, [Stretch { samples }], limits)]
  var found = List<Event>()
  for index in 0..touches.size {
    invariant if is_sound {
      found == parts[0].lists[index]
        and (every k in 0..index {
          nearby[k].has_added((old nearby)[k], paired(touches[k], samples, limits))
        })
        and every k in index..nearby.size { identical(nearby[k], (old nearby)[k]) }
    }

    findings.update(edit found, parts, index)
    proof are_in_reach(touches[index], samples, limits)
    nearby[index].add_pairs(found)
    fail_if_canceled()
  }
}

// Adds one player's entry for each of a spell's touches. Positions in a small area fit in 16 bits,
// and their squared distances in 32.
simd fn add_track(spell: Spell, track: [Event], limits: Limits, edit nearby: [Nearby]) {
  spec is_sound = are_for(old nearby, spell.touches) and is_track(track)

  claim if is_sound {
    have_followed(nearby, old nearby, nearby.size, track, limits)
  }

  if spell.area.is_small() {
    follow_track(spell.touches, track, Offsets.of(track, spell.area), limits, edit nearby)
  } else {
    follow_track(spell.touches, track, Coordinates.of(track), limits, edit nearby)
  }
}

inline fn follow_track(
  touches: [Event],
  track: [Event],
  positions: any Positions,
  limits: Limits,
  edit nearby: [Nearby],
) {
  spec is_sound = are_for(old nearby, touches) and is_track(track) and positions.are_of(track)

  claim if is_sound {
    have_followed(nearby, old nearby, nearby.size, track, limits)
  }

  limit = positions.squared(limits.distance)
  var window = Window {}, squares = positions.room_for_squares(track.size)
  for index, touch in touches {
    invariant if is_sound {
      have_followed(nearby, old nearby, index, track, limits)
        and window.is_behind(touches.get(index), track, limits)
    }

    window.slide_to(touch, track, limits)
    positions.measure(window, touch, edit squares)
    add_window(track, window, squares, limit, edit nearby[index], proof_only(limits))
  }
}

// A track's samples `first..end` are within a touch's time limit, and those from `middle` on aren't
// before the touch.
data Window { first: Size = 0, middle: Size = 0, end: Size = 0 }

inline fn Window.size(self) -> Size { @end - @first }

// The touches are in time order, so it only slides forward.
inline fn Window.slide_to(edit self, touch: Event, track: [Event], limits: Limits) {
  claim if in_order(track) and (old self).is_behind(touch, track, limits) {
    @fits(touch, track, limits)
  }

  while @first < track.size and track[@first].time < earliest_match(touch, limits) { @first += 1 }
  while @middle < track.size and track[@middle].time < touch.time { @middle += 1 }
  while @end < track.size and track[@end].time <= latest_match(touch, limits) { @end += 1 }
}

// A track's positions, laid out for measuring in vector lanes.
trait Positions {
  type Square: Ordered + Copy + Owned

  spec are_of(self, track: [Event]) -> Bool
  squared(self, distance: u32) -> Self.Square
  room_for_squares(self, count: Size) -> List<Self.Square>

  // Puts the squared distances of a window's samples at the front of `squares`.
  measure(self, window: Window, touch: Event, edit squares: [Self.Square])
}

// Each sample's x and then its y in a small area, with room for a whole row from any of them.
data Offsets { area: Area, values: List<Offset> }

inline fn Offsets.of(track: [Event], area: Area) -> Offsets {
  claim result.are_of(track)

  var values = List<Offset>.filled(2 * (track.size + lanes), 0)
  for at, sample in track {
    (values[2 * at], values[2 * at + 1]) = area.offsets_of(sample)
  }

  Offsets { area, values }
}

Offsets is Positions {
  Square = i32

  spec fn are_of(self, track: [Event]) -> Bool {
    @values.size == 2 * (track.size + lanes) and every k, sample in track {
      @values[2 * k] == sample.x - @area.x.low and @values[2 * k + 1] == sample.y - @area.y.low
    }
  }

  inline fn squared(self, distance: u32) -> i32 { i32(distance * distance) }

  inline fn room_for_squares(self, count: Size) -> List<i32> { List.filled(count + lanes, 0) }

  inline fn measure(self, window: Window, touch: Event, edit squares: [i32]) {
    claim every k in 0..window.end - window.first {
      squares[k] == @square_at(window.first + k, touch)
    }

    centers = in_every_lane(@area.offsets_of(touch))
    for number in 0..window.size().ceil_div(lanes) {
      start = window.first + lanes * number
      sums = squares_between(@values[2 * start..2 * start + 2 * lanes], centers)
      prove every k in 0..lanes { sums[k] == @square_at(start + k, touch) }
      squares[lanes * number..lanes * number + lanes].copy_from(sums)
    }
  }
}

// The positions as they were given, for an area of any size.
data Coordinates { xs: List<i32>, ys: List<i32> }

inline fn Coordinates.of(track: [Event]) -> Coordinates {
  Coordinates { xs: track.map(sample => sample.x), ys: track.map(sample => sample.y) }
}

Coordinates is Positions {
  Square = u64

  spec fn are_of(self, track: [Event]) -> Bool {
    @xs.size == track.size
      and @ys.size == track.size
      and every k, sample in track { @xs[k] == sample.x and @ys[k] == sample.y }
  }

  inline fn squared(self, distance: u32) -> u64 { u64(distance) * u64(distance) }

  inline fn room_for_squares(self, count: Size) -> List<u64> { List.filled(count, 0) }

  inline fn measure(self, window: Window, touch: Event, edit squares: [u64]) {
    claim every k in 0..window.end - window.first {
      squares[k] == min(
        sum_of_squares(@xs[window.first + k] - touch.x, @ys[window.first + k] - touch.y),
        u64.max_value(),
      )
    }

    (xs, ys) = (@xs[window.first..window.end], @ys[window.first..window.end])
    edit front = squares[..xs.size]
    for k in 0..xs.size { front[k] = rules.squared_distance(touch, xs[k], ys[k]) }
  }
}

// Adds the entry for a window's samples, if any of their `squares` is within the limit.
inline fn add_window<Square: Ordered + Copy>(
  track: [Event],
  window: Window,
  all_squares: [Square],
  limit: Square,
  edit nearby: Nearby,
  limits: ProofOnly<Limits>,
) {
  spec touch = old nearby.touch
  spec size = window.end - window.first

  // The squares compare as the true ones do, wherever that matters.
  spec is_sound = is_track(track)
    and window.fits(touch, track, limits)
    and size <= all_squares.size
    and every k in 0..size {
      (all_squares[k] <= limit) == is_close(touch, track[window.first + k], limits)
        and every j in 0..size {
          if all_squares[k] <= limit {
            (all_squares[j] <= all_squares[k])
              == (square(touch, track[window.first + j]) <= square(touch, track[window.first + k]))
          }
        }
    }

  claim if is_sound { has_followed(nearby, old nearby, track, limits) }

  (samples, squares) = (track[window.first..window.end], all_squares[..window.size()])
  prove if is_sound {
    every k in 0..size { (squares[k] <= limit) == is_pair(touch, samples[k], limits) }
  }

  proof if is_sound {
    pairs.has_all_pairs_between(touch, track, limits, window.first, window.end)
  }

  first = squares.find_where(each => each <= limit) else return

  last = find_last_within(squares, limit) else panic("the first is within it")

  var least = limit, count = 0
  for at, each in squares[first..last + 1] {
    invariant least <= limit and every k in first..first + at { least <= squares[k] }
    invariant if is_sound {
      count == paired(touch, samples[first..first + at], limits).size
    }

    least = min(least, each)
    count += Int(each <= limit)
  }

  closest = nearest_in_time(nearby.touch, samples, window.middle - window.first, squares, least)
  proof if is_sound {
    summaries.tells_closeness(touch, samples[closest], limits)
    summaries.reads_off(touch, samples, limits, first, last, closest)
  }

  nearby.add(Entry {
    ..Entry.of(nearby.touch, samples[closest]),
    first_time: samples[first].time,
    last_time: samples[last].time,
    count,
  })
}

// Returns the place of the sample that's nearest in time to a touch, among those whose square is
// `least`. A player who stands still has thousands of those, so it looks outward from the touch.
inline fn nearest_in_time<Square: Ordered + Copy>(
  touch: Event,
  samples: [Event],
  middle: Size,
  squares: [Square],
  least: Square,
) -> Size {
  spec is_sound = in_order(samples)
    and squares.size == samples.size
    and every k in 0..samples.size { (k < middle) == (samples[k].time < touch.time) }

  claim result < squares.size and squares[result] <= least
  claim if is_sound {
    every k in 0..samples.size {
      if squares[k] <= least {
        (delay(touch, samples[result]), result) <= (delay(touch, samples[k]), k)
      }
    }
  }

  after = squares[middle..].find_where(each => each <= least).map(at => middle + at)
  before = find_last_within(squares[..middle], least) else {
    return after else panic("some square is the least")
  }

  if after is some(later)
      and time_between(touch, samples[later]) < time_between(touch, samples[before]) {
    return later
  }

  // He may have been sampled more than once at that time.
  var closest = before
  for at in reverse 0..before {
    if samples[at].time < samples[before].time { break }
    if squares[at] <= least { closest = at }
  }

  closest
}

// The compiler only vectorizes a search that goes forward.
inline fn find_last_within<Square: Ordered + Copy>(squares: [Square], limit: Square) -> Size? {
  claim if result is some(at) { at < squares.size and squares[at] <= limit }
  claim every k in (result else -1) + 1..squares.size { not squares[k] <= limit }

  var end: Size = squares.size
  while end >= lanes and masks.bitmask_x16(k => squares[end - lanes + k] <= limit) == 0 {
    end -= lanes
  }

  squares[..end].find_last_where(each => each <= limit)
}
