// Finds the players near a batch of touches, among the samples that a worker holds.
//
// A spell's candidates are sorted into a track for each player. A touch then measures its distance
// from a whole stretch of a track in vector lanes, and gets his entry without listing his pairs.
// The strays, whose players have too few candidates for that, are searched for pairs as usual.

import masks
import ./areas { Area, Offset }
import ./findings
import ./players { Entry, Nearby, time_between }
import ./rules { Event, Limits }
import ./search { Gap, Pass, Spell, Stretch, earliest_match, latest_match }

// A player with fewer candidates than this would leave most lanes empty.
const shortest_track = 32

// Sorting a candidate into its track costs about as much as adding this many pairs singly.
const shortest_spell = 4

// Each of a spell's touches looks at all of its tracks, even those that are long over.
const longest_spell = 1024

// The number of distances that one instruction measures in a small area.
const lanes = 16

// Adds each touch's pairs to its item of `nearby`. The samples have to be in time order, and later
// than any that have been added.
pub fn find_players(touches: [Event], stretches: [Stretch], limits: Limits, edit nearby: [Nearby]) {
  var pass = Pass {}, candidates = List<Event>(), start: Size = 0
  while start < touches.size {
    candidates.clear()
    next = touches[start..].first_items(longest_spell)
    spell = search.next_spell(next, stretches, limits, edit pass, edit candidates)
    add_candidates(spell, candidates, limits, edit nearby[start..start + spell.touches.size])
    start += spell.touches.size
  }
}

fn add_candidates(spell: Spell, candidates: [Event], limits: Limits, edit nearby: [Nearby]) {
  if spell.touches.size < shortest_spell {
    add_singly(spell.touches, candidates, limits, edit nearby)
    return
  }

  tracks = candidates.group_by(sample => sample.id)
  for _, track in tracks {
    if track.size >= shortest_track { add_track(spell, track, limits, edit nearby) }
  }

  if tracks.any((_, track) => track.size < shortest_track) {
    strays = candidates.filter(sample => tracks[sample.id].size < shortest_track)
    add_singly(spell.touches, strays, limits, edit nearby)
  }
}

// Finds the pairs as `join` does, and adds them one at a time.
fn add_singly(touches: [Event], samples: [Event], limits: Limits, edit nearby: [Nearby]) {
  parts = [search.find_pairs(touches, [Stretch { samples }], limits)]
  var found = List<Event>()
  for index in 0..touches.size {
    findings.update(edit found, parts, index)
    nearby[index].add_pairs(found)
  }
}

// Adds one player's entry for each of a spell's touches. Positions in a small area fit in 16 bits,
// and their squared distances in 32.
simd fn add_track(spell: Spell, track: [Event], limits: Limits, edit nearby: [Nearby]) {
  var window = Window {}
  if spell.area.is_small() {
    offsets = padded_offsets(track, spell.area)
    limit = i32(limits.distance * limits.distance)
    var squares = List<i32>.filled(track.size + lanes, 0)
    for index, touch in spell.touches {
      window.slide_to(touch, track, limits)
      measure_offsets(offsets, window, spell.area.offsets_of(touch), edit squares)
      add_window(track, window, squares, limit, edit nearby[index])
    }
  } else {
    (xs, ys) = (track.map(sample => sample.x), track.map(sample => sample.y))
    limit = u64(limits.distance) * u64(limits.distance)
    var squares = List<u64>.filled(track.size, 0)
    for index, touch in spell.touches {
      window.slide_to(touch, track, limits)
      measure_coordinates(xs, ys, window, touch, edit squares)
      add_window(track, window, squares, limit, edit nearby[index])
    }
  }
}

// A track's samples `first..end` are within a touch's time limit, and those from `middle` on aren't
// before the touch.
data Window { first: Size = 0, middle: Size = 0, end: Size = 0 }

inline fn Window.size(self) -> Size { @end - @first }

// The touches are in time order, so it only slides forward.
inline fn Window.slide_to(edit self, touch: Event, track: [Event], limits: Limits) {
  while @first < track.size and track[@first].time < earliest_match(touch, limits) { @first += 1 }
  while @middle < track.size and track[@middle].time < touch.time { @middle += 1 }
  while @end < track.size and track[@end].time <= latest_match(touch, limits) { @end += 1 }
}

// Returns each sample's x and then its y, with room for a whole row from any of them.
inline fn padded_offsets(track: [Event], area: Area) -> List<Offset> {
  var offsets = List<Offset>.filled(2 * (track.size + lanes), 0)
  for at, sample in track {
    (offsets[2 * at], offsets[2 * at + 1]) = area.offsets_of(sample)
  }

  offsets
}

// Puts the squared distances of a window's samples at the front of `squares`, a row at a time. It's
// laid out so that one instruction squares and adds a row's differences.
inline fn measure_offsets(
  offsets: [Offset],
  window: Window,
  center: (Offset, Offset),
  edit squares: [i32],
) {
  var centers = [Offset(0); 2 * lanes]
  for k in 0..lanes { (centers[2 * k], centers[2 * k + 1]) = center }

  for number in 0..window.size().ceil_div(lanes) {
    start = window.first + lanes * number
    row = offsets[2 * start..2 * start + 2 * lanes]
    var gaps = [Gap(0); 2 * lanes], sums = [i32(0); lanes]
    for k in 0..2 * lanes { gaps[k] = row[k] - centers[k] }
    for k in 0..lanes {
      (across, along) = (i32(gaps[2 * k]), i32(gaps[2 * k + 1]))
      sums[k] = across * across + along * along
    }

    squares[lanes * number..lanes * number + lanes].copy_from(sums)
  }
}

// The same, for any coordinates.
inline fn measure_coordinates(
  all_xs: [i32],
  all_ys: [i32],
  window: Window,
  touch: Event,
  edit squares: [u64],
) {
  (xs, ys) = (all_xs[window.first..window.end], all_ys[window.first..window.end])
  edit front = squares[..xs.size]
  for k in 0..xs.size { front[k] = rules.squared_distance(touch, xs[k], ys[k]) }
}

// Adds the entry for a window's samples, if any of their `squares` is within the limit.
inline fn add_window<Square: Ordered + Copy>(
  track: [Event],
  window: Window,
  all_squares: [Square],
  limit: Square,
  edit nearby: Nearby,
) {
  (samples, squares) = (track[window.first..window.end], all_squares[..window.size()])
  first = squares.find_where(square => square <= limit) else return
  last = find_last_within(squares, limit) else panic("the first is within it")

  var least = limit, count = 0
  for square in squares[first..last + 1] {
    least = min(least, square)
    count += Int(square <= limit)
  }

  closest = nearest_in_time(nearby.touch, samples, window.middle - window.first, squares, least)
  nearby.add(Entry {
    ..Entry.of(nearby.touch, samples[closest]),
    first_time: samples[first].time,
    last_time: samples[last].time,
    count,
  })
}

// Returns the place of the sample that's nearest in time to a touch, among those whose square is
// `least`. A player who stands still has thousands of those, so it looks outward from the touch.
inline fn nearest_in_time<Square: Ordered + Copy>(
  touch: Event,
  samples: [Event],
  middle: Size,
  squares: [Square],
  least: Square,
) -> Size {
  after = squares[middle..].find_where(square => square <= least).map(at => middle + at)
  before = find_last_within(squares[..middle], least) else {
    return after else panic("some square is the least")
  }

  if after is some(later)
      and time_between(touch, samples[later]) < time_between(touch, samples[before]) {
    return later
  }

  // He may have been sampled more than once at that time.
  var closest = before
  for at in reverse 0..before {
    if samples[at].time < samples[before].time { break }
    if squares[at] <= least { closest = at }
  }

  closest
}

// The compiler only vectorizes a search that goes forward.
inline fn find_last_within<Square: Ordered + Copy>(squares: [Square], limit: Square) -> Size? {
  var end: Size = squares.size
  while end >= lanes and masks.bitmask_x16(k => squares[end - lanes + k] <= limit) == 0 {
    end -= lanes
  }

  squares[..end].find_last_where(square => square <= limit)
}
