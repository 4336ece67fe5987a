// Finds the pairs among a batch of touches and the samples that a worker holds.
//
// The ball moves little during a spell, while the players cover the pitch. So one pass picks the
// samples that are near any of a spell's touches, and each touch then tests only those candidates,
// in vector lanes.

import masks
import ./areas { Area, Bounds, Offset, surrounds }
import ./findings { Findings }
import ./pairs { in_order, is_close, is_within }
import ./picks { Sought }
import ./rules { Event, Limits }
import ./sketch { Sketch }

// The number of candidates that one mask covers.
const block = 64

// The number of samples that a pass reads between two looks at the time.
const stride = 16

// A pass over the samples costs about as much as testing all of them for this many touches.
const touches_worth_a_pass = 64

// Samples in time order. If they have a sketch, they're its samples from `start` on.
pub data Stretch { samples: [Event], sketch: read Sketch? = none, start: Size = 0 }

// Finds the samples that are within both limits of each touch. The samples are in time order, both
// within a stretch and from one to the next.
pub fn find_pairs(touches: [Event], stretches: [Stretch], limits: Limits) -> Findings {
  var found = Findings.new(), scratch = Scratch {}, start: Size = 0, passed: Size = 0
  while start < touches.size {
    spell = first_spell(touches[start..], limits)
    start += spell.touches.size

    earliest = earliest_match(spell.touches[0], limits)
    latest = latest_match(touches[start - 1], limits)
    while stretches.get(passed) is some(stretch) and ends_before(stretch.samples, earliest) {
      passed += 1
    }

    first_candidate = found.candidates.size
    for stretch in stretches[passed..] {
      samples = stretch.samples
      if samples.first() is some(sample) and sample.time > latest { break }

      edit candidates = found.candidates
      if stretch.sketch is some(sketch) {
        sketch.pick(
          samples,
          stretch.start,
          earliest,
          latest,
          spell.area,
          edit scratch.places,
          edit candidates,
        )
      } else {
        pick(samples, earliest, latest, spell.area, edit candidates)
      }
    }

    if found.candidates.size > first_candidate {
      test_candidates(spell, first_candidate, limits, edit found, edit scratch)
    } else {
      _ = found.start_over()
      for _ in spell.touches { found.end_touch() }
    }
  }

  found
}

// No sample's time is outside an Int, so these can stop at its ends.
inline fn earliest_match(touch: Event, limits: Limits) -> Int {
  claim every time: Int { (time >= result) == (touch.time - time <= limits.time) }

  touch.time.saturating_sub(limits.time)
}

inline fn latest_match(touch: Event, limits: Limits) -> Int {
  claim every time: Int { (time <= result) == (time - touch.time <= limits.time) }

  touch.time.saturating_add(limits.time)
}

inline fn ends_before(samples: [Event], time: Int) -> Bool {
  samples.is_empty() or samples[samples.size - 1].time < time
}

// Touches that share a pass over the samples. No position outside `area` is near any of them.
type Spell { touches: [Event], area: Area }

// Returns the first touches that should share a pass. A pause ends them, since the next touch has
// little to share, and so does a jump of the ball, which would make many more candidates.
fn first_spell(touches: [Event], limits: Limits) -> Spell {
  require touches.size > 0
  claim result.touches.size > 0 and result.touches.is_prefix_of(touches)
  claim every touch in result.touches { surrounds(result.area, touch, limits.distance) }

  var bounds = Bounds.of(touches[0])
  for at in 1..touches.size {
    invariant every touch in touches[..at] { bounds.covers(touch) }

    (last, next) = (touches[at - 1], touches[at])
    has_paused = next.time > latest_match(last, limits)
    has_jumped =
      at >= touches_worth_a_pass and not bounds.widened(limits.distance).has(next.x, next.y)
    if has_paused or has_jumped {
      return Spell { touches: touches[..at], area: bounds.widened(limits.distance) }
    }

    bounds = bounds.including(next)
  }

  Spell { touches, area: bounds.widened(limits.distance) }
}

// Returns how many samples can be skipped as being before `time`, which is all of those but a
// stride's worth. Each look may miss the cache, so it starts where a steady feed would have `time`.
fn skip_to(samples: [Event], time: Int) -> Size {
  claim result <= samples.size
  claim if in_order(samples) {
    every sample in samples[..result] { sample.time < time }
  }

  if samples.is_empty() or samples[0].time >= time { return 0 }
  if ends_before(samples, time) { return samples.size }

  // The sample at `low` is before `time`, and the one at `high` isn't.
  var low: Size = 0, high: Size = samples.size - 1
  start = i128(samples[low].time)
  var look = Int((time - start) * high / (samples[high].time - start)), leap = stride
  while high - low > stride {
    invariant low < high < samples.size and samples[low].time < time

    if not (low < look < high) { look = (low + high) / 2 }
    if samples[look].time < time {
      (low, look) = (look, look + leap)
    } else {
      (high, look) = (look, look - leap)
    }

    leap = min(2 * leap, samples.size)
  }

  low + 1
}

// Appends the samples that are in `area`, from soon before `earliest` until soon after `latest`.
fn pick(samples: [Event], earliest: Int, latest: Int, area: Area, edit candidates: List<Event>) {
  spec sought = Sought { earliest, latest, area }
  spec base = old candidates.size

  claim (old candidates).is_prefix_of(candidates)
  claim if in_order(samples) { sought.is_met(candidates[base..], samples) }

  var start = skip_to(samples, earliest)
  proof picks.none_yet(sought)
  proof picks.pass_over(sought, [], samples, 0, start)
  while start + stride <= samples.size {
    invariant start <= samples.size and (old candidates).is_prefix_of(candidates)
    invariant if in_order(samples) { sought.is_met(candidates[base..], samples[..start]) }

    row = samples[start..start + stride]
    proof picks.pass_over(sought, candidates[base..], samples, start, samples.size)
    if row[0].time > latest { return }

    for ahead in 0..stride by 3 { samples.prefetch(start + 8 * stride + ahead) }
    for k in 0..stride {
      invariant (old candidates).is_prefix_of(candidates)
      invariant if in_order(samples) { sought.is_met(candidates[base..], samples[..start + k]) }

      proof picks.look_at(sought, candidates[base..], samples, start + k)
      if area.x.has(row[k].x) and area.y.has(row[k].y) { candidates.push(row[k]) }
    }

    start += stride
  }

  for k, sample in samples[start..] {
    invariant (old candidates).is_prefix_of(candidates)
    invariant if in_order(samples) { sought.is_met(candidates[base..], samples[..start + k]) }

    proof picks.look_at(sought, candidates[base..], samples, start + k)
    if area.has(sample.x, sample.y) { candidates.push(sample) }
  }
}

// The lists that each spell fills anew. Those of positions are padded to a whole block.
type Scratch {
  places: List<Size> = [],
  offsets: List<Offset> = [],  // Each candidate's x, and then its y.
  xs: List<i32> = [],
  ys: List<i32> = [],
  pairs: Pairs = Pairs {},
}

// A bit for each candidate, which is set if it's paired with the last touch, and with this one.
type Pairs { before: List<u64> = [], after: List<u64> = [] }

// Tests the candidates from `first` on for each of the spell's touches. Positions in a small area
// fit in 16 bits, where the test takes a quarter of the instructions.
simd fn test_candidates(
  spell: Spell,
  first: Size,
  limits: Limits,
  edit found: Findings,
  edit scratch: Scratch,
) {
  candidates = found.candidates[first..]
  padded = candidates.size.round_up(block)
  if spell.area.is_small() {
    edit offsets = scratch.offsets
    offsets.grow_to(2 * padded, 0)
    for at, candidate in candidates {
      (offsets[2 * at], offsets[2 * at + 1]) = spell.area.offsets_of(candidate)
    }

    follow(spell.touches, first, limits, edit found, edit scratch.pairs, (touch, start) => {
      near_by_offsets(
        offsets[2 * start..2 * start + 2 * block],
        spell.area.offsets_of(touch),
        limits.distance,
      )
    })
  } else {
    scratch.xs.grow_to(padded, 0)
    scratch.ys.grow_to(padded, 0)
    for at, candidate in candidates {
      (scratch.xs[at], scratch.ys[at]) = (candidate.x, candidate.y)
    }

    follow(spell.touches, first, limits, edit found, edit scratch.pairs, (touch, start) => {
      near_by_coordinates(
        scratch.xs[start..start + block],
        scratch.ys[start..start + block],
        touch,
        limits,
      )
    })
  }
}

// The difference between two offsets.
type Gap = i16 where it > i16.min_value()

// Returns a bit for each position in a block, which is set if it's within `distance` of `center`.
// It's laid out so that one instruction squares and adds 16 pairs of differences.
inline fn near_by_offsets(offsets: [Offset], center: (Offset, Offset), distance: u32) -> u64 {
  require offsets.size == 2 * block, distance <= 32_767
  claim every k in 0..block {
    has_bit(result, k)
      == is_within(offsets[2 * k] - center.0, offsets[2 * k + 1] - center.1, distance)
  }

  var centers = [Offset(0); 32], near: u64 = 0
  for k in 0..16 { (centers[2 * k], centers[2 * k + 1]) = center }

  limit = i32(distance * distance)
  for quarter in 0..4 {
    var gaps = [Gap(0); 32], squares = [i32(0); 16]
    for k in 0..32 { gaps[k] = offsets[32 * quarter + k] - centers[k] }
    for k in 0..16 {
      (across, along) = (i32(gaps[2 * k]), i32(gaps[2 * k + 1]))
      squares[k] = across * across + along * along
    }

    near |= u64(masks.bitmask_x16(k => squares[k] <= limit)) << (16 * quarter)
  }

  near
}

// The same, for any coordinates.
inline fn near_by_coordinates(xs: [i32], ys: [i32], touch: Event, limits: Limits) -> u64 {
  require xs.size == block, ys.size == block
  claim every k in 0..block {
    has_bit(result, k) == is_within(xs[k] - touch.x, ys[k] - touch.y, limits.distance)
  }

  // The circle's test takes lanes of 64 bits, so the square's is several times cheaper. If that
  // leaves only a few, they're quicker to test singly.
  square = Bounds.of(touch).widened(limits.distance)
  var inside = masks.bitmask_x64(k => square.has(xs[k], ys[k])), near: u64 = 0
  if inside.count_ones() > 8 {
    return masks.bitmask_x64(k => limits.is_near(touch, xs[k], ys[k]))
  }

  prove every k in 0..block {
    if is_within(xs[k] - touch.x, ys[k] - touch.y, limits.distance) { square.has(xs[k], ys[k]) }
  } by {
    pairs.is_within_square(xs[k] - touch.x, ys[k] - touch.y, limits.distance)
  }

  while inside != 0 {
    invariant every k in 0..block {
      if is_within(xs[k] - touch.x, ys[k] - touch.y, limits.distance) {
        has_bit(near, k) or has_bit(inside, k)
      } else {
        not has_bit(near, k)
      }
    }

    at = masks.first_set_bit(inside)
    near |= u64(limits.is_near(touch, xs[at], ys[at])) << at
    inside = masks.clear_first_set_bit(inside)
  }

  near
}

// Records how each touch's pairs differ from the last one's. The spell's candidates begin at
// `base`, and `near` tests a block of them.
inline fn follow(
  touches: [Event],
  base: Size,
  limits: Limits,
  edit found: Findings,
  edit marks: Pairs,
  near: fn(Event, Size) -> u64,
) {
  count = found.candidates.size - base
  marks.before.clear()
  marks.before.grow_to(count.ceil_div(block), 0)
  marks.after.grow_to(count.ceil_div(block), 0)

  // Both lists are in time order, so the candidates within a touch's time limit only slide forward.
  var first: Size = 0, end: Size = 0, at = found.start_over()
  for touch in touches {
    (earliest, latest) = (earliest_match(touch, limits), latest_match(touch, limits))
    oldest_block = first / block
    while first < count and found.candidates[base + first].time < earliest { first += 1 }
    while end < count and found.candidates[base + end].time <= latest { end += 1 }

    (first_block, end_block) = (first / block, end.ceil_div(block))
    edit after = marks.after[..end_block]
    edit before = marks.before[..end_block]
    for number in oldest_block..first_block { after[number] = 0 }
    for number in first_block..end_block { after[number] = near(touch, number * block) }
    if first % block > 0 { after[first_block] &= ~low_bits(first % block) }
    if end % block > 0 { after[end_block - 1] &= low_bits(end % block) }

    for number in oldest_block..end_block {
      (was, now) = (before[number], after[number])
      if was != now {
        found.change_block(at, base + number * block, was, now)
        before[number] = now
      }

      at += was.count_ones()
    }

    found.end_touch()
    at = 0
  }
}

inline fn low_bits(count: Size) -> u64 {
  require count < 64

  (u64(1) << count) - 1
}
