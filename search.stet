// Finds the pairs among a batch of touches and the samples that a worker holds.
//
// The ball moves little during a spell, while the players cover the pitch. So one pass picks the
// samples that are near any of a spell's touches, and each touch then tests only those candidates,
// in vector lanes.

part proofs/search

import masks
import ./areas { Area, Bounds, Offset, surrounds }
import ./cache { events_per_line }
import ./findings { Findings }
import ./marks { fits, marked }
import ./pairs { in_order, is_close, is_pair, is_within, lists_for, paired }
import ./picks { Sought }
import ./rules { Event, Limits }
import ./sketch { Sketch }
import ./vectors { in_every_lane, lanes, squares_between }

// A block is the candidates that one mask covers.
const block_size = 64

// The number of samples that a pass reads between two looks at the time.
const stride = 16

// A pass asks for samples this many before it reads them.
const prefetch_lead = 8 * stride

// A pass over the samples costs about as much as testing all of them for this many touches.
const touches_worth_a_pass = 64

// Samples in time order. If they have a sketch, they're its samples from `start` on.
pub data Stretch { samples: [Event], sketch: read Sketch? = none, start: Size = 0 }

pub spec fn Stretch.is_valid(self) -> Bool {
  if @sketch is some(sketch) { sketch.has(@samples, @start) } else { true }
}

pub spec fn samples_of(stretches: [Stretch]) -> [Event] {
  stretches.flat_map(stretch => stretch.samples)
}

// Finds the samples that are within both limits of each touch. The samples are in time order, both
// within a stretch and from one to the next.
pub fn find_pairs(touches: [Event], stretches: [Stretch], limits: Limits) -> Findings {
  spec all = samples_of(stretches)
  spec is_sound = in_order(touches)
    and in_order(all)
    and every stretch in stretches { stretch.is_valid() }

  // Each touch gets every sample that's within both limits, once and in order, and no other.
  claim if is_sound {
    result.is_settled() and result.lists == [[]] + lists_for(touches, all, limits)
  }

  // What it carries to the reporter grows with the pairs, and not with the samples that it tried.
  claim if is_sound {
    result.candidates.size <= 2 * result.lists.sum(list => list.size)
  }

  var found = Findings.new(), scratch = Scratch {}, pass = Pass {}, start: Size = 0
  while start < touches.size {
    invariant if is_sound {
      found.is_settled() and found.lists == [[]] + lists_for(touches[..start], all, limits)
    }

    invariant if is_sound and start < touches.size {
      pass.is_before(stretches, touches[start].time - limits.time)
    }

    spec before = found
    first_candidate = found.candidates.size
    spell = next_spell(touches[start..], stretches, limits, edit pass, edit found.candidates)
    start += spell.touches.size
    proof findings.adds_candidates(before, found)

    if found.candidates.size > first_candidate {
      test_candidates(spell, first_candidate, limits, edit found, edit scratch)
    } else {
      pair_with_nothing(spell.touches, limits, edit found)
    }

    found.trim()
  }

  found
}

// What one spell's pass over the samples leaves for the next. It has `passed` the stretches that
// are too early for any more touches.
pub data Pass { passed: Size = 0, places: List<Size> = [] }

pub spec fn Pass.is_before(self, stretches: [Stretch], time: Int) -> Bool {
  @passed <= stretches.size and all_before(stretches[..@passed], time)
}

// Returns the first spell of some touches, and appends its candidates.
pub inline fn next_spell(
  touches: [Event],
  stretches: [Stretch],
  limits: Limits,
  edit pass: Pass,
  edit candidates: List<Event>,
) -> Spell {
  require touches.size > 0
  spec all = samples_of(stretches)
  spec base = old candidates.size
  spec is_sound = in_order(touches)
    and in_order(all)
    and (old pass).is_before(stretches, touches[0].time - limits.time)
    and every stretch in stretches { stretch.is_valid() }

  claim result.touches.size > 0 and result.touches.is_prefix_of(touches)
  claim every touch in result.touches { surrounds(result.area, touch, limits.distance) }
  claim (old candidates).is_prefix_of(candidates)
  claim if is_sound { pass.is_before(stretches, touches[0].time - limits.time) }

  // The candidates have all of the spell's pairs.
  claim if is_sound {
    in_order(candidates[base..])
      and lists_for(result.touches, candidates[base..], limits)
        == lists_for(result.touches, all, limits)
  }

  spell = first_spell(touches, limits)
  earliest = earliest_match(spell.touches[0], limits)
  latest = latest_match(spell.touches[spell.touches.size - 1], limits)
  while stretches.get(pass.passed) is some(stretch) and ends_before(stretch.samples, earliest) {
    invariant if is_sound { pass.is_before(stretches, touches[0].time - limits.time) }

    pass.passed += 1
  }

  pick_from_all(
    stretches,
    pass.passed,
    earliest,
    latest,
    spell.area,
    edit pass.places,
    edit candidates,
  )
  proof if is_sound {
    serves_a_spell(
      spell.touches,
      Sought { earliest, latest, area: spell.area },
      candidates[base..],
      all,
      limits,
    )
  }

  spell
}

// Appends a spell's candidates. The first `passed` stretches are too early to have any.
inline fn pick_from_all(
  stretches: [Stretch],
  passed: Size,
  earliest: Int,
  latest: Int,
  area: Area,
  edit places: List<Size>,
  edit candidates: List<Event>,
) {
  require passed <= stretches.size
  spec all = samples_of(stretches)
  spec sought = Sought { earliest, latest, area }
  spec base = old candidates.size
  spec is_sound = in_order(all)
    and all_before(stretches[..passed], earliest)
    and every stretch in stretches { stretch.is_valid() }

  claim (old candidates).is_prefix_of(candidates)
  claim if is_sound { sought.is_met(candidates[base..], all) }

  for index in passed..stretches.size {
    spec seen = samples_of(stretches[..index])

    invariant if is_sound { sought.is_met(candidates[base..], seen) }

    stretch = stretches[index]
    samples = stretch.samples
    proof locate(stretches, index)
    proof picks.pass_over(sought, candidates[base..], all, seen.size, all.size)
    if samples.first() is some(sample) and sample.time > latest { return }

    spec before = candidates
    if stretch.sketch is some(sketch) {
      sketch.pick(samples, stretch.start, earliest, latest, area, edit places, edit candidates)
    } else {
      pick(samples, earliest, latest, area, edit candidates)
    }

    proof picks.join(sought, before[base..], seen, candidates[before.size..], samples)
  }
}

inline fn pair_with_nothing(touches: [Event], _limits: Limits, edit found: Findings) {
  claim if (old found).is_settled() and touches.size > 0 {
    found.is_settled() and found.lists == old found.lists + lists_for(touches, [], _limits)
  }

  _ = found.start_over()
  for index, _ in touches {
    invariant if (old found).is_settled() {
      (index == 0 or found.is_settled())
        and found.has_made([], found.last_list().size)
        and found.lists == old found.lists + lists_for(touches[..index], [], _limits)
    }

    found.end_touch()
  }
}

// No sample's time is outside an Int, so these can stop at its ends.
pub inline fn earliest_match(touch: Event, limits: Limits) -> Int {
  claim every time: Int { (time >= result) == (touch.time - time <= limits.time) }

  touch.time.saturating_sub(limits.time)
}

pub inline fn latest_match(touch: Event, limits: Limits) -> Int {
  claim every time: Int { (time <= result) == (time - touch.time <= limits.time) }

  touch.time.saturating_add(limits.time)
}

inline fn ends_before(samples: [Event], time: Int) -> Bool {
  samples.is_empty() or samples[samples.size - 1].time < time
}

// Touches that share a pass over the samples. No position outside `area` is near any of them.
pub data Spell { touches: [Event], area: Area }

// Returns the first touches that should share a pass. A pause ends them, since the next touch has
// little to share, and so does a jump of the ball, which would make many more candidates.
fn first_spell(touches: [Event], limits: Limits) -> Spell {
  require touches.size > 0
  claim result.touches.size > 0 and result.touches.is_prefix_of(touches)
  claim every touch in result.touches { surrounds(result.area, touch, limits.distance) }

  var bounds = Bounds.of(touches[0])
  for at in 1..touches.size {
    (last, next) = (touches[at - 1], touches[at])
    has_paused = next.time > latest_match(last, limits)
    has_jumped =
      at >= touches_worth_a_pass and not bounds.widened(limits.distance).has(next.x, next.y)
    if has_paused or has_jumped {
      return Spell { touches: touches[..at], area: bounds.widened(limits.distance) }
    }

    bounds = bounds.including(next)
  }

  Spell { touches, area: bounds.widened(limits.distance) }
}

// Returns how many samples can be skipped as being before `time`, which is all of those but a
// stride's worth. Each look may miss the cache, so it starts where a steady feed would have `time`.
fn skip_to(samples: [Event], time: Int) -> Size {
  claim result <= samples.size
  claim if in_order(samples) {
    every sample in samples[..result] { sample.time < time }
  }

  if samples.is_empty() or samples[0].time >= time { return 0 }
  if ends_before(samples, time) { return samples.size }

  // The sample at `low` is before `time`, and the one at `high` isn't.
  var low: Size = 0, high: Size = samples.size - 1
  start = i128(samples[low].time)
  var look = Int((time - start) * high / (samples[high].time - start)), leap = stride
  while high - low > stride {
    if not (low < look < high) { look = (low + high) / 2 }
    if samples[look].time < time {
      (low, look) = (look, look + leap)
    } else {
      (high, look) = (look, look - leap)
    }

    leap = min(2 * leap, samples.size)
  }

  low + 1
}

// Appends the samples that are in `area`, from soon before `earliest` until soon after `latest`.
fn pick(samples: [Event], earliest: Int, latest: Int, area: Area, edit candidates: List<Event>) {
  spec sought = Sought { earliest, latest, area }
  spec base = old candidates.size

  claim (old candidates).is_prefix_of(candidates)
  claim if in_order(samples) { sought.is_met(candidates[base..], samples) }

  var start = skip_to(samples, earliest)
  while start + stride <= samples.size {
    invariant if in_order(samples) { sought.is_met(candidates[base..], samples[..start]) }

    row = samples[start..start + stride]
    proof picks.pass_over(sought, candidates[base..], samples, start, samples.size)
    if row[0].time > latest { return }

    for ahead in 0..stride by events_per_line { samples.prefetch(start + prefetch_lead + ahead) }
    for k in 0..stride {
      invariant if in_order(samples) { sought.is_met(candidates[base..], samples[..start + k]) }

      proof picks.look_at(sought, candidates[base..], samples, start + k)
      if area.x.has(row[k].x) and area.y.has(row[k].y) { candidates.push(row[k]) }
    }

    start += stride
  }

  for k, sample in samples[start..] {
    invariant if in_order(samples) { sought.is_met(candidates[base..], samples[..start + k]) }

    proof picks.look_at(sought, candidates[base..], samples, start + k)
    if area.has(sample.x, sample.y) { candidates.push(sample) }
  }
}

// The lists that each spell fills anew. Those of positions are padded to a whole block.
type Scratch {
  offsets: List<Offset> = [],  // Each candidate's x, and then its y.
  xs: List<i32> = [],
  ys: List<i32> = [],
  pairs: Pairs = Pairs {},
}

// A bit for each candidate, which is set if it's paired with the last touch, and with this one.
type Pairs { before: List<u64> = [], after: List<u64> = [] }

// Tests the candidates from `first` on for each of the spell's touches. Positions in a small area
// fit in 16 bits, where the test takes a quarter of the instructions.
simd fn test_candidates(
  spell: Spell,
  first: Size,
  limits: Limits,
  edit found: Findings,
  edit scratch: Scratch,
) {
  spec picked = (old found.candidates)[min(first, old found.candidates.size)..]

  claim if (old found).is_settled()
      and spell.touches.size > 0
      and in_order(spell.touches)
      and in_order(picked)
      and every touch in spell.touches { surrounds(spell.area, touch, limits.distance) } {
    found.is_settled() and found.lists == old found.lists + lists_for(spell.touches, picked, limits)
  }

  candidates = found.candidates[first..]
  padded = candidates.size.round_up(block_size)
  if spell.area.is_small() {
    edit offsets = scratch.offsets
    offsets.grow_to(2 * padded, 0)
    for at, candidate in candidates {
      invariant every k in 0..at {
        offsets[2 * k] == picked[k].x - spell.area.x.low
          and offsets[2 * k + 1] == picked[k].y - spell.area.y.low
      }

      (offsets[2 * at], offsets[2 * at + 1]) = spell.area.offsets_of(candidate)
    }

    // `follow`'s claim asks about blocks that it may not test, and assumes that those tests return.
    prove every touch in spell.touches {
      every number in 0..picked.size.ceil_div(block_size) {
        if surrounds(spell.area, touch, limits.distance) {
          near_in_area(offsets, number * block_size, spell.area, touch, limits) returns _
        }
      }
    }

    follow(spell.touches, first, limits, edit found, edit scratch.pairs, (touch, start) => {
      near_in_area(offsets, start, spell.area, touch, limits)
    })
  } else {
    scratch.xs.grow_to(padded, 0)
    scratch.ys.grow_to(padded, 0)
    for at, candidate in candidates {
      (scratch.xs[at], scratch.ys[at]) = (candidate.x, candidate.y)
    }

    // The same goes here.
    prove every touch in spell.touches {
      every number in 0..picked.size.ceil_div(block_size) {
        near_by_coordinates(scratch.xs, scratch.ys, number * block_size, touch, limits) returns _
      }
    }

    follow(spell.touches, first, limits, edit found, edit scratch.pairs, (touch, start) => {
      near_by_coordinates(scratch.xs, scratch.ys, start, touch, limits)
    })
  }
}

// Tests the block of candidates from `start`, by their offsets in a small area around the touch.
inline fn near_in_area(
  offsets: [Offset],
  start: Size,
  area: Area,
  touch: Event,
  limits: Limits,
) -> u64 {
  claim every k in 0..block_size {
    has_bit(result, k) == is_within(
      area.x.low + offsets[2 * (start + k)] - touch.x,
      area.y.low + offsets[2 * (start + k) + 1] - touch.y,
      limits.distance,
    )
  }

  near_by_offsets(
    offsets[2 * start..2 * start + 2 * block_size],
    area.offsets_of(touch),
    limits.distance,
  )
}

// Returns a bit for each position in a block, which is set if it's within `distance` of `center`.
inline fn near_by_offsets(offsets: [Offset], center: (Offset, Offset), distance: u32) -> u64 {
  require offsets.size == 2 * block_size, distance <= 32_767
  claim every k in 0..block_size {
    has_bit(result, k)
      == is_within(offsets[2 * k] - center.0, offsets[2 * k + 1] - center.1, distance)
  }

  (centers, limit) = (in_every_lane(center), i32(distance * distance))
  var near: u64 = 0
  for number in 0..block_size / lanes {
    start = lanes * number
    squares = squares_between(offsets[2 * start..2 * start + 2 * lanes], centers)
    near |= u64(masks.bitmask_x16(k => squares[k] <= limit)) << start
  }

  near
}

// The same, for any coordinates.
inline fn near_by_coordinates(
  all_xs: [i32],
  all_ys: [i32],
  start: Size,
  touch: Event,
  limits: Limits,
) -> u64 {
  require start + block_size <= all_xs.size, start + block_size <= all_ys.size
  claim never panics
  claim terminates
  claim every k in 0..block_size {
    has_bit(result, k)
      == is_within(all_xs[start + k] - touch.x, all_ys[start + k] - touch.y, limits.distance)
  }

  (xs, ys) = (all_xs[start..start + block_size], all_ys[start..start + block_size])

  // The circle's test takes lanes of 64 bits, so the square's is several times cheaper. If that
  // leaves only a few, they're quicker to test singly.
  square = Bounds.of(touch).widened(limits.distance)
  var inside = masks.bitmask_x64(k => square.has(xs[k], ys[k])), near: u64 = 0
  if inside.count_ones() > 8 {
    return masks.bitmask_x64(k => limits.is_near(touch, xs[k], ys[k]))
  }

  prove every k in 0..block_size {
    if is_within(xs[k] - touch.x, ys[k] - touch.y, limits.distance) { square.has(xs[k], ys[k]) }
  } by {
    pairs.is_within_square(xs[k] - touch.x, ys[k] - touch.y, limits.distance)
  }

  while inside != 0 {
    invariant every k in 0..block_size {
      if is_within(xs[k] - touch.x, ys[k] - touch.y, limits.distance) {
        has_bit(near, k) or has_bit(inside, k)
      } else {
        not has_bit(near, k)
      }
    }

    at = masks.first_set_bit(inside)
    near |= u64(limits.is_near(touch, xs[at], ys[at])) << at
    inside = masks.clear_first_set_bit(inside)
  }

  near
}

// Records how each touch's pairs differ from the last one's. The spell's candidates begin at
// `base`, and `near` tests a block of them.
inline fn follow(
  touches: [Event],
  base: Size,
  limits: Limits,
  edit found: Findings,
  edit bits: Pairs,
  near: fn(Event, Size) -> u64,
) {
  spec candidates = (old found.candidates)[min(base, old found.candidates.size)..]
  spec is_sound = (old found).is_settled()
    and touches.size > 0
    and in_order(touches)
    and in_order(candidates)
    and every touch in touches {
      every number in 0..candidates.size.ceil_div(block_size) {
        tells_distance(near(touch, number * block_size), touch, candidates, number, limits)
      }
    }

  claim found.candidates == old found.candidates
  claim if is_sound {
    found.is_settled() and found.lists == old found.lists + lists_for(touches, candidates, limits)
  }

  count: Size = found.candidates.size - base
  bits.before.clear()
  bits.before.grow_to(count.ceil_div(block_size), 0)
  bits.after.grow_to(count.ceil_div(block_size), 0)

  // Both lists are in time order, so the candidates within a touch's time limit only slide forward.
  var first: Size = 0, end: Size = 0, at = found.start_over()
  for index, touch in touches {
    spec last = touches.get(index - 1)

    invariant found.candidates == old found.candidates
      and bits.before.size == count.ceil_div(block_size)
    invariant first <= count and end <= count
    invariant if is_sound {
      found.lists == old found.lists + lists_for(touches[..index], candidates, limits)
        and (index == 0 or found.is_settled())
        and found.has_made([], at)
        and found.last_list()[at..] == paired_if_any(last, candidates, limits)
        and is_window(first, end, last, candidates, limits)
        and every number in 0..bits.before.size {
          tells_pairs(bits.before[number], last, candidates, number, limits)
        }
    }

    (earliest, latest) = (earliest_match(touch, limits), latest_match(touch, limits))
    oldest_block = first / block_size
    spec (last_first, last_end) = (first, end)
    while first < count and found.candidates[base + first].time < earliest {
      invariant last_first <= first <= count
      invariant if is_sound {
        every k in 0..first { candidates[k].time < earliest }
      }

      first += 1
    }

    while end < count and found.candidates[base + end].time <= latest {
      invariant last_end <= end <= count
      invariant if is_sound {
        every k in 0..end { candidates[k].time <= latest }
      }

      end += 1
    }

    prove if is_sound { is_window(first, end, touch, candidates, limits) }
    end_block = end.ceil_div(block_size)
    edit after = bits.after[..end_block]
    mark_window(edit after, oldest_block, first, end, start => near(touch, start))
    prove every number in oldest_block..end_block {
      if is_sound {
        tells_pairs(after[number], touch, candidates, number, limits)
      }
    }

    record_changes(
      edit found,
      edit bits.before[..end_block],
      after,
      oldest_block,
      base,
      at,
      proof_only(Step { last, touch, limits }),
    )
    proof if is_sound {
      is_outside(last_first, last_end, last, candidates, limits, oldest_block, end_block)
      is_outside(first, end, touch, candidates, limits, oldest_block, end_block)
    }

    found.end_touch()
    proof findings.starts_a_touch(found)
    prove touches[..index + 1] == touches[..index] + [touch]
    at = 0
  }
}

// Sets the bits of the candidates `first..end` that are near, and clears the others from
// `oldest_block` on.
inline fn mark_window(
  edit after: [u64],
  oldest_block: Size,
  first: Size,
  end: Size,
  near: fn(Size) -> u64,
) {
  claim if first <= end and after.size == end.ceil_div(block_size) {
    every number in oldest_block..after.size {
      every k in 0..block_size {
        has_bit(after[number], k)
          == (first <= number * block_size + k < end and has_bit(near(number * block_size), k))
      }
    }
  }

  first_block = first / block_size
  for number in oldest_block..first_block { after[number] = 0 }

  for number in first_block..after.size {
    invariant every done in first_block..number { after[done] == near(done * block_size) }

    after[number] = near(number * block_size)
  }

  if first % block_size > 0 { after[first_block] &= ~low_bits(first % block_size) }
  if end % block_size > 0 { after[after.size - 1] &= low_bits(end % block_size) }
}

// Records how the blocks from `oldest_block` on differ between two touches. The last touch's
// samples in those blocks begin at `first_place` in its list.
inline fn record_changes(
  edit found: Findings,
  edit before: [u64],
  after: [u64],
  oldest_block: Size,
  base: Size,
  first_place: Size,
  step: ProofOnly<Step>,
) {
  spec candidates = (old found.candidates)[min(base, old found.candidates.size)..]
  spec is_sound = base <= old found.candidates.size
    and oldest_block <= before.size <= candidates.size.ceil_div(block_size)
    and after.size == before.size
    and (old found).has_made([], first_place)
    and (old found).last_list()[first_place..]
      == paired_if_any(step.last, blocks(candidates, oldest_block, before.size), step.limits)
    and every number in oldest_block..before.size {
      tells_pairs((old before)[number], step.last, candidates, number, step.limits)
        and tells_pairs(after[number], step.touch, candidates, number, step.limits)
    }

  claim found.candidates == old found.candidates and found.lists == old found.lists
  claim every number in 0..before.size {
    before[number] == if number < oldest_block { (old before)[number] } else { after[number] }
  }

  claim if is_sound {
    found.has_made(
      paired(step.touch, blocks(candidates, oldest_block, before.size), step.limits),
      found.last_list().size,
    )
  }

  var at = first_place
  for number in oldest_block..before.size {
    invariant if is_sound {
      found.has_made(paired(step.touch, blocks(candidates, oldest_block, number), step.limits), at)
        and found.last_list()[at..]
          == paired_if_any(step.last, blocks(candidates, number, before.size), step.limits)
    }

    (was, now) = (before[number], after[number])
    proof if is_sound {
      one_block(was, step.last, candidates, oldest_block, number, before.size, step.limits)
      one_block(now, step.touch, candidates, oldest_block, number, before.size, step.limits)
      prove found.candidates[base + number * block_size..] == candidates[number * block_size..]
      prove found.last_list()[at..]
        == marked(candidates[number * block_size..], was)
          + paired_if_any(step.last, blocks(candidates, number + 1, before.size), step.limits)
      prove found.last_list()[at..at + was.count_ones()]
        == marked(candidates[number * block_size..], was)
      findings.keeps(found, found.made(at), at, at + was.count_ones())
    }

    if was != now {
      found.change_block(at, base + number * block_size, was, now)
      before[number] = now
    }

    at += was.count_ones()
  }
}

inline fn low_bits(count: Size) -> u64 {
  require count < 64
  claim every k in 0..64 { has_bit(result, k) == (k < count) }

  (u64(1) << count) - 1
}
