// Carries the pairs that the workers find to the reporter.
//
// A touch is near nearly the same samples as the touch before it. So a worker only records how each
// touch's list of samples differs from the last, and the reporter edits one list in place. That
// list stays in its cache, and the pairs themselves never cross between cores.

part proofs/findings

import masks
import ./edits { Edit, edited, fit, shifted }
import ./marks { fits, marked }
import ./rules { Event }

// What one worker found for a batch of touches, which is its part of each touch's list.
pub type Findings {
  pub candidates: List<Event> = [],  // The samples that changes can insert.
  changes: List<Change> = [],
  size: Size = 0,  // How many samples those leave in the list.

  // Touch i has the changes from `steps[i].end` to `steps[i + 1].end`.
  steps: List<Step> = [Step { end: 0, size: 0 }],
  pairs: Int = 0,  // How many samples all those touches have.

  // The list as it is before each touch's changes.
  pub readonly lists: ProofOnly<List<List<Event>>> = proof_only([[]]),
}
  claim @steps.size > 0 and @steps[0].end == 0
  claim @pairs == @steps.sum(step => step.size)

// Replaces the `removed` samples from `at` in the last touch's list with the candidate at
// `start + k`, for each bit k of `added`.
data Change {
  at: Size,
  removed: Size,
  start: Size,
  added: u64,
  inserted: ProofOnly<List<Event>> = proof_only([]),
}

// How many changes there have been, and how many samples they leave in the list.
data Step { end: Size, size: Size }

// Whether the changes turn each of `lists` into the next.
pub spec fn Findings.is_valid(self) -> Bool {
  opaque

  claim if result { @lists.size > 0 and @lists[0].is_empty() }

  @steps.size == @lists.size
    and @lists.size > 0
    and @lists[0].is_empty()
    and (every touch in 0..@steps.size {
      @steps[touch].end <= @changes.size and @steps[touch].size == @lists[touch].size
    })
    and (every touch in 1..@steps.size { @leads_to(touch) })
    and (every change in @changes { change.is_from(@candidates) })
    and fit(@pending(), @last_list().size)
    and @size == edited(@last_list(), @pending()).size
}

// Whether it's between two touches.
pub spec fn Findings.is_settled(self) -> Bool { @is_valid() and @pending().is_empty() }

// Whether the next touch's changes so far turn the last list's first `at` samples into `done`.
pub spec fn Findings.has_made(self, done: [Event], at: Int) -> Bool {
  opaque

  claim if result { 0 <= at <= @last_list().size and done == @made(at) }

  @is_valid() and at <= @last_list().size and fit(@pending(), at) and done == @made(at)
}

pub spec fn Findings.made(self, at: Int) -> [Event] {
  edited(@last_list()[..max(0, min(at, @last_list().size))], @pending())
}

pub spec fn Findings.last_list(self) -> [Event] { @lists.last() else [] }

// The samples that some parts have for the touch before `touch`.
pub spec fn list_before(parts: [Findings], touch: Int) -> [Event] {
  last = parts.last() else return []
  list_before(parts[..parts.size - 1], touch) + (last.lists.get(touch) else [])
}

// Whether each part has a list for a touch.
pub spec fn cover(parts: [Findings], touch: Int) -> Bool {
  every each in parts { each.is_valid() and touch + 1 < each.lists.size }
}

pub fn Findings.new() -> Findings {
  claim result.is_settled() and result.lists.size == 1 and result.candidates.is_empty()

  Findings {}
}

pub fn Findings.is_empty(self) -> Bool {
  claim if result and @is_valid() {
    every list in @lists { list.is_empty() }
  }

  @changes.is_empty()
}

// Records that the block of candidates from `start` had the bits `before` in the last touch's list,
// from `at` on, and has the bits `after` in this one's. A touch's changes have to come in order.
pub inline fn Findings.change_block(edit self, at: Size, start: Size, before: u64, after: u64) {
  require before != after
  spec block = (old @candidates)[min(start, old @candidates.size)..]
  spec done = (old self).made(at)
  spec end = at + before.count_ones()

  claim @candidates == old @candidates and @lists == old @lists
  claim if (old self).has_made(done, at)
      and end <= @last_list().size
      and @last_list()[at..end] == marked(block, before)
      and fits(after, block.size)
      and start <= @candidates.size {
    @has_made(done + marked(block, after), end)
  }

  // Whatever is outside the lowest and the highest bit that differ stays in the list.
  differences = before ^ after
  from_lowest = u64.max_value() <<% differences.trailing_zeros()
  changed = from_lowest & (u64.max_value() >> differences.leading_zeros())
  @size += after.count_ones() - before.count_ones()
  @changes.push(Change {
    at: at + (before & ~from_lowest).count_ones(),
    removed: (before & changed).count_ones(),
    start,
    added: after & changed,
    inserted: proof_only(marked(block, after & changed)),
  })

  prove ~from_lowest & (~from_lowest +% 1) == 0 by bits
  spec to_highest = u64.max_value() >> differences.leading_zeros()
  prove to_highest & (to_highest +% 1) == 0 by bits
  prove before & ~from_lowest == after & ~from_lowest by bits
  prove before & from_lowest & ~to_highest == after & from_lowest & ~to_highest by bits
  proof cut_in_three(block, before, from_lowest, to_highest)
  proof cut_in_three(block, after, from_lowest, to_highest)
  prove if fits(after, block.size) { fits(after & changed, block.size) }
  proof adds_change(
    old self,
    self,
    done,
    at,
    marked(block, before & ~from_lowest),
    marked(block, before & changed),
    marked(block, before & from_lowest & ~to_highest),
  )
}

// Records that this touch keeps none of the last one's samples. Returns how many those were, which
// is where its other changes are.
pub fn Findings.start_over(edit self) -> Size {
  claim @candidates == old @candidates and @lists == old @lists
  claim if (old self).is_settled() { result == @last_list().size and @has_made([], result) }

  if @size > 0 {
    @changes.push(Change { at: 0, removed: @size, start: 0, added: 0 })
  }

  size = replace(edit @size, 0)
  proof if size > 0 { adds_change(old self, self, [], 0, [], @last_list(), []) }
  size
}

pub inline fn Findings.end_touch(edit self) {
  spec end = (old self).last_list().size
  spec done = (old self).made(end)

  claim @candidates == old @candidates and @lists == old @lists + [done]
  claim if (old self).has_made(done, end) { @is_settled() }

  @lists = proof_only(@lists + [edited(@last_list(), @pending())])
  @steps.push(Step { end: @changes.size, size: @size })
  @pairs += @size
}

// Keeps just the candidates that are inserted, if there are far more than pairs. Each spell that's
// all over the pitch has copied every sample within its time limit.
pub inline fn Findings.trim(edit self) {
  claim @lists == old @lists
  claim if (old self).is_settled() {
    @is_settled() and @candidates.size <= 2 * @lists.sum(list => list.size)
  }

  proof counts_pairs(self)
  if @candidates.size <= 2 * @pairs { return }

  @candidates = pack(edit @changes, @candidates)
  proof moves_candidates(old self, self)
}

// Returns the samples that the changes insert, end to end, and points each change at its own.
fn pack(edit changes: [Change], candidates: [Event]) -> List<Event> {
  spec is_sound = every change in old changes { change.is_from(candidates) }

  claim every index, change in changes { change.as_edit() == (old changes)[index].as_edit() }
  claim if is_sound {
    result.size == (old changes).sum(change => change.inserted.size)
      and every change in changes { change.is_from(result) }
  }

  var packed = List<Event>()
  for index in 0..changes.size {
    // The changes that have been moved make the same edits, and the others are untouched.
    invariant every k in 0..index { changes[k].as_edit() == (old changes)[k].as_edit() }
    invariant every k in index..changes.size { identical(changes[k], (old changes)[k]) }
    invariant if is_sound {
      packed.size == (old changes)[..index].sum(change => change.inserted.size)
        and every k in 0..index { changes[k].is_from(packed) }
    }

    spec before = packed
    edit change = changes[index]
    (start, count) = (packed.size, change.added.count_ones())
    packed.grow_by(count, Event { time: 0, id: 0, x: 0, y: 0 })
    copy_marked(edit packed[start..], candidates[change.start..], change.added)
    change.start = start
    change.added = if count == 64 { u64.max_value() } else { (u64(1) << count) - 1 }
    proof marks.is_filter(packed[start..], change.added, 0, _ => true)
    proof stay_from(changes[..index], before, packed)
  }

  packed
}

inline fn Findings.changes_for(self, touch: Size) -> [Change] {
  @changes[@steps[touch].end..@steps[touch + 1].end]
}

// Turns the samples of the touch before `touch` into its own. Each of `parts` covers a stretch of
// the list, in order.
//
// The runs of samples between the changes move at most once. Those that move toward the front go
// first, from the front, and then the others from the back, so none is overwritten before it moves.
pub simd fn update(edit samples: List<Event>, parts: [Findings], touch: Size) {
  claim if cover(parts, touch) and old samples == list_before(parts, touch) {
    samples == list_before(parts, touch + 1)
  }

  spec list = list_before(parts, touch)
  spec all = all_edits(parts, touch)
  spec is_sound = cover(parts, touch) and samples == list
  spec var done = 0
  proof all_edits_fit(parts, touch)

  old_size = samples.size
  var part_start: Size = 0, from: Size = 0, to: Size = 0
  for index, part in parts {
    invariant if is_sound {
      done == all_edits(parts[..index], touch).size
        and part_start == list_before(parts[..index], touch).size
        and edits.is_going_out(samples, list, all, done, from, to)
    }

    proof finds_part(parts, touch, index)
    spec first = done
    for number, change in part.changes_for(touch) {
      invariant samples.size == old_size and done == first + number
      invariant if is_sound { edits.is_going_out(samples, list, all, done, from, to) }

      spec before = samples
      run = part_start + change.at - from
      if to < from and run > 0 { samples.copy_items(from, to, run) }
      proof if is_sound { edits.goes_out(before, samples, list, all, done, from, to) }
      from += run + change.removed
      to += run + change.added.count_ones()
      spec done += 1
    }

    part_start += part.steps[touch].size
  }

  spec moved = samples
  if to < from and from < old_size { samples.copy_items(from, to, old_size - from) }

  new_size = to + old_size - from
  if new_size > old_size {
    samples.grow_to(new_size, Event { time: 0, id: 0, x: 0, y: 0 })
  }

  proof if is_sound { edits.turns_round(moved, samples, list, all, from, to) }

  // From here on, those are the ends of a run.
  (from, to) = (old_size, new_size)
  for index, part in reverse parts {
    invariant if is_sound {
      done == all_edits(parts[..index], touch).size
        and part_start == list_before(parts[..index], touch).size
        and edits.is_coming_back(samples, list, all, done, from, to)
    }

    proof finds_part(parts, touch, index)
    part_start -= part.steps[touch].size
    spec first = all_edits(parts[..index], touch).size
    for number, change in reverse part.changes_for(touch) {
      invariant if is_sound {
        done == first + number and edits.is_coming_back(samples, list, all, done, from, to)
      }

      prove if is_sound {
        0 < done <= all.size
          and all[done - 1] == change.as_edit_from(part_start)
          and change.is_from(part.candidates)
      }

      spec (before, old_from, old_to) = (samples, from, to)
      run = from - (part_start + change.at + change.removed)
      if to > from and run > 0 { samples.copy_items(from - run, to - run, run) }
      spec between = samples
      from -= run + change.removed
      to -= run + change.added.count_ones()
      copy_marked(edit samples[to..], part.candidates[change.start..], change.added)
      proof if is_sound {
        edits.comes_back(before, between, samples, list, all, done, old_from, old_to)
      }

      spec done -= 1
    }
  }

  samples.truncate(new_size)
}

// Copies each of `events` whose bit is set in `mask` to the front of `list`.
inline fn copy_marked(edit list: [Event], events: [Event], mask: u64) {
  spec count = mask.count_ones()

  claim count <= list.size and list[..count] == marked(events, mask)
  claim list[count..] == (old list)[count..]

  // A touch that has little in common with the last often gets a whole block.
  if mask == u64.max_value() {
    list[..64].copy_from(events[..64])
    proof marks.is_filter(events, mask, 0, _ => true)
    return
  }

  var left = mask, at: Size = 0
  while left != 0 {
    invariant at <= list.size and list[..at] + marked(events, left) == marked(events, mask)
    invariant list[at..] == (old list)[at..]

    place = masks.first_set_bit(left)
    events.prefetch(place + 48)  // The candidates are still in a worker's cache.
    list[at] = events[place]
    left = masks.clear_first_set_bit(left)
    at += 1
  }
}
