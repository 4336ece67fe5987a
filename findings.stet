// Carries the pairs that the workers find to the reporter.
//
// A touch is near nearly the same samples as the touch before it. So a worker only records how each
// touch's list of samples differs from the last, and the reporter edits one list in place. That
// list stays in its cache, and the pairs themselves never cross between cores.

import masks
import ./rules { Event }

// What one worker found for a batch of touches, which is its part of each touch's list.
pub type Findings {
  pub candidates: List<Event> = [],  // The samples that changes can insert, in time order.
  changes: List<Change> = [],
  size: Size = 0,  // How many samples those leave in the list.

  // Touch i has the changes from `steps[i].end` to `steps[i + 1].end`.
  steps: List<Step> = [Step { end: 0, size: 0 }],
}

// Replaces the `removed` samples from `at` in the last touch's list with the candidate at
// `start + k`, for each bit k of `added`.
data Change { at: Size, removed: Size, start: Size, added: u64 }

// How many changes there have been, and how many samples they leave in the list.
data Step { end: Size, size: Size }

pub fn Findings.new() -> Findings { Findings {} }

pub fn Findings.is_empty(self) -> Bool { @changes.is_empty() }

// Records that the block of candidates from `start` had the bits `before` in the last touch's list,
// from `at` on, and has the bits `after` in this one's. A touch's changes have to come in order.
pub inline fn Findings.change_block(edit self, at: Size, start: Size, before: u64, after: u64) {
  require before != after

  // Whatever is outside the lowest and the highest bit that differ stays in the list.
  differences = before ^ after
  from_lowest = u64.max_value() <<% differences.trailing_zeros()
  changed = from_lowest & (u64.max_value() >> differences.leading_zeros())
  @size += after.count_ones() - before.count_ones()
  @changes.push(Change {
    at: at + (before & ~from_lowest).count_ones(),
    removed: (before & changed).count_ones(),
    start,
    added: after & changed,
  })
}

// Records that this touch keeps none of the last one's samples. Returns how many those were, which
// is where its other changes are.
pub fn Findings.start_over(edit self) -> Size {
  if @size > 0 {
    @changes.push(Change { at: 0, removed: @size, start: 0, added: 0 })
  }

  replace(edit @size, 0)
}

pub inline fn Findings.end_touch(edit self) {
  @steps.push(Step { end: @changes.size, size: @size })
}

inline fn Findings.changes_for(self, touch: Size) -> [Change] {
  @changes[@steps[touch].end..@steps[touch + 1].end]
}

// Turns the samples of the touch before `touch` into its own. Each of `parts` covers a stretch of
// the list, in order.
//
// The runs of samples between the changes move at most once. Those that move toward the front go
// first, from the front, and then the others from the back, so none is overwritten before it moves.
pub simd fn update(edit samples: List<Event>, parts: [Findings], touch: Size) {
  old_size = samples.size
  var part_start: Size = 0, from: Size = 0, to: Size = 0
  for part in parts {
    for change in part.changes_for(touch) {
      run = part_start + change.at - from
      if to < from and run > 0 { samples.copy_items(from, to, run) }
      from += run + change.removed
      to += run + change.added.count_ones()
    }

    part_start += part.steps[touch].size
  }

  if to < from and from < old_size { samples.copy_items(from, to, old_size - from) }

  new_size = to + old_size - from
  if new_size > old_size {
    samples.grow_to(new_size, Event { time: 0, id: 0, x: 0, y: 0 })
  }

  // From here on, those are the ends of a run.
  (from, to) = (old_size, new_size)
  for part in reverse parts {
    part_start -= part.steps[touch].size
    for change in reverse part.changes_for(touch) {
      run = from - (part_start + change.at + change.removed)
      if to > from and run > 0 { samples.copy_items(from - run, to - run, run) }
      from -= run + change.removed
      to -= run + change.added.count_ones()
      copy_marked(edit samples[to..], part.candidates[change.start..], change.added)
    }
  }

  samples.truncate(new_size)
}

// Copies each of `events` whose bit is set in `mask` to the front of `list`.
inline fn copy_marked(edit list: [Event], events: [Event], mask: u64) {
  // A touch that has little in common with the last often gets a whole block.
  if mask == u64.max_value() {
    list[..64].copy_from(events[..64])
    return
  }

  var left = mask, at: Size = 0
  while left != 0 {
    place = masks.first_set_bit(left)
    events.prefetch(place + 48)  // The candidates are still in a worker's cache.
    list[at] = events[place]
    left = masks.clear_first_set_bit(left)
    at += 1
  }
}
