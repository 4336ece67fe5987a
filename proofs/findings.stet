part of findings

spec fn Change.is_from(self, candidates: [Event]) -> Bool {
  @start <= candidates.size
    and fits(@added, candidates.size - @start)
    and @inserted == marked(candidates[@start..], @added)
}

spec fn Change.as_edit(self) -> Edit { Edit { at: @at, removed: @removed, inserted: @inserted } }

spec fn Change.as_edit_from(self, offset: Int) -> Edit { Edit { ..@as_edit(), at: @at + offset } }

spec fn edits_among(changes: [Change], from: Int, to: Int) -> [Edit] {
  if not (0 <= from <= to <= changes.size) { return [] }
  changes[from..to].map(change => change.as_edit())
}

spec fn Findings.end_of(self, touch: Int) -> Int { @steps.get(touch)?.end else 0 }

spec fn Findings.edits_for(self, touch: Int) -> [Edit] {
  edits_among(@changes, @end_of(touch), @end_of(touch + 1))
}

// The edits for a touch that hasn't ended yet.
spec fn Findings.pending(self) -> [Edit] {
  edits_among(@changes, @end_of(@steps.size - 1), @changes.size)
}

// Whether the changes before a step make its list from the one before.
spec fn Findings.leads_to(self, step: Int) -> Bool {
  0 < step < @lists.size
    and @end_of(step - 1) <= @end_of(step)
    and fit(@edits_for(step - 1), @lists[step - 1].size)
    and @lists[step] == edited(@lists[step - 1], @edits_for(step - 1))
}

proof fn cut_in_three(block: [Event], mask: u64, from: u64, to: u64) {
  require ~from & (~from +% 1) == 0, to & (to +% 1) == 0
  claim marked(block, mask)
    == marked(block, mask & ~from)
      + marked(block, mask & (from & to))
      + marked(block, mask & from & ~to)

  marks.split(block, mask & from, to)
  prove mask & (from & to) == mask & from & to by bits
}

pub proof fn starts_a_touch(found: Findings) {
  claim if found.is_settled() { found.has_made([], 0) }
}

// The samples that no change removes stay in the list.
pub proof fn keeps(found: Findings, done: [Event], at: Int, end: Int) {
  claim if found.has_made(done, at) and 0 <= at <= end <= found.last_list().size {
    found.has_made(done + found.last_list()[at..end], end)
  }
}

pub proof fn adds_candidates(before: Findings, after: Findings) {
  require identical(after, Findings { ..before, candidates: after.candidates })
  require before.candidates.is_prefix_of(after.candidates)
  claim if before.is_valid() { after.is_valid() }

  stay_from(before.changes, before.candidates, after.candidates)
}

proof fn stay_from(changes: [Change], candidates: [Event], longer: [Event]) {
  require candidates.is_prefix_of(longer)
  claim every change in changes {
    if change.is_from(candidates) { change.is_from(longer) }
  } by {
    marks.ignores_later_events(candidates[change.start..], longer[change.start..], change.added)
  }
}

// It doesn't matter where the changes get their samples from.
proof fn moves_candidates(before: Findings, after: Findings) {
  require identical(after, Findings {
    ..before,
    candidates: after.candidates,
    changes: after.changes,
  })

  require after.changes.size == before.changes.size
  require every index, change in after.changes {
    change.as_edit() == before.changes[index].as_edit()
  }

  claim if before.is_settled()
      and every change in after.changes { change.is_from(after.candidates) } {
    after.is_settled()
  }

  if not before.is_settled() { return }
  prove every step in 1..before.steps.size { after.leads_to(step) } by {
    prove after.edits_for(step - 1) == before.edits_for(step - 1)
  }
}

// Each sample that a change inserts is one of its touch's pairs.
proof fn counts_pairs(found: Findings) {
  claim if found.is_settled() {
    found.pairs == found.lists.sum(list => list.size)
      and found.changes.sum(change => change.inserted.size) <= found.pairs
      and every change in found.changes { change.is_from(found.candidates) }
  }

  if found.is_settled() { counts_pairs_until(found, found.steps.size - 1) }
}

proof fn counts_pairs_until(found: Findings, step: Int) {
  require found.is_valid(), 0 <= step < found.steps.size
  decreases step

  spec pairs = found.steps[..step + 1].sum(each => each.size)

  claim pairs == found.lists[..step + 1].sum(list => list.size)
  claim found.changes[..found.end_of(step)].sum(change => change.inserted.size) <= pairs

  if step > 0 {
    counts_pairs_until(found, step - 1)
    prove found.leads_to(step)
    edits.keep_what_they_insert(found.edits_for(step - 1), found.lists[step - 1].size)
    prove found.changes[..found.end_of(step)]
      == found.changes[..found.end_of(step - 1)]
        + found.changes[found.end_of(step - 1)..found.end_of(step)]
  }
}

// A change replaces `gone`, which is between `front` and `back` in the last list.
proof fn adds_change(
  before: Findings,
  after: Findings,
  done: [Event],
  at: Int,
  front: [Event],
  gone: [Event],
  back: [Event],
) {
  require after.changes.size == before.changes.size + 1

  spec change = after.changes[before.changes.size]
  spec end = at + front.size + gone.size + back.size

  require identical(after, Findings { ..before, changes: after.changes, size: after.size })
  require before.changes.is_prefix_of(after.changes)

  claim if before.has_made(done, at)
      and 0 <= at
      and end <= before.last_list().size
      and before.last_list()[at..end] == front + gone + back
      and change.at == at + front.size
      and change.removed == gone.size
      and change.is_from(before.candidates)
      and after.size == before.size + change.inserted.size - gone.size {
    after.has_made(done + front + change.inserted + back, end)
  }

  list = before.last_list()
  if not (before.has_made(done, at)
      and 0 <= at
      and end <= list.size
      and list[at..end] == front + gone + back
      and change.at == at + front.size
      and change.removed == gone.size
      and change.is_from(before.candidates)
      and after.size == before.size + change.inserted.size - gone.size) {
    return
  }

  prove after.pending() == before.pending() + [change.as_edit()]
  prove every step in 1..before.steps.size { after.leads_to(step) } by {
    prove after.edits_for(step - 1) == before.edits_for(step - 1)
  }

  edits.keep_the_rest(list[..change.at], before.pending(), at)
  prove list[at..change.at] == front and list[change.at + gone.size..end] == back
  prove fit(after.pending(), end)
  prove after.is_valid()
}

// All the parts' edits for a touch, as edits of one list.
spec fn all_edits(parts: [Findings], touch: Int) -> [Edit] {
  last = parts.last() else return []
  earlier = parts[..parts.size - 1]
  all_edits(earlier, touch) + shifted(last.edits_for(touch), list_before(earlier, touch).size)
}

proof fn all_edits_fit(parts: [Findings], touch: Size) {
  decreases parts.size
  claim if cover(parts, touch) {
    fit(all_edits(parts, touch), list_before(parts, touch).size)
      and edited(list_before(parts, touch), all_edits(parts, touch))
        == list_before(parts, touch + 1)
  }

  if cover(parts, touch) and parts.last() is some(last) {
    earlier = parts[..parts.size - 1]
    all_edits_fit(earlier, touch)
    edits.join(
      list_before(earlier, touch),
      all_edits(earlier, touch),
      last.lists[touch],
      last.edits_for(touch),
    )
  }
}

// Whether `all` has a part's changes from `first` on, for a list that begins at `offset`.
spec fn Findings.lines_up(self, touch: Int, all: [Edit], first: Int, offset: Int) -> Bool {
  0 <= first
    and 0 <= @end_of(touch) <= @end_of(touch + 1) <= @changes.size
    and first + @end_of(touch + 1) - @end_of(touch) <= all.size
    and every index in @end_of(touch)..@end_of(touch + 1) {
      all[first + index - @end_of(touch)] == @changes[index].as_edit_from(offset)
        and @changes[index].is_from(@candidates)
    }
}

proof fn finds_part(parts: [Findings], touch: Size, index: Int) {
  require 0 <= index < parts.size

  spec this = parts[index]
  spec first = all_edits(parts[..index], touch).size
  spec offset = list_before(parts[..index], touch).size

  claim if cover(parts, touch) {
    this.lines_up(touch, all_edits(parts, touch), first, offset)
      and touch + 1 < this.steps.size
      and all_edits(parts[..index + 1], touch).size
        == first + this.end_of(touch + 1) - this.end_of(touch)
      and list_before(parts[..index + 1], touch).size == offset + this.steps[touch].size
  }
}
