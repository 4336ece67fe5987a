// Says what some edits make of a list, and where its items are while that's done in place. Only
// proofs use this.

import ./rules { Event }

// Replaces the `removed` items from `at` in the original list.
pub spec data Edit { at: Int, removed: Int, inserted: List<Event> }

// Where the last edit ends in the original list.
pub spec fn old_end(edits: [Edit]) -> Int {
  last = edits.last() else return 0
  last.at + last.removed
}

// Where it ends in the edited one.
pub spec fn new_end(edits: [Edit]) -> Int {
  last = edits.last() else return 0
  earlier = edits[..edits.size - 1]
  new_end(earlier) + (last.at - old_end(earlier)) + last.inserted.size
}

// Whether the edits are in order, don't overlap, and are within the first `size` items.
pub spec fn fit(edits: [Edit], size: Int) -> Bool {
  claim if result { 0 <= old_end(edits) <= size and new_end(edits) >= 0 }

  last = edits.last() else return size >= 0
  last.removed >= 0 and last.at + last.removed <= size and fit(edits[..edits.size - 1], last.at)
}

pub spec fn edited(list: [Event], edits: [Edit]) -> [Event] {
  claim if fit(edits, list.size) { result.size == new_end(edits) + list.size - old_end(edits) }

  last = edits.last() else return list
  if not fit(edits, list.size) { return list }
  edited(list[..last.at], edits[..edits.size - 1]) + last.inserted + list[last.at + last.removed..]
}

pub spec fn shifted(edits: [Edit], offset: Int) -> [Edit] {
  edits.map(each => Edit { ..each, at: each.at + offset })
}

// Whether `memory` has each run of items that the edits keep of `list[..until]`, at its old place
// or its new one, whichever is nearer the front.
pub spec fn is_parked(memory: [Event], list: [Event], edits: [Edit], until: Int) -> Bool {
  (start, place) = (old_end(edits), min(old_end(edits), new_end(edits)))
  0 <= place
    and start <= until <= list.size
    and place + until - start <= memory.size
    and (every i in place..place + until - start { memory[i] == list[i - place + start] })
    and (edits.is_empty()
      or is_parked(memory, list, edits[..edits.size - 1], edits[edits.size - 1].at))
}

// The runs are all in front of where they'll end, so memory after that is free.
pub proof fn stays_parked(
  before: [Event],
  after: [Event],
  list: [Event],
  edits: [Edit],
  until: Int,
) {
  spec end = min(until, new_end(edits) + until - old_end(edits))

  decreases edits.size

  claim if fit(edits, until)
      and is_parked(before, list, edits, until)
      and end <= after.size
      and (every i in 0..min(end, before.size) { after[i] == before[i] }) {
    is_parked(after, list, edits, until)
  }

  if edits.last() is some(last) {
    stays_parked(before, after, list, edits[..edits.size - 1], last.at)
  }
}

pub proof fn first_ones_fit(edits: [Edit], size: Int, count: Int) {
  require 0 <= count < edits.size
  decreases edits.size
  claim if fit(edits, size) {
    fit(edits[..count + 1], size) and fit(edits[..count], edits[count].at)
  }

  if count < edits.size - 1 {
    first_ones_fit(edits[..edits.size - 1], edits[edits.size - 1].at, count)
  }
}

// Edits leave alone whatever comes after them.
pub proof fn keep_the_rest(list: [Event], edits: [Edit], at: Int) {
  require 0 <= at <= list.size
  claim if fit(edits, at) {
    fit(edits, list.size) and edited(list, edits) == edited(list[..at], edits) + list[at..]
  }
}

pub proof fn keep_what_they_insert(edits: [Edit], size: Int) {
  decreases edits.size
  claim if fit(edits, size) { edits.sum(each => each.inserted.size) <= new_end(edits) }

  if edits.last() is some(last) { keep_what_they_insert(edits[..edits.size - 1], last.at) }
}

// Two lists that are edited separately can be edited as one.
pub proof fn join(first: [Event], early: [Edit], second: [Event], late: [Edit]) {
  spec both = early + shifted(late, first.size)

  decreases late.size

  claim if fit(early, first.size) and fit(late, second.size) {
    fit(both, first.size + second.size)
      and edited(first + second, both) == edited(first, early) + edited(second, late)
  }

  if late.last() is some(last) {
    if fit(late, second.size) { join(first, early, second[..last.at], late[..late.size - 1]) }
  }
}

// Whether `after` is `before` with `count` items copied from one place to another.
pub spec fn is_copy(before: [Event], after: [Event], from: Int, to: Int, count: Int) -> Bool {
  before.size <= after.size and every i in 0..before.size {
    if to <= i < to + count { before.get(i - to + from) == after[i] } else { after[i] == before[i] }
  }
}

// The first pass has parked the runs before `done` of the edits, and hasn't touched the others.
pub spec fn is_going_out(
  memory: [Event],
  list: [Event],
  edits: [Edit],
  done: Int,
  from: Int,
  to: Int,
) -> Bool {
  opaque

  0 <= done <= edits.size
    and fit(edits, list.size)
    and memory.size == list.size
    and from == old_end(edits[..done])
    and to == new_end(edits[..done])
    and 0 <= from <= list.size
    and (every i in from..list.size { memory[i] == list[i] })
    and is_parked(memory, list, edits[..done], from)
}

pub proof fn goes_out(
  before: [Event],
  after: [Event],
  list: [Event],
  edits: [Edit],
  done: Int,
  from: Int,
  to: Int,
) {
  require is_going_out(before, list, edits, done, from, to), 0 <= done < edits.size

  spec next = edits[done]
  spec run = next.at - from

  require after.size == before.size
  require is_copy(before, after, from, to, if to < from { run } else { 0 })

  claim is_going_out(
    after,
    list,
    edits,
    done + 1,
    next.at + next.removed,
    to + run + next.inserted.size,
  )

  first_ones_fit(edits, list.size, done)
  parks_a_run(before, after, list, edits[..done], next.at)
}

proof fn parks_a_run(before: [Event], after: [Event], list: [Event], edits: [Edit], until: Int) {
  spec from = old_end(edits)
  spec to = new_end(edits)

  require fit(edits, until), until <= list.size, before.size == list.size
  require is_parked(before, list, edits, from), every i in from..list.size { before[i] == list[i] }
  require is_copy(before, after, from, to, if to < from { until - from } else { 0 })

  claim is_parked(after, list, edits, until)

  stays_parked(before, after, list, edits, from)
}

// The second pass has finished all that's after `to`, and the runs before that are still parked.
pub spec fn is_coming_back(
  memory: [Event],
  list: [Event],
  edits: [Edit],
  done: Int,
  from: Int,
  to: Int,
) -> Bool {
  opaque

  whole = edited(list, edits)
  0 <= done <= edits.size
    and 0 <= from <= list.size
    and fit(edits[..done], from)
    and 0 <= to <= whole.size <= memory.size
    and whole[..to] == edited(list[..from], edits[..done])
    and (every i in to..whole.size { memory[i] == whole[i] })
    and is_parked(memory, list, edits[..done], from)
}

pub proof fn turns_round(
  before: [Event],
  after: [Event],
  list: [Event],
  edits: [Edit],
  from: Int,
  to: Int,
) {
  spec size = to + list.size - from

  require is_going_out(before, list, edits, edits.size, from, to), size <= after.size
  require is_copy(before, after, from, to, if to < from { list.size - from } else { 0 })

  claim is_coming_back(after, list, edits, edits.size, list.size, size)
  claim edited(list, edits).size == size

  parks_a_run(before, after, list, edits, list.size)
}

pub proof fn comes_back(
  before: [Event],
  between: [Event],
  after: [Event],
  list: [Event],
  edits: [Edit],
  done: Int,
  from: Int,
  to: Int,
) {
  require is_coming_back(before, list, edits, done, from, to), 0 < done <= edits.size

  spec last = edits[done - 1]
  spec run = from - (last.at + last.removed)
  spec place = to - run - last.inserted.size

  require is_copy(before, between, from - run, to - run, if to > from { run } else { 0 })
  require after.size == between.size
  require every i in 0..after.size {
    after[i] == if place <= i < to - run { last.inserted[i - place] } else { between[i] }
  }

  claim is_coming_back(after, list, edits, done - 1, last.at, place)

  earlier = edits[..done - 1]
  stays_parked(before, after, list, earlier, last.at)
}
