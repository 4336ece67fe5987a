part of tracks

// Whether some samples are one player's, in order.
spec fn is_track(samples: [Event]) -> Bool {
  samples.size > 0 and in_order(samples) and every sample in samples { sample.id == samples[0].id }
}

spec fn is_tracked(candidates: [Event], id: Int) -> Bool {
  own(candidates, id).size >= shortest_track
}

spec fn untracked_in(candidates: [Event]) -> [Event] {
  candidates.filter(sample => not is_tracked(candidates, sample.id))
}

// Whether a touch has taken in its pairs in a track.
spec fn has_followed(after: Nearby, before: Nearby, track: [Event], limits: Limits) -> Bool {
  track.size > 0
    and after.has_added_one(
      before,
      track[0].id,
      summary_of(before.touch, paired(before.touch, track, limits)),
    )
}

// Whether the first `count` touches have, and the others are as they were.
spec fn have_followed(
  after: [Nearby],
  before: [Nearby],
  count: Int,
  track: [Event],
  limits: Limits,
) -> Bool {
  after.size == before.size and every k in 0..after.size {
    if k < count {
      has_followed(after[k], before[k], track, limits)
    } else {
      identical(after[k], before[k])
    }
  }
}

// A player's entry once a touch has taken in his candidates.
spec fn with_track(
  before: Nearby,
  id: Int,
  candidates: [Event],
  limits: Limits,
) -> summaries.Summary? {
  summaries.merged(
    before.touch,
    before.summary(id),
    summary_of(before.touch, paired(before.touch, own(candidates, id), limits)),
  )
}

// Whether each touch has taken in all the tracks, and nothing else.
spec fn have_tracks(
  after: [Nearby],
  before: [Nearby],
  candidates: [Event],
  limits: Limits,
) -> Bool {
  after.size == before.size and every k in 0..after.size {
    after[k].touch == before[k].touch and every id: Int {
      after[k].summary(id)
        == if is_tracked(candidates, id) {
          with_track(before[k], id, candidates, limits)
        } else {
          before[k].summary(id)
        }
    }
  }
}

// Whether none of its three places has gone too far for the next touch.
spec fn Window.is_behind(self, next: Event?, track: [Event], limits: Limits) -> Bool {
  touch = next else return true
  @first <= track.size
    and @middle <= track.size
    and @end <= track.size
    and (every k in 0..@first { track[k].time < touch.time - limits.time })
    and (every k in 0..@middle { track[k].time < touch.time })
    and every k in 0..@end { track[k].time <= touch.time + limits.time }
}

spec fn Window.fits(self, touch: Event, track: [Event], limits: Limits) -> Bool {
  @first <= @middle <= @end <= track.size and every k in 0..track.size {
    (k < @first) == (track[k].time < touch.time - limits.time)
      and (k < @middle) == (track[k].time < touch.time)
      and (k < @end) == (track[k].time <= touch.time + limits.time)
  }
}

spec fn Offsets.square_at(self, at: Int, touch: Event) -> Int {
  sum_of_squares(
    (@values.get(2 * at) else 0) - (touch.x - @area.x.low),
    (@values.get(2 * at + 1) else 0) - (touch.y - @area.y.low),
  )
}

proof fn keeps_order(candidates: [Event], id: Int) {
  claim if in_order(candidates) {
    in_order(own(candidates, id)) and in_order(untracked_in(candidates))
  }
}

// A pair's squared distance fits in its entry.
proof fn are_in_reach(touch: Event, samples: [Event], limits: Limits) {
  claim every sample in paired(touch, samples, limits) { square(touch, sample) <= u64.max_value() }
}

// The untracked candidates are all those of the players who have no track.
proof fn own_untracked(candidates: [Event], count: Int, id: Int) {
  require 0 <= count <= candidates.size
  decreases count
  claim own(candidates[..count].filter(sample => not is_tracked(candidates, sample.id)), id)
    == if is_tracked(candidates, id) { [] } else { own(candidates[..count], id) }

  if count > 0 { own_untracked(candidates, count - 1, id) }
}

proof fn adds_the_rest(
  before: [Nearby],
  tracked: [Nearby],
  after: [Nearby],
  candidates: [Event],
  limits: Limits,
) {
  spec untracked = untracked_in(candidates)

  require have_tracks(tracked, before, candidates, limits)
  require have_added(after, tracked, untracked, limits)
    or untracked.is_empty() and identical(after, tracked)

  claim have_added(after, before, candidates, limits)

  prove every k in 0..after.size {
    every id: Int {
      after[k].summary(id) == summaries.merged(
        before[k].touch,
        before[k].summary(id),
        summary_for(id, before[k].touch, paired(before[k].touch, candidates, limits)),
      )
    }
  } by {
    own_untracked(candidates, candidates.size, id)
    summaries.pairs_own(before[k].touch, untracked, id, limits)
    prove after[k].summary(id) == summaries.merged(
      before[k].touch,
      tracked[k].summary(id),
      summary_for(id, before[k].touch, paired(before[k].touch, untracked, limits)),
    )
  }
}
