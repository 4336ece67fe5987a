import random
import ./events { at }
import ./model { Game }
import ./reports { Listing, Report }

// The samples are met in two stages, as they would be in two workers.
fn searched(game: Game, cut: Size = 0, stretch_size: Size = 100) -> List<Report> {
  var nearby = game.touches.map(Nearby.new)
  for share in [game.samples[..cut], game.samples[cut..]] {
    stretches = share.chunks(stretch_size).map(samples => Stretch { samples })
    find_players(game.touches, stretches, game.limits, edit nearby)
  }

  nearby.map(players => Listing {}.report(players))
}

fn check(game: Game, edit rng: random.Rng) {
  found = searched(game, rng.between(0, game.samples.size), rng.between(1, 300))
  expect found == game.reports(Listing {})
}

// Returns enough copies of each event for a spell, or for a track.
fn repeated(events: [Event], copies: Size) -> List<Event> {
  events.flat_map(event => List.filled(copies, event))
}

test "tracked and untracked players with many ties give the plain reports" (seed: u32) {
  var rng = random.new(seed), game = model.crowded_game(edit rng, 300).among_players(edit rng)
  game.touches.retain(_ => rng.chance(0.2))
  check(game, edit rng)
}

test "long spells at any scale give the plain reports" (seed: u32) {
  var rng = random.new(seed), game = model.roaming_game(edit rng, 300).among_players(edit rng)
  game.touches.retain(_ => rng.chance(0.3))
  check(game, edit rng)
}

test "tracks with any times, positions and limits give the plain reports" (
  any_game: Game,
  seed: u32,
) {
  var rng = random.new(seed)
  game = Game {
    touches: repeated(model.in_time_order(any_game.touches).first_items(5), shortest_spell),
    samples: repeated(model.in_time_order(any_game.samples).first_items(10), shortest_track / 2),
    limits: any_game.limits,
  }

  check(game.among_players(edit rng), edit rng)
}

test "a track's distances are exact on either side of the largest small area, and on the widest" {
  distance = each(0, 1, 16_383, 16_384, Int(u32.max_value()))
  far = each(0, 1, 32_766, 32_767, 32_768, Int(u32.max_value()))
  low = Int(i32.min_value()) + each(0, 20_000)
  places = [-distance - 1, -distance, 0, 1, far, far + distance, far + distance + 1].filter_map(
    place => i32.of(low + place)
  )
  samples = places.flat_map(x => places.map(y => at(0, x, y)))
  corner = i32.of(low + far) else i32.max_value()
  game = Game {
    touches: repeated([at(0, i32(low), i32(low)), at(0, corner, corner)], shortest_spell),
    samples: repeated(samples, shortest_track.ceil_div(4)),
    limits: Limits { time: 0, distance: u32(distance) },
  }

  expect searched(game) == game.reports(Listing {})
}

test "a track's nearest sample in time is found at both ends of time" {
  times = [Int.min_value(), Int.min_value() + 1, -1, 0, 1, Int.max_value() - 1, Int.max_value()]
  game = Game {
    touches: times.map(time => at(time)),
    samples: repeated([0, 2, 4, 6].map(k => at(times[k])), shortest_track),
    limits: Limits { time: each(1, Int.max_value()), distance: 0 },
  }

  expect searched(game) == game.reports(Listing {})
}

test "a spell that's cut for its length loses no touch" {
  touches = List.filled_by(longest_spell + 5, k => at(k / 30))
  samples = List.filled_by(40, time => at(time))
  game = Game { touches, samples, limits: Limits { time: 33, distance: 0 } }
  expect searched(game) == game.reports(Listing {})
}
