import random
import ./model
import ./rules { Limits }

fn reported(game: model.Game, listing: Listing) -> List<Report> {
  game.pairings().map(pairing => {
    var nearby = Nearby.new(pairing.touch)
    nearby.add_pairs(pairing.samples)
    listing.report(nearby)
  })
}

test "a touch's pairs boil down to the plain report" (seed: u32) {
  var rng = random.new(seed)
  game = model.crowded_game(edit rng, 60).among_players(edit rng)
  listing = model.some_listing(edit rng)
  expect reported(game, listing) == game.reports(listing)
}

test "any times, ids, positions, limits and teams give the plain report" (
  any_game: model.Game,
  listing: Listing,
) {
  game = model.Game { ..any_game, samples: model.in_time_order(any_game.samples) }
  expect reported(game, listing) == game.reports(listing)
}

test "the sample nearest in time is found at both ends of time" {
  times = [Int.min_value(), Int.min_value() + 1, -1, 0, Int.max_value() - 1, Int.max_value()]
  events = times.map(time => Event { time, id: 0, x: 0, y: 0 })
  limits = Limits { time: Int.max_value(), distance: 0 }
  reports = reported(model.Game { touches: events, samples: events, limits }, Listing {})
  expect reports.map(report => report.entries[0].closest) == events
}
