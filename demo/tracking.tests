fn whole_match(seconds: Size, rate: Rate, seed: Int) -> Chunk {
  var game = Match.new(seconds, rate, seed), all = Chunk {}
  while game.next() is some(chunk) {
    all.touches.extend(chunk.touches)
    all.samples.extend(chunk.samples)
  }

  all
}

test "every player is sampled at every tick, and stays on the pitch" (seed: u8) {
  feeds = whole_match(seconds: 120, rate: 2, seed)
  expect feeds.samples.size == 120 * 2 * 22
  expect feeds.samples.all(sample => -5250 <= sample.x <= 5250 and -3400 <= sample.y <= 3400)
}

test "each touch is paired with the player who made it" {
  feeds = whole_match(seconds: 30, rate: 7, seed: 1)
  pairings =
    handshake.join(feeds.touches, feeds.samples, handshake.Limits { time: 0, distance: 50 })
  expect pairings.size > 50
  expect pairings.all(pairing => pairing.samples.any(sample => sample.id == pairing.touch.id))
}
