fn whole_match(seconds: Size, rate: Rate, seed: Int) -> Chunk {
  var game = Match.new(seconds, rate, seed), all = Chunk {}
  while game.next() is some(chunk) {
    all.touches.extend(chunk.touches)
    all.samples.extend(chunk.samples)
  }

  all
}

test "every player is sampled at every tick, and stays on the pitch" (seed: u8) {
  feeds = whole_match(seconds: 120, rate: 2, seed)
  expect feeds.samples.size == 120 * 2 * 22
  expect feeds.samples.all(sample => -5250 <= sample.x <= 5250 and -3400 <= sample.y <= 3400)
}

test "a match is the same whether it's read in chunks, in frames or at once" {
  var game = Match.new(seconds: 10, rate: 25, seed: 1), frames = List<Chunk>()
  while game.next_frames(1) is some(frame) { frames.push(frame) }

  recording = Match.new(seconds: 10, rate: 25, seed: 1).recording()
  expect frames.all(frame => frame.samples.size == 22)
  expect frames.flat_map(frame => frame.samples) == recording.samples
  expect whole_match(seconds: 10, rate: 25, seed: 1).samples == recording.samples
}

test "each touch is paired with the player who made it" {
  feeds = whole_match(seconds: 30, rate: 7, seed: 1)
  pairings =
    handshake.join(feeds.touches, feeds.samples, handshake.Limits { time: 0, distance: 50 })
  expect pairings.size > 50
  expect pairings.all(pairing => pairing.samples.any(sample => sample.id == pairing.touch.id))
}
