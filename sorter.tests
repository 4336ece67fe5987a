import random
import ./chunks { Checker, Chunk, last_chunk }
import ./model

fn Sorter.sorted(edit self, take checked: CheckedChunk) -> List<Event> { @sort(checked).samples }

test "each chunk brings out just the samples that are due, with ties as they were given" (
  seed: u32,
) {
  var rng = random.new(seed), given = List<Event>(), sent = List<Event>()
  allowance = model.some_allowance(edit rng)
  game = model.crowded_game(edit rng, 60).lagging(allowance, edit rng)

  var checker = Checker.new(allowance), sorter = Sorter.new(allowance)
  for samples in game.samples.chunks(rng.between(1, 20)) {
    checked = checker.check(Chunk { samples })
    given.extend(samples)
    sent.extend(sorter.sorted(checked))
    expect sent == model.in_time_order(given).filter(sample => sample.time <= checked.samples_until)
  }

  expect sent + sorter.sorted(last_chunk()) == model.in_time_order(given)
}

test "a promise brings out samples that the allowance would hold" {
  samples = [1000, 998, 995].map(time => Event { time, id: 0, x: 0, y: 0 })
  var checker = Checker.new(allowance: 10), sorter = Sorter.new(allowance: 10)
  expect sorter.sorted(checker.check(Chunk { samples })).is_empty()
  expect sorter.sorted(checker.check(Chunk { no_sample_before: 998 })) == [samples[2], samples[1]]
}

test "a deadline stops a sorter that has many samples to bring out" {
  samples = List.filled(samples_per_yield + 1, Event { time: 0, id: 0, x: 0, y: 0 })
  var checker = Checker.new(allowance: 1), sorter = Sorter.new(allowance: 1)
  expect sorter.sorted(checker.check(Chunk { samples })).is_empty()
  expect tasks.limit_waits(1s, () => {
    _ = tasks.sleep(1h)
    sorter.sorted(last_chunk())
  }) fails tasks.CancelReason.timed_out
}

test "a deadline stops a sorter that has many samples to take in" {
  samples = List.filled(samples_per_yield, Event { time: 0, id: 0, x: 0, y: 0 })
  var checker = Checker.new(allowance: 1), sorter = Sorter.new(allowance: 1)
  expect tasks.limit_waits(1s, () => {
    _ = tasks.sleep(1h)
    sorter.sorted(checker.check(Chunk { samples }))
  }) fails tasks.CancelReason.timed_out
}
