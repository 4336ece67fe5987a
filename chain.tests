// Runs a whole chain on one thread. The test chooses when each station works and when each message
// arrives, so batches cross in transit far more often than they do between real threads.

import random
import ./batches { Form, Pairing, Part }
import ./chunks { Checker, Chunk }
import ./feeder { Feeder }
import ./links { Message, Outbox }
import ./model { Game }
import ./reports { Listing, Report }
import ./rules { Event, Frontier, Limits, start_of_time }
import ./sizes { Options, Sizes }
import ./sketch { Sketch }
import ./sorter { Sorter }
import ./worker { Worker }
import ./pieces

// The messages that are on their way from one station to another. `sent` counts the batches that
// went this way, and `acknowledged` the acknowledgments that came back for them.
type Wire {
  messages: Deque<Message> = Deque(),
  sent: Int = 0,
  acknowledged: Int = 0,
  promised: Frontier = start_of_time,  // The frontier of the last batch of touches.
}

// What a chain has reported. It only has the list for its own form.
data Answers { pairings: List<Pairing> = [], reports: List<Report> = [] }

fn answers(game: Game, form: Form) -> Answers {
  match form {
    :pairs => Answers { pairings: game.pairings() }
    :players => Answers { reports: game.reports(Listing {}) }
  }
}

type Chain {
  options: Options,
  form: Form,
  checker: Checker = Checker.new(),
  sorter: Sorter = Sorter.new(allowance: 0),
  feeder: Feeder,
  workers: List<Worker>,
  wires: Map<(Int, Int), Wire> = Map(),
  reported: Answers = Answers {},
  pairs_passed: List<Int>,  // How many pairs each station has passed to its right.
  rng: random.Rng,
  speeds: List<Int>,  // How many steps each station takes in a turn, so that some run far ahead.
}

fn Chain.new(
  limits: Limits,
  options: Options,
  seed: Int,
  form: Form,
  recording: [Event] = [],
) -> Chain {
  var rng = random.new(seed)
  speeds = List.filled_by(options.workers + 1, _ => [1, 1, 2, 9][rng.below(4)])
  Chain {
    options,
    form,
    feeder: Feeder.new(limits, Sizes.of(options), recording, form),
    workers: List.filled_by(options.workers, k => {
      Worker.new(limits, k + 1, options.workers, options.room, recording)
    }),
    pairs_passed: List.filled(options.workers + 1, 0),
    rng,
    speeds,
  }
}

fn Chain.give(edit self, chunk: Chunk) { @feeder.add(@sorter.sort(@checker.check(chunk))) }

// Lets one station take a step, and returns whether it sent anything.
fn Chain.step(edit self, station: Size) -> Bool {
  var outbox = Outbox.new()
  if station == 0 {
    @feeder.step(edit outbox)
  } else {
    @workers[station - 1] = @workers[station - 1].step(edit outbox)
  }

  for message in outbox.messages { @post(station, message) }
  not outbox.messages.is_empty()
}

fn Chain.post(edit self, sender: Size, message: Message) {
  destination = message.destination(sender, @options.workers)
  if message is :touches(batch) {
    @pairs_passed[sender] += match @form {
      :pairs => model.pairings_of(batch).sum(pairing => pairing.samples.size)
      :players =>
        model.reports_of(batch, Listing {}).sum(report => report.entries.sum(entry => entry.count))
    }
  }

  // The feeder sends both streams to a lone worker, and each has its own room.
  edit wire = @wires.get_or_insert(route(sender, destination, message), Wire {})
  wire.messages.push_back(message)
  if message is :touches(_) | :samples(_) {
    wire.sent += 1
    expect wire.sent - wire.acknowledged <= @options.room
  }

  // A false promise only loses a pair on some schedules, so it's caught where it's broken.
  if message is :touches(batch) {
    expect batch.until >= wire.promised and batch.touches.all(touch => touch.time >= wire.promised)
    wire.promised = batch.until
  }
}

// The feeder's end of the samples' link is called station -1.
fn route(sender: Int, destination: Int, message: Message) -> (Int, Int) {
  if message is :samples(_) and sender == 0 { return (-1, destination) }
  if message is :samples_taken and destination == 0 { return (sender, -1) }
  (sender, destination)
}

fn Chain.deliver(edit self, sender: Int, destination: Int) {
  message = @wires[(sender, destination)].messages.pop_front() else return
  if message is :touches_done | :samples_taken { @wires[(destination, sender)].acknowledged += 1 }

  if destination <= 0 {
    @feeder.receive(message)
  } else if destination <= @options.workers {
    // A worker's thread sleeps through the acknowledgments that it says it has no use for.
    edit worker = @workers[destination - 1]
    could_sleep =
      message is :touches_done | :samples_taken and not worker.needs_room() and is_idle(worker)
    worker.receive(message)
    if could_sleep { expect is_idle(worker) }
  } else if message is :touches(batch) {
    match @form {
      :pairs => @reported.pairings.extend(model.pairings_of(batch))
      :players => @reported.reports.extend(model.reports_of(batch, Listing {}))
    }

    @post(destination, :touches_done)
  }
}

fn is_idle(worker: Worker) -> Bool {
  var outbox = Outbox.new()
  _ = worker.step(edit outbox)
  outbox.messages.is_empty()
}

// Gives a turn to some stations and wires. Returns false if none of them has anything left to do.
fn Chain.stir(edit self) -> Bool {
  for station in 0..=@options.workers {
    if @rng.chance(0.5) {
      for _ in 0..@speeds[station] { _ = @step(station) }
    }
  }

  for (sender, destination) in @wires.keys() {
    for _ in 0..@rng.below(3) { @deliver(sender, destination) }
  }

  if @wires.any((_, wire) => not wire.messages.is_empty()) { return true }
  for station in 0..=@options.workers {
    if @step(station) { return true }
  }

  false
}

// Waits as the feeder's thread does before it asks for more input.
fn Chain.catch_up(edit self) {
  while @feeder.is_behind() {
    is_moving = @stir()
    expect is_moving
  }
}

fn Chain.run_until_idle(edit self) {
  while @stir() {}
}

fn Chain.finish(edit self) {
  if not @feeder.has_ended() { @feeder.add(pieces.last_piece()) }
  @catch_up()
  @run_until_idle()
  expect @workers.all(worker => worker.is_finished())
}

// Takes some events from the front of a stream, and sometimes makes a true promise about the rest.
fn take_some(edit events: List<Event>, edit rng: random.Rng) -> (List<Event>, Int?) {
  rest = events.split_off(min(events.size, [0, 1, 3, 10, 100][rng.below(5)]))
  taken = replace(edit events, rest)
  (taken, if rng.chance(0.3) { events.first()?.time else Int.max_value() } else { none })
}

fn small_options(edit rng: random.Rng) -> Options {
  Options {
    workers: rng.between(1, 6),
    room: rng.between(1, 4),
    touch_batch: rng.between(1, 5),
    sample_batch: rng.between(1, 5),
  }
}

fn play(game: Game, edit rng: random.Rng, form: Form = :pairs) {
  var chain = Chain.new(game.limits, small_options(edit rng), rng.below(1 << 32), form)
  var touches = copy game.touches, samples = copy game.samples
  var samples_reached = Int.min_value()
  while not (touches.is_empty() and samples.is_empty()) {
    (some_touches, no_touch_before) = take_some(edit touches, edit rng)
    (some_samples, no_sample_before) = take_some(edit samples, edit rng)
    for time in [some_samples.last()?.time, no_sample_before] {
      samples_reached = max(samples_reached, time else samples_reached)
    }

    chain.give(Chunk {
      touches: some_touches,
      samples: some_samples,
      no_touch_before,
      no_sample_before,
    })

    chain.catch_up()

    // If the source pauses here, exactly the touches that no later sample could match come out.
    if rng.chance(0.3) {
      chain.run_until_idle()
      given = game.touches[..game.touches.size - touches.size]
      due = given.filter(touch => i128(samples_reached) - touch.time > game.limits.time)
      expect chain.reported == answers(Game { ..game, touches: due }, form)
    }
  }

  chain.finish()
  expect chain.reported == answers(game, form)
}

// Gives the samples as `join` does, but in parts so short that most touches are near a cut.
fn play_recording(game: Game, edit rng: random.Rng, form: Form = :pairs) {
  var chain =
    Chain.new(game.limits, small_options(edit rng), rng.below(1 << 32), form, game.samples)
  var start: Size = 0
  while not chain.feeder.has_ended() {
    end = min(start + rng.between(1, 8), game.samples.size)
    sketch = Sketch.of(game.samples[start..end], game.limits.distance) else panic("it's in order")
    chain.feeder.add_part(Part { start, end, sketch }, game.touches)
    chain.catch_up()
    if rng.chance(0.3) { chain.run_until_idle() }
    start = end
  }

  chain.finish()
  expect chain.reported == answers(game, form)
}

test "any chain, on any schedule, reports each pair once and in order" (seed: u32) {
  var rng = random.new(seed)
  game = model.crowded_game(edit rng, 60)
  play(game, edit rng)
}

test "a chain gives the plain answers for any times, positions and limits" (game: Game, seed: u32) {
  (touches, samples) = (model.in_time_order(game.touches), model.in_time_order(game.samples))
  var rng = random.new(seed)
  for form in Form.all {
    play(Game { touches, samples, limits: game.limits }, edit rng, form)
    play_recording(Game { touches, samples, limits: game.limits }, edit rng, form)
  }
}

test "a chain gives the plain answers at both ends of time" {
  times = [Int.min_value(), Int.min_value() + 1, -1, 0, Int.max_value() - 1, Int.max_value()]
  events = times.map(time => Event { time, id: 0, x: 0, y: 0 })
  limits = Limits { time: each(0, 1, Int.max_value()), distance: 0 }
  var rng = random.new(each(0..10))
  for form in Form.all {
    play(Game { touches: events, samples: events, limits }, edit rng, form)
    play_recording(Game { touches: events, samples: events, limits }, edit rng, form)
  }
}

test "a chain gives a recording's pairs, however few touches it has" (seed: u32) {
  var rng = random.new(seed), game = model.crowded_game(edit rng, 60)
  share = [0.03, 0.2, 1.0][rng.below(3)]
  game.touches.retain(_ => rng.chance(share))
  play_recording(game, edit rng)
}

test "any chain, on any schedule, counts each of a player's pairs once" (seed: u32) {
  var rng = random.new(seed)
  game = model.crowded_game(edit rng, 60).among_players(edit rng)
  play(game, edit rng, :players)
  play_recording(game, edit rng, :players)
}

test "each worker finds about as many pairs as the others" {
  events = List.filled_by(1000, time => Event { time, id: 0, x: 0, y: 0 })
  options = Options { workers: 4, room: 8, touch_batch: 4, sample_batch: 4 }
  var chain = Chain.new(Limits { time: 80, distance: 0 }, options, each(0..3), each(Form.all))
  chain.give(Chunk { touches: events, samples: events })
  chain.finish()

  total = chain.pairs_passed[4]
  for position in 1..=4 {
    found = chain.pairs_passed[position] - chain.pairs_passed[position - 1]
    expect total / 5 < found < total * 3 / 10
  }
}
