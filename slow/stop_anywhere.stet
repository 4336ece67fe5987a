// Stops joins of a dense match at any moment, with any limits and options, and times how long each
// takes to end. It needs a quiet machine and about 12 GB, and takes a few minutes.
//     stet build slow/stop_anywhere.stet -o tmp/stop_anywhere && tmp/stop_anywhere

import cli
import handshake { Allowance, Chunk, Event, Limits, Options }
import random
import tasks
import ../demo/tracking { Match, frames_in_a_chunk, lagging }
import ../test/support/checks { verify }
import ../test/support/stops { Form, Stop, stop_after }

const patience = 1200ms

// Runs a trial for each seed.
data Settings {
  first: u32 = 0,   // the first seed
  count: u32 = 60,  // the number of trials
}

Settings is cli.Cli

type Input = chunks | one_chunk | recording

data Trial {
  input: Input,
  form: Form,
  touch_gap: Size,  // The ball's touches are thinned to one in this many.
  has_crowd: Bool,  // Whether each sample has an id of its own.
  allowance: Allowance,
  limits: Limits,
  options: Options,
  stop: Stop,
  delay: Duration,
}

fn one_of<T: Copy + Owned>(edit rng: random.Rng, choices: [T]) -> T {
  choices[rng.below(choices.size)]
}

fn Trial.new(seed: Int) -> Trial {
  var rng = random.new(seed)
  allowance = if rng.chance(0.25) { one_of(edit rng, [20_000, Int.max_value()]) } else { 0 }
  Trial {
    input: one_of(edit rng, Input.all),
    form: one_of(edit rng, Form.all),
    touch_gap: one_of(edit rng, [1, 400, 400, 100_000]),
    has_crowd: rng.chance(0.2),
    allowance,
    limits: Limits {
      time: one_of(edit rng, [5_000_000, 300_000_000, Int.max_value(), Int.max_value()]),
      distance: u32(one_of(edit rng, [0, 300, 300, 3000, u32.max_value()])),
    },
    options: Options {
      workers: one_of(edit rng, [1, 2, 6, 254]),
      room: one_of(edit rng, [1, 16, 1 << 40]),
      touch_batch: one_of(edit rng, [1, 1024, 1024, 1 << 40, 1 << 40]),
      sample_batch: one_of(edit rng, [1, 16_384, 16_384, 1 << 40]),
    },
    stop: one_of(edit rng, [Stop.deadline, :cancel]),
    delay: Duration.from_ms(rng.between(100, 3000)),
  }
}

fn a_match() -> Match { Match.new(seconds: 5400, rate: 500, seed: 1) }

fn Trial.altered(self, take chunk: Chunk) -> Chunk {
  var events = chunk
  events.touches.retain(touch => touch.time / 2000 % @touch_gap == 0)
  if @has_crowd {
    for edit sample in events.samples { sample.id += 22 * sample.time }
  }

  if @allowance > 0 { lagging(events, 20_000) } else { events }
}

fn Trial.fed<Source: Owned>(
  self,
  open: concurrent fn() -> Source,
  next: concurrent fn(edit Source) -> Chunk?,
) {
  @form.fold(@limits, open, next, _ => {}, @options, @allowance)
}

fn Trial.recorded(self, touches: [Event], samples: [Event]) {
  match @form {
    :pairs => _ = handshake.join(touches, samples, @limits, @options, @allowance)
    :players =>
      _ = handshake.join_players(touches, samples, @limits, @options, allowance: @allowance)
  }
}

// Hands over a chunk that was made beforehand, so that the source takes no time of its own.
locked port Prepared = Shelf { take_out }

type Shelf { chunk: Chunk? }

fn Shelf.take_out(edit self) -> Chunk? { @chunk.take() }

// Returns how long after its stop a join ended, which is negative if it finished first.
fn Trial.timed(self, join: fn() fails handshake.OutOfOrder | tasks.CancelReason) -> Duration {
  start = Clock.monotonic()
  _ = stop_after(@stop, @delay, join)
  Clock.monotonic() - start - @delay
}

fn Trial.overrun(self) -> Duration {
  match @input {
    :chunks =>
      @timed(() => @fed(a_match, (edit game) => @altered(try game.next_frames(frames_in_a_chunk))))
    :one_chunk => with Prepared = Shelf { chunk: @altered(a_match().recording()) } {
      @timed(() => @fed(() => 0, _ => Prepared.take_out()))
    }
    :recording => {
      whole = @altered(a_match().recording())
      @timed(() => @recorded(whole.touches, whole.samples))
    }
  }
}

fn main() -> u8 {
  settings = cli.read<Settings>("stop_anywhere") catch e { return cli.report(e) }
  for seed in Int(settings.first)..Int(settings.first) + settings.count {
    trial = Trial.new(seed)
    overrun = trial.overrun()
    verify(overrun <= patience, "seed {seed} ended {overrun.ms()} ms after its stop: {trial}")
  }

  0
}
