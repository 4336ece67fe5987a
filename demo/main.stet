// Joins the feeds of a made-up match, and shows who was near the ball.

import cli
import handshake { Limits, Options, Pairing, WorkerCount }
import ./tracking { Match, Rate, player_name }

// Pairs each ball touch of a made-up match with the player samples around it.
data Settings {
  seconds: u32 = 5400,       // the length of the match
  rate: Rate = 500,          // how many times a second each sensor reports
  time_ms: u32 = 250,        // the time limit
  distance_cm: u32 = 300,    // the distance limit
  workers: WorkerCount = 2,  // the number of worker threads
  seed: Int = 1,             // picks the match
}

Settings is cli.Cli

const spells_shown = 8

type Summary { touches: Int = 0, pairs: Int = 0, spells: Int = 0, carrier: Int? = none }

// Counts a pairing, and prints it if it's the first touch of one of the first spells on the ball.
fn Summary.add(edit self, pairing: Pairing) {
  @touches += 1
  @pairs += pairing.samples.size
  if @carrier == pairing.touch.id { return }

  @carrier = pairing.touch.id
  @spells += 1
  if @spells <= spells_shown { Console.print(describe(pairing)) }
}

fn describe(pairing: Pairing) -> Text {
  var counts = Map<Int, Int>()
  for sample in pairing.samples { counts.increment(sample.id) }

  nearby = counts.map((id, count) => "{player_name(id)} ({count.with_noun("sample", "samples")})")
  seconds = (F64(pairing.touch.time) / 1e6).to_fixed(3).pad_start(7)
  "{seconds} s  {player_name(pairing.touch.id).pad_end(7)}  nearby: {nearby.join(", ")}"
}

fn main() -> u8 {
  settings = cli.read<Settings>("demo") catch e { return cli.report(e) }

  start = Clock.monotonic()
  summary = handshake.fold(
    Limits { time: Int(settings.time_ms) * 1000, distance: settings.distance_cm },
    open: () => Match.new(settings.seconds, settings.rate, settings.seed),
    next: Match.next,
    initial: Summary {},
    add: Summary.add,
    options: Options { workers: settings.workers },
  )

  Console.print("{summary.touches.with_commas()} touches, {summary.pairs.with_commas()} pairs")
  Log.line("took {Clock.monotonic() - start}")
  0
}
