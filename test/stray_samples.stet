// Gives the built package recordings with very late samples, and watches time and memory.

import handshake { Chunk, Limits, Report }
import unix
import ../demo/tracking { Match, lagging }

const limits = Limits { time: 250_000, distance: 300 }

data Mismatch { what: Text }

fn verify(is_right: Bool, what: Str) {
  if not is_right { fail Mismatch { what } }
  Console.print("ok: {what}")
}

// Returns the processor's time so far, which other scripts don't add to, and the peak of memory.
fn usage() -> (Duration, Int) {
  :ok(user, system, peak) = Process.resource_usage() else panic("the usage can't be measured")
  (Duration.from_ms((user + system) / 1000), peak)
}

fn timed_reports(play: Chunk) -> (List<Report>, Duration) {
  (start, _) = usage()
  reports = handshake.join_players(play.touches, play.samples, limits, allowance: Int.max_value())
  (reports, usage().0 - start)
}

fn recorded(seconds: Size) -> Chunk { Match.new(seconds, rate: 500, seed: 1).recording() }

fn move_one_sample_of_a_match() {
  (_, usual) = timed_reports(lagging(recorded(5400), 20_000))

  var play = recorded(5400)
  play.samples[5000 * 500 * 22].time = 0
  (_, took) = timed_reports(play)
  verify(took < usual * 2, "one stray sample takes {took}, and a lagging match {usual}")

  // The recording itself takes 1,450 MB.
  (_, peak) = usage()
  verify(peak < 2_000_000_000, "that took {peak / 1_000_000} MB")
}

fn main() { move_one_sample_of_a_match() }
