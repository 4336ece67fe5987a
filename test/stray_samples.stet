// Gives the built package recordings with very late samples, and watches time and memory.

import handshake { Chunk, Limits, Report }
import random
import unix
import ../demo/tracking { Match, lagging }
import ./support/checks { verify }

const limits = Limits { time: 250_000, distance: 300 }

// Returns the processor's time so far, which other scripts don't add to, and the peak of memory.
fn usage() -> (Duration, Int) {
  :ok(user, system, peak) = Process.resource_usage() else panic("the usage can't be measured")
  (Duration.from_ms((user + system) / 1000), peak)
}

fn timed_reports(play: Chunk) -> (List<Report>, Duration) {
  (start, _) = usage()
  reports = handshake.join_players(play.touches, play.samples, limits, allowance: Int.max_value())
  (reports, usage().0 - start)
}

fn recorded(seconds: Size) -> Chunk { Match.new(seconds, rate: 500, seed: 1).recording() }

fn move_one_sample_of_a_match() {
  (_, usual) = timed_reports(lagging(recorded(5400), 20_000))

  var play = recorded(5400)
  play.samples[5000 * 500 * 22].time = 0
  (_, took) = timed_reports(play)
  verify(took < usual * 2, "one stray sample takes {took}, and a lagging match {usual}")

  // The recording itself takes 1,450 MB.
  (_, peak) = usage()
  verify(peak < 2_000_000_000, "that took {peak / 1_000_000} MB")
}

type Disorder = one_far_ahead | many_strays | strays_and_lag | a_player_at_a_time | backwards

fn disordered(take in_order: Chunk, disorder: Disorder) -> Chunk {
  var play = in_order, rng = random.new(1)
  end = play.samples[play.samples.size - 1].time
  match disorder {
    :one_far_ahead => play.samples[1000].time = end
    :many_strays | :strays_and_lag => {
      for _ in 0..5000 {
        play.samples[rng.below(play.samples.size)].time = rng.below(end)
      }
    }
    :a_player_at_a_time => play.samples.sort_by_int(sample => sample.id)
    :backwards => play.samples.reverse()
  }

  if disorder is :strays_and_lag { lagging(play, 20_000) } else { play }
}

// Each has to give the reports of the same samples in time order, and not take much longer.
fn disorder_twenty_minutes() {
  (_, usual) = timed_reports(lagging(recorded(1200), 20_000))
  for disorder in Disorder.all {
    var play = disordered(recorded(1200), disorder)
    (reports, took) = timed_reports(play)
    play.samples.sort_by_int(sample => sample.time)
    verify(
      reports == handshake.join_players(play.touches, play.samples, limits) and took < usual * 3,
      "{disorder.name} takes {took}, and a lagging match {usual}",
    )
  }
}

fn main() {
  // This goes first, since the peak of memory is the whole run's.
  move_one_sample_of_a_match()
  disorder_twenty_minutes()
}
