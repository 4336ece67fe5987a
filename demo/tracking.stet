// Makes up the tracking feeds of a football match. Times are in microseconds from the kickoff, and
// positions are in centimeters from the center spot.

import handshake { Chunk, Event }
import random

const players = 22
const micros_per_second = 1_000_000

// How many times a second the sensors report. They can't do so more often than the clock ticks.
pub type Rate = Int where 1 <= it <= micros_per_second

// That makes about 4,096 samples.
pub const frames_in_a_chunk = 187

// Speeds are in centimeters a second.
const run_speed = 450.0
const pass_speed = 1600.0

// The first team's places in a 4-4-2. The second team's are the mirror image.
const formation = [
  (-4900.0, 0.0),
  (-3300.0, -2400.0),
  (-3600.0, -800.0),
  (-3600.0, 800.0),
  (-3300.0, 2400.0),
  (-1000.0, -2300.0),
  (-1300.0, -700.0),
  (-1300.0, 700.0),
  (-1000.0, 2300.0),
  (1500.0, -800.0),
  (1500.0, 800.0),
]

data Point { x: F64, y: F64 }

// Something that moves in a straight line until the play next changes.
data Mover { start: Point, velocity: Point = Point { x: 0.0, y: 0.0 } }

fn Mover.after(self, seconds: F64) -> Point {
  Point { x: @start.x + @velocity.x * seconds, y: @start.y + @velocity.y * seconds }
}

// Heads for `target`, to get there in `seconds` if that's no faster than a player can run.
fn Mover.head_for(edit self, target: Point, seconds: F64) {
  duration = max(seconds, distance(@start, target) / run_speed)
  @velocity = Point { x: (target.x - @start.x) / duration, y: (target.y - @start.y) / duration }
}

fn distance(a: Point, b: Point) -> F64 { (a.x - b.x).hypot(a.y - b.y) }

// Play alternates between a player carrying the ball and a pass to the next. The ball's sensor
// reports a touch at each tick while it's carried, with the carrier as its id.
pub type Match {
  rate: Rate,
  last_tick: Int,
  rng: random.Rng,
  players: List<Mover>,
  carrier: Size = 9,  // During a pass, this is the player who will get the ball.
  is_passing: Bool = true,
  tick: Int = 0,
  play_start: Int = 0,  // The ticks at which the current carry or pass began, and will end.
  play_end: Int = 0,
}

pub fn Match.new(seconds: Size, rate: Rate, seed: Int) -> Match {
  Match {
    rate,
    last_tick: seconds * rate,
    rng: random.new(seed),
    players: List.filled_by(players, player => Mover { start: home(player) }),
  }
}

// Returns the next moments of both feeds, or none after the final whistle.
pub fn Match.next(edit self) -> Chunk? { @next_frames(frames_in_a_chunk) }

// Returns the next `count` frames, each of which has a sample of every player.
pub fn Match.next_frames(edit self, count: Size) -> Chunk? {
  if @tick >= @last_tick { return none }

  var chunk = Chunk {}
  chunk.samples.reserve(count * players)
  for _ in 0..min(count, @last_tick - @tick) {
    if @tick == @play_end { @start_next_play() }

    time = @time()
    seconds = F64(@tick - @play_start) / F64(@rate)
    for id, player in @players { chunk.samples.push(event(time, id, player.after(seconds))) }
    if not @is_passing {
      foot = @players[@carrier].after(seconds)
      chunk.touches.push(event(time, @carrier, Point { x: foot.x + 25.0, y: foot.y + 15.0 }))
    }

    @tick += 1
  }

  // Without this, samples would pile up for as long as the ball is in the air.
  chunk.no_touch_before = @time()
  chunk
}

// Returns all that's left of both feeds.
pub fn Match.recording(take self) -> Chunk {
  var game = self
  game.next_frames(game.last_tick - game.tick) else Chunk {}
}

// Has each sample arrive up to `lag` after it was taken, by moving its time back. How far depends
// only on the sample, so a match lags alike however it's cut into chunks.
pub fn lagging(take chunk: Chunk, lag: u32) -> Chunk {
  var late = chunk
  for edit sample in late.samples {
    fraction = (u64.wrap(sample.time * players + sample.id) *% 0x9e37_79b9_7f4a_7c15) >> 32
    sample.time -= Int((fraction * (u64(lag) + 1)) >> 32)
  }

  late
}

fn Match.time(self) -> Int {
  @tick / @rate * micros_per_second + @tick % @rate * micros_per_second / @rate
}

inline fn event(time: Int, id: Int, at: Point) -> Event {
  Event { time, id, x: centimeters(at.x), y: centimeters(at.y) }
}

inline fn centimeters(coordinate: F64) -> i32 {
  i32(coordinate.to_int(-10_000, 10_000) else panic("nobody leaves the pitch"))
}

fn Match.start_next_play(edit self) {
  elapsed = F64(@tick - @play_start) / F64(@rate)
  for edit player in @players { player.start = player.after(elapsed) }

  @is_passing = not @is_passing
  var seconds = 0.5 + 2.0 * @rng.float()
  if @is_passing {
    passer = @carrier
    @carrier = @pick_receiver()
    seconds = 0.2 + distance(@players[passer].start, @players[@carrier].start) / pass_speed
  }

  // A play lasts a whole number of ticks, and nobody should run past their target in the last one.
  ticks = (seconds * F64(@rate)).ceil().to_int() else panic("a play lasts a few seconds")
  (@play_start, @play_end) = (@tick, @tick + ticks)
  seconds = F64(ticks) / F64(@rate)

  // Everyone drifts with the ball, and the nearest opponent closes in on it.
  ball = @players[@carrier].start
  opponents = if @carrier < 11 { 11 } else { 0 }
  nearest = @players[opponents..opponents + 11].find_min_by(player => distance(player.start, ball))
  presser = opponents + (nearest else panic("a team has players"))
  for id, edit player in @players {
    target = if id == presser { ball } else { place_for(id, ball) }
    player.head_for(somewhere_near(target, edit @rng), seconds)
  }
}

// Most passes reach a teammate.
fn Match.pick_receiver(edit self) -> Size {
  team = if @rng.chance(0.8) { @carrier / 11 } else { 1 - @carrier / 11 }
  team * 11 + (@carrier + @rng.between(1, 10)) % 11
}

fn place_for(player: Size, ball: Point) -> Point {
  place = home(player)
  Point { x: 0.8 * place.x + 0.25 * ball.x, y: 0.8 * place.y + 0.25 * ball.y }
}

// The pitch is 105 by 68 meters, and the players keep half a meter inside its lines.
fn somewhere_near(target: Point, edit rng: random.Rng) -> Point {
  Point {
    x: (target.x + 120.0 * rng.normal()).clamp(-5200.0, 5200.0),
    y: (target.y + 120.0 * rng.normal()).clamp(-3350.0, 3350.0),
  }
}

fn home(player: Size) -> Point {
  (x, y) = formation[player % 11]
  Point { x: if player < 11 { x } else { -x }, y }
}

// Returns a name such as "red 9".
pub fn player_name(id: Int) -> Text { "{if id < 11 { "red" } else { "blue" }} {id % 11 + 1}" }
