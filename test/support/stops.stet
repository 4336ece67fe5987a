// Runs a join in either form, and stops it from outside or within.

import handshake { Allowance, Chunk, Limits, Options, OutOfOrder }
import tasks

pub type Form = pairs | players

// Joins a live feed. For each touch, the reader only calls `read` with how many came before it.
pub fn Form.fold<Source: Owned, E: Copy>(
  self,
  limits: Limits,
  open: concurrent fn() -> Source fails E,
  next: concurrent fn(edit Source) -> Chunk? fails E,
  read: concurrent fn(Int) fails E,
  options: Options = Options {},
  allowance: Allowance = 0,
) fails E | OutOfOrder | tasks.CancelReason {
  _ = match self {
    :pairs => handshake.fold(
      limits,
      open,
      next,
      initial: 0,
      add: (edit touches, _) => read(replace(edit touches, touches + 1)),
      options,
      allowance,
    )
    :players => handshake.fold_players(
      limits,
      open,
      next,
      initial: 0,
      add: (edit touches, _) => read(replace(edit touches, touches + 1)),
      options,
      allowance: allowance,
    )
  }
}

pub type Stop = deadline | cancel | failure

pub data Unplugged {}

// Stops a join after `delay`, and returns what really ended it, or none if it finished. A failure
// has to come from the join's own source or reader, as it does from `idle`.
pub fn stop_after(
  stop: Stop,
  delay: Duration,
  join: fn() fails Unplugged | OutOfOrder | tasks.CancelReason,
) -> Stop? {
  tasks.limit_waits(
    if stop is :deadline { delay } else { 1h },
    () => tasks.cancel_when(join, () => {
      _ = tasks.sleep(if stop is :cancel { delay } else { 1h })
    }),
  ) catch e {
    match e {
      tasks.CancelReason(:timed_out) => return :deadline
      tasks.CancelReason(_) => return :cancel
      Unplugged(_) => return :failure
      OutOfOrder(late) => fail late
    }
  }

  none
}

// Has a source or a reader wait to be stopped, or fail after `delay` if that's the stop.
pub fn idle(stop: Stop, delay: Duration) {
  _ = tasks.sleep(if stop is :failure { delay } else { 1h })
  if stop is :failure { fail Unplugged {} }
}

// Keeps its thread busy, and never waits.
pub fn compute(time: Duration) {
  start = Clock.monotonic()
  while Clock.monotonic() - start < time {}
}
