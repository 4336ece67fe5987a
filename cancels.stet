// Lets every thread hear of a cancel or a deadline promptly.
//
// A wait hears of one by itself. Code that may go on for long without waiting has to look, between
// steps that sizes.stet keeps short.

import tasks

// A loop that does little for each sample may still have a whole match of them, which takes
// seconds. So it looks for a cancel after this many.
pub const samples_per_yield = 65_536

pub fn fail_if_canceled() fails tasks.CancelReason {
  // A thread that never waits hears of a cancel only if it yields.
  if tasks.yield_now() { return }
  if tasks.cancel_reason() is some(reason) { fail reason }
}

// Returns why a wait that had no time limit has ended early.
pub fn cancel_reason() -> tasks.CancelReason {
  tasks.cancel_reason() else panic("only a cancel ends a wait that has no time limit")
}
