// How the input threads and the feeder wake each other, for a live feed or a recording.

import tasks

// The input threads wait on one for room, and the feeder on the other for more input.
pub data Bells { input: tasks.Notify, feeder: tasks.Notify }

pub fn Bells.new() -> Bells {
  Bells { input: tasks.Notify.new(), feeder: tasks.Notify.new() }
}
