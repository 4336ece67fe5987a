// The caller's options, and the sizes that a call really runs with.

// A chain can have 256 threads, and the feeder and the reporter take one each.
pub type WorkerCount = Int where 1 <= it <= 254

// How the work is arranged. None of this changes the pairs or their order.
pub data Options {
  workers: WorkerCount = 2,
  room: Size where it >= 1 = 16,  // Unacknowledged batches of one stream between two neighbors.
  touch_batch: Size where it >= 1 = 1024,  // The most touches in a batch.
  sample_batch: Size where it >= 1 = 16_384,  // The most samples in a batch.
}

// A station doesn't look for a cancel within one batch, one link's messages or the cutting of one
// piece into batches. These keep each of those steps short, whatever the options allow.
const largest_touch_batch = 1024
const largest_sample_batch = 65_536
const most_room = 65_536
const most_batches_in_a_piece = 65_536

// This keeps a source from running far ahead of the feeder, which takes a whole tray in one step.
const most_samples_in_the_tray = 65_536

// Everything that the options decide. A call works it out once, and nothing else reads them.
pub data Sizes {
  workers: WorkerCount,
  room: Size where it >= 1,
  touch_batch: Size where it >= 1,
  sample_batch: Size where it >= 1,

  // A live feed's source waits once the tray has this many touches or samples.
  tray_touches: Int,
  tray_samples: Int,

  // The most samples that it puts there in one piece.
  piece_samples: Int,
}

pub fn Sizes.of(options: Options) -> Sizes {
  claim result.workers == options.workers and result.room <= options.room
  claim result.touch_batch <= options.touch_batch and result.sample_batch <= options.sample_batch

  Sizes {
    workers: options.workers,
    room: min(options.room, most_room),
    touch_batch: min(options.touch_batch, largest_touch_batch),
    sample_batch: min(options.sample_batch, largest_sample_batch),
    tray_touches: options.room.saturating_mul(options.touch_batch),
    tray_samples: min(options.room.saturating_mul(options.sample_batch), most_samples_in_the_tray),
    piece_samples: options.sample_batch.saturating_mul(most_batches_in_a_piece),
  }
}
