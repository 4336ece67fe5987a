// How events lie in the processor's cache, for the loops that prefetch them. An event has 24 bytes
// and a cache line has 64, and there's no use in asking for a line twice. These only affect speed.

// A line holds nearly this many events.
pub const events_per_line = 3

// Eight events fill three lines. These are 0, 72 and 120 bytes in, which is about one to a line.
pub const lines_of_eight = [0, 3, 5]
