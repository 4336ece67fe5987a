// Says roughly when and where some samples are, in a twelfth of their bytes.
//
// A recording is too large for any cache, and every sample has to be read to check its order. The
// same pass makes a sketch, so that a worker only has to fetch the few that may be near a touch.

import masks
import ./areas { Area, Interval }
import ./rules { Event }

// The number of samples that one mask covers.
const row_size = 64

// The pitch is cut into square cells that are `1 << shift` wide. Only a cell number's low byte is
// kept, so cells that are far apart can look alike.
type Shift = Int where 0 <= it < 32

// `times` has the time of each row's first sample.
pub type Sketch { shift: Shift, times: List<Int>, rows: List<Row> }

data Row { xs: [u8; row_size], ys: [u8; row_size] }

inline fn cell(coordinate: i32, shift: Shift) -> u8 { u8.wrap(Int(coordinate) >> shift) }

inline fn Row.set(edit self, at: Size, sample: Event, shift: Shift) {
  (@xs[at], @ys[at]) = (cell(sample.x, shift), cell(sample.y, shift))
}

// Returns none if the samples aren't in time order.
pub simd fn Sketch.of(samples: [Event], distance: u32) -> Sketch? {
  // A cell is from an eighth to a quarter of the distance limit.
  shift: Shift = max(distance.bit_width() - 3, 0)
  var times = List<Int>(), rows = List<Row>()
  times.reserve_exact(samples.size.ceil_div(row_size))
  rows.reserve_exact(samples.size.ceil_div(row_size))

  var row = Row { xs: [0; row_size], ys: [0; row_size] }, reached = Int.min_value()
  for start in 0..samples.size by row_size {
    if start + row_size <= samples.size {
      for first in 0..row_size by 8 {
        fetch_ahead(samples, start + first)
        eight = samples[start + first..start + first + 8]
        for k in 0..8 {
          if eight[k].time < replace(edit reached, eight[k].time) { return none }
          row.set(first + k, eight[k], shift)
        }
      }
    } else {
      for at, sample in samples[start..] {
        if sample.time < replace(edit reached, sample.time) { return none }
        row.set(at, sample, shift)
      }
    }

    times.push(samples[start].time)
    rows.push(row)
  }

  Sketch { shift, times, rows }
}

// Asks for eight samples of the next 2,048, for each eight that are read. It takes them from eight
// pages in turn, since memory gives a core several streams faster than it gives it one.
inline fn fetch_ahead(samples: [Event], at: Size) {
  turn = at % 2048 / 8
  ahead = at - at % 2048 + 2048 + turn % 8 * 256 + turn / 8 * 8
  for line in [0, 3, 5] { samples.prefetch(ahead + line) }
}

// The cells from `low` to `low + width`, which may wrap around.
data Cells { low: u8, width: u8 }

inline fn Cells.of(interval: Interval, shift: Shift) -> Cells {
  width = ((Int(interval.low) + interval.width) >> shift) - (Int(interval.low) >> shift)
  Cells { low: cell(interval.low, shift), width: u8(min(width, 255)) }
}

inline fn Cells.has(self, number: u8) -> Bool { number -% @low <= @width }

// Appends those of `samples` that are in `area`, from soon before `earliest` until soon after
// `latest`. They're the sketch's samples from `start` on. `places` is scratch space.
pub simd fn Sketch.pick(
  self,
  samples: [Event],
  start: Size,
  earliest: Int,
  latest: Int,
  area: Area,
  edit places: List<Size>,
  edit candidates: List<Event>,
) {
  (across, along) = (Cells.of(area.x, @shift), Cells.of(area.y, @shift))
  (first_row, end_row) = (start / row_size, (start + samples.size).ceil_div(row_size))
  early_rows = @times[first_row..end_row].partition_point(time => time < earliest)

  // All the fetches begin before any is waited for.
  places.clear()
  for number in first_row + max(early_rows - 1, 0)..end_row {
    if @times[number] > latest { break }

    @rows.prefetch(number + 16)
    row = @rows[number]
    var maybe = masks.bitmask_x64(k => across.has(row.xs[k]) & along.has(row.ys[k]))
    while maybe != 0 {
      place = number * row_size + masks.first_set_bit(maybe) - start
      maybe = masks.clear_first_set_bit(maybe)
      if 0 <= place < samples.size {
        samples.prefetch(place)
        places.push(place)
      }
    }
  }

  for place in places {
    if area.has(samples[place].x, samples[place].y) { candidates.push(samples[place]) }
  }
}
