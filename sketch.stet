// Says roughly when and where some samples are, in a twelfth of their bytes.
//
// A recording is too large for any cache, and every sample has to be read to check its order. The
// same pass makes a sketch, so that a worker only has to fetch the few that may be near a touch.

import masks
import ./areas { Area, Interval }
import ./cache { lines_of_eight }
import ./pairs { in_order }
import ./picks { Sought }
import ./rules { Event }

// The number of samples that one mask covers.
const row_size = 64

// The pitch is cut into square cells that are `1 << shift` wide. Only a cell number's low byte is
// kept, so cells that are far apart can look alike.
type Shift = Int where 0 <= it < 32

// `times` has the time of each row's first sample.
pub type Sketch {
  shift: Shift,
  times: List<Int>,
  rows: List<Row>,
  pub readonly samples: ProofOnly<List<Event>>,
}
  claim in_order(@samples)
  claim @rows.size == @samples.size.ceil_div(row_size)
    and describes(@times, @rows, @samples, @shift)

spec fn describes(times: [Int], rows: [Row], samples: [Event], shift: Shift) -> Bool {
  times.size == rows.size and every number in 0..rows.size {
    number * row_size < samples.size
      and times[number] == samples[number * row_size].time
      and rows[number].shows(samples, number * row_size, row_size, shift)
  }
}

// Whether a row has the cells of `count` samples from `start`, or of as many as there are.
spec fn Row.shows(self, samples: [Event], start: Int, count: Int, shift: Shift) -> Bool {
  every k in 0..row_size {
    if k < count and 0 <= start + k < samples.size {
      @xs[k] == cell(samples[start + k].x, shift) and @ys[k] == cell(samples[start + k].y, shift)
    }
  }
}

// Whether some samples are the sketch's from `start` on.
pub spec fn Sketch.has(self, samples: [Event], start: Size) -> Bool {
  start + samples.size <= @samples.size and samples == @samples[start..start + samples.size]
}

data Row { xs: [u8; row_size], ys: [u8; row_size] }

inline fn cell(coordinate: i32, shift: Shift) -> u8 { u8.wrap(Int(coordinate) >> shift) }

inline fn Row.set(edit self, at: Size, sample: Event, shift: Shift) {
  (@xs[at], @ys[at]) = (cell(sample.x, shift), cell(sample.y, shift))
}

// Returns none if the samples aren't in time order.
pub simd fn Sketch.of(samples: [Event], distance: u32) -> Sketch? {
  claim (result is not none) == in_order(samples)
  claim if result is some(sketch) { sketch.samples == samples }

  // A cell is from an eighth to a quarter of the distance limit.
  shift: Shift = max(distance.bit_width() - 3, 0)
  var times = List<Int>(), rows = List<Row>()
  times.reserve_exact(samples.size.ceil_div(row_size))
  rows.reserve_exact(samples.size.ceil_div(row_size))

  var row = Row { xs: [0; row_size], ys: [0; row_size] }, reached = Int.min_value()
  for number in 0..samples.size.ceil_div(row_size) {
    invariant rows.size == number and describes(times, rows, samples, shift)
    invariant has_reached(samples, min(number * row_size, samples.size), reached)

    start = number * row_size
    if start + row_size <= samples.size {
      for eighth in 0..row_size / 8 {
        invariant row.shows(samples, start, 8 * eighth, shift)

        first = 8 * eighth
        fetch_ahead(samples, start + first)
        eight = samples[start + first..start + first + 8]
        for k in 0..8 {
          invariant has_reached(samples, start + first + k, reached)

          if eight[k].time < replace(edit reached, eight[k].time) { return none }
          row.set(first + k, eight[k], shift)
        }
      }
    } else {
      for at, sample in samples[start..] {
        invariant has_reached(samples, start + at, reached)

        if sample.time < replace(edit reached, sample.time) { return none }
        row.set(at, sample, shift)
      }
    }

    times.push(samples[start].time)
    rows.push(row)
  }

  Sketch { shift, times, rows, samples: proof_only(samples) }
}

// Whether the first `count` samples are in order, and end at `time`.
spec fn has_reached(samples: [Event], count: Int, time: Int) -> Bool {
  0 <= count <= samples.size
    and in_order(samples[..count])
    and time == if count == 0 { Int.min_value() } else { samples[count - 1].time }
}

// Memory gives a core several runs of addresses faster than it gives it one. So each lap of
// samples is prefetched as this many, which are far enough apart to be in different pages.
const runs = 8
const run_size = 256
const lap = runs * run_size

// Asks for eight samples of the next lap for each eight that are read, from each run in turn.
inline fn fetch_ahead(samples: [Event], at: Size) {
  turn = at % lap / 8
  ahead = at - at % lap + lap + turn % runs * run_size + turn / runs * 8
  for line in lines_of_eight { samples.prefetch(ahead + line) }
}

// The cells from `low` to `low + width`, which may wrap around.
data Cells { low: u8, width: u8 }

inline fn Cells.of(interval: Interval, shift: Shift) -> Cells {
  claim every value: i32 {
    if interval.has(value) { result.has(cell(value, shift)) }
  }

  width = ((Int(interval.low) + interval.width) >> shift) - (Int(interval.low) >> shift)
  Cells { low: cell(interval.low, shift), width: u8(min(width, 255)) }
}

inline fn Cells.has(self, number: u8) -> Bool { number -% @low <= @width }

// Appends those of `samples` that are in `area`, from soon before `earliest` until soon after
// `latest`. They're the sketch's samples from `start` on. `places` is scratch space.
pub simd fn Sketch.pick(
  self,
  samples: [Event],
  start: Size,
  earliest: Int,
  latest: Int,
  area: Area,
  edit places: List<Size>,
  edit candidates: List<Event>,
) {
  spec sought = Sought { earliest, latest, area }
  spec base = old candidates.size

  claim (old candidates).is_prefix_of(candidates)
  claim if @has(samples, start) { sought.is_met(candidates[base..], samples) }

  // All the fetches begin before any is waited for.
  @find_places(samples, start, earliest, latest, area, edit places)

  spec var done = 0
  for index, place in places {
    invariant done == if index == 0 { 0 } else { places[index - 1] + 1 }
    invariant if @has(samples, start) { sought.is_met(candidates[base..], samples[..done]) }

    proof picks.pass_over(sought, candidates[base..], samples, done, place)
    proof picks.look_at(sought, candidates[base..], samples, place)
    if area.has(samples[place].x, samples[place].y) { candidates.push(samples[place]) }
    spec done = place + 1
  }

  proof picks.pass_over(sought, candidates[base..], samples, done, samples.size)
}

// Lists the places of the samples that may be sought, and starts to fetch those.
inline fn Sketch.find_places(
  self,
  samples: [Event],
  start: Size,
  earliest: Int,
  latest: Int,
  area: Area,
  edit places: List<Size>,
) {
  spec sought = Sought { earliest, latest, area }

  claim rises(places, samples.size)
  claim if @has(samples, start) { misses_none(places, samples, sought, samples.size) }

  (across, along) = (Cells.of(area.x, @shift), Cells.of(area.y, @shift))
  (first_row, end_row) = (start / row_size, (start + samples.size).ceil_div(row_size))
  early_rows = @times[first_row..end_row].partition_point(time => time < earliest)

  places.clear()
  for number in first_row + max(early_rows - 1, 0)..end_row {
    invariant if @has(samples, start) {
      misses_none(places, samples, sought, number * row_size - start)
    }

    if @times[number] > latest { break }

    @rows.prefetch(number + 16)
    row = @rows[number]
    var maybe = masks.bitmask_x64(k => across.has(row.xs[k]) & along.has(row.ys[k]))
    spec var from = 0
    while maybe != 0 {
      invariant 0 <= from <= row_size
      invariant every k in 0..row_size {
        has_bit(maybe, k) == (k >= from and across.has(row.xs[k]) and along.has(row.ys[k]))
      }

      invariant rises(places, min(number * row_size + from - start, samples.size))
      invariant if @has(samples, start) {
        misses_none(places, samples, sought, number * row_size + from - start)
      }

      place = number * row_size + masks.first_set_bit(maybe) - start
      spec from = masks.first_set_bit(maybe) + 1
      maybe = masks.clear_first_set_bit(maybe)
      if 0 <= place < samples.size {
        samples.prefetch(place)
        places.push(place)
      }
    }
  }
}

spec fn rises(places: [Size], end: Int) -> Bool {
  every j in 0..places.size {
    places[j] < end and every i in 0..j { places[i] < places[j] }
  }
}

// Whether `places` has every sought sample before `end`.
spec fn misses_none(places: [Size], samples: [Event], sought: Sought, end: Int) -> Bool {
  every place in 0..samples.size {
    if place < end and sought.has(samples[place]) { places.has(place) }
  }
}
