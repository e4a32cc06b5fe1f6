// Divides the sound between the speaker's drum and its horn.
//
// The drum takes what's below about 750 Hz. The horn takes the rest, up to about 8 kHz, which
// softens the click of the keys. Both filters are centered on the same frame, so they add up
// smoothly.
import math { pi }
import ./delay { Line, history }
import ./frames { Row, row_size, rows_per_block }

const center = 31
const size = 2 * center + 1
const treble_radius = 3

// A filter's nth weight is the share of the sound from n frames earlier.
const bass_weights: List<F32> = List.filled_by(size, delay => hann(delay - center, 32))

const treble_weights: List<F32> =
  List.filled_by(size, delay => hann(delay - center, treble_radius) - bass_weights[delay])

// A Hann window, whose weights add up to 1.
fn hann(distance: Int, radius: Int) -> F32 {
  if distance.abs() >= radius { return 0.0 }
  F32((1.0 + (pi * F64(distance) / F64(radius)).cos()) / F64(2 * radius))
}

// The two filters' first weights differ only in sign, so one sum, the head, starts them both. The
// rest of each is its tail.
const head_size = center - treble_radius + 1

expect bass_weights[..head_size].map(weight => -weight) == treble_weights[..head_size]

// The block's quarters are filtered side by side, so that no sum waits for the one before it.
const quarter_rows = rows_per_block / 4

type Rows = [Row; 4]

// Filters the current block of `input` into the current blocks of `bass` and `treble`.
//
// A load that isn't aligned costs as much as two multiply-adds. But a row's tails need the same
// samples as the head of the row before it, so going backward lets each load serve all three.
pub simd fn split(input: Line, edit bass: Line, edit treble: Line) {
  var heads: Rows = [[0.0; row_size]; 4]
  for delay in 0..head_size {
    add(input, quarter_rows - 1, delay, bass_weights[delay], edit heads)
  }

  var row = quarter_rows - 1
  while row > 0 {
    finish_row(input, row, true, edit heads, edit bass, edit treble)
    row -= 1
  }

  finish_row(input, 0, false, edit heads, edit bass, edit treble)
}

// Adds the tails to a row's heads, and replaces those with the heads of the row before.
inline fn finish_row(
  input: Line,
  row: Size,
  has_row_before: Bool,
  edit heads: Rows,
  edit bass: Line,
  edit treble: Line,
) {
  require row < quarter_rows

  var low: Rows = [[0.0; row_size]; 4], high: Rows = [[0.0; row_size]; 4]
  for quarter in 0..4 {
    for k in 0..row_size { low[quarter][k] = heads[quarter][k] }
    for k in 0..row_size { high[quarter][k] = -heads[quarter][k] }
    for k in 0..row_size { heads[quarter][k] = 0.0 }
  }

  for delay in head_size..row_size { add_tails(input, row, delay, edit low, edit high) }
  for delay in row_size..row_size + head_size {
    first = history + row * row_size - delay
    for quarter in 0..4 {
      var samples: Row = [0.0; row_size]
      for k in 0..row_size {
        samples[k] = input.samples[first + quarter * quarter_rows * row_size + k]
      }

      add_row(samples, bass_weights[delay], edit low[quarter])
      add_row(samples, treble_weights[delay], edit high[quarter])
      if has_row_before {
        add_row(samples, bass_weights[delay - row_size], edit heads[quarter])
      }
    }
  }

  for delay in row_size + head_size..size { add_tails(input, row, delay, edit low, edit high) }
  for quarter in 0..4 {
    first = history + (quarter * quarter_rows + row) * row_size
    for k in 0..row_size { bass.samples[first + k] = low[quarter][k] }
    for k in 0..row_size { treble.samples[first + k] = high[quarter][k] }
  }
}

inline fn add_row(samples: Row, weight: F32, edit sums: Row) {
  for k in 0..row_size { sums[k] = weight.mul_add(samples[k], sums[k]) }
}

inline fn add_tails(input: Line, row: Size, delay: Size, edit low: Rows, edit high: Rows) {
  add(input, row, delay, bass_weights[delay], edit low)
  add(input, row, delay, treble_weights[delay], edit high)
}

inline fn add(input: Line, row: Size, delay: Size, weight: F32, edit sums: Rows) {
  for quarter in 0..4 {
    first = history + (quarter * quarter_rows + row) * row_size - delay
    for k in 0..row_size {
      sums[quarter][k] = weight.mul_add(input.samples[first + k], sums[quarter][k])
    }
  }
}
