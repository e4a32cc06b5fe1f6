// How time and sound are counted. A frame is one instant of the recording. Sound is made a block at
// a time, and a block is made of rows, each of which fits in a few vector registers.

pub const per_second = 48_000

pub const row_size = 32
pub const rows_per_block = 32
pub const block_size = row_size * rows_per_block

// A frame's place in its block.
pub type Offset = Int where 0 <= it < block_size

pub fn offset(frame: Size) -> Offset { frame % block_size }

pub type Row = [F32; row_size]
pub type Block = [F32; block_size]

pub const silence: Block = [0.0; block_size]

pub fn block_of(sample_at: fn(Int) -> F32) -> Block {
  var block = silence
  for at in 0..block_size { block[at] = sample_at(at) }
  block
}

pub fn row_of(sample_at: fn(Int) -> F32) -> Row {
  var row: Row = [0.0; row_size]
  for k in 0..row_size { row[k] = sample_at(k) }
  row
}
