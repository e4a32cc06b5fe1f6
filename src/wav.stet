// Writes sound as a WAV file of 16-bit stereo. The header comes first, so it can be streamed.
import ./frames { Block, block_size, row_size }

pub const bytes_per_frame = 4

pub const header_size = 44

// The bytes of the header that the file's 32-bit size counts.
const counted_header_size = header_size - 8
pub const max_frames = (0xffff_ffff - counted_header_size) / bytes_per_frame

pub type FrameCount = Int where 0 <= it <= max_frames

pub data TooLong {}

pub const too_long_message =
  "the sound would be too long for a WAV file, which holds about 6 hours 12 minutes"

// Every time in a performance is checked against the limit here.
pub inline fn within_limit(frame: i128) -> FrameCount {
  if frame > max_frames { fail TooLong {} }
  Int(frame)
}

pub fn header(frame_count: FrameCount) -> List<u8> {
  data_size = frame_count * bytes_per_frame
  var out = List<u8>()
  out.extend("RIFF")
  out.put_le32(u32(counted_header_size + data_size))
  out.extend("WAVEfmt ")
  out.put_le32(16)  // the size of this chunk
  out.put_le16(1)   // integer samples
  out.put_le16(2)   // channels
  out.put_le32(frames.per_second)
  out.put_le32(frames.per_second * bytes_per_frame)
  out.put_le16(bytes_per_frame)
  out.put_le16(16)  // bits in a sample
  out.extend("data")
  out.put_le32(u32(data_size))
  out
}

pub const bytes_per_block = block_size * bytes_per_frame

pub inline fn encode(left: Block, right: Block, edit out: [u8]) {
  require out.size == bytes_per_block

  for start in 0..block_size by row_size {
    var row = [u32(0); row_size]
    for k in 0..row_size {
      row[k] = u32(to_sample(left[start + k])) | (u32(to_sample(right[start + k])) << 16)
    }

    for k in 0..row_size { out.store_le32((start + k) * bytes_per_frame, row[k]) }
  }
}

// Levels up to 0.75 are kept as they are. Above that, a parabola bends them over to reach full
// scale at 1.25, so that a huge chord growls and doesn't crackle.
inline fn limit(level: F32) -> F32 {
  capped = level.clamp(-1.25, 1.25)
  excess = capped - capped.clamp(-0.75, 0.75)
  capped - excess * excess.abs()
}

// Adding 1.5 * 2^23 rounds a float to a whole number, which is left in its low bits in two's
// complement.
inline fn to_sample(level: F32) -> u16 { u16.wrap((limit(level) * 32767.0 + 12_582_912.0).bits()) }
