// Plays a whole performance into the bytes of a WAV file.
//
// The file is cut into parts, which any core can record. One organ runs ahead in silence, and
// leaves a copy of itself at each part. The only other thing that a part needs from the past is
// what's in the speaker's delay lines. They're shorter than a block, so it plays one block early to
// fill them.
import ./frames { block_size }
import ./organ { Organ }
import ./performance { Performance }
import ./scale { Pitch, pitch_count }
import ./sound { Sound }
import ./speaker { Speaker, Stereo }
import ./timeline { Cursor, Event }
import ./tuning { Tuning }
import ./wav { bytes_per_block }
import ./wheels { Tables }

// Finds a wheel that's too fast for the sample rate, and so would be recorded as a false, lower
// note.
pub fn too_high(tuning: Tuning) -> Pitch? {
  for pitch in 0..pitch_count {
    if tuning.hertz(pitch) >= F64(frames.per_second / 2) { return pitch }
  }

  none
}

// With this many blocks, the early one costs little, and a part still fits in a core's own cache.
pub const max_blocks_per_part = 64

pub type PartSize = Int where 1 <= it <= max_blocks_per_part

pub type Recording { tables: Tables, performance: Performance, blocks_per_part: PartSize }

pub fn Recording.new(
  tuning: Tuning,
  take performance: Performance,
  blocks_per_part: PartSize = max_blocks_per_part,
) -> Recording {
  claim result.tables.tuning == tuning

  Recording { tables: Tables(tuning), performance, blocks_per_part }
}

// The file's size in bytes.
pub fn Recording.size(self) -> Size {
  wav.header_size + @performance.frame_count * wav.bytes_per_frame
}

fn Recording.part_size(self) -> Size { @blocks_per_part * bytes_per_block }

// An organ, and how far it has got through the events.
type Player { organ: Organ, cursor: Cursor }

// Lists the events of the organ's next block.
fn Player.read_events(edit self, performance: Performance, edit events: List<Event>) {
  events.clear()
  performance.timeline.read_until(
    @organ.now() + block_size,
    edit @cursor,
    event => events.push(event),
  )
}

// A part of the file, which starts at the byte `at`.
pub type Part { pub readonly at: Size, player: Player }
  // Its organ's clock matches its place in the file, less the early block.
  claim @at % bytes_per_block == 0
  claim @player.organ.is_at(max(@at / wav.bytes_per_frame - block_size, 0))

pub fn Part.first() -> Part {
  claim result.at == 0

  Part { at: 0, player: Player { organ: Organ(), cursor: Cursor() } }
}

// Returns the upcoming part, unless that's past the end of the file, and moves on to the one after.
pub fn Recording.next_part(self, edit upcoming: Part) -> Part? {
  // The parts cover the file, with no gap or overlap.
  claim (result is none) == (old upcoming.at >= @size())
  claim if result is some(part) {
    part == old upcoming and upcoming.at == part.at + @part_size()
  }

  if upcoming.at >= @size() { return none }
  part = copy upcoming
  upcoming.at += @part_size()
  edit player = upcoming.player
  var events = List<Event>()
  while player.organ.now() + block_size < upcoming.at / wav.bytes_per_frame {
    spec frame = player.organ.now()

    invariant player.organ.is_at(frame) and frame % block_size == 0

    player.read_events(@performance, edit events)
    player.organ.skip_block(events)
  }

  part
}

// Where a part's first byte is in its buffer.
const part_start = bytes_per_block - wav.header_size

// Records the part, and passes its bytes to `write`.
//
// Parts start at round numbers of bytes, which a disk writes fastest. The header pushes the sound
// along by a few frames, so a part starts with the end of the early block, or with the header
// itself.
pub simd fn Recording.record_part<E>(self, take part: Part, write: fn([u8]) fails E) {
  // In every block of every part, the wheels are where the organ's clock says they should be.
  claim before Organ.play_block(organ, _, wheels, _) { wheels.are_at(organ.now(), @tables.tuning) }

  // The speaker follows the organ's own rotors.
  claim before Speaker.play(sweep: given) {
    last Organ.play_block returned swept and identical(given, swept)
  }

  var buffer = [u8(0); (1 + max_blocks_per_part) * bytes_per_block]
  size = min(@part_size(), @size() - part.at)
  if part.at == 0 {
    buffer[part_start..bytes_per_block].copy_from(wav.header(@performance.frame_count))
  }

  spec at = part.at
  var player = take part.player, events = List<Event>()
  var wheels = @tables.wheels_at(player.organ.now())
  var sound = Sound(), speaker = Speaker(), stereo = Stereo {}
  var filled = if part.at == 0 { bytes_per_block } else { 0 }
  while filled < part_start + size {
    spec frame = player.organ.now()

    invariant wheels.are_at(frame, @tables.tuning)

    // The buffer's next byte and the organ's next frame belong at one place in the file.
    invariant at + filled - part_start == wav.header_size + frame * wav.bytes_per_frame

    player.read_events(@performance, edit events)
    sweep = player.organ.play_block(events, edit wheels, edit sound)
    speaker.play(sound.block, sweep, edit stereo)
    put_block(stereo, edit buffer, filled, proof_only(frame), proof_only(at))
    filled += bytes_per_block
  }

  write(buffer[part_start..][..size])
}

// Puts the block for `frame` in the buffer of the part that starts at the byte `part_at`.
inline fn put_block(
  stereo: Stereo,
  edit buffer: [u8],
  offset: Size,
  frame: ProofOnly<Size>,
  part_at: ProofOnly<Size>,
) {
  // It lands at that frame's own place in the file.
  proved require part_at + offset - part_start == wav.header_size + frame * wav.bytes_per_frame

  wav.encode(stereo.left, stereo.right, edit buffer[offset..][..bytes_per_block])
}

const parts_per_batch = 8

// Passes the file to `write` in order.
pub fn Recording.record<E>(self, write: fn([u8]) fails E) {
  var upcoming = Part.first(), batch = List.filled(parts_per_batch, List<u8>())
  while upcoming.at < @size() {
    var parts = List<Part>()
    while parts.size < parts_per_batch and @next_part(edit upcoming) is some(part) {
      parts.push(part)
    }

    batch.truncate(parts.size)
    batch.parallel_each((k, edit bytes) => {
      bytes.clear()
      @record_part(parts[k], recorded => bytes.extend(recorded))
    })

    for bytes in batch { write(bytes) }
  }
}
