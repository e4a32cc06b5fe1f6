// Plays a whole performance into a WAV file, holding one block of it at a time.
import ./frames { block_size }
import ./organ { Organ }
import ./performance { Performance }
import ./scale { Pitch, pitch_count }
import ./sound { Sound }
import ./speaker { Speaker, Stereo }
import ./tuning { Tuning }
import ./wav
import ./wheels { Tables }

// Finds a wheel that's too fast for the sample rate, and so would be recorded as a false, lower
// note.
pub fn too_high(tuning: Tuning) -> Pitch? {
  for pitch in 0..pitch_count {
    if tuning.hertz(pitch) >= F64(frames.per_second / 2) { return pitch }
  }

  none
}

pub simd fn record<E>(tuning: Tuning, performance: Performance, write: fn([u8]) fails E) {
  write(wav.header(performance.frame_count))
  tables = Tables(tuning)
  var organ = Organ(), wheels = tables.wheels_at(0), played = 0
  var sound = Sound(), speaker = Speaker(), stereo = Stereo {}
  var bytes = [u8(0); wav.bytes_per_block]
  for start in 0..performance.frame_count by block_size {
    end = min(start + block_size, performance.frame_count)
    due = performance.events.partition_point(event => event.frame < end)
    organ.play_block(performance.events[played..due], edit wheels, edit sound)
    speaker.play(sound.block, edit organ.rotors, edit stereo)
    played = due
    wav.encode(stereo.left, stereo.right, edit bytes)
    write(bytes[..(end - start) * wav.bytes_per_frame])
  }
}
