// Plays a whole performance into a WAV file, holding one block of it at a time.
import ./frames { block_size }
import ./organ { Organ }
import ./performance { Performance }
import ./scale { Pitch, pitch_count }
import ./speaker
import ./tuning { Tuning }
import ./wav

// Finds a wheel that's too fast for the sample rate, and so would be recorded as a false, lower
// note.
pub fn too_high(tuning: Tuning) -> Pitch? {
  for pitch in 0..pitch_count {
    if tuning.hertz(pitch) >= F64(frames.per_second / 2) { return pitch }
  }

  none
}

pub fn record<E>(tuning: Tuning, performance: Performance, write: fn([u8]) fails E) {
  write(wav.header(performance.frame_count))
  var organ = Organ(tuning), played = 0
  var sound = speaker.Stereo {}
  var bytes = [u8(0); wav.bytes_per_block]
  for start in 0..performance.frame_count by block_size {
    end = min(start + block_size, performance.frame_count)
    due = performance.events.partition_point(event => event.frame < end)
    organ.play_block(performance.events[played..due], edit sound)
    played = due
    wav.encode(sound.left, sound.right, edit bytes)
    write(bytes[..(end - start) * wav.bytes_per_frame])
  }
}
