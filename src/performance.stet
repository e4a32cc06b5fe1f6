// What's to be played. notation.stet and arrangement.stet write a `Score`, from text and from MIDI,
// and finishing that gives the `Performance` that's recorded.
import ./ending { Ending }
import ./frames
import ./tempo { Pace }
import ./timeline { Builder, Timeline }
import ./wav { FrameCount, TooLong }

// Each release follows a press of its own.
pub type Performance { pub readonly timeline: Timeline, pub readonly frame_count: FrameCount }

// How long the recording runs on after the last event, once the contacts have had time to open.
const default_tail_frames = frames.per_second / 4

// A performance that can still be added to, and may be too long to record.
pub data Score {
  pace: Pace,  // for the lines that are added
  events: Builder,
  song_end: i128 = 0,  // the frame of a MIDI file's latest event, even if that isn't played
}

pub fn Score.finish(take self, tail_frames: Size = default_tail_frames) -> Performance {
  ending = Ending(@events.so_far(), @song_end, tail_frames)
  if ending.pedal_lift is some(lift) { @events.add_pedal_move(lift, :up) }
  Performance { timeline: (take @events).finish(), frame_count: ending.frame_count }
}

// Whether it would fit in a WAV file if it were finished now. It only edits to sort the events.
pub fn Score.fits(edit self) -> Bool {
  _ = Ending(@events.so_far(), @song_end, default_tail_frames) catch TooLong(_) { return false }
  true
}
