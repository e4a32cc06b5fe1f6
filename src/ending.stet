// Works out how a performance ends: where a pedal that's left down comes up, and how long the
// recording is.
import ./keyboard { Stagger, contact_count, default_stagger }
import ./timeline { Cursor, Timeline }
import ./wav { FrameCount }

// `pedal_lift` is none if the pedal is left up.
pub data Ending { pedal_lift: FrameCount?, frame_count: FrameCount }

// The pedal isn't lifted before `song_end`. The recording runs on for `tail_frames` once every
// contact has had the time to open.
pub fn Ending.new(timeline: Timeline, song_end: i128, tail_frames: Size) -> Ending {
  var end = 0, stagger = default_stagger, cursor = Cursor()
  timeline.read_until(wav.max_frames + 1, edit cursor, event => {
    if event.action is :touch(changed) { stagger = changed }
    travel = if event.action is :release(_) | :pedal(:up) { frames_to_open(stagger) } else { 0 }
    end = max(end, event.frame + travel)
  })

  pedal_lift = last_lift(timeline, song_end)
  if pedal_lift is some(lift) { end = max(end, lift + frames_to_open(stagger)) }
  Ending { pedal_lift, frame_count: wav.within_limit(end + tail_frames) }
}

fn frames_to_open(stagger: Stagger) -> Int { stagger * (contact_count - 1) }

fn last_lift(timeline: Timeline, song_end: i128) -> FrameCount? {
  if not timeline.leaves_pedal_down() { return none }
  wav.within_limit(max(song_end, i128(timeline.last_frame())))
}
