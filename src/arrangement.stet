// Fits a MIDI file's notes to the one keyboard, and counts what that took.
import ./keyboard { Key }
import ./midi { DataByte, Note, Song }
import ./tempo { TempoMap, Tick }
import ./timeline { Builder, Timeline }
import ./wav { FrameCount }

pub data Tally { played: Size = 0, moved: Size = 0, unended: Size = 0, left_out: Size = 0 }

pub fn Tally.report(self) -> Text {
  "notes: {@played} played, {@moved} moved, {@unended} unended, {@left_out} left out\n"
}

// A note that's to be played ends later than a WAV file can.
pub data TooLong {}

// The notes keep the file's order, as a text's do, since the order of a chord's attacks decides how
// their sum is rounded.
pub fn arrange(song: Song, map: TempoMap) -> (Timeline, Tally) {
  var events = Builder(song.notes.size), tally = Tally {}
  for note in song.notes {
    if held_frames(note, song.last_tick, map) is some((down, up)) {
      key = key_for(note.number)
      events.add_note(key, down, up)
      tally.played += 1
      if c2 + key != note.number { tally.moved += 1 }
      if note.up is none { tally.unended += 1 }
    } else {
      tally.left_out += 1
    }
  }

  (events.finish(), tally)
}

const drum_channel = 10

// When the note's key goes down and comes up, or none if it's left out.
fn held_frames(note: Note, last_tick: Tick, map: TempoMap) -> (FrameCount, FrameCount)? {
  if note.channel == drum_channel { return none }
  (down, up) = (map.frame_at(note.down), map.frame_at(note.up else last_tick))
  if up == down { return none }
  if up > wav.max_frames { fail TooLong {} }
  (Int(down), Int(up))
}

// The numbers of the keyboard's ends.
const c2 = 36
const c7 = 96

fn key_for(number: DataByte) -> Key {
  var moved = Int(number)
  while moved < c2 { moved += 12 }
  while moved > c7 { moved -= 12 }
  moved - c2
}
