// Fits a MIDI file's notes and pedal moves to the one keyboard, and counts what that took.
import ./keyboard { Key, Pedal }
import ./midi { DataByte, Note, PedalMove, Song }
import ./performance { Score }
import ./tempo { TempoMap, Tick }
import ./timeline { Builder }
import ./wav { FrameCount }

pub data Tally { played: Size = 0, moved: Size = 0, unended: Size = 0, left_out: Size = 0 }

pub fn Tally.report(self) -> Text {
  "notes: {@played} played, {@moved} moved, {@unended} unended, {@left_out} left out\n"
}

pub fn score_of(song: Song) -> (Score, Tally) {
  map = TempoMap(song.ticks_per_quarter, song.tempo_changes)
  (events, tally) = arrange(song, map)
  song_end = map.frame_at(song.last_tick)
  (Score { pace: :mapped(map), events, song_end }, tally)
}

// The notes keep the file's order, as a text's do, since the order of a chord's attacks decides how
// their sum is rounded.
fn arrange(song: Song, map: TempoMap) -> (Builder, Tally) {
  proved require map.changes == song.tempo_changes
    and map.ticks_per_quarter == song.ticks_per_quarter

  // The notes that are played are just those that have frames, and are played at those frames.
  claim before Builder.add_note(_, key, down, up) {
    last held_frames returned some(frames)
      and frames == (down, up)
      and last key_for returned chosen
      and key == chosen
  }

  claim after held_frames returned some(_) { Builder.add_note called }
  claim before held_frames(_, last_tick, used) {
    last_tick == song.last_tick and identical(used, map)
  }

  // So are the pedal moves.
  claim before Builder.add_pedal_move(_, at, pedal) {
    last pedal_frame(move, _, _) returned some(frame) and at == frame and pedal == move.pedal
  }

  claim after pedal_frame returned some(_) { Builder.add_pedal_move called }
  claim before pedal_frame(_, _, used) { identical(used, map) }

  // A channel that never presses the pedal never lifts it.
  claim before Builder.add_pedal_move(_, _, _) {
    last pedal_frame(move, _, _) returned _ and presses_pedal(song, move.channel)
  }

  // No note is lost without being counted.
  claim if succeeds { result.1.played + result.1.left_out == song.notes.size }

  var events = Builder(song.notes.size + song.pedal_moves.size), tally = Tally {}
  for note in song.notes {
    if held_frames(note, song.last_tick, map) is some((down, up)) {
      key = key_for(note.number)
      events.add_note(key, down, up)
      tally.played += 1
      if c2 + key != note.number { tally.moved += 1 }
      if note.up is none { tally.unended += 1 }
    } else {
      tally.left_out += 1
    }
  }

  var latest_by_channel = [Pedal.up; 16]
  for move in song.pedal_moves {
    invariant every at, latest in latest_by_channel {
      if latest is :down { presses_pedal(song, at + 1) }
    }

    previous = replace(edit latest_by_channel[move.channel - 1], move.pedal)
    if pedal_frame(move, previous, map) is some(frame) { events.add_pedal_move(frame, move.pedal) }
  }

  (events, tally)
}

spec fn presses_pedal(song: Song, channel: Int) -> Bool {
  any move in song.pedal_moves { move.channel == channel and move.pedal is :down }
}

const drum_channel = 10

// When the note's key is pressed and released, or none if it's left out.
fn held_frames(note: Note, last_tick: Tick, map: TempoMap) -> (FrameCount, FrameCount)? {
  claim {
    (start, end) = (map.exact_frame(note.down, 0), map.exact_frame(note.up else last_tick, 0))
    if note.channel == 10 or start == end {
      succeeds and result is none
    } else if end > wav.max_frames {
      fails
    } else {
      succeeds and result is some(frames) and frames.0 == start and frames.1 == end
    }
  }

  if note.channel == drum_channel { return none }
  (down, up) = (map.frame_at(note.down), map.frame_at(note.up else last_tick))
  if up == down { return none }
  released = wav.within_limit(up)
  (Int(down), released)
}

// When the pedal moves, or none if the move is skipped. `previous` is its own channel's last move.
fn pedal_frame(move: PedalMove, previous: Pedal, map: TempoMap) -> FrameCount? {
  claim {
    exact = map.exact_frame(move.tick, 0)
    if move.channel == 10 or not (move.pedal is :down or previous is :down) {
      succeeds and result is none
    } else if exact > wav.max_frames {
      fails
    } else {
      succeeds and result is some(frame) and frame == exact
    }
  }

  if move.channel == drum_channel { return none }
  if move.pedal is :up and previous is :up { return none }
  wav.within_limit(map.frame_at(move.tick))
}

// The numbers of the keyboard's ends.
const c2 = 36
const c7 = 96

fn key_for(number: DataByte) -> Key {
  // It's the same note of the scale, in the nearest octave that the keyboard has.
  claim result % 12 == number % 12
  claim every other: Key {
    if other % 12 == number % 12 { (36 + result - number).abs() <= (36 + other - number).abs() }
  }

  var moved = Int(number)
  while moved < c2 { moved += 12 }
  while moved > c7 { moved -= 12 }
  moved - c2
}
