// Reads a Standard MIDI File's notes, pedal moves and tempos, with their times still in ticks.
import cursor { Cursor }
import ./keyboard { Pedal }
import ./tempo { Change, Tempo, Tick, TicksPerQuarter }

pub type DataByte = u8 where it < 128

// Counted from 1, as musicians do.
pub type Channel = u8 where 1 <= it <= 16

// `up` is none if it's never ended.
pub data Note { channel: Channel, number: DataByte, down: Tick, up: Tick? }

pub data PedalMove { channel: Channel, tick: Tick, pedal: Pedal }

// Its lists are in the file's order, except that pedal moves are in order of tick first.
pub data Song {
  ticks_per_quarter: TicksPerQuarter,
  notes: List<Note> = [],
  pedal_moves: List<PedalMove> = [],
  tempo_changes: List<Change> = [],
  last_tick: Tick = 0,  // of any event
}

// Each case says what's wrong.
pub type Refusal = unsupported(Text) | damaged(Text)

pub fn Refusal.message(self) -> Text {
  match self {
    :unsupported(reason) => "unsupported MIDI file: {reason}"
    :damaged(reason) => "damaged MIDI file: {reason}"
  }
}

pub const signature = "MThd"
const track_kind = "MTrk"

pub fn parse(file: [u8]) -> Song {
  claim never panics
  claim terminates

  var chunks = cursor.new(file)
  {
    (_, header) = read_chunk(edit chunks)
    (track_count, ticks_per_quarter) = parse_header(header)
    var song = Song { ticks_per_quarter }
    for number in 1..=track_count {
      track = next_track(edit chunks)
        else fail Refusal.damaged("track {number} of {track_count} is missing")
      has_end = song.add_track(track) catch e {
        problem = if e is Fault(fault) { fault.message } else { "ends inside an event" }
        fail Refusal.damaged("track {number} {problem}")
      }

      // If the last track's length is too small, what follows may be the rest of its events.
      if number == track_count and not has_end and not chunks.is_at_end() {
        fail Refusal.damaged("track {number} has no end-of-track event, and more bytes follow it")
      }
    }

    if chunks.rest.contains(track_kind) {
      fail Refusal.damaged("it has more tracks than the {track_count} that its header promises")
    }

    song.pedal_moves.sort_by_int(move => move.tick)
    song
  } catch cursor.Error(_) {
    fail Refusal.damaged("it's cut short")
  }
}

// Returns the chunk's kind and its body.
fn read_chunk(edit chunks: Cursor) -> ([u8], [u8]) {
  kind = chunks.bytes(4)
  size = chunks.be32()
  (kind, chunks.bytes(size))
}

// Returns the number of tracks, and how they're timed.
fn parse_header(header: [u8]) -> (Int, TicksPerQuarter) {
  var fields = cursor.new(header)
  (format, track_count, timing) = (fields.be16(), fields.be16(), fields.be16())
  if format > 1 {
    fail Refusal.unsupported("its format is {format}, and not 0 or 1")
  }

  if timing >= 0x8000 { fail Refusal.unsupported("it has SMPTE timing") }
  if timing == 0 { fail Refusal.damaged("it has 0 ticks to a quarter note") }
  (track_count, timing)
}

fn next_track(edit chunks: Cursor) -> [u8]? {
  while not chunks.is_at_end() {
    (kind, body) = read_chunk(edit chunks)
    if kind == track_kind.bytes { return body }
  }

  none
}

// Returns whether the track has an end-of-track event.
fn Song.add_track(edit self, track: [u8]) -> Bool {
  require track.size < 1 << 32

  var events = cursor.new(track), tick = 0, has_end = false
  var running_status: u8? = none

  // Where the open notes are in the song, with the earliest first.
  var open = Map<(Channel, DataByte), Deque<Size>>()
  while not events.is_at_end() {
    invariant 0 <= tick <= (track.size - events.remaining()) * (1 << 28)
    invariant every _, waiting in open {
      every at in waiting { at < @notes.size }
    }

    tick += read_number(edit events)
    match read_event(edit events, edit running_status) {
      :note_on(channel, number) => {
        open.get_or_insert((channel, number), Deque()).push_back(@notes.size)
        @notes.push(Note { channel, number, down: tick, up: none })
      }
      :note_off(channel, number) => if edit open.get((channel, number)) is some(waiting)
          and waiting.pop_front() is some(at) {
        @notes[at].up = tick
      }
      :pedal(channel, pedal) => @pedal_moves.push(PedalMove { channel, tick, pedal })
      :tempo(tempo) => @tempo_changes.push(Change { tick, tempo })
      :end_of_track => {
        has_end = true
        break
      }
      :other => {}
    }
  }

  @last_tick = max(@last_tick, tick)
  has_end
}

type Event =
  | note_on(Channel, DataByte)
  | note_off(Channel, DataByte)
  | pedal(Channel, Pedal)
  | tempo(Tempo)
  | end_of_track
  | other

// What can be wrong with a track, other than ending too soon.
table Fault      | message: Str {
  long_number    | "has a number of more than four bytes"
  no_status      | "has an event with no status"
  unknown_status | "has a status that doesn't belong in a file"
  high_data      | "has a data byte above 127"
  tempo_size     | "has a tempo that isn't three bytes long"
  zero_tempo     | "has a tempo of 0"
}

fn read_event(edit events: Cursor, edit running_status: u8?) -> Event {
  byte = events.u8()
  match byte {
    0x00..=0x7f => read_message(edit events, running_status else fail Fault.no_status, byte)
    0x80..=0xef => {
      running_status = byte
      first = read_data(edit events)
      read_message(edit events, byte, first)
    }
    0xf0 | 0xf7 => {  // system-exclusive
      _ = read_sized(edit events)
      :other
    }
    0xff => read_meta(edit events)
    else => fail Fault.unknown_status
  }
}

const sustain_controller = 64

// Reads the rest of a channel's message, after its first data byte.
fn read_message(edit events: Cursor, status: u8, first: DataByte) -> Event {
  (kind, channel) = (status / 16, status % 16 + 1)
  if kind is 0xc | 0xd { return :other }  // A program or a pressure has no second byte.
  match (kind, read_data(edit events)) {
    (0x8, _) | (0x9, 0) => :note_off(channel, first)
    (0x9, _) => :note_on(channel, first)
    (0xb, value) if first == sustain_controller =>
      :pedal(channel, if value >= 64 { :down } else { :up })
    else => :other
  }
}

fn read_meta(edit events: Cursor) -> Event {
  kind = events.u8()
  body = read_sized(edit events)
  match kind {
    0x2f => :end_of_track
    0x51 => :tempo(parse_tempo(body))
    else => :other
  }
}

fn parse_tempo(body: [u8]) -> Tempo {
  [high, middle, low] = body else fail Fault.tempo_size
  Tempo.of((Int(high) * 256 + middle) * 256 + low) else fail Fault.zero_tempo
}

fn read_data(edit events: Cursor) -> DataByte { DataByte.of(events.u8()) else fail Fault.high_data }

fn read_sized(edit events: Cursor) -> [u8] {
  size = read_number(edit events)
  events.bytes(size)
}

// Each byte has seven of its bits, with the highest first, and a top bit that says more follow.
fn read_number(edit events: Cursor) -> Int {
  var number = 0
  for _ in 0..4 {
    byte = events.u8()
    number = number * 128 + byte % 128
    if byte < 128 { return number }
  }

  fail Fault.long_number
}
