import ./midi_files { chunk, file_of, hex, patched, triplets }

fn notes(tracks: [Str]) -> List<(Int, Int?)> {
  parse(file_of(tracks)).notes.map(note => (Int(note.down), note.up.map(up => Int(up))))
}

test "tracks start together" {
  song = parse(triplets())
  expect song.tempo_changes == [Change { tick: 64, tempo: 666_667 }]
  expect song.ticks_per_quarter == 96 and song.last_tick == 288
  expect song.notes == [
    Note { channel: 1, number: 60, down: 0, up: 32 },
    Note { channel: 1, number: 64, down: 32, up: 64 },
    Note { channel: 1, number: 67, down: 64, up: 96 },
    Note { channel: 1, number: 72, down: 96, up: 288 },
  ]
}

test "a note-off ends the earliest open note of its own track, channel and number" {
  expect notes(["00803c40 01903c40 013c40 01913c00 01903000 013c00 01803c7f 013c00"])
    == [(1, some(5)), (2, some(6))]
  expect notes(["00903c40", "01803c00"]) == [(0, none)]
}

test "running status carries over meta and system-exclusive events" {
  between =
    each("ff0102 90ff", "ff510307a120", "f002 7ef7", "f701 f8", "ff7f8100 {"90".repeat(128)}")
  expect notes(["00903c40 01{between} 013c00"]) == [(0, some(2))]
}

test "other messages are skipped, but take their time" {
  between = each("a03c00 013c00", "b07b00 014000", "c03c 013c", "df3c 013c", "e03c40 013c00")
  expect notes(["00903c40 01{between} ffffff7f803c00"]) == [(0, some(0x1000_0001))]
}

test "controller 64 is the pedal, which is down from 64 on" {
  expect parse(file_of(["01b04040 01403f 013f7f 00417f 00a04040", "00bf407f 004000"])).pedal_moves
    == [
      PedalMove { channel: 16, tick: 0, pedal: :down },
      PedalMove { channel: 16, tick: 0, pedal: :up },
      PedalMove { channel: 1, tick: 1, pedal: :down },
      PedalMove { channel: 1, tick: 2, pedal: :up },
    ]
}

test "a track ends at its end-of-track event" {
  song = parse(file_of(["05ff2f00 01903c40 00ff5103000000 ff", "03c000"]))
  expect song == Song { ticks_per_quarter: 96, last_tick: 5 }
}

test "a long header, unknown chunks and padding are skipped" {
  file = concat([
    chunk("MThd", hex("0001 0002 0060 ffff")),
    chunk("XFIH", "MTrk"),
    triplets()[14..],
    chunk("XFKM", hex("00903c40")),
    "MTr",
  ])
  expect parse(file) == parse(triplets())
}

test "MTrk can't come anywhere after the last promised track" {
  after = each(chunk("MTrk", hex("00903c40")), chunk("XFKM", "an MTrk"), hex("1a 4d54726b"))
  expect parse(triplets() + after) fails :damaged(
    "it has more tracks than the 2 that its header promises"
  )
  expect parse(file_of([]) + after) fails :damaged(_)
}

test "only the last track needs an end-of-track event, and only if a byte follows it" {
  after = each(hex("00"), chunk("XFKM", []))
  expect parse(file_of(["00ff2f00", "00ff0103ff2f00"]) + after) fails :damaged(
    "track 2 has no end-of-track event, and more bytes follow it"
  )
  for file in [file_of([]), file_of(["00903c40", "00ff2f00 00"])] {
    expect parse(file + after) == parse(file)
  }
}

test "a header that's refused" {
  expect parse(chunk("MThd", hex("0002 0000 0060"))) fails :unsupported(
    "its format is 2, and not 0 or 1"
  )
  expect parse(chunk("MThd", hex("0001 0000 e728"))) fails :unsupported("it has SMPTE timing")
  expect parse(chunk("MThd", hex("0001 0000 0000"))) fails :damaged(
    "it has 0 ticks to a quarter note"
  )
  expect parse(chunk("MThd", hex("0001 0000 00"))) fails :damaged("it's cut short")
  expect parse(chunk("MThd", hex("0001 0003 0060"))) fails :damaged("track 1 of 3 is missing")
}

test "a file that's cut anywhere is damaged" {
  file = triplets()
  expect parse(file[..each(4..file.size)]) fails :damaged(_)
}

type NoteCount = Int where 0 <= it <= 3
data Track { notes: NoteCount, has_end: Bool }
type Tracks = List<Track> where it.size <= 3

fn Track.in_hex(self) -> Text {
  "01903c40 01803c40".repeat(@notes) + if @has_end { "01ff2f00" } else { "" }
}

test "a wrong byte in a count, a length or a track's name is refused, or loses nothing" (
  tracks: Tracks,
) {
  bodies = tracks.map(track => track.in_hex())
  file = file_of(bodies)
  whole = parse(file)

  // The header's length and its number of tracks, and then each track's name and length.
  var places: List<Int> = [4, 5, 6, 7, 10, 11]
  for at in 0..file.size {
    if file[at..].starts_with("MTrk") { places += List.filled_by(8, offset => at + offset) }
  }

  for at in places {
    // These go past the size of any track and the next together.
    for byte in 0..80 {
      song = parse(patched(file, at, [u8(byte)])) catch :damaged(_) { continue }
      expect song == whole
    }
  }
}

test "an event that can't be read within its track" {
  (track, problem) = each(
    ("00", "ends inside an event"),
    ("81", "ends inside an event"),
    ("00903c", "ends inside an event"),
    ("00ff2f", "ends inside an event"),
    ("00f0ffffff7f", "ends inside an event"),
    ("8080808000c000", "has a number of more than four bytes"),
    ("003c40", "has an event with no status"),
    ("00f8", "has a status that doesn't belong in a file"),
    ("00903c80", "has a data byte above 127"),
    ("00c080", "has a data byte above 127"),
    ("00ff510207a1", "has a tempo that isn't three bytes long"),
    ("00ff51040007a120", "has a tempo that isn't three bytes long"),
    ("00ff5103000000 00ff510307a120", "has a tempo of 0"),
  )
  _ = parse(file_of(["00903c40", track, "00903c40"])) catch refusal {
    expect refusal == :damaged("track 2 {problem}")
    return
  }

  panic("it was accepted")
}
