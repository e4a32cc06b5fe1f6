// MIDI files for the tests.
import codec

pub fn hex(text: Str) -> List<u8> {
  codec.from_hex(text.replace(" ", "")) else panic("it isn't hex")
}

pub fn chunk(kind: Str, body: [u8]) -> List<u8> { concat([kind, u32(body.size).be_bytes(), body]) }

pub fn patched(file: [u8], at: Size, patch: [u8]) -> List<u8> {
  concat([file[..at], patch, file[at + patch.size..]])
}

// A file of format 1, with 96 ticks to a quarter note. Each track is in hex.
pub fn file_of(tracks: [Str]) -> List<u8> {
  header = chunk("MThd", hex("0001 {tracks.size.hex(4)} 0060"))
  header + tracks.flat_map(track => chunk("MTrk", hex(track)))
}

// Triplets, with a tempo change in another track.
pub fn triplets() -> List<u8> {
  file_of([
    "40ff51030a2c2b 00ff2f00",
    "00903c40 203c00 004040 204000 004340 204300 004840 8140804800 00ff2f00",
  ])
}
