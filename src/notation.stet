// Reads a performance that's written as text. README.md has the format.
import ./keyboard { Key, Pedal, Stagger, contact_count, stagger_per_ms }
import ./lines { Mistake, Problem, expected }
import ./percussion { Harmonic }
import ./performance { Score }
import ./rotor { Switch }
import ./sliders { Sliders }
import ./tempo { Pace }
import ./timeline { Action, Builder }
import ./wav { FrameCount, TooLong }

// Beats are counted in millionths, so a note that's written to end where another starts does
// exactly that.
type Beats = Decimal(6)

const a_beat_a_second: Pace = :per_minute(60_000_000)

// About the least text that a note takes, with its share of its line. A pedal move takes more.
const bytes_per_note = 8

pub fn parse(text: Str) -> Score { parse_pieces(text.size, read_piece => read_piece(text)) }

// `source` passes on the text in pieces of whole lines. A mistake's line is counted within its
// piece.
pub fn parse_pieces<E>(
  text_size: Size,
  source: fn(fn(Str) fails Mistake) fails E | Mistake,
) -> Score {
  var score = Score { pace: a_beat_a_second, events: Builder(text_size / bytes_per_note) }
  var is_first_piece = true, is_first_line = true
  source(piece => {
    text = if is_first_piece { lines.without_marks(piece) } else { piece }
    is_first_piece = false
    lines.each_line(text, words => {
      match words {
        ["tempo", word] if is_first_line => score.pace = parse_tempo(word)
        ["tempo", _] => fail Problem { message: late_tempo }
        else => add_line(edit score, words)
      }

      is_first_line = false
    })
  })

  score
}

const late_tempo = "the tempo can only be given once, before anything else"

// Adds lines as if they came at the end, except that they can't set the tempo.
pub fn with_lines(take score: Score, text: Str) -> Score {
  lines.each_line(lines.without_marks(text), words => {
    if words[0] == "tempo" {
      fail Problem { message: "only the performance can give the tempo" }
    }

    add_line(edit score, words)
  })

  score
}

fn add_line(edit score: Score, words: [Str]) {
  match words {
    [beat, "play", length, _, ..] => add_notes(edit score, beat, length, words[3..])
    [beat, "pedal", word] => add_pedal_move(edit score, beat, parse_pedal(word))
    [beat, "sliders", word] => add_setting(edit score, beat, :sliders(parse_sliders(word)))
    [beat, "touch", word] => add_setting(edit score, beat, :touch(parse_touch(word)))
    [beat, "percussion", word] => add_setting(edit score, beat, :percussion(parse_harmonic(word)))
    [beat, "speaker", word] => add_setting(edit score, beat, :speaker(parse_switch(word)))
    else =>
      fail expected("tempo BPM, BEAT play LENGTH NOTE... or BEAT SETTING VALUE", words.join(" "))
  }
}

fn add_setting(edit score: Score, beat: Str, action: Action) {
  score.events.add_setting(frame_at(score.pace, parse_beats(beat)), action)
}

fn add_pedal_move(edit score: Score, beat: Str, pedal: Pedal) {
  score.events.add_pedal_move(frame_at(score.pace, parse_beats(beat)), pedal)
}

fn add_notes(edit score: Score, beat: Str, length: Str, notes: [Str]) {
  start = i128(parse_beats(beat))
  (down, up) = (frame_at(score.pace, start), frame_at(score.pace, start + parse_beats(length)))
  if up == down { fail expected("a length of at least one sample", length) }
  for note in notes {
    key = parse_key(note) else fail expected("a note from C2 to C7, such as F#4 or Bb3", note)
    score.events.add_note(key, down, up)
  }
}

// The frame in which a time falls. Every line needs it, so it's inlined.
inline fn frame_at(pace: Pace, beats: i128) -> FrameCount {
  wav.within_limit(pace.frame_at(beats)) catch TooLong(_) {
    fail Problem { message: wav.too_long_message }
  }
}

fn parse_tempo(word: Str) -> Pace {
  beats = parse_beats(word)
  if beats == 0 { fail expected("a tempo above 0", word) }
  :per_minute(beats)
}

fn parse_beats(word: Str) -> Int {
  if parse_short_beats(word) is some(units) { return units }
  if Beats.read(word) is some(beats) and beats.units >= 0 { return beats.units }
  fail expected("a number of beats, such as 2 or 0.75, with at most six decimals", word)
}

// Reads the usual spellings, such as 12 and 0.75, more quickly than `Beats.read`.
fn parse_short_beats(word: Str) -> Int? {
  if word.is_empty() or word.size > 12 { return none }
  var digits = 0, places = 0
  for at, byte in word.bytes {
    if byte.is_digit() {
      digits = 10 * digits + Int(byte - '0')
    } else if byte == '.' and places == 0 and at < word.size - 1 {
      places = word.size - 1 - at
    } else {
      return none
    }
  }

  digits * try [1_000_000, 100_000, 10_000, 1000, 100, 10, 1].get(places)
}

// Semitones above C, for the letters from A to G.
const naturals = [9, 11, 0, 2, 4, 5, 7]

fn parse_key(word: Str) -> Key? {
  natural = try naturals.get(Int(try word.get(0)) - 'A')
  (accidental, octave) = match word.bytes {
    [_, digit] => (0, digit)
    [_, '#', digit] => (1, digit)
    [_, 'b', digit] => (-1, digit)
    else => return none
  }

  Key.of(12 * ((try octave.to_digit(10)) - 2) + natural + accidental)
}

fn parse_pedal(word: Str) -> Pedal { Pedal.from_name(word) else fail expected("down or up", word) }

fn parse_sliders(word: Str) -> Sliders {
  if word.size != contact_count or not word.bytes.all(digit => digit is '0'..='8') {
    fail expected("nine digits from 0 to 8", word)
  }

  var positions: Sliders = [0; contact_count]
  for contact, digit in word.bytes { positions[contact] = digit - '0' }
  positions
}

fn parse_harmonic(word: Str) -> Harmonic {
  Harmonic.from_name(word) else fail expected("off, second or third", word)
}

fn parse_switch(word: Str) -> Switch {
  Switch.from_name(word) else fail expected("stop, slow or fast", word)
}

fn parse_touch(word: Str) -> Stagger {
  if word.parse_digits_max(10, wav.max_frames) is some(ms) and ms > 0 { return ms * stagger_per_ms }
  fail expected("a whole number of milliseconds above 0", word)
}
