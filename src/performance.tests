// How a performance ends.
import ./arrangement
import ./midi
import ./midi_files { file_of }
import ./notation { parse, with_lines }

test "the sound runs for a quarter of a second after the last contact opens" {
  expect parse("").finish().frame_count == 12_000
  expect parse("0 play 1 C4").finish().frame_count == 48_000 + 288 + 12_000
  expect parse("0 touch 3000\n0 play 1 C4\n2 touch 1").finish().frame_count == 4 * 48_000 + 12_000
}

test "toward the length, an up counts like a release, and a down like a setting" {
  expect parse("1 pedal up").finish().frame_count == 48_000 + 288 + 12_000
  pedaled = "0 touch 3000\n0 pedal down\n2 pedal up\n2 touch 1"
  expect parse(pedaled).finish().frame_count == 2 * 48_000 + 48 + 12_000
  expect parse("{pedaled}\n0 play 1 C4").finish().frame_count == 4 * 48_000 + 12_000
}

test "the tail has to fit in the file too" {
  expect parse("22369 play 0.3 C4").finish().frame_count == 1_073_738_688
  expect parse("22369 play 0.5 C4").finish() fails TooLong {}
  expect parse("0 pedal down\n22369 touch 500").finish() fails TooLong {}
  expect parse("22369 play 0.3 C4").fits()
  expect not parse(each("22369 play 0.5 C4", "0 pedal down\n22369 touch 500")).fits()
}

test "a pedal that's left down comes up at the last event, whatever that is" {
  last = each("1 play 1 C4", "2 touch 40", "2 pedal down", "2 pedal up\n2 pedal down")
  text = "{last}\n0.5 pedal down\n0 pedal up\n0 play 1 E4\n1.5 speaker fast"
  expect parse(text).finish() == parse("{text}\n2 pedal up").finish()
}

fn midi_score(tracks: [Str]) -> Score { arrangement.score_of(midi.parse(file_of(tracks))).0 }

test "in a MIDI file, it waits for the latest event of any kind, in any track" {
  later = each("60ff2f00", "30992440 302400", "60b00700", "60903c40 003c00", "60b94000", "60b14000")
  tap = "00b0407f 00903c40 183c00"
  expect midi_score([tap, later, "00ff2f00"]).finish()
    == parse("0 pedal down\n0 play 0.125 C4\n0.5 pedal up").finish()
  expect midi_score(["{tap} {later}"]).finish()
    == parse("0 pedal down\n0 play 0.125 C4\n0.625 pedal up").finish()
}

test "a pedal that added lines leave down waits for the MIDI file's end, or for a later line" {
  (added, lift) = each(("1 touch 50", 4), ("5 touch 50", 5), ("3 play 3 E4", 6))
  score = with_lines(midi_score(["00903c40 183c00 8268ff2f00"]), "0 pedal down\n{added}")
  expect score.finish()
    == parse("tempo 120\n0 play 0.25 C4\n0 pedal down\n{added}\n{lift} pedal up").finish()
}
