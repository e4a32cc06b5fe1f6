import ./fixtures { events_in, timed_actions }

fn timeline(text: Str) -> List<(Int, Action)> { timed_actions(parse(text).finish().timeline) }

test "a beat is a second, unless there's a tempo" {
  expect timeline("1 play 0.5 A4") == [(48_000, :press(33)), (72_000, :release(33))]
  expect timeline("tempo 120\n1 play 0.5 A4  # la")
    == [(24_000, :press(33)), (36_000, :release(33))]
}

test "at one instant, settings come first, then releases, and then presses" {
  expect timeline("0.3 play 1 D2\n0.1 play 0.2 C2\n0.3 touch 2") == [
    (4800, :press(0)),
    (14_400, :touch(12)),
    (14_400, :release(0)),
    (14_400, :press(2)),
    (62_400, :release(2)),
  ]
}

test "pedal moves come between the releases and the presses, in the order written" {
  expect timeline("1 play 1 D2\n1 pedal down\n1 pedal up\n1 pedal up\n0 play 1 C2\n1 touch 2") == [
    (0, :press(0)),
    (48_000, :touch(12)),
    (48_000, :release(0)),
    (48_000, :pedal(:down)),
    (48_000, :pedal(:up)),
    (48_000, :pedal(:up)),
    (48_000, :press(2)),
    (96_000, :release(2)),
  ]
}

test "note names" {
  expect parse_key("C2") == 0 and parse_key("C7") == 60 and parse_key("B#1") == 0
  expect parse_key("F#4") == 30 and parse_key("Gb4") == 30 and parse_key("Cb4") == 23
  expect parse_key(each("", "C", "B1", "Cb2", "C#7", "H4", "c4", "C44", "Cx4", "é4", "C#")) is none
}

test "a bad line is refused by its number" {
  line = each(
    "play 1 C4",
    "0 play 1",
    "0 play C4 1",
    "-1 play 1 C4",
    "0 play 0 C4",
    "0 play 0.00001 C4",
    "0.1234567 play 1 C4",
    "0 play 1 C8",
    "0 sliders 88800000",
    "0 sliders 888000009",
    "0 touch 0",
    "0 speaker off",
    "0 percussion fourth",
    "0 pedal",
    "0 pedal half",
    "0 pedal Down",
    "0 pedal up down",
    "30000 pedal up",
    "0 wobble 3",
    "tempo 90",
    "30000 play 1 C4",
    "9000000000000 play 9000000000000 C4",
  )
  expect parse("0 play 1 C4\n{line}") fails Mistake { line: some(2), .. }
}

test "a bad tempo is refused" {
  expect parse(each("tempo 0", "tempo -3", "tempo x", "tempo 9\ntempo 9")) fails Mistake { .. }
  expect parse("{each("0 pedal up", "tempo 60")}\ntempo 9") fails Mistake { line: some(2), .. }
}

test "a damaged performance is refused, or is still in order" (position: u8, byte: u8) {
  var text =
    copy "tempo 90\n2 play 1.5 F#4 Bb3 # a\n0 touch 5\n1 sliders 888000000\n3 speaker fast".bytes
  text[Int(position) % text.size] = byte
  piece = parse(text.utf8_lossy()).finish() catch Mistake(_) { return }
  expect events_in(piece.timeline).map(event => event.frame).is_sorted()
  expect events_in(piece.timeline).all(event => event.frame < piece.frame_count)
}

type Symbol = zero | seven | nine | point | e

test "a short number of beats is read as any other is" (symbols: List<Symbol>) {
  word = symbols.first_items(14).map(symbol => ["0", "7", "9", ".", "e"][Int(symbol)]).join("")
  if parse_short_beats(word) is some(units) { expect Beats.read(word)?.units == units }
}

test "spellings of a number of beats" {
  expect parse_beats(each("1.5", "01.500000", "1.5000000", "+1.5", "15e-1", ".15e1")) == 1_500_000
  expect parse_beats("999999999999") == 999_999_999_999_000_000 and parse_beats("2.") == 2_000_000
  expect parse_beats(each(".", "1..5", "1.5.", "1.2.3", "0.0000001")) fails Problem { .. }
}

test "a beat too large for 64-bit arithmetic still finds its frame" {
  expect timeline("tempo 6000000000\n100000000 touch 1") == [(48_000, :touch(6))]
}

test "added lines act as if they came at the end" {
  all = [
    "tempo 90",
    "0 touch 1000000000",  // This would be too long, if the last line didn't undo it.
    "2 play 1 G4 C4",
    "2 sliders 800000000",
    "2 play 1 E4",
    "0 play 2 C4",
    "2 sliders 008800000",
    "0 touch 2",
  ]
  cut = each(1..=all.size)
  score = with_lines(parse(all[..cut].join("\n")), "\u{feff}" + all[cut..].join("\r"))
  expect score.finish() == parse(all.join("\n")).finish()
}

test "so do added pedal moves, and a pedal that's left down waits for the added lines" {
  all = [
    "0 pedal down", "0 play 1 C4", "2 touch 9", "2 pedal up", "2 pedal down", "3 play 1 E4",
    "1 pedal up",
  ]
  end = each(1..=all.size)
  cut = each(0..=end)
  score = with_lines(parse(all[..cut].join("\n")), all[cut..end].join("\n"))
  expect score.finish() == parse(all[..end].join("\n")).finish()
}

test "an added tempo is a mistake, even if nothing comes before it" {
  expect with_lines(parse(each("", "tempo 60")), "# slower\ntempo 60") fails Mistake {
    line: some(2),
    ..,
  }
}
