import system { FakeDisk }
import ./scale

with Fs, Disk, FileInfo, FileControl = FakeDisk.new()

test "a good text is read in pieces, with or without marks, and gives what it does whole" {
  notes = List.filled_by(2000, i => "{i} play 300 {scale.name(12 + i % 61)}  # é\r\n").join("")
  text = "tempo 600000\n{notes}"
  expect text.size > 2 * piece_size
  io.save("many", "\u{feff}".repeat(each(0..=2)) + text)
  score = load_in_pieces("many") else panic("it would be read whole")
  expect score.finish() == notation.parse(text).finish()
}

test "a mark is a mistake if it's the third, or isn't at the file's start" {
  text = each("\u{feff}\u{feff}", "\n", "#".repeat(piece_size - 1) + "\n") + "\u{feff}0 play 1 C4"
  io.save("marked", text)
  expect load_in_pieces("marked") is none
  expect notation.parse(text) fails Mistake { .. }
}
