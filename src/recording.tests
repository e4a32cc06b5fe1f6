import ./design
import ./performance

const parlor: Str = embed "../examples/parlor.design"
const parlor_tuning: Tuning = Tuning(design.parse(parlor))

fn samples_of(text: Str) -> List<u8> {
  var file = List<u8>()
  record(parlor_tuning, performance.parse(text), bytes => file.extend(bytes))
  file.split_off(44)
}

type Beat = Int where 0 <= it <= 8
type Note = c | e

// A beat is a quarter of a block here, so notes often meet, overlap and fall on a block's edge.
test "no note sticks, in whatever order the lines come" (notes: List<(Beat, Beat, Note, Beat)>) {
  var text = "tempo 11250\n0 sliders 888888888\n0 percussion second\n1 speaker fast\n"
  for (start, length, note, touch) in notes {
    text.add("{start} play {length + 1} {note.name.upper_ascii()}4\n")
    text.add("{start} touch {1 + 40 * touch}\n")
  }

  samples = samples_of(text)
  expect samples.any(byte => byte != 0) == (notes.size > 0)
  expect samples.last_items(4 * 11_000).all(byte => byte == 0)
}
