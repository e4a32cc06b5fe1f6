import sim
import ./design
import ./performance
import ./plain
import ./scale

const parlor: Str = embed "../examples/parlor.design"
const parlor_tuning: Tuning = Tuning(design.parse(parlor))

fn samples_of(text: Str) -> List<u8> {
  var file = List<u8>()
  record(parlor_tuning, performance.parse(text), bytes => file.extend(bytes))
  file.split_off(44)
}

type Beat = Int where 0 <= it <= 8
type Note = c | e

// A beat is a quarter of a block here, so notes often meet, overlap and fall on a block's edge.
test "no note sticks, in whatever order the lines come" (notes: List<(Beat, Beat, Note, Beat)>) {
  var text = "tempo 11250\n0 sliders 888888888\n0 percussion second\n1 speaker fast\n"
  for (start, length, note, touch) in notes {
    text.add("{start} play {length + 1} {note.name.upper_ascii()}4\n")
    text.add("{start} touch {1 + 40 * touch}\n")
  }

  samples = samples_of(text)
  expect samples.any(byte => byte != 0) == (notes.size > 0)
  expect samples.last_items(4 * 11_000).all(byte => byte == 0)
}

fn is_same_as_plain(text: Str) -> Bool {
  piece = performance.parse(text)
  samples_of(text) == plain.record(parlor_tuning, piece.events, piece.frame_count)
}

const grace: Str = embed "../examples/grace.performance"

test "the example, played very fast, is the plain recorder's file" {
  expect is_same_as_plain(grace.replace("tempo 96", "tempo 3000"))
}

test "so is every key at once, which is loud enough to be limited" {
  keys = List.filled_by(61, key => scale.name(key + 12)).join(" ")
  expect is_same_as_plain("0 sliders 888888888\n0 percussion third\n0.01 play 0.1 {keys}")
}

fn any_line() -> Text {
  // A beat is a frame. Some lines fall on the edge of a row or a block.
  beat = sim.one_of([0, 1024 * Sim.below(6), 32 * Sim.below(200), Sim.below(6000)])
  match Sim.below(8) {
    0 => "{beat} sliders {List.filled_by(9, _ => "{Sim.below(9)}").join("")}"
    1 => "{beat} touch {1 + Sim.below(40)}"
    2 => "{beat} percussion {sim.one_of(["off", "second", "third"])}"
    3 => "{beat} speaker {sim.one_of(["stop", "slow", "fast"])}"
    else => {
      keys = List.filled_by(1 + Sim.below(4), _ => scale.name(12 + 5 * Sim.below(13)))
      "{beat} play {sim.one_of([1024, 1 + Sim.below(3000)])} {keys.join(" ")}"
    }
  }
}

test "so is any playing" (size: u8) {
  text =
    "tempo 2880000\n0 percussion second\n" + List.filled_by(size % 24, _ => any_line()).join("\n")
  expect is_same_as_plain(text)
}
