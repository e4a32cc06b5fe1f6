import sim
import ./fixtures { events_in, parlor_tuning, wav_of }
import ./keyboard { Pedal }
import ./notation
import ./plain
import ./scale

fn recorded(text: Str, blocks_per_part: PartSize) -> List<u8> {
  wav_of(Recording(parlor_tuning, notation.parse(text).finish(), blocks_per_part))
}

type Beat = Int where 0 <= it <= 8
type Note = c | e

// A beat is a quarter of a block here, so notes often meet, overlap and fall on a block's edge.
test "no note sticks, in whatever order the lines come" (
  notes: List<(Beat, Beat, Note, Beat)>,
  moves: List<(Beat, Pedal)>,
) {
  var text = "tempo 11250\n0 sliders 888888888\n0 percussion second\n1 speaker fast\n"
  for (start, length, note, touch) in notes {
    text.add("{start} play {length + 1} {note.name.upper_ascii()}4\n")
    text.add("{start} touch {1 + 40 * touch}\n")
  }

  for (beat, pedal) in moves { text.add("{2 * beat} pedal {pedal.name}\n") }

  samples = copy recorded(text, 3)[wav.header_size..]
  expect samples.any(byte => byte != 0) == (notes.size > 0)
  expect samples.last_items(4 * 11_000).all(byte => byte == 0)
}

fn is_same_as_plain(text: Str, blocks_per_part: PartSize) -> Bool {
  piece = notation.parse(text).finish()
  recorded(text, blocks_per_part)
    == wav.header(piece.frame_count)
      + plain.record(parlor_tuning, events_in(piece.timeline), piece.frame_count)
}

const grace: Str = embed "../examples/grace.performance"

test "the example, played very fast, is the plain recorder's file" {
  expect is_same_as_plain(grace.replace("tempo 96", "tempo 3000"), each(1, 7, 64))
}

test "so is every key at once, which is loud enough to be limited" {
  keys = List.filled_by(61, key => scale.name(key + 12)).join(" ")
  expect is_same_as_plain("0 sliders 888888888\n0 percussion third\n0.01 play 0.1 {keys}", 2)
}

fn any_line() -> Text {
  // A beat is a frame. Some lines fall on the edge of a row or a block.
  beat = sim.one_of([0, 1024 * Sim.below(6), 32 * Sim.below(200), Sim.below(6000)])
  match Sim.below(10) {
    0 => "{beat} sliders {List.filled_by(9, _ => "{Sim.below(9)}").join("")}"
    1 => "{beat} touch {1 + Sim.below(40)}"
    2 => "{beat} percussion {sim.one_of(["off", "second", "third"])}"
    3 => "{beat} speaker {sim.one_of(["stop", "slow", "fast"])}"
    4 | 5 => "{beat} pedal {sim.one_of(["down", "up"])}"
    else => {
      keys = List.filled_by(1 + Sim.below(4), _ => scale.name(12 + 5 * Sim.below(13)))
      "{beat} play {sim.one_of([1024, 1 + Sim.below(3000)])} {keys.join(" ")}"
    }
  }
}

test "so is any playing" (size: u8) {
  text =
    "tempo 2880000\n0 percussion second\n" + List.filled_by(size % 24, _ => any_line()).join("\n")
  expect is_same_as_plain(text, sim.one_of([1, 2, 3, 64]))
}

test "so is a file that ends at, or just beside, the end of a part" {
  // The header takes the place of 11 frames, and the tail is 12,000.
  last_event = 12 * block_size - 11 - 12_000 + each(-1, 0, 1, 11, 12)
  expect is_same_as_plain("tempo 2880000\n{last_event} speaker fast", each(1, 12))
}

test "so is an attack that's still held when it's forgotten, in a later part" {
  expect is_same_as_plain("0 percussion third\n0 play 3.1 C4 E4\n0.5 speaker fast", 20)
}
