import ./fixtures { timed_actions }
import ./midi_files { file_of }
import ./timeline { Action, Timeline }

fn arranged(tracks: [Str]) -> (Timeline, Tally) {
  (score, tally) = score_of(midi.parse(file_of(tracks)))
  (score.events.finish(), tally)
}

fn events_of(tracks: [Str]) -> List<(Int, Action)> { timed_actions(arranged(tracks).0) }

test "a note outside the keyboard is moved in by the fewest octaves" {
  expect [0, 35, 36, 60, 96, 97, 108, 127].map(number => Int(key_for(u8(number))))
    == [0, 11, 0, 24, 60, 49, 60, 55]
}

test "a note that's never ended lasts until the latest event in any track" {
  (timeline, tally) = arranged(["00903c40 10ff2f00", each("60b00000", "60ff0100", "60893c00"), ""])
  expect timeline == arranged(["00903c40 603c00"]).0 and tally == Tally { played: 1, unended: 1 }
}

test "a note that's left out is neither moved nor unended, and may be as late as it likes" {
  left_out = each(
    "991040 011000",
    "991040 01c000",
    "901040 001000",
    "901040",
    "ff5103000001 00901040 011000",
  )
  (timeline, tally) = arranged(["00903c40 603c00", "ffffff7f{left_out}"])
  expect timeline == arranged(["00903c40 603c00"]).0 and tally == Tally { played: 1, left_out: 1 }
}

test "a pedal move on the drums' channel is skipped uncounted, however late it is" {
  expect arranged(["00903c40 603c00", "00b9407f ffffff7f4000"]) == arranged(["00903c40 603c00"])
}

test "pedal moves in one sample are taken in order of tick, and then in the file's order" {
  expect events_of(["00ff5103000001 02b0407f", "00b1407f 014000"])
    == [(0, :pedal(:down)), (0, :pedal(:up)), (0, :pedal(:down))]
  expect events_of(["01b0407f", "01b04000"]) == [(250, :pedal(:down)), (250, :pedal(:up))]
  expect events_of(["01b04000", "01b0407f"]) == [(250, :pedal(:down))]
}

test "an up counts if its channel's previous move, in any track, was a down" {
  expect events_of(["02b04000 02b04000", "01b0407f 02bf407f 024000"])
    == [(250, :pedal(:down)), (500, :pedal(:up)), (750, :pedal(:down)), (1250, :pedal(:up))]
}

test "an up that's skipped may be as late as it likes" {
  pedaled = "00b0407f 00903c40 183c00 48b04000"
  expect arranged([pedaled, "ffffff7f {each("b0", "b1")}4000"]) == arranged([pedaled])
}

expect Tally { played: 1812, moved: 14, left_out: 96 }.report()
  == "notes: 1812 played, 14 moved, 0 unended, 96 left out\n"
