test "a wheel of 440 Hz passes 440 teeth in a second" {
  gearing = Gearing { driver: 88, driven: 64, wheel: 16 }
  var shaft = Shaft.at(0, 1200), teeth = 0
  for _ in 0..48_000 {
    before = shaft.phase(gearing)
    shaft.turn(1)
    if shaft.phase(gearing) < before { teeth += 1 }
  }

  expect teeth == 440 and shaft.phase(gearing) == 0
}

test "a wheel moves by the same amount in every frame, however late" (
  gearing: Gearing,
  rpm: Rpm,
  frame: u32,
) {
  moved = Shaft.at(Int(frame) + 1, rpm).phase(gearing) - Shaft.at(frame, rpm).phase(gearing)
  expect moved.floor_mod(ticks_per_turn * gearing.driven) == Shaft.at(1, rpm).phase(gearing)
}
