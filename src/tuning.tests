fn tune(text: Str) -> Tuning { Tuning(design.parse(text)) }

test "a tie goes to the smaller wheel in every octave" {
  // Each wheel sounds an A, so each D# is a tritone from two of them.
  tuning = tune("shaft 1650\ngears 1\nwheels 2 4 8 16 32 64 128 256")
  expect List.filled_by(7, octave => tuning.gearings[15 + 12 * octave].wheel)
    == [2, 4, 8, 16, 32, 64, 128]
}

test "less than a microhertz can decide between two gearings" {
  // D#1 is 0.08838834765 Hz here. 137/155 with a wheel of 6 is closer to 0.088388.
  tuning = tune("shaft 1\npitch 1\ngears 89 118 137 155\nwheels 4 6")
  expect tuning.gearings[3] == Gearing { driver: 118, driven: 89, wheel: 4 }
}

test "the report measures from the pitch itself" {
  // C1 is 0.07432544469 Hz here, and the wheel sounds at a twelfth of a hertz.
  row = copy tune("shaft 1\npitch 1\ngears 1\nwheels 5").report().lines()[1]
  expect row.ends_with("+198.045")
}
