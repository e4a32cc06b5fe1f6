// Why a steady rotor can take a block's steps all at once, and why no rotor lurches.
part of rotor

// The rotor after some rows at the speed that it has.
spec fn Rotor.coasted(self, rows: Size) -> Rotor {
  Rotor { ..self, ticks: (@ticks + rows * @speed) % ticks_per_turn }
}

proof fn steady_rotor_coasts(rotor: Rotor, switches: Switches, rows: Size) {
  require rotor.is_steady(switches), rows <= rows_per_block
  claim rotor.after_rows(switches, rows) == rotor.coasted(rows)

  if rows > 0 { steady_rotor_coasts(rotor, switches, rows - 1) }
}

// The harm that the rule prevents: a lurch. A block lasts about a fiftieth of a second.
pub proof fn no_block_jumps(before: Rotors, after: Rotors) {
  require before.now > 0, after.have_turned(before)
  claim (after.horn.speed - before.horn.speed).abs() <= 8 * speed_per_rpm
  claim (after.drum.speed - before.drum.speed).abs() <= 8 * speed_per_rpm
}
