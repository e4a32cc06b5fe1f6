// Why a steady rotor can take a block's steps all at once.
part of rotor

// The rotor after some rows at the speed that it has.
spec fn Rotor.coasted(self, rows: Size) -> Rotor {
  Rotor { ..self, ticks: (@ticks + rows * @speed) % ticks_per_turn }
}

proof fn steady_rotor_coasts(rotor: Rotor, switches: Switches, rows: Size) {
  require rotor.is_steady(switches), rows <= rows_per_block
  claim rotor.after_rows(switches, rows) == rotor.coasted(rows)

  if rows > 0 { steady_rotor_coasts(rotor, switches, rows - 1) }
}
