fn ms_to_change(kind: Kind, from: Switch, to: Switch) -> Int {
  var rotor = Rotor(kind, from), steps = 0
  while rotor.speed != kind.speed_for(to) {
    rotor.step(to)
    steps += 1
  }

  steps * 32 / 48
}

test "the horn changes speed in about a second, and the drum in about four" {
  expect ms_to_change(:horn, :slow, :fast) == 978 and ms_to_change(:horn, :fast, :stop) == 1111
  expect ms_to_change(:drum, :slow, :fast) == 4166 and ms_to_change(:drum, :fast, :slow) == 4166
}

test "a fast horn turns 400 times in a minute" {
  var rotor = Rotor(:horn, :fast), turns = 0
  for _ in 0..(60 * 1500).ceil_div(rows_per_block) {
    angles = rotor.turn([:fast; rows_per_block])
    for row in 0..rows_per_block { turns += Int(angles[row + 1] < angles[row]) }
  }

  expect turns == 400
}

test "a block is its steps, whether or not the speed is steady" (
  kind: Kind,
  first: Switch,
  later: Switch,
  moved_at: u8,
) {
  var rotor = Rotor(kind, first), stepped = copy rotor, skipped = copy rotor
  for block in 0..60 {
    var switches = [first; rows_per_block]
    switches[(moved_at - block * rows_per_block).clamp(0, rows_per_block)..].fill(later)
    angles = rotor.turn(switches)
    skipped.skip_block(switches)
    for row, switch in switches {
      expect angles[row] == angle_at(u32(stepped.ticks))
      stepped.step(switch)
    }

    expect rotor == stepped and skipped == stepped
    expect angles[rows_per_block] == angle_at(u32(stepped.ticks))
  }
}
