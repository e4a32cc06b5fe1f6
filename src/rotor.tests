fn ms_to_change(kind: Kind, from: Switch, to: Switch) -> Int {
  var rotor = Rotor(kind, from), steps = 0
  while rotor.speed != kind.speed_for(to) {
    rotor.step(to)
    steps += 1
  }

  steps * 32 / 48
}

test "the horn changes speed in about a second, and the drum in about four" {
  expect ms_to_change(:horn, :slow, :fast) == 978 and ms_to_change(:horn, :fast, :stop) == 1111
  expect ms_to_change(:drum, :slow, :fast) == 4166 and ms_to_change(:drum, :fast, :slow) == 4166
}

test "a fast horn turns 400 times in a minute" {
  var rotor = Rotor(:horn, :fast), turns = 0
  for _ in 0..60 * 1500 {
    before = rotor.angle()
    rotor.step(:fast)
    if rotor.angle() < before { turns += 1 }
  }

  expect turns == 400
}
