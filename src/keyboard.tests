fn Keyboard.wait(edit self, frame_count: Size, edit mixer: Mixer) -> List<Move> {
  var moves = List<Move>()
  @advance_to(@now + frame_count, edit mixer, (move, _) => moves.push(move))
  moves
}

test "contacts close in turn, and open in the opposite order" {
  var keyboard = Keyboard(), mixer = Mixer()
  _ = keyboard.wait(100, edit mixer)
  _ = keyboard.press(7, 10)
  expect keyboard.wait(400, edit mixer)
    == List.filled_by(9, i => Move { frame: 100 + 10 * i, contact: i, closes: true })
  keyboard.release(7, 3)
  expect keyboard.wait(400, edit mixer)
    == List.filled_by(9, i => Move { frame: 500 + 3 * i, contact: 8 - i, closes: false })
}

test "a key that's let go early never reaches its last contacts" {
  var keyboard = Keyboard(), mixer = Mixer()
  _ = keyboard.press(0, 10)
  expect keyboard.wait(20, edit mixer).map(move => move.contact) == [0, 1]
  keyboard.release(0, 10)
  expect keyboard.wait(900, edit mixer).map(move => (move.frame, move.contact))
    == [(20, 1), (30, 0)]
}

test "a key stays down until its last finger leaves" {
  var keyboard = Keyboard(), mixer = Mixer()
  expect keyboard.press(3, 1) and not keyboard.press(3, 1)
  expect keyboard.wait(50, edit mixer).size == 9
  keyboard.release(3, 1)
  expect keyboard.wait(50, edit mixer) == [] and keyboard.is_held(3)
  keyboard.release(3, 1)
  expect keyboard.wait(50, edit mixer).size == 9
}

test "a chord gets the attack, and then nothing does until all of it is released" {
  var keyboard = Keyboard(), mixer = Mixer()
  expect keyboard.press(0, 5) and keyboard.press(4, 5)
  _ = keyboard.wait(1, edit mixer)
  expect not keyboard.press(7, 5)
  _ = keyboard.wait(100, edit mixer)
  keyboard.release(0, 5)
  keyboard.release(4, 5)
  expect not keyboard.press(0, 5)
  _ = keyboard.wait(100, edit mixer)
  keyboard.release(0, 5)
  keyboard.release(7, 5)
  expect keyboard.press(7, 5)
}
