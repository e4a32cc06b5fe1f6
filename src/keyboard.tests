fn Keyboard.wait(edit self, frame_count: Size, edit mixer: Mixer) -> List<Move> {
  var moves = List<Move>()
  @advance_to(@now + frame_count, edit mixer, (move, _) => moves.push(move))
  moves
}

test "contacts close in turn, and open in the opposite order" {
  var keyboard = Keyboard(), mixer = Mixer()
  _ = keyboard.wait(100, edit mixer)
  _ = keyboard.press(7, 10)
  expect keyboard.wait(400, edit mixer)
    == List.filled_by(9, i => Move { frame: 100 + 10 * i, contact: i, closes: true })
  keyboard.release(7, 3)
  expect keyboard.wait(400, edit mixer)
    == List.filled_by(9, i => Move { frame: 500 + 3 * i, contact: 8 - i, closes: false })
}

test "a key that's let go early never reaches its last contacts" {
  var keyboard = Keyboard(), mixer = Mixer()
  _ = keyboard.press(0, 10)
  expect keyboard.wait(20, edit mixer).map(move => move.contact) == [0, 1]
  keyboard.release(0, 10)
  expect keyboard.wait(900, edit mixer).map(move => (move.frame, move.contact))
    == [(20, 1), (30, 0)]
}

test "a key stays down until its last finger leaves" {
  var keyboard = Keyboard(), mixer = Mixer()
  expect keyboard.press(3, 1) and not keyboard.press(3, 1)
  expect keyboard.wait(50, edit mixer).size == 9
  keyboard.release(3, 1)
  expect keyboard.wait(50, edit mixer) == [] and keyboard.is_held(3)
  keyboard.release(3, 1)
  expect keyboard.wait(50, edit mixer).size == 9
}

test "a chord gets the attack, and then nothing does until all of it is released" {
  var keyboard = Keyboard(), mixer = Mixer()
  expect keyboard.press(0, 5) and keyboard.press(4, 5)
  _ = keyboard.wait(1, edit mixer)
  expect not keyboard.press(7, 5)
  _ = keyboard.wait(100, edit mixer)
  keyboard.release(0, 5)
  keyboard.release(4, 5)
  expect not keyboard.press(0, 5)
  _ = keyboard.wait(100, edit mixer)
  keyboard.release(0, 5)
  keyboard.release(7, 5)
  expect keyboard.press(7, 5)
}

// The frames of the moves that it makes meanwhile.
fn Keyboard.move_times(edit self, frame_count: Size, edit mixer: Mixer) -> List<Int> {
  @wait(frame_count, edit mixer).map(move => Int(move.frame))
}

test "a sustained key finishes closing, and opens when the pedal comes up, at the touch then" {
  var keyboard = Keyboard(), mixer = Mixer()
  keyboard.move_pedal(:down, 1)
  _ = keyboard.press(60, 10)
  _ = keyboard.wait(15, edit mixer)
  keyboard.release(60, 2)
  expect keyboard.wait(485, edit mixer)
    == List.filled_by(7, i => Move { frame: 20 + 10 * i, contact: 2 + i, closes: true })
  keyboard.move_pedal(:up, 3)
  keyboard.move_pedal(each(Pedal.all), 4)
  expect keyboard.wait(400, edit mixer)
    == List.filled_by(9, i => Move { frame: 500 + 3 * i, contact: 8 - i, closes: false })
}

test "playing a sustained key again doesn't disturb it, and nor does lifting the pedal then" {
  var keyboard = Keyboard(), mixer = Mixer()
  keyboard.move_pedal(:down, 1)
  _ = keyboard.press(0, 10)
  keyboard.release(0, 10)
  expect keyboard.move_times(15, edit mixer) == [0, 10]
  _ = keyboard.press(0, 2)
  expect keyboard.move_times(20, edit mixer) == [20, 30]
  keyboard.move_pedal(:up, 3)
  expect keyboard.move_times(400, edit mixer) == [40, 50, 60, 70, 80]
  keyboard.release(0, 1)
  expect keyboard.wait(50, edit mixer).count(move => not move.closes) == 9
}

test "the pedal neither catches nor hurries a key that's on its way up" {
  var keyboard = Keyboard(), mixer = Mixer()
  _ = keyboard.press(5, 1)
  _ = keyboard.wait(100, edit mixer)
  keyboard.release(5, 10)
  keyboard.move_pedal(:down, 1)
  expect keyboard.move_times(45, edit mixer) == [100, 110, 120, 130, 140]
  keyboard.move_pedal(:up, 1)
  expect keyboard.move_times(400, edit mixer) == [150, 160, 170, 180]
}

test "for the attack, a sustained key has been released" {
  var keyboard = Keyboard(), mixer = Mixer()
  keyboard.move_pedal(:down, 5)
  expect keyboard.press(0, 5)
  _ = keyboard.wait(100, edit mixer)
  keyboard.release(0, 5)
  expect keyboard.press(each(0, 4), 5) and keyboard.press(7, 5)
  _ = keyboard.wait(1, edit mixer)
  expect not keyboard.press(9, 5)
}
