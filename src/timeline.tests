import sim

fn rank(action: Action) -> Int {
  match action {
    :release(_) => 1
    :pedal(_) => 2
    :press(_) => 3
    else => 0
  }
}

test "events come out as a plain stable sort leaves them, however far out of order they went in" (
  count: u8,
) {
  var builder = Builder(0), added = List<Event>()
  (scatter, look_at) = (sim.one_of([1, 5, 1000]), Sim.below(512))
  for i in 0..2 * Int(count) {
    frame = i / 4 + Sim.below(scatter)
    if Sim.below(4) == 0 {
      builder.add_setting(frame, :touch(i + 1))
      added.push(Event { frame, action: :touch(i + 1) })
    } else if Sim.below(4) == 0 {
      pedal = sim.one_of(Pedal.all)
      builder.add_pedal_move(frame, pedal)
      added.push(Event { frame, action: :pedal(pedal) })
    } else {
      (key, up) = (Sim.below(61), frame + 1 + Sim.below(3))
      builder.add_note(key, frame, up)
      added += [Event { frame, action: :press(key) }, Event { frame: up, action: :release(key) }]
    }

    // Looking at them part of the way through changes nothing.
    if i == look_at {
      expect builder.so_far().last_frame() == added.map(event => event.frame).max()
    }
  }

  timeline = builder.finish()
  stride = sim.one_of([1, 7, 2000])
  var found = List<Event>(), cursor = Cursor()
  for window in 0..2000.ceil_div(stride) {
    timeline.read_until((window + 1) * stride, edit cursor, event => {
      expect event.frame / stride == window
      found.push(event)
    })
  }

  var wanted = added.sorted_by(event => (event.frame, rank(event.action))), is_down = false
  for event in wanted {
    if event.action is :pedal(pedal) { is_down = pedal is :down }
  }

  expect found == wanted
  expect timeline.leaves_pedal_down() == is_down
  expect timeline.last_frame() == (wanted.last()?.frame else 0)
}
