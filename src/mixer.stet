// Adds up the wheels. Keys don't have voices of their own: a closed contact only raises the level
// of the wheel that it's wired to. So a block takes the same work however many keys are held.
//
// A block is first filled as if nothing would change in it. Each change then adds its difference,
// from its own frame to the end of the block.
import ./frames { Block, Offset, silence }
import ./keyboard { Key, Move, contact_count }
import ./scale { Pitch, pitch_count }
import ./sliders { Sliders }
import ./wheels { Wheels }

pub type Mixer {
  positions: Sliders = [8, 8, 8, 0, 0, 0, 0, 0, 0],
  // How many closed contacts join each wheel to each slider.
  closed: [[u8; contact_count]; pitch_count] = [[0; contact_count]; pitch_count],
  pub readonly block: Block = silence,
}

pub fn Mixer.new() -> Mixer { Mixer {} }

fn Mixer.level(self, pitch: Pitch, positions: Sliders) -> F32 {
  var level = F32(0)
  for contact, count in @closed[pitch] { level += F32(count) * sliders.level(positions[contact]) }
  level
}

pub fn Mixer.start_block(edit self, wheels: Wheels) {
  @block = silence
  for pitch in 0..pitch_count { wheels.add(pitch, @level(pitch, @positions), 0, edit @block) }
}

pub fn Mixer.move_contact(edit self, wheels: Wheels, key: Key, move: Move) {
  pitch = sliders.wheel_for(key, move.contact)
  edit count = @closed[pitch][move.contact]
  if move.closes { count += 1 } else { count -= 1 }

  // The wheel is switched wherever it is in its cycle, which makes the click of the keys.
  level = sliders.level(@positions[move.contact])
  wheels.add(
    pitch,
    if move.closes { level } else { -level },
    frames.offset(move.frame),
    edit @block,
  )
}

pub fn Mixer.move_sliders(edit self, wheels: Wheels, positions: Sliders, from: Offset) {
  for pitch in 0..pitch_count {
    change = @level(pitch, positions) - @level(pitch, @positions)
    if change != 0.0 { wheels.add(pitch, change, from, edit @block) }
  }

  @positions = positions
}
