// Adds up the wheels. Keys don't have voices of their own: a closed contact only raises the level
// of the wheel that it's wired to. So a block takes the same work however many keys are held.
//
// A block is first filled as if nothing would change in it. Each change then adds its difference,
// from its own frame to the end of the block.
import ./frames { Block, Offset, silence }
import ./keyboard { Key, Move, contact_count }
import ./scale { Pitch, pitch_count }
import ./sliders { Sliders }
import ./wheels { Tone, Wheels }

pub type Mixer {
  positions: Sliders = [8, 8, 8, 0, 0, 0, 0, 0, 0],
  // How many closed contacts join each slider to each wheel.
  closed: [[u8; pitch_count]; contact_count] = [[0; pitch_count]; contact_count],
  pub readonly block: Block = silence,
}

pub fn Mixer.new() -> Mixer { Mixer {} }

simd fn Mixer.levels(self, positions: Sliders) -> [F32; pitch_count] {
  var levels = [F32(0); pitch_count]
  for contact, position in positions {
    level = sliders.level(position)
    for pitch in 0..pitch_count { levels[pitch] += F32(@closed[contact][pitch]) * level }
  }

  levels
}

pub fn Mixer.start_block(edit self, wheels: Wheels) {
  var tones = [Tone { pitch: 0, gain: 0.0 }; pitch_count]
  for pitch, gain in @levels(@positions) { tones[pitch] = Tone { pitch, gain } }
  @block = silence
  wheels.add_all(tones, edit @block)
}

pub fn Mixer.move_contact(edit self, wheels: Wheels, key: Key, move: Move) {
  pitch = sliders.wheel_for(key, move.contact)
  edit count = @closed[move.contact][pitch]
  if move.closes { count += 1 } else { count -= 1 }

  // The wheel is switched wherever it is in its cycle, which makes the click of the keys.
  level = sliders.level(@positions[move.contact])
  if level == 0.0 { return }
  wheels.add(
    pitch,
    if move.closes { level } else { -level },
    frames.offset(move.frame),
    edit @block,
  )
}

pub fn Mixer.move_sliders(edit self, wheels: Wheels, positions: Sliders, from: Offset) {
  (before, after) = (@levels(@positions), @levels(positions))
  for pitch in 0..pitch_count {
    change = after[pitch] - before[pitch]
    if change != 0.0 { wheels.add(pitch, change, from, edit @block) }
  }

  @positions = positions
}
