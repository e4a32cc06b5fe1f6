// Sets the level of each wheel. Keys don't have voices of their own: a closed contact only raises
// the level of the wheel that it's wired to. So a block takes about the same work however many keys
// are held.
import ./keyboard { Contact, Depth, Key, Move, contact_count, key_count }
import ./scale { Pitch, pitch_count }
import ./sliders { Sliders }
import ./wheels { Tone }

pub type Mixer {
  pub readonly positions: Sliders = [8, 8, 8, 0, 0, 0, 0, 0, 0],
  // How many closed contacts join each slider to each wheel.
  closed: [[u8; pitch_count]; contact_count] = [[0; pitch_count]; contact_count],
  // How many of each key's contacts it has heard close, and not open.
  pub readonly depths: ProofOnly<[Depth; key_count]> = proof_only([0; key_count]),
}
  // It counts each closed contact once, on its own wheel, and nothing else.
  claim every contact in 0..contact_count {
    every pitch in 0..pitch_count {
      @closed[contact][pitch] == keys_joining(@depths, contact, pitch)
    }
  }

spec fn keys_joining(depths: [Depth; key_count], contact: Contact, pitch: Pitch) -> Int {
  range_list(0, key_count)
    .count(key => contact < depths[key] and sliders.wheel_for(key, contact) == pitch)
}

pub fn Mixer.new() -> Mixer { Mixer {} }

simd fn Mixer.levels(self) -> [F32; pitch_count] {
  var levels = [F32(0); pitch_count]
  for contact, position in @positions {
    level = sliders.level(position)
    for pitch in 0..pitch_count { levels[pitch] += F32(@closed[contact][pitch]) * level }
  }

  levels
}

// A silent wheel adds nothing, so leaving it out only saves time. But leaving them all out would
// make many keys cost much more than one, which the spec rules out, and test/cost.py checks.
const max_left_out = pitch_count / 3

// Lists the wheels to mix, from the lowest up.
pub fn Mixer.list_tones(self, edit tones: List<Tone>) {
  // However many keys are held, there are at most half again as many as with none.
  claim 64 <= tones.size <= 96

  // Every wheel is written to the next free place, and one that isn't counted is then overwritten.
  // Unlike an `if` and a `push`, or `or` in place of `|`, that needs no branch on which wheels are
  // silent, which changes with every chord and so is hard for the processor to predict.
  tones.grow_to(pitch_count, Tone { pitch: 0, gain: 0.0 })
  var count = 0
  for pitch, gain in @levels() {
    invariant pitch - max_left_out <= count <= pitch

    tones[count] = Tone { pitch, gain }
    left_out = pitch - count
    count += Int((gain != 0.0) | (left_out == max_left_out))
  }

  tones.truncate(count)
}

// Returns the change in the level of the contact's wheel.
pub fn Mixer.move_contact(edit self, key: Key, move: Move) -> Tone {
  proved require @depths[key] == if move.closes { move.contact } else { move.contact + 1 }
  claim @depths
    == (old @depths).with_item_at(key, if move.closes { move.contact + 1 } else { move.contact })
  claim @positions == old @positions

  pitch = sliders.wheel_for(key, move.contact)
  edit count = @closed[move.contact][pitch]
  if move.closes { count += 1 } else { count -= 1 }
  @depths = proof_only(@depths.with_item_at(key, move.contact + Int(move.closes)))
  level = sliders.level(@positions[move.contact])
  Tone { pitch, gain: if move.closes { level } else { -level } }
}

// Calls `on_change` with the change in each wheel's level.
pub fn Mixer.move_sliders(edit self, positions: Sliders, on_change: fn(Tone)) {
  claim self == Mixer { ..old self, positions }

  before = @levels()
  @positions = positions
  for pitch, level in @levels() { on_change(Tone { pitch, gain: level - before[pitch] }) }
}
