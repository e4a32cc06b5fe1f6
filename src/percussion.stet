// The percussive attack: a harmonic that starts loud and dies away. Only the keys that were struck
// carry it, so a key that joins in later doesn't get what's left of theirs.
import ./frames { Block, block_size, silence }
import ./keyboard { Contact, Key }
import ./scale { Pitch }
import ./sliders
import ./wheels { Wheels }

// Each harmonic comes from the same wheel as one of the key's contacts.
pub table Harmonic | contact: Contact? {
  off              | none
  second           | 3
  third            | 4
}

const level: F32 = 3.0 * sliders.full_level

// It falls by a factor of e in each fifth of a second. After three seconds, even all 61 keys
// together are below the smallest step of a sample.
const decay_frames = frames.per_second / 5
const audible_frames = 3 * frames.per_second

fn decay(age: Int) -> F32 { F32((-F64(age) / F64(decay_frames)).exp()) }

const decay_curve: Block = frames.block_of(age => decay(age))

data Ringing { key: Key, pitch: Pitch }

// Like the mixer, it fills a block as if nothing would change, and mends the rest of it when
// something does.
pub type Percussion {
  pub harmonic: Harmonic = :off,
  // These were all struck at one instant, since a strike needs the earlier keys to be released.
  ringing: List<Ringing> = [],
  struck_at: Size = 0,
  tone: Block = silence,
  envelope: Block = silence,
}

pub fn Percussion.new() -> Percussion { Percussion {} }

pub simd fn Percussion.start_block(edit self, wheels: Wheels, now: Size) {
  @tone = silence
  if now - @struck_at > audible_frames { @ringing.clear() }
  if @ringing.is_empty() { return }

  for note in @ringing { wheels.add(note.pitch, level, 0, edit @tone) }
  left = decay(now - @struck_at)
  for at in 0..block_size { @envelope[at] = left * decay_curve[at] }
}

pub fn Percussion.strike(edit self, wheels: Wheels, key: Key, now: Size) {
  contact = @harmonic.contact else return
  pitch = sliders.wheel_for(key, contact)
  @ringing.push(Ringing { key, pitch })
  @struck_at = now

  from = frames.offset(now)
  wheels.add(pitch, level, from, edit @tone)
  @envelope[from..].copy_from(decay_curve[..block_size - from])
}

// Silences a key that has come up.
pub fn Percussion.damp(edit self, wheels: Wheels, key: Key, now: Size) {
  index = @ringing.find_where(note => note.key == key) else return
  wheels.add(@ringing.swap_remove(index).pitch, -level, frames.offset(now), edit @tone)
}

pub simd fn Percussion.add_to(self, edit block: Block) {
  for at in 0..block_size { block[at] += @tone[at] * @envelope[at] }
}
