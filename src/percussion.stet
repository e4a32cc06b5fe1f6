// The percussive attack: a harmonic that starts loud and dies away. Only the keys that were struck
// carry it, so a key that joins in later doesn't get what's left of theirs.
import ./frames { Block }
import ./keyboard { Contact, Key }
import ./scale { Pitch }
import ./sliders
import ./wheels { Tone }

// Each harmonic comes from the same wheel as one of the key's contacts.
pub table Harmonic | contact: Contact? {
  off              | none
  second           | 3
  third            | 4
}

const level: F32 = 3.0 * sliders.full_level

// It falls by a factor of e in each fifth of a second. After three seconds, even all 61 keys
// together are below the smallest step of a sample.
const decay_frames = frames.per_second / 5
const audible_frames = 3 * frames.per_second

fn decay(age: Int) -> F32 { F32((-F64(age) / F64(decay_frames)).exp()) }

// What's left of an attack at each frame of a block that it starts with.
pub const decay_curve: Block = frames.block_of(age => decay(age))

data Ringing { key: Key, pitch: Pitch }

pub type Percussion {
  pub harmonic: Harmonic = :off,
  // These were all struck at one instant, since a strike needs the earlier keys to be released.
  ringing: List<Ringing> = [],
  pub readonly struck_at: Size = 0,
}
  // No key rings twice over, so one `damp` silences it.
  claim every j in 0..@ringing.size {
    every i in 0..j { @ringing[i].key != @ringing[j].key }
  }

pub spec fn Percussion.is_ringing(self, key: Key) -> Bool {
  any note in @ringing { note.key == key }
}

pub fn Percussion.new() -> Percussion { Percussion {} }

pub fn Percussion.forget_inaudible(edit self, now: Size) {
  claim if now <= @struck_at + 3 * frames.per_second {
    self == old self
  } else {
    self == Percussion { ..old self, ringing: [] }
  }

  if now - @struck_at > audible_frames { @ringing.clear() }
}

// Lists the wheels that are ringing, at the level that they were struck with.
pub fn Percussion.list_tones(self, edit tones: List<Tone>) {
  tones.clear()
  for note in @ringing { tones.push(Tone { pitch: note.pitch, gain: level }) }
}

// The share of that level that's left.
pub fn Percussion.left_at(self, now: Size) -> F32 { decay(now - @struck_at) }

// Returns the tone that starts, unless the percussion is off.
pub fn Percussion.strike(edit self, key: Key, now: Size) -> Tone? {
  proved require not @is_ringing(key)
  claim (result is none) == (@harmonic is :off)
  claim if result is none { self == old self } else { @is_ringing(key) and @struck_at == now }
  claim every other: Key {
    other == key or @is_ringing(other) == (old self).is_ringing(other)
  }

  pitch = sliders.wheel_for(key, try @harmonic.contact)
  @ringing.push(Ringing { key, pitch })
  @struck_at = now
  Tone { pitch, gain: level }
}

// Stops the attack of a key that's been released, even if the pedal keeps it down. If it was
// ringing, returns the tone that cancels its own.
pub fn Percussion.damp(edit self, key: Key) -> Tone? {
  claim not @is_ringing(key) and (result is not none) == (old self).is_ringing(key)
  claim every other: Key {
    other == key or @is_ringing(other) == (old self).is_ringing(other)
  }

  index = try @ringing.find_where(note => note.key == key)
  Tone { pitch: @ringing.swap_remove(index).pitch, gain: -level }
}
