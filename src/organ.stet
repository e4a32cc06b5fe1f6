// The instrument: it puts the parts together, and turns events into blocks of sound.
//
// An `Organ` has only the moving parts, and no sound. It's small, and can run through a block in
// silence very quickly, so a copy of it can be handed to another core at any point of a
// performance.
import ./frames { Offset, block_size }
import ./keyboard { Key, Keyboard, Stagger }
import ./mixer { Mixer }
import ./percussion { Percussion }
import ./performance { default_stagger }
import ./rotor { Rotors, Sweep }
import ./sound { Change, Sound }
import ./timeline { Event }
import ./wheels { Tone, Wheels }

pub type Organ {
  keyboard: Keyboard,
  mixer: Mixer,
  percussion: Percussion,
  rotors: Rotors,
  stagger: Stagger,
}
  // The mixer counts just the contacts that are closed, so none sticks or is lost.
  claim @keyboard.agrees_with(@mixer)
  // An attack only rings on a key that's still down, and never while an earlier key is.
  claim every key: Key {
    if @percussion.is_ringing(key) {
      @keyboard.held_since(key) == @percussion.struck_at
        and @keyboard.holds_none_before(@percussion.struck_at)
    }
  }
  // It can only be moved on by a whole block, in which the rotors only take their steps.
  claim every pub method {
    @keyboard.now == old @keyboard.now + block_size and @rotors.have_turned(old @rotors)
  }

pub fn Organ.new() -> Organ {
  Organ {
    keyboard: Keyboard(),
    mixer: Mixer(),
    percussion: Percussion(),
    rotors: Rotors(:slow),
    stagger: default_stagger,
  }
}

// The frame at which the next block starts.
pub fn Organ.now(self) -> Size { @keyboard.now }

// Plays the next block, as far as the speaker. The events are those that fall in it, in order.
// Returns how the speaker's rotors turn meanwhile.
pub fn Organ.play_block(
  edit self,
  events: [Event],
  edit wheels: Wheels,
  edit sound: Sound,
) -> Sweep {
  // Whatever is played, the shaft turns by exactly one block, and nothing else happens to a wheel.
  claim wheels.have_turned(old wheels, block_size)

  // An attack goes into the sound only for a key that the keyboard has just granted it to.
  claim before Percussion.strike(key: struck) { last Keyboard.press(key: struck) returned true }
  claim before Sound.strike(tone: tone) {
    last Organ.press returned some(struck) and identical(struck, tone)
  }

  // Each attack that's struck goes into the sound. `apply` says which keys are struck.
  claim after Organ.press returned some(struck) { Sound.strike(tone: struck) called }

  sound.start(wheels, @mixer, @percussion, @now())
  @run_block(events, (change, from) => sound.apply(wheels, change, from))
  sound.finish()
  wheels.next_block()
  @rotors.turn()
}

pub fn Organ.skip_block(edit self, events: [Event]) {
  @run_block(events, (_, _) => {})
  @rotors.skip_block()
}

fn Organ.run_block(edit self, events: [Event], on_change: fn(Change, Offset)) {
  claim @now() == (old self).now() + block_size and @rotors.have_waited(old @rotors)

  end = @now() + block_size
  for event in events {
    @move_contacts(event.frame, on_change)
    @apply(event, change => on_change(change, frames.offset(event.frame)))
  }

  @move_contacts(end, on_change)
  @percussion.forget_inaudible(end)
}

fn Organ.apply(edit self, event: Event, on_change: fn(Change)) {
  // A key starts to ring exactly when it's pressed with the percussion on and no earlier key held.
  claim every key: Key {
    (@percussion.is_ringing(key) and not (old @percussion).is_ringing(key))
      == (event.action == :press(key)
        and @percussion.harmonic is not :off
        and (old @keyboard).grants_attack(key))
  }

  match event.action {
    :sliders(positions) => @mixer.move_sliders(positions, tone => on_change(:level(tone)))
    :touch(stagger) => @stagger = stagger
    :percussion(harmonic) => @percussion.harmonic = harmonic
    :speaker(switch) => @rotors.move_switch(switch, event.frame)
    :release(key) => if @release(key) is some(tone) { on_change(:damp(tone)) }
    :press(key) => if @press(key) is some(tone) { on_change(:strike(tone)) }
  }
}

// Returns the attack that starts.
fn Organ.press(edit self, key: Key) -> Tone? {
  claim before Percussion.strike(key: struck) { last Keyboard.press(key: struck) returned true }
  claim (result is not none)
    == (@percussion.harmonic is not :off and (old @keyboard).grants_attack(key))
  claim every other: Key {
    @percussion.is_ringing(other)
      == ((old @percussion).is_ringing(other) or (other == key and result is not none))
  }

  if @keyboard.press(key, @stagger) { @percussion.strike(key, @now()) } else { none }
}

// Returns what cancels the key's attack.
fn Organ.release(edit self, key: Key) -> Tone? {
  @keyboard.release(key, @stagger)
  if @keyboard.is_held(key) { none } else { @percussion.damp(key) }
}

fn Organ.move_contacts(edit self, until: Size, on_change: fn(Change, Offset)) {
  @keyboard.advance_to(until, edit @mixer, (move, tone) => {
    on_change(:level(tone), frames.offset(move.frame))
  })
}
