// The instrument: it puts the parts together, and turns events into blocks of sound.
import ./frames { Block, block_size }
import ./keyboard { Key, Keyboard, Stagger }
import ./mixer { Mixer }
import ./percussion { Percussion }
import ./performance { Event, default_stagger }
import ./speaker { Speaker, Stereo }
import ./tuning { Tuning }
import ./wheels { Wheels }

pub type Organ {
  wheels: Wheels,
  keyboard: Keyboard,
  mixer: Mixer,
  percussion: Percussion,
  speaker: Speaker,
  stagger: Stagger,
}

pub fn Organ.new(tuning: Tuning) -> Organ {
  Organ {
    wheels: Wheels(tuning),
    keyboard: Keyboard(),
    mixer: Mixer(),
    percussion: Percussion(),
    speaker: Speaker(:slow),
    stagger: default_stagger,
  }
}

// Plays the next block. The events are those that fall in it, in order.
pub fn Organ.play_block(edit self, events: [Event], edit out: Stereo) {
  // Whatever is played, the shaft turns by exactly one block, and nothing else happens to a wheel.
  claim @wheels.have_turned(old @wheels, block_size)

  // The attack sounds only for a key that the keyboard has just granted it to.
  claim before Percussion.strike(key: struck) { last Keyboard.press(key: struck) returned true }

  sound = @generate_block(events)
  @speaker.play(sound, edit out)
}

// The sound that goes into the speaker.
fn Organ.generate_block(edit self, events: [Event]) -> Block {
  end = @keyboard.now + block_size
  @mixer.start_block(@wheels)
  @percussion.start_block(@wheels, @keyboard.now)
  for event in events { @apply(event) }
  @move_contacts(end)
  @wheels.next_block()

  var sound = @mixer.block
  @percussion.add_to(edit sound)
  sound
}

fn Organ.apply(edit self, event: Event) {
  @move_contacts(event.frame)
  match event.action {
    :sliders(positions) => @mixer.move_sliders(@wheels, positions, frames.offset(event.frame))
    :touch(stagger) => @stagger = stagger
    :percussion(harmonic) => @percussion.harmonic = harmonic
    :speaker(switch) => @speaker.move_switch(switch, event.frame)
    :release(key) => @release(key)
    :press(key) => @press(key)
  }
}

fn Organ.press(edit self, key: Key) {
  if @keyboard.press(key, @stagger) { @percussion.strike(@wheels, key, @keyboard.now) }
}

fn Organ.release(edit self, key: Key) {
  @keyboard.release(key, @stagger)
  if not @keyboard.is_held(key) { @percussion.damp(@wheels, key, @keyboard.now) }
}

fn Organ.move_contacts(edit self, until: Size) {
  @keyboard.advance_to(until, (key, move) => @mixer.move_contact(@wheels, key, move))
}
