// The instrument: it puts the parts together, and turns events into blocks of sound.
import ./frames { Block, block_size }
import ./keyboard { Keyboard, Stagger }
import ./mixer { Mixer }
import ./performance { Event, default_stagger }
import ./tuning { Tuning }
import ./wheels { Wheels }

pub type Organ { wheels: Wheels, keyboard: Keyboard, mixer: Mixer, stagger: Stagger }

pub fn Organ.new(tuning: Tuning) -> Organ {
  Organ { wheels: Wheels(tuning), keyboard: Keyboard(), mixer: Mixer(), stagger: default_stagger }
}

// Plays the next block. The events are those that fall in it, in order.
pub fn Organ.play_block(edit self, events: [Event]) -> Block {
  // Whatever is played, the shaft turns by exactly one block, and nothing else happens to a wheel.
  claim @wheels.have_turned(old @wheels, block_size)

  end = @keyboard.now + block_size
  @mixer.start_block(@wheels)
  for event in events { @apply(event) }
  @move_contacts(end)
  @wheels.next_block()
  @mixer.block
}

fn Organ.apply(edit self, event: Event) {
  @move_contacts(event.frame)
  match event.action {
    :sliders(positions) => @mixer.move_sliders(@wheels, positions, frames.offset(event.frame))
    :touch(stagger) => @stagger = stagger
    :release(key) => @keyboard.release(key, @stagger)
    :press(key) => _ = @keyboard.press(key, @stagger)
  }
}

fn Organ.move_contacts(edit self, until: Size) {
  @keyboard.advance_to(until, (key, move) => @mixer.move_contact(@wheels, key, move))
}
