// The instrument: it puts the parts together, and turns events into blocks of sound.
//
// An `Organ` has only the moving parts, and no sound. It's small, and can run through a block in
// silence very quickly, so a copy of it can be handed to another core at any point of a
// performance.
import ./frames { Offset, block_size }
import ./keyboard { Key, Keyboard, Stagger, default_stagger }
import ./mixer { Mixer }
import ./percussion { Percussion }
import ./rotor { Rotors, Sweep }
import ./sound { Change, Sound }
import ./timeline { Event }
import ./wheels { Tone, Wheels }

part proofs/organ

pub type Organ {
  keyboard: Keyboard,
  mixer: Mixer,
  percussion: Percussion,
  rotors: Rotors,
  stagger: Stagger,
}
  // The mixer counts just the contacts that are closed, so none sticks or is lost.
  claim @keyboard.agrees_with(@mixer)
  // An attack only rings on a key that's still held, and never while an earlier key is.
  claim every key: Key {
    if @percussion.is_ringing(key) {
      @keyboard.held_since(key) == @percussion.struck_at
        and @keyboard.holds_none_before(@percussion.struck_at)
    }
  }
  // It can only be moved on by a whole block, in which the rotors only take their steps.
  claim every pub method {
    @keyboard.now == old @keyboard.now + block_size and @rotors.have_turned(old @rotors)
  }

pub fn Organ.new() -> Organ {
  claim result.is_at(0) and result.keyboard.pedal is :up

  Organ {
    keyboard: Keyboard(),
    mixer: Mixer(),
    percussion: Percussion(),
    rotors: Rotors(:slow),
    stagger: default_stagger,
  }
}

// The frame at which the next block starts.
pub fn Organ.now(self) -> Size { @keyboard.now }

// Its keys and its rotors have both got to this frame.
pub spec fn Organ.is_at(self, frame: Int) -> Bool {
  @keyboard.now == frame and @rotors.now == frame
}

// Plays the next block, as far as the speaker. The events are those that fall in it, in order.
// Returns how the speaker's rotors turn meanwhile.
pub fn Organ.play_block(
  edit self,
  events: [Event],
  edit wheels: Wheels,
  edit sound: Sound,
) -> Sweep {
  // Whatever is played, the shaft turns by exactly one block, and nothing else happens to a wheel.
  claim wheels.have_turned(old wheels, block_size)
  claim @has_played(old self, events)
  claim last Rotors.turn returned sweep and identical(sweep, result)

  // The attacks that go into the sound are just those that `press` starts.
  claim before Percussion.strike(key: struck) { last Keyboard.press(key: struck) returned true }
  claim before Sound.strike(tone: tone) {
    last Organ.press returned some(struck) and identical(struck, tone)
  }

  claim after Organ.press returned some(struck) { Sound.strike(tone: struck) called }

  sound.start(wheels, @mixer, @percussion, @now())
  @run_block(
    events,
    edit sound,
    (edit heard, change, from) => heard.apply(wheels, change, from),
    (edit heard, tone, from) => heard.strike(wheels, tone, from),
  )
  sound.finish()
  wheels.next_block()
  @rotors.turn()
}

pub fn Organ.skip_block(edit self, events: [Event]) {
  claim @has_played(old self, events)

  var no_sound = ()
  @run_block(events, edit no_sound, (edit _, _, _) => {}, (edit _, _, _) => {})
  @rotors.skip_block()
}

// Both callbacks change the `sound`, so it's lent to each in turn.
fn Organ.run_block<S: Any>(
  edit self,
  events: [Event],
  edit sound: S,
  on_change: fn(edit S, Change, Offset),
  on_strike: fn(edit S, Tone, Offset),
) {
  claim @now() == (old self).now() + block_size and @rotors.have_waited(old @rotors)
  claim @has_run(old self, events)

  // A held key's attack costs a wheel of its own, but not for long.
  claim every key: Key {
    if @percussion.is_ringing(key) { @now() - @percussion.struck_at <= 3 * frames.per_second }
  }

  end = @now() + block_size
  for done, event in events {
    invariant @has_taken(old self, events[..done])

    @move_contacts(event.frame, (change, at) => on_change(edit sound, change, at))
    spec ready = self
    from = frames.offset(event.frame)
    if @apply(event, change => on_change(edit sound, change, from)) is some(tone) {
      on_strike(edit sound, tone, from)
    }

    prove @has_applied(ready, event)
  }

  @move_contacts(end, (change, at) => on_change(edit sound, change, at))
  @percussion.forget_inaudible(end)
}

// Returns the attack that starts.
fn Organ.apply(edit self, event: Event, on_change: fn(Change)) -> Tone? {
  // A key starts to ring exactly when it's pressed with the percussion on and no earlier key held.
  claim every key: Key {
    (@percussion.is_ringing(key) and not (old @percussion).is_ringing(key))
      == (event.action == :press(key)
        and @percussion.harmonic is not :off
        and (old @keyboard).grants_attack(key))
  }

  // Only its own presses and releases hold a key or let it go.
  claim every key: Key {
    @keyboard.fingers_on(key) - (old @keyboard).fingers_on(key)
      == Int(event.action == :press(key)) - Int(event.action == :release(key))
  }

  // A key is down while it's held, and then for just as long as the pedal stays down.
  claim @keyboard.pedal == if event.action is :pedal(moved) { moved } else { old @keyboard.pedal }
  claim every key: Key {
    @keyboard.is_down(key)
      == (@keyboard.fingers_on(key) > 0
        or (@keyboard.pedal is :down and (old @keyboard).is_down(key)))
  }

  // Each setting is changed by its own events, and by no others.
  claim @stagger == if event.action is :touch(stagger) { stagger } else { old @stagger }
  claim @mixer.positions
    == if event.action is :sliders(moved) { moved } else { old @mixer.positions }
  claim @percussion.harmonic
    == if event.action is :percussion(chosen) { chosen } else { old @percussion.harmonic }

  // A key moves at the touch that's set, and the speaker's switch moves when it's told to.
  claim before Keyboard.press(stagger: pace) { pace == old @stagger }
  claim before Keyboard.release(stagger: pace) { pace == old @stagger }
  claim before Keyboard.move_pedal(stagger: pace) { pace == old @stagger }
  claim before Rotors.move_switch(switch: moved, frame: at) {
    event.action == :speaker(moved) and at == event.frame
  }

  claim if event.action is :speaker(_) { Rotors.move_switch called } else { @rotors == old @rotors }

  match event.action {
    :sliders(positions) => @mixer.move_sliders(positions, tone => on_change(:level(tone)))
    :touch(stagger) => @stagger = stagger
    :percussion(harmonic) => @percussion.harmonic = harmonic
    :speaker(switch) => @rotors.move_switch(switch, event.frame)
    :release(key) => if @release(key) is some(tone) { on_change(:damp(tone)) }
    :pedal(pedal) => @keyboard.move_pedal(pedal, @stagger)
    :press(key) => return @press(key)
  }

  none
}

// Returns the attack that starts.
fn Organ.press(edit self, key: Key) -> Tone? {
  claim before Percussion.strike(key: struck) { last Keyboard.press(key: struck) returned true }
  claim (result is not none)
    == (@percussion.harmonic is not :off and (old @keyboard).grants_attack(key))
  claim every other: Key {
    @percussion.is_ringing(other)
      == ((old @percussion).is_ringing(other) or (other == key and result is not none))
  }

  if @keyboard.press(key, @stagger) { @percussion.strike(key, @now()) } else { none }
}

// Returns what cancels the key's attack.
fn Organ.release(edit self, key: Key) -> Tone? {
  @keyboard.release(key, @stagger)
  if @keyboard.is_held(key) { none } else { @percussion.damp(key) }
}

fn Organ.move_contacts(edit self, until: Size, on_change: fn(Change, Offset)) {
  claim @has_waited(old self, until)

  @keyboard.advance_to(until, edit @mixer, (move, tone) => {
    on_change(:level(tone), frames.offset(move.frame))
  })
}
