// The terms that the keyboard's claims use, and why no note sticks and no late key gets the attack.
part of keyboard

spec fn KeyState.is_due(self, until: Size) -> Bool { not @is_at_rest() and @next_move < until }

// The key has gone some of its way, with one contact's move in each `stagger`, and has made no move
// that belongs at the frame `until` or later.
spec fn KeyState.has_traveled(self, before: KeyState, until: Size) -> Bool {
  moves = if @is_down() { @closed - before.closed } else { before.closed - @closed }
  self == KeyState { ..before, closed: @closed, next_move: @next_move }
    and @next_move == before.next_move + moves * @stagger
    and (moves == 0 or (moves > 0 and @next_move - @stagger < until))
}

spec fn KeyState.after_lift(self, now: Size, stagger: Stagger) -> KeyState {
  if @is_sustained {
    KeyState { ..self, is_sustained: false, next_move: now, stagger }
  } else {
    self
  }
}

pub spec fn Keyboard.fingers_on(self, key: Key) -> Int { @keys[key].fingers }

pub spec fn Keyboard.is_down(self, key: Key) -> Bool {
  @keys[key].fingers > 0 or @keys[key].is_sustained
}

// When the key was pressed, or none if it's been released.
pub spec fn Keyboard.held_since(self, key: Key) -> Int? {
  if @keys[key].fingers > 0 { @keys[key].pressed_at } else { none }
}

// Every key that was pressed before this frame has been released.
pub spec fn Keyboard.holds_none_before(self, frame: Size) -> Bool {
  every key in 0..key_count {
    if @held_since(key) is some(since) { since >= frame }
  }
}

pub spec fn Keyboard.grants_attack(self, key: Key) -> Bool {
  @held_since(key) is none and @holds_none_before(@now)
}

// How many of the key's contacts are closed.
pub spec fn Keyboard.depth(self, key: Key) -> Depth { @keys[key].closed }

// The mixer has heard every move of every contact.
pub spec fn Keyboard.agrees_with(self, mixer: Mixer) -> Bool {
  every key in 0..key_count { mixer.depths[key] == @depth(key) }
}

// The key's first move is due at once, and the rest will be `stagger` apart.
spec fn Keyboard.sets_off(self, key: Key, stagger: Stagger) -> Bool {
  @keys[key].next_move == @now and @keys[key].stagger == stagger
}

spec fn Keyboard.keeps_pace(self, before: Keyboard, key: Key) -> Bool {
  @keys[key].next_move == before.keys[key].next_move
    and @keys[key].stagger == before.keys[key].stagger
}

// The clock has moved on to this frame, and the keys have only traveled. Those that have come to
// rest aren't visited again, however long they're held.
pub spec fn Keyboard.has_advanced(self, before: Keyboard, frame: Size) -> Bool {
  if frame == before.now { return self == before }
  @now == frame and @pedal == before.pedal and every key in 0..key_count {
    @keys[key].has_traveled(before.keys[key], frame)
      and ((@moving >> key) & 1 == 0) == @keys[key].is_at_rest()
  }
}

// The harm that the rule prevents: a stuck note. Wherever a key was, all of its contacts are open
// once eight staggers have passed since it was let go with the pedal up. This is only here to be
// proved.
pub fn released_key_opens(
  edit keyboard: Keyboard,
  edit mixer: Mixer,
  key: Key,
  stagger: Stagger,
  later: Size,
) -> Bool {
  require later > keyboard.now + 8 * stagger
  proved require keyboard.agrees_with(mixer)
  claim result

  keyboard.release(key, stagger)
  keyboard.advance_to(later, edit mixer, (_, _) => {})
  keyboard.is_held(key) or keyboard.pedal is :down or keyboard.keys[key].closed == 0
}

// Nor does a note stick under the pedal. Lifting that opens all the contacts of a key that it kept
// down, even if it goes straight down again. This is only here to be proved.
pub fn lifted_pedal_opens(
  edit keyboard: Keyboard,
  edit mixer: Mixer,
  key: Key,
  stagger: Stagger,
  next: Pedal,
  later: Size,
) -> Bool {
  require later > keyboard.now + 8 * stagger
  proved require keyboard.agrees_with(mixer)
  claim result

  was_down = keyboard.keys[key].is_down()
  keyboard.move_pedal(:up, stagger)
  keyboard.move_pedal(next, stagger)
  keyboard.advance_to(later, edit mixer, (_, _) => {})
  not was_down or keyboard.is_held(key) or keyboard.keys[key].closed == 0
}

// The harm that the rule prevents: while a key is held, no later key gets the attack, even after
// another has come and gone. This is only here to be proved.
pub fn held_key_blocks_attacks(
  edit keyboard: Keyboard,
  edit mixer: Mixer,
  keys: [Key; 3],
  later: Size,
) -> Bool {
  require later > keyboard.now
  proved require keyboard.agrees_with(mixer)
  claim result

  _ = keyboard.press(keys[0], 1)
  keyboard.advance_to(later, edit mixer, (_, _) => {})
  second = keyboard.press(keys[1], 1)
  keyboard.release(keys[1], 1)
  third = keyboard.press(keys[2], 1)
  not second and not third
}

pub proof fn advancing_ends_one_way(before: Keyboard, frame: Size, a: Keyboard, b: Keyboard) {
  require a.has_advanced(before, frame), b.has_advanced(before, frame)
  claim a == b

  prove every key in 0..key_count { a.keys[key] == b.keys[key] }
  prove every key in 0..key_count { (a.moving >> key) & 1 == (b.moving >> key) & 1 }
  prove a.moving == b.moving
}
