// The keys, their staggered contacts, and the rule for the percussive attack.
//
// A key pushes a stack of contacts, one for each slider. They close in order as it goes down, and
// open in the opposite order as it comes up. It can turn back part of the way.

pub const key_count = 61
pub const contact_count = 9

// Semitones above C2.
pub type Key = Int where 0 <= it < key_count
pub type Contact = Int where 0 <= it < contact_count

// The frames from one contact's move to the next one's.
pub type Stagger = Size where it >= 1

pub data Move { frame: Size, contact: Contact, closes: Bool }

type Depth = Int where 0 <= it <= contact_count

type KeyState {
  fingers: Size = 0,  // Two voices may hold the same key.
  pressed_at: Size = 0,
  closed: Depth = 0,  // The contacts below this one are closed.
  next_move: Size = 0,
  stagger: Stagger = 1,
}

fn KeyState.is_held(self) -> Bool { @fingers > 0 }

fn KeyState.is_at_rest(self) -> Bool {
  @closed == if @is_held() { contact_count } else { 0 }
}

spec fn KeyState.is_due(self, until: Size) -> Bool { not @is_at_rest() and @next_move < until }

fn KeyState.start_moving(edit self, now: Size, stagger: Stagger) {
  @next_move = now
  @stagger = stagger
}

// Moves the next contact, if one is due before the frame `until`.
fn KeyState.step(edit self, until: Size) -> Move? {
  // It keeps on until a held key has all of its contacts closed, or a released key has none.
  claim (result is none)
    == (old @next_move >= until or old @closed == if @fingers > 0 { 9 } else { 0 })
  claim if result is none { self == old self }

  // Just one contact moves, the next in order, and the one after it has to wait.
  claim if result is some(move) {
    move.frame == old @next_move
      and @next_move == move.frame + @stagger
      and move.closes == (@fingers > 0)
  }

  claim if result is some(move) {
    if move.closes {
      move.contact == old @closed and @closed == old @closed + 1
    } else {
      move.contact == @closed and @closed == old @closed - 1
    }
  }

  closes = @is_held()
  if @is_at_rest() or @next_move >= until { return none }

  move = Move { frame: @next_move, contact: if closes { @closed } else { @closed - 1 }, closes }
  @closed += if closes { 1 } else { -1 }
  @next_move += @stagger
  move
}

// A bit for each key.
type KeySet = u64

// It has its own clock, which only runs forward. Keys are pressed and released at the frame `now`.
pub type Keyboard { keys: [KeyState; key_count], moving: KeySet = 0, pub readonly now: Size = 0 }
  claim every state in @keys { state.pressed_at <= @now }
  claim every key in 0..key_count { @keys[key].is_at_rest() or (@moving >> key) & 1 == 1 }

pub fn Keyboard.new() -> Keyboard { Keyboard { keys: [KeyState {}; key_count] } }

// Puts a finger on the key, and returns whether it gets the percussive attack.
pub fn Keyboard.press(edit self, key: Key, stagger: Stagger) -> Bool {
  claim result
    == ((old self).held_since(key) is none and every other in 0..key_count {
      if (old self).held_since(other) is some(since) { since == @now }
    })

  claim @held_since(key) == ((old self).held_since(key) else @now)
  claim @keys[key].fingers == old @keys[key].fingers + 1
  claim every other in 0..key_count {
    if other != key { @keys[other] == old @keys[other] }
  }

  is_legato = @keys.any(other => other.is_held() and other.pressed_at < @now)
  edit state = @keys[key]
  state.fingers += 1
  if state.fingers > 1 { return false }

  state.pressed_at = @now
  state.start_moving(@now, stagger)
  @moving |= u64(1) << key
  not is_legato
}

// Takes a finger off the key, which comes up if that was the last.
pub fn Keyboard.release(edit self, key: Key, stagger: Stagger) {
  require @is_held(key)
  claim @keys[key].fingers == old @keys[key].fingers - 1
  claim @keys[key].pressed_at == old @keys[key].pressed_at
  claim every other in 0..key_count {
    if other != key { @keys[other] == old @keys[other] }
  }

  edit state = @keys[key]
  state.fingers -= 1
  if state.is_held() { return }
  state.start_moving(@now, stagger)
  @moving |= u64(1) << key
}

pub fn Keyboard.is_held(self, key: Key) -> Bool { @keys[key].is_held() }

// Moves the clock on, and makes every move that's due before then. The moves come a key at a time,
// and so not in order of time.
pub fn Keyboard.advance_to(edit self, frame: Size, on_move: fn(Key, Move)) {
  require frame >= @now
  claim @now == frame
  claim every key in 0..key_count { not @keys[key].is_due(frame) }  // None is left behind.
  claim every key in 0..key_count { @held_since(key) == (old self).held_since(key) }

  @now = frame
  var left = @moving
  while left != 0 {
    key = left.trailing_zeros()
    while @keys[key].step(frame) is some(move) {
      invariant every other in 0..key_count {
        (left >> other) & 1 == 1 or not @keys[other].is_due(frame)
      }

      on_move(key, move)
    }

    left ^= u64(1) << key
    if @keys[key].is_at_rest() { @moving ^= u64(1) << key }
  }
}

// When the key went down, or none if it's been released.
pub spec fn Keyboard.held_since(self, key: Key) -> Int? {
  if @keys[key].fingers > 0 { @keys[key].pressed_at } else { none }
}

// The harm that the rule prevents: while a key is held, no later key gets the attack, even after
// another has come and gone. This is only here to be proved.
pub fn held_key_blocks_attacks(edit keyboard: Keyboard, keys: [Key; 3], later: Size) -> Bool {
  require later > keyboard.now
  claim result

  _ = keyboard.press(keys[0], 1)
  keyboard.advance_to(later, (_, _) => {})
  second = keyboard.press(keys[1], 1)
  keyboard.release(keys[1], 1)
  third = keyboard.press(keys[2], 1)
  not second and not third
}
