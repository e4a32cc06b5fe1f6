// The keys, their staggered contacts, the sustain pedal, and the rule for the percussive attack.
//
// A key pushes a stack of contacts, one for each slider. They close in order as it goes down, and
// open in the opposite order as it comes up. It can turn back part of the way.
//
// A key is held while a finger is on it, and down while it's held or the pedal sustains it. Its
// contacts go by whether it's down, and the attack only by which keys are held.
import ./frames
import ./mixer { Mixer }
import ./wheels { Tone }

part proofs/keyboard

pub const key_count = 61
pub const contact_count = 9

// Semitones above C2.
pub type Key = Int where 0 <= it < key_count
pub type Contact = Int where 0 <= it < contact_count

// The frames from one contact's move to the next one's.
pub type Stagger = Size where it >= 1

// The stagger of a key that takes one millisecond from its first contact to its last.
pub const stagger_per_ms = frames.per_second / 1000 / (contact_count - 1)
pub const default_stagger = 6 * stagger_per_ms

pub data Move { frame: Size, contact: Contact, closes: Bool }

pub type Depth = Int where 0 <= it <= contact_count

pub type Pedal = up | down

type KeyState {
  fingers: Size = 0,           // Two voices may hold the same key.
  is_sustained: Bool = false,  // Only the pedal keeps it down.
  pressed_at: Size = 0,
  closed: Depth = 0,  // The contacts below this one are closed.
  next_move: Size = 0,
  stagger: Stagger = 1,
}

fn KeyState.is_held(self) -> Bool { @fingers > 0 }

fn KeyState.is_down(self) -> Bool { @is_held() or @is_sustained }

fn KeyState.is_at_rest(self) -> Bool {
  @closed == if @is_down() { contact_count } else { 0 }
}

// Moves the next contact, if one is due before the frame `until`.
fn KeyState.step(edit self, until: Size) -> Move? {
  // It keeps on until a held or sustained key has all of its contacts closed, or any other has
  // none.
  claim (result is none)
    == (old @next_move >= until or old @closed == if @fingers > 0 or @is_sustained { 9 } else { 0 })
  claim if result is none { self == old self }

  // Just one contact moves, the next in order, and the one after it has to wait.
  claim if result is some(move) {
    move.frame == old @next_move
      and @next_move == move.frame + @stagger
      and move.closes == (@fingers > 0 or @is_sustained)
  }

  claim if result is some(move) {
    if move.closes {
      move.contact == old @closed and @closed == old @closed + 1
    } else {
      move.contact == @closed and @closed == old @closed - 1
    }
  }

  closes = @is_down()
  if @is_at_rest() or @next_move >= until { return none }

  move = Move { frame: @next_move, contact: if closes { @closed } else { @closed - 1 }, closes }
  @closed += if closes { 1 } else { -1 }
  @next_move += @stagger
  move
}

// Takes every step that's due, and tells the mixer of each.
fn KeyState.travel(edit self, key: Key, until: Size, edit mixer: Mixer, on_move: fn(Move, Tone)) {
  proved require mixer.depths[key] == @closed
  claim @has_traveled(old self, until) and not @is_due(until)
  claim mixer.depths == (old mixer.depths).with_item_at(key, @closed)
  claim mixer.positions == old mixer.positions

  while @step(until) is some(move) {
    invariant mixer.depths == (old mixer.depths).with_item_at(key, @closed)

    on_move(move, mixer.move_contact(key, move))
  }
}

// A bit for each key.
type KeySet = u64

// It has its own clock, which only runs forward. Keys are pressed and released at the frame `now`.
pub type Keyboard {
  keys: [KeyState; key_count],
  moving: KeySet = 0,  // the keys that `advance_to` has to visit
  pub readonly pedal: Pedal = :up,
  pub readonly now: Size = 0,
}
  claim every state in @keys { state.pressed_at <= @now }
  claim every key in 0..key_count { @keys[key].is_at_rest() or (@moving >> key) & 1 == 1 }
  claim @moving >> key_count == 0
  claim every key in 0..key_count { not @keys[key].is_due(@now) }
  claim every key in 0..key_count {
    if @keys[key].is_sustained { @pedal is :down and @keys[key].fingers == 0 }
  }

pub fn Keyboard.new() -> Keyboard { Keyboard { keys: [KeyState {}; key_count] } }

// Makes the key's next move due at once, and has `advance_to` visit it. Call this before the key
// changes between down and up, since the claims above need any key that isn't at rest in `moving`.
fn Keyboard.start_moving(edit self, key: Key, stagger: Stagger) {
  @keys[key].next_move = @now
  @keys[key].stagger = stagger
  @moving |= u64(1) << key
}

// Puts a finger on the key, and returns whether it gets the percussive attack.
pub fn Keyboard.press(edit self, key: Key, stagger: Stagger) -> Bool {
  claim result == (old self).grants_attack(key)
  claim @held_since(key) == ((old self).held_since(key) else @now)
  claim @keys[key].fingers == old @keys[key].fingers + 1
  claim @now == old @now and @depth(key) == (old self).depth(key)
  claim @pedal == old @pedal
  claim if (old self).is_down(key) { @keeps_pace(old self, key) } else { @sets_off(key, stagger) }
  claim every other in 0..key_count {
    if other != key { @keys[other] == old @keys[other] }
  }

  is_legato = @keys.any(other => other.is_held() and other.pressed_at < @now)
  if not @keys[key].is_down() { @start_moving(key, stagger) }
  edit state = @keys[key]
  state.fingers += 1
  if state.fingers > 1 { return false }

  state.pressed_at = @now
  state.is_sustained = false
  not is_legato
}

// Takes a finger off the key, which comes up if that was the last and the pedal is up.
pub fn Keyboard.release(edit self, key: Key, stagger: Stagger) {
  require @is_held(key)
  claim @keys[key].fingers == old @keys[key].fingers - 1
  claim @keys[key].pressed_at == old @keys[key].pressed_at
  claim @now == old @now and @depth(key) == (old self).depth(key)
  claim @pedal == old @pedal and @is_down(key) == (@fingers_on(key) > 0 or @pedal is :down)
  claim if @is_down(key) { @keeps_pace(old self, key) } else { @sets_off(key, stagger) }
  claim every other in 0..key_count {
    if other != key { @keys[other] == old @keys[other] }
  }

  if @keys[key].fingers == 1 {
    if @pedal is :down { @keys[key].is_sustained = true } else { @start_moving(key, stagger) }
  }

  @keys[key].fingers -= 1
}

// Lifting the pedal lets the keys that it sustained come up.
pub fn Keyboard.move_pedal(edit self, pedal: Pedal, stagger: Stagger) {
  claim @pedal == pedal and @now == old @now
  claim every key in 0..key_count {
    before = old @keys[key]
    @keys[key] == if pedal is :up { before.after_lift(@now, stagger) } else { before }
  }

  // It never cuts off a key that's held.
  claim every key in 0..key_count {
    if old @keys[key].fingers > 0 { @keys[key] == old @keys[key] }
  }

  if @pedal is :down and pedal is :up {
    for key in 0..key_count {
      if not @keys[key].is_sustained { continue }
      @start_moving(key, stagger)
      @keys[key].is_sustained = false
    }
  }

  @pedal = pedal
}

pub fn Keyboard.is_held(self, key: Key) -> Bool { @keys[key].is_held() }

// Moves the clock on, and makes every move that's due before then. The moves come a key at a time,
// and so not in order of time. Each is passed on with the change that it makes in the mixer.
pub fn Keyboard.advance_to(edit self, frame: Size, edit mixer: Mixer, on_move: fn(Move, Tone)) {
  require frame >= @now
  proved require @agrees_with(mixer)
  claim @agrees_with(mixer) and mixer.positions == old mixer.positions
  claim every key in 0..key_count { not @keys[key].is_due(frame) }  // None is left behind.
  claim @has_advanced(old self, frame)

  // Nothing is ever overdue, so each key of a chord needn't visit all the ones before it.
  if frame == @now { return }

  @now = frame
  var left = @moving
  while left != 0 {
    invariant every other in 0..key_count { @keys[other].has_traveled(old @keys[other], frame) }
    invariant every other in 0..key_count {
      (left >> other) & 1 == 1 or ((@moving >> other) & 1 == 0) == @keys[other].is_at_rest()
    }

    invariant every other in 0..key_count {
      (left >> other) & 1 == 1 or not @keys[other].is_due(frame)
    }

    invariant every other in 0..key_count { mixer.depths[other] == @keys[other].closed }
    invariant left & @moving == left

    key = left.trailing_zeros()
    @keys[key].travel(key, frame, edit mixer, on_move)
    left ^= u64(1) << key
    if @keys[key].is_at_rest() { @moving ^= u64(1) << key }
  }
}
