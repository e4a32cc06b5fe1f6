// Compares the organ with a plain one, which works out every contact of every key in every frame.
// The sound is taken before the speaker, which has a plain version of its own.
import math { tau }
import ./fixtures { events_in, parlor_tuning }
import ./keyboard { Key, Pedal }
import ./notation
import ./percussion { Harmonic }
import ./sliders { Sliders }
import ./speaker { Speaker, Stereo }
import ./timeline { Action }
import ./wheels { Tables }

type PlainKey {
  fingers: Int = 0,
  touched_at: Int = 0,
  is_down: Bool = false,
  closed: Int = 0,
  moved_at: Int = 0,
  stagger: Int = 1,
  attack: F64? = none,
}

type PlainOrgan {
  keys: Map<Int, PlainKey> = Map(),
  positions: Sliders = [8, 8, 8, 0, 0, 0, 0, 0, 0],
  stagger: Int = 36,
  pedal: Pedal = :up,
  attack: F64? = none,  // which harmonic
}

fn PlainOrgan.apply(edit self, action: Action, frame: Int) {
  match action {
    :sliders(positions) => @positions = positions
    :touch(stagger) => @stagger = stagger
    :percussion(:off) => @attack = none
    :percussion(:second) => @attack = 2.0
    :percussion(:third) => @attack = 3.0
    :speaker(_) => {}
    :release(key) => @add_fingers(key, -1, frame)
    :pedal(pedal) => @pedal = pedal
    :press(key) => @add_fingers(key, 1, frame)
  }

  for _, edit state in @keys {
    turns = if state.is_down { state.fingers == 0 and @pedal is :up } else { state.fingers > 0 }
    if turns {
      state = PlainKey { ..state, is_down: not state.is_down, moved_at: frame, stagger: @stagger }
    }
  }
}

fn PlainOrgan.add_fingers(edit self, key: Int, change: Int, frame: Int) {
  earlier_keys = @keys.count((_, other) => other.fingers > 0 and other.touched_at < frame)
  edit state = @keys.get_or_insert(key, PlainKey {})
  if state.fingers == 0 or state.fingers + change == 0 {
    state.touched_at = frame
    state.attack = if change > 0 and earlier_keys == 0 { @attack } else { none }
  }

  state.fingers += change
}

const harmonics = [0.5, 1.5, 1.0, 2.0, 3.0, 4.0, 5.0, 6.0, 8.0]

fn PlainOrgan.play_frame(edit self, frame: Int) -> F64 {
  var sum = 0.0
  for key, edit state in @keys {
    if (frame - state.moved_at) % state.stagger == 0 {
      state.closed = if state.is_down { min(state.closed + 1, 9) } else { max(state.closed - 1, 0) }
    }

    if state.attack is some(harmonic) {
      seconds = F64(frame - state.touched_at) / 48_000.0
      sum += 3.0 * (-seconds / 0.2).exp() * plain_wheel(key, harmonic, frame)
    }

    for contact in 0..state.closed {
      position = @positions[contact]
      if position == 0 { continue }
      sum += ((F64(position) - 8.0) / 2.0).exp2() * plain_wheel(key, harmonics[contact], frame)
    }
  }

  sum / 32.0
}

fn plain_wheel(key: Int, harmonic: F64, frame: Int) -> F64 {
  var pitch = key + 12 + ((12.0 * harmonic.log2()).round().to_int() else panic("it's finite"))
  while pitch > 95 { pitch -= 12 }
  gearing = parlor_tuning.gearings[pitch]
  hertz = 20.0 * F64(gearing.driver) / F64(gearing.driven) * F64(gearing.wheel)
  (tau * hertz * F64(frame) / 48_000.0).sin()
}

// These keys share some wheels, and include both ends of the keyboard.
table SomeKey | key: Key {
  c2          | 0
  c4          | 24
  g4          | 31
  c7          | 60
}

type Small = Int where 1 <= it <= 200

type Step =
  | toggle(SomeKey)
  | press(SomeKey)
  | pedal(Pedal)
  | sliders(Sliders)
  | touch(Small)
  | percussion(Harmonic)

// Each step comes after a wait of its own, or with none, at the same instant as the last.
fn events_of(steps: [(u8?, Step)]) -> List<Event> {
  var events = List<Event>(), fingers = [0; 61], frame = 0
  for (wait, step) in steps {
    frame += Int(wait else 0)
    action: Action = match step {
      :toggle(chosen) if fingers[chosen.key] > 0 => :release(chosen.key)
      :toggle(chosen) | :press(chosen) => :press(chosen.key)
      :pedal(pedal) => :pedal(pedal)
      :sliders(positions) => :sliders(positions)
      :touch(stagger) => :touch(stagger)
      :percussion(harmonic) => :percussion(harmonic)
    }

    if action is :press(key) { fingers[key] += 1 }
    if action is :release(key) { fingers[key] -= 1 }
    events.push(Event { frame, action })
  }

  events
}

fn written(text: Str) -> List<Event> { events_in(notation.parse(text).finish().timeline) }

fn in_block(events: [Event], block: Int) -> List<Event> {
  events.filter(event => event.frame / block_size == block)
}

const tables: Tables = Tables(parlor_tuning)

fn play(events: [Event], block_count: Int) -> List<F32> {
  var organ = Organ(), wheels = tables.wheels_at(0), sound = Sound(), samples = List<F32>()
  for block in 0..block_count {
    _ = organ.play_block(in_block(events, block), edit wheels, edit sound)
    samples.extend(sound.block)
  }

  samples
}

fn largest_error(events: [Event], block_count: Int) -> F64 {
  var plain = PlainOrgan {}, largest = 0.0
  for frame, sample in play(events, block_count) {
    for event in events {
      if event.frame == frame { plain.apply(event.action, frame) }
    }

    largest = max(largest, (F64(sample) - plain.play_frame(frame)).abs())
  }

  largest
}

// A sixteenth of the smallest step in a 16-bit sample.
const tolerance = 2e-6

test "any playing sounds the same as on the plain organ" (
  harmonic: Harmonic,
  steps: List<(u8?, Step)>,
) {
  events = [Event { frame: 0, action: :percussion(harmonic) }] + events_of(steps)
  expect largest_error(events, 3) < tolerance
}

test "so does an attack that's held until it has died away" {
  events = written("0 sliders 000000000\n0 percussion third\n0 play 3.2 C4\n3.2 play 1 C4")
  expect largest_error(events, 155) < tolerance
}

test "so does every key at once, with every slider out" {
  events = [Event { frame: 0, action: :sliders([8; 9]) }]
    + List.filled_by(61, key => Event { frame: 900, action: :press(key) })
    + List.filled_by(61, key => Event { frame: 1500, action: :release(key) })

  // The sum is some ten times louder, and so is its rounding.
  expect largest_error(events, 2) < 10.0 * tolerance
  expect play(events, 3)[2 * block_size..].all(sample => sample == 0.0)
}

test "once a key is down, it sounds the same whenever it was pressed" (frame: u8) {
  early = play([Event { frame: 0, action: :press(33) }], 2)
  late = play([Event { frame, action: :press(33) }], 2)
  expect early[block_size..] == late[block_size..] and late.any(sample => sample > 0.03)
}

// With the sliders in, only the attack is heard.
fn attacks(notes: Str) -> List<F32> {
  play(written("0 sliders 000000000\n0 percussion second\n{notes}"), 10)
}

test "a key that overlaps an earlier one adds nothing of an attack" {
  alone = attacks("0 play 0.1 C4")
  expect alone.any(sample => sample > 0.09)
  expect attacks("0 play 0.1 C4\n0.0001 play 1 E4") == alone
  expect attacks("0 play 0.1 C4\n0.0999 play 1 E4\n0.15 play 1 C4") == alone
  expect attacks("0 play 0.1 C4\n0.1 play 1 E4")[4800..].any(sample => sample > 0.09)
}

test "the pedal changes nothing about the attacks" {
  notes = "0 play 0.05 C4\n0.1 play 0.02 E4\n0.15 play 0.02 C4"
  expect attacks("0 pedal down\n{notes}\n1 pedal up") == attacks(notes)
}

fn through_speaker(text: Str, block_count: Int) -> List<Stereo> {
  events = written(text)
  var organ = Organ(), wheels = tables.wheels_at(0), sound = Sound(), speaker = Speaker()
  var blocks = List.filled(block_count, Stereo {})
  for block, edit out in blocks {
    sweep = organ.play_block(in_block(events, block), edit wheels, edit sound)
    speaker.play(sound.block, sweep, edit out)
  }

  blocks
}

fn left_channel(text: Str) -> List<F32> {
  through_speaker("0 play 9 C6\n{text}", 20).flat_map(block => copy block.left[..])
}

test "the speaker's switch acts from its own beat on" {
  slow = left_channel("")
  expect left_channel("0 speaker slow") == slow
  switched = left_channel("0.1 speaker fast")
  expect switched[..4800] == slow[..4800] and switched != slow
}

test "a speaker that's stopped at beat 0 faces the front, between the microphones" {
  sound = through_speaker("0 speaker stop\n0 play 9 C6", 1)[0]
  expect sound.left == sound.right and sound.left.any(sample => sample > 0.03)
}

// How many tones the next block adds one at a time, which is the work that grows with the keys.
fn Organ.count_changes(edit self, events: [Event]) -> Int {
  var count = 0
  @run_block(events, edit count, (edit n, _, _) => { n += 1 }, (edit n, _, _) => { n += 1 })
  count
}

test "a key costs a change for each contact and its attack as it moves, and none while it's held" {
  size = each(1, 10, 61)
  down = List.filled_by(size, key => Event { frame: 0, action: :press(key) })
  up = List.filled_by(size, key => Event { frame: 2 * block_size, action: :release(key) })
  var organ = Organ()
  expect organ.count_changes([Event { frame: 0, action: :percussion(:third) }] + down) == 10 * size
  expect organ.count_changes([]) == 0
  expect organ.count_changes(up) == 10 * size
  expect organ.count_changes([]) == 0
}
