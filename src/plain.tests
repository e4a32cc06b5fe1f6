// A plain recorder, which works on one wheel and one frame at a time, and holds the whole sound. It
// shares no code with the fast one, but rounds in the same order, so their files have to be equal.
import math { pi, tau }
import ./percussion { Harmonic }
import ./rotor { Switch }
import ./sliders { Sliders }
import ./timeline { Event }
import ./tuning { Tuning }

// The samples of a WAV file.
pub fn record(tuning: Tuning, events: [Event], frame_count: Int) -> List<u8> {
  var organ = Organ { tuning }, sound = List<F32>()
  for start in 0..frame_count by 1024 { sound.extend(organ.play_block(events, start)) }

  bass = List.filled_by(63, delay => hann(delay - 31, 32))
  low = filter(sound, bass)
  high = filter(sound, List.filled_by(63, delay => hann(delay - 31, 3) - bass[delay]))
  horn = rotor_angles(events, sound.size / 32, 48, 400, 360)
  drum = rotor_angles(events, sound.size / 32, 40, 340, 72)

  var file = List<u8>()
  for row in 0..sound.size / 32 {
    sides = [F32(-pi / 4.0), F32(pi / 4.0)].map(side => {
      horn_facing = ((horn[row] + side).cos(), (horn[row + 1] + side).cos())
      drum_facing = ((drum[row] + side).cos(), (drum[row + 1] + side).cos())
      var heard = [F32(0); 32]
      add_tap(high, row, horn_facing, (32.0, -22.0), (0.7, 0.3), edit heard)
      add_tap(high, row, horn_facing, (130.0, 22.0), (0.2, -0.1), edit heard)
      add_tap(low, row, drum_facing, (32.0, -10.0), (0.8, 0.2), edit heard)
      heard
    })

    for k in 0..32 {
      for heard in sides { file.put_le16(to_sample(heard[k])) }
    }
  }

  file.truncate(4 * frame_count)
  file
}

type Key {
  fingers: Int = 0,
  is_down: Bool = false,
  pressed_at: Int = 0,
  closed: Int = 0,
  next_move: Int = 0,
  stagger: Int = 1,
}

type Organ {
  tuning: Tuning,
  start: Int = 0,
  keys: [Key; 61] = [Key {}; 61],
  closed: [[Int; 9]; 96] = [[0; 9]; 96],
  positions: Sliders = [8, 8, 8, 0, 0, 0, 0, 0, 0],
  stagger: Int = 36,
  is_pedal_down: Bool = false,
  harmonic: Harmonic = :off,
  ringing: List<(Int, Int)> = [],  // each key and its wheel
  struck_at: Int = 0,
  sound: List<F32> = [],
  attack: List<F32> = [],
  envelope: List<F32> = [],
}

const gains: [F32; 9] = [0.0, 0.08838835, 0.125, 0.1767767, 0.25, 0.35355339, 0.5, 0.70710678, 1.0]
const attack_level: F32 = 0.09375

fn wheel_for(key: Int, contact: Int) -> Int {
  var pitch = key + [0, 19, 12, 24, 31, 36, 40, 43, 48][contact]
  while pitch > 95 { pitch -= 12 }
  pitch
}

fn decay(age: Int) -> F32 { F32((-F64(age) / 9600.0).exp()) }

fn Organ.level(self, pitch: Int, positions: Sliders) -> F32 {
  var level = F32(0)
  for contact, count in @closed[pitch] { level += F32(count) * (gains[positions[contact]] / 32.0) }
  level
}

fn Organ.play_block(edit self, events: [Event], start: Int) -> List<F32> {
  @start = start
  @sound = List.filled(1024, F32(0))
  for pitch in 0..96 { @add_to_sound(pitch, @level(pitch, @positions), start) }

  if start - @struck_at > 3 * 48_000 { @ringing.clear() }
  @attack = List.filled(1024, F32(0))
  @envelope = List.filled_by(1024, at => decay(start - @struck_at) * decay(at))
  for (_, pitch) in copy @ringing { @add_to_attack(pitch, attack_level, start) }

  for event in events {
    if start <= event.frame < start + 1024 { @apply(event) }
  }

  @move_contacts(start + 1024)
  List.filled_by(1024, at => @sound[at] + @attack[at] * @envelope[at])
}

fn Organ.apply(edit self, event: Event) {
  now = Int(event.frame)
  @move_contacts(now)
  match event.action {
    :sliders(positions) => {
      for pitch in 0..96 {
        @add_to_sound(pitch, @level(pitch, positions) - @level(pitch, @positions), now)
      }

      @positions = positions
    }
    :touch(stagger) => @stagger = stagger
    :percussion(harmonic) => @harmonic = harmonic
    :speaker(_) => {}
    :release(key) => @release(key, now)
    :pedal(pedal) => @is_pedal_down = pedal is :down
    :press(key) => @press(key, now)
  }

  for edit key in @keys {
    is_down = key.fingers > 0 or (key.is_down and @is_pedal_down)
    if is_down != key.is_down {
      key = Key { ..key, is_down, next_move: now, stagger: @stagger }
    }
  }
}

fn Organ.press(edit self, key: Int, now: Int) {
  is_legato = @keys.any(other => other.fingers > 0 and other.pressed_at < now)
  @keys[key].fingers += 1
  if @keys[key].fingers > 1 { return }
  @keys[key].pressed_at = now
  if is_legato or @harmonic is :off { return }

  pitch = wheel_for(key, if @harmonic is :second { 3 } else { 4 })
  @ringing.push((key, pitch))
  @struck_at = now
  @add_to_attack(pitch, attack_level, now)
  for frame in now..@start + 1024 { @envelope[frame - @start] = decay(frame - now) }
}

fn Organ.release(edit self, key: Int, now: Int) {
  @keys[key].fingers -= 1
  if @keys[key].fingers > 0 { return }
  index = @ringing.find_where(note => note.0 == key) else return
  (_, pitch) = @ringing.swap_remove(index)
  @add_to_attack(pitch, -attack_level, now)
}

fn Organ.move_contacts(edit self, until: Int) {
  for key in 0..61 {
    (rest, change) = if @keys[key].is_down { (9, 1) } else { (0, -1) }
    while @keys[key].closed != rest and @keys[key].next_move < until {
      contact = min(@keys[key].closed, @keys[key].closed + change)
      pitch = wheel_for(key, contact)
      @add_to_sound(pitch, F32(change) * gains[@positions[contact]] / 32.0, @keys[key].next_move)
      @closed[pitch][contact] += change
      @keys[key].closed += change
      @keys[key].next_move += @keys[key].stagger
    }
  }
}

fn Organ.add_to_sound(edit self, pitch: Int, gain: F32, from: Int) {
  add_wheel(@tuning, pitch, gain, @start, from - @start, edit @sound)
}

fn Organ.add_to_attack(edit self, pitch: Int, gain: F32, from: Int) {
  add_wheel(@tuning, pitch, gain, @start, from - @start, edit @attack)
}

fn wheel_angle(tuning: Tuning, pitch: Int, frame: Int) -> F64 {
  gearing = tuning.gearings[pitch]
  whole = 60 * 48_000 * gearing.driven
  passed = i128(frame) * tuning.rpm * gearing.driver * gearing.wheel
  tau * F64(Int(passed % whole)) / F64(whole)
}

fn add_wheel(tuning: Tuning, pitch: Int, gain: F32, start: Int, from: Int, edit block: [F32]) {
  if gain == 0.0 { return }
  angle = F32(wheel_angle(tuning, pitch, start))
  (sin, cos) = (gain * angle.sin(), gain * angle.cos())
  lanes = List.filled_by(32, k => sin_and_cos(wheel_angle(tuning, pitch, k)))
  for row in 0..32 {
    (by_sin, by_cos) = sin_and_cos(wheel_angle(tuning, pitch, 32 * row))
    (row_sin, row_cos) = (sin * by_cos + cos * by_sin, cos * by_cos - sin * by_sin)
    for k, (lane_sin, lane_cos) in lanes {
      at = 32 * row + k
      if 32 * row >= from {
        block[at] = row_sin.mul_add(lane_cos, row_cos.mul_add(lane_sin, block[at]))
      } else if at >= from {
        block[at] += row_sin * lane_cos + row_cos * lane_sin
      }
    }
  }
}

fn sin_and_cos(angle: F64) -> (F32, F32) { (F32(angle.sin()), F32(angle.cos())) }

fn hann(distance: Int, radius: Int) -> F32 {
  if distance.abs() >= radius { return 0.0 }
  F32((1.0 + (pi * F64(distance) / F64(radius)).cos()) / F64(2 * radius))
}

fn filter(sound: [F32], weights: [F32]) -> List<F32> {
  List.filled_by(sound.size, at => {
    var sum = F32(0)
    for delay in 0..min(weights.size, at + 1) {
      sum = weights[delay].mul_add(sound[at - delay], sum)
    }

    sum
  })
}

// Where a rotor points at the start of each row, and at the end of the last.
fn rotor_angles(events: [Event], rows: Int, slow: Int, fast: Int, most: Int) -> List<F32> {
  var wanted = 1500 * slow, speed = 1500 * slow, ticks = 0, angles: List<F32> = [0.0]
  for row in 0..rows {
    for event in events {
      if event.frame / 32 == row and event.action is :speaker(switch) {
        wanted = 1500 * rpm_for(switch, slow, fast)
        if event.frame == 0 { speed = wanted }
      }
    }

    change = (wanted - speed).clamp(-most, most)
    ticks = (ticks + speed + change / 2) % 135_000_000
    speed += change
    angles.push(F32(F64(ticks) * (tau / 135e6)))
  }

  angles
}

fn rpm_for(switch: Switch, slow: Int, fast: Int) -> Int {
  match switch {
    :stop => 0
    :slow => slow
    :fast => fast
  }
}

// `facing` is for the row's two ends. The delay and the gain each have a middle and a swing.
fn add_tap(
  sound: [F32],
  row: Int,
  facing: (F32, F32),
  delay: (F32, F32),
  gain: (F32, F32),
  edit heard: [F32; 32],
) {
  (first_delay, last_delay) = (delay.0 + facing.0 * delay.1, delay.0 + facing.1 * delay.1)
  (first_gain, last_gain) = (gain.0 + facing.0 * gain.1, gain.0 + facing.1 * gain.1)
  whole = (0.5 * (first_delay + last_delay)).ceil().to_int() else panic("it's finite")
  for k in 0..32 {
    at = 32 * row + k - whole
    (a, b) = (sound.get(at - 1) else 0.0, sound.get(at) else 0.0)
    (c, d) = (sound.get(at + 1) else 0.0, sound.get(at + 2) else 0.0)
    squared = 0.5 * (a + c) - b
    cubed = (d - a) * (1.0 / 6.0) + 0.5 * (b - c)
    linear = c - b - squared - cubed
    progress = F32(k) / 32.0
    x = F32(whole) - first_delay - progress * (last_delay - first_delay)
    level = cubed.mul_add(x, squared).mul_add(x, linear).mul_add(x, b)
    heard[k] += (first_gain + progress * (last_gain - first_gain)) * level
  }
}

pub fn to_sample(level: F32) -> u16 {
  size = level.abs().clamp(0.0, 1.25)
  excess = (size - 0.75).clamp(0.0, 0.5)
  u16.wrap(((size - excess * excess).copysign(level) * 32767.0 + 12_582_912.0).bits())
}
