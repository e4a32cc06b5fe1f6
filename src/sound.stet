// The block of sound that goes into the speaker.
//
// It's first filled as if nothing would change in it. Each change then adds its difference, from
// its own frame to the end of the block.
import ./frames { Block, Offset, Row, block_size, row_size, silence }
import ./mixer { Mixer }
import ./percussion { Percussion, decay_curve }
import ./wheels { Scratch, Tone, Wheels }

// A wheel is switched wherever it is in its cycle, which makes the click of the keys.
pub type Change = level(Tone) | damp(Tone)

pub type Sound {
  pub readonly block: Block = silence,
  // The attack is kept apart until the block is finished, since it has an envelope. These two are
  // stale unless `has_attack`.
  attack: Block = silence,
  envelope: Block = silence,
  scratch: Scratch,
  // The mixer's tones are only listed again after a change of level.
  tones: List<Tone> = [],
  has_new_levels: Bool = true,
  ringing: List<Tone> = [],
  has_attack: Bool = false,
}

pub fn Sound.new() -> Sound { Sound { scratch: Scratch() } }

pub fn Sound.start(edit self, wheels: Wheels, mixer: Mixer, percussion: Percussion, now: Size) {
  if @has_new_levels { mixer.list_tones(edit @tones) }
  @has_new_levels = false
  @block.fill(0.0)
  wheels.add_all(@tones, edit @scratch, edit @block)

  percussion.list_tones(edit @ringing)
  @has_attack = false
  if @ringing.is_empty() { return }
  @start_attack(percussion.left_at(now))
  wheels.add_all(@ringing, edit @scratch, edit @attack)
}

// Clears the attack, and starts its envelope at the share of the level that's `left`.
//
// The spare `row` is for speed. The compiler makes an AVX-512 version of a function that works on
// rows, while plain loops over the block would only get vectors of half that width.
simd fn Sound.start_attack(edit self, left: F32) {
  @has_attack = true
  for start in 0..block_size by row_size {
    var row: Row = [0.0; row_size]
    for k in 0..row_size { @attack[start + k] = row[k] }
    for k in 0..row_size { row[k] = left * decay_curve[start + k] }
    for k in 0..row_size { @envelope[start + k] = row[k] }
  }
}

pub fn Sound.apply(edit self, wheels: Wheels, change: Change, from: Offset) {
  match change {
    :level(tone) => if tone.gain != 0.0 {
      wheels.add(tone, from, edit @block)
      @has_new_levels = true
    }
    :damp(tone) => wheels.add(tone, from, edit @attack)
  }
}

// Starts an attack. It isn't a `Change`, so that a claim can say who calls it.
pub fn Sound.strike(edit self, wheels: Wheels, tone: Tone, from: Offset) {
  if not @has_attack { @start_attack(0.0) }
  wheels.add(tone, from, edit @attack)
  @envelope[from..].copy_from(decay_curve[..block_size - from])
}

// Adds the attack to the block. The spare `row` gets it wider vectors, as in `start_attack`.
pub simd fn Sound.finish(edit self) {
  if not @has_attack { return }
  for start in 0..block_size by row_size {
    var row: Row = [0.0; row_size]
    for k in 0..row_size { row[k] = @attack[start + k] * @envelope[start + k] }
    for k in 0..row_size { @block[start + k] += row[k] }
  }
}
