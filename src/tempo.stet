// Turns a MIDI file's tick, or a text's beat, into a frame. Time is added up exactly, and only
// rounded at the end.
import ./frames

part proofs/tempo

// Ticks from the start. A track has under 2^32 bytes, and each of its events waits under 2^28.
pub type Tick = Int where 0 <= it <= 1 << 60
pub type TicksPerQuarter = Int where 1 <= it <= 0x7fff

// Microseconds to a quarter note.
pub type Tempo = Int where 1 <= it <= 0xff_ffff

pub data Change { tick: Tick, tempo: Tempo }

const starting_tempo = 500_000
const million = 1_000_000

type Millionths = Int where 0 <= it < million

// A stretch at one tempo. `time` is when it starts, in microseconds times the ticks to a quarter.
type Stretch { tick: Tick, tempo: Tempo, time: i128 }

fn Stretch.time_at(self, tick: Tick) -> i128 { @time + i128(tick - @tick) * @tempo }

pub type TempoMap {
  pub readonly ticks_per_quarter: TicksPerQuarter,
  pub readonly changes: ProofOnly<List<Change>>,
  stretches: List<Stretch>,
}
  claim are_exact(@stretches, @changes)
  claim every tick: Tick {
    if @stretches.last() is some(last) and tick >= last.tick {
      tempo_at(@changes, tick) == last.tempo
    }
  }

// The changes are in the file's order, and of those at one tick, the last wins.
pub fn TempoMap.new(ticks_per_quarter: TicksPerQuarter, changes: [Change]) -> TempoMap {
  claim result.ticks_per_quarter == ticks_per_quarter and result.changes == changes

  var order = List.filled_by(changes.size, at => Int(at))
  order.sort_by_int(at => changes[at].tick)

  var stretches: List<Stretch> = [Stretch { tick: 0, tempo: starting_tempo, time: 0 }]
  for done, at in order {
    // The stretches so far are exact, and the last one is that of the latest change.
    invariant stretches.size == done + 1 and are_exact(stretches, changes)
    invariant stretches[done].tick == if done == 0 { 0 } else { changes[order[done - 1]].tick }
    invariant stretches[done].tempo
      == if done == 0 { starting_tempo } else { changes[order[done - 1]].tempo }

    (last, change) = (stretches[done], changes[at])
    prove every tick in last.tick..change.tick { tempo_at(changes, tick) == last.tempo } by {
      last_change_holds(order, changes, done, tick)
    }

    proof time_is_steady(changes, last.tick, change.tick, last.tempo)
    stretches.push(Stretch {
      tick: change.tick,
      tempo: change.tempo,
      time: last.time_at(change.tick),
    })
  }

  prove every tick: Tick {
    if tick >= stretches[order.size].tick { tempo_at(changes, tick) == stretches[order.size].tempo }
  } by {
    last_change_holds(order, changes, order.size, tick)
  }

  TempoMap { ticks_per_quarter, changes: proof_only(changes), stretches }
}

// The frame in which a tick falls, or a time that's some millionths of a tick past it.
pub fn TempoMap.frame_at(self, tick: Tick, past: Millionths = 0) -> i128 {
  claim result == @exact_frame(tick, past)

  stretch = @stretches[@stretches.partition_point(each => each.tick <= tick) - 1]
  proof time_is_steady(@changes, stretch.tick, tick, stretch.tempo)
  time = stretch.time_at(tick) * million + past * stretch.tempo
  time * frames.per_second / (@ticks_per_quarter * million * million)
}

// The same for a text's beats, which are in millionths of a quarter note.
pub fn TempoMap.frame_at_beats(self, beats: i128) -> i128 {
  require 0 <= beats < 1 << 64
  claim result
    == @exact_frame(beats * @ticks_per_quarter / 1_000_000, beats * @ticks_per_quarter % 1_000_000)

  ticks = beats * @ticks_per_quarter
  @frame_at(Int(ticks / million), Int(ticks % million))
}

// How long a text's beats take. A steady tempo is in millionths of a beat to the minute.
pub type Pace = per_minute(Int) | mapped(TempoMap)

// The frame in which a time falls. `beats` is in millionths.
pub inline fn Pace.frame_at(self, beats: i128) -> i128 {
  match self {
    :per_minute(beats_per_minute) => steady_frame_at(beats, beats_per_minute)
    :mapped(map) => map.frame_at_beats(beats)
  }
}

fn steady_frame_at(beats: i128, beats_per_minute: Int) -> i128 {
  (over, under) = (beats * 60 * frames.per_second, beats_per_minute)

  // Dividing is much quicker in 64 bits.
  if Int.of(over) is some(small) { i128(small / under) } else { over / under }
}
