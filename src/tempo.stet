// Turns a place in a MIDI file into a frame. Time is added up exactly, and only rounded at the end.
import ./frames

// Ticks from the start. A track has under 2^32 bytes, and each of its events waits under 2^28.
pub type Tick = Int where 0 <= it <= 1 << 60
pub type TicksPerQuarter = Int where 1 <= it <= 0x7fff

// Microseconds to a quarter note.
pub type Tempo = Int where 1 <= it <= 0xff_ffff

pub data Change { tick: Tick, tempo: Tempo }

const starting_tempo = 500_000
const million = 1_000_000

type Millionths = Int where 0 <= it < million

// A stretch at one tempo. `time` is when it starts, in microseconds times the ticks to a quarter.
type Stretch { tick: Tick, tempo: Tempo, time: i128 }

fn Stretch.time_at(self, tick: Tick) -> i128 { @time + i128(tick - @tick) * @tempo }

pub type TempoMap { ticks_per_quarter: TicksPerQuarter, stretches: List<Stretch> }

// The changes are in the file's order, and of those at one tick, the last wins.
pub fn TempoMap.new(ticks_per_quarter: TicksPerQuarter, take changes: List<Change>) -> TempoMap {
  changes.sort_by_int(change => change.tick)
  var stretches: List<Stretch> = [Stretch { tick: 0, tempo: starting_tempo, time: 0 }]
  for change in changes {
    time = stretches[stretches.size - 1].time_at(change.tick)
    stretches.push(Stretch { tick: change.tick, tempo: change.tempo, time })
  }

  TempoMap { ticks_per_quarter, stretches }
}

// The frame in which a tick falls, or a time that's some millionths of a tick past it.
pub fn TempoMap.frame_at(self, tick: Tick, past: Millionths = 0) -> i128 {
  stretch = @stretches[@stretches.partition_point(each => each.tick <= tick) - 1]
  time = stretch.time_at(tick) * million + past * stretch.tempo
  time * frames.per_second / (@ticks_per_quarter * million * million)
}

// The same for a text's beats, which are in millionths of a quarter note.
pub fn TempoMap.frame_at_beats(self, beats: i128) -> i128 {
  require 0 <= beats < 1 << 64

  ticks = beats * @ticks_per_quarter
  @frame_at(Int(ticks / million), Int(ticks % million))
}
