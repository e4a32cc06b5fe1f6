// A MIDI file's time as its rules give it, and why a list of stretches gives the same.
part of tempo

// The index of the change that rules at a tick, or -1. It's the latest one that isn't after the
// tick, and of several at one tick, the last in the file.
spec fn ruling(changes: [Change], tick: Int) -> Int {
  claim -1 <= result < changes.size and (result < 0 or changes[result].tick <= tick)
  claim every at, other in changes {
    if other.tick <= tick {
      result >= 0 and other.tick + Int(at > result) <= changes[result].tick
    }
  }

  last = changes.last() else return -1
  earlier = ruling(changes[..changes.size - 1], tick)
  takes_over = last.tick <= tick and (earlier < 0 or changes[earlier].tick <= last.tick)
  if takes_over { changes.size - 1 } else { earlier }
}

spec fn tempo_at(changes: [Change], tick: Int) -> Int {
  claim 1 <= result <= 0xff_ffff

  at = ruling(changes, tick)
  if at < 0 { 60_000_000 / 120 } else { changes[at].tempo }
}

// Adds up the ticks before this one, each at its own tempo.
spec fn exact_time(changes: [Change], tick: Int) -> Int {
  claim 0 <= result <= max(tick, 0) * 0xff_ffff

  if tick <= 0 { 0 } else { exact_time(changes, tick - 1) + tempo_at(changes, tick - 1) }
}

// The sample for a time that's `past` millionths of a tick after `tick`.
pub spec fn TempoMap.exact_frame(self, tick: Int, past: Int) -> Int {
  time = exact_time(@changes, tick) * 1_000_000 + past * tempo_at(@changes, tick)
  time * 48_000 / (@ticks_per_quarter * 1_000_000_000_000)
}

// Each stretch starts at its exact time, and has the right tempo until the next.
spec fn are_exact(stretches: [Stretch], changes: [Change]) -> Bool {
  stretches.size > 0
    and stretches[0].tick == 0
    and (every stretch in stretches { stretch.time == exact_time(changes, stretch.tick) })
    and every at in 0..stretches.size - 1 {
      every tick in stretches[at].tick..stretches[at + 1].tick {
        tempo_at(changes, tick) == stretches[at].tempo
      }
    }
}

proof fn time_is_steady(changes: [Change], from: Int, to: Int, tempo: Int) {
  require 0 <= from <= to, every tick in from..to { tempo_at(changes, tick) == tempo }
  claim exact_time(changes, to) == exact_time(changes, from) + (to - from) * tempo

  if from < to { time_is_steady(changes, from, to - 1, tempo) }
}

// `order` has each change's index, in order of tick and then of index.
spec fn is_in_order(order: [Int], changes: [Change]) -> Bool {
  (every at in order { 0 <= at < changes.size })
    and (every at in 0..changes.size { order.has(at) })
    and every j in 0..order.size {
      every i in 0..j {
        changes[order[i]].tick + Int(order[i] >= order[j]) <= changes[order[j]].tick
      }
    }
}

// Once `done` changes have come, the last of them holds until the next.
proof fn last_change_holds(order: [Int], changes: [Change], done: Int, tick: Int) {
  require is_in_order(order, changes), 0 <= done <= order.size
  claim if (done == 0 or changes[order[done - 1]].tick <= tick)
      and (done == order.size or tick < changes[order[done]].tick) {
    ruling(changes, tick) == if done == 0 { -1 } else { order[done - 1] }
  }
}
