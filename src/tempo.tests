import sim

test "the tempo starts at 120, and a change applies from its tick on" {
  map = TempoMap(96, [Change { tick: 64, tempo: 666_667 }])
  expect [0, 32, 64, 96, 288].map(tick => Int(map.frame_at(tick)))
    == [0, 8000, 16_000, 26_666, 90_666]
  expect map.frame_at_beats(1_500_000) == 42_666 and map.frame_at_beats(5_000_000) == 154_666
}

test "a beat may fall between two ticks" {
  map = TempoMap(1, [Change { tick: 1, tempo: 1_000_000 }])
  expect map.frame_at_beats(999_999) == 23_999 and map.frame_at_beats(1_250_000) == 36_000
}

test "no rounding builds up over many changes" {
  changes = List.filled_by(96_000, tick => Change { tick, tempo: 499_999 + tick % 2 * 2 })
  map = TempoMap(960, changes)
  expect map.frame_at(96_000) == 2_400_000 and map.frame_at(95_999) == 2_399_974
}

test "the latest times don't overflow" {
  slowest = [Change { tick: 0, tempo: 16_000_000 }]
  expect TempoMap(1, slowest).frame_at(1 << 60) == i128(1 << 60) * 768_000
  expect TempoMap(0x7fff, slowest).frame_at_beats(i128(18_000_000_000_000) * million)
    == i128(18_000_000_000_000) * 768_000
}

test "it agrees with adding up a tick at a time, whatever order the changes are in" (
  ticks_per_quarter: TicksPerQuarter,
  tempos: List<Tempo>,
) {
  changes = tempos.map(tempo => Change { tick: Sim.below(20), tempo })
  map = TempoMap(ticks_per_quarter, changes)
  var time = 0, tempo = 500_000
  for tick in 0..25 {
    expect map.frame_at(tick) == time * 48 / (ticks_per_quarter * 1000)
    tempo = changes.last_where(change => change.tick == tick)?.tempo else tempo
    time += tempo
  }
}
