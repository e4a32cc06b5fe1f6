// Gears the whole scale, and reports how far off each pitch is.
import unicode
import ./design { Design }
import ./gearing { Gearing, Rpm }
import ./scale { ConcertPitch, Pitch, pitch_count }
import ./target { Target }

pub data Tuning { rpm: Rpm, concert_pitch: ConcertPitch, gearings: [Gearing; pitch_count] }

pub fn Tuning.new(design: Design) -> Tuning {
  // Each pitch gets a gearing that's in stock, and none in stock is closer.
  claim result.rpm == design.stock.rpm and result.concert_pitch == design.concert_pitch
  claim every pitch in 0..pitch_count {
    design.stock.is_closest(result.gearings[pitch], Target {
      pitch,
      concert_pitch: design.concert_pitch,
    })
  }

  var gearings = [Gearing { driver: 1, driven: 1, wheel: 1 }; pitch_count]
  gearings.parallel_each((pitch, edit gearing) => {
    gearing = design.stock.closest(Target { pitch, concert_pitch: design.concert_pitch })
  })

  Tuning { rpm: design.stock.rpm, concert_pitch: design.concert_pitch, gearings }
}

pub fn Tuning.hertz(self, pitch: Pitch) -> F64 { @gearings[pitch].hertz(@rpm) }

fn Tuning.target_hertz(self, pitch: Pitch) -> F64 { scale.hertz(pitch, @concert_pitch) }

// How sharp the pitch is, in hundredths of a semitone.
fn Tuning.cents(self, pitch: Pitch) -> F64 {
  1200.0 * (@hertz(pitch) / @target_hertz(pitch)).log2()
}

pub fn Tuning.report(self) -> Text {
  var rows: List<List<Text>> = [
    ["note", "driver", "driven", "wheel", "target Hz", "actual Hz", "cents"],
  ]
  var worst: Pitch = 0
  var total = 0.0
  for pitch, gearing in @gearings {
    rows.push([
      scale.name(pitch),
      "{gearing.driver}",
      "{gearing.driven}",
      "{gearing.wheel}",
      @target_hertz(pitch).to_fixed(3),
      @hertz(pitch).to_fixed(3),
      signed(@cents(pitch)),
    ])

    total += @cents(pitch).abs()

    // Of the errors that print the same, the lowest pitch's is named.
    if @cents(pitch).abs().round_to(3) > @cents(worst).abs().round_to(3) { worst = pitch }
  }

  mean = total / F64(pitch_count)
  unicode.format_table(rows, [:left, :right, :right, :right, :right, :right, :right])
    + "worst error {signed(@cents(worst))} cents at {scale.name(worst)}, mean {mean.to_fixed(3)}\n"
}

fn signed(cents: F64) -> Text {
  digits = cents.abs().to_fixed(3)
  if digits == "0.000" { digits } else if cents < 0.0 { "-{digits}" } else { "+{digits}" }
}

expect signed(0.25) == "+0.250" and signed(-1200.0) == "-1200.000" and signed(-0.0001) == "0.000"
