// Compares frequencies with a pitch of the scale, exactly.
//
// A semitone is the twelfth root of 2, so only the As are fractions. But every pitch's twelfth
// power is one, and taking twelfth powers keeps both frequencies and intervals in their order.
import big
import ./scale { ConcertPitch, Pitch }

// The frequency that a pitch should have.
pub data Target { pitch: Pitch, concert_pitch: ConcertPitch }

// In microhertz.
pub data Frequency { over: Positive, under: Divisor }

type Positive = Int where it > 0

type Divisor = Int where 1 <= it <= 1_000_000

// The twelfth power of the frequency divided by the target is `sounded / wanted`.
spec fn Target.sounded(self, frequency: Frequency) -> Int {
  claim result > 0

  twelfth_power(frequency.over) * big.power(2, 45)
}

spec fn Target.wanted(self, frequency: Frequency) -> Int {
  claim result > 0

  twelfth_power(frequency.under) * (twelfth_power(@concert_pitch) * big.power(2, @pitch))
}

spec fn twelfth_power(n: Int) -> Int {
  opaque

  claim n <= 0 or result > 0

  big.power(n, 12)
}

// The first is no wider an interval from the target than the second.
pub spec fn Target.is_as_close(self, first: Frequency, second: Frequency) -> Bool {
  opaque
  max(@sounded(first), @wanted(first)) * min(@sounded(second), @wanted(second))
    <= max(@sounded(second), @wanted(second)) * min(@sounded(first), @wanted(first))
}
