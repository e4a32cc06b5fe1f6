// Compares frequencies with a pitch of the scale, exactly.
//
// A semitone is the twelfth root of 2, so only the As are fractions. But every pitch's twelfth
// power is one, and taking twelfth powers keeps both frequencies and intervals in their order.
import big
import ./scale { ConcertPitch, Pitch, a4 }

part proofs/target

// The frequency that a pitch should have.
pub data Target { pitch: Pitch, concert_pitch: ConcertPitch }

// In microhertz.
pub data Frequency { over: Positive, under: Divisor }

type Positive = Int where it > 0

// The limit keeps a `Bracket`'s products within 64 bits.
type Divisor = Int where 1 <= it <= 1_000_000

// The twelfth power of the frequency divided by the target is `sounded / wanted`.
spec fn Target.sounded(self, frequency: Frequency) -> Int {
  claim result > 0

  twelfth_power(frequency.over) * big.power(2, 45)
}

spec fn Target.wanted(self, frequency: Frequency) -> Int {
  claim result > 0

  twelfth_power(frequency.under) * (twelfth_power(@concert_pitch) * big.power(2, @pitch))
}

spec fn twelfth_power(n: Int) -> Int {
  opaque

  claim n <= 0 or result > 0

  big.power(n, 12)
}

pub spec fn Target.is_flat(self, frequency: Frequency) -> Bool {
  opaque
  @sounded(frequency) < @wanted(frequency)
}

// The first is no wider an interval from the target than the second.
pub spec fn Target.is_as_close(self, first: Frequency, second: Frequency) -> Bool {
  opaque
  max(@sounded(first), @wanted(first)) * min(@sounded(second), @wanted(second))
    <= max(@sounded(second), @wanted(second)) * min(@sounded(first), @wanted(first))
}

pub spec fn Frequency.is_at_most(self, other: Frequency) -> Bool {
  @over * other.under <= other.over * @under
}

data Powers { sounded: big.Integer, wanted: big.Integer }

fn Target.powers(self, frequency: Frequency) -> Powers {
  claim result.sounded.value() == @sounded(frequency)
  claim result.wanted.value() == @wanted(frequency)

  Powers {
    sounded: to_twelfth(frequency.over).shl(a4),
    wanted: to_twelfth(frequency.under).mul(to_twelfth(@concert_pitch).shl(@pitch)),
  }
}

fn to_twelfth(n: Int) -> big.Integer {
  claim result.value() == twelfth_power(n)

  big.Integer.from_int(n).pow(12)
}

fn Target.is_above(self, frequency: Frequency) -> Bool {
  claim result == @is_flat(frequency)

  Powers { sounded, wanted } = @powers(frequency)
  sounded.compare(wanted) < 0
}

// Returns -1 if the flat frequency is the closer, 1 if the sharp one is, and 0 for a tie.
pub fn Target.compare(self, flat: Frequency, sharp: Frequency) -> Int {
  proved require @is_flat(flat) and not @is_flat(sharp)
  claim (result <= 0) == @is_as_close(flat, sharp)
  claim (result >= 0) == @is_as_close(sharp, flat)

  (low, high) = (@powers(flat), @powers(sharp))
  low.wanted.mul(high.wanted).compare(high.sounded.mul(low.sounded))
}

type Microhertz = Int where 1 <= it <= 1_000_000_000_000

// A target, and whole numbers of microhertz on each side of it, which settle nearly every
// comparison without the powers.
pub type Bracket { pub readonly target: Target, flat: Microhertz, sharp: Microhertz }
  claim @target.is_flat(whole(@flat)) and not @target.is_flat(whole(@sharp))

fn whole(microhertz: Microhertz) -> Frequency { Frequency { over: microhertz, under: 1 } }

pub fn Bracket.new(target: Target) -> Bracket {
  claim result.target == target

  guess = (1e6 * scale.hertz(target.pitch, target.concert_pitch)).to_int()
    else panic("the scale is within five octaves of concert pitch")
  var flat: Microhertz = guess
  var sharp: Microhertz = guess
  while not target.is_above(whole(flat)) { flat -= 1 }
  while target.is_above(whole(sharp)) { sharp += 1 }
  Bracket { target, flat, sharp }
}

pub inline fn Bracket.is_above(self, frequency: Frequency) -> Bool {
  claim result == @target.is_flat(frequency)

  proof {
    further_is_no_closer(@target, whole(@flat), frequency)
    further_is_no_closer(@target, whole(@sharp), frequency)
  }

  is_flat = frequency.over <= @flat * frequency.under
  is_sharp = frequency.over >= @sharp * frequency.under
  if is_flat | is_sharp { is_flat } else { @target.is_above(frequency) }
}
