// Reads the builder's file, which lists the parts that are available. README.md has the format.
import ./gearing { Rpm, Sizes, Stock, Teeth, max_rpm, max_teeth }
import ./lines { Mistake, Problem, expected }
import ./scale { ConcertPitch }

pub data Design { stock: Stock, concert_pitch: ConcertPitch }

const default_rpm = 1200
const default_concert_pitch = 440_000_000

type Hertz = Decimal(6)

pub fn parse(text: Str) -> Design {
  var gears = Set<Teeth>(), wheels = Set<Teeth>()
  var rpm: Rpm? = none
  var concert_pitch: ConcertPitch? = none
  lines.each_line(lines.without_marks(text), words => match words {
    ["gears", _, ..] => add_sizes(edit gears, words[1..])
    ["wheels", _, ..] => add_sizes(edit wheels, words[1..])
    ["shaft", word] => set_once(edit rpm, parse_rpm(word), "shaft")
    ["pitch", word] => set_once(edit concert_pitch, parse_concert_pitch(word), "pitch")
    else => fail expected("gears SIZE..., wheels SIZE..., shaft RPM or pitch HZ", words.join(" "))
  })

  stock = Stock {
    rpm: rpm else default_rpm,
    gears: in_order(gears, "gears"),
    wheels: in_order(wheels, "wheels"),
  }

  Design { stock, concert_pitch: concert_pitch else default_concert_pitch }
}

fn set_once<T: Plain>(edit setting: T?, take value: T, name: Str) {
  if setting is not none { fail Problem { message: "the {name} is already given" } }
  setting = value
}

// Each word is a size, or a range of them such as 60-72.
fn add_sizes(edit sizes: Set<Teeth>, words: [Str]) {
  for word in words {
    (low, high) =
      parse_range(word) else fail expected("1 to {max_teeth} teeth, or a range such as 60-72", word)
    for size in low..=high { sizes.add(size) }
  }
}

fn parse_range(word: Str) -> (Teeth, Teeth)? {
  (first, last) = word.cut('-')
  low = try Teeth.of(try first.parse_digits(10))
  high = try Teeth.of(try (last else first).parse_digits(10))
  if low <= high { (low, high) } else { none }
}

fn in_order(sizes: Set<Teeth>, name: Str) -> Sizes {
  if sizes.is_empty() { fail Mistake { line: none, message: "no {name} are listed" } }
  sizes.keys().sorted()
}

fn parse_rpm(word: Str) -> Rpm {
  if word.parse_digits(10) is some(number) and Rpm.of(number) is some(rpm) { return rpm }
  fail expected("1 to {max_rpm} whole turns a minute", word)
}

fn parse_concert_pitch(word: Str) -> ConcertPitch {
  if Hertz.read(word) is some(hertz) and ConcertPitch.of(hertz.units) is some(pitch) {
    return pitch
  }

  fail expected("1 to 1000 hertz", word)
}
