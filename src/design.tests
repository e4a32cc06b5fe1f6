test "sizes add up over lines, in any order" {
  design = parse("# A drawer of parts\ngears 64 35-37  # brass\n\nwheels 4 2\r\ngears 36 88\n")
  expect design.stock == Stock { rpm: 1200, gears: [35, 36, 37, 64, 88], wheels: [2, 4] }
  expect design.concert_pitch == 440_000_000
}

test "the shaft's speed and concert pitch can be given" {
  design = parse("\u{feff}shaft 1500\npitch 415.3\ngears 1 10000\nwheels 2")
  expect design.stock.rpm == 1500 and design.concert_pitch == 415_300_000
}

test "a bad line is refused by its number" {
  line = each(
    "gears",
    "gears 0",
    "gears 10001",
    "gears 9-8",
    "gears -3",
    "gears 3-",
    "wheels 2.5",
    "wheels 99999999999999999999",
    "shaft 0",
    "shaft 60001",
    "shaft 1 2",
    "pitch 0.9",
    "pitch 1000.1",
    "pitch nan",
    "cogs 3",
  )
  expect parse("gears 3\nwheels 2\n{line}") fails Mistake { line: some(3), .. }
}

test "a setting can't be given twice, and the parts can't be left out" {
  expect parse("shaft 1\nshaft 2") fails Mistake {
    line: some(2),
    message: "the shaft is already given",
  }

  expect parse("") fails Mistake { line: none, message: "no gears are listed" }
  expect parse("gears 3") fails Mistake { line: none, message: "no wheels are listed" }
}
