import ./design
import ./notation

// The last five end a line in some other programs, and must not here.
table Symbol          | spelling: Str {
  lf                  | "\n"
  cr                  | "\r"
  cr_lf               | "\r\n"
  space               | " "
  letter              | "é"
  hash                | "#"
  form_feed           | "\u{c}"
  vertical_tab        | "\u{b}"
  next_line           | "\u{85}"
  line_separator      | "\u{2028}"
  paragraph_separator | "\u{2029}"
}

// The number and the words of each line that has any, worked out the slow way.
fn plain_lines(text: Str) -> List<(Int, Text)> {
  var found = List<(Int, Text)>()
  only_lf = text.replace("\r\n", "\n").replace("\r", "\n")
  for index, line in only_lf.split('\n').list() {
    words = line.words().list()
    comment = words.find_where(word => word.starts_with("#")) else words.size
    if comment > 0 { found.push((index + 1, words[..comment].join(" "))) }
  }

  found
}

fn spell(symbols: [Symbol]) -> Text { symbols.map(symbol => symbol.spelling).join("") }

fn words_by_line(text: Str) -> List<Text> {
  var handled = List<Text>()
  each_line(text, words => handled.push(words.join(" ")))
  handled
}

fn expect_plain_lines(symbols: [Symbol]) {
  text = spell(symbols)
  plain = plain_lines(text)
  expect words_by_line(text) == plain.map(((_, words)) => words)

  // A line's number only shows in a mistake, so each line is refused in turn.
  for refused, (number, _) in plain {
    var count = 0
    each_line(text, _ => {
      if count == refused { fail Problem { message: "" } }
      count += 1
    }) catch mistake {
      expect mistake.line == number
      continue
    }

    panic("the problem was lost")
  }
}

test "any mix of endings gives the lines and numbers that LF does" (symbols: List<Symbol>) {
  expect_plain_lines(symbols)
}

test "every text of six endings, letters and comments has the lines that LF gives" {
  expect_plain_lines(List.filled_by(6, _ => each(Symbol.lf, :cr, :letter, :hash)))
}

// The bound on a piece's size is what keeps a long performance out of memory.
test "pieces have every line whole, and no more than a line and a chunk" (symbols: List<Symbol>) {
  text = spell(symbols)
  chunk_size = each(1..5)
  var chunks = text.bytes.chunks(chunk_size).map(chunk => copy chunk).reversed()
  var pieces = List<Text>()
  each_piece(() => chunks.pop(), piece => pieces.push(piece.utf8() else panic("a letter was cut")))
  expect pieces.join("") == text
  expect pieces.flat_map(piece => words_by_line(piece)) == words_by_line(text)

  longest_line = text.split_in(ascii_set("\r\n")).map(line => line.size).max() else 0
  expect pieces.all(piece => piece.size <= longest_line + chunk_size)
}

// None of these can be part of a valid word, and they take from one to four bytes.
table Stray | spelling: Str {
  zero      | "\u{0}"
  quote     | "\""
  accent    | "\u{301}"
  sharp     | "♯"
  clef      | "𝄞"
}

// Puts a bad word in place of each of the line's words in turn.
fn expect_short_quotes(line: Str, bad_word: Str, parse: fn(Str) fails Mistake) {
  for at in 0..line.words().count() {
    var words = line.words().list()
    words[at] = bad_word
    bad_line = words.join(" ")
    parse(bad_line) catch mistake {
      (wording, quoted) = mistake.message.cut('"')
      expect wording.size < 100
      expect [bad_word, bad_line[..]].any(found => quoted == "{plain_excerpt(found)}\"")
      continue
    }

    panic("it was accepted")
  }
}

fn plain_excerpt(found: Str) -> Text {
  var kept = ""
  for at, char in found.char_list() {
    if at == 80 { return "{kept}..." }
    kept.push_char(char)
  }

  kept
}

test "whichever word of a line is bad, and however long, 80 characters are quoted at most" (
  first: Stray,
  rest: List<Stray>,
) {
  strays = [first] + rest
  size = each(1, 79, 80, 81, 1000)
  word = List.filled_by(size, at => strays[at % strays.size].spelling).join("")
  for line in ["gears 64 88", "wheels 2 4", "shaft 1200", "pitch 440"] {
    expect_short_quotes(line, word, text => { _ = design.parse(text) })
  }

  for line in [
    "tempo 90",
    "0 play 1 C4 E4",
    "0 pedal up",
    "0 sliders 888000000",
    "0 touch 6",
    "0 percussion off",
    "0 speaker fast",
  ] {
    expect_short_quotes(line, word, text => { _ = notation.parse(text) })
    if line.starts_with("tempo") { continue }
    expect_short_quotes(line, word, text => { _ = notation.with_lines(notation.parse(""), text) })
  }
}
