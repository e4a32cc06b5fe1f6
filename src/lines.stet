// What the two input formats share: lines of words, comments, and mistakes that name their line.

// What's wrong with a line, in words for whoever wrote it.
pub data Problem { message: Text }

// A problem in a file. It has no line if it's about something that the file lacks.
pub data Mistake { line: Int?, message: Text }

// Drops up to two byte order marks from the start of a file.
pub fn without_marks(text: Str) -> Str { text.trim_prefix("\u{feff}").trim_prefix("\u{feff}") }

// Calls `handle` with the words of each line that has any. A comment begins with a word that starts
// with #, so that F#4 is a note.
pub fn each_line(text: Str, handle: fn([Str]) fails Problem) fails Mistake {
  var words = List<Str>(), number = 0
  for line in text.split('\n') {
    number += 1
    words.clear()
    for word in line.words() {
      if word.starts_with("#") { break }
      words.push(word)
    }

    if words.is_empty() { continue }
    handle(words) catch problem { fail Mistake { line: number, message: problem.message } }
  }
}

pub fn expected(what: Str, found: Str) -> Problem {
  Problem { message: "expected {what}, but found \"{found}\"" }
}
