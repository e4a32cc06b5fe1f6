// What a design and a text performance share: lines of words, comments, and mistakes that name
// their line.

// What's wrong with a line, in words for whoever wrote it.
pub data Problem { message: Text }

// A problem in a file. It has no line if it's about something that the file lacks.
pub data Mistake { line: Int?, message: Text }

// Drops the byte order mark that some editors put at the start of a file. It drops a second only so
// that files which have always been accepted still are: the first version dropped one, and then
// called `Str.lines`, which drops another.
pub fn without_marks(text: Str) -> Str { text.trim_prefix("\u{feff}").trim_prefix("\u{feff}") }

const line_ends = ascii_set("\r\n")

// A line ends at LF, at CR LF, at a CR that no LF follows, or at the end of the text.
spec fn is_ending(ending: [u8], rest: [u8]) -> Bool {
  match ending {
    ['\n'] | ['\r', '\n'] => true
    ['\r'] => rest.first() != '\n'
    [] => rest.is_empty()
    else => false
  }
}

// Returns the first line, and what follows its ending.
inline fn cut_line(text: Str) -> (Str, Str) {
  claim every byte in result.0.bytes { byte != '\r' and byte != '\n' }
  claim {
    (end, next) = (result.0.size, text.size - result.1.size)
    result.0.bytes == text.bytes[..end]
      and result.1.bytes == text.bytes[next..]
      and is_ending(text.bytes[end..next], result.1.bytes)
  }

  end = text.bytes.find_in(line_ends) else return (text, "")
  next = if text[end] == '\r' and text.get(end + 1) == '\n' { end + 2 } else { end + 1 }
  (text[..end], text[next..])
}

// Calls `handle` with the words of each line that has any. A comment begins with a word that starts
// with #, so that F#4 is a note.
pub fn each_line(text: Str, handle: fn([Str]) fails Problem) fails Mistake {
  var words = List<Str>(), number = 0, unread = text
  while not unread.is_empty() {
    (line, rest) = cut_line(unread)
    unread = rest
    number += 1
    words.clear()
    for word in line.words() {
      if word.starts_with("#") { break }
      words.push(word)
    }

    if words.is_empty() { continue }
    handle(words) catch problem { fail Mistake { line: number, message: problem.message } }
  }
}

// Passes on the chunks' bytes in pieces that are only cut at a CR or an LF, so that no line is
// split. A cut inside a CR LF adds a blank line, so the pieces can't be used to number lines.
pub fn each_piece<E>(next_chunk: fn() -> List<u8>? fails E, handle: fn([u8]) fails E) {
  var piece = List<u8>()
  while next_chunk() is some(chunk) {
    end = chunk.find_in_or_end(line_ends)
    piece.extend(chunk[..end])
    if end == chunk.size { continue }
    handle(piece)
    piece.clear()
    piece.extend(chunk[end..])
  }

  handle(piece)
}

const max_quoted_chars = 80

// Every message that quotes an input is made here, since a line may be as long as its file.
pub fn expected(what: Str, found: Str) -> Problem {
  quoted = found.first_chars(max_quoted_chars)
  ellipsis = if quoted.size < found.size { "..." } else { "" }
  Problem { message: "expected {what}, but found \"{quoted}{ellipsis}\"" }
}
