// Reads the input files, within the limit on their size, and decides which is to blame for a fault.
import cli
import io
import ./arrangement { Tally }
import ./design { Design }
import ./failure { Failure, mistake_in, refusal_of }
import ./lines { Mistake }
import ./midi
import ./notation
import ./performance { Performance, Score }
import ./wav { TooLong }

pub fn load_design(file: cli.File) -> Design {
  text = as_text(file, read_bytes(file))
  design.parse(text) catch mistake { fail mistake_in(file, mistake) }
}

// Only a MIDI file has a tally.
pub fn load_performance(file: cli.File, added: cli.File?) -> (Performance, Tally?) {
  var (score, tally) = load_score(file)
  added_file = added else return (finish(score, file), tally)

  // A performance that's too long isn't refused yet, since an added touch may make it fit. But if
  // anything then fails, its own fault came first, so it gets the blame.
  fits_alone = score.fits()
  whole = finish(add_lines(score, added_file), added_file) catch added_fault {
    fail if fits_alone { added_fault } else { too_long(file) }
  }

  (whole, tally)
}

fn finish(take score: Score, blamed: cli.File) -> Performance {
  score.finish() catch TooLong(_) { fail too_long(blamed) }
}

fn too_long(file: cli.File) -> Failure { refusal_of(file, wav.too_long_message) }

fn add_lines(take score: Score, file: cli.File) -> Score {
  text = as_text(file, read_bytes(file))
  notation.with_lines(score, text) catch mistake { fail mistake_in(file, mistake) }
}

fn load_score(file: cli.File) -> (Score, Tally?) {
  if load_in_pieces(file.path()) is some(score) { return (score, none) }
  bytes = read_bytes(file)
  if bytes.starts_with(midi.signature) { return parse_midi(file, bytes) }
  text = as_text(file, bytes)
  (notation.parse(text) catch mistake { fail mistake_in(file, mistake) }, none)
}

fn parse_midi(file: cli.File, bytes: [u8]) -> (Score, Tally) {
  song = midi.parse(bytes) catch e { fail refusal_of(file, e.message()) }
  arrangement.score_of(song) catch TooLong(_) { fail too_long(file) }
}

const max_input_bytes = 250_000_000

fn read_bytes(file: cli.File) -> List<u8> {
  io.read(file.path(), max_input_bytes) catch e {
    if e.reason is not :too_large { fail Failure.read_failed("{e}") }
    limit = max_input_bytes.with_commas()
    fail refusal_of(file, "too large, at more than {limit} bytes")
  }
}

fn as_text(file: cli.File, take bytes: List<u8>) -> Text {
  bytes.into_text() else fail Failure.read_failed("{io.error(file.path(), :not_utf8)}")
}

// Reads a performance without holding all of its text. It returns none if the file has to be read
// whole, and never refuses one itself, so that the way a file is read can't change the answer.
fn load_in_pieces(path: Path) -> Score? {
  {
    // A pipe couldn't be read again after a fault.
    if io.stat(path)?.kind != :file { return none }
    file = io.open(path)
    if file.read_exact(0, midi.signature.size) == midi.signature.bytes { return none }
    file.fail_if_changed(() => parse_in_pieces(file))
  } catch fault {
    match fault {
      // Only the whole text gives the line's number, and a later byte that isn't UTF-8 comes first.
      Mistake(_) => none
      // Reading it whole reports the same error, or gets past it if the file was only changing.
      io.Error(_) => none
    }
  }
}

fn parse_in_pieces(file: io.File) -> Score {
  size = file.size()
  if size > max_input_bytes { fail file.error(:too_large) }
  notation.parse_pieces(size, read_piece => {
    var at = 0
    lines.each_piece(
      () => next_chunk(file, edit at),
      piece => read_piece(piece.utf8() else fail file.error(:not_utf8)),
    )
  })
}

const piece_size = 16 * 1024

fn next_chunk(file: io.File, edit at: Int) -> List<u8>? {
  // A file may grow while it's read.
  if at > max_input_bytes { fail file.error(:too_large) }
  var chunk = List.filled(piece_size, u8(0))
  chunk.truncate(file.read_at(at, edit chunk))
  at += chunk.size
  if chunk.is_empty() { none } else { chunk }
}
