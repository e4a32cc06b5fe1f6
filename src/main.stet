// The command: it reads the files, and writes the report and the sound. Only this module and
// saving use ports.
import cli
import io
import sockets
import system
import tasks
import ./arrangement { Tally }
import ./design { Design }
import ./lines { Mistake }
import ./midi
import ./notation
import ./organ { Organ }
import ./performance { Score, Performance }
import ./recording { PartSize, Recording, max_blocks_per_part, too_high }
import ./saving
import ./scale
import ./sound { Sound }
import ./tuning { Tuning }

// The gears that are recorded and reported are the ones that were chosen.
claim before Recording.new(tuning: used) { last Tuning.new returned chosen and used == chosen }
claim before Tuning.report(shown) { last Tuning.new returned chosen and shown == chosen }

// There's no way to make sound that goes around the claims on these two.
claim never uses Organ.play_block except [Recording.record_part]
claim never uses Sound.strike except [Organ.play_block]

// No input of more than 250,000,000 bytes is parsed, and reading stops once it has passed that.
claim before design.parse(text) { text.size <= 250_000_000 }
claim before notation.parse(text: text) { text.size <= 250_000_000 }
claim before notation.parse_pieces(text_size: size) { size <= 250_000_000 }
claim before notation.with_lines(text: text) { text.size <= 250_000_000 }
claim before midi.parse(file) { file.size <= 250_000_000 }
claim before io.read(_, max_bytes) { max_bytes == 250_000_000 }
claim before io.File.read_at(_, at, _) { at <= 250_000_000 }

// A MIDI file is only played once all of it has been read without fault.
claim before arrangement.score_of(song) { last midi.parse returned whole and song == whole }

// Builds and plays an electric organ whose tone wheels are geared to one shaft.
data Options { command: Command }

type Command =
  | tune(design: cli.File)  // choose the gears, and print the tuning errors
  | play(design: cli.File, performance: cli.File, Play)  // do that, and record a performance

data Play {
  added: cli.File?,     // a text performance whose lines are added
  out: cli.FileOrDash,  // the WAV file to write
}

Options is cli.Cli { command as "COMMAND" }
Play is cli.Cli { added as "--with FILE", out as "-o --out FILE" }

// Why the command stopped. Each case holds the message for the user.
type Failure = bad_input(Text) | read_failed(Text) | write_failed(Text)

const max_input_bytes = 250_000_000

fn read_bytes(file: cli.File) -> List<u8> {
  io.read(file.path(), max_input_bytes) catch e {
    if e.reason is not :too_large { fail Failure.read_failed("{e}") }
    limit = max_input_bytes.with_commas()
    fail refusal_of(file, "too large, at more than {limit} bytes")
  }
}

fn as_text(file: cli.File, take bytes: List<u8>) -> Text {
  bytes.into_text() else fail Failure.read_failed("{io.error(file.path(), :not_utf8)}")
}

fn load_design(file: cli.File) -> Design {
  text = as_text(file, read_bytes(file))
  design.parse(text) catch mistake { fail mistake_in(file, mistake) }
}

fn mistake_in(file: cli.File, mistake: Mistake) -> Failure {
  line = mistake.line else return refusal_of(file, mistake.message)
  :bad_input("{file.text()}:{line}: {mistake.message}")
}

fn refusal_of(file: cli.File, message: Str) -> Failure { :bad_input("{file.text()}: {message}") }

const piece_size = 16 * 1024

fn next_chunk(file: io.File, edit at: Int) -> List<u8>? {
  // A file may grow while it's read.
  if at > max_input_bytes { fail file.error(:too_large) }
  var chunk = List.filled(piece_size, u8(0))
  chunk.truncate(file.read_at(at, edit chunk))
  at += chunk.size
  if chunk.is_empty() { none } else { chunk }
}

fn parse_in_pieces(file: io.File) -> Score {
  size = file.size()
  if size > max_input_bytes { fail file.error(:too_large) }
  notation.parse_pieces(size, read_piece => {
    var at = 0
    lines.each_piece(
      () => next_chunk(file, edit at),
      piece => read_piece(piece.utf8() else fail file.error(:not_utf8)),
    )
  })
}

// Reads a performance without holding all of its text. It returns none for anything but a regular
// text file with nothing wrong, and `load_score` then reads that whole, or says what's wrong.
fn load_in_pieces(path: Path) -> Score? {
  {
    if io.stat(path)?.kind != :file { return none }
    file = io.open(path)
    if file.read_exact(0, midi.signature.size) == midi.signature.bytes { return none }
    file.fail_if_changed(() => parse_in_pieces(file))
  } catch _ {
    none
  }
}

// Only a MIDI file has a tally.
fn load_score(file: cli.File) -> (Score, Tally?) {
  if load_in_pieces(file.path()) is some(score) { return (score, none) }
  bytes = read_bytes(file)
  if bytes.starts_with(midi.signature) { return parse_midi(file, bytes) }
  text = as_text(file, bytes)
  (notation.parse(text) catch mistake { fail mistake_in(file, mistake) }, none)
}

fn parse_midi(file: cli.File, bytes: [u8]) -> (Score, Tally) {
  song = midi.parse(bytes) catch e { fail refusal_of(file, e.message()) }
  arrangement.score_of(song) catch e { fail refusal_of(file, e.message()) }
}

// Completes the score that came from `file`, with the lines of `added`.
fn complete(take score: Score, file: cli.File, added: cli.File?) -> Performance {
  if added is some(added_file) {
    // A score that's too long isn't refused yet, since a quicker touch may make it fit.
    var own_fault: Failure? = none
    _ = score.frame_count() catch e { own_fault = refusal_of(file, e.message()) }
    complete_with(score, added_file) catch e { fail own_fault else e }
  } else {
    score.finish() catch e { fail refusal_of(file, e.message()) }
  }
}

fn complete_with(take score: Score, added: cli.File) -> Performance {
  text = as_text(added, read_bytes(added))
  whole = notation.with_lines(score, text) catch mistake { fail mistake_in(added, mistake) }
  whole.finish() catch e { fail refusal_of(added, e.message()) }
}

// How long a slow disk has to finish what it's doing after a signal. A second Ctrl-C doesn't wait.
const grace = 30s

// A signal that ended the program at once would leave the unfinished file, hidden and at full size.
fn save_until_signal(path: Path, recording: Recording) {
  (failure, received) = sockets.until_signal([:int, :term, :hup], grace, () => {
    saving.save(path, recording) catch e { return some(e) }
    none
  })

  if received is some(signal) {
    Signals.exit_with_signal(signal)
    tasks.quit(signal.exit_code())
  }

  if failure is some(e) { fail e }
}

fn play(
  design_file: cli.File,
  performance_file: cli.File,
  added: cli.File?,
  out: Path?,
  blocks_per_part: PartSize,
) {
  // Tuning can take seconds, so the files are read first.
  plan = load_design(design_file)
  (score, tally) = load_score(performance_file)
  piece = complete(score, performance_file, added)
  tuning = Tuning(plan)
  if too_high(tuning) is some(pitch) {
    wheel = "{scale.name(pitch)} would sound at {tuning.hertz(pitch).to_fixed(0)} Hz"
    fail refusal_of(design_file, "{wheel}, which is too high to record")
  }

  report = tuning.report() + (tally?.report() else "")
  recording = Recording(tuning, piece, blocks_per_part)
  if out is some(path) {
    inputs = [some(design_file), some(performance_file), added]
    if inputs.any(input => input is some(file) and io.is_same_file(path, file.path())) {
      fail Failure.bad_input("the output would overwrite an input")
    }

    save_until_signal(path, recording)
    io.write_stdout(report)
  } else {
    // The sound is written even if the report is lost.
    reported = Stderr.write(report)
    io.with_stdout(write => recording.record(write))
    if reported is :failed(reason) { fail Failure.write_failed("standard error: {reason}") }
  }
}

fn run(command: Command, blocks_per_part: PartSize) {
  match command {
    :tune(design_file) => io.write_stdout(Tuning(load_design(design_file)).report())
    :play(design_file, performance_file, options) =>
      play(design_file, performance_file, options.added, options.out.path(), blocks_per_part)
  }
}

fn report_error(exit_code: u8, message: Str) -> u8 {
  io.report(exit_code, "organ: {system.unquoted_line(message)}")
}

// Tests pass small parts, so that a short file has several.
fn main_with(blocks_per_part: PartSize) -> u8 {
  options = cli.read<Options>("organ", reject_repeats: true) catch e { return cli.report(e) }
  run(options.command, blocks_per_part) catch failure {
    return match failure {
      Failure(:bad_input(message)) => report_error(1, message)
      Failure(:read_failed(message)) => report_error(2, message)
      Failure(:write_failed(message)) => report_error(3, "can't write the output: {message}")
      io.Error(e) => report_error(3, "can't write the output: {e}")
    }
  }

  0
}

fn main() -> u8 { main_with(max_blocks_per_part) }
