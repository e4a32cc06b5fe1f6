// The command: it loads the files, and writes the report and the sound. Only this module, loading
// and saving use ports.
import cli
import io
import system
import ./arrangement
import ./design
import ./failure { Failure, refusal_of }
import ./loading { load_design, load_performance }
import ./midi
import ./notation
import ./organ { Organ }
import ./recording { PartSize, Recording, max_blocks_per_part, too_high }
import ./saving { save_until_signal }
import ./scale
import ./sound { Sound }
import ./tuning { Tuning }

// These claims cover all that `main` calls, in any module, so they have to stay in this file.

// The gears that are recorded and reported are the ones that were chosen.
claim before Recording.new(tuning: used) { last Tuning.new returned chosen and used == chosen }
claim before Tuning.report(shown) { last Tuning.new returned chosen and shown == chosen }

// There's no way to make sound that goes around the claims on these two.
claim never uses Organ.play_block except [Recording.record_part]
claim never uses Sound.strike except [Organ.play_block]

// No input of more than 250,000,000 bytes is parsed, and reading stops once it has passed that.
claim before design.parse(text) { text.size <= 250_000_000 }
claim before notation.parse(text: text) { text.size <= 250_000_000 }
claim before notation.parse_pieces(text_size: size) { size <= 250_000_000 }
claim before notation.with_lines(text: text) { text.size <= 250_000_000 }
claim before midi.parse(file) { file.size <= 250_000_000 }
claim before io.read(_, max_bytes) { max_bytes == 250_000_000 }
claim before io.File.read_at(_, at, _) { at <= 250_000_000 }

// A MIDI file is only played once all of it has been read without fault.
claim before arrangement.score_of(song) { last midi.parse returned whole and song == whole }

// Builds and plays an electric organ whose tone wheels are geared to one shaft.
data Options { command: Command }

type Command =
  | tune(design: cli.File)  // choose the gears, and print the tuning errors
  | play(design: cli.File, performance: cli.File, Play)  // do that, and record a performance

data Play {
  added: cli.File?,     // a text performance whose lines are added
  out: cli.FileOrDash,  // the WAV file to write
}

Options is cli.Cli { command as "COMMAND" }
Play is cli.Cli { added as "--with FILE", out as "-o --out FILE" }

fn play(
  design_file: cli.File,
  performance_file: cli.File,
  added: cli.File?,
  out: Path?,
  blocks_per_part: PartSize,
) {
  // Tuning can take seconds, so the files are read first.
  plan = load_design(design_file)
  (piece, tally) = load_performance(performance_file, added)
  tuning = Tuning(plan)
  if too_high(tuning) is some(pitch) {
    wheel = "{scale.name(pitch)} would sound at {tuning.hertz(pitch).to_fixed(0)} Hz"
    fail refusal_of(design_file, "{wheel}, which is too high to record")
  }

  report = tuning.report() + (tally?.report() else "")
  recording = Recording(tuning, piece, blocks_per_part)
  if out is some(path) {
    inputs = [some(design_file), some(performance_file), added]
    if inputs.any(input => input is some(file) and io.is_same_file(path, file.path())) {
      fail Failure.bad_input("the output would overwrite an input")
    }

    save_until_signal(path, recording)
    io.write_stdout(report)
  } else {
    // The sound is written even if the report is lost.
    reported = Stderr.write(report)
    io.with_stdout(write => recording.record(write))
    if reported is :failed(reason) { fail Failure.write_failed("standard error: {reason}") }
  }
}

fn run(command: Command, blocks_per_part: PartSize) {
  match command {
    :tune(design_file) => io.write_stdout(Tuning(load_design(design_file)).report())
    :play(design_file, performance_file, options) =>
      play(design_file, performance_file, options.added, options.out.path(), blocks_per_part)
  }
}

fn report_error(exit_code: u8, message: Str) -> u8 {
  io.report(exit_code, "organ: {system.unquoted_line(message)}")
}

// Tests pass small parts, so that a short file has several.
fn main_with(blocks_per_part: PartSize) -> u8 {
  options = cli.read<Options>("organ", reject_repeats: true) catch e { return cli.report(e) }
  run(options.command, blocks_per_part) catch failure {
    return match failure {
      Failure(:bad_input(message)) => report_error(1, message)
      Failure(:read_failed(message)) => report_error(2, message)
      Failure(:write_failed(message)) => report_error(3, "can't write the output: {message}")
      io.Error(e) => report_error(3, "can't write the output: {e}")
    }
  }

  0
}

fn main() -> u8 { main_with(max_blocks_per_part) }
