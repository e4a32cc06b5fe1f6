// The command: it reads the files, and writes the report and the sound. No other module uses a
// port.
import cli
import io
import system
import ./design
import ./lines { Mistake }
import ./tuning { Tuning }

// Builds and plays an electric organ whose tone wheels are geared to one shaft.
data Options { command: Command }

type Command =
  | tune(design: cli.File)  // choose the gears, and print the tuning errors

Options is cli.Cli { command as "COMMAND" }

// The ways that a run can fail. Each one holds the message for the user.
type Failure = bad_input(Text) | read_failed(Text) | write_failed(Text)

fn load<T: Owned>(file: cli.File, parse: fn(Str) -> T fails Mistake) -> T {
  text = io.read_text(file.path()) catch e { fail Failure.read_failed("{e}") }
  parse(text) catch mistake {
    place = if mistake.line is some(line) { "{file.text()}:{line}" } else { "{file.text()}" }
    fail Failure.bad_input("{place}: {mistake.message}")
  }
}

fn print_report(tuning: Tuning) {
  io.write_stdout(tuning.report()) catch e { fail Failure.write_failed("{e}") }
}

fn run(command: Command) {
  match command {
    :tune(design_file) => print_report(Tuning(load(design_file, design.parse)))
  }
}

fn report_error(exit_code: u8, message: Str) -> u8 {
  io.report(exit_code, "organ: {system.unquoted_line(message)}")
}

fn main() -> u8 {
  options = cli.read<Options>("organ") catch e { return cli.report(e) }
  run(options.command) catch failure {
    return match failure {
      :bad_input(message) => report_error(1, message)
      :read_failed(message) => report_error(2, message)
      :write_failed(message) => report_error(3, message)
    }
  }

  0
}
