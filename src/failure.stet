// Why the command stopped, in words for the user.
import cli
import ./lines { Mistake }

// Each case holds the message, and has an exit code of its own.
pub type Failure = bad_input(Text) | read_failed(Text) | write_failed(Text)

pub fn refusal_of(file: cli.File, message: Str) -> Failure {
  :bad_input("{file.text()}: {message}")
}

pub fn mistake_in(file: cli.File, mistake: Mistake) -> Failure {
  line = mistake.line else return refusal_of(file, mistake.message)
  :bad_input("{file.text()}:{line}: {mistake.message}")
}
