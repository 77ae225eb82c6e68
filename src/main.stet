// The command: reads a score, and prints its parts. Only this module uses files and streams.
import cli
import io
import ./parts { Part }
import ./score
import ./sheet
import ./source { Mistake, Place }

// Turns a score in scale-degree shorthand into a text part for each player.
data Options {
  file: cli.File?,  // the score, which is otherwise read from standard input
}

Options is cli.Cli { file as "SCORE" }

table Outcome      | exit_code: u8 {
  done             | 0
  mistake_in_score | 1
  cannot_run       | 2
  out_of_range     | 3
}

fn report_at(options: Options, place: Place, message: Str) {
  name = options.file?.text() else "<stdin>"
  io.print_error("{name}:{place.line}:{place.column}: {message}")
}

fn read_score(options: Options) -> Text {
  if options.file is some(file) { return io.read_text(file.path()) }
  io.read_stdin().into_text() else fail io.error("standard input", :not_utf8)
}

fn report_outliers(options: Options, written: [Part]) -> Outcome {
  claim (result == :done) == every part in written { part.outliers.is_empty() }

  for part in written {
    for outlier in part.outliers {
      report_at(options, outlier.note.place, sheet.describe_outlier(part, outlier))
    }
  }

  if written.all(part => part.outliers.is_empty()) { :done } else { :out_of_range }
}

fn run(options: Options) -> Outcome {
  arranged = parts.arrange(score.parse(read_score(options)))
  io.with_stdout(add => add(arranged.map(sheet.render).join("\n\n")))
  report_outliers(options, arranged)
}

fn main() -> u8 {
  options = cli.read<Options>("parts") catch e { return cli.report(e) }
  outcome = run(options) catch failure {
    match failure {
      Mistake(mistake) => {
        report_at(options, mistake.place, mistake.message)
        Outcome.mistake_in_score
      }
      io.Error(error) => {
        io.print_error("parts: {error.unquoted()}")
        Outcome.cannot_run
      }
    }
  }

  outcome.exit_code
}
