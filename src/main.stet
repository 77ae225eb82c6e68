// The command: reads a score, and prints its parts.
import cli
import io
import unicode
import ./folder { Folder }
import ./parts { Part }
import ./saving { PartlySaved, Refusal }
import ./score
import ./sheet { Style }
import ./source { Mistake, Place }
import ./stale_parts

// Turns a score in scale-degree shorthand into a text part for each player.
data Options {
  file: cli.File?,      // the score, which is otherwise read from standard input
  players: List<Text>,  // make only this player's part
  out: cli.File?,       // save each part in this folder, as PLAYER.txt
  short: Bool,          // leave out the fractions where notes share a beat equally
} where out is none or file is not none, "--out needs a SCORE, to be sure that no part replaces it"

Options is cli.Cli {
  file as "SCORE", players as "-p --player NAME", out as "-o --out FOLDER"
}

// `--player` names someone who isn't in the score.
type UnknownPlayer { message: Text }

table Outcome      | exit_code: u8 {
  done             | 0
  mistake_in_score | 1
  cannot_run       | 2
  out_of_range     | 3
}

fn report_at(options: Options, place: Place, message: Str) {
  name = options.file?.text() else "<stdin>"
  io.print_error("{name}:{place.line}:{place.column}: {message}")
}

fn read_score(options: Options) -> Text {
  if options.file is some(file) { return io.read_text(file.path()) }
  io.read_stdin().into_text() else fail io.error("standard input", :not_utf8)
}

fn only_players(arranged: [Part], names: [Text]) -> List<Part> {
  known = Set.of(arranged.map(part => unicode.name_key(part.name)))
  if names.first_where(name => not known.has(unicode.name_key(name))) is some(unknown) {
    players = arranged.map(part => part.name).join(", ")
    fail UnknownPlayer { message: "no player is named {unknown}; the score has {players}" }
  }

  wanted = Set.of(names.map(name => unicode.name_key(name)))
  arranged.filter(part => wanted.has(unicode.name_key(part.name)))
}

fn save_and_warn(chosen: [Part], style: Style, arranged: [Part], folder: Folder, score_path: Path) {
  // Once a part may have been saved, a failure says so.
  claim if fails and not fails PartlySaved(_) { io.save never called }

  // The lock is kept, so that no other run changes the folder while it's searched.
  _lock = saving.save(chosen, style, arranged, folder, score_path)
  warn_of_stale_parts(chosen, arranged, folder)
}

fn warn_of_stale_parts(saved: [Part], arranged: [Part], folder: Folder) {
  claim succeeds
  claim never uses files except [files.read]

  names = stale_parts.find(saved, arranged, folder) catch error {
    io.print_error("parts: couldn't look for old parts: {error.unquoted()}")
    return
  }

  for name in names {
    io.print_error("parts: {folder.path_of(name)} no longer matches the score")
  }
}

fn report_outliers(options: Options, chosen: [Part]) -> Outcome {
  claim (result == :done) == every part in chosen { part.outliers.is_empty() }
  claim result is :done | :out_of_range
  claim report_at.calls.size == chosen.sum(part => part.outliers.size)

  for part in chosen {
    for outlier in part.outliers {
      report_at(options, outlier.note.place, sheet.describe_outlier(part, outlier))
    }
  }

  if chosen.all(part => part.outliers.is_empty()) { :done } else { :out_of_range }
}

fn run(options: Options) -> Outcome {
  // A run that makes parts always ends with the range reports, which decide its outcome.
  claim if succeeds { last report_outliers returned outcome and outcome == result }
  claim before report_outliers(_, reported) {
    not options.players.is_empty() or (last parts.arrange returned all and identical(all, reported))
  }

  arranged = parts.arrange(score.parse(read_score(options)))
  chosen: [Part] = if options.players.is_empty() {
    arranged
  } else {
    only_players(arranged, options.players)
  }

  style: Style = if options.short { :short } else { :long }
  if options.out is some(folder) {
    score_path = options.file?.path() else panic("--out needs a SCORE")
    save_and_warn(chosen, style, arranged, Folder { path: folder.path() }, score_path)
  } else {
    io.with_stdout(add => add(chosen.map(part => sheet.render(part, style)).join("\n\n")))
  }

  report_outliers(options, chosen)
}

fn cannot_run(reason: Str) -> Outcome {
  io.print_error("parts: {reason}")
  :cannot_run
}

fn main() -> u8 {
  options = cli.read<Options>("parts", reject_repeats: true) catch e { return cli.report(e) }
  outcome = run(options) catch failure {
    match failure {
      Mistake(mistake) => {
        report_at(options, mistake.place, mistake.message)
        Outcome.mistake_in_score
      }
      UnknownPlayer(unknown) => cannot_run(unknown.message)
      Refusal(refusal) => cannot_run(refusal.message)
      PartlySaved(partly) => {
        cannot_run("{partly.cause.unquoted()}; the folder may have old and new parts mixed")
      }
      io.Error(error) => cannot_run("{error.unquoted()}")
    }
  }

  outcome.exit_code
}
