// The command with --out: which of the folder's older parts it names after a save.
import server/scenarios {
  CommandResult, main_host, read_file, remove_file, run_command, write_file,
}
import ./fixtures { begins_as_part, flute, in_two_sections, sheet_of, stale }
import ./main { with_tool }

fn rain_cue() -> Text {
  "title Rain\n" + in_two_sections("at B\nplay 1\nplayer Horn\nrange C3 to C6\nat B\nplay 3")
}

test "saving one player's part names another's that no longer lines up" with scenarios {
  with_tool(() => {
    write_file("cue.score", rain_cue())
    expect run_command("cue.score --out session") == CommandResult {}
    horn = read_file("session/Horn.txt")
    write_file("cue.score", rain_cue().replace("A 2 bars", "A 3 bars"))
    expect run_command("cue.score --out session -p Flute")
      == CommandResult { stderr: stale("session/Horn.txt") }
    expect read_file("session/Horn.txt") == horn
  })
}

test "saving names the part of a player who has been dropped" with scenarios {
  with_tool(() => {
    write_file("cue.score", "{rain_cue()}\nplayer Oboe\nrange C4 to C6\nplay 5")
    expect run_command("cue.score --out session") == CommandResult {}
    oboe = read_file("session/Oboe.txt")
    write_file("cue.score", rain_cue())
    expect run_command("cue.score --out session")
      == CommandResult { stderr: stale("session/Oboe.txt") }
    expect read_file("session/Oboe.txt") == oboe
  })
}

test "a dropped doubler's part is named before the range reports, and left as it was"
    with scenarios {
  oboe = sheet_of("Oboe/Cor anglais - Rain", "C4", "C D E F G A B", "1 | G4 r r r |")
  report = "cue.score:7:8: Flute, bar 1, beat 2: B3 is below the sounding range, C4 to C7\n"
  with_tool(() => {
    write_file("cue.score", "title Rain\n{flute}play 1 7_\n")
    write_file("session/Oboe-Cor anglais.txt", oboe)
    expect run_command("cue.score --out session")
      == CommandResult { exit_code: 3, stderr: stale("session/Oboe-Cor anglais.txt") + report }
    expect read_file("session/Flute.txt") == run_command("cue.score").stdout
    expect read_file("session/Oboe-Cor anglais.txt") == oboe
  })
}

test "nothing is said of a file that no player's part would replace" with scenarios {
  (name, first_line) = each(
    ("Oboe", "Oboe - Rain"),
    ("Oboe.bak", "Oboe - Rain"),
    ("Oboe.TXT", "Oboe - Rain"),
    ("oboe.txt", "Oboe - Rain"),
    ("Oboe copy.txt", "Oboe - Rain"),
    ("old/Oboe.txt", "Oboe - Rain"),
    ("Oboe.txt", "Oboe"),
    ("Oboe.txt", "Oboe - Rain 2"),
    ("Oboe.txt", "Oboe - Rain\nBooked for 10 am"),
    (".txt", " - Rain"),
    (" Oboe.txt", " Oboe - Rain"),
    ("Oboe  2.txt", "Oboe  2 - Rain"),
    ("Oboe--2.txt", "Oboe//2 - Rain"),
    ("Oboe\n2.txt", "Oboe\n2 - Rain"),
  )
  with_tool(() => {
    write_file("cue", rain_cue())
    write_file("out/{name}", "{first_line}\n\nHome:  C4\n")
    expect run_command("cue -o out") == CommandResult {}
  })
}

test "a part that can't be read isn't named, and doesn't hide the next" with scenarios {
  with_tool(() => {
    write_file("cue", rain_cue())
    for name in ["Horn", "Oboe"] { write_file("out/{name}.txt", "{name} - Rain\n\nHome:  C4\n") }
    main_host().edit_disk(disk => { disk.denied = ["out/Horn.txt"] })
    expect run_command("cue -o out -p Flute") == CommandResult { stderr: stale("out/Oboe.txt") }
  })
}

test "a disk error while looking for old parts doesn't fail the save" with scenarios {
  with_tool(() => {
    write_file("cue", rain_cue())
    write_file("out/Horn.txt", "Horn - Rain\n\nHome:  C4\n")
    var warnings = Set<Text>()
    for call in 0..60 {
      main_host().edit_disk(disk => { disk.failing_calls = [call] })
      run = run_command("cue -o out -p Flute")
      if run.exit_code == 0 { warnings.add(run.stderr) }
    }

    unlisted = "parts: couldn't look for old parts: out: the system reported an error\n"
    expect warnings == Set.of([stale("out/Horn.txt"), "", unlisted])
  })
}

test "on a disk that ignores case, a part is known however its file is spelled" with scenarios {
  with_tool(() => {
    main_host().edit_disk(disk => { disk.ignores_case = true })
    write_file("cue", rain_cue())
    write_file("out/horn.txt", run_command("cue -p Horn").stdout)
    write_file("out/OBOE.TXT", "Oboe - Rain\n\nHome:  C4\n")
    expect run_command("cue -o out -p Flute") == CommandResult { stderr: stale("out/OBOE.TXT") }
  })
}

test "a part matches only if it's whole, in any mix of line endings" with scenarios {
  with_tool(() => {
    write_file("cue", rain_cue())
    part = run_command("cue -p Horn").stdout
    (contents, stderr) = each(
      (part.replace("\n\n", "\r\n\n"), ""),
      (part.trim_end(), stale("out/Horn.txt")),
      ("{part.replace("\n", "\r\n")}\n", stale("out/Horn.txt")),
    )
    write_file("out/Horn.txt", contents)
    expect run_command("cue -o out -p Flute") == CommandResult { stderr }
  })
}

// Without a title, the last one's part begins just as the first one's does with one.
table Chair | player: Str     | file: Str {
  horn      | "Horn"          | "Horn.txt"
  doubler   | "flute/piccolo" | "flute-piccolo.txt"
  veena     | "வீணை 1"         | "வீணை 1.txt"
  lookalike | "Horn - Rain"   | "Horn - Rain.txt"
}

// What the arranger does to the score or the folder. Then he saves the flute's part, or all.
type Chore =
  | retitle
  | lengthen
  | drop_or_add(Chair)
  | rewrite(Chair)
  | convert_to_cr_lf(Chair)
  | annotate(Chair)
  | copy_over(Chair, Chair)

data Turn { chore: Chore, saves_all: Bool, is_short: Bool }
type Turns = List<Turn> where it.size <= 5

// Each chair that's in the score has its melody.
type Cue { has_title: Bool, bars: Int, melodies: Map<Chair, Text> }

// The flute's note is out of range, so that there's a report to come after the names.
fn Cue.text(self) -> Text {
  title = if @has_title { "title Rain\n" } else { "" }
  players = @melodies.map((chair, melody) => "player {chair.player}\nrange C4 to C7\nplay {melody}")
  "{title}{flute}play 1_:{@bars} bars\n{players.join("\n")}"
}

fn Cue.carry_out(edit self, chore: Chore) {
  match chore {
    :retitle => @has_title = not @has_title
    :lengthen => @bars += 1
    :drop_or_add(chair) => if @melodies.swap_remove(chair) is none { @melodies[chair] = "[1 2]" }
    :rewrite(chair) => @melodies[chair] = "[1 3]"
    :convert_to_cr_lf(chair) =>
      write_file("out/{chair.file}", saved_for(chair).replace("\n", "\r\n"))
    :annotate(chair) => write_file("out/{chair.file}", "{saved_for(chair)}Use the mute.\n")
    :copy_over(from, to) => write_file("out/{to.file}", saved_for(from))
  }

  write_file("cue", @text())
}

fn saved_for(chair: Chair) -> Text {
  read_file("out/{chair.file}") else panic("each chair was saved")
}

fn Cue.is_stale(self, chair: Chair) -> Bool {
  first_line = if @has_title { "{chair.player} - Rain" } else { "{chair.player}" }
  begins_as_part(saved_for(chair), first_line) and ["", "--short"].all(style => {
    run_command("cue -p '{chair.player}' {style}").stdout != saved_for(chair).replace("\r\n", "\n")
  })
}

test "after a save, just the parts of this cue that don't match have been named" (
  has_title: Bool,
  turns: Turns,
) with scenarios {
  var cue = Cue { has_title, bars: 1, melodies: Map.of(Chair.all, chair => (chair, "[1 2]")) }
  with_tool(() => {
    write_file("cue", cue.text())
    expect run_command("cue -o out").exit_code == 3
    for turn in turns {
      cue.carry_out(turn.chore)

      // It would be in the way once the title has changed.
      if read_file("out/Flute.txt") is not none { remove_file("out/Flute.txt") }

      var options = if turn.saves_all { "" } else { "-p Flute" }
      if turn.is_short { options.add(" --short") }
      before = Chair.all.map(saved_for)
      run = run_command("cue -o out {options}")
      if turn.saves_all and run.stderr.starts_with("parts: nothing was saved") {
        expect run.stderr.lines().size == 1 and Chair.all.map(saved_for) == before
        continue
      }

      named = Chair.all.filter(chair => cue.is_stale(chair)).map(chair => stale("out/{chair.file}"))
      reports = run_command("cue {options}").stderr
      expect run == CommandResult { exit_code: 3, stderr: "{named.sorted().join("")}{reports}" }
      for at, chair in Chair.all {
        expect (turn.saves_all and cue.melodies.has(chair)) or saved_for(chair) == before[at]
      }
    }
  })
}
