// The command with --out: what's saved, what may be replaced, and what happens when saving fails.
import server/scenarios {
  CommandResult, check_concurrent, main_host, read_file, run_command, write_file,
}
import ./fixtures {
  begins_as_part, disk_contents, duet, duet_flute, duet_horn, flute, refused, sheet_of, stale,
}
import ./main { with_tool }

test "each part can be saved in a file of its own" with scenarios {
  with_tool(() => {
    expect run_command("duet --out reel/4") == CommandResult {}
    expect read_file("reel/4/Flute.txt") == duet_flute
    expect read_file("reel/4/Horn.txt") == duet_horn
  })
}

test "notes out of range are reported when the parts are saved too" with scenarios {
  with_tool(() => {
    write_file("wide", "{duet} 5'")
    expect run_command("wide -o out") == CommandResult { ..run_command("wide"), stdout: "" }
    expect read_file("out/Horn.txt") == run_command("wide -p Horn").stdout
  })
}

test "a player's name can't lead out of the folder" with scenarios {
  with_tool(() => {
    write_file("odd", duet.replace("Horn", "../Horn"))
    expect run_command("odd -o out") == CommandResult {}
    expect read_file("out/..-Horn.txt") == "../{duet_horn}"
  })
}

test "a second --out is refused, and nothing is saved" with scenarios {
  second = each("--out b", "-o b", "--out=b", "--out a")
  with_tool(() => {
    before = disk_contents()
    run = run_command("duet --out a {second}")
    expect run.exit_code == 2 and run.stdout.is_empty()
    expect run.stderr.contains("was given twice")
    expect disk_contents() == before
  })
}

test "saving replaces earlier parts, and leaves other files alone" with scenarios {
  with_tool(() => {
    for name in ["Flute", "Oboe"] { write_file("{name}.txt", "{name}\nearlier") }
    write_file("Horn.txt", "Horn\n\nHome: earlier")
    expect run_command("duet -o . -p Horn") == CommandResult {}
    expect read_file("Horn.txt") == duet_horn and read_file("Flute.txt") == "Flute\nearlier"

    write_file("Flute.txt", "Flute\n\nHome: earlier")
    expect run_command("duet -o .") == CommandResult {}
    expect read_file("Flute.txt") == duet_flute and read_file("Oboe.txt") == "Oboe\nearlier"
  })
}

test "saving one cue doesn't replace another cue's parts" with scenarios {
  with_tool(() => {
    write_file("cue4", "title First Rain, cue 4\n{duet}")
    write_file("cue5", "title First Rain, cue 5\n{duet}")
    expect run_command("cue4 --out session") == CommandResult {}
    expect run_command("cue5 --out session") == refused(
      "nothing was saved, since session/Flute.txt isn't a part headed `Flute - First Rain, cue 5`"
    )
    expect read_file("session/Flute.txt") == run_command("cue4 -p Flute").stdout

    write_file("cue4", "title First Rain, cue 4\n{duet} 1")
    expect run_command("cue4 --out session") == CommandResult {}
    expect read_file("session/Horn.txt") == run_command("cue4 -p Horn").stdout
  })
}

test "my own notes aren't replaced, though they begin with the player's name" with scenarios {
  with_tool(() => {
    write_file("cue.score", "{flute}play 1 2 3 4\n")
    write_file("session/Flute.txt", "Flute\nBooked for 10 am\n")
    expect run_command("cue.score --out session")
      == refused("nothing was saved, since session/Flute.txt isn't a part headed `Flute`")
    expect read_file("session/Flute.txt") == "Flute\nBooked for 10 am\n"
  })
}

test "a part whose lines now end in CR LF is still replaced" with scenarios {
  scale = "C D E F G A B"
  with_tool(() => {
    write_file("cue.score", "{flute}play 1 2 3 4\n")
    earlier = sheet_of("Flute", "C4", scale, "1 | G4 F4 E4 D4 |")
    write_file("session/Flute.txt", earlier.replace("\n", "\r\n"))
    expect run_command("cue.score --out session") == CommandResult {}
    expect read_file("session/Flute.txt") == sheet_of("Flute", "C4", scale, "1 | C4 D4 E4 F4 |")
  })
}

// What a file may have, where HEADING is the first line of the part that would take its name.
const own_parts: List<Text> = [
  "HEADING\n\nHome:  C4\n",
  "HEADING\r\n\r\nHome:  C4\r\n",
  "HEADING\r\n\nHome:",
]

const other_files: List<Text> = [
  "",
  "Ask about the mute.\n",
  "HEADING",
  "HEADING\n\n1 | C4 |\n",
  "HEADING\r\n\r\n1 | C4 |\r\n",
  "\nHEADING\n\nHome:",
  " HEADING\n\nHome:",
  "HEADING \n\nHome:",
  "HEADING5\n\nHome:",
  "HEADING - Coda\n\nHome:",
  "Oboe - Cue 4\n\nHome:",
  "Horn - Cue \n\nHome:",
  "Horn - Cue 5\n\nHome:",
  "FLUTE - Cue 4\n\nHome:",
]

test "a save replaces only that player's part for that title, or changes nothing" with scenarios {
  (title, suffix) = each(("", ""), ("title Cue 4\n", " - Cue 4"))
  player = each("Flute", "Horn")
  contents = each(own_parts + other_files)
  choice = each("", " -p Horn")
  with_tool(() => {
    write_file("cue", "{title}{duet}")
    write_file("out/{player}.txt", contents.replace("HEADING", "{player}{suffix}"))
    var (files, folders) = disk_contents()
    run = run_command("cue -o out{choice}")
    saved: List<Text> = if choice.is_empty() { ["Flute", "Horn"] } else { ["Horn"] }
    if saved.has(player) and not own_parts.has(contents) {
      expect run.exit_code == 2 and run.stderr.contains("out/{player}.txt")
    } else {
      is_stale = own_parts.has(contents) and not saved.has(player)
      expect run == CommandResult { stderr: if is_stale { stale("out/{player}.txt") } else { "" } }
      for name in saved {
        files["out/{name}.txt"] = run_command("cue -p {name}").stdout.bytes
      }
    }

    expect disk_contents() == (files, folders)
  })
}

// Each is made in one of a file's first lines, so that it only just is, or isn't, a part.
type Slip = drop_line | cut_short(Column) | drop_byte(Column) | insert(Column, Stray) | end_in_cr_lf
type Column = Int where 0 <= it <= 14
type FirstLines = Int where 0 <= it <= 3
type Slips = List<(FirstLines, Slip)> where it.size <= 3

table Stray | text: Str {
  space     | " "
  line_feed | "\n"
  cr        | "\r"
  mark      | "\u{feff}"
  note      | "Booked for 10 am\n"
}

fn with_slips(part: Str, slips: Slips) -> Text {
  var lines: List<List<u8>> = part.lines().map(line => copy "{line}\n".bytes)
  for (at, slip) in slips {
    if at >= lines.size { continue }
    line = lines[at]
    match slip {
      :drop_line => lines[at].clear()
      :cut_short(column) => {
        lines[at].truncate(column)
        lines.truncate(at + 1)
      }
      :drop_byte(column) => if column < line.size { _ = lines[at].remove(column) }
      :insert(column, stray) => {
        start = line.first_items(column)
        lines[at] = concat([start, stray.text, line[start.size..]])
      }
      :end_in_cr_lf => lines[at] = line.replace("\n", "\r\n")
    }
  }

  lines.join([]).utf8_lossy()
}

test "a file is replaced if, and only if, it begins as the part does" (slips: Slips)
    with scenarios {
  (title, first_line) = each(("", "Horn"), ("title Cue 4\n", "Horn - Cue 4"))
  with_tool(() => {
    write_file("cue", "{title}{duet}")
    part = run_command("cue -p Horn").stdout
    contents = with_slips(part, slips)
    write_file("out/Horn.txt", contents)
    before = disk_contents()
    run = run_command("cue -o out")
    if begins_as_part(contents, first_line) {
      expect run == CommandResult {} and read_file("out/Horn.txt") == part
    } else {
      expect run
        == refused("nothing was saved, since out/Horn.txt isn't a part headed `{first_line}`")
      expect disk_contents() == before
    }
  })
}

test "a part never replaces the score" with scenarios {
  with_tool(() => {
    write_file("Horn.txt", duet)
    expect run_command("Horn.txt -o .") == refused("the part Horn.txt would replace the score")
    expect run_command("-o .", input: duet).exit_code == 2
    expect read_file("Horn.txt") == duet and read_file("Flute.txt") is none
  })
}

test "nothing is saved of a score that's on standard input" with scenarios {
  with_tool(() => {
    before = disk_contents()
    run = run_command("--out session", input: "{flute}play 1 2 3 4\n")
    expect run.exit_code == 2 and run.stdout.is_empty()
    expect run.stderr.contains("--out needs a SCORE")
    expect disk_contents() == before
  })
}

test "one player's part never replaces another's, whoever is chosen" with scenarios {
  twin = each("a-b", "A-B")
  choice = each("", "-p a/b", "-p a-b")
  with_tool(() => {
    twins = duet.replace("Flute", "a/b").replace("Horn", twin)
    write_file("twins", "{twins}\nplayer Oboe\nrange C4 to C6")
    write_file("a-b.txt", "earlier")
    expect run_command("twins -o . {choice}")
      == refused("two parts would both be saved as {twin}.txt")
    expect read_file("a-b.txt") == "earlier"
    expect run_command("twins -o . -p Oboe") == CommandResult {}
  })
}

test "nothing is saved if two players' files would have one name" with scenarios {
  with_tool(() => {
    doubler = flute.replace("Flute", "Flute/Piccolo")
    write_file("cue.score", "{doubler}play 1\nplayer Flute-Piccolo\nrange C4 to C7\nplay 2\n")
    before = disk_contents()
    expect run_command("cue.score --out session")
      == refused("two parts would both be saved as Flute-Piccolo.txt")
    expect disk_contents() == before
  })
}

test "two runs can save into one folder at once" with scenarios {
  with_tool(() => check_concurrent("duet -o out", "duet -o out -p Horn"))
}

test "of two cues that are saved in one folder at once, one is refused" with scenarios {
  with_tool(() => {
    write_file("cue", "title Cue 5\n{duet}")
    check_concurrent("duet -o out", "cue -o out")
  })
}

test "parts can be saved on a disk that has no locks" with scenarios {
  with_tool(() => {
    main_host().edit_disk(disk => { disk.has_flock = false })
    expect run_command("duet -o out") == CommandResult {}
    expect read_file("out/Horn.txt") == duet_horn
  })
}

test "a save that fails midway says that the parts may be mixed" with scenarios {
  with_tool(() => {
    write_file("long", "{duet} 1*5000")
    expect run_command("duet -o out") == CommandResult {}
    main_host().edit_disk(disk => { disk.max_file_size = 10_000 })
    run = run_command("long -o out")
    expect run.exit_code == 2 and run.stderr.starts_with("parts: out/Horn.txt: ")
    expect run.stderr.ends_with("; the folder may have old and new parts mixed\n")
    expect read_file("out/Flute.txt") == run_command("long -p Flute").stdout
    expect read_file("out/Horn.txt") == duet_horn
  })
}
