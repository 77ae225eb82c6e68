// The command with --player.
import server/scenarios { CommandResult, read_file, run_command, write_file }
import ./fixtures { disk_contents, duet, duet_flute, duet_horn, flute, refused, sheet_of }
import ./main { with_tool }

test "one player's part can be picked out" with scenarios {
  with_tool(() => {
    expect run_command("duet --player horn") == CommandResult { stdout: duet_horn }
    expect run_command("duet -p Oboe")
      == refused("no player is named Oboe; the score has Flute, Horn")
  })
}

test "each player who's named gets a part" with scenarios {
  with_tool(() => {
    expect run_command("duet -p Flute -p Horn")
      == CommandResult { stdout: "{duet_flute}\n\n{duet_horn}" }
  })
}

test "no part is printed if one of the names is unknown" with scenarios {
  with_tool(() => {
    expect run_command("-p Flute -p Tuba", input: "{flute}play 1 2 3 4\n")
      == refused("no player is named Tuba; the score has Flute")
  })
}

const trio = """
  home C4
  scale 1 2 3 4 5 6 7
  cycle 4
  player Flute
  range C4 to C7
  play 1 2
  player Oboe
  range C4 to D4
  play 5:6
  player Horn
  written C4 sounds F3
  range C3 to C6
  play 0 3''
  """

test "a player who's named twice gets one part, and one who isn't gets no report" with scenarios {
  flute_sheet = sheet_of("Flute", "C4", "C D E F G A B", "1 | C4 D4 r r |\n2 | rest 1 bar |")
  horn_sheet =
    sheet_of("Horn", "G4 (sounds C4)", "G A B C D E F#", "1 | r B4 r r |\n2 | rest 1 bar |")
  with_tool(() => {
    expect run_command("-p Horn --player flute -p Horn", input: trio.trim_suffix("''"))
      == CommandResult { stdout: "{flute_sheet}\n\n{horn_sheet}" }
  })
}

type Name = flute | oboe | horn | tuba  // The trio has no tuba.
type Names = List<Name> where 1 <= it.size <= 5

test "naming several players gives what naming each does, in the score's order" (names: Names)
    with scenarios {
  options = names.map(name => "-p {name.name}").join(" ")
  with_tool(() => {
    write_file("trio", trio)
    var (files, folders) = disk_contents()
    (printed, saved) = (run_command("trio {options}"), run_command("trio -o . {options}"))
    expect saved == CommandResult { ..printed, stdout: "" }
    if names.has(:tuba) {
      expect printed == refused("no player is named tuba; the score has Flute, Oboe, Horn")
    } else {
      wanted = ["Flute", "Oboe", "Horn"].filter(player => options.contains(player.lower_ascii()))
      singly = wanted.map(player => run_command("trio -p {player}"))
      expect printed == CommandResult {
        exit_code: if names.all(name => name is :flute) { 0 } else { 3 },
        stdout: singly.map(run => run.stdout).join("\n\n"),
        stderr: singly.map(run => run.stderr).join(""),
      }

      for at, player in wanted { files["{player}.txt"] = singly[at].stdout.bytes }
    }

    expect disk_contents() == (files, folders)
  })
}

test "one player's part has the whole score's bars, and only its own reports" with scenarios {
  with_tool(() => {
    write_file("wide", "{duet} 1___ 0:2 bars")
    expect run_command("wide -p Flute") == CommandResult {
      stdout: duet_flute.replace("1 | C4 E4 |", "  1 | C4 E4 |\n2-3 | rest 2 bars |"),
    }

    horn = run_command("wide -p Horn")
    expect horn.exit_code == 3 and horn.stderr == run_command("wide").stderr
  })
}

test "a mistake in any part stops every part from being printed or saved" with scenarios {
  with_tool(() => {
    write_file("bad", "{duet} |")
    expect run_command(each("bad -p Flute", "bad -o out", "bad -p Flute -o out")) == CommandResult {
      exit_code: 1,
      stderr: "bad:10:11: Horn: this `|` falls at bar 1, beat 2, and not on a bar line\n",
    }

    expect read_file("out/Flute.txt") is none
  })
}
