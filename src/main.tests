// These tests run the real main on a simulated machine.
import sim
import server/scenarios { CommandResult, read_file, run_command, start_command, write_file }
import ./composer
import ./fixtures { disk_contents, duet, duet_flute, duet_horn, flute, refused, sheet_of }
import ./helpers { legend }
import ./sight_reading

pub fn with_tool(scene: fn()) {
  scenarios.run(main, autostart: false, files: [("duet", duet)], scene)
}

test "every part is printed, from a file or from standard input" with scenarios {
  with_tool(() => {
    expected = CommandResult { stdout: "{duet_flute}\n\n{duet_horn}" }
    expect run_command("duet") == expected
    expect run_command("", input: duet) == expected
  })
}

test "a tempo is printed under the bar" with scenarios {
  with_tool(() => {
    expect run_command("-p Flute", input: "tempo 96\n{duet}")
      == CommandResult { stdout: duet_flute.replace("2 beats\n", "2 beats\nTempo: 96 bpm\n") }
  })
}

test "a transposed part is printed in a key that's read, and others in mine" with scenarios {
  tenor = """
    home Eb3
    scale 1 bb3 4 5 bb7
    cycle 4
    player Tenor sax
    written C4 sounds Bb2
    range Bb3 to F6 written
    play 1 3 n3 5
    """
  kalyani = """
    home Ab3
    scale 1 2 3 #4 5 6 7
    cycle 4
    player Clarinet in A
    written C4 sounds A3
    range E3 to C7 written
    play 1 2 4 1'
    player Cello
    range C2 to A5
    play 1 2 4 1'
    """
  sax = sheet_of("Tenor sax", "F4 (sounds Eb3)", "F Abb Bb C Ebb", "1 | F4 Abb4 A4 C5 |")
  clarinet =
    sheet_of("Clarinet in A", "B3 (sounds Ab3)", "B C# D# E# F# G# A#", "1 | B3 C#4 E#4 B4 |")
  cello = sheet_of("Cello", "Ab3", "Ab Bb C D Eb F G", "1 | Ab3 Bb3 D4 Ab4 |")
  with_tool(() => {
    expect run_command("", input: tenor) == CommandResult { stdout: sax }
    expect run_command("", input: kalyani) == CommandResult { stdout: "{clarinet}\n\n{cello}" }
  })
}

test "a score may be in Tamil, end its lines in CR LF, and leave a player silent" with scenarios {
  text = """
    title மழை
    home E3
    scale 1 2 b3 5 b6
    cycle 3
    phrase பல்லவி = 1 , [n3 #4]
    player Guitar
    written C4 sounds C3
    range E2 to B5
    play பல்லவி*2 | 5
    player Veena
    range C3 to C6\n
    """
  stdout = """
    Guitar - மழை

    Home:  E4 (sounds E3)
    Scale: E F# G B C
    Bar:   3 beats

    {legend}

    1 | E4~ E4 [G#4:1/2 A#4:1/2] |
    2 | E4~ E4 [G#4:1/2 A#4:1/2] |
    3 | B4 r r |


    Veena - மழை

    Home:  E3
    Scale: E F# G B C
    Bar:   3 beats

    {legend}

    1-3 | rest 3 bars |\n
    """
  with_tool(() => {
    expect run_command("", input: text.replace("\n", "\r\n")) == CommandResult { stdout }
  })
}

test "a line that follows a word processor's soft line break isn't lost" with scenarios {
  with_tool(() => {
    expected = run_command("duet")
    expect run_command("", input: duet.replace("Horn\n", "Horn\u{2028}")) == expected
    expect run_command("", input: duet.replace("1 3", "1 // verse\u{2028}play 3")) == expected
  })
}

test "a mistake is reported at its place, and no part is printed" with scenarios {
  with_tool(() => {
    write_file("bad", "{duet} (1")
    expect run_command("bad")
      == CommandResult { exit_code: 1, stderr: "bad:10:11: this `(` isn't closed on its line\n" }
  })
}

test "a mistake in timing is reported, unless a player has no range" with scenarios {
  (lines, report) = each(
    (
      "play 1:4 | 2@3 |",
      "6:16: Flute: this `|` falls at bar 2, beat 1 + 1/3, and not on a bar line",
    ),
    ("play - 1\nplayer Oboe\nplay 1", "7:8: Oboe needs a range, as in `range C4 to C7`"),
  )
  with_tool(() => {
    expect run_command("", input: "{flute}{lines}\n")
      == CommandResult { exit_code: 1, stderr: "<stdin>:{report}\n" }
  })
}

test "a misread line is reported before a missing range, and that before timing" with scenarios {
  with_tool(() => {
    mistimed = "{duet} |"
    rangeless = "{mistimed}\nplayer Oboe"
    expect run_command("", input: mistimed).stderr.starts_with("<stdin>:10:11: Horn: this `|`")
    expect run_command("", input: rangeless).stderr.starts_with("<stdin>:11:8: Oboe needs a range")
    expect run_command("", input: "{rangeless}\nplay 9").stderr
      .starts_with("<stdin>:12:6: expected")
  })
}

const touching_comment = "a `//` needs a space before it to begin a comment on this line"

test "a doubled slash in a fraction is a mistake, and not a comment" with scenarios {
  with_tool(() => {
    expect run_command("", input: "{flute}play 1:3//2 2:1/2 3 4 |\nplay 5 6 7 1\n")
      == CommandResult { exit_code: 1, stderr: "<stdin>:6:9: {touching_comment}\n" }
  })
}

test "a comment may follow a space in shorthand, and anything on other lines" with scenarios {
  text = "{flute.replace("home C4", "home C4//low")}play 1:3/2 2:1/2 3 4 | //was 1:3//2\n//play 5\n"
  stdout = sheet_of("Flute", "C4", "C D E F G A B", "1 | C4~ [C4:1/2 D4:1/2] E4 F4 |")
  with_tool(() => {
    expect run_command("", input: text) == CommandResult { stdout }
  })
}

test "a score that's over a limit is a mistake, even with --player" with scenarios {
  with_tool(() => {
    expect run_command("", input: "{flute}phrase gap = 0*2000001") == CommandResult {
      exit_code: 1,
      stderr: "<stdin>:6:14: this takes the score over its limit of 2,000,000 steps, rests, holds and bar checks\n",
    }

    long = "{flute}play 1\nplayer Horn\nrange C3 to C6\nplay 0:250000 bars\nplay 1\n"
    expect run_command("-p Flute", input: long) == CommandResult {
      exit_code: 1,
      stderr: "<stdin>:10:6: this takes the parts over their limit of 2,000,000 beats in all\n",
    }
  })
}

test "notes out of range are reported, and printed where they were put" with scenarios {
  with_tool(() => {
    write_file("wide", "{duet} [0 5'] - 1___")
    run = run_command("wide")
    expect run.exit_code == 3
    expect run.stdout.starts_with(duet_flute)
    expect run.stdout.ends_with(
      "Notes marked ! are out of range.\n\n1 | D4 [r:1/2 D6!:1/2~] |\n2 | D6! G1! |\n"
    )
    expect run.stderr.lines() == [
      "wide:10:14: Horn, bar 1, beat 2 + 1/2: G5 (written D6) is above the sounding range, B1 to F5",
      "wide:10:20: Horn, bar 2, beat 2: C1 (written G1) is below the sounding range, B1 to F5",
    ]
  })
}

test "a note in a repeated phrase is reported each time that it's played" with scenarios {
  with_tool(() => {
    expect run_command("", input: duet.replace("play 1 3", "play (1 6_)*2")).stderr.lines() == [
      "<stdin>:6:11: Flute, bar 1, beat 2: A3 is below the sounding range, C4 to C7",
      "<stdin>:6:11: Flute, bar 2, beat 2: A3 is below the sounding range, C4 to C7",
    ]
  })
}

test "a score that can't be read" with scenarios {
  with_tool(() => {
    expect run_command("x") == refused("x: no such file or folder")
  })
}

test "one player's part can be picked out" with scenarios {
  with_tool(() => {
    expect run_command("duet --player horn") == CommandResult { stdout: duet_horn }
    expect run_command("duet -p Oboe")
      == refused("no player is named Oboe; the score has Flute, Horn")
  })
}

test "no part is printed if one of the names is unknown" with scenarios {
  with_tool(() => {
    expect run_command("-p Flute -p Tuba", input: "{flute}play 1 2 3 4\n")
      == refused("no player is named Tuba; the score has Flute")
  })
}

test "each player who's named gets a part" with scenarios {
  with_tool(() => {
    expect run_command("duet -p Flute -p Horn")
      == CommandResult { stdout: "{duet_flute}\n\n{duet_horn}" }
  })
}

const trio = """
  home C4
  scale 1 2 3 4 5 6 7
  cycle 4
  player Flute
  range C4 to C7
  play 1 2
  player Oboe
  range C4 to D4
  play 5:6
  player Horn
  written C4 sounds F3
  range C3 to C6
  play 0 3''
  """

test "a player who's named twice gets one part, and one who isn't gets no report" with scenarios {
  flute_sheet = sheet_of("Flute", "C4", "C D E F G A B", "1 | C4 D4 r r |\n2 | rest 1 bar |")
  horn_sheet =
    sheet_of("Horn", "G4 (sounds C4)", "G A B C D E F#", "1 | r B4 r r |\n2 | rest 1 bar |")
  with_tool(() => {
    expect run_command("-p Horn --player flute -p Horn", input: trio.trim_suffix("''"))
      == CommandResult { stdout: "{flute_sheet}\n\n{horn_sheet}" }
  })
}

type Name = flute | oboe | horn | tuba  // The trio has no tuba.
type Names = List<Name> where 1 <= it.size <= 5

test "naming several players gives what naming each does, in the score's order" (names: Names)
    with scenarios {
  options = names.map(name => "-p {name.name}").join(" ")
  with_tool(() => {
    write_file("trio", trio)
    var (files, folders) = disk_contents()
    (printed, saved) = (run_command("trio {options}"), run_command("trio -o . {options}"))
    expect saved == CommandResult { ..printed, stdout: "" }
    if names.has(:tuba) {
      expect printed == refused("no player is named tuba; the score has Flute, Oboe, Horn")
    } else {
      wanted = ["Flute", "Oboe", "Horn"].filter(player => options.contains(player.lower_ascii()))
      singly = wanted.map(player => run_command("trio -p {player}"))
      expect printed == CommandResult {
        exit_code: if names.all(name => name is :flute) { 0 } else { 3 },
        stdout: singly.map(run => run.stdout).join("\n\n"),
        stderr: singly.map(run => run.stderr).join(""),
      }

      for at, player in wanted { files["{player}.txt"] = singly[at].stdout.bytes }
    }

    expect disk_contents() == (files, folders)
  })
}

test "one player's part has the whole score's bars, and only its own reports" with scenarios {
  with_tool(() => {
    write_file("wide", "{duet} 1___ 0:2 bars")
    expect run_command("wide -p Flute") == CommandResult {
      stdout: duet_flute.replace("1 | C4 E4 |", "  1 | C4 E4 |\n2-3 | rest 2 bars |"),
    }

    horn = run_command("wide -p Horn")
    expect horn.exit_code == 3 and horn.stderr == run_command("wide").stderr
  })
}

test "a mistake in any part stops every part from being printed or saved" with scenarios {
  with_tool(() => {
    write_file("bad", "{duet} |")
    expect run_command(each("bad -p Flute", "bad -o out", "bad -p Flute -o out")) == CommandResult {
      exit_code: 1,
      stderr: "bad:10:11: Horn: this `|` falls at bar 1, beat 2, and not on a bar line\n",
    }

    expect read_file("out/Flute.txt") is none
  })
}

test "a reader that goes away ends the tool with 141" with scenarios {
  with_tool(() => {
    process = start_command("duet")
    process.close_output()
    expect process.wait_for_exit(1m) == 141
  })
}

test "players who read their parts play what the arranger meant" (seed: u64) with scenarios {
  meant = composer.compose(seed)
  with_tool(() => sight_reading.expect_faithful(meant, run_command("", input: meant.text)))
}

test "players who read a cue in sections play what the arranger meant" (seed: u64) with scenarios {
  meant = composer.compose(seed, has_sections: true)
  with_tool(() => sight_reading.expect_faithful(meant, run_command("", input: meant.text)))
}

test "a `//` anywhere is a comment, or a mistake if it touches shorthand" (seed: u64)
    with scenarios {
  lines = composer.compose(seed, has_sections: each(false, true)).lines
  at = Sim.below(lines.size)
  column = Sim.below(lines[at].size + 1)
  typed = "{lines[at][..column]}//{lines[at][column..]}"
  (code, _) = typed.cut_text("//")
  (above, below) = (lines[..at].map(line => "{line}\n").join(""), lines[at + 1..].join("\n"))
  with_tool(() => {
    run = run_command("", input: "{above}{typed}\n{below}")
    if composer.has_shorthand(code) and not code.ends_with(" ") {
      // It ranks as any line that can't be read, so only one above it comes first.
      unreadable = run_command("", input: "{above}play ?\n{below}")
      place = "<stdin>:{at + 1}:"
      expect run
        == if unreadable.stderr.starts_with(place) {
          CommandResult { exit_code: 1, stderr: "{place}{code.size + 1}: {touching_comment}\n" }
        } else {
          unreadable
        }
    } else {
      expect run == run_command("", input: "{above}{code}\n{below}")
    }
  })
}

const rain: [u8] = embed "../examples/rain.score"
const chase: [u8] = embed "../examples/chase.score"
const typos = "0178 -,|()[]'_*@:/=+#bC\n"

test "a typo anywhere gives parts or a mistake, and never a crash" (position: u16, choice: u8?) {
  var damaged = copy each(rain, chase)
  at = Int(position) % damaged.size
  if choice is some(typo) {
    damaged[at] = typos[Int(typo) % typos.size]
  } else {
    damaged.truncate(at)
  }

  text = damaged.utf8_lossy()
  arranged = parts.arrange(score.parse(text)) catch mistake {
    expect 1 <= mistake.place.line <= text.count("\n") + 1
    return
  }

  for part in arranged { expect sheet.render(part, :long).starts_with(part.name) }
}
