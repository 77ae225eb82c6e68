// These tests run the real main on a simulated machine: its parts, its reports and its exit codes.
// So do those in sections, comments, players, short, saving, stale_parts and made_up_scores.tests.
import server/scenarios { CommandResult, run_command, start_command, write_file }
import ./fixtures { duet, duet_flute, duet_horn, flute, refused, sheet_of }
import ./helpers { legend }

// The machine begins with the duet, in a file of that name.
pub fn with_tool(scene: fn()) {
  scenarios.run(main, autostart: false, files: [("duet", duet)], scene)
}

test "every part is printed, from a file or from standard input" with scenarios {
  with_tool(() => {
    expected = CommandResult { stdout: "{duet_flute}\n\n{duet_horn}" }
    expect run_command("duet") == expected
    expect run_command("", input: duet) == expected
  })
}

test "a tempo is printed under the bar" with scenarios {
  with_tool(() => {
    expect run_command("-p Flute", input: "tempo 96\n{duet}")
      == CommandResult { stdout: duet_flute.replace("2 beats\n", "2 beats\nTempo: 96 bpm\n") }
  })
}

test "a transposed part is printed in a key that's read, and others in mine" with scenarios {
  tenor = """
    home Eb3
    scale 1 bb3 4 5 bb7
    cycle 4
    player Tenor sax
    written C4 sounds Bb2
    range Bb3 to F6 written
    play 1 3 n3 5
    """
  kalyani = """
    home Ab3
    scale 1 2 3 #4 5 6 7
    cycle 4
    player Clarinet in A
    written C4 sounds A3
    range E3 to C7 written
    play 1 2 4 1'
    player Cello
    range C2 to A5
    play 1 2 4 1'
    """
  sax = sheet_of("Tenor sax", "F4 (sounds Eb3)", "F Abb Bb C Ebb", "1 | F4 Abb4 A4 C5 |")
  clarinet =
    sheet_of("Clarinet in A", "B3 (sounds Ab3)", "B C# D# E# F# G# A#", "1 | B3 C#4 E#4 B4 |")
  cello = sheet_of("Cello", "Ab3", "Ab Bb C D Eb F G", "1 | Ab3 Bb3 D4 Ab4 |")
  with_tool(() => {
    expect run_command("", input: tenor) == CommandResult { stdout: sax }
    expect run_command("", input: kalyani) == CommandResult { stdout: "{clarinet}\n\n{cello}" }
  })
}

test "a score may be in Tamil, end its lines in CR LF, and leave a player silent" with scenarios {
  text = """
    title மழை
    home E3
    scale 1 2 b3 5 b6
    cycle 3
    phrase பல்லவி = 1 , [n3 #4]
    player Guitar
    written C4 sounds C3
    range E2 to B5
    play பல்லவி*2 | 5
    player Veena
    range C3 to C6\n
    """
  stdout = """
    Guitar - மழை

    Home:  E4 (sounds E3)
    Scale: E F# G B C
    Bar:   3 beats

    {legend}

    1 | E4~ E4 [G#4:1/2 A#4:1/2] |
    2 | E4~ E4 [G#4:1/2 A#4:1/2] |
    3 | B4 r r |


    Veena - மழை

    Home:  E3
    Scale: E F# G B C
    Bar:   3 beats

    {legend}

    1-3 | rest 3 bars |\n
    """
  with_tool(() => {
    expect run_command("", input: text.replace("\n", "\r\n")) == CommandResult { stdout }
  })
}

test "a line that follows a word processor's soft line break isn't lost" with scenarios {
  with_tool(() => {
    expected = run_command("duet")
    expect run_command("", input: duet.replace("Horn\n", "Horn\u{2028}")) == expected
    expect run_command("", input: duet.replace("1 3", "1 // verse\u{2028}play 3")) == expected
  })
}

test "notes out of range are reported, and printed where they were put" with scenarios {
  with_tool(() => {
    write_file("wide", "{duet} [0 5'] - 1___")
    run = run_command("wide")
    expect run.exit_code == 3
    expect run.stdout.starts_with(duet_flute)
    expect run.stdout.ends_with(
      "Notes marked ! are out of range.\n\n1 | D4 [r:1/2 D6!:1/2~] |\n2 | D6! G1! |\n"
    )
    expect run.stderr.lines() == [
      "wide:10:14: Horn, bar 1, beat 2 + 1/2: G5 (written D6) is above the sounding range, B1 to F5",
      "wide:10:20: Horn, bar 2, beat 2: C1 (written G1) is below the sounding range, B1 to F5",
    ]
  })
}

test "a note in a repeated phrase is reported each time that it's played" with scenarios {
  with_tool(() => {
    expect run_command("", input: duet.replace("play 1 3", "play (1 6_)*2")).stderr.lines() == [
      "<stdin>:6:11: Flute, bar 1, beat 2: A3 is below the sounding range, C4 to C7",
      "<stdin>:6:11: Flute, bar 2, beat 2: A3 is below the sounding range, C4 to C7",
    ]
  })
}

test "a mistake is reported at its place, and no part is printed" with scenarios {
  with_tool(() => {
    write_file("bad", "{duet} (1")
    expect run_command("bad")
      == CommandResult { exit_code: 1, stderr: "bad:10:11: this `(` isn't closed on its line\n" }
  })
}

test "a mistake in timing is reported, unless a player has no range" with scenarios {
  (lines, report) = each(
    (
      "play 1:4 | 2@3 |",
      "6:16: Flute: this `|` falls at bar 2, beat 1 + 1/3, and not on a bar line",
    ),
    ("play - 1\nplayer Oboe\nplay 1", "7:8: Oboe needs a range, as in `range C4 to C7`"),
  )
  with_tool(() => {
    expect run_command("", input: "{flute}{lines}\n")
      == CommandResult { exit_code: 1, stderr: "<stdin>:{report}\n" }
  })
}

test "a misread line is reported before a missing range, and that before timing" with scenarios {
  with_tool(() => {
    mistimed = "{duet} |"
    rangeless = "{mistimed}\nplayer Oboe"
    expect run_command("", input: mistimed).stderr.starts_with("<stdin>:10:11: Horn: this `|`")
    expect run_command("", input: rangeless).stderr.starts_with("<stdin>:11:8: Oboe needs a range")
    expect run_command("", input: "{rangeless}\nplay 9").stderr
      .starts_with("<stdin>:12:6: expected")
  })
}

test "a score that's over a limit is a mistake, even with --player" with scenarios {
  with_tool(() => {
    expect run_command("", input: "{flute}phrase gap = 0*2000001") == CommandResult {
      exit_code: 1,
      stderr: "<stdin>:6:14: this takes the score over its limit of 2,000,000 steps, rests, holds and bar checks\n",
    }

    long = "{flute}play 1\nplayer Horn\nrange C3 to C6\nplay 0:250000 bars\nplay 1\n"
    expect run_command("-p Flute", input: long) == CommandResult {
      exit_code: 1,
      stderr: "<stdin>:10:6: this takes the parts over their limit of 2,000,000 beats in all\n",
    }
  })
}

test "a score that can't be read" with scenarios {
  with_tool(() => {
    expect run_command("x") == refused("x: no such file or folder")
  })
}

test "a reader that goes away ends the tool with 141" with scenarios {
  with_tool(() => {
    process = start_command("duet")
    process.close_output()
    expect process.wait_for_exit(1m) == 141
  })
}
