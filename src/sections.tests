// The command on scores that have sections: changes of setting, entries, holds and miscounts.
import server/scenarios { CommandResult, run_command }
import ./fixtures { in_two_sections, sheet_of }
import ./helpers { legend }
import ./main { with_tool }

test "a cue changes its key, raga, tala and tempo, and its players enter by name" with scenarios {
  text = """
    title First Rain, cue 6
    home D4
    scale 1 2 3 #4 5 6 7
    cycle 2+2
    tempo 96
    section Intro 4 bars
    section Chase 8 bars
      cycle 3+2+2
      tempo 132
    section Lift 3 bars
      home E4
      scale 1 2 b3 5 b6
    phrase call = 3 - [5 6] 5
    player Flute
      range C4 to C7
      play call | call'
      at lift bar 2
      play call 2 1 - |
    player Clarinet in Bb
      written C4 sounds Bb3
      range E3 to C7 written
      at Chase bar 7
      play 0:3 call | 4:1 bar |
    """
  stdout = """
    Flute - First Rain, cue 6

    Home:  D4
    Scale: D E F# G# A B C#
    Bar:   4 beats (2+2)
    Tempo: 96 bpm

    {legend}

    == Intro ==
       1 | F#4~ F#4 ; [A4:1/2 B4:1/2] A4 |
       2 | F#5~ F#5 ; [A5:1/2 B5:1/2] A5 |
     3-4 | rest 2 bars |

    == Chase ==
    Bar:   7 beats (3+2+2)
    Tempo: 132 bpm
    5-12 | rest 8 bars |

    == Lift ==
    Home:  E4
    Scale: E F# G B C
      13 | rest 1 bar |
      14 | G4~ G4 [B4:1/2 C5:1/2] ; B4 F#4 ; E4~ E4 |
      15 | rest 1 bar |


    Clarinet in Bb - First Rain, cue 6

    Home:  E4 (sounds D4)
    Scale: E F# G# A# B C# D#
    Bar:   4 beats (2+2)
    Tempo: 96 bpm

    {legend}

    == Intro ==
      1-4 | rest 4 bars |

    == Chase ==
    Bar:   7 beats (3+2+2)
    Tempo: 132 bpm
     5-10 | rest 6 bars |
       11 | r r r ; G#4~ G#4 ; [B4:1/2 C#5:1/2] B4 |
       12 | A#4~ A#4~ A#4~ ; A#4~ A#4~ ; A#4~ A#4 |

    == Lift ==
    Home:  F#4 (sounds E4)
    Scale: F# G# A C# D
    13-15 | rest 3 bars |\n
    """
  with_tool(() => {
    expect run_command("", input: text) == CommandResult { stdout }
  })
}

test "one phrase serves in several ragas and talas" with scenarios {
  text = """
    home C4
    scale 1 2 3 5 6
    cycle 4
    section A 2 bars
      scale 1 2 3 4 5 6 7
    section B2 3 bars
      home C4
      cycle 3
    section Tag 5 bars
      scale 1 2 b3 #4 5 b6 7
      tempo 60
    phrase line = (3 4):1 bar |
    player Violin
      range G3 to E7
      play 1:1 bar line
      at B2
      play line
      at B2 bar 2
      play line
      at Tag bar 4
      play 0:1 bar line
    player Horn
      written C4 sounds F3
      range B1 to F5
    """
  stdout = """
    Violin

    Home:  C4
    Scale: C D E F G A B
    Bar:   4 beats

    {legend}

    == A ==
      1 | C4~ C4~ C4~ C4 |
      2 | E4~ E4 F4~ F4 |

    == B2 ==
    Bar:   3 beats
      3 | E4~ [E4:1/2 F4:1/2~] F4 |
      4 | E4~ [E4:1/2 F4:1/2~] F4 |
      5 | rest 1 bar |

    == Tag ==
    Scale: C D Eb F# G Ab B
    Tempo: 60 bpm
    6-9 | rest 4 bars |
     10 | Eb4~ [Eb4:1/2 F#4:1/2~] F#4 |


    Horn

    Home:  G4 (sounds C4)
    Scale: G A B C D E F#
    Bar:   4 beats

    {legend}

    == A ==
     1-2 | rest 2 bars |

    == B2 ==
    Bar:   3 beats
     3-5 | rest 3 bars |

    == Tag ==
    Scale: G A Bb C# D Eb F#
    Tempo: 60 bpm
    6-10 | rest 5 bars |\n
    """
  with_tool(() => {
    expect run_command("", input: text) == CommandResult { stdout }
    expect run_command("", input: text.replace("play 0:", "play -:"))
      == CommandResult { exit_code: 1, stderr: "<stdin>:21:8: Violin: {hold_after_entry}\n" }
  })
}

test "a note that's held into a new section keeps its pitch and spelling" with scenarios {
  text = """
    home F4
    scale 1 2 3 4 5 6 7
    cycle 4
    section A 2 bars
    section B 2 bars
      home F#4
      cycle 3
    section C 1 bar
    player Clarinet
      written C4 sounds Bb3
      range E3 to C#5
      at A bar 2
      play 0 0 7_ -
      at B
      play - 7_ 1 | 0 5 6
      at C
      play -:1/2 1:1/2
    """
  stdout = """
    Clarinet

    Home:  G4 (sounds F4)
    Scale: G A B C D E F#
    Bar:   4 beats

    {legend}
    Notes marked ! are out of range.

    == A ==
    1 | rest 1 bar |
    2 | r r F#4~ F#4~ |

    == B ==
    Home:  Ab4 (sounds F#4)
    Scale: Ab Bb C Db Eb F G
    Bar:   3 beats
    3 | F#4 G4 Ab4 |
    4 | r Eb5 F5!~ |

    == C ==
    5 | [F5!:1/2 Ab4:1/2] r r |\n
    """
  stderr = "<stdin>:15:21: Clarinet, bar 4, beat 3: D#5 (written F5) is above the sounding range, E3 to C#5\n"
  with_tool(() => {
    expect run_command("", input: text) == CommandResult { exit_code: 3, stdout, stderr }
  })
}

const hold_after_entry = "this hold would only lengthen the rest that an `at` added"

test "a note that's a beat short of its hold in the next section is a mistake" with scenarios {
  with_tool(() => {
    expect run_command("", input: in_two_sections("play 1:7\nat B\nplay - 2\n"))
      == CommandResult { exit_code: 1, stderr: "<stdin>:10:6: Flute: {hold_after_entry}\n" }
  })
}

test "a hold after an `at` that rested ranks as a mistake in timing" with scenarios {
  held = "phrase held = () [- 2]\nat B\nplay | held"
  (lines, start) = each(
    (held, "8:19: Flute: {hold_after_entry}"),
    ("{held} |", "8:19: Flute: {hold_after_entry}"),
    ("play 1 |\n{held}", "8:8: Flute: this `|`"),
    ("{held}\nplayer Oboe", "11:8: Oboe needs a range"),
    ("{held}\nplay 9", "11:6: expected"),
  )
  with_tool(() => {
    expect run_command("", input: in_two_sections(lines)).stderr.starts_with("<stdin>:{start}")
  })
}

test "a hold still lengthens a rest that I wrote, or a note that fills its section" with scenarios {
  text = in_two_sections("at A bar 2\nplay 0 - 1 -\nat B\nplay - 2 0 0\nat B bar 2\nplay - 3\n")
  rows = "== A ==\n1 | rest 1 bar |\n2 | r r C4~ C4~ |\n\n== B ==\n3 | C4 D4 r r |\n4 | r E4 r r |"
  with_tool(() => {
    expect run_command("", input: text)
      == CommandResult { stdout: sheet_of("Flute", "C4", "C D E F G A B", rows) }
  })
}

test "a mistake about sections is reported at its place, and no part is printed" with scenarios {
  player = "player Flute\n  range C4 to C7"
  (lines, report) = each(
    (
      "section A 2 bars\nsection B 2 bars\n{player}\n  at A bar 2\n  play 1 2 3\n  play 4 0:1/2\n  at B",
      "10:8: this line runs 1/2 beat past the end of section A",
    ),
    (
      "section A 4 bars\n{player}\n  play 1 2 3 4 5:1/3\n  at A bar 2\n  play 1",
      "8:6: the player is already 1/3 beat past this point in section A",
    ),
    (
      "section A 1 bar\nsection B 1 bar\n  scale 1 2 3 5 6\nphrase run = 1 2 3 4\n{player}\n"
        + "  play run\n  at B\n  play run",
      "7:20: the scale of section B has no step 4; to play it anyway, give it an accidental, as in `n4`",
    ),
    (
      "section A 100000 bars\nsection B 100000 bars\n  cycle 6\n{player}\n"
        + "player Oboe\n  range C4 to C7\nplayer Horn\n  range C3 to C6",
      "11:8: this takes the parts over their limit of 2,000,000 beats in all",
    ),
  )
  with_tool(() => {
    expect run_command("", input: "home C4\nscale 1 2 3 4 5 6 7\ncycle 4\n{lines}\n")
      == CommandResult { exit_code: 1, stderr: "<stdin>:{report}\n" }
  })
}
