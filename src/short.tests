// The command with --short.
import server/scenarios { CommandResult, read_file, run_command, write_file }
import ./composer
import ./helpers { legend }
import ./main { with_tool }
import ./sight_reading

const short_legend = """
  A note or a rest (r) lasts one beat, and ~ ties a note to the next.
  Those in [ ] share one beat.
  """

test "a busy bar fits on the page, and a short part and a long one replace each other"
    with scenarios {
  text = """
    title Kaveri, 3M2
    home D4
    scale 1 2 3 #4 5 6 7
    cycle 3+2+2
    phrase pulse = [1 5_]*7 |
    player Cello
      range C2 to A5
      play pulse_*2 0:3 bars 1__:1 bar
    """
  short = """
    Cello - Kaveri, 3M2

    Home:  D4
    Scale: D E F# G# A B C#
    Bar:   7 beats (3+2+2)

    {short_legend}

      1 | [D3 A2] [D3 A2] [D3 A2] ; [D3 A2] [D3 A2] ; [D3 A2] [D3 A2] |
      2 | [D3 A2] [D3 A2] [D3 A2] ; [D3 A2] [D3 A2] ; [D3 A2] [D3 A2] |
    3-5 | rest 3 bars |
      6 | D2~ D2~ D2~ ; D2~ D2~ ; D2~ D2 |\n
    """
  long = short.replace(short_legend, legend).replace("[D3 A2]", "[D3:1/2 A2:1/2]")
  with_tool(() => {
    expect run_command("--short", input: text) == CommandResult { stdout: short }

    write_file("cue.score", text)
    write_file("session/Cello.txt", long)
    expect run_command("cue.score --short --out session") == CommandResult {}
    expect read_file("session/Cello.txt") == short
    expect run_command("cue.score --out session") == CommandResult {}
    expect read_file("session/Cello.txt") == long
  })
}

test "a beat may be shared equally among any number, however that's written" with scenarios {
  text = """
    home C4
    scale 1 2 b3 4 5 b6 7
    cycle 2+2
    player Flute
      range C4 to C7
      play [1 2 3] [0 5] (5 6 7 1')@4 [5 4 3 2 1] | 5:3/2 6@2 [0 7] - |
    """
  heading = "Flute\n\nHome:  C4\nScale: C D Eb F G Ab B\nBar:   4 beats (2+2)\n"
  short = """
    {heading}
    {short_legend}

    1 | [C4 D4 Eb4] [r G4] ; [G4 Ab4 B4 C5] [G4 F4 Eb4 D4 C4] |
    2 | G4~ [G4 Ab4] ; [r B4~] B4 |\n
    """
  long = """
    {heading}
    {legend}

    1 | [C4:1/3 D4:1/3 Eb4:1/3] [r:1/2 G4:1/2] ; [G4:1/4 Ab4:1/4 B4:1/4 C5:1/4] [G4:1/5 F4:1/5 Eb4:1/5 D4:1/5 C4:1/5] |
    2 | G4~ [G4:1/2 Ab4:1/2] ; [r:1/2 B4:1/2~] B4 |\n
    """
  with_tool(() => {
    expect run_command("--short", input: text) == CommandResult { stdout: short }
    expect run_command("", input: text) == CommandResult { stdout: long }
  })
}

test "a short part keeps the fractions of just the beats that are shared unequally" with scenarios {
  text = """
    home D4
    scale 1 2 3 #4 5 6 7
    cycle 4
    player Flute
    range C4 to C7
    play (1 2 3):2 [5 [6 7]] [1' 5] | (1 (2 3)@2)@2/3 0 |
    """
  stdout = """
    Flute

    Home:  D4
    Scale: D E F# G# A B C#
    Bar:   4 beats

    {short_legend}

    1 | [D4:2/3 E4:1/3~] [E4:1/3 F#4:2/3] [A4:1/2 B4:1/4 C#5:1/4] [D5 A4] |
    2 | D4~ [D4 E4~] [E4:1/4 F#4:3/4] r |\n
    """
  with_tool(() => {
    expect run_command("--short", input: text) == CommandResult { stdout }
  })
}

test "a short part marks a note that's out of range, and its report has the fraction"
    with scenarios {
  text = """
    home D4
    scale 1 2 3 #4 5 6 7
    cycle 4
    player Oboe
      range D4 to A5
      play 1 [2 7_] - [3 0] |
    """
  stdout = """
    Oboe

    Home:  D4
    Scale: D E F# G# A B C#
    Bar:   4 beats

    {short_legend}
    Notes marked ! are out of range.

    1 | D4 [E4 C#4!~] C#4! [F#4 r] |\n
    """
  stderr = "<stdin>:6:13: Oboe, bar 1, beat 2 + 1/2: C#4 is below the sounding range, D4 to A5\n"
  with_tool(() => {
    expect run_command("--short", input: text) == CommandResult { exit_code: 3, stdout, stderr }
  })
}

test "one player's short part has its sections and its counts of silent bars" with scenarios {
  text = """
    title Kaveri, 4M1
    home D4
    scale 1 2 3 5 6
    cycle 4
    tempo 84
    section Intro 3 bars
    section Lift 2 bars
      home F4
      cycle 3
    phrase hook = [1 2] [3 5 6]
    player Flute
      range C4 to C7
      play hook'
    player Clarinet in Bb
      written C4 sounds Bb3
      range E3 to C7 written
      at Intro bar 3
      play hook 0 [6 5]
      at Lift
      play [- 3] hook
    """
  stdout = """
    Clarinet in Bb - Kaveri, 4M1

    Home:  E4 (sounds D4)
    Scale: E F# G# B C#
    Bar:   4 beats
    Tempo: 84 bpm

    {short_legend}

    == Intro ==
    1-2 | rest 2 bars |
      3 | [E4 F#4] [G#4 B4 C#5] r [C#5 B4~] |

    == Lift ==
    Home:  G4 (sounds F4)
    Scale: G A B D E
    Bar:   3 beats
      4 | [B4 B4] [G4 A4] [B4 D5 E5] |
      5 | rest 1 bar |\n
    """
  with_tool(() => {
    expect run_command("--player 'clarinet in bb' --short", input: text) == CommandResult { stdout }
  })
}

test "a short part reads just as the long one does, and has the same reports" (seed: u64)
    with scenarios {
  text = composer.compose(seed, has_sections: each(false, true)).text
  with_tool(() => {
    short = run_command("--short", input: text)
    expect CommandResult { ..short, stdout: sight_reading.in_full(short.stdout) }
      == run_command("", input: text)
  })
}
