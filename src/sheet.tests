import ./helpers { legend }
import ./score

fn sheet_for(melody: Str, cycle: Str = "4", transposition: Str = "", style: Style = :long) -> Text {
  text = """
    title Rain
    home D4
    scale 1 2 b3 #4 5 6 b7
    cycle {cycle}
    player Reed
      {transposition}
      range A3 to D6
      play {melody}
    """
  render(parts.arrange(score.parse(text))[0], style)
}

fn bar_lines(melody: Str, cycle: Str = "4", style: Style = :long) -> Text {
  sheet_for(melody, cycle, style: style).lines().filter(line => line.ends_with("|")).join("\n")
}

test "a whole sheet" {
  expect sheet_for("1 3 4 - | 7_", transposition: "written C4 sounds Bb3") == """
    Reed - Rain

    Home:  E4 (sounds D4)
    Scale: E F# G A# B C# D
    Bar:   4 beats

    {legend}

    1 | E4 G4 A#4~ A#4 |
    2 | D4 r r r |\n
    """
}

test "three notes in two beats are tied across the bar line" {
  expect bar_lines("0:3 (1 2 3):2") == """
    1 | r r r [D4:2/3 E4:1/3~] |
    2 | [E4:1/3 F4:2/3] r r r |
    """
}

test "rests are split at beats, but never tied" {
  expect bar_lines("[1 0 0 0] 0:3/2 5") == "1 | [D4:1/4 r:3/4] r [r:1/2 A4:1/2~] [A4:1/2 r:1/2] |"
}

test "a short part leaves out the fractions of a beat that's shared equally" {
  expect bar_lines("[1 5_] [0 2 3] - [1__ 0]", "2+2", :short)
    == "1 | [D4 A3] [r E4 F4~] ; F4 [D2! r] |"
  expect bar_lines("1@2 2@2 [1 - 2 -] [0 0 5 -] 5:1/2", style: :short)
    == "1 | [D4 E4] [D4 E4] [r A4] [A4 r] |"
}

test "a short part keeps every fraction of a beat that's shared unequally" {
  expect bar_lines("(1 2 3):2 [1 2] [1 0 0]", style: :short)
    == "1 | [D4:2/3 E4:1/3~] [E4:1/3 F4:2/3] [D4 E4] [D4:1/3 r:2/3] |"

  // The first and last are equal, and then the first is a third of the beat among three pieces.
  expect bar_lines("[1 2 - 3] [1 - 2 3 - -]", "2", :short)
    == "1 | [D4:1/4 E4:1/2 F4:1/4] [D4:1/3 E4:1/6 F4:1/2] |"
}

test "the groups of the cycle are marked" {
  expect bar_lines("1 2 3 - 5 6 7", "3+2+2") == "1 | D4 E4 F4~ ; F4 A4 ; B4 C5 |"
}

test "a long silence is counted, but for the bars that it only partly fills" {
  expect bar_lines("1 0:12 bars 2") == """
       1 | D4 r r r |
    2-12 | rest 11 bars |
      13 | r E4 r r |
    """
}

test "silences at either end are counted" {
  expect bar_lines("0 0 [0 0] - 1:4 0*9") == """
      1 | rest 1 bar |
      2 | D4~ D4~ D4~ D4 |
    3-5 | rest 3 bars |
    """
}

test "the tail of a tied note keeps a bar from being silent" {
  expect bar_lines("1:201/100 0:2", "2") == """
    1 | D4~ D4~ |
    2 | [D4:1/100 r:99/100] r |
    3 | rest 1 bar |
    """
}

test "a part with no bars may have a cycle of any length" {
  expect sheet_for("", "100000000000000000000+1")
    .contains("Bar:   100,000,000,000,000,000,001 beats (100000000000000000000+1)\n")
}

test "each section shows just the settings that now read differently for this player" {
  text = """
    home F#4
    scale 1 2 3
    cycle 2+2
    section One 9 bars
      tempo 80
    section 2 2 bars
      home F#4
      cycle 4
      tempo 80
    section Three 1 bar
      home F#5
      tempo 81
    section Four 1 bar
      scale 1 b2 b3
    player Reed
      written C4 sounds Bb3
      range C4 to C6
      play 1
    """
  expect render(parts.arrange(score.parse(text))[0], :long) == """
    Reed

    Home:  Ab4 (sounds F#4)
    Scale: Ab Bb C
    Bar:   4 beats (2+2)
    Tempo: 80 bpm

    {legend}

    == One ==
        1 | Ab4 r ; r r |
      2-9 | rest 8 bars |

    == 2 ==
    Bar:   4 beats
    10-11 | rest 2 bars |

    == Three ==
    Home:  Ab5 (sounds F#5)
    Tempo: 81 bpm
       12 | rest 1 bar |

    == Four ==
    Home:  G#5 (sounds F#5)
    Scale: G# A B
       13 | rest 1 bar |\n
    """
}
