import ./fraction { whole }
import ./pitch { Interval }
import ./source { Place }

fn note(ticks: Size) -> Sound {
  home = Note {
    above_home: Interval { letters: 0, semitones: 0 },
    place: Place { line: 1, column: 1 },
    section: 0,
  }

  Sound { note: home, ticks: whole(ticks) }
}

// Each piece's ticks, in bars with these numbers of beats, of six ticks each.
fn outline(sounds: [Sound], lengths: [Size]) -> Text {
  split(sounds, lengths, whole(6)).map(bar => bar.beats.map(outline_beat).join(", ")).join(" | ")
}

fn outline_beat(beat: Beat) -> Text {
  beat.pieces.map(piece => "{piece.ticks}{if piece.continues { "~" } else { "" }}").join(" ")
}

test "notes that fit their beats aren't tied" {
  expect outline([note(6), note(2), note(4)], [2]) == "6, 2 4"
}

test "a note is tied across beats and bar lines" {
  expect outline([note(4), note(17), note(3)], [2, 2]) == "4 2~, 6~ | 6~, 3 3"
}

test "a note that ends on a bar line isn't tied to the same note after it" {
  expect outline([note(12), note(12)], [2, 2]) == "6~, 6 | 6~, 6"
}

test "bars may differ in length" {
  expect outline([note(9), note(15)], [1, 3]) == "6~ | 3 3~, 6~, 6"
}

test "no sounds make no bars" { expect outline([], []) == "" }
