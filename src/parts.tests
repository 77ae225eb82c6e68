import ./helpers { mistake_in, named }

fn duet(flute: Str, horn: Str) -> List<Part> {
  text = """
    home D4
    scale 1 2 3 4 5 6 7
    cycle 3
    player Flute
      range C4 to C7
      play {flute}
    player Horn
      written C4 sounds F3
      range B1 to F5
      play {horn}
    """
  arrange(score.parse(text))
}

test "every part has as many bars as the longest" {
  expect duet("1", "1:6 2@5").map(part => part.bars.size) == [3, 3]
  expect duet("1:6 0@7", "").map(part => part.bars.size) == [3, 3]
  expect duet("1:6", "").map(part => part.bars.size) == [2, 2]
}

test "the same step is written differently for each instrument" {
  written =
    duet("3", "3").map(part => part.bars[0].beats[0].pieces[0].note.map(note => part.written(note)))
  expect written == [named("F#4"), named("C#5")]
}

test "a mistake in timing names its player" {
  expect mistake_in(() => { _ = duet("1 2 3 |", "1 2 |") })
    == "10:12: Horn: this `|` falls at bar 1, beat 3, and not on a bar line"
}

// Each is a line. An entry is at the next bar line, or at the one that the player has just reached.
type Move = note | rest | hold | entry | entry_and_check | late_entry
type Moves = List<Move> where it.size <= 6

test "a hold is refused if, and only if, it has nothing of mine to lengthen" (moves: Moves) {
  var text = "home C4\nscale 1\ncycle 2\nsection A 20 bars\nplayer Oboe\nrange C4 to C6\n"
  var beats = 0, is_mine = false, refused_at: Int? = none
  for move in moves {
    if move is :entry | :entry_and_check | :late_entry {
      bars = beats.ceil_div(2) + Int(move is :late_entry)
      text.add("at A bar {bars + 1}\n{if move is :entry_and_check { "play |\n" } else { "" }}")
      if bars * 2 > beats { is_mine = false }
      beats = bars * 2
      continue
    }

    text.add("play {if move is :note { "1" } else if move is :rest { "0" } else { "-" }}\n")
    if move is :hold and not is_mine and refused_at is none { refused_at = text.count("\n") }
    is_mine = true
    beats += 1
  }

  found = mistake_in(() => { _ = arrange(score.parse(text)) })
  expect found.starts_with(if refused_at is some(line) { "{line}:6: Oboe: " } else { "no mistake" })
}
