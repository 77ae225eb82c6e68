import ./helpers { mistake_in, named }

fn duet(flute: Str, horn: Str) -> List<Part> {
  text = """
    home D4
    scale 1 2 3 4 5 6 7
    cycle 3
    player Flute
      range C4 to C7
      play {flute}
    player Horn
      written C4 sounds F3
      range B1 to F5
      play {horn}
    """
  arrange(score.parse(text))
}

test "every part has as many bars as the longest" {
  expect duet("1", "1:6 2@5").map(part => part.bars.size) == [3, 3]
  expect duet("1:6 0@7", "").map(part => part.bars.size) == [3, 3]
  expect duet("1:6", "").map(part => part.bars.size) == [2, 2]
}

test "the same step is written differently for each instrument" {
  written =
    duet("3", "3").map(part => part.bars[0].beats[0].pieces[0].note.map(note => part.written(note)))
  expect written == [named("F#4"), named("C#5")]
}

test "a mistake in timing names its player" {
  expect mistake_in(() => { _ = duet("1 2 3 |", "1 2 |") })
    == "10:12: Horn: this `|` falls at bar 1, beat 3, and not on a bar line"
}
