import ./helpers { mistake_in }

// The lines begin on line 4.
fn outline_of(lines: Str) -> Outline {
  var statements = source.statements("home D4\nscale 1 2 3\ncycle 4\n{lines}")
  parse(edit statements, Place { line: 1, column: 1 })
}

fn mistake(lines: Str) -> Text {
  mistake_in(() => { _ = outline_of(lines) })
}

test "a section's settings last until they're changed again" {
  lines = """
    section 1st 1 bar
    section பல்லவி 2 bars
      tempo 96
      home E4
    section bar 1 bars
      cycle 3
      scale 1 5
    section B2 3 bar
      home F4
    """
  summaries = outline_of(lines).plan.into_form([]).sections.map(section => {
    Settings { home, scale, cycle, tempo } = section.settings
    "{section.name else ""} {section.bars}: {home}, {scale.intervals.size}, {cycle}, {tempo else 0}"
  })

  expect summaries == [
    "1st 1: D4, 3, 4 beats, 0",
    "பல்லவி 2: E4, 3, 4 beats, 96",
    "bar 1: E4, 2, 3 beats, 96",
    "B2 3: F4, 2, 3 beats, 96",
  ]
}

test "mistakes in a section's line" {
  expect mistake("section F# 4 bars")
    == "4:9: expected a name of letters and digits, but found `F#`"
  expect mistake("section").ends_with("digits, but found the end of the line")
  expect mistake("section Big Lift 4 bars")
    == "4:13: expected a whole number above 0, but found `Lift`"
  expect mistake("section A 0 bars") == "4:11: expected a whole number above 0, but found `0`"
  expect mistake("section A 3/2 bars") == "4:12: expected `bar` or `bars`, but found `/`"
  expect mistake("section A 4 bars 2") == "4:18: expected the end of the line, but found `2`"
  expect mistake("section Été 1 bar\nsection éTÉ 1 bar")
    == "5:9: there's already a section named éTÉ"
}

test "a section gives each setting once at most, and no title" {
  (keyword, value) = each(("home", "C4"), ("scale", "1"), ("cycle", "3"), ("tempo", "60"))
  expect mistake("section A 1 bar\n{keyword} {value}\n{keyword} {value}")
    == "6:1: `{keyword}` is given twice"
  expect mistake("section A 1 bar\ntitle Rain") == "5:1: `title` has to come before the sections"
}
