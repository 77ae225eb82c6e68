import ./helpers { lengths, passage_of, scale_of, usual_settings }

fn measured(text: Str) -> Text {
  extent = passage_of(text).extent()
  "{extent.signs} in {extent.beats_in(usual_settings().cycle)}"
}

test "a passage is measured in signs and in beats" {
  expect measured("") == "0 in 0"
  expect measured("1 0 - |") == "4 in 3"
  expect measured("(1' [2 3] |)*3 5@3/2") == "13 in 20/3"
  expect measured("(0:9999999):4 (1 2)*3:1/2 bar") == "7 in 6"
}

test "measuring makes no notes" {
  expect measured("(1 2)*4294967296@3") == "8589934592 in 8589934592/3"
}

test "its bars are those of the cycle that it's played in" {
  passage = passage_of("(1:1 bar 2)*2@4 [1:1 bar 2]")
  (beats, total, expected) =
    each((3, "3", "3/4 1/4 3/4 1/4 3/4 1/4"), (7, "5", "7/4 1/4 7/4 1/4 7/8 1/8"))
  settings = Settings { ..usual_settings(), cycle: Cycle([whole(beats)]) }
  expect "{passage.extent().beats_in(settings.cycle)}" == total
  expect lengths(passage.to_phrase(settings, Map())) == expected
}

test "its bare steps are those of the scale that it's played in" {
  settings = Settings { ..usual_settings(), scale: scale_of("1 3") }
  semitones = passage_of("3 b3 3'").to_phrase(settings, Map()).events.filter_map(event => {
    if event.sign is :note(note) { some(note.above_home.semitones) } else { none }
  })

  expect semitones == [4, 3, 16]
}
