import ./helpers { named }

test "a pitch is printed as it was read" {
  name = "{each(Letter.all).symbol}{each("bb", "b", "", "#", "##")}{each(0..10)}"
  expect "{named(name)}" == name
}

test "anything else isn't a pitch" {
  expect Pitch.parse(each("", "C", "4", "H4", "c4", "C#", "C#b4", "C44", "C-1", "Cé4")) is none
}

test "an interval decides the spelling" {
  expect named("C4").raised_by(Interval { letters: 3, semitones: 6 }) == named("F#4")
  expect named("C4").raised_by(Interval { letters: 4, semitones: 6 }) == named("Gb4")
  expect named("G#4").raised_by(Interval { letters: 6, semitones: 11 }) == named("F##5")
}

test "the octave follows the letter" {
  expect named("C#3").raised_by(Interval { letters: 6, semitones: 11 }) == named("B#3")
  expect named("Ab3").raised_by(Interval { letters: 2, semitones: 3 }) == named("Cb4")
  expect "{named("C0").raised_by(Interval { letters: -1, semitones: -2 })}" == "Bb-1"
}

test "pitches compare by their sound" {
  expect named("Cb4").is_below(named("B#3"))
  expect not named("B#3").is_below(named("C4"))
}
