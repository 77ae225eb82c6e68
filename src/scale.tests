import ./helpers { scale_of, step_of }

fn semitones(steps: Str, step: Str) -> Int? { scale_of(steps).above_home(step_of(step))?.semitones }

test "a bare step takes its pitch from the scale" {
  mayamalavagowla = "1 b2 3 4 5 b6 7"
  for at, expected in [0, 1, 4, 5, 7, 8, 11] {
    expect semitones(mayamalavagowla, "{at + 1}") == expected
  }
}

test "steps keep their numbers in a scale that leaves some out" {
  mohanam = "1 2 3 5 6"
  expect semitones(mohanam, "5") == 7
  expect semitones(mohanam, "4") is none
}

test "an accidental means the same in every scale" {
  steps = each("1 2 3", "1 2 b3", "1 b2 bb3", "1 5")
  expect semitones(steps, "bb3") == 2
  expect semitones(steps, "b3") == 3
  expect semitones(steps, "n3") == 4
  expect semitones(steps, "#4") == 6
}

test "a scale's steps rise" {
  expect Scale.of_steps(each("", "1 3 2", "1 b3 3").words().map(step_of)) is none
}

test "anything else isn't a step" {
  expect Step.parse(each("", "0", "8", "12", "b", "3b", "x3", "é3")) is none
}
