import ./helpers { melody_of, mistake_in }

fn lengths(text: Str) -> Text { helpers.lengths(melody_of(text)) }

fn signs(text: Str) -> Text {
  names: List<Text> = melody_of(text).events.map(event => match event.sign {
    :note(note) => "{note.above_home.semitones}"
    :rest => "rest"
    :gap => "gap"
    :hold(_) => "hold"
    :bar_check(_) => "bar"
  })

  names.join(" ")
}

fn mistake(text: Str) -> Text {
  mistake_in(() => { _ = melody_of(text) })
}

test "steps, octaves, rests, holds and bar checks" {
  expect signs("1 3 n3 #4 b7 0 - , |") == "0 3 4 6 10 rest hold hold bar"
  expect signs("1' 5_ 2'' (1 0 5_)'") == "12 -5 26 12 rest 7"
}

test "square brackets share one beat" {
  expect lengths("1 [2 3] [1 [2 3 4]]") == "1 1/2 1/2 1/2 1/6 1/6 1/6"
  expect lengths("[1:3 2]") == "3/4 1/4"
}

test "a colon gives the beats or bars that an item lasts" {
  expect lengths("1:3/2 (1 2 3):2 0:16 bars 0:1/2 bar") == "3/2 2/3 2/3 2/3 64 2"
}

test "speeds multiply as they nest" { expect lengths("(1 (2 3@1/5)@3/2)@2") == "1/2 1/3 5/3" }

test "suffixes apply from left to right" {
  expect lengths("1*3:2") == "2/3 2/3 2/3"
  expect lengths("1:2*3") == "2 2 2"
}

test "brackets have to match" {
  expect mistake("1 (2 [3]") == "1:3: this `(` isn't closed on its line"
  expect mistake("1 2]") == "1:4: this `]` closes nothing"
  expect mistake("[1 2)") == "1:5: expected `]`, but found `)`"
}

test "nothing can vanish or last forever" {
  expect mistake("1{each(":", "@", "*")}0") == "1:3: expected a whole number above 0, but found `0`"
  expect mistake("1:1/0") == "1:5: expected a whole number above 0, but found `0`"
  expect mistake("1 []") == "1:3: there's no note or rest here to squeeze"
}

test "the marks of other notations aren't misread" {
  expect mistake("5, 1") == "1:2: expected a space, but found `,`"
  expect mistake("1 -5") == "1:4: expected a space, but found `5`"
  expect mistake("1:1.5") == "1:4: expected a space, but found `.`"
  expect mistake("1 _5")
    == "1:3: expected a step from 1 to 7, a rest, a hold or a phrase, but found `_`"
}

test "a step isn't taken for a number that was left out" {
  advice = "expected a number right after"
  expect mistake("1: 2: 3: 4") == "1:4: {advice} the `:`, but found a space"
  expect mistake("(1 2)* 5 6") == "1:8: {advice} the `*`, but found a space"
  expect mistake("1@ 2") == "1:4: {advice} the `@`, but found a space"
  expect mistake("1:3/ 2") == "1:6: {advice} the `/`, but found a space"
}

const fragments = ["", " ", "2", "0", "-", "|", "(", ")", "[1]", "'", "*", "@", ":", "/", " bars"]

// Returns none if the text has a mistake.
fn reading(text: Str) -> (Text, Text)? {
  (signs(text), lengths(text)) catch _ { none }
}

test "a step after a space is one more note, and neither makes nor hides a mistake" {
  start = "1{each(fragments)}{each(fragments)}"
  for third in fragments {
    for fourth in fragments {
      text = "{start}{third}{fourth}"
      with_fifth = reading(text).map(((sung, beats)) => ("{sung} 7", "{beats} 1"))
      is_in_comment = text.contains("//")
      expect reading("{text} 5") == if is_in_comment { reading(text) } else { with_fifth }
    }
  }
}

test "an unknown step or phrase is a mistake" {
  expect mistake("12")
    == "1:1: expected a step from 1 to 7, a rest, a hold or a phrase, but found `12`"
  expect mistake("7")
    == "1:1: the scale has no step 7; to play it anyway, give it an accidental, as in `n7`"
  expect mistake("1 coda") == "1:3: no phrase named `coda` is defined above this line"
}
