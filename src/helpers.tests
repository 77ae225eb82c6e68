// Helpers that several modules' tests share.
import ./fraction { Fraction }
import ./phrase { Phrase }
import ./pitch { Pitch }
import ./scale { Scale, Step }

pub fn named(name: Str) -> Pitch { Pitch.parse(name) else panic("the test misspelled a pitch") }

pub fn step_of(name: Str) -> Step { Step.parse(name) else panic("the test misspelled a step") }

pub fn scale_of(steps: Str) -> Scale {
  Scale.of_steps(steps.words().map(step_of)) else panic("the test's scale doesn't rise")
}

// The length of each event, in beats.
pub fn lengths(melody: Phrase) -> Text {
  denominator = melody.ticks_per_beat
  melody.events.map(event => "{Fraction { numerator: event.ticks, denominator }}").join(" ")
}
