// Helpers that several modules' tests share.
import ./cycle { Cycle }
import ./form { Form, Settings }
import ./fraction { Fraction, whole }
import ./passage { Passage }
import ./phrase { Phrase }
import ./pitch { Pitch }
import ./plan { Plan }
import ./scale { Scale, Step }
import ./shorthand
import ./source { Line, Mistake }

pub const legend = """
  A note or a rest (r) lasts one beat, and ~ ties a note to the next.
  Those in [ ] share one beat, in the fractions shown.
  """

pub fn named(name: Str) -> Pitch { Pitch.parse(name) else panic("the test misspelled a pitch") }

pub fn step_of(name: Str) -> Step { Step.parse(name) else panic("the test misspelled a step") }

pub fn scale_of(steps: Str) -> Scale {
  Scale.of_steps(steps.words().map(step_of)) else panic("the test's scale doesn't rise")
}

// Each section is given as its bars, and the beats in each.
pub fn form_of(sections: [(Size, Size)]) -> Form {
  var form = Form.new()
  for at, (bars, beats) in sections {
    settings = Settings { ..usual_settings(), cycle: Cycle([whole(beats)]) }
    form.add("Reel{at + 1}", settings, whole(bars))
  }

  form
}

// The length of each event, in beats.
pub fn lengths(melody: Phrase) -> Text {
  denominator = melody.ticks_per_beat
  melody.events.map(event => "{Fraction { numerator: event.ticks, denominator }}").join(" ")
}

// The scale has no seventh step, and there are four beats to the bar.
pub fn usual_settings() -> Settings {
  Settings { home: named("C4"), scale: scale_of("1 2 b3 4 5 6"), cycle: Cycle([whole(4)]) }
}

pub fn passage_of(text: Str) -> Passage {
  var line = Line.new(1, text)
  plan = Plan.open_ended(usual_settings())
  phrases = Map<Text, Passage>()
  shorthand.parse(edit line, shorthand.Context { phrases, scale: plan.scale_in(0) })
}

pub fn melody_of(text: Str) -> Phrase { passage_of(text).to_phrase(usual_settings(), Map()) }

pub fn mistake_in(action: fn() fails Mistake) -> Text {
  action() catch mistake {
    return "{mistake.place.line}:{mistake.place.column}: {mistake.message}"
  }

  "no mistake"
}
