// Steps above the home note, and the scale that gives each its pitch.
import ./pitch { Interval, Letter }

type StepNumber = Int where 1 <= it <= 7

// A step such as `3` or `b3`. An accidental is counted from the major scale, so `b3` is a minor
// third in every scale. It's none if it wasn't written.
pub data Step { number: StepNumber, accidental: Int? }

pub fn Step.parse(text: Str) -> Step? {
  number = try StepNumber.of(try (try text.bytes.last()).to_digit(10))
  sign = try text.slice(0, text.size - 1)
  if sign.is_empty() { return Step { number, accidental: none } }
  Step { number, accidental: try pitch.parse_accidental(sign) }
}

fn Step.interval_in_major(self) -> Interval {
  letters = @number - 1
  Interval { letters, semitones: Letter.all[letters].above_c + (@accidental else 0) }
}

// The scale's steps as intervals above the home note, in order. It may leave some steps out.
pub type Scale { pub readonly intervals: List<Interval> }

// Returns none unless there are steps, and their numbers rise.
pub fn Scale.of_steps(steps: [Step]) -> Scale? {
  if steps.is_empty() { return none }
  for at in 1..steps.size {
    if steps[at].number <= steps[at - 1].number { return none }
  }

  Scale { intervals: steps.map(step => step.interval_in_major()) }
}

// Returns none for a bare step that the scale leaves out, since any pitch would be a guess.
pub fn Scale.above_home(self, step: Step) -> Interval? {
  if step.accidental is not none { return step.interval_in_major() }
  @intervals.first_where(interval => interval.letters == step.number - 1)
}
