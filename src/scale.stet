// Steps above the home note, and the scale that gives each its pitch.
import ./pitch { Interval, Letter }

type StepNumber = Int where 1 <= it <= 7

// A step such as `3` or `b3`. An accidental is counted from the major scale, so `b3` is a minor
// third in every scale. It's none if it wasn't written.
pub data Step { number: StepNumber, accidental: Int? }

// The interval is this step of the major scale, moved by its accidental. The major scale rises by
// tones, but for the semitone from 3 to 4. This doesn't use Letter's table, which the code does.
pub spec fn Step.stands_for(self, interval: Interval) -> Bool {
  in_major = 2 * (@number - 1) - if @number >= 4 { 1 } else { 0 }
  interval.letters == @number - 1 and interval.semitones == in_major + (@accidental else 0)
}

pub fn Step.parse(text: Str) -> Step? {
  claim if result is some(step) {
    text.bytes.last() == some(u8('0' + step.number))
      and (step.accidental is none) == (text.size == 1)
      and (step.accidental else 0) == text.bytes.count_of('#') - text.bytes.count_of('b')
  }

  number = try StepNumber.of(try (try text.bytes.last()).to_digit(10))
  sign = try text.slice(0, text.size - 1)
  if sign.is_empty() { return Step { number, accidental: none } }
  Step { number, accidental: try pitch.parse_accidental(sign) }
}

fn Step.interval_in_major(self) -> Interval {
  claim @stands_for(result)

  letters = @number - 1
  Interval { letters, semitones: Letter.all[letters].above_c + (@accidental else 0) }
}

// The scale's steps as intervals above the home note, in order. It may leave some steps out.
pub type Scale { pub readonly intervals: List<Interval> }
  claim every at, interval in @intervals {
    every earlier in @intervals[..at] { earlier.letters < interval.letters }
  }

// Returns none unless there are steps, and their numbers rise.
pub fn Scale.of_steps(steps: [Step]) -> Scale? {
  claim (result is not none)
    == (steps.size > 0 and every at in 1..steps.size { steps[at - 1].number < steps[at].number })
  claim if result is some(scale) {
    scale.intervals.size == steps.size
      and every at, step in steps { step.stands_for(scale.intervals[at]) }
  }

  if steps.is_empty() { return none }
  for at in 1..steps.size {
    if steps[at].number <= steps[at - 1].number { return none }
  }

  Scale { intervals: steps.map(step => step.interval_in_major()) }
}

// Returns none for a bare step that the scale leaves out, since any pitch would be a guess.
pub fn Scale.above_home(self, step: Step) -> Interval? {
  claim if result is some(interval) { interval.letters == step.number - 1 }
  claim if step.accidental is not none { result is some(interval) and step.stands_for(interval) }
  claim if step.accidental is none {
    every interval: Interval {
      (result == interval) == (@intervals.has(interval) and interval.letters == step.number - 1)
    }
  }

  if step.accidental is not none { return step.interval_in_major() }
  @intervals.first_where(interval => interval.letters == step.number - 1)
}

// A bare step is played as the `scale` line spelled it, and is refused just if that left it out.
pub proof fn bare_steps_follow_the_scale_line(declared: [Step], number: StepNumber) {
  claim if Scale.of_steps(declared) returns some(scale) {
    if scale.above_home(Step { number, accidental: none }) is some(interval) {
      any step in declared { step.number == number and step.stands_for(interval) }
    } else {
      every step in declared { step.number != number }
    }
  }
}
