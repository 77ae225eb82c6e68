// Follows a player through the sections, as the score's lines are read.
import ./form { Form, Section }
import ./fraction { Fraction, Positive, whole }
import ./source { Mistake, Place }

// The section that the player's next line belongs to, and the beats since the piece began.
pub type Progress { pub readonly section: Size, pub readonly beats: Fraction }

pub fn Progress.new() -> Progress { Progress { section: 0, beats: Fraction.of_whole(0) } }

pub fn Progress.advance(edit self, length: Fraction) {
  claim @section == old @section and @beats.is_sum_of(old @beats, length)

  @beats = @beats.plus(length)
}

// Fails if that takes the player past the end of the section.
pub fn Progress.advance_within(edit self, length: Fraction, form: Form, place: Place) {
  claim @section == old @section and @beats.is_sum_of(old @beats, length)
  claim if form.sections.get(@section) is some(section) {
    end = section.beats_before.value() + section.beats()
    fails == (@beats.numerator.value() > end * @beats.denominator.value())
  }

  @advance(length)
  section = form.sections[@section]
  if @beats.excess_over(section.end()) is some(excess) {
    name = name_of(section)
    fail place.mistake("this line runs {in_beats(excess)} past the end of section {name}")
  }
}

// Goes on to a bar of a section, counted from 1. Returns the beats of rest that it takes.
pub fn Progress.enter(edit self, form: Form, index: Size, bar: Positive, place: Place) -> Fraction {
  require index < form.sections.size
  spec target = form.sections[index]
  spec entry = target.beats_before.value() + (bar.value() - 1) * target.settings.cycle.beats.value()
  spec has_passed = (old @beats).numerator.value() > entry * (old @beats).denominator.value()
  claim fails == (bar.value() > target.bars.value() or has_passed)

  // Whatever came before, it and the rest end exactly at the entry.
  claim if succeeds {
    @section == index
      and @beats.numerator.value() == entry * @beats.denominator.value()
      and @beats.is_sum_of(old @beats, result)
  }

  section = form.sections[index]
  name = name_of(section)
  if bar.compare(section.bars) > 0 {
    fail place.mistake("section {name} has no bar {bar}; its last is bar {section.bars}")
  }

  start =
    section.beats_before.add(fraction.subtract(bar, whole(1)).mul(section.settings.cycle.beats))
  if @beats.excess_over(start) is some(excess) {
    fail place.mistake("the player is already {in_beats(excess)} past this point in section {name}")
  }

  ticks = fraction.subtract(start.mul(@beats.denominator), @beats.numerator)
  rest = Fraction { numerator: ticks, denominator: @beats.denominator }
  @section = index
  @beats = Fraction { numerator: start, denominator: whole(1) }
  rest
}

fn name_of(section: Section) -> Str { section.name else panic("a listed section has a name") }

fn in_beats(length: Fraction) -> Text {
  if length.numerator.compare(length.denominator) > 0 { "{length} beats" } else { "{length} beat" }
}
