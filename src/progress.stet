// Follows a player through the sections, as the score's lines are read.
import ./form { Form }
import ./fraction { Fraction }
import ./source { Mistake, Place }

// The section that the player's next line belongs to, and the beats since the piece began.
pub type Progress { pub readonly section: Size, pub readonly beats: Fraction }

pub fn Progress.new() -> Progress { Progress { section: 0, beats: Fraction.of_whole(0) } }

// A section with no name has no end to run past, since it's made to fit the longest part.
pub fn Progress.play(edit self, length: Fraction, form: Form, place: Place) {
  claim @section == old @section and @beats.is_sum_of(old @beats, length)
  claim if form.sections.get(@section) is some(section) {
    end = section.beats_before.value() + section.beats()
    fails
      == (section.name is not none and @beats.numerator.value() > end * @beats.denominator.value())
  }

  @beats = @beats.plus(length)
  section = form.sections[@section]
  name = section.name else return
  if @beats.excess_over(section.end()) is some(excess) {
    unit = if excess.numerator.compare(excess.denominator) > 0 { "beats" } else { "beat" }
    fail place.mistake("this line runs {excess} {unit} past the end of section {name}")
  }
}
