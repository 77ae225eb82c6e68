// Instruments, and what their players have to read to sound the arranger's pitches.
import ./pitch { Interval, Pitch, piano_key, staff_position }
import ./scale { Scale }

// Both ends are inside it.
pub data Range { lowest: Pitch, highest: Pitch }

pub Range is Shown {
  fn text(self) -> Text { "{@lowest} to {@highest}" }
}

// One example fixes a transposition: a clarinet in Bb reads C4, and sounds Bb3.
pub data Transposition { written: Pitch, sounds: Pitch }

const middle_c = Pitch { letter: :c, sharps: 0, octave: 4 }

pub const concert_pitch = Transposition { written: middle_c, sounds: middle_c }

// The piano key that's heard when the player reads this pitch.
pub spec fn Transposition.key_heard(self, written: Pitch) -> Int {
  piano_key(@sounds) + (piano_key(written) - piano_key(@written))
}

pub fn Transposition.to_sounding(self, written: Pitch) -> Pitch {
  claim piano_key(result) == @key_heard(written)

  written.raised_by(@written.interval_to(@sounds))
}

// The pitch sounds as the home note, and is at most one letter from where the transposition puts
// it.
spec fn Transposition.spells_home(self, home: Pitch, written: Pitch) -> Bool {
  letters = staff_position(@written) - staff_position(@sounds)
  respelling = staff_position(written) - staff_position(home) - letters
  @key_heard(written) == piano_key(home) and -1 <= respelling <= 1
}

// Players know a white key by its letter, and a black one as one sharp or flat.
spec fn has_usual_name(pitch: Pitch) -> Bool {
  is_black = piano_key(pitch).floor_mod(12) is 1 | 3 | 6 | 8 | 10
  pitch.sharps.abs() == if is_black { 1 } else { 0 }
}

// A part that's only some octaves away keeps the arranger's spelling. Any other has a usual name
// for its home note, unless no spelling has one.
pub spec fn Transposition.may_write_home(self, home: Pitch, written_home: Pitch) -> Bool {
  is_octaves = @written.letter == @sounds.letter and @written.sharps == @sounds.sharps
  @spells_home(home, written_home)
    and if is_octaves {
      written_home.letter == home.letter and written_home.sharps == home.sharps
    } else {
      has_usual_name(written_home) or every other: Pitch {
        if @spells_home(home, other) { not has_usual_name(other) }
      }
    }
}

// The home note as the player reads it. A part that changes key moves to the letter below or above
// if that's easier to read, so that nobody is handed G# major in place of Ab major.
pub fn Transposition.written_home(self, home: Pitch, scale: Scale) -> Pitch {
  claim @may_write_home(home, result)

  exact = home.raised_by(@sounds.interval_to(@written))
  if exact.letter == home.letter and exact.sharps == home.sharps { return exact }

  var best = exact
  for letters in [-1, 1] {
    respelled = exact.raised_by(Interval { letters, semitones: 0 })
    if difficulty(respelled, scale) < difficulty(best, scale) { best = respelled }
  }

  best
}

// An awkward home note is worse than any number of accidentals in the scale.
fn difficulty(home: Pitch, scale: Scale) -> (Bool, Int) {
  (is_awkward(home), scale.intervals.sum(interval => home.raised_by(interval).sharps.abs()))
}

fn is_awkward(home: Pitch) -> Bool {
  claim result == not has_usual_name(home)

  home.sharps.abs() > 1 or (home.letter, home.sharps) is (:e | :b, 1) | (:c | :f, -1)
}

pub type Side = below | above

// Returns none for a pitch that's in the range.
pub fn Range.side_of(self, pitch: Pitch) -> Side? {
  claim (result == :below) == (piano_key(pitch) < piano_key(@lowest))
  claim (result is none) == (piano_key(@lowest) <= piano_key(pitch) <= piano_key(@highest))

  if pitch.is_below(@lowest) { return :below }
  if @highest.is_below(pitch) { :above } else { none }
}

// The range is at sounding pitch.
pub data Instrument { transposition: Transposition, range: Range }
