import ./helpers { named, scale_of }
import ./pitch { Letter }

// The home note that's written for an instrument whose C4 sounds as this pitch.
fn home_for(c4_sounds: Str, home: Str, steps: Str = "1 2 3 4 5 6 7") -> Text {
  transposition = Transposition { written: named("C4"), sounds: named(c4_sounds) }
  "{transposition.written_home(named(home), scale_of(steps))}"
}

test "the usual instruments read what the orchestration books say" {
  expect home_for("C4", "Eb4") == "Eb4"  // Flute
  expect home_for("C5", "Eb5") == "Eb4"  // Piccolo
  expect home_for("Bb3", "Eb4") == "F4"  // Clarinet in Bb
  expect home_for("A3", "E4") == "G4"    // Clarinet in A
  expect home_for("F3", "Eb4") == "Bb4"  // Horn
  expect home_for("Eb3", "Eb4") == "C5"  // Alto saxophone
  expect home_for("Bb2", "Eb3") == "F4"  // Tenor saxophone
  expect home_for("C3", "E2") == "E3"    // Guitar
}

test "a transposed key is respelled if that saves accidentals" {
  expect home_for("Bb3", "F#4") == "Ab4"
  expect home_for("Eb3", "D#3") == "C4"
  expect home_for("A3", "Ab3") == "B3"
  expect home_for("Bb3", "F#4", "1 2 b3 4 5 b6 b7") == "G#4"
}

test "a player isn't handed a key that nobody reads" {
  expect home_for("Bb2", "Eb3", "1 bb3 4 5 bb7") == "F4"  // And not E#.
  expect home_for("A3", "Ab3", "1 2 3 #4 5 6 7") == "B3"  // And not Cb.
}

test "a natural home note is kept, even where another would save accidentals" {
  expect home_for("Bb3", "Eb4", "1 b2 bb3 4 5 b6 bb7") == "F4"  // Kanakangi
  expect home_for("Bb3", "A3", "1 #2 3 #4 5 #6 7") == "B3"      // Rasikapriya
}

test "a double flat or sharp is passed over, unless all three spellings are awkward" {
  expect home_for("A3", "Gb4", "1 #2 3 #4 5 #6 7") == "A4"      // And not Bbb.
  expect home_for("Bb3", "E#4", "1 b2 bb3 4 5 b6 bb7") == "G4"  // And not F##.
  expect home_for("C#4", "Abb4") == "Gb4"                       // And not Abbb.
  expect home_for("Cbb4", "F##4") == "G##4"                     // The others are E##### and F####.
}

test "only an awkward neighbor would give a transposed key fewer accidentals" {
  steps = each("1 2 3 4 5 6 7", "1 b2 bb3 4 5 b6 bb7", "1 #2 3 #4 5 #6 7", "1 b3 4 b6 b7")
  home = "{each(Letter.all).symbol}{each("b", "", "#")}4"
  chosen = named(home_for(each("Bb3", "A3", "F3", "Eb3"), home, steps))
  neighbor = chosen.raised_by(Interval { letters: each(-1, 1), semitones: 0 })
  name = neighbor.note_name()
  expect printed_accidentals(chosen, steps) <= printed_accidentals(neighbor, steps)
    or name is "E#" | "B#" | "Cb" | "Fb"
    or name.size > 2
}

fn printed_accidentals(home: Pitch, steps: Str) -> Int {
  scale_of(steps).intervals.sum(step => home.raised_by(step).note_name().size - 1)
}

test "a tie keeps the exact spelling" {
  expect home_for("Bb3", "E4") == "F#4"
  expect home_for("A3", "Eb4") == "Gb4"
}

test "a part that stays in the arranger's key keeps his spelling" {
  expect home_for("C4", "G#3") == "G#3"
  expect home_for("C3", "G#3") == "G#4"
  expect home_for("C5", "Cb4") == "Cb3"
}

test "a range has both its ends, however they're spelled" {
  flute = Range { lowest: named("C4"), highest: named("C7") }
  expect flute.side_of(named(each("C4", "B#3", "C7", "Dbb7"))) is none
  expect flute.side_of(named("Cb4")) == :below
  expect flute.side_of(named("C#7")) == :above
}
