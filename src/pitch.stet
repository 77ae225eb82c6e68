// Spelled pitches, and the intervals between them.

pub table Letter | symbol: Str | above_c: Int {
  c              | "C"         | 0
  d              | "D"         | 2
  e              | "E"         | 4
  f              | "F"         | 5
  g              | "G"         | 7
  a              | "A"         | 9
  b              | "B"         | 11
}

// Middle C is C4. Flats are negative sharps. The octave belongs to the letter, so B#3 sounds as C4.
pub data Pitch { letter: Letter, sharps: Int, octave: Int }

// A distance upward. Counting letters as well as semitones is what tells F# from Gb.
pub data Interval { letters: Int, semitones: Int }

// The MIDI number of the piano key that sounds a pitch. It doesn't use Letter's table, so that the
// claims check that too.
pub spec fn piano_key(pitch: Pitch) -> Int {
  black_keys_below = if Int(pitch.letter) <= 2 { Int(pitch.letter) } else { Int(pitch.letter) - 1 }
  12 * (pitch.octave + 1) + Int(pitch.letter) + black_keys_below + pitch.sharps
}

// Counts the lines and spaces up to a pitch.
pub spec fn staff_position(pitch: Pitch) -> Int { 7 * pitch.octave + Int(pitch.letter) }

pub fn Interval.plus_octaves(self, octaves: Int) -> Interval {
  Interval { letters: @letters + 7 * octaves, semitones: @semitones + 12 * octaves }
}

fn Pitch.letters_above_c0(self) -> Int { 7 * @octave + Int(@letter) }

fn Pitch.semitones_above_c0(self) -> Int { 12 * @octave + @letter.above_c + @sharps }

pub fn Pitch.interval_to(self, other: Pitch) -> Interval {
  claim result.semitones == piano_key(other) - piano_key(self)
  claim result.letters == staff_position(other) - staff_position(self)

  Interval {
    letters: other.letters_above_c0() - @letters_above_c0(),
    semitones: other.semitones_above_c0() - @semitones_above_c0(),
  }
}

pub fn Pitch.raised_by(self, interval: Interval) -> Pitch {
  claim piano_key(result) == piano_key(self) + interval.semitones
  claim staff_position(result) == staff_position(self) + interval.letters

  letters = @letters_above_c0() + interval.letters
  natural = Pitch {
    letter: Letter.all[letters.floor_mod(7)],
    sharps: 0,
    octave: letters.floor_div(7),
  }

  Pitch { ..natural, sharps: interval.semitones - @interval_to(natural).semitones }
}

// Compares by sound, whatever the spelling.
pub fn Pitch.is_below(self, other: Pitch) -> Bool {
  claim result == (piano_key(self) < piano_key(other))

  @semitones_above_c0() < other.semitones_above_c0()
}

// The name without its octave, such as "F#".
pub fn Pitch.note_name(self) -> Text {
  claim result.size == 1 + @sharps.abs() and result[0] == "CDEFGAB"[Int(@letter)]
  claim every sign in result.bytes[1..] {
    sign == if @sharps < 0 { 'b' } else { '#' }
  }

  sign = if @sharps < 0 { "b" } else { "#" }
  "{@letter.symbol}{sign.repeat(@sharps.abs())}"
}

pub Pitch is Shown {
  fn text(self) -> Text {
    claim result.bytes == @note_name().bytes + signed_decimal(@octave)

    "{@note_name()}{@octave}"
  }
}

pub table parse_accidental(text: Str) -> Int? {
  "bb"      => -2
  "b"       => -1
  "" or "n" => 0
  "#"       => 1
  "##"      => 2
  else      => none
}

// Reads a pitch such as "C4", "F#3" or "Bb2".
pub fn Pitch.parse(text: Str) -> Pitch? {
  letter = try Letter.all.first_where(letter => text.starts_with(letter.symbol))
  octave = try (try text.bytes.last()).to_digit(10)
  sharps = try parse_accidental(try text.slice(1, text.size - 1))
  Pitch { letter, sharps, octave }
}
