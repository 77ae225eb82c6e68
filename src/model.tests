// Lengths, pitches and melodies for the read-back test. It uses none of the program's own, so that
// it shares no mistake with them.
import big { Nat }

// In lowest terms.
pub data Ratio { top: Nat, bottom: Nat }

fn quotient(dividend: Nat, divisor: Nat) -> Nat {
  dividend.div_rem(divisor)?.quotient else panic("nothing is divided by zero")
}

fn lowest_terms(top: Nat, bottom: Nat) -> Ratio {
  common = top.gcd(bottom)
  Ratio { top: quotient(top, common), bottom: quotient(bottom, common) }
}

pub fn ratio(top: Int, bottom: Int = 1) -> Ratio {
  lowest_terms(Nat.from_u64(u64(top)), Nat.from_u64(u64(bottom)))
}

// Reads a ratio such as "3" or "2/3".
pub fn parse_ratio(text: Str) -> Ratio {
  (top, bottom) = text.cut('/')
  lowest_terms(parse_nat(top), parse_nat(bottom else "1"))
}

fn parse_nat(digits: Str) -> Nat { Nat.parse_decimal(digits) else panic("these are digits") }

pub fn Ratio.plus(self, other: Ratio) -> Ratio {
  lowest_terms(@top.mul(other.bottom).add(other.top.mul(@bottom)), @bottom.mul(other.bottom))
}

pub fn Ratio.minus(self, other: Ratio) -> Ratio {
  top = @top.mul(other.bottom).checked_sub(other.top.mul(@bottom)) else panic("it's the larger")
  lowest_terms(top, @bottom.mul(other.bottom))
}

pub fn Ratio.over(self, other: Ratio) -> Ratio {
  lowest_terms(@top.mul(other.bottom), @bottom.mul(other.top))
}

pub fn Ratio.exceeds(self, other: Ratio) -> Bool {
  @top.mul(other.bottom).compare(other.top.mul(@bottom)) > 0
}

pub fn Ratio.is_whole(self) -> Bool { @bottom.to_u64() == 1 }

pub fn Ratio.floor(self) -> Int {
  Int(quotient(@top, @bottom).to_u64() else panic("no score is that long"))
}

pub fn Ratio.ceil(self) -> Int {
  @floor() + if @is_whole() { 0 } else { 1 }
}

pub Ratio is Shown {
  fn text(self) -> Text {
    if @is_whole() { "{@top}" } else { "{@top}/{@bottom}" }
  }
}

// A pitch, counted up from C0, or the distance between two.
pub data Tone { letters: Int, semitones: Int }

pub const major = [0, 2, 4, 5, 7, 9, 11]

pub fn Tone.plus(self, other: Tone) -> Tone {
  Tone { letters: @letters + other.letters, semitones: @semitones + other.semitones }
}

pub fn Tone.minus(self, other: Tone) -> Tone {
  Tone { letters: @letters - other.letters, semitones: @semitones - other.semitones }
}

pub fn number(text: Str) -> Int { text.trim().to_int() else panic("there's a number here") }

pub fn tone_of(name: Str) -> Tone {
  letter = "CDEFGAB".bytes.find(name[0]) else panic("a note starts with its letter")
  octave = number(name[1..].replace("#", "").replace("b", ""))
  Tone {
    letters: 7 * octave + letter,
    semitones: 12 * octave + major[letter] + name.count("#") - name.count("b"),
  }
}

pub fn Tone.without_octave(self) -> Text {
  letter = @letters.floor_mod(7)
  sharps = @semitones - 12 * @letters.floor_div(7) - major[letter]
  "{"CDEFGAB"[letter..letter + 1]}{"#".repeat(sharps)}{"b".repeat(-sharps)}"
}

pub Tone is Shown {
  fn text(self) -> Text { "{@without_octave()}{@letters.floor_div(7)}" }
}

// A press is counted from its section's home note. A bare step may be missing from the scale. A
// player waits for an `at`.
pub type Action = press(Tone) | missing(Int) | rest | wait | hold | bar_check

// The place is its line and column in the score, as in "7:15". It's empty if that isn't known.
pub data Stroke { action: Action, beats: Ratio, place: Text = "", section: Size = 0 }

pub fn total(strokes: [Stroke]) -> Ratio {
  var sum = ratio(0)
  for stroke in strokes { sum = sum.plus(stroke.beats) }
  sum
}

pub data Played { above_home: Tone, section: Size, start: Ratio, end: Ratio, place: Text }

pub fn perform(strokes: [Stroke]) -> List<Played> {
  var played = List<Played>(), now = ratio(0), is_sounding = false
  for stroke in strokes {
    end = now.plus(stroke.beats)
    if stroke.action is :press(above_home) {
      played.push(Played {
        above_home,
        section: stroke.section,
        start: now,
        end,
        place: stroke.place,
      })
    }

    if stroke.action is not :hold | :bar_check { is_sounding = stroke.action is :press(_) }
    if is_sounding { played[played.size - 1].end = end }
    now = end
  }

  played
}
