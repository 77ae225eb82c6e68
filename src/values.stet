// Reads and keeps the values that several kinds of line have.
import big { Nat }
import system
import ./fraction { Positive }
import ./pitch { Pitch }
import ./source { Line, Token }

pub fn parse_positive(edit line: Line) -> Positive {
  token = line.next()
  if Nat.parse_decimal(token.text, system.no_limit) is some(number) and not number.is_zero() {
    return number
  }

  fail token.unexpected("a whole number above 0")
}

pub fn parse_pitch(edit line: Line) -> Pitch {
  token = line.next()
  Pitch.parse(token.text) else fail token.unexpected("a pitch such as `C4`, `F#3` or `Bb2`")
}

pub fn set_once<T>(edit setting: T?, take value: T, keyword: Token) {
  if setting is not none {
    fail keyword.place.mistake("`{keyword.text}` is given twice")
  }

  setting = value
}
