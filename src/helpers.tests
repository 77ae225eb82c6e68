// Helpers that several modules' tests share.
import ./pitch { Pitch }

pub fn named(name: Str) -> Pitch { Pitch.parse(name) else panic("the test misspelled a pitch") }
