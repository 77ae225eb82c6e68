// The limits on a score's size, which keep a slip in a number from using up the memory.
import big { Nat }
import ./cycle { Cycle }
import ./fraction { Fraction, whole }
import ./source { Mistake, Place }

const max_signs = 2_000_000
const max_beats = 2_000_000

// What the lines so far come to. The beats are those of one part, with all its rests.
pub type Tally { signs: Nat, players: Size, beats: Nat }
  claim @signs.value() <= 2_000_000 and @players * @beats.value() <= 2_000_000

// For a score whose parts all last this many beats, whatever is played.
pub fn Tally.of_fixed_length(beats: Nat) -> Tally {
  claim result.signs.value() == 0 and result.players == 0 and result.beats == beats

  Tally { signs: Nat.zero(), players: 0, beats }
}

// For a score whose parts grow with its lines, by `reach`.
pub fn Tally.open_ended() -> Tally {
  claim result.signs.value() == 0 and result.players == 0 and result.beats.value() == 0

  Tally { signs: Nat.zero(), players: 0, beats: Nat.zero() }
}

// Whether the parts may come to this many beats in all.
pub fn allows_beats(beats: Nat) -> Bool {
  claim result == (beats.value() <= 2_000_000)

  beats.compare(whole(max_beats)) <= 0
}

pub fn Tally.add_signs(edit self, count: Nat, place: Place) {
  spec sum = (old @signs).value() + count.value()
  claim if sum <= 2_000_000 { succeeds and @signs.value() == sum } else { fails }
  claim self == Tally { ..old self, signs: @signs }

  signs = @signs.add(count)
  if signs.compare(whole(max_signs)) > 0 {
    limit = "{max_signs.with_commas()} steps, rests, holds and bar checks"
    fail place.mistake("this takes the score over its limit of {limit}")
  }

  @signs = signs
}

pub fn Tally.add_player(edit self, place: Place) {
  spec count = old @players + 1
  claim if count * @beats.value() <= 2_000_000 { succeeds and @players == count } else { fails }

  claim self == Tally { ..old self, players: @players }

  check_beats(@players + 1, @beats, place)
  @players += 1
}

// One of the parts now lasts this many beats.
pub fn Tally.reach(edit self, length: Fraction, cycle: Cycle, place: Place) {
  spec bars = length.numerator.value().ceil_div(cycle.bar_ticks(length.denominator))
  spec longest = max((old @beats).value(), bars * cycle.beats.value())
  claim if @players * longest <= 2_000_000 { succeeds and @beats.value() == longest } else { fails }
  claim self == Tally { ..old self, beats: @beats }

  beats = cycle.bar_count(length.numerator, length.denominator).mul(cycle.beats)
  if beats.compare(@beats) <= 0 { return }
  check_beats(@players, beats, place)
  @beats = beats
}

fn check_beats(players: Size, beats: Nat, place: Place) {
  if not allows_beats(whole(players).mul(beats)) {
    limit = "{max_beats.with_commas()} beats in all"
    fail place.mistake("this takes the parts over their limit of {limit}")
  }
}
