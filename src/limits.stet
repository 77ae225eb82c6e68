// The limits on a score's size, which keep a slip in a number from using up the memory.
import big { Nat }
import ./cycle { Cycle }
import ./fraction { Fraction, whole }
import ./source { Mistake, Place }

const max_signs = 2_000_000
const max_beats = 2_000_000

// What the lines so far come to. The bars are those of the longest part.
pub type Tally { cycle: Cycle, signs: Nat, players: Size, bars: Nat }
  claim @signs.value() <= 2_000_000 and @beats_for(@players, @bars.value()) <= 2_000_000

spec fn Tally.beats_for(self, players: Int, bars: Int) -> Int {
  players * bars * @cycle.beats.value()
}

pub fn Tally.new(cycle: Cycle) -> Tally {
  Tally { cycle, signs: Nat.zero(), players: 0, bars: Nat.zero() }
}

pub fn Tally.add_signs(edit self, count: Nat, place: Place) {
  spec sum = (old @signs).value() + count.value()
  claim if sum <= 2_000_000 { succeeds and @signs.value() == sum } else { fails }
  claim self == Tally { ..old self, signs: @signs }

  signs = @signs.add(count)
  if signs.compare(whole(max_signs)) > 0 {
    limit = "{max_signs.with_commas()} steps, rests, holds and bar checks"
    fail place.mistake("this takes the score over its limit of {limit}")
  }

  @signs = signs
}

pub fn Tally.add_player(edit self, place: Place) {
  spec count = old @players + 1
  claim if @beats_for(count, @bars.value()) <= 2_000_000 {
    succeeds and @players == count
  } else {
    fails
  }

  claim self == Tally { ..old self, players: @players }

  @check_beats(@players + 1, @bars, place)
  @players += 1
}

// One of the parts now lasts this many beats.
pub fn Tally.reach(edit self, length: Fraction, place: Place) {
  spec needed = length.numerator.value().ceil_div((old @cycle).bar_ticks(length.denominator))
  spec longest = max((old @bars).value(), needed)
  claim if @beats_for(@players, longest) <= 2_000_000 {
    succeeds and @bars.value() == longest
  } else {
    fails
  }

  claim self == Tally { ..old self, bars: @bars }

  bars = @cycle.bar_count(length.numerator, length.denominator)
  if bars.compare(@bars) <= 0 { return }
  @check_beats(@players, bars, place)
  @bars = bars
}

fn Tally.check_beats(self, players: Size, bars: Nat, place: Place) {
  if whole(players).mul(bars).mul(@cycle.beats).compare(whole(max_beats)) > 0 {
    limit = "{max_beats.with_commas()} beats in all"
    fail place.mistake("this takes the parts over their limit of {limit}")
  }
}
