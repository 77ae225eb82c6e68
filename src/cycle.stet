// The beat cycle, which is one bar, and positions in it.
import big { Nat }
import ./fraction { Fraction, Positive, whole }

// The beats in each group of the cycle, such as 4+2+2 for Adi tala. It may be of any length, since
// the limit is on the bars that are played.
pub type Cycle { pub readonly groups: List<Positive>, pub readonly beats: Positive }
  claim @beats.value() == @groups.sum(group => group.value())

pub fn Cycle.new(groups: [Positive]) -> Cycle {
  require not groups.is_empty()
  claim result.groups == groups

  var beats = Nat.zero()
  for group in groups { beats = beats.add(group) }

  Cycle { groups, beats }
}

pub Cycle is Shown {
  fn text(self) -> Text {
    beats = if @beats == whole(1) { "1 beat" } else { "{@beats.decimal().with_commas()} beats" }
    if @groups.size == 1 { return beats }
    "{beats} ({@groups.map(group => "{group}").join("+")})"
  }
}

// The whole bars, then the whole beats, and then the part of a beat that have gone by.
pub data Position { bars: Nat, beats: Nat, within_beat: Fraction }

pub spec fn Cycle.bar_ticks(self, ticks_per_beat: Positive) -> Int {
  @beats.value() * ticks_per_beat.value()
}

// Counting out the position's bars, beats and part of a beat takes just this many ticks.
pub spec fn Position.is_at(self, ticks: Int, cycle: Cycle, ticks_per_beat: Positive) -> Bool {
  beats = @bars.value() * cycle.beats.value() + @beats.value()
  @beats.value() < cycle.beats.value()
    and @within_beat.denominator == ticks_per_beat
    and @within_beat.numerator.value() < ticks_per_beat.value()
    and beats * ticks_per_beat.value() + @within_beat.numerator.value() == ticks
}

pub fn Cycle.position(self, ticks: Nat, ticks_per_beat: Positive) -> Position {
  claim result.is_at(ticks.value(), self, ticks_per_beat)
  claim result.is_on_bar_line() == (ticks.value() % @bar_ticks(ticks_per_beat) == 0)

  beats = fraction.divide(ticks, ticks_per_beat)
  bars = fraction.divide(beats.quotient, @beats)
  spec into_bar = bars.remainder.value() * ticks_per_beat.value() + beats.remainder.value()
  proof big.division_is_unique(
    ticks.value(),
    @bar_ticks(ticks_per_beat),
    bars.quotient.value(),
    into_bar,
  )
  Position {
    bars: bars.quotient,
    beats: bars.remainder,
    within_beat: Fraction { numerator: beats.remainder, denominator: ticks_per_beat },
  }
}

// Counts a bar that's only begun.
pub fn Cycle.bar_count(self, ticks: Nat, ticks_per_beat: Positive) -> Nat {
  claim result.value() == ticks.value().ceil_div(@bar_ticks(ticks_per_beat))

  end = @position(ticks, ticks_per_beat)
  if end.is_on_bar_line() { end.bars } else { end.bars.add(whole(1)) }
}

pub fn Position.is_on_bar_line(self) -> Bool {
  @beats.is_zero() and @within_beat.numerator.is_zero()
}

pub Position is Shown {
  fn text(self) -> Text {
    // Musicians count bars and beats from 1.
    spec counted =
      "bar ".bytes + decimal(@bars.value() + 1) + ", beat ".bytes + decimal(@beats.value() + 1)
    claim if @within_beat.numerator.value() == 0 {
      result.bytes == counted
    } else {
      result.bytes == counted + " + {@within_beat}".bytes
    }

    beat = "bar {@bars.add(whole(1))}, beat {@beats.add(whole(1))}"
    if @within_beat.numerator.is_zero() { beat } else { "{beat} + {@within_beat}" }
  }
}

expect "{Cycle([1].map(whole))}" == "1 beat"
expect "{Cycle([4, 2, 2].map(whole))}" == "8 beats (4+2+2)"
expect "{Cycle([3, 4].map(whole)).position(whole(0), whole(6))}" == "bar 1, beat 1"
expect "{Cycle([3, 4].map(whole)).position(whole(58), whole(6))}" == "bar 2, beat 3 + 2/3"
