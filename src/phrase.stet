// Phrases, and the ways to join, repeat and squeeze them.
//
// All the lengths in a phrase are fractions of a beat over one denominator, `ticks_per_beat`, so
// they add up as whole numbers of ticks. A change of speed makes the ticks finer, and never rounds.
import big { Nat }
import ./fraction { Fraction, Positive, whole }
import ./pitch { Interval }
import ./source { Place }

// A note in a phrase, which may be played over any home note.
pub data Degree { above_home: Interval, place: Place }

pub type Sign =
  | note(Degree)
  | rest
  | gap               // The rest that an `at` adds, which no hold may lengthen.
  | hold(Place)       // Lengthens the note or rest before it, even one in another phrase.
  | bar_check(Place)  // Takes no time, and has to fall on a bar line.

pub data Event { sign: Sign, ticks: Nat } where ticks.is_zero() == (sign is :bar_check(_))

pub data Phrase { events: List<Event>, ticks_per_beat: Positive }

pub spec fn total_ticks(events: [Event]) -> Int { events.sum(event => event.ticks.value()) }

// The same signs in the same order, each with `factor` times the ticks.
spec fn is_multiplied(after: [Event], before: [Event], factor: Int) -> Bool {
  after.size == before.size and every at, event in before {
    after[at].sign == event.sign and after[at].ticks.value() == event.ticks.value() * factor
  }
}

// An event apart from its phrase. It lasts for `ticks / ticks_per_beat` beats.
pub spec data Timed { sign: Sign, ticks: Int, ticks_per_beat: Int }

pub spec fn timed(events: [Event], ticks_per_beat: Int) -> [Timed] {
  events.map(event => Timed { sign: event.sign, ticks: event.ticks.value(), ticks_per_beat })
}

pub spec fn Phrase.timed(self) -> [Timed] { timed(@events, @ticks_per_beat.value()) }

// The same signs in the same order, each for the same fraction of a beat.
pub spec fn is_same_music(first: [Timed], second: [Timed]) -> Bool {
  first.size == second.size and every at, event in first {
    event.sign == second[at].sign
      and event.ticks * second[at].ticks_per_beat == second[at].ticks * event.ticks_per_beat
  }
}

pub spec fn end_to_end(phrases: [Phrase]) -> [Timed] { phrases.flat_map(phrase => phrase.timed()) }

fn multiplied(events: [Event], factor: Positive) -> List<Event> {
  claim is_multiplied(result, events, factor.value())
  claim total_ticks(result) == total_ticks(events) * factor.value()

  var longer = List<Event>()
  for at, event in events {
    invariant is_multiplied(longer, events[..at], factor.value())

    longer.push(Event { ..event, ticks: event.ticks.mul(factor) })
  }

  longer
}

// A sign by itself lasts for one beat.
pub fn Phrase.single(sign: Sign) -> Phrase {
  claim result.events.size == 1 and result.events[0].sign == sign
  claim sign is :bar_check(_) or result.events[0].ticks == result.ticks_per_beat

  ticks = whole(if sign is :bar_check(_) { 0 } else { 1 })
  Phrase { events: [Event { sign, ticks }], ticks_per_beat: whole(1) }
}

pub fn Phrase.ticks(self) -> Nat {
  claim result.value() == total_ticks(@events)

  var total = Nat.zero()
  for event in @events { total = total.add(event.ticks) }

  total
}

// Counts the phrase in finer ticks. Each event is still the same fraction of a beat.
fn Phrase.events_over(self, ticks_per_beat: Positive) -> List<Event> {
  claim result.size == @events.size
  claim every at, event in @events {
    result[at].sign == event.sign
      and result[at].ticks.value() * @ticks_per_beat.value()
        == event.ticks.value() * ticks_per_beat.value()
  }

  multiplied(@events, fraction.divide_exactly(ticks_per_beat, @ticks_per_beat))
}

pub fn joined(phrases: [Phrase]) -> Phrase {
  claim is_same_music(result.timed(), end_to_end(phrases))

  var ticks_per_beat: Positive = whole(1)
  for phrase in phrases {
    ticks_per_beat = fraction.least_common_multiple(ticks_per_beat, phrase.ticks_per_beat)
  }

  var events = List<Event>()
  for at, phrase in phrases {
    invariant is_same_music(timed(events, ticks_per_beat.value()), end_to_end(phrases[..at]))

    events.append(phrase.events_over(ticks_per_beat))
  }

  Phrase { events, ticks_per_beat }
}

// Returns none if no list could hold that many events.
pub fn Phrase.repeated(take self, times: Size) -> Phrase? {
  claim (result is none) == ((old @events).size * times > Size.max_items())
  claim if result is some(repeated) {
    repeated.events == (old @events).repeat(times)
      and repeated.ticks_per_beat == old @ticks_per_beat
      and total_ticks(repeated.events) == times * total_ticks(old @events)
  }

  if (try @events.size.checked_mul(times)) > Size.max_items() { return none }
  Phrase { events: @events.repeat(times), ticks_per_beat: @ticks_per_beat }
}

pub fn Phrase.at_speed(self, speed: Fraction) -> Phrase {
  require not speed.numerator.is_zero()

  // Each length, times the speed, is the length that it was.
  claim result.events.size == @events.size
  claim every at, event in @events {
    result.events[at].sign == event.sign
      and result.events[at].ticks.value() * speed.numerator.value() * @ticks_per_beat.value()
        == event.ticks.value() * speed.denominator.value() * result.ticks_per_beat.value()
  }

  Phrase {
    events: multiplied(@events, speed.denominator),
    ticks_per_beat: @ticks_per_beat.mul(speed.numerator),
  }
}

// Squeezes or stretches the phrase to last this many beats. Returns none if it takes no time.
pub fn Phrase.fitted(self, beats: Fraction) -> Phrase? {
  require not beats.numerator.is_zero()
  claim (result is none) == (total_ticks(@events) == 0)
  claim if result is some(fitted) {
    total_ticks(fitted.events) * beats.denominator.value()
      == beats.numerator.value() * fitted.ticks_per_beat.value()
  }

  // It keeps its proportions.
  claim if result is some(fitted) {
    is_multiplied(fitted.events, @events, beats.numerator.value())
  }

  ticks = @ticks()
  if ticks.is_zero() { return none }
  Phrase {
    events: multiplied(@events, beats.numerator),
    ticks_per_beat: ticks.mul(beats.denominator),
  }
}

// A note is moved by whole octaves, in both its sound and its spelling. Other signs are left alone.
spec fn is_shifted(after: Sign, before: Sign, octaves: Int) -> Bool {
  :note(note) = before else return after == before
  after is :note(moved)
    and moved.place == note.place
    and moved.above_home.semitones == note.above_home.semitones + 12 * octaves
    and moved.above_home.letters == note.above_home.letters + 7 * octaves
}

pub fn Phrase.shift_octaves(edit self, octaves: Int) {
  claim @ticks_per_beat == old @ticks_per_beat and @events.size == (old @events).size
  claim every at, event in old @events {
    @events[at].ticks == event.ticks and is_shifted(@events[at].sign, event.sign, octaves)
  }

  for edit event in @events {
    if edit event.sign is :note(note) { note.above_home = note.above_home.plus_octaves(octaves) }
  }
}
