// A score either lists its sections or has none. This has every way in which that changes how it's
// read. Either kind ends up with a form, so the later steps treat them alike.
import big { Nat }
import unicode
import ./cycle { Cycle }
import ./form { Form, Settings }
import ./limits { Tally }
import ./passage { Extent }
import ./phrase
import ./player { Player }
import ./progress { Progress }
import ./shorthand { KnownScale }
import ./source { Place, Token }

pub type Plan =
  | sections(Listing)     // The sections fix the length of the piece.
  | open_ended(Settings)  // It's all one stretch, which lasts as long as its longest melody.

// The indexes are those of the form's sections, by keys that ignore the names' case.
pub data Listing { form: Form = Form.new(), indexes: Map<Text, Size> = Map() }

pub data FoundSection { form: read Form, index: Size }

pub fn Plan.find_section(self, name: Token) -> FoundSection {
  if not name.is_letters_and_digits() { fail name.unexpected("a section's name") }
  if self is :sections(listing)
      and listing.indexes.get(unicode.name_key(name.text)) is some(index) {
    return FoundSection { form: listing.form, index }
  }

  fail name.place.mistake("the score has no section named {name.text}")
}

// An open-ended score's one stretch counts as section 0.
pub fn Plan.section_count(self) -> Size {
  match self {
    :sections(listing) => listing.form.sections.size
    :open_ended(_) => 1
  }
}

pub fn Plan.settings_in(self, section: Size) -> read Settings {
  match self {
    :sections(listing) => listing.form.sections[section].settings
    :open_ended(settings) => settings
  }
}

pub fn Plan.scale_in(self, section: Size) -> KnownScale {
  match self {
    :sections(listing) => {
      listed = listing.form.sections[section]
      KnownScale { scale: listed.settings.scale, section_name: listed.name }
    }
    :open_ended(settings) => KnownScale { scale: settings.scale, section_name: none }
  }
}

// The scale that a phrase will be played in, if that's known where it's defined.
pub fn Plan.scale_for_phrases(self) -> KnownScale? {
  match self {
    :sections(_) => none
    :open_ended(_) => @scale_in(0)
  }
}

pub fn Plan.new_tally(self) -> Tally {
  match self {
    :sections(listing) => Tally.of_fixed_length(listing.form.beats)
    :open_ended(_) => Tally.open_ended()
  }
}

// Moves a player on by a `play` line, and counts that toward the limits.
pub fn Plan.count_line(
  self,
  line: Extent,
  edit progress: Progress,
  edit tally: Tally,
  place: Place,
) {
  // A line is held to its section's end if, and only if, the score has sections.
  claim (Progress.advance_within called) == (self is :sections(_))

  cycle = @settings_in(progress.section).cycle
  match self {
    :sections(listing) => {
      progress.advance_within(line.beats_in(cycle), listing.form, place)
      tally.add_signs(line.signs, place)
    }
    :open_ended(_) => {
      progress.advance(line.beats_in(cycle))
      tally.add_signs(line.signs, place)
      tally.reach(progress.beats, cycle, place)
    }
  }
}

pub fn Plan.into_form(take self, players: [Player]) -> Form {
  claim every player in players { player.ends_within(result) }

  match take self {
    :sections(listing) => {
      check_melodies_fit(players, listing.form)
      listing.form
    }
    :open_ended(settings) => form_to_fit(players, settings)
  }
}

// A line that ran past its section has been refused. But that went by how the line was measured,
// which isn't proved to agree with its notes, so this makes sure that no note will be cut off.
fn check_melodies_fit(players: [Player], form: Form) {
  claim every player in players { player.ends_within(form) }

  for player in players {
    if player.melody.ticks().compare(form.beats.mul(player.melody.ticks_per_beat)) > 0 {
      panic("a melody ends within the score's last bar")
    }
  }
}

// Counts a bar that's only begun.
spec fn bars_for(player: Player, cycle: Cycle) -> Int {
  phrase.total_ticks(player.melody.events).ceil_div(cycle.bar_ticks(player.melody.ticks_per_beat))
}

// The longest melody needs just this many bars.
spec fn is_longest(count: Int, players: [Player], cycle: Cycle) -> Bool {
  (every player in players { bars_for(player, cycle) <= count })
    and (count == 0 or any player in players { bars_for(player, cycle) == count })
}

fn form_to_fit(players: [Player], settings: Settings) -> Form {
  claim result.sections.size == 1 and result.sections[0].settings == settings
  claim is_longest(result.bars.value(), players, settings.cycle)
  claim result.sections[0].name is none and every player in players { player.ends_within(result) }

  var longest = Nat.zero()
  for at, player in players {
    invariant is_longest(longest.value(), players[..at], settings.cycle)

    needed = settings.cycle.bar_count(player.melody.ticks(), player.melody.ticks_per_beat)
    if needed.compare(longest) > 0 { longest = needed }
  }

  prove every player in players {
    phrase.total_ticks(player.melody.events)
      <= longest.value() * settings.cycle.bar_ticks(player.melody.ticks_per_beat)
  }

  Form.without_sections(settings, longest)
}
