// Reads the top of a score: its title, its settings and its sections.
import unicode
import ./cycle { Cycle }
import ./form { Settings, Tempo }
import ./fraction { Positive }
import ./limits
import ./pitch { Pitch }
import ./plan { Listing, Plan }
import ./scale { Scale, Step }
import ./source { Line, Place, Token }
import ./values { parse_pitch, parse_positive, set_once }

pub data Outline { title: Text?, plan: Plan }

// Leaves the lines from the first phrase or player on.
pub fn parse(edit lines: Deque<Line>, end: Place) -> Outline {
  var title: Text? = none, given = Given {}
  loop {
    var line = next_setting(edit lines) else break
    keyword = line.next()
    if keyword.text == "title" {
      set_once(edit title, line.rest("a title"), keyword)
    } else {
      given.parse(keyword, edit line, "`title`, {section_keywords}")
    }

    line.expect_end()
  }

  settings = given.in_full(lines.first()?.place() else end)
  if not begins_section(lines) { return Outline { title, plan: :open_ended(settings) } }
  Outline { title, plan: :sections(parse_sections(edit lines, settings)) }
}

fn begins_section(lines: Deque<Line>) -> Bool {
  lines.first() is some(line) and line.peek().text == "section"
}

fn parse_sections(edit lines: Deque<Line>, take settings: Settings) -> Listing {
  var listing = Listing {}
  while begins_section(lines) {
    var line = lines.pop_front() else panic("there's a first line")
    line.expect_token("section")
    name = line.next()
    if not name.is_letters_and_digits() { fail name.unexpected("a name of letters and digits") }
    key = unicode.name_key(name.text)
    if listing.indexes.has(key) {
      fail name.place.mistake("there's already a section named {name.text}")
    }

    listing.indexes[key] = listing.form.sections.size

    bars = parse_positive(edit line)
    if not line.eat("bars") and not line.eat("bar") {
      fail line.peek().unexpected("`bar` or `bars`")
    }

    line.expect_end()
    parse_changes(edit lines, edit settings)

    // Once the first player is sure to be refused, the other sections are only read. Each might
    // otherwise copy a huge cycle.
    if limits.allows_one_part_of(listing.form.beats) { listing.form.add(name.text, settings, bars) }
  }

  listing
}

// Reads the settings that one section gives.
fn parse_changes(edit lines: Deque<Line>, edit settings: Settings) {
  var given = Given {}
  loop {
    var line = next_setting(edit lines) else break
    keyword = line.next()
    if keyword.text == "title" {
      fail keyword.place.mistake("`title` has to come before the sections")
    }

    given.parse(keyword, edit line, section_keywords)
    line.expect_end()
  }

  if given.home is some(home) { settings.home = home }
  if given.scale is some(scale) { settings.scale = scale }
  if given.cycle is some(cycle) { settings.cycle = cycle }
  if given.tempo is some(tempo) { settings.tempo = tempo }
}

const section_keywords = "`home`, `scale`, `cycle`, `tempo`, `section`, `phrase` or `player`"

fn next_setting(edit lines: Deque<Line>) -> Line? {
  keyword = (try lines.first()).peek()
  if keyword.text is "section" | "phrase" | "player" | "written" | "range" | "play" | "at" {
    return none
  }

  lines.pop_front()
}

// The settings that have been given in one place.
type Given { home: Pitch? = none, scale: Scale? = none, cycle: Cycle? = none, tempo: Tempo? = none }

fn Given.parse(edit self, keyword: Token, edit line: Line, expected: Str) {
  match keyword.text {
    "home" => set_once(edit @home, parse_pitch(edit line), keyword)
    "scale" => set_once(edit @scale, parse_scale(edit line), keyword)
    "cycle" => set_once(edit @cycle, parse_cycle(edit line), keyword)
    "tempo" => set_once(edit @tempo, parse_tempo(edit line), keyword)
    else => fail keyword.unexpected(expected)
  }
}

fn Given.in_full(self, place: Place) -> Settings {
  Settings {
    home: @home else fail place.mistake("the score has to begin with a home note, as in `home D4`"),
    scale: @scale
      else fail place.mistake("the score has to begin with a scale, as in `scale 1 2 3 5 6`"),
    cycle: @cycle
      else fail place.mistake("the score has to begin with a cycle, as in `cycle 4+2+2`"),
    tempo: @tempo,
  }
}

fn parse_scale(edit line: Line) -> Scale {
  place = line.place()
  var steps = List<Step>()
  while not line.is_at_end() {
    token = line.next()
    steps.push(
      Step.parse(token.text) else fail token.unexpected("a step such as `2`, `b3` or `#4`")
    )
  }

  Scale.of_steps(steps) else fail place.mistake("expected steps in rising order, each at most once")
}

fn parse_cycle(edit line: Line) -> Cycle {
  var groups = List<Positive>()
  loop {
    groups.push(parse_positive(edit line))
    if not line.eat("+") { return Cycle(groups) }
  }
}

fn parse_tempo(edit line: Line) -> Tempo {
  token = line.next()
  if token.text.parse_digits(10) is some(number) and Tempo.of(number) is some(tempo) {
    return tempo
  }

  fail token.unexpected("a whole number from 1 to 999")
}
