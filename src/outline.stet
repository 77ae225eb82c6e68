// Reads the top of a score: its title, its settings and its sections.
import unicode
import ./cycle { Cycle }
import ./form { Settings, Tempo }
import ./fraction { Positive }
import ./keywords { Block, Keyword, Setting }
import ./limits
import ./pitch { Pitch }
import ./plan { Listing, Plan }
import ./scale { Scale, Step }
import ./source { Line, Place, Token }
import ./values { parse_pitch, parse_positive, set_once }

pub data Outline { title: Text?, plan: Plan }

// Leaves the lines from the first phrase or player on.
pub fn parse(edit lines: Deque<Line>, end: Place) -> Outline {
  given = parse_block(edit lines, :top)
  (title, settings) = (given.title, given.in_full(lines.first()?.place() else end))
  if not begins_section(lines) { return Outline { title, plan: :open_ended(settings) } }
  Outline { title, plan: :sections(parse_sections(edit lines, settings)) }
}

fn begins_section(lines: Deque<Line>) -> Bool {
  lines.first() is some(line) and Keyword.parse(line.peek().text) is some(:section)
}

fn parse_sections(edit lines: Deque<Line>, take settings: Settings) -> Listing {
  var listing = Listing {}
  while begins_section(lines) {
    var line = after_keyword(edit lines)
    name = line.next()
    if not name.is_letters_and_digits() { fail name.unexpected("a name of letters and digits") }
    key = unicode.name_key(name.text)
    if listing.indexes.has(key) {
      fail name.place.mistake("there's already a section named {name.text}")
    }

    listing.indexes[key] = listing.form.sections.size

    bars = parse_positive(edit line)
    if not line.eat("bars") and not line.eat("bar") {
      fail line.peek().unexpected("`bar` or `bars`")
    }

    line.expect_end()
    parse_block(edit lines, :section).apply_to(edit settings)

    // Once the first player is sure to be refused, the other sections are only read. Each might
    // otherwise copy a huge cycle.
    if limits.allows_beats(listing.form.beats) { listing.form.add(name.text, settings, bars) }
  }

  listing
}

// The settings that have been given in one block.
type Given {
  title: Text? = none,
  home: Pitch? = none,
  scale: Scale? = none,
  cycle: Cycle? = none,
  tempo: Tempo? = none,
}

// Reads settings until a section or the music begins.
fn parse_block(edit lines: Deque<Line>, block: Block) -> Given {
  var given = Given {}
  loop {
    word = lines.first()?.peek() else return given
    keyword = Keyword.parse(word.text) else fail word.unexpected(block.expected_words())
    :setting(setting) = keyword else return given
    if not block.allows(setting) {
      fail word.place.mistake("`{word.text}` has to come before the sections")
    }

    var line = after_keyword(edit lines)
    given.parse(setting, word, edit line)
    line.expect_end()
  }
}

// Takes the next line, whose keyword has been looked at.
fn after_keyword(edit lines: Deque<Line>) -> Line {
  var line = lines.pop_front() else panic("there's a first line")
  _ = line.next()
  line
}

fn Given.parse(edit self, setting: Setting, word: Token, edit line: Line) {
  match setting {
    :title => set_once(edit @title, line.rest("a title"), word)
    :home => set_once(edit @home, parse_pitch(edit line), word)
    :scale => set_once(edit @scale, parse_scale(edit line), word)
    :cycle => set_once(edit @cycle, parse_cycle(edit line), word)
    :tempo => set_once(edit @tempo, parse_tempo(edit line), word)
  }
}

fn Given.apply_to(take self, edit settings: Settings) {
  if @home is some(home) { settings.home = home }
  if @scale is some(scale) { settings.scale = scale }
  if @cycle is some(cycle) { settings.cycle = cycle }
  if @tempo is some(tempo) { settings.tempo = tempo }
}

fn Given.in_full(self, place: Place) -> Settings {
  Settings {
    home: @home else fail place.mistake("the score has to begin with a home note, as in `home D4`"),
    scale: @scale
      else fail place.mistake("the score has to begin with a scale, as in `scale 1 2 3 5 6`"),
    cycle: @cycle
      else fail place.mistake("the score has to begin with a cycle, as in `cycle 4+2+2`"),
    tempo: @tempo,
  }
}

fn parse_scale(edit line: Line) -> Scale {
  place = line.place()
  var steps = List<Step>()
  while not line.is_at_end() {
    token = line.next()
    steps.push(
      Step.parse(token.text) else fail token.unexpected("a step such as `2`, `b3` or `#4`")
    )
  }

  Scale.of_steps(steps) else fail place.mistake("expected steps in rising order, each at most once")
}

fn parse_cycle(edit line: Line) -> Cycle {
  var groups = List<Positive>()
  loop {
    groups.push(parse_positive(edit line))
    if not line.eat("+") { return Cycle(groups) }
  }
}

fn parse_tempo(edit line: Line) -> Tempo {
  token = line.next()
  if token.text.parse_digits(10) is some(number) and Tempo.of(number) is some(tempo) {
    return tempo
  }

  fail token.unexpected("a whole number from 1 to 999")
}
