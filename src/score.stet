// Reads a score: its outline, and then its phrases and players, with one statement on each line.
import unicode
import ./form { Form }
import ./fraction { whole }
import ./instrument { Instrument, Range, Transposition }
import ./keywords { Keyword, Music }
import ./limits { Tally }
import ./outline { Outline }
import ./passage { Passage }
import ./phrase { Phrase, end_to_end, is_same_music }
import ./pitch { piano_key }
import ./plan { Plan }
import ./player { Player }
import ./progress { Progress }
import ./segments { Play, Segment }
import ./shorthand { Context }
import ./source { Line, Mistake, Place, Token }
import ./values { parse_pitch, parse_positive, set_once }

pub type Score {
  pub readonly title: Text?,
  pub readonly form: Frozen<Form>,
  pub readonly players: List<Player>,
}
  claim every player in @players { player.ends_within(@form) }

pub fn parse(text: Str) -> Score {
  var lines = source.statements(text)
  end = lines.last()?.place() else Place { line: 1, column: 1 }
  Outline { title, plan } = outline.parse(edit lines, end)
  players = parse_players(edit lines, plan)
  if players.is_empty() { fail end.mistake("the score has no `player`") }

  Score { title, form: Frozen.of(plan.into_form(players)), players }
}

// A player whose lines are still being read.
type Draft {
  name: Text,
  place: Place,
  transposition: Transposition? = none,
  range: DeclaredRange? = none,
  segments: List<Segment> = [],
  progress: Progress = Progress.new(),
}

type DeclaredRange = sounding(Range) | written(Range)

fn parse_players(edit lines: Deque<Line>, plan: Plan) -> List<Player> {
  var phrases = Map<Text, Passage>(), drafts = List<Draft>(), names = Map<Text, Text>()
  var tally = plan.new_tally()
  loop {
    var line = lines.pop_front() else break
    word = line.next()
    keyword = music_keyword(word)
    if keyword.has_shorthand { line.expect_space_before_comment() }

    match keyword {
      :phrase => define_phrase(edit line, edit phrases, plan, edit tally)
      :player => drafts.push(begin_player(edit line, edit names, edit tally))
      :written => set_once(
        edit current(edit drafts, word).transposition,
        parse_transposition(edit line),
        word,
      )
      :range => set_once(edit current(edit drafts, word).range, parse_range(edit line), word)
      :play => current(edit drafts, word).add_play(edit line, phrases, plan, edit tally)
      :at => current(edit drafts, word).add_entry(edit line, plan)
    }

    line.expect_end()
  }

  // No note is made until the whole score is known to be within its limits.
  finish_players(edit drafts, phrases, plan)
}

fn music_keyword(word: Token) -> Music {
  keyword = Keyword.parse(word.text) else fail word.unexpected(keywords.expected_music_words())
  if keyword is :music(music) { return music }
  fail word.place.mistake("`{word.text}` has to come before the phrases and players")
}

fn finish_players(
  edit drafts: List<Draft>,
  phrases: Map<Text, Passage>,
  plan: Plan,
) -> List<Player> {
  var melodies = List<List<Segment>>()
  melodies.reserve(drafts.size)
  for edit draft in drafts { melodies.push(replace(edit draft.segments, [])) }

  var players = List<Player>()
  players.reserve(drafts.size)
  for at, made in segments.make_phrases(melodies, phrases, plan) {
    players.push(drafts[at].finish(made))
  }

  players
}

// The player that this keyword's line is about.
fn current(drafts: [Draft], keyword: Token) -> edit Draft fails Mistake {
  if drafts.is_empty() {
    fail keyword.place.mistake("`{keyword.text}` needs a `player` above it")
  }

  drafts[drafts.size - 1]
}

fn define_phrase(edit line: Line, edit phrases: Map<Text, Passage>, plan: Plan, edit tally: Tally) {
  name = line.next()
  if not shorthand.is_phrase_name(name.text) {
    fail name.unexpected("a name that starts with a letter, and isn't a step, `bar` or `bars`")
  }

  if phrases.has(name.text) {
    fail name.place.mistake("there's already a phrase named `{name.text}`")
  }

  line.expect_token("=")
  place = line.place()
  passage = shorthand.parse(edit line, Context { phrases, scale: plan.scale_for_phrases() })
  tally.add_signs(passage.extent().signs, place)
  phrases[name.text] = passage
}

fn Draft.add_play(
  edit self,
  edit line: Line,
  phrases: Map<Text, Passage>,
  plan: Plan,
  edit tally: Tally,
) {
  place = line.place()
  context = Context { phrases, scale: plan.scale_in(@progress.section) }
  passage = shorthand.parse(edit line, context)
  plan.count_line(passage.extent(), edit @progress, edit tally, place)

  // A huge score may have a great many players of one line each, whose spare room would add up.
  if @segments.is_empty() { @segments.reserve(1) }
  @segments.push(:play(Play { section: @progress.section, passage }))
}

// Reads `Lift` or `Lift bar 3`.
fn Draft.add_entry(edit self, edit line: Line, plan: Plan) {
  name = line.next()
  section = plan.find_section(name)
  bar = if line.eat("bar") { parse_positive(edit line) } else { whole(1) }
  line.expect_end()
  rest = @progress.enter(section.form, section.index, bar, name.place)
  if not rest.numerator.is_zero() { @segments.push(:gap(rest)) }
}

// The names so far are kept by their keys, which ignore case.
fn begin_player(edit line: Line, edit names: Map<Text, Text>, edit tally: Tally) -> Draft {
  place = line.place()
  name = line.rest("the player's name")
  key = unicode.name_key(name)
  if names.get(key) is some(twin) { fail place.mistake("there's already a player named {twin}") }

  tally.add_player(place)
  names[key] = name
  Draft { name, place }
}

// Whether a `player` line can give just this name.
pub fn is_player_name(name: Str) -> Bool {
  var line = Line.new(1, name)
  (line.rest("the player's name") == name) catch _ { false }
}

fn parse_transposition(edit line: Line) -> Transposition {
  written = parse_pitch(edit line)
  line.expect_token("sounds")
  Transposition { written, sounds: parse_pitch(edit line) }
}

fn parse_range(edit line: Line) -> DeclaredRange {
  place = line.place()
  lowest = parse_pitch(edit line)
  line.expect_token("to")
  range = Range { lowest, highest: parse_pitch(edit line) }
  if range.highest.is_below(lowest) { fail place.mistake("a range gives its lowest note first") }
  if line.eat("written") { :written(range) } else { :sounding(range) }
}

// The range has the same sound at each end as the one that was declared.
spec fn DeclaredRange.sounds_as(self, range: Range, transposition: Transposition) -> Bool {
  match self {
    :sounding(sounding) => range == sounding
    :written(written) => piano_key(range.lowest) == transposition.key_heard(written.lowest)
      and piano_key(range.highest) == transposition.key_heard(written.highest)
  }
}

// The lines are the phrases that were made of the player's segments.
fn Draft.finish(self, lines: [Phrase]) -> Player {
  claim succeeds == (@range is not none)
  claim if succeeds { is_same_music(result.melody.timed(), end_to_end(lines)) }
  claim if succeeds {
    result.instrument.transposition == (@transposition else instrument.concert_pitch)
      and @range is some(declared)
      and declared.sounds_as(result.instrument.range, result.instrument.transposition)
  }

  transposition = @transposition else instrument.concert_pitch
  declared = @range else fail @place.mistake("{@name} needs a range, as in `range C4 to C7`")
  range = match declared {
    :sounding(sounding) => sounding
    :written(written) => Range {
      lowest: transposition.to_sounding(written.lowest),
      highest: transposition.to_sounding(written.highest),
    }
  }

  Player {
    name: @name,
    instrument: Instrument { transposition, range },
    melody: phrase.joined(lines),
  }
}
