// Reads a score: its outline, and then its phrases and players, with one statement on each line.
import big { Nat }
import unicode
import ./cycle { Cycle }
import ./form { Form, Settings }
import ./fraction { whole }
import ./instrument { Instrument, Range, Transposition }
import ./limits { Tally }
import ./outline { Outline, parse_pitch, set_once }
import ./passage { Passage }
import ./phrase { Phrase, end_to_end, is_same_music }
import ./pitch { piano_key }
import ./plays { Play }
import ./progress { Progress }
import ./shorthand { Context }
import ./source { Line, Mistake, Place, Token }

pub data Player { name: Text, instrument: Instrument, melody: Phrase }

// The melody doesn't outlast the form's last bar.
pub spec fn Player.ends_within(self, form: Form) -> Bool {
  phrase.total_ticks(@melody.events) <= form.beats.value() * @melody.ticks_per_beat.value()
}

pub type Score {
  pub readonly title: Text?,
  pub readonly form: Frozen<Form>,
  pub readonly players: List<Player>,
}
  // With sections, this rests on how the lines were measured, so each part checks it instead.
  claim @form.has_sections() or every player in @players { player.ends_within(@form) }

pub fn parse(text: Str) -> Score {
  var lines = source.statements(text)
  end = lines.last()?.place() else Place { line: 1, column: 1 }
  top = outline.parse(edit lines, end)
  players = parse_players(edit lines, top)
  if players.is_empty() { fail end.mistake("the score has no `player`") }

  form = top.form
  fitted = if form.has_sections() { form } else { form_to_fit(players, form.sections[0].settings) }
  Score { title: top.title, form: Frozen.of(fitted), players }
}

// Counts a bar that's only begun.
spec fn bars_for(player: Player, cycle: Cycle) -> Int {
  phrase.total_ticks(player.melody.events).ceil_div(cycle.bar_ticks(player.melody.ticks_per_beat))
}

// The longest melody needs just this many bars.
spec fn is_longest(count: Int, players: [Player], cycle: Cycle) -> Bool {
  (every player in players { bars_for(player, cycle) <= count })
    and (count == 0 or any player in players { bars_for(player, cycle) == count })
}

fn form_to_fit(players: [Player], settings: Settings) -> Form {
  claim result.sections.size == 1 and result.sections[0].settings == settings
  claim is_longest(result.bars.value(), players, settings.cycle)
  claim not result.has_sections() and every player in players { player.ends_within(result) }

  var longest = Nat.zero()
  for at, player in players {
    invariant is_longest(longest.value(), players[..at], settings.cycle)

    needed = settings.cycle.bar_count(player.melody.ticks(), player.melody.ticks_per_beat)
    if needed.compare(longest) > 0 { longest = needed }
  }

  prove every player in players {
    phrase.total_ticks(player.melody.events)
      <= longest.value() * settings.cycle.bar_ticks(player.melody.ticks_per_beat)
  }

  Form.without_sections(settings, longest)
}

// A player whose lines are still being read.
type Draft {
  name: Text,
  place: Place,
  transposition: Transposition? = none,
  range: DeclaredRange? = none,
  play_count: Size = 0,
  progress: Progress = Progress.new(),
}

type DeclaredRange = sounding(Range) | written(Range)

// All the shorthand so far. The lines are in the score's order, so each player's are together.
type Music { phrases: Map<Text, Passage> = Map(), plays: List<Play> = [] }

fn parse_players(edit lines: Deque<Line>, top: Outline) -> List<Player> {
  form = top.form
  var music = Music {}, drafts = List<Draft>(), names = Map<Text, Text>()
  var tally = Tally.new(form.beats)
  loop {
    var line = lines.pop_front() else break
    keyword = line.next()
    if keyword.text is "phrase" | "play" { line.expect_space_before_comment() }

    match keyword.text {
      "phrase" => music.define_phrase(edit line, form, edit tally)
      "player" => drafts.push(begin_player(edit line, edit names, edit tally))
      "written" => set_once(
        edit current(edit drafts, keyword).transposition,
        parse_transposition(edit line),
        keyword,
      )
      "range" => set_once(edit current(edit drafts, keyword).range, parse_range(edit line), keyword)
      "play" => current(edit drafts, keyword).add_play(edit line, edit music, form, edit tally)
      "at" => current(edit drafts, keyword).add_entry(edit line, edit music, top)
      "title" | "home" | "scale" | "cycle" | "tempo" | "section" => {
        fail keyword.place.mistake("`{keyword.text}` has to come before the phrases and players")
      }
      else => fail keyword.unexpected("`phrase`, `player`, `written`, `range`, `play` or `at`")
    }

    line.expect_end()
  }

  // No note is made until the whole score is known to be within its limits.
  write_out(drafts, music, form)
}

fn write_out(drafts: [Draft], take music: Music, form: Form) -> List<Player> {
  lines = plays.written_out(take music.plays, music.phrases, form)
  var players = List<Player>(), start = 0
  for draft in drafts {
    players.push(draft.finish(lines[start..start + draft.play_count]))
    start += draft.play_count
  }

  players
}

// The player that this keyword's line is about.
fn current(drafts: [Draft], keyword: Token) -> edit Draft fails Mistake {
  if drafts.is_empty() {
    fail keyword.place.mistake("`{keyword.text}` needs a `player` above it")
  }

  drafts[drafts.size - 1]
}

fn Music.define_phrase(edit self, edit line: Line, form: Form, edit tally: Tally) {
  name = line.next()
  if not shorthand.is_phrase_name(name.text) {
    fail name.unexpected("a name that starts with a letter, and isn't a step, `bar` or `bars`")
  }

  if @phrases.has(name.text) {
    fail name.place.mistake("there's already a phrase named `{name.text}`")
  }

  line.expect_token("=")
  place = line.place()

  // With sections, a phrase's steps are only checked where it's played.
  section = if form.has_sections() { none } else { form.sections.first() }
  passage = shorthand.parse(edit line, Context { phrases: @phrases, section })
  tally.add_signs(passage.extent().signs, place)
  @phrases[name.text] = passage
}

fn Draft.add_play(edit self, edit line: Line, edit music: Music, form: Form, edit tally: Tally) {
  place = line.place()
  section = form.sections[@progress.section]
  cycle = section.settings.cycle
  passage = shorthand.parse(edit line, Context { phrases: music.phrases, section })
  @progress.play(passage.extent().beats_in(cycle), form, place)
  tally.add_signs(passage.extent().signs, place)
  if not form.has_sections() { tally.reach(@progress.beats, cycle, place) }
  @append(passage, edit music)
}

// Reads `Lift` or `Lift bar 3`.
fn Draft.add_entry(edit self, edit line: Line, edit music: Music, top: Outline) {
  name = line.next()
  section = top.find_section(name)
  bar = if line.eat("bar") { shorthand.parse_positive(edit line) } else { whole(1) }
  line.expect_end()
  rest = @progress.enter(top.form, section, bar, name.place)
  if not rest.numerator.is_zero() { @append(Passage.gap(rest), edit music) }
}

fn Draft.append(edit self, take passage: Passage, edit music: Music) {
  music.plays.push(Play { section: @progress.section, passage })
  @play_count += 1
}

// The names so far are kept by their keys, which ignore case.
fn begin_player(edit line: Line, edit names: Map<Text, Text>, edit tally: Tally) -> Draft {
  place = line.place()
  name = line.rest("the player's name")
  key = unicode.name_key(name)
  if names.get(key) is some(twin) { fail place.mistake("there's already a player named {twin}") }

  tally.add_player(place)
  names[key] = name
  Draft { name, place }
}

// Whether a `player` line can give just this name.
pub fn is_player_name(name: Str) -> Bool {
  var line = Line.new(1, name)
  (line.rest("the player's name") == name) catch _ { false }
}

fn parse_transposition(edit line: Line) -> Transposition {
  written = parse_pitch(edit line)
  line.expect_token("sounds")
  Transposition { written, sounds: parse_pitch(edit line) }
}

fn parse_range(edit line: Line) -> DeclaredRange {
  place = line.place()
  lowest = parse_pitch(edit line)
  line.expect_token("to")
  range = Range { lowest, highest: parse_pitch(edit line) }
  if range.highest.is_below(lowest) { fail place.mistake("a range gives its lowest note first") }
  if line.eat("written") { :written(range) } else { :sounding(range) }
}

// The range has the same sound at each end as the one that was declared.
spec fn DeclaredRange.sounds_as(self, range: Range, transposition: Transposition) -> Bool {
  match self {
    :sounding(sounding) => range == sounding
    :written(written) => piano_key(range.lowest) == transposition.key_heard(written.lowest)
      and piano_key(range.highest) == transposition.key_heard(written.highest)
  }
}

// The lines are the player's passages, written out.
fn Draft.finish(self, lines: [Phrase]) -> Player {
  claim succeeds == (@range is not none)
  claim if succeeds { is_same_music(result.melody.timed(), end_to_end(lines)) }
  claim if succeeds {
    result.instrument.transposition == (@transposition else instrument.concert_pitch)
      and @range is some(declared)
      and declared.sounds_as(result.instrument.range, result.instrument.transposition)
  }

  transposition = @transposition else instrument.concert_pitch
  declared = @range else fail @place.mistake("{@name} needs a range, as in `range C4 to C7`")
  range = match declared {
    :sounding(sounding) => sounding
    :written(written) => Range {
      lowest: transposition.to_sounding(written.lowest),
      highest: transposition.to_sounding(written.highest),
    }
  }

  Player {
    name: @name,
    instrument: Instrument { transposition, range },
    melody: phrase.joined(lines),
  }
}
