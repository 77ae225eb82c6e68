// Reads the parts of a made-up score back as their players would, and its range reports as the
// arranger would. This covers the parser and the printer, which the proofs mostly leave out.
import server/scenarios { CommandResult }
import ./composer { Composition, Musician, Setup }
import ./model { Played, Ratio, Stroke, Tone, number, perform, ratio, tone_of, total }

// Returns none for a note that the musician can play.
fn side_of(above_home: Tone, musician: Musician, setup: Setup) -> Str? {
  key = setup.home.plus(above_home).semitones
  if key < musician.lowest.semitones { return "below" }
  if key > musician.highest.semitones { "above" } else { none }
}

type Reader {
  musician: Musician,
  setups: List<Setup>,
  fields: Map<Text, Text> = Map(),  // The settings, as the sheet last gave them.
  written_homes: List<Tone> = [],   // Of each section so far.
  bars_read: Int = 0,
  strokes: List<Stroke> = [],
  tied_from: Text? = none,
}

fn Reader.section(self) -> Size { @written_homes.size - 1 }

fn Reader.setup(self) -> read Setup { @setups[@section()] }

// The lines come in the heading's order, and none repeats what the player already knows.
fn Reader.read_settings(edit self, lines: [Str]) {
  var places = List<Int>()
  for line in lines {
    (label, some(value)) = line.cut(':') else panic("a setting has a label")
    places.push(["Home", "Scale", "Bar", "Tempo"].find(label) else panic("it's a setting"))
    expect @fields.get(label) != value.trim()
    @fields[label] = value.trim()
  }

  expect places.is_sorted()
}

// The settings give the home note that the player counts from.
fn Reader.begin_section(edit self) {
  setup = @setups[@written_homes.size]
  (home, sounds) = @fields["Home"].cut(' ')
  written_home = tone_of(home)
  expect (sounds else "(sounds {home})") == "(sounds {setup.home})"

  respelling = written_home.plus(@musician.shift).minus(setup.home)
  expect respelling.semitones == 0 and respelling.letters.abs() <= 1
  expect @fields["Scale"]
    == setup.scale.map(step => written_home.plus(step).without_octave()).join(" ")
  expect @fields["Bar"].starts_with("{setup.groups.sum()} beat")
  expect setup.groups.size == 1
    or @fields["Bar"].ends_with("({setup.groups.map(group => "{group}").join("+")})")
  expect (@fields.get("Tempo") else "none") == (setup.tempo.map(tempo => "{tempo} bpm") else "none")
  @written_homes.push(written_home)
}

// One blank line follows the name, the settings and the legend, and comes between sections.
fn Reader.read_sheet(edit self, text: Str) {
  blocks = text.trim_end().split_text("\n\n").list()
  expect blocks[0] == @musician.name
  @read_settings(blocks[1].lines())
  if blocks.size == 3 {
    expect @setups[0].name is none
    @begin_section()
    return
  }

  expect blocks.size == 3 + @setups.size
  for at, block in blocks[3..] {
    var lines = block.lines()
    name = @setups[at].name
    if name is some(heading) { expect lines.remove(0) == "== {heading} ==" }

    settings = lines.count(line => not line.has('|'))
    expect at > 0 or settings == 0
    @read_settings(lines[..settings])
    @begin_section()
    bars_before = @bars_read
    for line in lines[settings..] { @read_row(line) }
    expect name is none or @bars_read - bars_before == @setups[at].bars
  }

  expect @tied_from is none
  expect Set.of(text.lines().filter_map(line => line.find('|'))).size == 1
}

fn Reader.read_piece(edit self, word: Str) -> Ratio {
  (marked, length) = word.trim_suffix("~").cut(':')
  beats = model.parse_ratio(length else "1")
  expect "{beats}" == (length else "1")
  if @tied_from is some(before) {
    expect marked == before
    @strokes.push(Stroke { action: :hold, beats })
  } else if marked == "r" {
    @strokes.push(Stroke { action: :rest, beats })
  } else {
    above_home = tone_of(marked.trim_suffix("!")).minus(@written_homes[@section()])
    expect marked.ends_with("!") == (side_of(above_home, @musician, @setup()) is not none)
    @strokes.push(Stroke { action: :press(above_home), beats, section: @section() })
  }

  @tied_from = if word.ends_with("~") { marked } else { none }
  beats
}

// Returns the beats in one group of the cycle.
fn Reader.read_group(edit self, content: Str) -> Ratio {
  var sum = ratio(0), is_in_brackets = false
  for word in content.words() {
    if word.starts_with("[") { is_in_brackets = true }
    if word.ends_with("]") { is_in_brackets = false }
    sum = sum.plus(@read_piece(word.trim_prefix("[").trim_suffix("]")))
    expect sum.is_whole() != is_in_brackets
  }

  sum
}

fn Reader.read_row(edit self, line: Str) {
  [label, content, _] = line.split('|').list() else panic("a row has two bar lines")
  (first, last) = label.cut('-')
  expect number(first) == @bars_read + 1
  if content.words().list() is ["rest", digits, _] {
    count = number(digits.replace(",", ""))
    expect @tied_from is none
    @strokes.push(Stroke { action: :rest, beats: ratio(count * @setup().groups.sum()) })
    @bars_read += count
  } else {
    groups = content.split(';').map(group => @read_group(group))
    expect groups == @setup().groups.map(beats => ratio(beats))
    @bars_read += 1
  }

  expect number(last else first) == @bars_read
}

fn position_at(elapsed: Ratio, setups: [Setup]) -> Text {
  var beats = elapsed.floor(), bars = 0, at = 0
  while at + 1 < setups.size and beats >= setups[at].bars * setups[at].groups.sum() {
    beats -= setups[at].bars * setups[at].groups.sum()
    bars += setups[at].bars
    at += 1
  }

  beats_per_bar = setups[at].groups.sum()
  late = if elapsed.is_whole() { "" } else { " + {elapsed.minus(ratio(elapsed.floor()))}" }
  "bar {bars + beats / beats_per_bar + 1}, beat {beats % beats_per_bar + 1}{late}"
}

// Returns none if the musician's bar checks and holds are all in order.
fn mistake_due(musician: Musician, setups: [Setup]) -> Text? {
  var now = ratio(0), is_waiting = false
  for stroke in musician.strokes {
    culprit = "{stroke.place}: {musician.name}"
    if stroke.action is :hold and now == ratio(0) {
      return "{culprit}: there's no note or rest before this hold"
    }

    if stroke.action is :hold and is_waiting {
      return "{culprit}: this hold would only lengthen the rest that an `at` added"
    }

    if stroke.action is not :bar_check { is_waiting = stroke.action is :wait }
    if stroke.action is :bar_check and not position_at(now, setups).ends_with("beat 1") {
      return "{culprit}: this `|` falls at {position_at(now, setups)}, and not on a bar line"
    }

    now = now.plus(stroke.beats)
  }

  none
}

// Returns none for a note that's in range.
fn Reader.report_due(self, note: Played) -> Text? {
  setup = @setups[note.section]
  side = try side_of(note.above_home, @musician, setup)
  position = position_at(note.start, @setups)
  sounding = setup.home.plus(note.above_home)
  written = @written_homes[note.section].plus(note.above_home)
  pitch = if written == sounding { "{sounding}" } else { "{sounding} (written {written})" }
  range = "the sounding range, {@musician.lowest} to {@musician.highest}"
  "{note.place}: {@musician.name}, {position}: {pitch} is {side} {range}"
}

// There's a sheet for each musician. Each report begins with its line and column.
fn expect_parts(meant: Composition, sheets: [Text], reports: [Text]) {
  expect sheets.size == meant.musicians.size
  bar = ratio(meant.setups[0].groups.sum())
  bars_needed = meant.musicians.map(musician => total(musician.strokes).over(bar).ceil()).max()
  var reports_due = List<Text>()
  for at, musician in meant.musicians {
    var reader = Reader { musician, setups: meant.setups }
    reader.read_sheet(sheets[at])
    expect meant.setups[0].name is not none or reader.bars_read == bars_needed

    // Each note starts at its own time, so the players come back in together after any silence.
    notes = perform(musician.strokes)
    expect perform(reader.strokes) == notes.map(note => Played { ..note, place: "" })

    due = notes.filter_map(note => reader.report_due(note))
    expect sheets[at].contains("Notes marked ! are out of range.") == not due.is_empty()
    reports_due += due
  }

  expect reports == reports_due
}

// Judges a run of the command that was given the score on standard input.
pub fn expect_faithful(meant: Composition, run: CommandResult) {
  mistakes = meant.musicians.filter_map(musician => mistake_due(musician, meant.setups))
  if (meant.refusal else mistakes.first()) is some(first) {
    expect run == CommandResult { exit_code: 1, stderr: "<stdin>:{first}\n" }
    return
  }

  sheets = run.stdout.split_text("Violin ").list()[1..].map(rest => "Violin {rest}")
  reports: List<Text> = run.stderr.lines().map(line => line.trim_prefix("<stdin>:"))
  expect_parts(meant, sheets, reports)
  expect run.exit_code == if reports.is_empty() { 0 } else { 3 }
}

// Takes what's inside `[ ]` in a short part. If that has no fractions, a player shares it equally.
fn with_shares(beat: Str) -> Text {
  words = beat.words().list()
  share = ":1/{words.size}"
  if beat.has(':') {
    expect not words.all(word => word.trim_suffix("~").ends_with(share))
    return beat
  }

  words
    .map(word => {
      if word.ends_with("~") { "{word.trim_suffix("~")}{share}~" } else { "{word}{share}" }
    })
    .join(" ")
}

// Pencils in what a short part leaves out, which should give the long one.
pub fn in_full(short: Str) -> Text {
  chunks = short.split('[').list()
  var text: Text = chunks[0]
  for chunk in chunks[1..] {
    (inside, some(after)) = chunk.cut(']') else panic("each bracket is closed")
    text.add(if inside.is_blank() { "[{inside}]{after}" } else { "[{with_shares(inside)}]{after}" })
  }

  text.replace("share one beat.\n", "share one beat, in the fractions shown.\n")
}
