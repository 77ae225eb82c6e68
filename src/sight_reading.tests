// Reads the parts of a made-up score back as their players would, and its range reports as the
// arranger would. This covers the parser and the printer, which the proofs mostly leave out.
import server/scenarios { CommandResult }
import ./composer { Composition, Musician, Setup }
import ./model { Played, Ratio, Stroke, Tone, number, perform, ratio, tone_of, total }

// Returns none for a note that the musician can play.
fn side_of(above_home: Tone, musician: Musician, setup: Setup) -> Str? {
  key = setup.home.plus(above_home).semitones
  if key < musician.lowest.semitones { return "below" }
  if key > musician.highest.semitones { "above" } else { none }
}

type Reader {
  musician: Musician,
  setup: Setup,
  written_home: Tone,
  strokes: List<Stroke> = [],
  tied_from: Text? = none,
}

fn heading_field(text: Str, label: Str) -> Str {
  text.lines().filter_map(line => line.strip_prefix(label)).first()?.trim()
    else panic("the heading has this field")
}

// Reads the heading, which gives the home note that the player counts from.
fn Reader.new(text: Str, musician: Musician, setup: Setup) -> Reader {
  expect text.starts_with("{musician.name}\n")
  (home, sounds) = heading_field(text, "Home:").cut(' ')
  written_home = tone_of(home)
  expect (sounds else "(sounds {home})") == "(sounds {setup.home})"

  respelling = written_home.plus(musician.shift).minus(setup.home)
  expect respelling.semitones == 0 and respelling.letters.abs() <= 1
  expect heading_field(text, "Scale:")
    == setup.scale.map(step => written_home.plus(step).without_octave()).join(" ")
  expect heading_field(text, "Bar:").starts_with("{setup.groups.sum()} beat")
  Reader { musician, setup, written_home }
}

fn Reader.read_piece(edit self, word: Str) -> Ratio {
  (marked, length) = word.trim_suffix("~").cut(':')
  beats = model.parse_ratio(length else "1")
  expect "{beats}" == (length else "1")
  if @tied_from is some(before) {
    expect marked == before
    @strokes.push(Stroke { action: :hold, beats })
  } else if marked == "r" {
    @strokes.push(Stroke { action: :rest, beats })
  } else {
    above_home = tone_of(marked.trim_suffix("!")).minus(@written_home)
    expect marked.ends_with("!") == (side_of(above_home, @musician, @setup) is not none)
    @strokes.push(Stroke { action: :press(above_home), beats })
  }

  @tied_from = if word.ends_with("~") { marked } else { none }
  beats
}

// Returns the beats in one group of the cycle.
fn Reader.read_group(edit self, content: Str) -> Ratio {
  var sum = ratio(0), is_in_brackets = false
  for word in content.words() {
    if word.starts_with("[") { is_in_brackets = true }
    if word.ends_with("]") { is_in_brackets = false }
    sum = sum.plus(@read_piece(word.trim_prefix("[").trim_suffix("]")))
    expect sum.is_whole() != is_in_brackets
  }

  sum
}

// Returns the number of bars.
fn Reader.read_bars(edit self, text: Str) -> Int {
  var bars_read = 0
  for line in text.lines() {
    [label, content, _] = line.split('|').list() else continue
    (first, last) = label.cut('-')
    expect number(first) == bars_read + 1
    if content.words().list() is ["rest", digits, _] {
      count = number(digits.replace(",", ""))
      expect @tied_from is none
      @strokes.push(Stroke { action: :rest, beats: ratio(count * @setup.groups.sum()) })
      bars_read += count
    } else {
      groups = content.split(';').map(group => @read_group(group))
      expect groups == @setup.groups.map(beats => ratio(beats))
      bars_read += 1
    }

    expect number(last else first) == bars_read
  }

  expect @tied_from is none
  bars_read
}

fn position_at(elapsed: Ratio, setup: Setup) -> Text {
  (beats, beats_per_bar) = (elapsed.floor(), setup.groups.sum())
  late = if elapsed.is_whole() { "" } else { " + {elapsed.minus(ratio(beats))}" }
  "bar {beats / beats_per_bar + 1}, beat {beats % beats_per_bar + 1}{late}"
}

// Returns none if the musician's bar checks and holds are all in order.
fn mistake_due(musician: Musician, setup: Setup) -> Text? {
  var now = ratio(0)
  for stroke in musician.strokes {
    culprit = "{stroke.place}: {musician.name}"
    if stroke.action is :hold and now == ratio(0) {
      return "{culprit}: there's no note or rest before this hold"
    }

    if stroke.action is :bar_check and not now.over(ratio(setup.groups.sum())).is_whole() {
      return "{culprit}: this `|` falls at {position_at(now, setup)}, and not on a bar line"
    }

    now = now.plus(stroke.beats)
  }

  none
}

// Returns none for a note that's in range.
fn Reader.report_due(self, note: Played) -> Text? {
  side = try side_of(note.above_home, @musician, @setup)
  position = position_at(note.start, @setup)
  (sounding, written) = (@setup.home.plus(note.above_home), @written_home.plus(note.above_home))
  pitch = if written == sounding { "{sounding}" } else { "{sounding} (written {written})" }
  range = "the sounding range, {@musician.lowest} to {@musician.highest}"
  "{note.place}: {@musician.name}, {position}: {pitch} is {side} {range}"
}

// There's a sheet for each musician. Each report begins with its line and column.
fn expect_parts(meant: Composition, sheets: [Text], reports: [Text]) {
  expect sheets.size == meant.musicians.size
  bar = ratio(meant.setup.groups.sum())
  bars_needed = meant.musicians.map(musician => total(musician.strokes).over(bar).ceil()).max()
  var reports_due = List<Text>()
  for at, musician in meant.musicians {
    var reader = Reader.new(sheets[at], musician, meant.setup)
    bar_count = reader.read_bars(sheets[at])
    expect bar_count == bars_needed

    // Each note starts at its own time, so the players come back in together after any silence.
    notes = perform(musician.strokes)
    expect perform(reader.strokes) == notes.map(note => Played { ..note, place: "" })

    due = notes.filter_map(note => reader.report_due(note))
    expect sheets[at].contains("Notes marked ! are out of range.") == not due.is_empty()
    reports_due += due
  }

  expect reports == reports_due
}

// Judges a run of the command that was given the score on standard input.
pub fn expect_faithful(meant: Composition, run: CommandResult) {
  mistakes = meant.musicians.filter_map(musician => mistake_due(musician, meant.setup))
  if mistakes.first() is some(first) {
    expect run == CommandResult { exit_code: 1, stderr: "<stdin>:{first}\n" }
    return
  }

  sheets = run.stdout.split_text("Violin ").list()[1..].map(rest => "Violin {rest}")
  reports: List<Text> = run.stderr.lines().map(line => line.trim_prefix("<stdin>:"))
  expect_parts(meant, sheets, reports)
  expect run.exit_code == if reports.is_empty() { 0 } else { 3 }
}
