// Prints a part as the text that goes on its player's stand.
import ./bars { Bar, Beat, Piece, ticks_of }
import ./cycle { Cycle }
import ./form { Section }
import ./fraction { Fraction }
import ./outliers { Outlier }
import ./parts { Part }
import ./silences { Row }

// A short part leaves out the fractions that a player can do without.
pub table Style | legend_for_brackets: Str {
  long          | "Those in [ ] share one beat, in the fractions shown."
  short         | "Those in [ ] share one beat."
}

const legend_for_notes = "A note or a rest (r) lasts one beat, and ~ ties a note to the next."

// A part begins with its first line, and then these.
const after_first_line = "\n\n"
const home_label = "Home:"

pub fn render(part: Part, style: Style) -> Text {
  // Saving knows a part by its opening, so it would refuse to replace one that began otherwise.
  claim result.starts_with(opening(first_line(part.name, part.title)))

  rows = part.form.sections.map(section => rows_in(part, section))
  width = rows.filter_map(own => own.map(row => bar_numbers(row).size).max()).max() else 0
  var shown = setting_lines(part, 0)
  var text = heading(part, shown, style)
  for at, section in part.form.sections {
    text.add("\n")
    if section.name is some(name) { text.add("== {name} ==\n") }

    // The heading has the first section's settings. Later ones are compared as this player reads
    // them, since a new home note also changes the scale's line, and a new scale can respell the
    // home note.
    if at > 0 {
      lines = setting_lines(part, at)
      for line in lines {
        if not shown.has(line) { text.add(line) }
      }

      shown = lines
    }

    for row in rows[at] {
      content = row_text(part, row, section.settings.cycle, style)
      text.add("{bar_numbers(row).pad_start(width)} | {content} |\n")
    }
  }

  text
}

// A count of silent bars stops at the section's end. The rows have their bars in the whole part.
fn rows_in(part: Part, section: Section) -> List<Row> {
  first = fraction.to_size(section.bars_before)
  silences.rows_of(part.bars[first..first + fraction.to_size(section.bars)])
    .map(row => Row { ..row, start: first + row.start, end: first + row.end })
}

// The player and the title, which are all that tell one saved part from another.
pub fn first_line(player: Str, title: Text?) -> Text {
  if title is some(cue) { "{player} - {cue}" } else { player }
}

// What every part with this first line begins with, whatever its music. If this changes, saving
// will no longer know the parts that were saved before.
pub fn opening(first_line: Str) -> Text { "{first_line}{after_first_line}{home_label}" }

fn heading(part: Part, settings: [Text], style: Style) -> Text {
  legend = "{legend_for_notes}\n{style.legend_for_brackets}"
  warning = if part.outliers.is_empty() { "" } else { "Notes marked ! are out of range.\n" }
  "{first_line(part.name, part.title)}{after_first_line}{settings.join("")}\n{legend}\n{warning}"
}

// A section's settings as this player reads them. The home note comes first, as `opening` expects.
fn setting_lines(part: Part, section: Size) -> List<Text> {
  settings = part.form.sections[section].settings
  home = part.written_homes[section]
  sounding = if home == settings.home { "" } else { " (sounds {settings.home})" }
  scale = settings.scale.intervals.map(step => home.raised_by(step).note_name())
  var lines: List<Text> = [
    "{home_label}  {home}{sounding}\n",
    "Scale: {scale.join(" ")}\n",
    "Bar:   {settings.cycle}\n",
  ]

  if settings.tempo is some(tempo) { lines.push("Tempo: {tempo} bpm\n") }
  lines
}

fn bar_numbers(row: Row) -> Text {
  if row.end - row.start == 1 { "{row.end}" } else { "{row.start + 1}-{row.end}" }
}

fn row_text(part: Part, row: Row, cycle: Cycle, style: Style) -> Text {
  if row.is_silent {
    return "rest {(row.end - row.start).with_noun("bar", "bars")}"
  }

  bar_text(part, part.bars[row.start], cycle, style)
}

// A semicolon marks where each group of the cycle ends.
fn bar_text(part: Part, bar: Bar, cycle: Cycle, style: Style) -> Text {
  var groups = List<Text>(), start = 0
  for group in cycle.groups {
    size = fraction.to_size(group)
    beats = bar.beats[start..start + size]
    groups.push(beats.map(beat => beat_text(part, beat, style)).join(" "))
    start += size
  }

  groups.join(" ; ")
}

// Players read `[D4 E4]` as equal shares, so a beat that's shared unequally keeps its fractions.
fn Style.omits_shares(self, beat: Beat) -> Bool {
  // They're omitted just if a player who divides the beat equally gets every length right.
  claim result
    == (self is :short and every piece in beat.pieces {
      piece.ticks.value() * beat.pieces.size == ticks_of(beat.pieces)
    })

  self is :short and beat.pieces.all(piece => piece.ticks.compare(beat.pieces[0].ticks) == 0)
}

fn beat_text(part: Part, beat: Beat, style: Style) -> Text {
  claim before piece_text(_, _, omits_share) { omits_share == style.omits_shares(beat) }

  omits_shares = style.omits_shares(beat)
  pieces = beat.pieces.map(piece => piece_text(part, piece, omits_shares)).join(" ")
  if beat.pieces.size == 1 { pieces } else { "[{pieces}]" }
}

fn piece_text(part: Part, piece: Piece, omits_share: Bool) -> Text {
  claim result.has('!') == (piece.note is some(note) and not part.can_play(note))
  claim result.has('~') == (piece.note is not none and piece.continues)
  claim if piece.note is some(note) {
    result.starts_with("{part.written(note)}")
  } else {
    result.starts_with("r")
  }

  // Unless that's omitted, a piece of less than a beat ends with its exact share, and then any tie.
  spec shown = ":{Fraction { numerator: piece.ticks, denominator: part.ticks_per_beat }}".bytes
  claim if omits_share or piece.ticks == part.ticks_per_beat {
    not result.has(':')
  } else {
    result.ends_with(shown) or result.ends_with(shown + "~".bytes)
  }

  // With no share, it's the pitch and those marks alone.
  claim if omits_share {
    pitch = if piece.note is some(note) { "{part.written(note)}".bytes } else { "r".bytes }
    result.size == pitch.size + Int(result.has('!')) + Int(result.has('~'))
  }

  share = Fraction { numerator: piece.ticks, denominator: part.ticks_per_beat }
  length = if omits_share or piece.ticks == part.ticks_per_beat { "" } else { ":{share}" }
  note = piece.note else return "r{length}"
  tie = if piece.continues { "~" } else { "" }
  warning = if part.is_in_range(note) { "" } else { "!" }
  "{part.written(note)}{warning}{length}{tie}"
}

// Tells the arranger where to find the note on the sheet, and what's wrong with it.
pub fn describe_outlier(part: Part, outlier: Outlier) -> Text {
  claim result.starts_with("{part.name}, {outlier.position}: ")

  sounding = part.form.sounding(outlier.note)
  written = part.written(outlier.note)
  note = if written == sounding { "{sounding}" } else { "{sounding} (written {written})" }
  problem = "{note} is {outlier.side.name} the sounding range, {part.instrument.range}"
  "{part.name}, {outlier.position}: {problem}"
}
