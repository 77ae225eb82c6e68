// Makes up scores whose meaning is known, for the read-back test.
import random
import ./model { Action, Ratio, Stroke, Tone, major, ratio, tone_of, total }

// The scale's steps are counted from the home note. A score with no sections has one setup, which
// has no name and no length.
pub data Setup {
  home: Tone,
  scale: List<Tone>,
  groups: List<Int>,
  tempo: Int?,
  name: Text? = none,
  bars: Int = 0,
}

// The instrument sounds `shift` above what's written. Its range is as it sounds.
pub data Musician { name: Text, shift: Tone, lowest: Tone, highest: Tone, strokes: List<Stroke> }

pub data Composition {
  text: Text,
  lines: List<Text>,  // Without their comments.
  setups: List<Setup>,
  phrases: List<List<Stroke>>,  // As the first section reads them.
  musicians: List<Musician>,
  refusal: Text?,  // The first mistake that ranks with a line that can't be read.
}

// Each method adds to the end of the score, and returns what that means.
type Composer {
  rng: random.Rng,
  is_careless: Bool,  // Puts bar checks anywhere, holds what isn't there, and misjudges sections.
  setups: List<Setup> = [],
  section: Size = 0,
  steps: List<Int> = [],  // The letters of the bare steps that are safe on this line.
  lines: List<Text> = [],
  phrases: List<List<List<Stroke>>> = [],  // As each section reads them. The first is named theme0.
  refusal: Text? = none,
}

const homes = ["C4", "C#4", "Eb4", "F#3", "G#3", "Ab3", "B3", "Cb4"]
const written_examples = ["C4", "C4", "D4", "F#4"]
const sounding_examples = ["C4", "C5", "Bb3", "A3", "F3", "Eb3", "Eb4", "Bb2"]
const lowest_notes = ["C1", "E3", "G3", "B#3", "Db4"]
const highest_notes = ["F#4", "Cb5", "G5", "C9"]
const accidentals: List<(Text, Int)> = [("bb", -2), ("b", -1), ("n", 0), ("#", 1), ("##", 2)]
const comments = ["", "", " // softly", "// play 1 2"]

// All those that Unicode says begin a new line.
const line_endings = ["\n", "\r\n", "\r", "\u{b}", "\u{c}", "\u{85}", "\u{2028}", "\u{2029}"]

pub fn compose(seed: u64, has_sections: Bool = false) -> Composition {
  var rng = random.new(seed)
  is_careless = rng.below(4) == 0
  var composer = Composer { rng, is_careless }
  composer.outline(has_sections)
  musicians = List.filled_by(1 + composer.rng.below(3), at => composer.musician("Violin {at + 1}"))
  Composition {
    text: typed_out(composer.lines, edit composer.rng),
    lines: composer.lines,
    setups: composer.setups,
    phrases: composer.phrases.map(readings => readings[0]),
    musicians,
    refusal: composer.refusal,
  }
}

pub fn has_shorthand(line: Str) -> Bool { line.words().first() is some("play" | "phrase") }

// Any line may have a comment. Half the scores were pasted together, and mix their line endings.
fn typed_out(lines: [Text], edit rng: random.Rng) -> Text {
  ending_count = if rng.below(2) == 0 { 1 } else { line_endings.size }
  var text = ""
  for at, line in lines {
    if at > 0 { text.add(line_endings[rng.below(ending_count)]) }
    comment = comments[rng.below(comments.size)]
    gap = if has_shorthand(line) and comment.starts_with("//") { " " } else { "" }
    text.add("{line}{gap}{comment}")
  }

  text
}

fn invent_scale(always_kept: Int, edit rng: random.Rng) -> List<Tone> {
  var scale = List<Tone>()
  for letters in 0..7 {
    if letters != always_kept and rng.below(5) == 0 { continue }
    sharps = [-2, -1, -1, 0, 0, 0, 0, 1, 2][rng.below(9)]
    scale.push(Tone { letters, semitones: major[letters] + sharps })
  }

  scale
}

fn Composer.one_in(edit self, count: Int) -> Bool { @rng.below(count) == 0 }

fn Composer.pitch_among(edit self, names: [Str]) -> Tone { tone_of(names[@rng.below(names.size)]) }

fn Composer.write(edit self, text: Str) { @lines[@lines.size - 1].add(text) }

fn Composer.place(self) -> Text { "{@lines.size}:{@lines[@lines.size - 1].size + 1}" }

fn Composer.has_sections(self) -> Bool { @setups[0].name is not none }

fn Composer.beats_per_bar(self) -> Int { @setups[@section].groups.sum() }

// All the scales have one step in common, so that a phrase can be played in each.
fn Composer.outline(edit self, has_sections: Bool) {
  common_step = @rng.below(7)
  var setup = @settings(common_step, before: none)
  if not has_sections {
    @setups.push(setup)
    return
  }

  for at in 0..=@rng.below(5) {
    (name, bars) = ("Reel{at + 1}", 1 + @rng.below(12))
    @lines.push("section {name} {bars.with_noun("bar", "bars")}")
    setup = Setup { ..@settings(common_step, before: setup), name, bars }
    @setups.push(setup)
  }
}

// Each setting that has been given before may be left as it was.
fn Composer.settings(edit self, common_step: Int, before: Setup?) -> Setup {
  var setup = Setup {
    home: @pitch_among(homes),
    scale: invent_scale(common_step, edit @rng),
    groups: List.filled_by(1 + @rng.below(3), _ => 1 + @rng.below(7)),
    tempo: before?.tempo,
  }

  if before is some(kept) and @one_in(2) {
    setup.home = kept.home
  } else {
    @lines.push("home {setup.home}")
  }

  if before is some(kept) and @one_in(2) {
    setup.groups = kept.groups
  } else {
    @lines.push("cycle {setup.groups.map(group => "{group}").join("+")}")
  }

  if before is some(kept) and @one_in(2) {
    setup.scale = kept.scale
  } else {
    @lines.push("scale {setup.scale.map(step_name).join(" ")}")
  }

  if @one_in(3) {
    tempo = [1, 96, 999][@rng.below(3)]
    @lines.push("tempo {tempo}")
    setup.tempo = tempo
  }

  setup
}

fn step_name(step: Tone) -> Text {
  sharps = step.semitones - major[step.letters]
  "{"#".repeat(sharps)}{"b".repeat(-sharps)}{step.letters + 1}"
}

fn Composer.musician(edit self, name: Str) -> Musician {
  if @one_in(2) { @define_phrase() }
  @lines.push("player {name}")
  var shift = Tone { letters: 0, semitones: 0 }
  if not @one_in(5) {
    (written, sounds) = (@pitch_among(written_examples), @pitch_among(sounding_examples))
    @lines.push("  written {written} sounds {sounds}")
    shift = sounds.minus(written)
  }

  var lowest = @pitch_among(lowest_notes), highest = @pitch_among(highest_notes)
  @lines.push("  range {lowest} to {highest}")
  if @one_in(2) {
    @write(" written")
    lowest = lowest.plus(shift)
    highest = highest.plus(shift)
  }

  strokes = if @has_sections() { @melody_in_sections() } else { @melody() }
  Musician { name, shift, lowest, highest, strokes }
}

// Writes the same line once for each section, from the same random choices.
fn Composer.define_phrase(edit self) {
  @steps = @setups[0].scale.map(step => step.letters).filter(letters => {
    @setups.all(setup => setup.scale.any(step => step.letters == letters))
  })

  (rng, section, line_count) = (@rng, @section, @lines.size)
  var readings = List<List<Stroke>>()
  for at in 0..@setups.size {
    @rng = rng
    @section = at
    @lines.truncate(line_count)
    @lines.push("phrase theme{@phrases.size} =")
    readings.push(@items(1))
  }

  @section = section
  @phrases.push(readings)
}

// There may be no `play` line. Any but the first may begin with a hold.
fn Composer.melody(edit self) -> List<Stroke> {
  var strokes = List<Stroke>()
  for line in 0..@rng.below(4) {
    if @one_in(4) { @define_phrase() }
    @begin_play()
    if line == 0 and not @is_careless {
      strokes += if @one_in(2) { @one_beat("0", :rest) } else { @bare_step() }
    }

    strokes += @items(2)
    if @one_in(2) { strokes += @finish_bar(total(strokes), may_go_on: true) }
  }

  strokes
}

fn Composer.begin_play(edit self) {
  @lines.push("  play ")
  @steps = @setups[@section].scale.map(step => step.letters)
}

// The beats before a bar of a section, counted from 0.
fn Composer.beats_before(self, section: Size, bar: Int) -> Ratio {
  earlier = @setups[..section].sum(setup => setup.bars * setup.groups.sum())
  ratio(earlier + bar * @setups[section].groups.sum())
}

fn Composer.refuse(edit self, place: Str, message: Str) {
  if @refusal is none { @refusal = "{place}: {message}" }
}

fn in_beats(length: Ratio) -> Text {
  if length.exceeds(ratio(1)) { "{length} beats" } else { "{length} beat" }
}

fn Composer.melody_in_sections(edit self) -> List<Stroke> {
  @section = 0
  var strokes = List<Stroke>()
  for _ in 0..@rng.below(8) {
    if @one_in(4) { @define_phrase() }
    if @one_in(2) { strokes += @entry(total(strokes)) }
    if @refusal is none { strokes += @line_in_section(strokes) }
    if @refusal is not none { break }
  }

  strokes
}

// Often it's for the next section, which the line before may have just reached.
fn Composer.entry(edit self, elapsed: Ratio) -> List<Stroke> {
  section = if @one_in(2) { min(@section + 1, @setups.size - 1) } else { @rng.below(@setups.size) }
  bar = if @one_in(2) { 0 } else { @rng.below(@setups[section].bars) }
  start = @beats_before(section, bar)
  if elapsed.exceeds(start) and not (@is_careless and @one_in(4)) { return [] }

  name = @setups[section].name else panic("a section has a name")
  @lines.push("  at ")
  place = @place()
  @write(if @one_in(2) { name } else { name.upper_ascii() })
  if bar > 0 or @one_in(4) { @write(" bar {bar + 1}") }
  if elapsed.exceeds(start) {
    late = in_beats(elapsed.minus(start))
    @refuse(place, "the player is already {late} past this point in section {name}")
    return []
  }

  @section = section
  if elapsed == start { [] } else { [Stroke { action: :wait, beats: start.minus(elapsed) }] }
}

// A line that would be too long is usually squeezed into all or half of the room that's left.
fn Composer.line_in_section(edit self, before: [Stroke]) -> List<Stroke> {
  elapsed = total(before)
  (name, bars) = (@setups[@section].name else panic("a section has a name"), @setups[@section].bars)
  (start, end) = (@beats_before(@section, 0), @beats_before(@section, bars))
  may_overrun = @is_careless and @one_in(8)
  if elapsed == end and not may_overrun { return [] }

  @begin_play()
  place = @place()
  is_on_bar_line = elapsed.minus(start).over(ratio(@beats_per_bar())).is_whole()
  check = if is_on_bar_line and @one_in(4) { @one_beat("| ", :bar_check) } else { [] }
  @write("(")
  can_hold = before.last() is some(last) and last.action is not :wait
  var strokes = if not can_hold and not @is_careless {
    if @one_in(2) { @one_beat("0", :rest) } else { @bare_step() }
  } else {
    if @one_in(2) { @one_beat("-", :hold) } else { [] }
  }

  strokes += @group("", 3, ")")
  if elapsed.plus(total(strokes)).exceeds(end) and not may_overrun {
    beats = end.minus(elapsed).over(ratio(1 + @rng.below(2)))
    @write(":{beats}")
    fit(edit strokes, beats)
  }

  reached = elapsed.plus(total(strokes))
  if end.exceeds(reached) and @one_in(2) {
    may_go_on = end.minus(reached).exceeds(ratio(5 * @beats_per_bar()))
    strokes += @finish_bar(reached.minus(start), may_go_on)
  }

  for stroke in strokes {
    :missing(step) = stroke.action else continue
    advice = "to play it anyway, give it an accidental, as in `n{step}`"
    @refuse(stroke.place, "the scale of section {name} has no step {step}; {advice}")
  }

  if reached.exceeds(end) {
    @refuse(place, "this line runs {in_beats(reached.minus(end))} past the end of section {name}")
  }

  check.map(stroke => Stroke { ..stroke, beats: ratio(0) })
    + strokes.map(stroke => Stroke { ..stroke, section: @section })
}

// Rests or holds up to the next bar line, and checks it. Four checked bars may follow.
fn Composer.finish_bar(edit self, elapsed: Ratio, may_go_on: Bool) -> List<Stroke> {
  beats_per_bar = @beats_per_bar()
  gap = ratio((elapsed.floor() / beats_per_bar + 1) * beats_per_bar).minus(elapsed)
  @write(" ")
  var strokes = if @one_in(2) { @one_beat("0", :rest) } else { @one_beat("-", :hold) }
  @write(":{gap}")
  fit(edit strokes, gap)
  strokes += @bar_check()
  if not may_go_on or @one_in(2) { return strokes }

  // A check inside a group is carried through its change of speed, and its repeat.
  @write(" (")
  var repeated = @group("(", 1, "):3 bars")
  fit(edit repeated, ratio(3 * beats_per_bar))
  repeated += @bar_check()
  @write(")@3/2*2")
  speed_up(edit repeated, ratio(3, 2))
  strokes + repeated.repeat(2)
}

fn Composer.bar_check(edit self) -> List<Stroke> {
  @write(" ")
  @one_beat("|", :bar_check).map(stroke => Stroke { ..stroke, beats: ratio(0) })
}

fn Composer.one_beat(edit self, text: Str, action: Action) -> List<Stroke> {
  place = @place()
  @write(text)
  [Stroke { action, beats: ratio(1), place }]
}

fn Composer.bare_step(edit self) -> List<Stroke> {
  is_guess = @is_careless and @has_sections() and @one_in(16)
  letters = if is_guess { @rng.below(7) } else { @steps[@rng.below(@steps.size)] }
  action: Action = if @setups[@section].scale.first_where(step => step.letters == letters)
      is some(step) {
    :press(step)
  } else {
    :missing(letters + 1)
  }

  @one_beat("{letters + 1}", action)
}

fn Composer.items(edit self, depth: Int) -> List<Stroke> {
  var strokes = List<Stroke>()
  for _ in 0..=@rng.below(4) {
    @write(" ")
    var item = @item(depth)
    for _ in 0..@rng.below(3) { @add_suffix(edit item) }
    strokes += item
    if @is_careless and @one_in(16) { strokes += @bar_check() }
  }

  strokes
}

fn Composer.item(edit self, depth: Int) -> List<Stroke> {
  match @rng.below(if depth == 0 { 5 } else { 9 }) {
    0 => @one_beat("0", :rest)
    1 => @one_beat(if @one_in(2) { "-" } else { "," }, :hold)
    2 if not @phrases.is_empty() and depth > 0 => {
      chosen = @rng.below(@phrases.size)
      @write("theme{chosen}")
      @phrases[chosen][@section]
    }
    2 | 3 => @bare_step()
    4 => {
      letters = @rng.below(7)
      (sign, sharps) = accidentals[@rng.below(accidentals.size)]
      @one_beat("{sign}{letters + 1}", :press(Tone { letters, semitones: major[letters] + sharps }))
    }
    5 | 6 => @group("(", depth, ")")
    else => {
      var group = @group("[", depth, "]")
      fit(edit group, ratio(1))
      group
    }
  }
}

fn Composer.group(edit self, opening: Str, depth: Int, closing: Str) -> List<Stroke> {
  @write(opening)
  strokes = @items(depth - 1)
  @write(closing)
  strokes
}

fn Composer.add_suffix(edit self, edit item: List<Stroke>) {
  (top, bottom) = (1 + @rng.below(5), 1 + @rng.below(3))
  match @rng.below(6) {
    0 => {
      @write("'")
      shift(edit item, Tone { letters: 7, semitones: 12 })
    }
    1 => {
      @write("_")
      shift(edit item, Tone { letters: -7, semitones: -12 })
    }
    2 => {
      @write("*{bottom}")
      item = item.repeat(bottom)
    }
    3 => {
      @write("@{top}/{bottom}")
      speed_up(edit item, ratio(top, bottom))
    }
    4 => {
      @write(":{top}/{bottom} {if top == 1 { "bar" } else { "bars" }}")
      fit(edit item, ratio(top * @beats_per_bar(), bottom))
    }
    else => {
      @write(":{top}/{bottom}")
      fit(edit item, ratio(top, bottom))
    }
  }
}

fn speed_up(edit strokes: List<Stroke>, speed: Ratio) {
  for edit stroke in strokes { stroke.beats = stroke.beats.over(speed) }
}

fn fit(edit strokes: List<Stroke>, beats: Ratio) {
  speed_up(edit strokes, total(strokes).over(beats))
}

fn shift(edit strokes: List<Stroke>, distance: Tone) {
  for edit stroke in strokes {
    if stroke.action is :press(tone) { stroke.action = :press(tone.plus(distance)) }
  }
}
