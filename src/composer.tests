// Makes up scores whose meaning is known, for the read-back test.
import random
import ./model { Action, Ratio, Stroke, Tone, major, ratio, tone_of, total }

// The scale's steps are counted from the home note.
pub data Setup { home: Tone, scale: List<Tone>, groups: List<Int> }

// The instrument sounds `shift` above what's written. Its range is as it sounds.
pub data Musician { name: Text, shift: Tone, lowest: Tone, highest: Tone, strokes: List<Stroke> }

pub data Composition {
  text: Text,
  line_count: Size,
  setup: Setup,
  phrases: List<List<Stroke>>,
  musicians: List<Musician>,
}

// Each method adds to the end of the score, and returns what that means.
type Composer {
  rng: random.Rng,
  setup: Setup,
  is_careless: Bool,  // Puts bar checks anywhere, and may begin a part with a hold.
  lines: List<Text> = [],
  phrases: List<List<Stroke>> = [],  // The first is named theme0.
}

const homes = ["C4", "C#4", "Eb4", "F#3", "G#3", "Ab3", "B3", "Cb4"]
const written_examples = ["C4", "C4", "D4", "F#4"]
const sounding_examples = ["C4", "C5", "Bb3", "A3", "F3", "Eb3", "Eb4", "Bb2"]
const lowest_notes = ["C1", "E3", "G3", "B#3", "Db4"]
const highest_notes = ["F#4", "Cb5", "G5", "C9"]
const accidentals: List<(Text, Int)> = [("bb", -2), ("b", -1), ("n", 0), ("#", 1), ("##", 2)]
const comments = ["", "", " // softly", "// play 1 2"]

// All those that Unicode says begin a new line.
const line_endings = ["\n", "\r\n", "\r", "\u{b}", "\u{c}", "\u{85}", "\u{2028}", "\u{2029}"]

pub fn compose(seed: u64) -> Composition {
  var rng = random.new(seed)
  setup = Setup {
    home: tone_of(homes[rng.below(homes.size)]),
    scale: invent_scale(edit rng),
    groups: List.filled_by(1 + rng.below(3), _ => 1 + rng.below(7)),
  }

  is_careless = rng.below(4) == 0
  var composer = Composer { rng, setup, is_careless }
  composer.settings()
  musicians = List.filled_by(1 + composer.rng.below(3), at => composer.musician("Violin {at + 1}"))
  text = typed_out(composer.lines, edit composer.rng)
  Composition { text, line_count: composer.lines.size, setup, phrases: composer.phrases, musicians }
}

// Any line may have a comment. Half the scores were pasted together, and mix their line endings.
fn typed_out(lines: [Text], edit rng: random.Rng) -> Text {
  ending_count = if rng.below(2) == 0 { 1 } else { line_endings.size }
  var text = ""
  for at, line in lines {
    if at > 0 { text.add(line_endings[rng.below(ending_count)]) }
    text.add("{line}{comments[rng.below(comments.size)]}")
  }

  text
}

fn invent_scale(edit rng: random.Rng) -> List<Tone> {
  always_kept = rng.below(7)
  var scale = List<Tone>()
  for letters in 0..7 {
    if letters != always_kept and rng.below(5) == 0 { continue }
    sharps = [-2, -1, -1, 0, 0, 0, 0, 1, 2][rng.below(9)]
    scale.push(Tone { letters, semitones: major[letters] + sharps })
  }

  scale
}

fn Composer.one_in(edit self, count: Int) -> Bool { @rng.below(count) == 0 }

fn Composer.pitch_among(edit self, names: [Str]) -> Tone { tone_of(names[@rng.below(names.size)]) }

fn Composer.write(edit self, text: Str) { @lines[@lines.size - 1].add(text) }

fn Composer.settings(edit self) {
  @lines.push("home {@setup.home}")
  @lines.push("cycle {@setup.groups.map(group => "{group}").join("+")}")
  steps = @setup.scale.map(step => {
    sharps = step.semitones - major[step.letters]
    "{"#".repeat(sharps)}{"b".repeat(-sharps)}{step.letters + 1}"
  })

  @lines.push("scale {steps.join(" ")}")
}

fn Composer.musician(edit self, name: Str) -> Musician {
  if @one_in(2) { @define_phrase() }
  @lines.push("player {name}")
  var shift = Tone { letters: 0, semitones: 0 }
  if not @one_in(5) {
    (written, sounds) = (@pitch_among(written_examples), @pitch_among(sounding_examples))
    @lines.push("  written {written} sounds {sounds}")
    shift = sounds.minus(written)
  }

  var lowest = @pitch_among(lowest_notes), highest = @pitch_among(highest_notes)
  @lines.push("  range {lowest} to {highest}")
  if @one_in(2) {
    @write(" written")
    lowest = lowest.plus(shift)
    highest = highest.plus(shift)
  }

  Musician { name, shift, lowest, highest, strokes: @melody() }
}

fn Composer.define_phrase(edit self) {
  @lines.push("phrase theme{@phrases.size} =")
  strokes = @items(1)
  @phrases.push(strokes)
}

// There may be no `play` line. Any but the first may begin with a hold.
fn Composer.melody(edit self) -> List<Stroke> {
  var strokes = List<Stroke>()
  for line in 0..@rng.below(4) {
    if @one_in(4) { @define_phrase() }
    @lines.push("  play ")
    if line == 0 and not @is_careless {
      strokes += if @one_in(2) { @one_beat("0", :rest) } else { @bare_step() }
    }

    strokes += @items(2)
    if @one_in(2) { strokes += @finish_bar(total(strokes)) }
  }

  strokes
}

// Rests or holds up to the next bar line, and checks it. Some checked bars may follow.
fn Composer.finish_bar(edit self, elapsed: Ratio) -> List<Stroke> {
  beats_per_bar = @setup.groups.sum()
  gap = ratio((elapsed.floor() / beats_per_bar + 1) * beats_per_bar).minus(elapsed)
  @write(" ")
  var strokes = if @one_in(2) { @one_beat("0", :rest) } else { @one_beat("-", :hold) }
  @write(":{gap}")
  fit(edit strokes, gap)
  strokes += @bar_check()
  if @one_in(2) { return strokes }

  // A check inside a group is carried through its change of speed, and its repeat.
  @write(" (")
  var repeated = @group("(", 1, "):3 bars")
  fit(edit repeated, ratio(3 * beats_per_bar))
  repeated += @bar_check()
  @write(")@3/2*2")
  speed_up(edit repeated, ratio(3, 2))
  strokes + repeated.repeat(2)
}

fn Composer.bar_check(edit self) -> List<Stroke> {
  @write(" ")
  @one_beat("|", :bar_check).map(stroke => Stroke { ..stroke, beats: ratio(0) })
}

fn Composer.one_beat(edit self, text: Str, action: Action) -> List<Stroke> {
  place = "{@lines.size}:{@lines[@lines.size - 1].size + 1}"
  @write(text)
  [Stroke { action, beats: ratio(1), place }]
}

fn Composer.bare_step(edit self) -> List<Stroke> {
  step = @setup.scale[@rng.below(@setup.scale.size)]
  @one_beat("{step.letters + 1}", :press(step))
}

fn Composer.items(edit self, depth: Int) -> List<Stroke> {
  var strokes = List<Stroke>()
  for _ in 0..=@rng.below(4) {
    @write(" ")
    var item = @item(depth)
    for _ in 0..@rng.below(3) { @add_suffix(edit item) }
    strokes += item
    if @is_careless and @one_in(16) { strokes += @bar_check() }
  }

  strokes
}

fn Composer.item(edit self, depth: Int) -> List<Stroke> {
  match @rng.below(if depth == 0 { 5 } else { 9 }) {
    0 => @one_beat("0", :rest)
    1 => @one_beat(if @one_in(2) { "-" } else { "," }, :hold)
    2 if not @phrases.is_empty() and depth > 0 => {
      chosen = @rng.below(@phrases.size)
      @write("theme{chosen}")
      @phrases[chosen]
    }
    2 | 3 => @bare_step()
    4 => {
      letters = @rng.below(7)
      (sign, sharps) = accidentals[@rng.below(accidentals.size)]
      @one_beat("{sign}{letters + 1}", :press(Tone { letters, semitones: major[letters] + sharps }))
    }
    5 | 6 => @group("(", depth, ")")
    else => {
      var group = @group("[", depth, "]")
      fit(edit group, ratio(1))
      group
    }
  }
}

fn Composer.group(edit self, opening: Str, depth: Int, closing: Str) -> List<Stroke> {
  @write(opening)
  strokes = @items(depth - 1)
  @write(closing)
  strokes
}

fn Composer.add_suffix(edit self, edit item: List<Stroke>) {
  (top, bottom) = (1 + @rng.below(5), 1 + @rng.below(3))
  match @rng.below(6) {
    0 => {
      @write("'")
      shift(edit item, Tone { letters: 7, semitones: 12 })
    }
    1 => {
      @write("_")
      shift(edit item, Tone { letters: -7, semitones: -12 })
    }
    2 => {
      @write("*{bottom}")
      item = item.repeat(bottom)
    }
    3 => {
      @write("@{top}/{bottom}")
      speed_up(edit item, ratio(top, bottom))
    }
    4 => {
      @write(":{top}/{bottom} {if top == 1 { "bar" } else { "bars" }}")
      fit(edit item, ratio(top * @setup.groups.sum(), bottom))
    }
    else => {
      @write(":{top}/{bottom}")
      fit(edit item, ratio(top, bottom))
    }
  }
}

fn speed_up(edit strokes: List<Stroke>, speed: Ratio) {
  for edit stroke in strokes { stroke.beats = stroke.beats.over(speed) }
}

fn fit(edit strokes: List<Stroke>, beats: Ratio) {
  speed_up(edit strokes, total(strokes).over(beats))
}

fn shift(edit strokes: List<Stroke>, distance: Tone) {
  for edit stroke in strokes {
    if stroke.action is :press(tone) { stroke.action = :press(tone.plus(distance)) }
  }
}
