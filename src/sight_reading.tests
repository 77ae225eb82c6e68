// Makes up shorthand whose meaning is known, and then reads the printed part back as a player
// would. This covers the parser and the printer, which the proofs leave out. It has its own
// fractions and pitches, so that it shares no mistake with the program.
import random
import ./parts
import ./score
import ./sheet

// In lowest terms.
data Ratio { top: i128, bottom: i128 }

fn gcd(first: i128, second: i128) -> i128 {
  if second == 0 { first } else { gcd(second, first % second) }
}

fn ratio(top: i128, bottom: i128 = 1) -> Ratio {
  Ratio { top: top / gcd(top, bottom), bottom: bottom / gcd(top, bottom) }
}

fn Ratio.plus(self, other: Ratio) -> Ratio {
  common = @bottom / gcd(@bottom, other.bottom) * other.bottom
  ratio(@top * (common / @bottom) + other.top * (common / other.bottom), common)
}

fn Ratio.over(self, other: Ratio) -> Ratio { ratio(@top * other.bottom, @bottom * other.top) }

// A key is a MIDI number.
type Action = press(Int) | rest | hold
data Stroke { action: Action, beats: Ratio }

fn total(strokes: [Stroke]) -> Ratio {
  var sum = ratio(0)
  for stroke in strokes { sum = sum.plus(stroke.beats) }
  sum
}

// Some shorthand, and what it means.
data Passage { text: Text, strokes: List<Stroke> }

fn Passage.speed_up(edit self, speed: Ratio) {
  for edit stroke in @strokes { stroke.beats = stroke.beats.over(speed) }
}

fn Passage.shift(edit self, semitones: Int) {
  for edit stroke in @strokes {
    if edit stroke.action is :press(key) { key += semitones }
  }
}

// The semitones above the home note, for steps in this scale.
const scale = "1 b2 3 #4 5 b6 7"

const steps: List<(Text, Int)> = [
  ("1", 0),
  ("2", 1),
  ("3", 4),
  ("4", 6),
  ("5", 7),
  ("6", 8),
  ("7", 11),
  ("bb3", 2),
  ("#2", 3),
  ("n4", 5),
  ("b7", 10),
]

fn one_beat(text: Str, action: Action) -> Passage {
  Passage { text, strokes: [Stroke { action, beats: ratio(1) }] }
}

fn invent_items(edit rng: random.Rng, home: Int, depth: Int) -> Passage {
  var passage = Passage { text: "", strokes: [] }
  for _ in 0..=rng.below(4) {
    var item = invent_item(edit rng, home, depth)
    for _ in 0..rng.below(3) { add_suffix(edit rng, edit item) }
    passage.text += " {item.text}"
    passage.strokes += item.strokes
  }

  passage
}

fn invent_item(edit rng: random.Rng, home: Int, depth: Int) -> Passage {
  choice = rng.below(if depth == 0 { 5 } else { 9 })
  if choice == 0 { return one_beat("0", :rest) }
  if choice == 1 { return one_beat("-", :hold) }
  if choice < 5 {
    (name, semitones) = steps[rng.below(steps.size)]
    return one_beat(name, :press(home + semitones))
  }

  var group = invent_items(edit rng, home, depth - 1)
  if choice < 7 { return Passage { ..group, text: "({group.text})" } }
  group.speed_up(total(group.strokes))
  Passage { ..group, text: "[{group.text}]" }
}

fn add_suffix(edit rng: random.Rng, edit item: Passage) {
  (top, bottom) = (1 + rng.below(5), 1 + rng.below(3))
  match rng.below(5) {
    0 => {
      item.text += "'"
      item.shift(12)
    }
    1 => {
      item.text += "_"
      item.shift(-12)
    }
    2 => {
      item.text += "*2"
      item.strokes = item.strokes + item.strokes
    }
    3 => {
      item.text += "@{top}/{bottom}"
      item.speed_up(ratio(top, bottom))
    }
    else => {
      item.text += ":{top}/{bottom}"
      item.speed_up(total(item.strokes).over(ratio(top, bottom)))
    }
  }
}

data Played { key: Int, start: Ratio, end: Ratio }

fn perform(strokes: [Stroke]) -> List<Played> {
  var played = List<Played>(), now = ratio(0), is_sounding = false
  for stroke in strokes {
    end = now.plus(stroke.beats)
    if stroke.action is :press(key) { played.push(Played { key, start: now, end }) }
    if stroke.action is not :hold { is_sounding = stroke.action is :press(_) }
    if is_sounding { played[played.size - 1].end = end }
    now = end
  }

  played
}

fn number(text: Str) -> Int {
  text.trim().to_int() else panic("the sheet has a number here")
}

fn key_of(name: Str) -> Int {
  letter = "C.D.EF.G.A.B".bytes.find(name[0]) else panic("a note starts with its letter")
  octave = number(name[1..].replace("#", "").replace("b", ""))
  12 * (octave + 1) + letter + name.count("#") - name.count("b")
}

// A player whose instrument sounds `shift` semitones above what's written, and spans G3 to G5.
type Reader { shift: Int, strokes: List<Stroke> = [], tied_from: Text? = none }

fn is_playable(key: Int) -> Bool { 55 <= key <= 79 }

fn Reader.read_piece(edit self, word: Str) -> Ratio {
  (marked, length) = word.trim_suffix("~").cut(':')
  (top, bottom) = (length else "1").cut('/')
  beats = ratio(number(top), number(bottom else "1"))
  if @tied_from is some(before) {
    expect marked == before
    @strokes.push(Stroke { action: :hold, beats })
  } else if marked == "r" {
    @strokes.push(Stroke { action: :rest, beats })
  } else {
    key = key_of(marked.trim_suffix("!")) + @shift
    expect marked.ends_with("!") != is_playable(key)
    @strokes.push(Stroke { action: :press(key), beats })
  }

  @tied_from = if word.ends_with("~") { marked } else { none }
  beats
}

fn Reader.read_bar(edit self, content: Str, beats_per_bar: Int) {
  var sum = ratio(0), is_in_brackets = false
  for word in content.words().filter(word => word != ";") {
    if word.starts_with("[") { is_in_brackets = true }
    if word.ends_with("]") { is_in_brackets = false }
    sum = sum.plus(@read_piece(word.trim_prefix("[").trim_suffix("]")))
    expect (sum.bottom == 1) != is_in_brackets
  }

  expect sum == ratio(beats_per_bar)
}

// Returns the number of bars.
fn Reader.read_sheet(edit self, text: Str, beats_per_bar: Int) -> Int {
  var bars_read = 0
  for line in text.lines() {
    [label, content, _] = line.split('|').list() else continue
    (first, last) = label.cut('-')
    expect number(first) == bars_read + 1
    if content.words().list() is ["rest", digits, _] {
      count = number(digits.replace(",", ""))
      expect @tied_from is none
      @strokes.push(Stroke { action: :rest, beats: ratio(count * beats_per_bar) })
      bars_read += count
    } else {
      @read_bar(content, beats_per_bar)
      bars_read += 1
    }

    expect number(last else first) == bars_read
  }

  expect @tied_from is none
  bars_read
}

const homes = ["C4", "C#4", "Eb4", "F#3", "G#3", "Ab3", "B3", "Cb4"]
const sounds_of_c4 = ["C4", "C5", "Bb3", "A3", "F3", "Eb3", "Eb4", "Bb2"]

test "a player who reads the part plays what the arranger meant" (seed: u64) {
  var rng = random.new(seed)
  home = homes[rng.below(homes.size)]
  sounds = sounds_of_c4[rng.below(sounds_of_c4.size)]
  beats_per_bar = 2 + rng.below(7)
  melody = invent_items(edit rng, key_of(home), 2)
  text = """
    home {home}
    scale {scale}
    cycle {beats_per_bar - 1}+1
    player Soloist
      written C4 sounds {sounds}
      range G3 to G5
      play 0 {melody.text}
    """
  meant = one_beat("0", :rest).strokes + melody.strokes

  arranged = parts.arrange(score.parse(text))
  var reader = Reader { shift: key_of(sounds) - 60 }
  bar_count = reader.read_sheet(sheet.render(arranged[0]), beats_per_bar)

  expect perform(reader.strokes) == perform(meant)
  exact_bars = total(meant).over(ratio(beats_per_bar))
  expect bar_count == (exact_bars.top + exact_bars.bottom - 1) / exact_bars.bottom
  expect arranged[0].outliers.size == perform(meant).count(note => not is_playable(note.key))
}
