// Reads a melody in the arranger's shorthand, such as `1 [2 3] (5 - 6)@2 pallavi*2`.
import unicode
import ./fraction { Fraction, whole }
import ./passage { Extent, Instruction, Passage, PlacedStep }
import ./scale { Scale, Step }
import ./source { Line, Token }
import ./values { parse_positive }

// The scale that a melody is played in. The name of its section, if any, is for reporting mistakes.
pub data KnownScale { scale: read Scale, section_name: Str? }

// What the words of a melody refer to. If its scale isn't known yet, its steps are checked wherever
// it's played.
pub data Context { phrases: read Map<Text, Passage>, scale: KnownScale? }

// A bracket that hasn't been closed yet, and how many items came before it.
type OpenGroup { bracket: Token, items_before: Size }

// Reads the rest of the line. It keeps its own stack, so brackets can nest to any depth.
pub fn parse(edit line: Line, context: Context) -> Passage {
  var passage = Passage.new(), open = List<OpenGroup>(), items = 0
  while not line.is_at_end() {
    token = line.next()
    if token.text is ")" | "]" {
      group = open.pop() else fail token.place.mistake("this `{token.text}` closes nothing")
      passage.add(:join(items), context.phrases)
      close_group(edit passage, group.bracket, token, context)
      parse_suffixes(edit line, edit passage, context)
      items = group.items_before + 1
      continue
    }

    // Other notations write an octave as `5,` or `-5`, which mustn't be taken for a hold.
    if not token.follows_space and items > 0 { fail token.unexpected("a space") }

    if token.text is "(" | "[" {
      open.push(OpenGroup { bracket: token, items_before: items })
      items = 0
    } else if token.text == "|" {
      passage.add(:sign(:bar_check(token.place)), context.phrases)
      items += 1
    } else {
      passage.add(parse_item(token, context), context.phrases)
      parse_suffixes(edit line, edit passage, context)
      items += 1
    }
  }

  if open.last() is some(group) {
    fail group.bracket.place.mistake("this `{group.bracket.text}` isn't closed on its line")
  }

  passage.add(:join(items), context.phrases)
  if context.scale is none { passage.list_unchecked_steps(context.phrases) }
  passage
}

fn parse_item(token: Token, context: Context) -> Instruction {
  // A step is refused just if it's known to be played in a scale that leaves it out.
  claim if Step.parse(token.text) is some(step) {
    if context.scale is some(known) and known.scale.above_home(step) is none {
      fails
    } else {
      succeeds and result == :step(PlacedStep { step, place: token.place })
    }
  }

  if token.text == "0" { return :sign(:rest) }
  if token.text is "-" | "," { return :sign(:hold(token.place)) }

  if Step.parse(token.text) is some(step) {
    placed = PlacedStep { step, place: token.place }
    check_step(placed, context)
    return :step(placed)
  }

  if not is_phrase_name(token.text) {
    fail token.unexpected("a step from 1 to 7, a rest, a hold or a phrase")
  }

  if not context.phrases.has(token.text) {
    fail token.place.mistake("no phrase named `{token.text}` is defined above this line")
  }

  for placed in context.phrases[token.text].unchecked_steps { check_step(placed, context) }

  :named(token.text)
}

fn check_step(placed: PlacedStep, context: Context) {
  known = context.scale else return
  if known.scale.above_home(placed.step) is not none { return }

  number = placed.step.number
  owner = if known.section_name is some(name) { " of section {name}" } else { "" }
  advice = "to play it anyway, give it an accidental, as in `n{number}`"
  fail placed.place.mistake("the scale{owner} has no step {number}; {advice}")
}

pub fn is_phrase_name(word: Str) -> Bool {
  if word is "bar" | "bars" or Step.parse(word) is not none { return false }
  word.chars.first() is some(first) and unicode.is_letter(first)
}

fn close_group(edit passage: Passage, opening: Token, closing: Token, context: Context) {
  expected = if opening.text == "(" { ")" } else { "]" }
  if closing.text != expected { fail closing.unexpected("`{expected}`") }
  if opening.text == "[" {
    check_takes_time(passage.extent(), opening)
    passage.add(:fit(Fraction.of_whole(1)), context.phrases)
  }
}

fn check_takes_time(item: Extent, asked_by: Token) {
  if not item.takes_time() {
    fail asked_by.place.mistake("there's no note or rest here to squeeze")
  }
}

// Suffixes apply from left to right, each to all that's before it.
fn parse_suffixes(edit line: Line, edit passage: Passage, context: Context) {
  loop {
    suffix = line.peek()
    if suffix.follows_space { return }

    instruction: Instruction = if line.eat("'") {
      :shift(1)
    } else if line.eat("_") {
      :shift(-1)
    } else if eat_before_number(edit line, "*") {
      :repeat(parse_positive(edit line))
    } else if eat_before_number(edit line, "@") {
      :speed(parse_fraction(edit line))
    } else if eat_before_number(edit line, ":") {
      fit = parse_fit(edit line)
      check_takes_time(passage.extent(), suffix)
      fit
    } else {
      return
    }

    passage.add(instruction, context.phrases)
  }
}

// The number has to touch its sign, since a digit after a space is the next note.
fn eat_before_number(edit line: Line, sign: Str) -> Bool {
  if not line.eat(sign) { return false }
  if line.peek().follows_space {
    fail line.place().mistake("expected a number right after the `{sign}`, but found a space")
  }

  true
}

// Reads `3`, `3/2` or `16 bars`.
fn parse_fit(edit line: Line) -> Instruction {
  amount = parse_fraction(edit line)
  if line.eat("bars") or line.eat("bar") { :fit_bars(amount) } else { :fit(amount) }
}

fn parse_fraction(edit line: Line) -> Fraction {
  numerator = parse_positive(edit line)
  if not eat_before_number(edit line, "/") { return Fraction { numerator, denominator: whole(1) } }
  Fraction { numerator, denominator: parse_positive(edit line) }
}
