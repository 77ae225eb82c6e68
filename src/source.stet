// The arranger's text: its tokens, where they stand, and the mistakes that are found there.
import unicode

// Both count from 1, and columns count characters.
pub data Place { line: Int, column: Int }

pub data Mistake { place: Place, message: Text }

pub fn Place.mistake(self, message: Str) -> Mistake { Mistake { place: self, message } }

// A word such as `F#4`, `b3` or `pallavi`, or one other character. Its text is empty at the end of
// the line.
pub data Token { text: Text, place: Place, follows_space: Bool }

pub fn Token.unexpected(self, expected: Str) -> Mistake {
  found = if @text.is_empty() { "the end of the line" } else { "`{@text}`" }
  @place.mistake("expected {expected}, but found {found}")
}

pub fn Token.is_letters_and_digits(self) -> Bool {
  not @text.is_empty() and @text.chars.all(char => is_word_char(char) and char != '#')
}

// Marks count, since Tamil writes its vowels with them.
fn is_word_char(char: Char) -> Bool {
  char.is_digit()
    or char == '#'
    or unicode.is_letter(char)
    or unicode.category(char) is :nonspacing_mark | :spacing_mark
}

// Besides LF and CR LF. A word processor writes U+2028 or a vertical tab for Shift-Return.
fn is_other_line_break(char: Char) -> Bool {
  char is '\r' | '\u{b}' | '\u{c}' | '\u{85}' | '\u{2028}' | '\u{2029}'
}

// The lines that have more than a comment.
pub fn statements(text: Str) -> Deque<Line> {
  var lines = Deque<Line>(), number = 0
  for paragraph in text.lines() {
    for content in unicode.split_where(paragraph, is_other_line_break) {
      number += 1
      line = Line.new(number, content)
      if not line.is_at_end() { lines.push_back(line) }
    }
  }

  lines
}

// A position in one line of the score.
pub type Line { number: Int, chars: List<Char>, at: Size, has_comment: Bool }

// Leaves out the line's comment.
pub fn Line.new(number: Int, text: Str) -> Line {
  (code, comment) = text.cut_text("//")
  var line = Line { number, chars: code.char_list(), at: 0, has_comment: comment is not none }
  line.skip_spaces()
  line
}

fn Line.skip_spaces(edit self) {
  while @chars.get(@at) is some(char) and char.is_space() { @at += 1 }
}

pub fn Line.is_at_end(self) -> Bool { @at == @chars.size }

pub fn Line.place(self) -> Place { Place { line: @number, column: @at + 1 } }

pub fn Line.peek(self) -> Token {
  var end = @at
  while @chars.get(end) is some(char) and is_word_char(char) { end += 1 }
  if end == @at and not @is_at_end() { end += 1 }

  follows_space = @at == 0 or @chars[@at - 1].is_space()
  Token { text: text_of(@chars[@at..end]), place: @place(), follows_space }
}

pub fn Line.next(edit self) -> Token {
  token = @peek()
  @at += token.text.char_count()
  @skip_spaces()
  token
}

// Consumes the next token if it's this one.
pub fn Line.eat(edit self, text: Str) -> Bool {
  if @peek().text != text { return false }
  _ = @next()
  true
}

pub fn Line.expect_token(edit self, text: Str) {
  if not @eat(text) { fail @peek().unexpected("`{text}`") }
}

pub fn Line.expect_end(self) {
  if not @is_at_end() { fail @peek().unexpected("the end of the line") }
}

// For a line of shorthand, where `3//2` is likelier to be a slip for `3/2` than a comment.
pub fn Line.expect_space_before_comment(self) {
  if @has_comment and @chars.last() is some(last) and not last.is_space() {
    slash = Place { line: @number, column: @chars.size + 1 }
    fail slash.mistake("a `//` needs a space before it to begin a comment on this line")
  }
}

// Consumes the rest of the line as free text that's safe to print, with one space between its
// words.
pub fn Line.rest(edit self, expected: Str) -> Text {
  if @is_at_end() { fail @peek().unexpected(expected) }

  spaced = text_of(@chars[@at..])
  text = unicode.words(spaced).join(" ")
  if text.chars.any(char => char.is_unsafe_to_print()) {
    fail @place().mistake("{expected} can't have a control character")
  }

  @at = @chars.size
  text
}

fn text_of(chars: [Char]) -> Text {
  var text = ""
  for char in chars { text.push_char(char) }
  text
}

test "a line is read as words and single characters, up to its comment" {
  var line = Line.new(3, " பல்லவி*2\u{a0}[#4' // no more"), tokens = List<Text>()
  while not line.is_at_end() {
    token = line.next()
    tokens.push("{token.place.column}:{token.text}")
  }

  expect tokens.join(" ") == "2:பல்லவி 8:* 9:2 11:[ 12:#4 14:'"
}

test "blank lines count, whatever ends them" {
  ending = each("\n", "\r\n", "\r", "\u{2028}")
  expect statements("a{ending}{ending}// b{ending}c").map(line => line.number) == [1, 4]
}
