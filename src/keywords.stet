// The words that begin a score's lines. This is the only list of them. The readers match on these
// cases, so the compiler asks for a new one to be handled, and messages name them in this order.

pub type Keyword = setting(Setting) | section | music(Music)

// These go at the top of the score, and some go under a section too.
pub table Setting | may_change: Bool {
  title           | false
  home            | true
  scale           | true
  cycle           | true
  tempo           | true
}

// These come after the settings and the sections.
pub table Music | needs_player: Bool | has_shorthand: Bool {
  phrase        | false              | true
  player        | false              | false
  written       | true               | false
  range         | true               | false
  play          | true               | true
  at            | true               | false
}

pub fn Keyword.parse(word: Str) -> Keyword? {
  if Music.from_name(word) is some(music) { return :music(music) }
  if Setting.from_name(word) is some(setting) { return :setting(setting) }
  if word == "section" { :section } else { none }
}

// The two places where settings are given.
pub type Block = top | section

pub fn Block.allows(self, setting: Setting) -> Bool { self is :top or setting.may_change }

// For a message: the block's own settings, and the words that can begin what follows it.
pub fn Block.expected_words(self) -> Text {
  settings = Setting.all.filter(setting => @allows(setting)).map(setting => setting.name)
  openers = Music.all.filter(music => not music.needs_player).map(music => music.name)
  one_of(settings + ["section"] + openers)
}

pub fn expected_music_words() -> Text { one_of(Music.all.map(music => music.name)) }

fn one_of(words: [Str]) -> Text {
  quoted = words.map(word => "`{word}`")
  "{quoted[..quoted.size - 1].join(", ")} or {quoted[quoted.size - 1]}"
}
