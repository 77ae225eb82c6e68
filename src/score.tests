import ./composer { Composition }
import ./cycle { Cycle }
import ./form { Settings }
import ./helpers { lengths, mistake_in, named, scale_of }
import ./model { ratio, total }

const opening = "home D4\nscale 1 2 3 5 6\ncycle 3+2+2\n"

fn mistake(text: Str) -> Text {
  mistake_in(() => { _ = parse(text) })
}

test "settings come in any order, among comments and blank lines" {
  text = "\u{feff}// Reel 2\r\ncycle 3 + 4\r\n\r\ntitle மழை,  cue 4 // draft\r\nscale 1 b3 5\r\nhome F#3\r\n"
  score = parse(text + "player Flute\nrange C4 to C7")
  expect score.title == "மழை, cue 4"
  expect score.form.sections[0].settings
    == Settings { home: named("F#3"), scale: scale_of("1 b3 5"), cycle: Cycle([3, 4].map(whole)) }
}

test "a player's lines are joined, and can use the phrases above them" {
  text = """
    phrase turn = 2 3
    player Violin 1
      range G3 to E7
      play [turn] 0:1 bar
    phrase twice = turn*2
      play twice:3
    player Violin 2
      range G3 to E7
    """
  players = parse(opening + text).players
  expect players.map(player => player.name) == ["Violin 1", "Violin 2"]
  expect players.map(player => lengths(player.melody)) == ["1/2 1/2 7 3/4 3/4 3/4 3/4", ""]
}

test "a range is kept as it sounds, however it's declared" {
  range = each("range E3 to C7 written", "range D3 to Bb6")
  lines = each("{range}\nwritten C4 sounds Bb3", "written C4 sounds Bb3\n{range}")
  expect "{parse("{opening}player Clarinet\n{lines}").players[0].instrument.range}" == "D3 to Bb6"
}

test "each setting is given once, at the top" {
  expect mistake("") == "1:1: the score has to begin with a home note, as in `home D4`"
  expect mistake("home C4\nplayer A")
    == "2:1: the score has to begin with a scale, as in `scale 1 2 3 5 6`"
  expect mistake("home C4\nscale 1")
    == "2:1: the score has to begin with a cycle, as in `cycle 4+2+2`"
  expect mistake("{opening}home C4") == "4:1: `home` is given twice"
  expect mistake("{opening}phrase a = 1\nsection A 1 bar")
    == "5:1: `section` has to come before the phrases and players"
  expect mistake("{opening}player A\nhome C4")
    == "5:1: `home` has to come before the phrases and players"
}

test "an unknown keyword is met with those that could stand there" {
  settings = "`home`, `scale`, `cycle`, `tempo`, `section`, `phrase` or `player`"
  expect mistake("{opening}raga Kalyani") == "4:1: expected `title`, {settings}, but found `raga`"
  expect mistake("{opening}section A 1 bar\nraga Kalyani")
    == "5:1: expected {settings}, but found `raga`"
  expect mistake("{opening}player A\nraga Kalyani")
    == "5:1: expected `phrase`, `player`, `written`, `range`, `play` or `at`, but found `raga`"
}

test "mistakes in a setting" {
  expect mistake("home D") == "1:6: expected a pitch such as `C4`, `F#3` or `Bb2`, but found `D`"
  expect mistake("scale 1 3 2") == "1:7: expected steps in rising order, each at most once"
  expect mistake("cycle 4+0") == "1:9: expected a whole number above 0, but found `0`"
  expect mistake("cycle 6/8") == "1:8: expected the end of the line, but found `/`"
  expect mistake("title a\u{1b}[2J") == "1:7: a title can't have a control character"
}

test "a tempo is a whole number from 1 to 999, given once" {
  tempo = each(1, 96, 999)
  expect parse("tempo {tempo}\n{solo("")}").form.sections[0].settings.tempo == tempo
  wrong = each("0", "1000", "fast", "-", huge)
  expect mistake("tempo {wrong}")
    == "1:7: expected a whole number from 1 to 999, but found `{wrong}`"
  expect mistake("tempo 96.5") == "1:9: expected the end of the line, but found `.`"
  expect mistake("tempo 96\ntempo 96") == "2:1: `tempo` is given twice"
  expect mistake(solo("tempo 96")) == "6:1: `tempo` has to come before the phrases and players"
}

test "mistakes in a phrase" {
  expect mistake("{opening}phrase a = 1 a")
    == "4:14: no phrase named `a` is defined above this line"
  expect mistake("{opening}phrase a = 1\nphrase a = 2") == "5:8: there's already a phrase named `a`"
  expect mistake("{opening}phrase a 1") == "4:10: expected `=`, but found `1`"
  expect mistake("{opening}phrase b2 = 1")
    == "4:8: expected a name that starts with a letter, and isn't a step, `bar` or `bars`, but found `b2`"
}

test "any white space may come before a comment in shorthand" {
  line = each("play", "play 1", "phrase a = 1")
  expect mistake(solo("{line}{each(" ", "\t", "\u{a0}", "\u{3000}")}///2//")) == "no mistake"
  expect mistake(solo("{line}///2 //")).starts_with("6:{line.size + 1}: a `//` needs a space")
}

test "a comment that touches shorthand is placed by characters, and ranks as unreadable" {
  expect mistake(solo("phrase பல்லவி = 1:3//2")).starts_with("6:20: a `//` needs a space")
  expect mistake(solo("play - |\nplayer Rangeless\nplay 1*2000001//2\nplay 9"))
    .starts_with("8:15: a `//` needs a space")
}

test "mistakes in a player" {
  expect mistake(opening) == "3:1: the score has no `player`"
  expect mistake("{opening}play 1") == "4:1: `play` needs a `player` above it"
  expect mistake("{opening}player Oboe") == "4:8: Oboe needs a range, as in `range C4 to C7`"
  expect mistake("{opening}player Oboe\nrange C5 to C4")
    == "5:7: a range gives its lowest note first"
  expect mistake("{opening}player Oboe\nplayer OBOE") == "5:8: there's already a player named Oboe"
}

const too_many_signs =
  "this takes the score over its limit of 2,000,000 steps, rests, holds and bar checks"

const too_many_beats = "this takes the parts over their limit of 2,000,000 beats in all"

// The filler takes the score as near to a limit as it can go, so only the last line is too much.
fn expect_full(meant: Composition, filler: Str, last: Str, message: Str) {
  found = mistake("{meant.text}\n{filler}\n{last}")
  expect found.starts_with("{meant.lines.size + 2}:") and found.ends_with(message)
}

test "any score may be filled to 2,000,000 signs, and no further" (seed: u64) {
  meant = composer.compose(seed)
  used = meant.phrases.sum(strokes => strokes.size)
    + meant.musicians.sum(musician => musician.strokes.size)
  for last in ["play n1", "play 0", "play -", "play |", "phrase last = 0"] {
    expect_full(meant, "play [0*{2_000_000 - used}]", last, too_many_signs)
  }
}

test "any score may be filled to the last bar within 2,000,000 beats, and no further" (seed: u64) {
  meant = composer.compose(seed)
  beats_per_bar = meant.setups[0].groups.sum()
  bars = 2_000_000 / (meant.musicians.size * beats_per_bar)
  gap = ratio(bars * beats_per_bar).minus(total(meant.musicians[meant.musicians.size - 1].strokes))
  for last in ["play 0@1000000007", "player Oboe"] {
    expect_full(meant, "play 0:{gap}", last, too_many_beats)
  }
}

const huge = "9".repeat(40)

fn solo(lines: Str) -> Text {
  "home D4\nscale 1\ncycle 4\nplayer A\nrange C4 to C7\n{lines}"
}

test "a slip in a number is reported on its line, however large it is" {
  number = each("42949672", "4294967296", "99999999999999999999", huge)
  item = each("0*{number}", "(1*{number}):4", "(|)*1000*{number}")
  expect mistake(solo("play 1\nplay {item}")) == "7:6: {too_many_signs}"
  expect mistake(solo("phrase a = {item}")) == "6:12: {too_many_signs}"

  length = each("0:{number} bars", "1@1/{number}", "(1*2000000):{number}")
  expect mistake(solo("play {length}")) == "6:6: {too_many_beats}"
}

test "a phrase counts where it's defined, and again wherever it's used" {
  lines = "phrase a = 0*500000\nphrase b = a a\nplay [a]"
  expect mistake(solo("{lines}\nphrase c = 1")) == "9:12: {too_many_signs}"
}

test "exactly 2,000,000 beats are allowed, and a bar that's begun counts in full" {
  expect mistake(solo("play 0:500000 bars")) == "no mistake"
  expect mistake(solo("play 0:500000 bars\nplay 0@{huge}")) == "7:6: {too_many_beats}"
  expect mistake(solo("play 0:250000 bars\nplayer B\nrange C4 to C7")) == "no mistake"
  expect mistake(solo("play 0:166666 bars 0@9\nplayer B\nplayer C")) == "8:8: {too_many_beats}"
}

test "only the final length counts, and only what's played has one" {
  lines = each(
    "play (0:9999999):4",
    "play 0:{huge} bars@{huge}",
    "phrase a = 0:{huge} bars\nplay a:4",
    "play ()*{huge} 0:4",
  )
  expect lengths(parse(solo(lines)).players[0].melody) == "4"
}

test "a long cycle is over the limit once a bar of it is begun" {
  cycle = each("2000001", "42949672", "1999999+2", huge, "4+{huge}")
  expect mistake(solo("play |\nplay 0@9").replace("cycle 4", "cycle {cycle}"))
    == "7:6: {too_many_beats}"
}

test "going over a limit ranks with a line that can't be read" {
  over = each("play 0*2000001", "play 0:2000001")
  expect mistake(solo("play 9\n{over}")).starts_with("6:6: expected")
  expect mistake(solo("{over}\nplay 9")).starts_with("6:6: this takes")
  expect mistake(solo("play - |\nplayer Rangeless\n{over}")).starts_with("8:6: this takes")
}

// The lines begin on line 10.
fn cue(lines: Str) -> Text {
  sections = "section Intro 2 bars\nsection Lift 3 bars\nscale 1 2 b3 4\ncycle 3"
  "{opening}{sections}\nplayer A\nrange C4 to C7\n{lines}"
}

test "a line may fill its section, but not run past its end" {
  expect mistake(cue("play 1:13\nplay 2 |\nplay |")) == "no mistake"
  (last, excess) = each(("0@3", "1/3 beat"), ("-", "1 beat"), ("1:1 bar", "7 beats"))
  expect mistake(cue("play 1:2 bars\nplay {last}\nplay 9"))
    == "11:6: this line runs {excess} past the end of section Intro"
}

test "the limit on beats counts all the sections, whatever is played" {
  full = "{opening}section A 100000 bars\nsection B 50000 bars\ncycle 6\nplayer A\nrange C4 to C7"
  expect mistake("{full}\nplayer B\nrange C4 to C7") == "no mistake"
  expect mistake("{full}\nplayer B\nplayer C") == "10:8: {too_many_beats}"
  expect mistake("{full}\nplayer B".replace("50000", "50001")) == "9:8: {too_many_beats}"
}

test "sections that are too long are refused at the first player, and not before" {
  long = each("285715 bars\n", "{huge} bars\n", "1 bar\ncycle {huge}")
  start = "{opening}section A {long}\nsection B 1 bar\n"
  expect mistake("{start}phrase a = 1\nplayer A") == "8:8: {too_many_beats}"
  expect mistake("{start}section b 1 bar\nplayer A") == "7:9: there's already a section named b"
}

test "with sections, a phrase's steps are checked only where it's played" {
  phrases = "phrase low = n7 7 4\nphrase run = 1 low 4"
  advice = "to play it anyway, give it an accidental, as in `n7`"
  expect mistake(cue(phrases)) == "no mistake"
  expect mistake(cue("{phrases}\nplay run 4\nplay 9"))
    == "10:17: the scale of section Intro has no step 7; {advice}"
  expect mistake(cue("{phrases}\nplay 9\nplay run")).starts_with("12:6: expected")
  expect mistake("{opening}{phrases}") == "4:17: the scale has no step 7; {advice}"
}

test "an entry rests for just as long as it takes, if at all" {
  (lines, expected) = each(
    ("at Intro", ""),
    ("at LIFT\nplay 1:1 bar", "14 3"),
    ("play 1@3\nat Intro bar 2\nplay 1:1 bar\nat lift", "1/3 20/3 7"),
    ("at Lift\nat Lift bar 3\nat Lift bar 3", "14 6"),
  )
  expect lengths(parse(cue(lines)).players[0].melody) == expected
}

test "mistakes in an entry" {
  expect mistake(cue("at Coda")) == "10:4: the score has no section named Coda"
  expect mistake(solo("at Lift")) == "6:4: the score has no section named Lift"
  expect mistake(cue("at")) == "10:3: expected a section's name, but found the end of the line"
  expect mistake(cue("at Lift 2")) == "10:9: expected the end of the line, but found `2`"
  expect mistake(cue("at Lift bar 0")) == "10:13: expected a whole number above 0, but found `0`"
  bar = each("4", huge)
  expect mistake(cue("at Lift bar {bar}"))
    == "10:4: section Lift has no bar {bar}; its last is bar 3"
  expect mistake(cue("play 1:7 2@3\nat Intro bar 2"))
    == "11:4: the player is already 1/3 beat past this point in section Intro"
  expect mistake(cue("at Lift\nat Intro"))
    == "11:4: the player is already 14 beats past this point in section Intro"
  expect mistake("{opening}section A 1 bar\nat A") == "5:1: `at` needs a `player` above it"
}

test "a line stays in its section until an `at`, and each player starts in the first" {
  expect mistake(cue("play 1:2 bars\nplay 1"))
    == "11:6: this line runs 1 beat past the end of section Intro"
  expect mistake(cue("at Lift\nplay 4\nplay 4:9"))
    == "12:6: this line runs 1 beat past the end of section Lift"
  expect mistake(cue("at Lift\nplay 4\nplayer B\nplay 4"))
    .starts_with("13:6: the scale of section Intro has no step 4")
}

test "a mistake about a section ranks with a line that can't be read" {
  wrong = each("at Coda", "at Lift bar 4", "play 0:15", "play 4")
  expect mistake(cue("play 9\n{wrong}")).starts_with("10:6: expected")
  expect mistake(cue("{wrong}\nplay 9")).starts_with("10:")
  expect mistake(cue("play - |\nplayer Rangeless\n{wrong}")).starts_with("12:")
}

test "an entry's rest doesn't count toward the limit on signs" {
  expect mistake(cue("phrase a = 0*2000000\nat Lift")) == "no mistake"
}
