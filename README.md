# parts

Turns an arranger's scale-degree shorthand into a barred text part for each player, with Western
note names, rests and ties. Lengths are exact fractions, however deeply the changes of speed nest.

Build it with `stet release -o out/parts`, and then:

    out/parts examples/rain.score                    # prints every part
    out/parts examples/rain.score --player Flute     # prints one
    out/parts examples/rain.score --out tmp/session  # saves each as PLAYER.txt in that folder
    out/parts examples/rain.score --short            # leaves out the fractions of equal shares

With no file, it reads standard input. Repeat `--player`, or `-p`, for several players: each one's
part is made once, in the score's order, and only their notes out of range are reported. If any name
is unknown, nothing is made. A second `--out` is refused.

`--out` replaces a file only if it begins as the new part does: with exactly its first line, which
has the player and the title, then an empty line, and then `Home:`. Lines may end in LF or CR LF. If
anything else has the name of a part that's to be saved, it names that and saves nothing. **Lines
that you add by hand to a saved part are lost when it's replaced.** **Two cues with the same title,
or with none, can't be told apart,** so one replaces the other's parts: give each cue its own title.
If saving fails midway, as on a full disk, the message says that the folder may have old and new
parts mixed.

After a save, each other part of this cue in the folder that no longer matches the score is named on
standard error, in order of file name and before any range reports:

    parts: tmp/session/Horn.txt no longer matches the score

That's any file that saving would replace for some player under this title, even one who has been
dropped or renamed, unless it's exactly what the score now gives, long or short, in LF or CR LF.
Files that can't be read are passed over. It's only a warning: those files and the exit code don't
change.

`--short` makes a busy bar narrower. Notes and rests that share a beat equally are printed without
their fractions, so `[D3:1/2 A2:1/2]` becomes `[D3 A2]`, and the legend says just `Those in [ ] share
one beat.` **A beat that's shared unequally keeps its fractions,** as in `[D6:2/3 C#6:1/3~]`, since a
player would otherwise read it as equal. Nothing else changes, and a short part and a long one are
saved under the same name, so either replaces the other.

## A score

This is examples/rain.score:

    title First Rain, cue 4
    home D4
    scale 1 2 3 #4 5 6 7  // Kalyani
    cycle 3+2+2           // Misra chapu

    phrase call = 3 - [4 5] 7 - 6 5 |
    phrase fall = 1' 7 [6 5]
    phrase answer = fall:2 4 (3 2)@2*2 1:5 0:4 |

    player Flute
      range C4 to C7
      play call' answer' 0:12 bars call'

    player Clarinet in Bb
      written C4 sounds Bb3
      range E3 to C7 written
      play 0:14 bars
      play 0:6 5_:3/2 [6_ 7_]@2 1:6 |

and this is the flute's part:

    Flute - First Rain, cue 4

    Home:  D4
    Scale: D E F# G# A B C#
    Bar:   7 beats (3+2+2)

    A note or a rest (r) lasts one beat, and ~ ties a note to the next.
    Those in [ ] share one beat, in the fractions shown.

       1 | F#5~ F#5 [G#5:1/2 A5:1/2] ; C#6~ C#6 ; B5 A5 |
       2 | [D6:2/3 C#6:1/3~] [C#6:1/3 B5:1/3 A5:1/3] G#5 ; [F#5:1/2 E5:1/2] [F#5:1/2 E5:1/2] ; D5~ D5~ |
       3 | D5~ D5~ D5 ; r r ; r r |
    4-15 | rest 12 bars |
      16 | F#5~ F#5 [G#5:1/2 A5:1/2] ; C#6~ C#6 ; B5 A5 |

| Line | Meaning |
|-|-|
| `title …` | Optional. It's printed on each part. |
| `home D4` | The pitch of step 1. Middle C is C4. |
| `scale 1 2 b3 5 6` | Its steps, with flats and sharps counted from the major scale. Steps may be left out. |
| `cycle 4+2+2` | The beats in a bar. If they're given in groups, the parts show `;` between those. |
| `tempo 96` | Optional. The beats in a minute, from 1 to 999. It's printed on each part. |
| `phrase NAME = …` | Names some shorthand for the lines below. A name is one word of letters and digits. |
| `player NAME` | Begins a player. The next three lines are about the latest player. |
| `written C4 sounds Bb3` | Optional. How the instrument transposes. |
| `range C4 to C7` | Its lowest and highest notes as they sound, or, with `written` after them, as they're read. |
| `play …` | Adds shorthand to the end of the part. Use as many of these as you like. |

The first five go at the top, and `//` begins a comment. On a `play` or `phrase` line it needs white
space before it, so `1:3//2`, a slip for `1:3/2`, is a mistake.

## Sections

A cue that changes its key, raga, tala or tempo can list its sections, after the top settings and
before any phrase or player. This is examples/chase.score:

    title First Rain, cue 6
    home D4
    scale 1 2 3 #4 5 6 7
    cycle 2+2
    tempo 96

    section Intro 4 bars
    section Chase 8 bars
      cycle 3+2+2
      tempo 132
    section Lift 3 bars
      home E4
      scale 1 2 b3 5 b6

    phrase call = 3 - [5 6] 5

    player Flute
      range C4 to C7
      play call | call'
      at Lift bar 2
      play call 2 1 - |

and this is its part:

    Flute - First Rain, cue 6

    Home:  D4
    Scale: D E F# G# A B C#
    Bar:   4 beats (2+2)
    Tempo: 96 bpm

    A note or a rest (r) lasts one beat, and ~ ties a note to the next.
    Those in [ ] share one beat, in the fractions shown.

    == Intro ==
       1 | F#4~ F#4 ; [A4:1/2 B4:1/2] A4 |
       2 | F#5~ F#5 ; [A5:1/2 B5:1/2] A5 |
     3-4 | rest 2 bars |

    == Chase ==
    Bar:   7 beats (3+2+2)
    Tempo: 132 bpm
    5-12 | rest 8 bars |

    == Lift ==
    Home:  E4
    Scale: E F# G B C
      13 | rest 1 bar |
      14 | G4~ G4 [B4:1/2 C5:1/2] ; B4 F#4 ; E4~ E4 |
      15 | rest 1 bar |

| Line | Meaning |
|-|-|
| `section Lift 3 bars` | Begins a section. Its name is one word of letters and digits, and its case doesn't matter. |
| `home`, `scale`, `cycle`, `tempo` | Under a section, each may be given once, and lasts until it's changed again. |
| `at Lift`, `at Lift bar 2` | Among a player's lines, rests until that section, or that bar of it, begins. |

Every part lasts for all the sections, and its bar numbers run straight through. Under a section's
name are just the settings that now read differently for that player. A count of silent bars stops
at each section's end, and a transposed part's key is chosen for each section.

A `play` line belongs to the section of its player's latest `at`, or else to the first. It's read,
with every phrase that it names, in that section's home, scale and cycle, so `call` above serves in
two ragas. To hold a note into the next section, fill this one, and begin the next with a hold:

    play 1:4 bars
    at Chase
    play - - 5

That's one tied note, which keeps the pitch and spelling that it began with. If the `at` had to
rest, the hold is a mistake, even with bar checks or more `at` lines between them.

A miscount is a mistake. An `at` can't name a section or a bar that isn't there, or a point that the
player has passed, and a `play` line can't run past its section's end, even with rests. A bare step
has to be in the scale of each section where it's played.

## The shorthand

Put a space between items. A step, a rest or a hold lasts one beat until its speed is changed.

| Write | For |
|-|-|
| `1` to `7` | A step of the scale |
| `b3`, `n3`, `#4`, `bb7`, `##4` | A step counted from the major scale, whatever yours is. `b3` is always a minor third. |
| `0` | A rest |
| `-` or `,` | Holding the note before it |
| `pallavi` | A phrase that you've named |
| `(1 2 3)` | A group |
| `[1 2 3]` | A group that's squeezed into one beat |
| `\|` | An optional check that this point is on a bar line |

These can follow a step, a rest, a hold, a phrase or a group, with no space before them or their
numbers. They apply from left to right, so `pallavi*3:8` plays it three times in eight beats.

| Write | For |
|-|-|
| `5'`, `5_` | An octave up, or down |
| `(1 2)*3` | Three times over |
| `(1 2)@2`, `(1 2)@2/3` | At twice the speed, or at two thirds of it |
| `(1 2 3):2`, `5:3/2`, `0:16 bars` | Squeezed or stretched to last that many beats, or bars |

## When something's wrong

A note that's out of range is printed where you put it, marked with `!`, and reported on standard
error. With `range C4 to C#6`, the flute above gets:

    examples/rain.score:7:15: Flute, bar 2, beat 1: D6 is above the sounding range, C4 to C#6

| Exit code | Meaning |
|-|-|
| 0 | The parts were made. |
| 1 | The score has a mistake. One is reported by line and column, and no part is made. |
| 2 | An option is wrong, something is in a part's way, or something couldn't be read or written. |
| 3 | The parts were made, but some notes are out of range. |

The first line that can't be read or that goes over a limit is reported first, then a missing range,
and then a mistake in timing: a bar check that's off a bar line, or a hold at the start of a part or
after an `at` that had to rest. Any other miscount of sections, or a step that its scale leaves out,
ranks as if its `at` or `play` line couldn't be read.

## Limits

A score has two limits, and exactly 2,000,000 is allowed in each.

- Its `phrase` and `play` lines, with every repeat and phrase name written out, hold at most
  2,000,000 steps, rests, holds and bar checks in all. So a phrase counts where it's defined, and
  again wherever it's used.
- Its parts come to at most 2,000,000 beats in all: the players, times the bars of the longest part,
  times the beats of the cycle. Only the final length counts, so `(0:9999999):4` is four beats. With
  sections, it's the players times the beats of all the sections, whatever is played.

Going over is a mistake in the score, even with `--player`. It's reported on the first line that
takes the score over, which may be a `player` line, and before any note is made.

Two million notes take up to three seconds and about 1 GB, or ten seconds and 2.5 GB if each has a
section of its own. A phrase is made again for each different scale or length of bar that it's played
in, so phrases that nest 5,000 deep take ten seconds in 5,000 scales. Numbers may have any length, and
every note's length is kept exactly, so a great many notes at a speed that has thousands of digits
can still use up the memory. Then the command exits with 102, or the system stops it.

## What's proved, and what's tested

The command reads the score, works out the music, and lays it out as text. The proofs cover the
middle step and some of the last. Each says what one operation gives, if it finishes, so they don't
rule out running out of memory. The jobs that feed those operations are under **Only tested**, below.

**Steps and phrases**

- A step with an accidental is that far from the major scale's. A bare step is as the scale gives
  it, and is refused if, and only if, the scale leaves it out.
- Joining phrases, or a player's lines, keeps every note, rest, hold and bar check, in order and at
  its exact length. A repeat is that many exact copies. An octave shift moves each note by whole
  octaves, and changes nothing else.
- Squeezing a phrase makes it last exactly the beats asked for, and keeps its proportions. A change
  of speed divides each length exactly.

**Limits and sections,** provided that each line was measured correctly, which is only tested

- A line is refused as too large if, and only if, it takes the score over a limit.
- Each section begins, in bars and in beats, exactly where those before it end.
- A `play` line is refused as too long if, and only if, it runs past its section's end.
- An `at` for a known section is refused if, and only if, there's no such bar or the player has
  passed it. Otherwise its rest ends exactly where that bar begins.

**Bars and ties**

- A melody is refused for its timing if, and only if, a bar check is off a bar line, or a hold has
  nothing before it or would lengthen the rest that an `at` added. The first such mistake in that
  melody is the one that's reported.
- Every bar has the beats of its own section's cycle, and each beat adds up exactly.
- All the parts have the same bars, and reach each section at the same one.
- A score with no sections has as many bars as its longest melody needs, so **no melody outlasts the
  last bar.** With sections that isn't proved, but it's checked on every run.
- Adding up the tied pieces gives back the player's melody: the same notes and silences, in order
  and at their exact lengths, and then only silence.
- Gathering silent bars into one line skips no bar, takes none twice and hides no note. The count
  and the bar numbers that are printed on that line are only tested.

**Pitches and ranges**

- What a player reads sounds, on that instrument, at the step's pitch above its section's home note.
  It has the letter that the step calls for, counting from the part's home note.
- A part's home note keeps the arranger's spelling if the instrument doesn't transpose, or does so
  only by octaves. Otherwise it's within one letter of where the transposition puts it, and is never
  E#, B#, Cb, Fb or a note with several sharps or flats, unless all three choices are like that.
- The notes that are found to be out of range are exactly those that sound outside it, whether the
  range was given as sounding or `written`. Each is rightly called above or below, and has the bar,
  beat and part of a beat where it begins.

**Printed notes and reports**

- Each printed piece of a note begins with its written pitch. It has a `!` if, and only if, it's out
  of range, and a `~` if, and only if, it's tied. All of that holds with or without `--short`.
- A piece that's shorter than a beat shows its exact fraction. The one exception is a beat that's
  printed short and is shared equally, which shows none.
- A run that makes all the parts makes as many range reports as there are notes out of range. After
  the place in the score, a report gives the player, and the bar and beat, counted from 1.
- Looking for parts that no longer match only reads files, and no error there fails the run. Which
  files it names is only tested.

**Checked on every run:** that dividing by a common factor leaves nothing over, as lengths are
joined or printed, and, in a score with sections, that no melody outlasts the last bar. The program
would stop if either failed.

**Only tested**

- Reading the score: its lines, comments, brackets, suffixes, numbers, pitches, phrase names and
  sections, and so which of the proved operations is applied to what. That includes turning a length
  in bars into beats, and putting an `at`'s rest into the melody, marked as one that can't be held.
- Giving each note the home, scale and cycle of the section where it begins, and checking the steps
  of a named phrase against that scale.
- Measuring each line, adding up a player's lines to hold against the limits, and how soon a score
  that's too large is refused.
- Choosing, among the spellings of a key that are left, the one with the fewest accidentals, and
  printing fractions in lowest terms.
- Laying the pieces out on the sheet, with its heading, sections, changes of setting, brackets, bar
  numbers and counts of silent bars. So it's only tested that a whole short part matches the long
  one bar for bar, and that beats are printed short when `--short` is given, and only then.
- That each range report is printed, with the right line, column and pitch.
- The other messages, the exit codes, `--player` and saving, including that a part never replaces
  the score or any other file that doesn't begin as that part does.

The main test makes up thousands of scores, and runs the command on each. They have any scale, up
to three players of unequal length, several `play` lines, named phrases, lengths in bars, bar checks,
both kinds of range, comments and any line endings. Half have up to five sections, with entries,
changes of setting and miscounts. It reads each printed part back as its player would, and compares
the notes, their spellings and times, the range reports, any mistake and the exit code with what the
shorthand meant. src/composer.tests writes the scores, and src/sight_reading.tests reads the parts.
Other tests fill those with no sections up to each limit, and then just past it. Another runs such
scores with `--short`, puts back the fractions that a player would assume, and expects the long parts,
with the same reports and exit code, and another puts a `//` anywhere in them. Saving is tried over
parts with slips in their first lines, and through made-up histories of edits to a score and its
folder.
