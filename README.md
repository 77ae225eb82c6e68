# parts

`parts` is a command for an arranger who writes melodies as steps above a home note, and whose
players read Western note names. It reads a score in that shorthand, and prints a barred text part
for each player, transposed for the instrument, with rests, ties and counts of silent bars. Lengths
are exact fractions, however deeply the changes of speed nest.

The arithmetic of lengths, bars, ties, pitches and ranges is proved. Reading the score, laying out
the page and saving files are only tested. The last section below says more.

## Making a part

This score is examples/rain.score:

    title First Rain, cue 4
    home D4
    scale 1 2 3 #4 5 6 7  // Kalyani
    cycle 3+2+2           // Misra chapu

    phrase call = 3 - [4 5] 7 - 6 5 |
    phrase fall = 1' 7 [6 5]
    phrase answer = fall:2 4 (3 2)@2*2 1:5 0:4 |

    player Flute
      range C4 to C7
      play call' answer' 0:12 bars call'

    player Clarinet in Bb
      written C4 sounds Bb3
      range E3 to C7 written
      play 0:14 bars
      play 0:6 5_:3/2 [6_ 7_]@2 1:6 |

From the top of the project, build the command, and ask it for the flute's part:

    stet release -o out/parts
    out/parts examples/rain.score --player Flute

It prints this:

    Flute - First Rain, cue 4

    Home:  D4
    Scale: D E F# G# A B C#
    Bar:   7 beats (3+2+2)

    A note or a rest (r) lasts one beat, and ~ ties a note to the next.
    Those in [ ] share one beat, in the fractions shown.

       1 | F#5~ F#5 [G#5:1/2 A5:1/2] ; C#6~ C#6 ; B5 A5 |
       2 | [D6:2/3 C#6:1/3~] [C#6:1/3 B5:1/3 A5:1/3] G#5 ; [F#5:1/2 E5:1/2] [F#5:1/2 E5:1/2] ; D5~ D5~ |
       3 | D5~ D5~ D5 ; r r ; r r |
    4-15 | rest 12 bars |
      16 | F#5~ F#5 [G#5:1/2 A5:1/2] ; C#6~ C#6 ; B5 A5 |

A note is split at every beat, so one of two beats is two tied pieces. Every part is filled with
rests until the longest one's last bar is complete.

Leave out `--player` to print every part, or add `--out tmp/session` to save each in a file there.

## A score

| Line | Meaning |
|-|-|
| `title …` | Optional. It's printed on each part. |
| `home D4` | The pitch of step 1. Middle C is C4. |
| `scale 1 2 b3 5 6` | Its steps, with flats and sharps counted from the major scale. Steps may be left out. |
| `cycle 4+2+2` | The beats in a bar. If they're given in groups, the parts show `;` between those. |
| `tempo 96` | Optional. The beats in a minute, from 1 to 999. It's printed on each part. |
| `phrase NAME = …` | Names some shorthand for the lines below. A name is one word of letters and digits. |
| `player NAME` | Begins a player. The next three lines are about the latest player. |
| `written C4 sounds Bb3` | Optional. How the instrument transposes. |
| `range C4 to C7` | Its lowest and highest notes as they sound, or, with `written` after them, as they're read. |
| `play …` | Adds shorthand to the end of the part. Use as many of these as you like. |

The first five go at the top, and every player needs a range. A comment begins with `//`. On a `play`
or `phrase` line that needs white space before it, so `1:3//2`, a slip for `1:3/2`, is a mistake.

A part keeps the arranger's spelling if its instrument doesn't transpose, or does so only by octaves.

## The shorthand

Put a space between items. A step, a rest or a hold lasts one beat until its speed is changed.
A bare step that the scale leaves out is a mistake, but one with an accidental is always played.

| Write | For |
|-|-|
| `1` to `7` | A step of the scale |
| `b3`, `n3`, `#4`, `bb7`, `##4` | A step counted from the major scale, whatever yours is. `b3` is always a minor third. |
| `0` | A rest |
| `-` or `,` | Holding the note before it |
| `pallavi` | A phrase that you've named |
| `(1 2 3)` | A group |
| `[1 2 3]` | A group that's squeezed into one beat |
| `\|` | An optional check that this point is on a bar line |

These can follow a step, a rest, a hold, a phrase or a group, with no space before them or their
numbers. They apply from left to right, so `pallavi*3:8` plays it three times in eight beats.

| Write | For |
|-|-|
| `5'`, `5_` | An octave up, or down |
| `(1 2)*3` | Three times over |
| `(1 2)@2`, `(1 2)@2/3` | At twice the speed, or at two thirds of it |
| `(1 2 3):2`, `5:3/2`, `0:16 bars` | Squeezed or stretched to last that many beats, or bars |

## Sections

A cue that changes its key, raga, tala or tempo can list its sections, after the top settings and
before any phrase or player. This is examples/chase.score:

    title First Rain, cue 6
    home D4
    scale 1 2 3 #4 5 6 7
    cycle 2+2
    tempo 96

    section Intro 4 bars
    section Chase 8 bars
      cycle 3+2+2
      tempo 132
    section Lift 3 bars
      home E4
      scale 1 2 b3 5 b6

    phrase call = 3 - [5 6] 5

    player Flute
      range C4 to C7
      play call | call'
      at Lift bar 2
      play call 2 1 - |

and this is its part:

    Flute - First Rain, cue 6

    Home:  D4
    Scale: D E F# G# A B C#
    Bar:   4 beats (2+2)
    Tempo: 96 bpm

    A note or a rest (r) lasts one beat, and ~ ties a note to the next.
    Those in [ ] share one beat, in the fractions shown.

    == Intro ==
       1 | F#4~ F#4 ; [A4:1/2 B4:1/2] A4 |
       2 | F#5~ F#5 ; [A5:1/2 B5:1/2] A5 |
     3-4 | rest 2 bars |

    == Chase ==
    Bar:   7 beats (3+2+2)
    Tempo: 132 bpm
    5-12 | rest 8 bars |

    == Lift ==
    Home:  E4
    Scale: E F# G B C
      13 | rest 1 bar |
      14 | G4~ G4 [B4:1/2 C5:1/2] ; B4 F#4 ; E4~ E4 |
      15 | rest 1 bar |

| Line | Meaning |
|-|-|
| `section Lift 3 bars` | Begins a section. Its name is one word of letters and digits, and its case doesn't matter. |
| `home`, `scale`, `cycle`, `tempo` | Under a section, each may be given once, and lasts until it's changed again. |
| `at Lift`, `at Lift bar 2` | Among a player's lines, rests until that section, or that bar of it, begins. |

Every part lasts for all the sections, and its bar numbers run straight through. Under a section's
name are just the settings that now read differently for that player. A count of silent bars stops
at each section's end, and a transposed part's key is chosen for each section.

A `play` line belongs to the section of its player's latest `at`, or else to the first. It's read,
with every phrase that it names, in that section's home, scale and cycle, so `call` above serves in
two ragas. To hold a note into the next section, fill this one, and begin the next with a hold:

    play 1:4 bars
    at Chase
    play - - 5

That's one tied note, which keeps the pitch and spelling that it began with. It works after any `at`
for the very point that the player has reached. If the `at` had to rest, the hold is a mistake, even
with bar checks or more `at` lines between them.

A miscount is a mistake. An `at` can't name a section or a bar that isn't there, or a point that the
player has passed, and a `play` line can't run past its section's end, even with rests. A bare step
has to be in the scale of each section where it's played.

## Options

With no file, the command reads the score from standard input.

| Option | What it does |
|-|-|
| `--player NAME`, `-p NAME` | Makes only this player's part. |
| `--short` | Leaves out the fractions where notes share a beat equally. |
| `--out FOLDER`, `-o FOLDER` | Saves each part in that folder as PLAYER.txt. A second `--out` is refused. |

Repeat `--player` for several players. Each one's part is made once, in the score's order, and only
their notes out of range are reported. If any name is unknown, nothing is made.

`--short` makes a busy bar narrower. `[D3:1/2 A2:1/2]` becomes `[D3 A2]`, and the legend says just
`Those in [ ] share one beat.` **A beat that's shared unequally keeps its fractions,** as in
`[D6:2/3 C#6:1/3~]`, since a player would otherwise read it as equal. Nothing else changes, and a
short part and a long one are saved under the same name, so either replaces the other.

## Saving

`--out` replaces a file only if it begins as the new part does: with exactly its first line, which
has the player and the title, then an empty line, and then `Home:`. Lines may end in LF or CR LF. If
anything else has the name of a part that's to be saved, it names that and saves nothing. **Lines
that you add by hand to a saved part are lost when it's replaced.** **Two cues with the same title,
or with none, can't be told apart,** so one replaces the other's parts: give each cue its own title.
If saving fails midway, as on a full disk, the message says that the folder may have old and new
parts mixed.

After a save, each other part of this cue in the folder that no longer matches the score is named on
standard error, in order of file name and before any range reports:

    parts: tmp/session/Horn.txt no longer matches the score

That's any file that saving would replace for some player under this title, even one who has been
dropped or renamed, unless it's exactly what the score now gives, long or short, in LF or CR LF.
Files that can't be read are passed over. It's only a warning: those files and the exit code don't
change.

## When something's wrong

A note that's out of range is printed where you put it, marked with `!`, and reported on standard
error. With `range C4 to C#6`, the flute above gets:

    examples/rain.score:7:15: Flute, bar 2, beat 1: D6 is above the sounding range, C4 to C#6

| Exit code | Meaning |
|-|-|
| 0 | The parts were made. |
| 1 | The score has a mistake. One is reported by line and column, and no part is made. |
| 2 | An option is wrong, something is in a part's way, or something couldn't be read or written. |
| 3 | The parts were made, but some notes are out of range. |

The first line that can't be read or that goes over a limit is reported first, then a missing range,
and then a mistake in timing: a bar check that's off a bar line, or a hold at the start of a part or
after an `at` that had to rest. Any other miscount of sections, or a step that its scale leaves out,
ranks as if its `at` or `play` line couldn't be read.

## Limits

A score has two limits, and exactly 2,000,000 is allowed in each.

- Its `phrase` and `play` lines, with every repeat and phrase name written out, hold at most
  2,000,000 steps, rests, holds and bar checks in all. So a phrase counts where it's defined, and
  again wherever it's used.
- Its parts come to at most 2,000,000 beats in all: the players, times the bars of the longest part,
  times the beats of the cycle. Only the final length counts, so `(0:9999999):4` is four beats. With
  sections, it's the players times the beats of all the sections, whatever is played.

Going over is a mistake in the score, even with `--player`. It's reported on the first line that
takes the score over, which may be a `player` line, and before any note is made.

Two million notes take up to three seconds and about 1 GB, or ten seconds and 2.5 GB if each has a
section of its own. A phrase is made again for each different scale or length of bar that it's played
in, so phrases that nest 5,000 deep take ten seconds in 5,000 scales. Numbers may have any length, and
every note's length is kept exactly, so a great many notes at a speed that has thousands of digits
can still use up the memory. Then the command exits with 102, or the system stops it.

## What's proved, and what's tested

In short, it's proved that once a melody has been read, its bars add up, its tied pieces total each
note's length, its notes sound at the intended pitch, and every note out of range is found. It's only
tested that the score is read as it was meant, that the page is laid out rightly, and that saving
replaces only what it should.

**Proved.** Each proof says what one operation gives if it finishes, so none rules out running out of
memory. `stet prove --list-claims` has the exact statements.

- Steps have the pitches that the scale or their accidentals give. Joining, repeating, shifting,
  squeezing and speeding up a phrase keep every note in order, and give each its exact length.
- Given how a line was measured, it's refused for its size just if it goes over a limit or runs past
  its section's end. An `at`'s rest ends exactly where its bar begins.
- A melody is refused for its timing just if a bar check is off a bar line, or a hold has nothing
  before it or would lengthen an `at`'s rest. The first such mistake in it is the one reported.
- All the parts have the same bars, and each bar adds up to its section's cycle. Adding up the tied
  pieces gives back the melody, and then only silence. Gathering silent bars skips none, and hides no
  note.
- What a player reads sounds at the step's pitch above the home note of the section where the note
  begins, and has the letter that the step calls for.
- The notes that are found to be out of range are exactly those that sound outside it, each at its
  bar and beat. A run that makes all the parts makes as many reports as there are such notes.
- Each printed piece has its written pitch, a `!` just if it's out of range, and a `~` just if it's
  tied. Less than a beat shows its exact fraction, unless the beat is printed short and shared equally.
- Every part begins in the way that saving looks for. The search for stale parts only reads files,
  and can't fail the run.

**Checked on every run.** The program would stop if dividing by a common factor left something over,
or if a melody outlasted the listed sections. With no sections, it's proved that every melody fits.

**Only tested.**

- Reading the score is only tested, and so is which proved operation is applied to what. That includes
  reading each line in its section's scale and cycle, turning bars into beats, and putting an `at`'s
  rest into the melody.
- So are measuring each line, adding up a player's lines, and how soon a huge score is refused.
- So are choosing the key with the fewest accidentals, and the sheet's layout: its settings, sections,
  brackets, bar numbers, counts of silent bars, fractions in lowest terms, and whether it's short.
- So are the messages, with their lines, columns and pitches, the exit codes, `--player`, which files
  saving replaces, and which it names as stale.

The main test, in src/made_up_scores.tests, makes up thousands of scores and runs the command on each.
It reads each part back as its player would, and compares that with what the shorthand meant. Other
tests fill such scores up to each limit, print them short, and save through made-up histories of
edits. The scripts in test/ give the built command real files and the largest scores. To check it
all, run `stet prove --thorough`, and then `stet test --thorough --scripts`.
