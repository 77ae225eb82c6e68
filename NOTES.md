# Notes

## Rules that must always hold
1. Every bar adds up to exactly the beats of its own section's cycle. Nothing is rounded.
2. The tied pieces of a note total the length that I wrote, and no note is lost, added or reordered.
   A phrase that I squeeze lasts exactly the beats that I asked for, and keeps its proportions.
3. What a player reads sounds, on that instrument, at the pitch that I meant in the section where
   the note begins, however its key is spelled.
4. Every note outside an instrument's range is reported, and none is ever moved.
5. Every part reaches each section at the same bar, and a player who counts a silence comes back in
   at the right bar. After an `at`, that's exactly where it says, whatever comes before it.
6. A short part has the same pitches, ties and `!` marks as the long one, in the same bars.
7. A score that's over a limit is refused within seconds, however large its numbers, and none within
   the limits is refused for its size.
8. Saving never replaces a file that doesn't begin as this player's part for this title does, and a
   refusal leaves the folder as it was.
9. After a save, every part of this cue in the folder that can be read either matches the score or
   has been named.

## Other rules

### Reading a score
- Each statement is one line, so a bracket has to close on the line where it opens. Any of
  Unicode's line breaks ends a line, such as a word processor's soft one, or a page break.
- The top of a score has to give a home note, a scale and a cycle, even if its first section gives
  them again.
- A section's name may begin with a digit, and is printed as its `section` line has it. `bar` and
  `bars` both go with any length.
- A phrase can't be defined twice, or be named `bar`, `bars` or like a step, such as `b2`. Its
  name has to be typed the same way each time, even where Tamil has two ways to type one vowel.
- Players' names are compared without regard to case, and have to differ.
- Every player starts at bar 1, and one with no `play` line rests throughout. No bar is short, so a
  pickup is written after a rest.
- A hold reaches across brackets, phrases and `play` lines. After a `0` it's more rest.

### Mistakes
- A mistake anywhere in the score stops `--player`, even in a part that it leaves out.
- A hold that's a mistake is reported at the hold, even if that's in a named phrase.
- If a line plays several steps that the scale leaves out, the first to be played is reported. In a
  score with no sections, such a step is a mistake even in a phrase that's never played.
- A `//` that touches the text of a `play` or `phrase` line is reported at its first slash, as a line
  that can't be read, and ahead of any other mistake on that line.
- Going over a limit is reported where the line's shorthand, or the player's name, begins. If a line
  goes over both limits, it's the one on steps that's named. If that line also can't be read, or runs
  past its section's end, that's reported instead. The rest that an `at` adds doesn't count as a step.
- A score with megabytes of digits is slow to measure: two speeds of a million digits take about 10 s
  to refuse.

### Printing
- A pitch is spelled by its step: step 3 is always two letters above the home note, even if that
  takes a triple sharp or flat, as Bbbb does in Kanakangi on Gb.
- A part that's transposed into another key is spelled, for a whole section, on the letter that the
  transposition gives, or the one below or above. A home note of E#, B#, Cb or Fb, or with more than
  one sharp or flat, is passed over unless all three are like that. Of the rest, the one that gives
  the scale the fewest accidentals is chosen, as Ab for G#, and a tie goes to the first in that order.
- `--short` goes by the printed beat, and not by how it was written: `1@2 2@2` loses its fractions,
  and `[1 - 2]` keeps them. The legend is the same whether or not any beat keeps them.

### Saving
- A `/` in a player's name becomes `-` in the file's name.
- `--out` saves nothing if a part would replace the score or another player's part, even one that
  `--player` leaves out. So it needs the score to be named as a file, and refuses standard input or
  a pipe.
- A file that begins with a byte-order mark isn't a part, and nor is a symbolic link, wherever it
  leads. If several things are in the way, the first is named.
- `--out` never removes a file. If a player's name only changed in case, and the disk doesn't tell
  cases apart, the old part has to be removed first.
- Old parts are named in the order of their file names' bytes, so `Viola.txt` comes before
  `flute.txt`. One that mixes LF and CR LF can still match. A copy under another name, such as
  `Horn copy.txt`, isn't a part, and isn't named.
- If the folder can't be listed after a save, a warning says so, and the exit code doesn't change.
- Runs that save in one folder take turns, if its disk has locks. They can't keep out other programs.
