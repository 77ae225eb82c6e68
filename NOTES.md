# Notes

## Open questions
- Should `--short` drop the fractions of a beat that's shared unequally? The ticket says that those
  in `[ ]` lose theirs, and shows only equal shares. But `(1 2 3):2` would become `[D4 E4~] [E4 F#4]`,
  which a player reads as 1/2, 1 and 1/2 beat, and not 2/3 each. That breaks rules 2 and 3, so such a
  beat keeps all its fractions: `[D4:2/3 E4:1/3~] [E4:1/3 F#4:2/3]`.

## Rules that must always hold
1. Every bar adds up to exactly the beats of its own section's cycle. Nothing is rounded.
2. The tied pieces of a note total the length that I wrote, and no note is lost, added or reordered.
3. A phrase that I squeeze lasts exactly the beats that I asked for, and keeps its proportions.
4. What a player reads sounds, on that instrument, at the pitch that I meant in the section where
   the note begins, however its key is spelled.
5. Every note outside an instrument's range is reported, and none is ever moved.
6. A player who counts a long silence comes back in at the right bar.
7. Saving never replaces a file that doesn't begin as this player's part for this title does, and a
   refusal leaves the folder as it was.
8. A score that's over a limit is refused within seconds, however large its numbers, and none within
   the limits is refused for its size.
9. Every part reaches each section at the same bar, and each entry falls exactly where its `at`
   says, whatever comes before it.
10. A score that's still accepted gives the parts that it always has. So without `--short`, one with
    no sections and no tempo gives those that it gave before there were any.
11. A short part has the same pitches, ties and `!` marks as the long one, in the same bars.
12. After a save, every part of this cue in the folder that can be read either matches the score or
    has been named.

## Other rules
- A note is split at every beat, so a note of three beats is three tied pieces.
- `--short` goes by the printed beat, and not by how it was written: `1@2 2@2` loses its fractions,
  and `[1 - 2]` keeps them. The legend is the same whether or not any beat keeps them.
- No bar is short. Every part is filled with rests to the end of the last section or, if there are
  none, of the longest part's last bar. A pickup is written after a rest.
- A range is given as it sounds, unless it says `written`.
- A note out of range doesn't stop the parts. It's printed where it was put, marked and reported.
- The top of a score has to give a home note, a scale and a cycle, even if its first section gives
  them again. The title can only be given there.
- A section's name may begin with a digit, and is printed as its `section` line has it. `bar` and
  `bars` both go with any length.
- An `at` for the very point that the player has reached adds no rest, so a hold after it ties the
  note over. In a score with no sections, every `at` names an unknown section.
- A pitch is spelled by its step: step 3 is always two letters above the home note, even if that
  takes a triple sharp or flat, as Bbbb does in Kanakangi on Gb.
- A part that's transposed into another key is spelled, for a whole section, on the letter that the
  transposition gives, or the one below or above. A home note of E#, B#, Cb or Fb, or with more than
  one sharp or flat, is passed over unless all three are like that. Of the rest, the one that gives
  the scale the fewest accidentals is chosen, as Ab for G#, and a tie goes to the first in that
  order. A part in the arranger's own key keeps his spelling.
- A bare step that the scale leaves out is a mistake. With an accidental, as in `n4`, it's played.
  If a line plays several such steps, the first to be played is reported.
- A hold lengthens whatever is before it, across brackets, phrases and `play` lines. After a `0`
  it's more rest. At the start of a part, or after the rest that an `at` added, it's a mistake in
  timing, which is reported at the hold, even if that's in a named phrase.
- Every player starts at bar 1, and needs a range. One with no `play` line rests throughout.
- Each statement is one line, so a bracket has to close on the line where it opens. Any of
  Unicode's line breaks ends a line, such as a word processor's soft one, or a page break.
- A `//` that touches the text of a `play` or `phrase` line is reported at its first slash, as a line
  that can't be read, and ahead of any other mistake on that line.
- A phrase can't be defined twice, or be named `bar`, `bars` or like a step, such as `b2`. Its
  name has to be typed the same way each time, even where Tamil has two ways to type one vowel.
- Going over a limit is reported where the line's shorthand, or the player's name, begins. If a line
  goes over both limits, it's the one on steps that's named. If that line also can't be read, or runs
  past its section's end, that's reported instead. Sections that are too long are reported at the
  player who takes the parts over the limit. The rest that an `at` adds doesn't count as a step.
- A number's digits aren't limited. Lengths are exact, so a score with megabytes of digits is slow to
  measure: two speeds of a million digits take about 10 s to refuse.
- Players' names are compared without regard to case, and have to differ.
- A mistake anywhere in the score stops `--player`, even in a part that it leaves out.
- A second `--out` is refused, even if it names the same folder.
- `--out` never removes a file. If a player's name only changed in case, and the disk doesn't tell
  cases apart, the old part has to be removed first. A `/` in a name becomes `-`.
- Old parts are named in the order of their file names' bytes, so `Viola.txt` comes before
  `flute.txt`. A copy under another name, such as `Horn copy.txt`, isn't a part, and isn't named.
  If the folder can't be listed after a save, a warning says so, and the exit code doesn't change.
- `--out` saves nothing if a part would replace the score or another player's part, even one that
  `--player` leaves out. So it needs the score to be named as a file, and refuses standard input or
  a pipe.
- A saved part may mix LF and CR LF, and still match. A file that begins with a byte-order mark isn't
  a part, and nor is a symbolic link, wherever it leads. If several things are in the way, the first
  is named.
- Runs that save in one folder take turns, if its disk has locks. They can't keep out other programs.
