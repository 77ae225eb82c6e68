# Reviews

## 2027-01-08, at 87417d8 (after `--short`)

**No bug was found.**

### What was tried
- 20,000 random scores against a separate model, written for this review, with sections, entries,
  phrases, holds, odd keys and transpositions, with and without `--short`. About half were refused,
  each rightly. In the rest, the parts' lines, the range reports and the exit code all matched.
- Odd text: a byte-order mark, UTF-16, Tamil names, joiners, curly quotes, page breaks, `1*1,000`,
  empty groups, two scores in one file, a part piped back in, and misspelled options.
- Saving: short over long and back, over another cue, the score, a pipe, an empty file and a hard
  link, through symbolic links and `..`, with names such as `../x` or of 252 letters, and two cues
  racing for one folder 30 times. Nothing was wrongly replaced, and no two cues were mixed.
- Size: two million notes as a repeat, in one beat, on one line, on a line each or all out of range
  took 1 to 4 s and at most 1.2 GB. With a section each, they took 6 s and 2.1 GB.
- README.md's proved rules, against their claims. Dropping an unequal beat's fractions fails the
  proof. These slips pass it, so README.md now names each job as only tested: turning `:1 bar` into
  the wrong beats, holding the wrong length against the limit, numbering a silence one bar too long,
  and printing some beats of a long part short.

### For the owner to decide
Each follows from README.md or NOTES.md, so none is counted as a bug. The likeliest to hurt is first.
1. **Should `--short` keep the fractions of an unequal beat?** `[0 0 1 2]` prints as
   `[r:1/2 C4:1/4 D4:1/4]`, where the ticket drops every fraction, and the short legend doesn't explain
   them. Dropping them would give the wrong rhythm. This is the open question in NOTES.md.
2. **Should `--out` replace a different cue that has the same title, or none?** It does, silently.
   That includes `title Rain // cue 4` and `title Rain // cue 5`, since `//` begins a comment. A line
   that someone added to a saved part, such as "use mute here", is lost in the same way.
3. **Should `--out` mention parts that are left from an earlier run?** After Oboe is dropped, or
   Flute is renamed `flute`, the old file stays beside the new ones with the same title, and could be
   handed out.
4. **Should a hold after an `at` that had to rest be a mistake?** With `section A 2 bars` of 4 beats,
   `play 1:23/3`, `at B` and `play - 2`, the note is a third of a beat short. So it isn't tied over, and B
   begins with a rest. There's no warning.
5. **Should a number's digits be limited?** `(1*100000)@1/N@N`, where N has 10,000 digits, is a
   twentieth of the limit and takes 1.7 GB. No real score is likely to do this.

## 2027-01-08, at 9d293d1 (a second look at the same code)

**No bug was found.** This review used a release build, and looked where the one above didn't.

### What was tried
- 60,000 scores with slips in them: a word dropped, added or changed, a line moved or doubled, or the
  file cut short. Nine in ten were refused, and none panicked. Each range report pointed at a step,
  and each "but found" message at the text that it quoted.
- The same scores through older builds. Parts, messages and exit codes were just as before `--short`
  (890a5fe). With no sections or tempo, parts and exit codes were as before sections (6f71faa).
- All 72 melakartas, on 21 home notes, for 13 transpositions. Every note sounded right and agreed with
  its section's `Home:` and `Scale:` lines, and no part was moved to an awkward home note.
- About 100 odd lines by hand: suffixes on holds and empty groups, bars mixed with beats, a note held
  through four sections, sections named `bar` and `2`, ranges that end on B# or Cb, and which of two
  mistakes is reported.
- Saving with a write, sync, rename or lock made to fail. Each exited with 2, and warned of mixed parts
  if saving had begun. After Ctrl-C or a kill, the next run cleared up. A file that was changed while
  the run waited for the folder's lock was left alone.
- A full, closed, slow or non-blocking output, and paths that aren't UTF-8. Nothing was lost silently.
- Other shapes of size: 10,000 different speeds, 50,000 tuplets, 100 players in 400 sections, 500,000
  players, and one bar of two million beats each took under 2 s and 700 MB. The slowest was two million
  notes inside 100 brackets, at 7 s.

Not tried: a user without permission to write, a disk that ignores case, and a network disk.

### For the owner to decide
These also follow from README.md or NOTES.md, and add to the five above. The likeliest to hurt is first.

6. **Should `--player` with `--out` warn that the other saved parts no longer line up?** Save Flute and
   Horn, change `section A 4 bars` to 5, and save again with `-p Flute`. The next section is now at
   bar 6 in Flute.txt and bar 5 in Horn.txt. Both have the same title, and the exit code is 0.
7. **Should a score with no title replace a file that only begins with the player's name?** Your own
   Flute.txt, with `Flute` on its first line and notes under it, is replaced without a word. That's the
   first-line rule, but README.md warns only about other cues, and losing such notes prompted the rule.
8. **Should `//` need a space before it?** In `play 1:3//2 2:1/2 3 4 |`, a slip for `3/2`, the rest of
   the line is a comment, and so is the bar check that would have caught it. The part has one note of
   three beats, the next line comes in a beat early, and the exit code is 0.
