# Reviews

## 2027-01-08, at 87417d8 (after `--short`)

**No bug was found.**

### What was tried
- 20,000 random scores against a separate model, written for this review, with sections, entries,
  phrases, holds, odd keys and transpositions, with and without `--short`. About half were refused,
  each rightly. In the rest, the parts' lines, the range reports and the exit code all matched.
- Odd text: a byte-order mark, UTF-16, Tamil names, joiners, curly quotes, page breaks, `1*1,000`,
  empty groups, two scores in one file, a part piped back in, and misspelled options.
- Saving: short over long and back, over another cue, the score, a pipe, an empty file and a hard
  link, through symbolic links and `..`, with names such as `../x` or of 252 letters, and two cues
  racing for one folder 30 times. Nothing was wrongly replaced, and no two cues were mixed.
- Size: two million notes as a repeat, in one beat, on one line, on a line each or all out of range
  took 1 to 4 s and at most 1.2 GB. With a section each, they took 6 s and 2.1 GB.
- README.md's proved rules, against their claims. Dropping an unequal beat's fractions fails the
  proof. These slips pass it, so README.md now names each job as only tested: turning `:1 bar` into
  the wrong beats, holding the wrong length against the limit, numbering a silence one bar too long,
  and printing some beats of a long part short.

### For the owner to decide
Each follows from README.md or NOTES.md, so none is counted as a bug. The likeliest to hurt is first.
1. **Should `--short` keep the fractions of an unequal beat?** `[0 0 1 2]` prints as
   `[r:1/2 C4:1/4 D4:1/4]`, where the ticket drops every fraction, and the short legend doesn't explain
   them. Dropping them would give the wrong rhythm. This is the open question in NOTES.md.
2. **Should `--out` replace a different cue that has the same title, or none?** It does, silently.
   That includes `title Rain // cue 4` and `title Rain // cue 5`, since `//` begins a comment. A line
   that someone added to a saved part, such as "use mute here", is lost in the same way.
3. **Should `--out` mention parts that are left from an earlier run?** After Oboe is dropped, or
   Flute is renamed `flute`, the old file stays beside the new ones with the same title, and could be
   handed out.
4. **Should a hold after an `at` that had to rest be a mistake?** With `section A 2 bars` of 4 beats,
   `play 1:23/3`, `at B` and `play - 2`, the note is a third of a beat short. So it isn't tied over, and B
   begins with a rest. There's no warning.
5. **Should a number's digits be limited?** `(1*100000)@1/N@N`, where N has 10,000 digits, is a
   twentieth of the limit and takes 1.7 GB. No real score is likely to do this.
