# Notes

## Open questions
SPEC.md is a brief, so these were decided without the owner.

- **Is a long note split at every beat, or only where it starts off the beat?** At every beat, so
  that each beat of a bar can be seen. A note of three beats is three tied pieces.
- **"Every full bar" hints at short ones. May the first or last bar be short?** No. Every part is
  filled with rests to the end of the longest part's last bar, and a pickup is written after a rest.
- **Is a range given as it sounds, or as it's written?** As it sounds, unless it says `written`.
- **Does a note out of range stop the parts?** No. It's printed where it was put, marked and
  reported, and the command ends with an exit code of its own.
- **May the home note, the scale or the cycle change within a piece?** No. A score has one of each.

## Rules that must always hold
1. Every bar adds up to exactly the beats of the cycle. Nothing is rounded.
2. The tied pieces of a note total the length that I wrote, and no note is lost, added or reordered.
3. A phrase that I squeeze lasts exactly the beats that I asked for, and keeps its proportions.
4. What a player reads sounds, on that instrument, at the pitch that I meant.
5. Every note outside an instrument's range is reported, and none is ever moved.
6. A player who counts a long silence comes back in at the right bar.
