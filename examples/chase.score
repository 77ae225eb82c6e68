title First Rain, cue 6
home D4
scale 1 2 3 #4 5 6 7
cycle 2+2
tempo 96

section Intro 4 bars
section Chase 8 bars
  cycle 3+2+2
  tempo 132
section Lift 3 bars
  home E4
  scale 1 2 b3 5 b6

phrase call = 3 - [5 6] 5

player Flute
  range C4 to C7
  play call | call'
  at Lift bar 2
  play call 2 1 - |
