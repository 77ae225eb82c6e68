title First Rain, cue 4
home D4
scale 1 2 3 #4 5 6 7  // Kalyani
cycle 3+2+2           // Misra chapu

phrase call = 3 - [4 5] 7 - 6 5 |
phrase fall = 1' 7 [6 5]
phrase answer = fall:2 4 (3 2)@2*2 1:5 0:4 |

player Flute
  range C4 to C7
  play call' answer' 0:12 bars call'

player Clarinet in Bb
  written C4 sounds Bb3
  range E3 to C7 written
  play 0:14 bars
  play 0:6 5_:3/2 [6_ 7_]@2 1:6 |
