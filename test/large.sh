#!/bin/sh
# Runs scores that are far longer, deeper and finer than real ones through $PROGRAM.
set -e

repeat() {
  awk -v text="$1" -v count="$2" 'BEGIN { while (count-- > 0) printf "%s", text }'
}

# Any lines that go before the flute's, each with its line ending.
sections=''

# Saves the flute's part for this melody in the file out. Any options follow the melody.
play() {
  printf 'home D4\nscale 1 2 3 5 6\ncycle 4\n%splayer Flute\nrange C4 to C7\nplay %s\n' \
    "$sections" "$1" > score
  shift
  "$PROGRAM" score "$@" > out
}

# The melody is refused, for the line of the score that has this number, within seconds.
expect_over_limit() {
  began=$(date +%s)
  code=0
  play "$2" 2> err || code=$?
  seconds=$(($(date +%s) - began))
  if [ "$code" != 1 ] || ! grep -q "^score:$1:.*limit of 2,000,000" err || [ "$seconds" -gt 20 ]; then
    echo "expected line $1 to be over a limit, but got $code after $seconds s: $(cut -c 1-200 err)"
    exit 1
  fi
}

expect_line() {
  grep -qF -- "$1" out || { echo "expected '$1', but the part ends with: $(tail -n 3 out)"; exit 1; }
}

# 210,000 notes on one line don't drift.
play "$(repeat '(1 2 3 5 6 5 3):3 ' 30000) | 6:4"
expect_line '22501 | B4~ B4~ B4~ B4 |'

play '0:100000 bars 1'
expect_line '1-100000 | rest 100,000 bars |'
expect_line '100001 | D4 r r r |'

play "$(repeat '[' 100000)1 2$(repeat ']' 100000)"
expect_line '1 | [D4:1/2 E4:1/2] r r r |'

# The last two notes each take 1/2^100 of a beat.
play "$(repeat '[1 ' 100)2$(repeat ']' 100) 3:3 |"
expect_line 'E4:1/1267650600228229401496703205376] F#4~ F#4~ F#4 |'

# Exactly at both limits.
play '(1 2 3 5)*500000'
expect_line '500000 | D4 E4 F#4 A4 |'

play '[1 2 3 5]*500000' --short
expect_line '125000 | [D4 E4 F#4 A4] [D4 E4 F#4 A4] [D4 E4 F#4 A4] [D4 E4 F#4 A4] |'

play '0:499999 bars 1'
expect_line '1-499999 | rest 499,999 bars |'
expect_line '  500000 | D4 r r r |'

# A part of a million notes is told from one that differs only in its last.
duet() {
  play "1
player Horn
range C4 to C7
play [1 2]*499999 [1 $1]" --out session -p "$2" 2> err
}

duet 2 Horn
duet 2 Flute
diff /dev/null err
duet 3 Flute
echo 'parts: session/Horn.txt no longer matches the score' | diff - err

# Each of these would take many gigabytes if it were written out before it was measured.
huge=$(repeat 9 100000)
expect_over_limit 7 '1 2 3 5
play (1*4294967296):4'
expect_over_limit 6 "1*$huge"
expect_over_limit 6 "(1*2000000):$huge"
expect_over_limit 7 "(1*2000000)@1/$huge@$huge
play |"

# It's the last of these players who takes the score over.
expect_over_limit 100006 "0:20
$(awk 'BEGIN { for (n = 1; n <= 100000; n++) print "player", n }')"

# Exactly at both limits, in sections.
sections='section A 250000 bars
section B 200000 bars
home E4
cycle 5
'
play '(1 2 3 5)*250000
at B
play (1 2 3 5 6)*200000'
expect_line '450000 | E4 F#4 G#4 B4 C#5 |'

# A phrase that's named through 50,000 others isn't made again for each of 50,000 sections.
sections="$(awk 'BEGIN {
  for (n = 1; n <= 50000; n++) print "section", n, "1 bar\ncycle", 2 + n % 2
  print "phrase p0 = 1:1 bar |"
  for (n = 1; n <= 50000; n++) print "phrase p" n, "= p" n - 1
}')
"
play "$(awk 'BEGIN { for (n = 1; n <= 50000; n++) print "\nat", n, "\nplay p50000" }')"
expect_line '49999 | D4~ D4~ D4 |'
expect_line '50000 | D4~ D4 |'

# Nor is a huge cycle copied for each of the sections that keep it.
sections="section A 1 bar
cycle $huge$(repeat +1 100000)
$(awk 'BEGIN { for (n = 1; n <= 100000; n++) print "section", n, "1 bar" }')
"
expect_over_limit 100006 1
