#!/bin/sh
# Tests the output and exit codes of the built program, $PROGRAM. It runs in an empty folder.
set -eu

# Runs a command, saves what it prints in the files out and err, and checks its exit code.
expect_exit() {
  expected_code=$1
  shift
  code=0
  "$@" > out 2> err || code=$?
  if [ "$code" != "$expected_code" ]; then
    echo "$*: expected exit code $expected_code, but got $code: $(cat err)"
    exit 1
  fi
}

expect_text() {
  grep -qF -- "$2" "$1" || { echo "expected '$2' in $1, but got: $(cat "$1")"; exit 1; }
}

# Prints a score in which a flute plays this melody.
solo() {
  printf 'home D4\nscale 1 2 3 5 6\ncycle 4\nplayer Flute\nrange C4 to C7\nplay %s\n' "$1"
}

solo '1 [2 3] 5 -' > score
expect_exit 0 "$PROGRAM" score
expect_text out '1 | D4 [E4:1/2 F#4:1/2] A4~ A4 |'

expect_exit 0 "$PROGRAM" score --short
expect_text out '1 | D4 [E4 F#4] A4~ A4 |'

solo '1 4' | expect_exit 1 "$PROGRAM"
expect_text err '<stdin>:6:8: the scale has no step 4'

printf '\377' | expect_exit 2 "$PROGRAM"
expect_text err 'UTF-8'

expect_exit 2 "$PROGRAM" missing
expect_text err 'no such file or folder'

expect_exit 0 "$PROGRAM" --help
expect_text out usage
expect_text out --short

expect_exit 0 "$PROGRAM" score --out new/folder
"$PROGRAM" score | diff - new/folder/Flute.txt

cp score Flute.txt
expect_exit 2 "$PROGRAM" Flute.txt --out .
diff score Flute.txt

# A pipe hides which file the score came from.
cat Flute.txt | expect_exit 2 "$PROGRAM" /dev/stdin --out .
diff score Flute.txt
