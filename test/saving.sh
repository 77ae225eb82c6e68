#!/bin/sh
# However the score and its folder are named, $PROGRAM never saves a part over the score. Nor does
# it save one over anything else that isn't that part, and a refusal saves no other part either.
# After a save, it names a stale part, and says nothing of the other things in the folder.
set -eu

printf 'home D4\nscale 1\ncycle 4\nplayer Oboe\nrange C4 to C6\nplayer Flute\nrange C4 to C7\n' > score
mkdir cues
cp score cues/Flute.txt
ln -s cues/Flute.txt link
ln cues/Flute.txt hard_link
ln -s cues folder_link
mkfifo named_pipe

by_path() { "$PROGRAM" cues/Flute.txt "$@"; }
by_full_path() { "$PROGRAM" "$PWD/cues/Flute.txt" "$@"; }
by_link() { "$PROGRAM" link "$@"; }
by_hard_link() { "$PROGRAM" hard_link "$@"; }
by_folder_link() { "$PROGRAM" folder_link/Flute.txt "$@"; }
by_stdin() { "$PROGRAM" "$@" < cues/Flute.txt; }
by_named_stdin() { "$PROGRAM" /dev/stdin "$@" < cues/Flute.txt; }
by_pipe() { cat cues/Flute.txt | "$PROGRAM" /dev/stdin "$@"; }

by_named_pipe() {
  cat cues/Flute.txt > named_pipe &
  "$PROGRAM" named_pipe "$@"
}

"$PROGRAM" score > parts
for way in by_path by_full_path by_link by_hard_link by_folder_link by_stdin by_named_stdin \
  by_pipe by_named_pipe; do
  "$way" | diff - parts

  for folder in cues cues/ ./cues/../cues "$PWD/cues" folder_link; do
    code=0
    "$way" --out "$folder" 2> err || code=$?
    if [ "$code" != 2 ] || ! cmp -s score cues/Flute.txt || [ -e cues/Oboe.txt ]; then
      echo "$way --out $folder wasn't refused: it exited with $code: $(cat err)"
      exit 1
    fi
  done
done

a_folder() { mkdir "$1"; }
a_pipe() { mkfifo "$1"; }
a_picture() { printf '\211PNG\r\n' > "$1"; }
a_link_to_nothing() { ln -s nothing "$1"; }
a_link_to_the_part() { "$PROGRAM" score -p Flute > "$1.old" && ln -s Flute.txt.old "$1"; }

for kind in a_folder a_pipe a_picture a_link_to_nothing a_link_to_the_part; do
  mkdir "$kind"
  "$kind" "$kind/Flute.txt"
  ls -li "$kind" > before
  code=0
  "$PROGRAM" score --out "$kind" 2> err || code=$?
  if [ "$code" != 2 ] || ! grep -qF Flute.txt err || ! ls -li "$kind" | cmp -s - before; then
    echo "$kind wasn't refused with its folder as it was: it exited with $code: $(cat err)"
    exit 1
  fi
done

a_hard_link() { ln "$(dirname "$1")/Tuba.txt" "$1"; }

# Some disks refuse a name that isn't UTF-8.
an_odd_name() { touch "$1$(printf '\377').txt" || true; }

# Once it has saved, it names an old part among any other things, and says nothing of those.
for kind in a_folder a_pipe a_picture a_link_to_nothing a_link_to_the_part a_hard_link an_odd_name; do
  folder="beside_$kind"
  mkdir "$folder"
  printf 'Tuba\n\nHome:  C4\n' > "$folder/Tuba.txt"
  "$kind" "$folder/Flute.txt"
  "$PROGRAM" score -p Oboe --out "$folder" 2> err
  echo "parts: $folder/Tuba.txt no longer matches the score" | diff - err
done
