#!/bin/sh
# Edits designs during their conversion, on a real disk. The converter is sh, so a design is a
# script, and can make the edit itself.
set -eu

converts() {
  test "$("$PROGRAM" -c sh -o out "$1")" = "[1/1] $1
  saved $1.stitches
Done: 1 of 1."
}

skips() {
  test "$("$PROGRAM" -c sh -o out "$1")" = "Skipping 1 design already converted.
Done: 1 of 1."
}

red="printf 'color red\\nstitch 1 1\\nend\\n'"
green="printf 'color green\\nstitch 2 2\\nend\\n'"
printf '%s\n' "$green" > revised

# A revision is moved over the design.
printf '%s\n' "cp revised next; mv next rose; sleep 0.2; $red" > rose
converts rose
converts rose
skips rose
sh revised | cmp - out/rose.stitches

# The converter reads an edit, which is undone before it exits, date and all.
undone() {
  printf '%s\n' "if [ -e once ]; then rm once; sleep 0.05; $2; sh $1; $3; exit; fi; $red" > "$1"
  touch once
  converts "$1"
  grep -q green "out/$1.stitches"
  converts "$1"
  grep -q red "out/$1.stitches"
  skips "$1"
}

undone in_place 'cp -p in_place kept; cp revised in_place' 'cp -p kept in_place'
undone moved 'mv moved kept; cp revised moved' 'mv kept moved'
ln -s target relinked
undone relinked 'ln -sf revised relinked' 'ln -sf target relinked'
ln -s behind linked
undone linked 'cp -p behind kept; cp revised behind' 'cp -p kept behind'

# The longest name that leaves room for ".stitches" has room for its receipt too.
long=$(printf '%0246d' 0)
cp revised "$long"
converts "$long"
skips "$long"

# Nothing but stitches can be seen in the folder.
test -z "$(ls out | grep -v '\.stitches$')"
