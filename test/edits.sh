#!/bin/sh
# Edits designs during their conversion, on a real disk. The converter is sh, so a design is a
# script, and can make the edit itself.
set -eu

converts() {
  test "$("$PROGRAM" -c sh -o out "$1")" = "[1/1] $1
  saved $1.stitches
Done: 1 of 1."
}

note='  note: the design was touched or unreadable, so the next run may convert it again'

converts_with_note() {
  test "$("$PROGRAM" -c sh -o out "$1")" = "[1/1] $1
  saved $1.stitches
$note
Done: 1 of 1."
}

fails_as_changed() {
  test "$("$PROGRAM" -c sh -o out "$1" || echo "exit $?")" = "[1/1] $1
  failed: the design changed during its conversion
  discarded
Done: 0 of 1. Run the same command again for the rest.
exit 1"
}

skips() {
  test "$("$PROGRAM" -c sh -o out "$1")" = "Skipping 1 design already converted.
Done: 1 of 1."
}

red="printf 'color red\\nstitch 1 1\\nend\\n'"
green="printf 'color green\\nstitch 2 2\\nend\\n'"
printf '%s\n' "$green" > revised

# A revision is moved over the design.
printf '%s\n' "cp revised next; mv next rose; sleep 0.2; $red" > rose
fails_as_changed rose
converts rose
skips rose
sh revised | cmp - out/rose.stitches

# The same text is saved over it, and its old stitches stay.
printf '%s\n' "sleep 0.05; cp rose copy; cat copy > rose; $red" > rose
fails_as_changed rose
sh revised | cmp - out/rose.stitches

# The converter reads an edit, which is undone before it exits, date and all.
undone() {
  printf '%s\n' "if [ -e once ]; then rm once; sleep 0.05; $2; sh $1; $3; exit; fi; $red" > "$1"
  touch once
  converts_with_note "$1"
  grep -q green "out/$1.stitches"
  converts "$1"
  grep -q red "out/$1.stitches"
  skips "$1"
}

undone in_place 'cp -p in_place kept; cp revised in_place' 'cp -p kept in_place'
undone moved 'mv moved kept; cp revised moved' 'mv kept moved'
ln -s target relinked
undone relinked 'ln -sf revised relinked' 'ln -sf target relinked'
ln -s behind linked
undone linked 'cp -p behind kept; cp revised behind' 'cp -p kept behind'

# A converter that hard-links its design gets the note from every run. One that copies it doesn't.
printf '%s\n' "sleep 0.05; ln hard work; rm work; $red" > hard
printf '%s\n' "sleep 0.05; cp -p copied work; rm work; $red" > copied
log=$("$PROGRAM" -c sh -o out hard copied)
test "$log" = "[1/2] hard
  saved hard.stitches
$note
[2/2] copied
  saved copied.stitches
Done: 2 of 2."
log=$("$PROGRAM" -c sh -o out hard copied)
test "$log" = "Skipping 1 design already converted.
[1/1] hard
  saved hard.stitches
$note
Done: 2 of 2."

# So does one that moves its design away.
printf '%s\n' "mv gone finished; $red" > gone
converts_with_note gone

# A failure has no note.
printf '%s\n' "sleep 0.05; touch sour; $red; exit 3" > sour
printf '%s\n' "$red" > fern
test "$("$PROGRAM" -c sh -o out sour fern || echo "exit $?")" = "[1/2] sour
  failed: the converter exited with 3
  discarded
[2/2] fern
  saved fern.stitches
Done: 1 of 2. Run the same command again for the rest.
exit 1"

# The longest name that leaves room for ".stitches" has room for its receipt too.
long=$(printf '%0246d' 0)
cp revised "$long"
converts "$long"
skips "$long"

# Nothing but stitches can be seen in the folder.
test -z "$(ls out | grep -v '\.stitches$')"
