#!/bin/sh
# Tries real converters that end in unusual ways. The converter is sh, so a design is its script.
set -eu

red="printf 'color red\\nstitch 1 1\\n'"

# Runs a design with this name and script, and checks what's reported and what's left.
converts() {
  printf '%s\n' "$2" > "$1"
  echo 'typed by the user' | "$PROGRAM" -c sh -o "$1.out" "$1" > log 2> errors
  grep -qx "  saved $1.stitches" log
  printf 'color red\nstitch 1 1\nend\n' | cmp - "$1.out/$1.stitches"
}

fails() {
  printf '%s\n' "$2" > "$1"
  code=0
  "$PROGRAM" -c sh -o "$1.out" "$1" > log || code=$?
  test "$code" = 1
  grep -qx "  failed: $3" log
  test -z "$(ls -A "$1.out")"
}

# Its warnings reach the user, and it gets no input.
converts warns "echo careful >&2; cat; $red; echo end"
test "$(cat errors)" = careful

# Through a pipe too, more than it holds, and all before the report of how the design ended.
echo 'seq 100000 >&2; exit 3' > noisy
"$PROGRAM" -c sh -o noisy.out noisy 2>&1 | cat > log
test "$(sed -n '2,100002p' log)" = "$(seq 100000; echo '  failed: the converter exited with 3')"

# A helper may write the last line just after the converter has exited, but not long after.
converts helped "$red; (sleep 0.1; echo end) &"
fails late "$red; (sleep 10; echo end) &" 'the stitches stop before their end line'

# It gets that second for other work too, and no more if it was the go-between that ended.
converts tidies "$red; echo end; (sleep 0.1; touch tidied) > /dev/null 2>&1 &"
test -e tidied
fails orphans "$red; (sleep 10; touch outlived) & kill -9 \$PPID; wait" \
  'the converter was killed by signal 9'
test ! -e outlived

# Once the stitches are whole, it may take its time to exit, and its exit code still counts.
converts lingers "$red; echo end; exec > /dev/null; sleep 3"
fails sours "$red; echo end; exec > /dev/null; sleep 0.1; exit 4" 'the converter exited with 4'

# If they can never be whole, it isn't waited for.
fails mute "$red; exec > /dev/null; sleep 30; exit 4" 'the stitches stop before their end line'

fails killed "$red; echo end; kill -9 \$\$" 'the converter was killed by signal 9'

# No exit code is taken for a signal or a failure to start, nor the other way around.
for number in 1 2 101 126 127 137 255; do
  fails "code$number" "$red; echo end; exit $number" "the converter exited with $number"
done
for number in 1 2 11 13 15 34; do
  fails "signal$number" "$red; echo end; kill -$number \$\$" \
    "the converter was killed by signal $number"
done

cannot_run() {
  code=0
  "$PROGRAM" -c "$1" -o unrun warns killed > log 2>&1 || code=$?
  test "$code" = 1
  test "$(cat log)" = "[1/2] warns
Can't run $1: $2
Done: 0 of 2. Run the same command again for the rest."
  test -z "$(ls -A unrun)"
}

echo 'echo end' > plain
cannot_run ./plain 'access is denied'
chmod +x plain
cannot_run ./plain "it isn't a program"
echo '#!/no/such/shell' > plain
cannot_run ./plain 'no such file or folder'
cannot_run nosuch 'no such file or folder'

# A signal to its parent, or to its own group, is its own business.
converts signals "for n in 1 2 3 10 15; do kill -\$n \$PPID; done; trap '' 15; kill 0; sleep 0.1
$red; echo end"

# It has only its three streams, and can itself run a batch.
converts streams "test ! -e /proc/\$\$/fd/3 && $red; echo end"
converts nested "'$PROGRAM' -c sh -o inner streams >&2 && cat inner/streams.stitches"

# It may be kept in the output folder or below it, however it's named.
mkdir -p shop/bin
printf '#!/bin/sh\nexec sh "$1"\n' > shop/bin/mine
chmod +x shop/bin/mine
cd shop
for program in bin/mine "$PWD/bin/mine" mine; do
  printf '%s\n' "$red; echo end # for $program" > rose
  PATH="$PWD/bin:$PATH" "$PROGRAM" -c "$program" -o . rose > log
  grep -qx '  saved rose.stitches' log
done
