# Stop at the Next Color

`nextcolor` converts a batch of embroidery designs on Linux, and lets you stop partway without being
left with a cut-off file that would ruin a garment. You supply the converter, which is a program
that prints a design's stitches. `nextcolor` runs it on each design, and saves the stitches as text
or as files for your machine. The more often you press Ctrl-C, the sooner you get your computer
back.

## Convert a batch

From the top of this project, build the program and run it on the three demo designs:

    stet build
    tmp/main --converter demo/convert --out tmp/stitches demo/*.petals

The demo converter takes three seconds for each color, so this runs for half a minute. It saves the
stitches in tmp/stitches, and prints:

    [1/3] daisy.petals
      saved daisy.petals.stitches
    [2/3] iris.petals
      saved iris.petals.stitches
    [3/3] rose.petals
      saved rose.petals.stitches
    Done: 3 of 3.

`-c` is short for `--converter`, and `-o` for `--out`. The exit code is 0 if every design is
converted, 1 if one isn't, and 2 if the batch couldn't start.

To save files for an embroidery machine in place of text, add `--dst`:

    tmp/main --dst --converter demo/convert --out tmp/machine demo/rose.petals
    cat tmp/machine/rose.colors

That saves the Tajima machine file `rose.dst`, and the color sheet `rose.colors`. The sheet lists
your threads in order, with the width and height that the stitches and jumps span:

    1. leaf green: 180 stitches
    2. crimson: 180 stitches
    3. pink: 180 stitches
    4. gold: 180 stitches
    Size: 73.3 x 76.4 mm

## Stop early

Each press of Ctrl-C prints what will happen next.

| Presses | What happens | What's kept of the current design |
|-|-|-|
| 1 | The design finishes, and the batch stops | `rose.petals.stitches` |
| 2 | It stops at the next color change | The finished colors, as `SAMPLE-rose.petals.sample` |
| 3 | The converter and all its helpers are killed | Nothing |

If you run the first example with an empty output folder, and press twice during the second color,
you see:

    [1/3] daisy.petals
    ^C  Finishing this design, then stopping. Press again to stop at the next color.
    ^C  Finishing this color, to keep a sample. Press again to stop now.
      kept 2 colors as SAMPLE-daisy.petals.sample
    Done: 0 of 3. Run the same command again for the rest.

A sample has a line such as `SAMPLE ONLY: 2 colors of an unfinished design` in place of `end`.
Saving the whole design later removes it.

SIGTERM, Ctrl-\ and closing the terminal always count as the third press. After a press the program
ends by that signal, so a script that runs it stops too.

A run begins by checking what's done. If you press before its `[1/N]` line, no design starts, and
the answers say so. The check finishes unless you press three times, and then the last line is
`Stopped before the first design.`

## Carry on later

Run the same command again, and it skips the designs that are done.

A design is done only if its `.stitches` file holds exactly what was saved from a design of that
file name, with the very bytes that this design holds now. Dates don't matter, nor does the folder
that the design is in. Any other design is converted, and its old stitches stay until the new ones
are whole. The program remembers what it saved by *receipts*, which are empty, hidden files in the
output folder that begin with `.nextcolor-receipt-`. Stitches with no receipt are converted again.

**Changing the converter, or another file that a design refers to, redoes nothing.** To redo a
design, delete its `.stitches` file.

A design fails if its bytes or its modification date differ from when its conversion began, since
the converter may have read only part of it. As after any failure, its old files stay, and two
presses still leave a sample.

      failed: the design changed during its conversion

Otherwise, a design that's gone, unreadable, or changed in permissions or links is saved, but isn't
recorded as done. Its `saved` line is then followed by *the note*:

      note: the design was touched or unreadable, so the next run may convert it again

## Use your own converter

Your converter is run as `PROGRAM DESIGN`, with no input. If it needs options, wrap it in a script.
It has to print lines like these, each of at most 1,000 bytes and ending in a plain newline, and
then exit with 0:

    color deep red
    jump 120 -40
    stitch 125 -40
    color gold
    stitch 130 -38
    end

A design is one or more colors and then `end`. A color is its `color` line and at least one `stitch`
or `jump`, with whole numbers. Any other line fails the design, so print warnings to standard error.
Flush after each `color` line, or the second press has to wait for the converter's buffer.

Any programs that it starts, such as a `tee`, are its *helpers*. They get one second to finish after
it exits, and are then killed. Time in which they wait for `nextcolor` to take their output doesn't
count, as during Ctrl-Z or on a slow disk.

It and its helpers have no terminal, so they can't take your keyboard. Opening /dev/tty fails, and
so does asking for a password there.

## Files for your machine

With `--dst`, each design is saved as `NAME.dst` and `NAME.colors`, in place of its `.stitches`
file. The `saved` and `kept` lines name the machine file.

NAME is the design's *short name*: its file name without the last dot and whatever follows that. So
`rose.pes` gives `rose.dst`, and `fern.v2.jef` gives `fern.v2.dst`. A name with no dot, or whose
only dot comes first, is kept whole.

The converter's X and Y are positions in tenths of a millimeter, with Y upward, and the needle
starts at 0 0. A move of over 12.1 mm on either axis is split evenly into jumps, and only its last
part can sew. The machine file's label is the first 16 bytes of the short name, with `_` for each
that isn't printable ASCII.

- Two presses keep `SAMPLE-NAME.dst` and `SAMPLE-NAME.colors`, which describe only the finished
  colors. The label begins with `SAMPLE-` too, and the sheet ends with the `SAMPLE ONLY` line.
- Three presses leave both new files or neither. If they come while the files are being put in
  place, that's finished first.
- A sheet is never beside a machine file that it doesn't describe.
- A design is done only if both files are just as they were saved. To redo it, delete either.
- Runs with and without `--dst` can take turns in one folder, and leave each other's results alone.
- A design is refused if its name begins with `SAMPLE-`, in any case, or if it's a `.dst` or
  `.colors` file in the output folder.
- A batch with both `rose.pes` and `rose.jef` is refused, since each would be `rose.dst`. In
  separate runs, the later replaces the earlier's files.

### Your own files

With `--dst`, a file is the program's own only if it holds just what the program saved under that
name. It knows those by *tags*, which are empty, hidden files in the output folder that begin with
`.nextcolor-tag-`. Anything else is yours: a result that you edited or renamed, a link, a folder, or
a file that can't be read.

If something of yours is at `NAME.dst`, `NAME.colors`, `SAMPLE-NAME.dst` or `SAMPLE-NAME.colors`
when a design's turn comes, that design fails without being converted, and the batch goes on. A
design that's done is skipped all the same. The first file in that order is named:

      failed: rose.dst is in the way; move it, or use another output folder

Without `--dst`, whatever has the name of a result or a sample is replaced or removed like one.

## What's proved

Stet's prover has checked the following for every input, except where a sentence says that something
is only tested. `stet prove` checks it again.

A design is first written to a *draft*, a hidden file that's renamed when it's ready. The converter
is run by a *go-between*, which is a second copy of `nextcolor`. A *pair* is a machine file and its
sheet.

**A file with the real name is whole.**
- A draft gets that name only if all the text that it was given is a design in the format above:
  every line is valid, every color has a stitch or a jump, and `end` comes last. No part of a valid
  design is ever refused as a bad line, except as too large, with `--dst`.
- The go-between also has to have exited with 0, which it does just if the converter did. That the
  second copy does act as the go-between is only tested.
- Each piece of the converter's output that's taken is given to the draft once, in order, and
  nothing else is. Without `--dst`, that's just what's written to its file. That reading ahead for a
  helper keeps the pieces whole and in order is only tested.
- The design is looked at before the converter starts and after it ends, and a draft doesn't get
  that name if a comparison of the two finds a change. That the comparison finds every change of
  bytes or date is only tested.
- A draft is on the disk before it's renamed. One that isn't renamed is removed, unless the disk
  refuses, and then the conversion fails.

**A machine file sews what the converter gave.**
- It puts the needle down at each `stitch` point, in order and in its color, and nowhere else, and
  then ends. A sample does that for just the finished colors.
- A long move is split into as few parts as it can be. The path between stitches is only tested,
  including that `jump` lines are followed.

**A sheet is never beside the wrong machine file.**
- Both drafts are on the disk before anything visible changes. Then the old sheet is removed, the
  machine file is renamed, and the new sheet is renamed, and each of those is on the disk before the
  next begins.
- That the new sheet and the machine file's header describe its stitches is only tested.

**A machine file and its sheet go by one name.**
- A whole design's are named after its short name, as it's defined above. A sample's two share a
  name too. That this is `SAMPLE-NAME`, and that either label shows its file's name, is only tested.
- No two designs in a batch get the same real name. Refusing names that differ just in case, and
  keeping samples' names apart, are only tested.

**A sample holds only whole colors.**
- It's made only after the second press. It's cut at the start of a complete `color` line, all
  that's kept is whole colors in the format, and its `SAMPLE ONLY` line counts them right. That
  holds however the text arrives, and wherever it breaks off. With `--dst`, that line ends the
  sheet.
- Once the second press is counted, reading stops at the next color change.
- A sample's name never equals a whole design's, and is never over Linux's 255 bytes.

**Presses.**
- Each signal that's received is a press, except an interrupt that's received within 50 milliseconds
  of the last press. That changes nothing, and gets no answer.
- Each press is counted once, and is answered before the next is taken. Ctrl-C goes one row down the
  table at the top. SIGTERM and the others named there go to the last row.
- Before each design starts, the batch checks afresh that no press has been counted, and gives its
  `[n/N]` line. No answer speaks of "this design" before the first such line. That no press slips in
  between the check and the line is only tested.
- Nothing is saved if the last press was counted by the time that the converter had been killed or
  had ended.
- The converter starts with no input, and in a session of its own. That this keeps it from your
  terminal is only tested.
- Every go-between that has started is sent a kill, for itself, the converter and its helpers. If
  the last press cuts its start short, that kill is left to Stet's runtime.
- The batch asks another thread to start the go-between, and to do all its work on files apart from
  printing and closing. That this keeps a hung disk from holding up a press is only tested.

**What's done.**
- A design is skipped just if it and its stitches can be read, and the folder has the receipt that's
  worked out from them as they are now. With `--dst`, the stitches are both the machine file and the
  sheet. A read that the last press cuts short decides nothing.
- A file is known by its *digest*, which is the SHA-256 of all its bytes, if nothing changes it
  while it's read.
- A receipt's name holds three digests, and two receipts are the same only if all three agree in the
  first 128 bits. That they're the right three, of the design's full name, its bytes and its
  stitches, is only tested.
- A receipt is made only for the stitches that were written, and for bytes that the design had both
  before the converter started and after it ended. A design that could be read, and looked the same
  both times, gets one.
- A design that's reported saved without the note got its receipt before its real name. The note is
  given just for one that was saved with no receipt.
- The exit code of a batch is 0 only if every design was saved whole or found done. The batch's last
  line says that all are done just if the code is 0.

**What's removed.**
- Every file that `nextcolor` makes, renames or removes is directly in the output folder.
- A run starts by removing leftover drafts, which are all the files there whose names begin with
  `.nextcolor-draft-`.
- Apart from drafts, it removes only a saved design's sample and its receipts for other stitches,
  and with `--dst`, the sheet that's about to be replaced and old tags.

**Your own files, with `--dst`.**
- A converter starts, and a file is replaced or removed for its design, only after each name in the
  design's list was found free, or holding bytes that have a tag for that name. That the list has
  the four names above, that tags tell names and bytes apart, and which pairs from earlier versions
  are given tags, is only tested.
- A pair's tags are on the disk before either file gets its name. Tags are removed only once a pair
  has been replaced or removed, and the folder synced. That they're just the old pair's is only
  tested.

**Where the proofs stop.** They're about the calls that the program makes. They trust the system to
carry those out, nobody else to write to a draft, and no two files to share those 128 bits. They say
that a removal or a kill follows only if the program doesn't crash and isn't killed first. They
follow a message only as far as the queue for printing. That it's then printed is only tested.

## What's only tested

The tests in src/scenes run the program on a simulated machine, and the scripts in test/ run the
built program on a real one. They check the following, besides what's marked as tested above.

- Files stay whole through kills, power cuts and disk errors, and a good batch does finish with 0,
  under the right names.
- An edit that's undone during a conversion is noticed, as test/edits.sh shows on a real disk. What
  counts as done over many runs is compared with a model, on drawn histories of edits, stops and
  damaged stitches, and tried with a fault at each step of a save.
- The note has the right words and is printed in one piece with its `saved` line, and the next run
  does skip a design that didn't get it.
- One, two or three presses leave what they should, in each color of a batch, and are answered while
  the disk is hung. All that's printed is right if they come at any call on a file before the first
  design.
- Each press is heard and its answer printed at once, and it doesn't reach the converter. Neither
  the converter nor a helper has your terminal, whatever they try with /dev/tty. test/keyboard.py
  checks these on a real terminal, and test/streams.py tries each kind of standard output and
  standard error.
- The kill leaves nothing running, which test/kills.py checks with real processes.
- The thread that hears presses makes no call on a design, the converter or the output folder, not
  even a close. test/disks.py needs strace for this, and skips it otherwise.
- The converter's pipe is read, its warnings are passed on, it and its helpers are waited for, and
  its failures are reported rightly, in test/converters.sh. test/helpers.py holds up helpers by a
  pause, by warnings that nobody reads, and by a slow disk, for which it needs strace.
- The right batches are refused, and the right failures stop a batch.
- With `--dst`, the header and the sheet's words and numbers are right, just the right lines are too
  large, and runs of the two kinds leave each other alone. That the last press leaves both files or
  neither is tried at each call of a save, and on a slow disk.
- A design's name changes nothing in its pair but the label, and the right pairs from before short
  names still count as done.
- What's in the way is compared with a model, on drawn histories of runs and of files of yours. That
  a run leaves nothing in the next one's way is tried with a fault at each step.
- Large inputs work. test/large.sh converts five million stitches and a batch of 300 designs, and
  test/machine_files.py makes the largest machine file that there can be.

## Limits

These are the rare cases in which the program does less than this page says, or may surprise you.

**Presses and messages**
- An interrupt that comes within 50 milliseconds of the last counted one is the same press, and gets
  no answer, since a wrapper such as `timeout` repeats each one. So a script has to wait longer than
  that between the ones it sends, and a wrapper's repeat that comes later counts as another press.
  Holding the key down still reaches the third.
- After a press, the terminal gets a copy of each message that goes elsewhere, since the press may
  have ended its reader. So under `| tee -i log`, each message after a press shows twice.
- A pager that isn't reading, as with `2>&1 | less`, can hold up the answers to the presses and the
  save. The third press still works, and discards the design. Messages that nobody reads within half
  a second of it are dropped.
- With `stty tostop`, SIGTERM doesn't end a run that Ctrl-Z has paused. After `fg` it may report a
  false disk error, and leave its draft for the next run to remove.
- A last press in the instant that a conversion is being started may add a line that begins
  "Limits: denied running" to standard error. It comes from Stet's runtime, and is harmless.
- A new sample replaces the design's earlier one, even if that had more colors.

**Disks that hang or fail**
- With `> log` on a slow or hung disk, no press is heard until that disk answers, and the interrupts
  that it held up count as one press. With `| cat > log` they're heard at once.
- A half-started converter may wait for its own hung disk, and only be killed once that answers.
- If the output disk has hung, the last press waits up to five seconds to remove the partial file.
  It then says that it couldn't, and leaves that to the next run.
- If the disk hangs for five seconds in the final rename after the last press, a disk error is
  reported, though the whole file may be there.
- Without `--dst`, a disk error in the final sync after the last press is reported as `discarded`,
  though the whole file may be there.
- With `--dst`, the last press may wait five seconds for each step of putting a pair in place. If
  the disk fails or takes longer, the run still ends, and may leave a whole machine file with no
  sheet.
- After a kill or a power cut, the design that was being saved may be converted again. With `--dst`,
  those or a disk that fails or hangs during a save can leave the old or the new machine file with
  no sheet. That goes for a sample too.

**Designs that change during their conversion**
- The converter gets the design itself, and no private copy. **An edit that restores both the bytes
  and the date before the conversion ends doesn't fail the design,** so stitches of the wrong text
  may get its real name. It gets the note, unless the edit swapped a folder above the design, or a
  link that the design's link leads to, or the disk has no exact time of change, as on FAT. Then the
  wrong stitches may count as done.
- If every design fails as changed or gets the note, your converter probably touches or hard-links
  its design. Have it copy the design instead, or run it from the script below, which hands it a
  copy. A second or third press can kill that script before it removes the hidden copy.

      #!/bin/sh
      copy="$(dirname "$1")/.copy-$$-$(basename "$1")"
      trap 'rm -f "$copy"' EXIT
      cp -p "$1" "$copy" && PROGRAM "$copy"

**Helpers**
- A helper that writes over 256 MiB of stitches or of warnings after the converter's exit is taken
  to be endless. The rest of those are dropped, and it's killed.
- A helper that runs as another user, as under sudo, or that a service starts for the converter,
  can't be killed.
- If both the go-between and its parent, `stet-exec`, are killed, a helper in a session of its own
  can outlive the third press.

**Names and the output folder**
- With `--dst`, **a file of yours that appears, or an edit that you make, during that design's
  conversion isn't noticed,** and may be replaced or removed.
- Whatever in the output folder begins with `.nextcolor-draft-` is removed by the next run. That
  includes the results of a design with such a name.
- Without `--dst`, a design that's reached through a link at a result's name isn't refused, if that
  link leads out of the folder. The result replaces the link, and the design's path then leads to
  the result. If that's the result of an earlier design, the converter is given those stitches.
- A result that you moved out of the folder and linked back isn't found done, and a warning about
  package.stet is printed. It's converted again, or with `--dst` the link is in the way.
- Results among the designs refuse the whole batch. So `--dst -o . *` can't be run a second time.
- A few names that differ only in case aren't refused as the same, such as `ΡΟΔΟΣ.pes` and
  `ροδος.pes` without `--dst`.
- A sample's name may be cut from 61 bytes on, and not 242, if the design's name isn't UTF-8.

**The size of a machine file**
- A machine file can hold points up to 99,999 from 0 on each axis, 1,000 colors and 9,999,999
  records. A line that goes past one of those fails the design, as `too large for a machine file`.

**Machine files from earlier versions**
- A `rose.pes.dst` from before short names doesn't make `rose.pes` done, and converting that leaves
  it where it is. If you renamed it to `rose.dst`, it's in the way. But `rose.pes.bak` has the short
  name `rose.pes`, and may replace it.
- Earlier versions made no tags. Of their files, a design's unchanged pair that was saved without
  the note is known by its receipt. Their samples, their pairs with the note and half of a pair are
  in the way until you move them.
- Such an unchanged pair is also the program's own for another design of the same short name, if its
  label spells that name out in under 16 bytes. A label can't show a trailing space, or what a `_`
  stands for, so a pair that you renamed to just what its label shows counts as its own too.

NOTES.md has the rules that must always hold, and the smaller ones that this page leaves out.
