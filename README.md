# Stop at the Next Color

`nextcolor` runs your converter on a batch of embroidery designs, on Linux. The more often you press
Ctrl-C, the sooner you get your computer back. Each press prints what will happen next.

| Presses | What happens | What's kept of the current design |
|-|-|-|
| 1 | The design finishes, and the batch stops | `rose.petals.stitches` |
| 2 | It stops at the next color change | The finished colors, as `SAMPLE-rose.petals.sample` |
| 3 | The converter and all its helpers are killed | Nothing |

SIGTERM, Ctrl-\ and closing the terminal always count as the third press.

An interrupt that comes within 50 milliseconds of the last counted one is the same press, and gets
no answer, since a wrapper such as `timeout` repeats each one. So a script has to wait longer than
that between the ones it sends, and a wrapper's repeat that comes later counts as another press.
Holding the key down still reaches the third.

A run begins by checking what's done. If you press before its `[1/N]` line, no design starts, and
the answers say so. The check finishes unless you press three times, and then the last line is
`Stopped before the first design.`

A disk that has hung can get in the way twice. With `> log` on that disk, no press is heard until it
answers, though with `| cat > log` they are. And a half-started converter may wait for its own hung
disk, and only be killed once that answers.

After a press, the terminal gets a copy of each message that goes elsewhere, since the press may
have ended its reader. So under `| tee -i log`, each message after a press shows twice.

**To carry on later, run the same command again.** It skips the designs that are done.

A design is done only if its `.stitches` file holds exactly what was saved from a design of that
file name, with the very bytes that this design holds now. Dates don't matter, nor does the folder
that the design is in. Any other design is converted, and its old stitches stay until the new ones
are whole.

A design fails if its bytes or its modification date differ from when its conversion began, since
the converter may have read only part of it. As after any failure, its old files stay, and two
presses still leave a sample.

      failed: the design changed during its conversion

Otherwise, a design that's gone, unreadable, or changed in permissions or links is saved, but isn't
recorded as done. Its `saved` line is then followed by:

      note: the design was touched or unreadable, so the next run may convert it again

If every design fails that way or gets that note, your converter probably touches or hard-links its
design. Have it copy the design instead, or run it from a script that hands it a copy:

    #!/bin/sh
    copy="$(dirname "$1")/.copy-$$-$(basename "$1")"
    trap 'rm -f "$copy"' EXIT
    cp -p "$1" "$copy" && PROGRAM "$copy"

A second or third press can kill that script before it removes the hidden copy.

The converter gets the design itself, and no private copy. **An edit that restores both the bytes
and the date before the conversion ends doesn't fail the design,** so stitches of the wrong text may
get its real name. It gets the note, unless the edit swapped a folder above the design, or a link
that the design's link leads to, or the disk has no exact time of change, as on FAT. Then the wrong
stitches may count as done.

**Changing the converter, or another file that a design refers to, redoes nothing.** To redo a
design, delete its `.stitches` file.

What was saved from what is kept in the names of empty, hidden files in the output folder, which
begin with `.nextcolor-receipt-`. Stitches that have no receipt are converted once more.

## Files for your machine

With `--dst`, each design is saved as a Tajima machine file, `NAME.dst`, and a color sheet,
`NAME.colors`, in place of its `.stitches` file. The `saved` and `kept` lines name the machine file.

NAME is the design's short name: its file name without the last dot and whatever follows that. So
`rose.pes` gives `rose.dst`, and `fern.v2.jef` gives `fern.v2.dst`. A name with no dot, or whose
only dot comes first, is kept whole.

The sheet lists your threads in order, with the width and height that the stitches and jumps span:

    1. deep red: 1204 stitches
    2. gold: 1 stitch
    Size: 25.0 x 4.5 mm

The converter's X and Y are positions in tenths of a millimeter, with Y upward, and the needle
starts at 0 0. A move of over 12.1 mm on either axis is split evenly into jumps, and only its last
part can sew. The label is the first 16 bytes of the short name, with `_` for each that isn't
printable ASCII.

A machine file can hold points up to 99,999 from 0 on each axis, 1,000 colors and 9,999,999 records.
A line that goes past one of those fails the design, as `too large for a machine file`.

- Two presses keep `SAMPLE-NAME.dst` and `SAMPLE-NAME.colors`, which describe only the finished
  colors. The label begins with `SAMPLE-` too, and the sheet ends with the `SAMPLE ONLY` line.
  Saving the whole design removes both.
- Three presses leave both new files or neither. If they come while the files are being put in
  place, that's finished first, unless the disk fails or takes over five seconds for one step. Then
  the run still ends, and may leave a whole machine file with no sheet.
- A sheet is never beside a machine file that it doesn't describe. But a kill, a power cut or a disk
  that fails or hangs during a save can leave the old or the new machine file with no sheet.
- A design is done only if both files are just as they were saved. To redo it, delete either.
- Runs with and without `--dst` can take turns in one folder, and leave each other's results alone.
- A design is refused if its name begins with `SAMPLE-`, in any case, or if it's a `.dst` or
  `.colors` file in the output folder.
- A batch with both `rose.pes` and `rose.jef` is refused, since each would be `rose.dst`. In
  separate runs, the later replaces the earlier's files.
- A `rose.pes.dst` from an earlier version is left where it is, and doesn't make `rose.pes` done. If
  you renamed it to `rose.dst`, it's in the way.

### Your own files

With `--dst`, a file is the program's own only if it holds just what the program saved under that
name. Anything else is yours: a result that you edited or renamed, a link, a folder, or a file that
can't be read. If something of yours is at `NAME.dst`, `NAME.colors`, `SAMPLE-NAME.dst` or
`SAMPLE-NAME.colors` when a design's turn comes, that design fails without being converted, and the
batch goes on. The first in that order is named:

      failed: rose.dst is in the way; move it, or use another output folder

A design that's done is skipped all the same. **A file of yours that appears, or an edit that you
make, during that design's conversion isn't noticed,** and may be replaced or removed. Without
`--dst`, whatever has the name of a result or a sample is replaced or removed like one.

The program knows its own files by *tags*, which are empty, hidden files in the output folder that
begin with `.nextcolor-tag-`. Earlier versions made none. Of their files, a design's unchanged pair
that was saved without the note is known by its receipt. Their samples, their pairs with the note
and half of a pair are in the way until you move them.

## Try it

    stet build
    tmp/main --converter demo/convert --out tmp/stitches demo/*.petals

The demo takes three seconds for each color. Two presses during the second color give:

    [1/3] daisy.petals
    ^C  Finishing this design, then stopping. Press again to stop at the next color.
    ^C  Finishing this color, to keep a sample. Press again to stop now.
      kept 2 colors as SAMPLE-daisy.petals.sample
    Done: 0 of 3. Run the same command again for the rest.

The exit code is 0 if every design is converted, 1 if one isn't, and 2 if the batch couldn't start.
After a press it ends by that signal, so a script that runs it stops too.

## Your converter

It's run as `PROGRAM DESIGN`, with no input. If it needs options, wrap it in a script. It prints
lines like these, each of at most 1,000 bytes and ending in a plain newline, and then exits with 0:

    color deep red
    jump 120 -40
    stitch 125 -40
    color gold
    stitch 130 -38
    end

A design is one or more colors and then `end`. A color is its `color` line and at least one `stitch`
or `jump`, with whole numbers. Any other line fails the design, so print warnings to standard error.
Flush after each `color` line, or the second press has to wait for the converter's buffer.

Its helpers, such as a `tee`, get one second to finish after it exits, and are then killed. Time in
which they wait for `nextcolor` to take their output doesn't count, as during Ctrl-Z or on a slow
disk. One that writes over 256 MiB of stitches or of warnings after that exit is taken to be
endless. The rest of those are dropped, and it's killed too.

It and its helpers have no terminal, so they can't take your keyboard. Opening /dev/tty fails, and
so does asking for a password there.

A sample has a line such as `SAMPLE ONLY: 2 colors of an unfinished design` in place of `end`.

## Other limits

These are besides the ones given above.

- Whatever in the output folder begins with `.nextcolor-draft-` is removed by the next run. That
  includes the results of a design with such a name.
- Without `--dst`, a design that's reached through a link at its own result's name isn't refused.
  The result replaces that link, and the design's path then leads to the result.
- A few names that differ only in case aren't refused as the same, such as `ΡΟΔΟΣ.pes` and
  `ροδος.pes` without `--dst`.
- A sample's name may be cut from 61 bytes on, and not 242, if the design's name isn't UTF-8.
- A result that you moved out of the folder and linked back isn't found done, and a warning about
  package.stet is printed. It's converted again, or with `--dst` the link is in the way.
- Results among the designs refuse the whole batch. So `--dst -o . *` can't be run a second time.
- A new sample replaces the design's earlier one, even if that had more colors.
- A pager that isn't reading, as with `2>&1 | less`, can hold up the answers to the presses and the
  save. The third press still works, and discards the design.
- With `stty tostop`, SIGTERM doesn't end a run that Ctrl-Z has paused. After `fg` it may report a
  false disk error, and leave its draft for the next run to remove.
- If both the go-between and its parent, `stet-exec`, are killed, a helper in a session of its own
  can outlive the third press.

## What's proved

A design is first written to a *draft*, a hidden file that's renamed when it's ready. The converter
is run by a *go-between*, which is a second copy of `nextcolor`.

**A file with the real name is whole.**
- A draft gets that name only if all the text that it was given is a design in the format above:
  every line is valid, every color has a stitch or a jump, and `end` comes last. No part of a valid
  design is ever refused as a bad line, except as too large, with `--dst`.
- The go-between also has to have exited with 0, which it does just if the converter did. That the
  second copy does act as the go-between is only tested.
- Each piece of the converter's output that's taken is given to the draft once, in order, and
  nothing else is. Without `--dst`, that's just what's written to its file. That reading ahead for a
  helper keeps the pieces whole and in order is only tested.
- The design is looked at before the converter starts and after it ends, and a draft doesn't get
  that name if a comparison of the two finds a change. That the comparison finds every change of
  bytes or date is only tested.
- A draft is on the disk before it's renamed. One that isn't renamed is removed, unless the disk
  refuses, and then the conversion fails.

**A machine file sews what the converter gave.**
- It puts the needle down at each `stitch` point, in order and in its color, and nowhere else, and
  then ends. A sample does that for just the finished colors.
- A long move is split into as few parts as it can be. The path between stitches is only tested,
  including that `jump` lines are followed.

**A sheet is never beside the wrong machine file.**
- Both drafts are on the disk before anything visible changes. Then the old sheet is removed, the
  machine file is renamed, and the new sheet is renamed, and each of those is on the disk before the
  next begins.
- That the new sheet and the machine file's header describe its stitches is only tested.

**A machine file and its sheet go by one name.**
- A whole design's are named after its short name, as it's defined above. A sample's two share a
  name too. That this is `SAMPLE-NAME`, and that either label shows its file's name, is only tested.
- No two designs in a batch get the same real name. Refusing names that differ just in case, and
  keeping samples' names apart, are only tested.

**A sample holds only whole colors.**
- It's made only after the second press. It's cut at the start of a complete `color` line, all
  that's kept is whole colors in the format, and its `SAMPLE ONLY` line counts them right. That
  holds however the text arrives, and wherever it breaks off. With `--dst`, that line ends the
  sheet.
- Once the second press is counted, reading stops at the next color change.
- A sample's name never equals a whole design's, and is never over Linux's 255 bytes.

**Presses.**
- Each signal that's received is a press, except an interrupt that's received within 50 milliseconds
  of the last press. That changes nothing, and gets no answer.
- Each press is counted once, and is answered before the next is taken. Ctrl-C goes one row down the
  table at the top. SIGTERM and the others named there go to the last row.
- Before each design starts, the batch checks afresh that no press has been counted, and gives its
  `[n/N]` line. No answer speaks of "this design" before the first such line. That no press slips in
  between the check and the line is only tested.
- Nothing is saved if the last press was counted by the time that the converter had been killed or
  had ended.
- The converter starts with no input, and in a session of its own. That this keeps it from your
  terminal is only tested.
- Every go-between that has started is sent a kill, for itself, the converter and its helpers. If
  the last press cuts its start short, that kill is left to Stet's runtime.
- The batch asks another thread to start the go-between, and to do all its work on files apart from
  printing and closing. That this keeps a hung disk from holding up a press is only tested.

**What's done.**
- A design is skipped just if it and its stitches can be read, and the folder has the receipt that's
  worked out from them as they are now. With `--dst`, the stitches are both the machine file and the
  sheet. A read that the last press cuts short decides nothing.
- A file is known by its *digest*, which is the SHA-256 of all its bytes, if nothing changes it
  while it's read.
- A receipt's name holds three digests, and two receipts are the same only if all three agree in the
  first 128 bits. That they're the right three, of the design's full name, its bytes and its
  stitches, is only tested.
- A receipt is made only for the stitches that were written, and for bytes that the design had both
  before the converter started and after it ended. A design that could be read, and looked the same
  both times, gets one.
- A design that's reported saved without the note got its receipt before its real name. The note is
  given just for one that was saved with no receipt.
- The exit code of a batch is 0 only if every design was saved whole or found done. The batch's last
  line says that all are done just if the code is 0.

**What's removed.**
- Every file that `nextcolor` makes, renames or removes is directly in the output folder.
- A run starts by removing leftover drafts, which are all the files there whose names begin with
  `.nextcolor-draft-`.
- Apart from drafts, it removes only a saved design's sample and its receipts for other stitches,
  and with `--dst`, the sheet that's about to be replaced and old tags.

**Your own files, with `--dst`.**
- A converter starts, and a file is replaced or removed for its design, only after each name in the
  design's list was found free, or holding bytes that have a tag for that name. That the list has
  the four names above, that tags tell names and bytes apart, and which pairs from earlier versions
  are given tags, is only tested.
- A pair's tags are on the disk before either file gets its name. Tags are removed only once a pair
  has been replaced or removed, and the folder synced. That they're just the old pair's is only
  tested.

**Where the proofs stop.** They're about the calls that the program makes. They trust the system to
carry those out, nobody else to write to a draft, and no two files to share those 128 bits. They say
that a removal or a kill follows only if the program doesn't crash and isn't killed first. They
follow a message only as far as the queue for printing. That it's then printed is only tested.

## What's only tested

- That files stay whole through kills, power cuts and disk errors, and that a good batch does finish
  with 0, under the right names. These run on a simulated machine, in src/main.tests.
- Noticing an edit that's undone during a conversion, which test/edits.sh does on a real disk. What
  counts as done over many runs is compared with a model, on drawn histories of edits, stops and
  damaged stitches, and tried with a fault at each step of a save.
- The note's words, that it's printed in one piece with its `saved` line, and that the next run does
  skip a design that didn't get it.
- What one, two or three presses leave behind, in each color of a batch, and that they're answered
  while the disk is hung. Also all that's printed if they come at any call on a file before the
  first design.
- That each press is heard and its answer printed at once, that it doesn't reach the converter, and
  that the kill leaves nothing running. test/keyboard.py does this with a real terminal and real
  processes, and with each kind of standard output and standard error.
- That neither the converter nor a helper has your terminal, whatever they try with /dev/tty, also
  in test/keyboard.py.
- That the thread which hears presses makes no call on a design, the converter or the output folder,
  not even a close. test/keyboard.py needs strace for this, and skips it otherwise.
- Reading the converter's pipe, passing on its warnings, waiting for it and its helpers, and saying
  how it failed, in test/converters.sh. test/helpers.py holds up helpers by a pause, by warnings that
  nobody reads, and by a slow disk, for which it needs strace.
- The batches that are refused, and which failures stop a batch.
- With `--dst`: the header, the sheet's words and numbers, just which lines are too large, and that
  runs of the two kinds leave each other alone. That the last press leaves both files or neither is
  tried at each call of a save, and on a slow disk.
- That a design's name changes nothing in its pair but the label, and which pairs from before short
  names still count as done.
- What's in the way is compared with a model, on drawn histories of runs and of files of yours. That
  a run leaves nothing in the next one's way is tried with a fault at each step.
- Size: test/large.sh converts five million stitches, and a batch of 300 designs.
  test/machine_files.py makes the largest machine file that there can be.

NOTES.md has the rules that must always hold, and the smaller ones.
