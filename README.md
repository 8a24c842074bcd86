# Stop at the Next Color

`nextcolor` runs your converter on a batch of embroidery designs, on Linux. The more often you press
Ctrl-C, the sooner you get your computer back. Each press prints what will happen next.

| Presses | What happens | What's kept of the current design |
|-|-|-|
| 1 | The design finishes, and the batch stops | `rose.petals.stitches` |
| 2 | It stops at the next color change | The finished colors, as `SAMPLE-rose.petals.sample` |
| 3 | The converter and all its helpers are killed | Nothing |

SIGTERM, Ctrl-\ and closing the terminal count as the third press.

**To carry on later, run the same command again.** It skips the designs that are done.

A design is done only if its `.stitches` file holds exactly what was saved from a design of that
file name, with the very bytes that this design holds now. Dates don't matter, nor does the folder
that the design is in. Any other design is converted, and its old stitches stay until the new ones
are whole. That includes one that you edited while it was being converted.

**Changing the converter, or another file that a design refers to, redoes nothing.** To redo a
design, delete its `.stitches` file.

What was saved from what is kept in the names of empty, hidden files in the output folder, which
begin with `.nextcolor-receipt-`. Stitches that have no receipt are converted once more.

## Try it

    stet build
    tmp/main --converter demo/convert --out tmp/stitches demo/*.petals

The demo takes three seconds for each color. Two presses during the second color give:

    [1/3] daisy.petals
    ^C  Finishing this design, then stopping. Press again to stop at the next color.
    ^C  Finishing this color, to keep a sample. Press again to stop now.
      kept 2 colors as SAMPLE-daisy.petals.sample
    Done: 0 of 3. Run the same command again for the rest.

The exit code is 0 if every design is converted, 1 if one isn't, and 2 if the batch couldn't start.
After a press it ends by that signal, so a script that runs it stops too.

## Your converter

It's run as `PROGRAM DESIGN`, with no input. If it needs options, wrap it in a script. It prints
lines like these, each of at most 1,000 bytes and ending in a plain newline, and then exits with 0:

    color deep red
    jump 120 -40
    stitch 125 -40
    color gold
    stitch 130 -38
    end

A design is one or more colors and then `end`. A color is its `color` line and at least one `stitch`
or `jump`, with whole numbers. Any other line fails the design, so print warnings to standard error.
Flush after each `color` line, or the second press has to wait for the converter's buffer.

A sample has a line such as `SAMPLE ONLY: 2 colors of an unfinished design` in place of `end`.

## What's proved

- A draft is saved as a whole design only if the text that was read ends with the `end` line, and
  the converter exited with 0.
- A sample is made only after the second press, and the place chosen for its cut is the start of a
  complete `color` line other than the first. That holds however the text is split into reads and
  wherever it breaks off. Once the scanner is asked to stop, it passes no color change.
- A sample's name never equals a whole design's.
- A receipt is asked for only if the design had that same digest before the converter started and
  after it ended. Working out digests and writing the receipt are only tested.
- A design is left out of the work only if the check of what's done said yes for it. That check
  itself is only tested.
- Before each design starts, the batch has checked that no press has been counted.
- Any three signals raise the urgency to "stop now", and the decision is then to keep nothing.
- Unless the program panics, it calls for the kill of every converter that it starts.

## What's only tested

- That the files hold the bytes that were scanned, and stay whole through kills, power cuts and disk
  errors. These run on a simulated machine, in src/main.tests, as does a disk that hangs.
- That good stitches are accepted and bad ones refused, and the count of a sample's colors.
- Which designs count as done. That's compared with a model over drawn histories of edits, stops and
  damaged stitches, and tried with a fault at each step of a save. test/edits.sh makes real edits
  during a conversion, including ones that are undone before it ends.
- That each press is heard and answered at once, that it doesn't reach the converter, and that the
  kill leaves nothing running. test/keyboard.py does this with a real terminal and real processes.
- Size: test/large.sh converts five million stitches, and a batch of 300 designs.

NOTES.md has the open questions and the smaller rules.
