# Notes

## Rules that must always hold
With `--dst`, a design's file means both its machine file and its color sheet. The limits in
README.md are the known exceptions to these rules.

1. A file with my design's real name is whole, whatever was pressed, killed or unplugged. It never
   comes from a conversion after which the design's bytes or modification date differ.
2. A sample holds only whole colors, however the stitches arrived, and can't pass for the design.
3. One press finishes this design, and two finish this color. After any press no new design starts,
   and I'm never told "Finishing this design" before one has been announced.
4. Each press is heard, and tells me at once what will happen next. The third always gives me my
   computer back, with nothing left running and no partial file. That holds even while a large batch
   is being checked for what's done, and whatever the converter and its helpers do with /dev/tty,
   by which they can't reach my terminal.
5. Running the command again converts what's left, and doesn't redo what's done. A design that was
   reported saved without the note stays done while it and its file are unchanged.
6. A design is never skipped as done unless its file holds the whole stitches of that design as it
   is now, whatever was pressed, killed or unplugged before.
7. A machine file sews exactly what the converter gave: the needle goes down at each `stitch`
   point, in order and in its color, and nowhere else, however long the moves.
8. A color sheet is never beside a machine file that it doesn't describe, whatever was pressed,
   killed or unplugged. The third press leaves both new files or neither.
9. A machine file, its sheet and its label all go by the same short name, and so do a sample's.
10. Runs with and without `--dst` can share an output folder. Neither counts the other's results as
    done, removes them, or causes them to be redone.
11. With `--dst`, a file of mine that's there when a design's turn comes is never replaced or
    removed by it. Nothing that a run leaves is in the next run's way, whatever was pressed, killed
    or unplugged.

## Other rules
- A converter that fails after the second press leaves its finished colors as the sample. A failure
  with fewer presses leaves no sample.
- A second press in the last color finishes the design, which gets its real name.
- The batch is refused before it starts if a design is missing or isn't a file, if two designs have
  the same file name (ignoring case), or if a name is over 246 bytes. With `--dst`, it's the short
  names that have to differ, and to fit in 248 bytes.
- A link to a result in the output folder is refused like the result itself. With `--dst`, so is a
  tag, and a design that its own machine file or sheet would replace, such as a link at
  `out/rose.dst`, or `out/ROSE.DST` on a disk that ignores case. A result that's also named like a
  sample is refused as a result.
- If either file of a pair from before tags was edited, it's the machine file that's in the way.
- On a disk that ignores case, its own `Rose.dst` is also its own as `rose.dst`.
- Only one run at a time can use an output folder. A second one is refused.
- A design that fails doesn't stop the batch. A converter that can't be started does, and so does
  a disk error, except that one in reading a design fails just that design.
- A design isn't done if it or its stitches can't be read. So one that only the converter is allowed
  to read is converted by every run, with the note. The note isn't given for stitches that can't be
  read, as under a umask that shuts out their owner. With `--dst`, those are in the way.
- A design that can't be read has changed during its conversion if its size or its date has. So has
  one that was gone when its conversion began, and is back when it ends.
- An edit that's undone before the conversion ends is noticed only by the time at which the system
  says that the file or its link last changed.
- The count of records includes the last one, so the line that's too large is the first that leaves
  no room for it.
- A `color` line that's too large finishes no color, like any other bad line.
- A sheet's size leaves out 0 0, unless a `stitch` or a `jump` is there.
- Saving a design removes the receipts for its earlier stitches. Deleting its stitches doesn't.
  The same goes for the tags of the files that a save replaces or removes.
- Ctrl-Z pauses only `nextcolor`. The converter runs on until its pipe is full, and no helper is
  killed meanwhile.
- A helper's second is counted in ticks of 2 ms, and a busy machine can make it longer.
- In a sample's name, a design's name of over 241 bytes is cut short, and ends with a digest. With
  `--dst`, both go by the short name.
- Messages go to standard output, or to standard error if that fails, as when Ctrl-C ends a `tee`.
  They stay in order, so a full pipe that nobody reads holds them all up.
- The converter's standard error is a pipe, whose text is passed on unchanged, or dropped if ours is
  broken. If ours is a file, the converter writes straight to it.
- If the last press comes once the final rename has begun, the file is kept, and reported as saved.
  With `--dst` that point is the removal of the old sheet. It, the two renames and the removal of
  the sample are the steps that each get five seconds. If the disk fails in one of the first three,
  that's reported as a disk error.
- `ps` shows the go-between as /proc/self/exe. It ignores Ctrl-C, SIGTERM and the like. The variable
  NEXTCOLOR_GO_BETWEEN_FOR is reserved for it.
