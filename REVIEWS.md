# Reviews

## 2027-01-06, at 875d563

Four small bugs, each of which needs an unusual name or link. Nothing that I tried gave a truncated
file, a sample cut inside a color, a sheet beside the wrong machine file, or a helper left running.
The first question for the owner, below, is likelier to hurt than any of the bugs.

### What I tried
All of it was on the built program.
- 300 drawn designs, compared byte for byte with an encoder written from the `--dst` ticket.
- 1,200 runs with one, two or three presses or a kill at a random time, half of them with `--dst`.
- A split marker with a death just after it, 300 stubborn helpers, `nohup`, and closed or full
  output streams.
- About 40 odd names in both forms, bad lines, links, damaged results, results fed back in, two runs
  at once, an output folder swapped during a run, and failing writes, syncs and renames.
- Both sides of the limits on names, colors and records. The largest machine file took 1.5 s. A
  batch of 10,000 designs took 74 s, and 2.5 s to find done.

I didn't try a real power cut, a FAT disk or a helper that runs as another user. The presses were
signals, and weren't typed at a terminal.

### Bugs, worst first
Unless it says otherwise, each design holds `color red`, `stitch 1 1` and `end`, and the command is
`nextcolor --dst -c cat -o out DESIGN`.

1. **A saved design is deleted by the next run, if it's named like a draft.**
   - Input: convert `.nextcolor-draft-x.pes`, and then `f.pes`.
   - Right: the first pair stays (NOTES.md, rules 6 and 8), or that design is refused.
   - Seen: the first run says `saved .nextcolor-draft-x.dst`. The second removes both files without
     a word. Run again by itself, the first design is never found done, with or without `--dst`.
2. **A design that's reached through a link in the output folder turns into its own machine file.**
   - Input: the design is in `m/rose.dst`. Run `ln -s ../m/rose.dst out/rose.dst` and
     `ln -s out/rose.dst rose.pes`, and convert `rose.pes`.
   - Right: it's refused. NOTES.md says so of a link to a result, and of a design that its own
     machine file would replace.
   - Seen: `saved rose.dst`, with no note. `rose.pes` now leads to the machine file, and the same
     command is refused. The file in `m` isn't touched. If the second link is named `fern.pes`, and
     follows a plain `rose.pes` in the batch, its converter is given rose's machine file.
3. **Two Greek names that differ only in case aren't refused.**
   - Input: `nextcolor -c cat -o out ΡΟΔΟΣ.pes ροδος.pes`, without `--dst`.
   - Right: it's refused, as NOTES.md says of the same file name, ignoring case. With `--dst` it is.
   - Seen: both are saved, and the last line is `Done: 2 of 2.`
4. **A sample's name is cut far too soon, if the design's name isn't UTF-8.**
   - Input: a design of two colors, whose name is 61 bytes of E9 and then `.pes`, like a name from
     an old Windows archive. Use a slow converter, and press twice in the first color.
   - Right: `SAMPLE-`, all 61 bytes, and `.dst`. NOTES.md cuts only names of over 241 bytes.
   - Seen: `SAMPLE-`, 52 of the bytes, and `-40fbfb697ea980f3bfecb364dab4afca.dst`. A name of 60
     such bytes is kept whole.

### For the owner to decide
README.md or NOTES.md names each of these gaps. I saw each one happen.

1. **Should `--dst` replace a file that it didn't make, with no warning?** With `-o .`, converting
   `rose.pes` replaced a `rose.dst` and a `rose.colors` of my own beside it, and removed my
   `SAMPLE-rose.dst`. A folder that holds one design in several formats would lose its `.dst` for
   good. In separate runs, `rose.jef` also replaces the pair of `rose.pes`, and `rose.pes.bak`
   replaces an old `rose.pes.dst`. This is the open question in NOTES.md.
2. **Should another converter redo the designs?** After a run with `-c cat`, one with `-c false`
   says `Done: 1 of 1.` So mending a converter leaves its bad stitches counted as done.
3. **May the wrong stitches count as done after a swapped link?** `rose.pes` led to a link that led
   to a red design. That link was turned to a blue one and back during the conversion. The pair was
   blue, there was no note, and the next run skipped it.
4. **Is one second enough for a helper?** One that wrote `end` 1.5 s after the converter's exit was
   killed, and the design failed. Whenever a helper is killed that way, the runtime also prints
   `Exec: a child started with group: :tree exited, …`, which neither page explains.
5. **May a slow log hold up the last press?** While a write to `> log` took four seconds, SIGTERM
   wasn't heard until it ended.

## 2027-01-06, at f759fc0

A second look, where the review above didn't go. Five small bugs, none of which damages a saved file
or saves wrong stitches. The first question for the owner, below, is the only way that I found to
get a cut-off design under its real name. The code is unchanged, so the findings above still stand.

### What I tried
All of it was on the built program, and the keys were typed at a pseudo-terminal.
- 1,500 runs with one Ctrl-C at a random time among very short designs, to catch a converter as it
  starts, and 3,000 rounds of Ctrl-Z and `fg`. None lost a design or hung.
- In an interactive bash: `bg`, `kill %1`, Ctrl-S, Ctrl-\, a held Ctrl-C, `stty tostop`, closing the
  terminal on a paused run, and running under a script, `timeout`, `tee` and `less`.
- Three presses against a helper that keeps forking away, one with no main thread, a chain of 200,
  and a converter that pauses its parent. Each was gone within a quarter of a second.
- What the converter inherits, 14 odd names for it, designs named like options, an empty
  environment, blocked signals, a socket for the messages, and low limits on open files and size.
- About 20 ways to spell the output folder, and a folder, a named pipe or a link at a result's name.
- Odd color names and numbers. A design of 4 GB took 12 s, and redoing 10,000 edited ones took 74 s.

I too didn't try a real power cut, a FAT disk or another user. I ran as root, so no file was denied.

### Bugs, worst first
Unless it says otherwise, `rose.pes` holds `color red`, `stitch 1 1` and `end`, and the command is
`nextcolor -c ./conv -o out rose.pes`.

1. **A pause or a slow disk loses a good design, if the converter writes through `tee`.**
   - Input: `conv` is the bash script `exec > >(tee conv.log); sleep 1; cat "$1"`, and the design
     has 6,000 lines of `stitch 100 100`. Type Ctrl-Z at `[1/1]`, and `fg` three seconds later.
   - Right: it's saved, as it is with no pause or no `tee`. NOTES.md says that Ctrl-Z pauses only
     the relay. It gives a helper just one second, but this one was waiting only for `nextcolor`.
   - Seen: `failed: the stitches stop before their end line`, and `discarded`. The same happened
     with no pause, to 24,000 stitches, when each write to the draft took 1.2 s.
2. **Under `timeout`, one press can count as two, so two can throw away the sample.**
   - Input: put `timeout 100` before the command, with a converter that takes a second for each of
     four colors. Type Ctrl-C twice in the first color, half a second apart.
   - Right: two answers, and a sample of one color (SPEC.md, and NOTES.md, rule 3).
   - Seen: nothing was kept in 6 runs of 20, against none of 20 without `timeout`. A single press
     got two answers in 7 runs of 20. `timeout` passes on the interrupt that it gets too, and
     neither page warns of such a wrapper.
3. **With `stty tostop`, SIGTERM doesn't end a paused run, which then reports a false disk error.**
   - Input: `stty tostop`, and a converter that prints a color and a stitch and then sleeps. Type
     Ctrl-Z and `kill %1`, and `fg` seven seconds later.
   - Right: the `kill` ends it, as it ends `sleep`, and no partial file is left. SIGTERM counts as
     the third press (README.md, and NOTES.md, rule 4).
   - Seen, 4 times of 4: the converter is killed, but `nextcolor` stays paused. After `fg` it prints
     `cleanup failed: …` and `Disk error: out/.nextcolor-draft-…: it was stopped`, and leaves that
     draft on a healthy disk.
4. **An output folder whose path ends in `/.` is refused.**
   - Input: `nextcolor -c cat -o out/. rose.pes`, which is what a script's `-o "out/$(dirname "$f")"`
     gives for a design in the working folder.
   - Right: it's saved in `out`, as it is with `-o out/./`.
   - Seen: exit code 2, and `Can't start: (an invalid path, such as one with a name that's empty,
     . or .., or contains a slash): the path or the operation is invalid`, which names no path.
     If `out` was missing, it's made all the same.
5. **Stitches that were moved and linked back aren't found done.**
   - Input: convert with `-c cat`, move `out/rose.pes.stitches` to `arch/`, run
     `ln -s ../arch/rose.pes.stitches out/`, and run the same command again.
   - Right: it's skipped, since the stitches can be read and are unchanged (NOTES.md, rule 8).
   - Seen: it's converted again, and a file replaces the link. Standard error says `A link that
     points outside its folder was denied`, and tells the user to edit package.stet.

### For the owner to decide
README.md or NOTES.md names each of the first four gaps. I saw all five happen.

1. **Should a design that's edited during its conversion get its real name?** I converted
   demo/rose.petals with `--dst`, added a fifth color, and converted it again. Meanwhile a slow save
   of the same text left the design empty for a second. A `rose.dst` of one color replaced the good
   one, and the run said `Done: 1 of 1.` and exited with 0. Its note says only that the next run may
   convert it again, and not that the file may be unfit to sew.
2. **May a pager hide the answers to the presses?** With `2>&1 | less`, and a converter that printed
   20,000 warnings, two presses showed nothing and saved nothing, though the converter had finished.
   The third then discarded the whole design. Rule 5 doesn't list a full pipe among its limits.
3. **Should results among the designs refuse the whole batch?** Once `--dst -o .` has saved a
   design, `*` matches its files too, and the batch is refused. So that command can't be run again
   for the rest, as the last line advises.
4. **Should a shorter sample replace a longer one?** A sample of one color replaced one of three
   colors of the same design, with no warning.
5. **May a helper outlive the third press, if the processes that track it were killed?** After a
   `kill -9` of both the go-between and its parent, `stet-exec`, a helper in a session of its own
   was still running after three presses, with no warning. Rule 4 doesn't list that limit.
