# Reviews

## 2027-01-06, at 875d563

Four small bugs, each of which needs an unusual name or link. Nothing that I tried gave a truncated
file, a sample cut inside a color, a sheet beside the wrong machine file, or a helper left running.
The first question for the owner, below, is likelier to hurt than any of the bugs.

### What I tried
All of it was on the built program.
- 300 drawn designs, compared byte for byte with an encoder written from the `--dst` ticket.
- 1,200 runs with one, two or three presses or a kill at a random time, half of them with `--dst`.
- A split marker with a death just after it, 300 stubborn helpers, `nohup`, and closed or full
  output streams.
- About 40 odd names in both forms, bad lines, links, damaged results, results fed back in, two runs
  at once, an output folder swapped during a run, and failing writes, syncs and renames.
- Both sides of the limits on names, colors and records. The largest machine file took 1.5 s. A
  batch of 10,000 designs took 74 s, and 2.5 s to find done.

I didn't try a real power cut, a FAT disk or a helper that runs as another user. The presses were
signals, and weren't typed at a terminal.

### Bugs, worst first
Unless it says otherwise, each design holds `color red`, `stitch 1 1` and `end`, and the command is
`nextcolor --dst -c cat -o out DESIGN`.

1. **A saved design is deleted by the next run, if it's named like a draft.**
   - Input: convert `.nextcolor-draft-x.pes`, and then `f.pes`.
   - Right: the first pair stays (NOTES.md, rules 6 and 8), or that design is refused.
   - Seen: the first run says `saved .nextcolor-draft-x.dst`. The second removes both files without
     a word. Run again by itself, the first design is never found done, with or without `--dst`.
2. **A design that's reached through a link in the output folder turns into its own machine file.**
   - Input: the design is in `m/rose.dst`. Run `ln -s ../m/rose.dst out/rose.dst` and
     `ln -s out/rose.dst rose.pes`, and convert `rose.pes`.
   - Right: it's refused. NOTES.md says so of a link to a result, and of a design that its own
     machine file would replace.
   - Seen: `saved rose.dst`, with no note. `rose.pes` now leads to the machine file, and the same
     command is refused. The file in `m` isn't touched. If the second link is named `fern.pes`, and
     follows a plain `rose.pes` in the batch, its converter is given rose's machine file.
3. **Two Greek names that differ only in case aren't refused.**
   - Input: `nextcolor -c cat -o out ΡΟΔΟΣ.pes ροδος.pes`, without `--dst`.
   - Right: it's refused, as NOTES.md says of the same file name, ignoring case. With `--dst` it is.
   - Seen: both are saved, and the last line is `Done: 2 of 2.`
4. **A sample's name is cut far too soon, if the design's name isn't UTF-8.**
   - Input: a design of two colors, whose name is 61 bytes of E9 and then `.pes`, like a name from
     an old Windows archive. Use a slow converter, and press twice in the first color.
   - Right: `SAMPLE-`, all 61 bytes, and `.dst`. NOTES.md cuts only names of over 241 bytes.
   - Seen: `SAMPLE-`, 52 of the bytes, and `-40fbfb697ea980f3bfecb364dab4afca.dst`. A name of 60
     such bytes is kept whole.

### For the owner to decide
README.md or NOTES.md names each of these gaps. I saw each one happen.

1. **Should `--dst` replace a file that it didn't make, with no warning?** With `-o .`, converting
   `rose.pes` replaced a `rose.dst` and a `rose.colors` of my own beside it, and removed my
   `SAMPLE-rose.dst`. A folder that holds one design in several formats would lose its `.dst` for
   good. In separate runs, `rose.jef` also replaces the pair of `rose.pes`, and `rose.pes.bak`
   replaces an old `rose.pes.dst`. This is the open question in NOTES.md.
2. **Should another converter redo the designs?** After a run with `-c cat`, one with `-c false`
   says `Done: 1 of 1.` So mending a converter leaves its bad stitches counted as done.
3. **May the wrong stitches count as done after a swapped link?** `rose.pes` led to a link that led
   to a red design. That link was turned to a blue one and back during the conversion. The pair was
   blue, there was no note, and the next run skipped it.
4. **Is one second enough for a helper?** One that wrote `end` 1.5 s after the converter's exit was
   killed, and the design failed. Whenever a helper is killed that way, the runtime also prints
   `Exec: a child started with group: :tree exited, …`, which neither page explains.
5. **May a slow log hold up the last press?** While a write to `> log` took four seconds, SIGTERM
   wasn't heard until it ended.
