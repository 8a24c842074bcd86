# Notes

## Open questions
- **Is a design whole if the converter reports a failure after its last stitch?** We say no. It has
  to write `end` and also exit with 0.
- **What if the converter fails after the second press, before the next color change?** We keep the
  colors that it had finished as the sample. A failure with fewer presses leaves no sample.
- **What if the second press comes during the last color?** No color change is left, so the design
  finishes and gets its real name.

## Rules that must always hold
1. A file with my design's real name is whole, whatever was pressed, killed or unplugged.
2. A sample holds only whole colors, however the stitches arrived, and can't pass for the design.
3. One press finishes this design, two finish this color, and after any press no new design starts.
4. The third press always gives me my computer back: nothing is left running, and no partial file.
5. Each press tells me at once what will happen next.
6. Running the command again converts what's left, and doesn't redo what's done.
