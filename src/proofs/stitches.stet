// Lemmas that take the scanner from one line to the next.
part of stitches

spec fn is_kind(line: [u8], kind: Line) -> Bool {
  match kind {
    :color => format.is_color(line)
    :move => format.is_move(line)
    :end => line == "end"
  }
}

proof fn next_phase(text: [u8], line: [u8], phase: Phase, kind: Line) {
  require text.is_empty() or text.ends_with("\n"), not line.has('\n')
  require is_in_phase(text, phase), is_kind(line, kind), misplaced(phase, kind) is none
  claim is_in_phase(text + line + ['\n'], phase_after(kind))
  claim format.color_count(text + line + ['\n']) == format.color_count(text) + Int(kind is :color)
  claim sewing.holes_in(text + line + ['\n'])
    == sewing.holes_in(text) + sewing.holes_in_line(line, format.color_count(text))

  format.one_more_line(text, line)
}

// In a design, the line that comes next is one that the scanner allows.
proof fn next_line_is_allowed(text: [u8], rest: [u8], phase: Phase) {
  require text.is_empty() or text.ends_with("\n"), is_in_phase(text, phase)
  require rest.size > 0, format.is_design(text + rest)
  claim any kind: Line {
    is_kind(format.first_line(rest), kind) and misplaced(phase, kind) is none
  }

  format.line_of_design(text, rest)
  format.lines_of_design(text + rest)
  if phase is :ended { format.lines_of_design(text) }
  line = format.first_line(rest)
  lines = format.lines_of(text + rest)
  at = format.lines_of(text).size
  prove lines[at] == line
  prove at == 0 or lines[at - 1] == format.lines_of(text)[at - 1]
  prove is_kind(line, :color) or is_kind(line, :move) or is_kind(line, :end)
}
