// Lemmas about a text's lines.
part of format

pub proof fn one_more_line(text: [u8], line: [u8]) {
  require text.is_empty() or text.ends_with("\n"), not line.has('\n')
  claim lines_of(text + line + ['\n']) == lines_of(text) + [line]

  parts_join(text + line, '\n', [])
  if text.size > 0 {
    parts_join(text[..text.size - 1], '\n', line)
    parts_join(text[..text.size - 1], '\n', [])
    prove text + line == text[..text.size - 1] + ['\n'] + line
    prove text == text[..text.size - 1] + ['\n'] + []
  } else {
    parts_one(line, '\n')
  }
}

pub proof fn lines_of_design(text: [u8]) {
  require is_design(text)
  claim lines_of(text) == lines_of(text[..text.size - 4]) + ["end"]

  one_more_line(text[..text.size - 4], "end")
  prove text == text[..text.size - 4] + "end" + ['\n']
}

// The line that `text` starts with.
pub spec fn first_line(text: [u8]) -> [u8] { text.cut('\n').0 }

pub proof fn first_line_so_far(line: [u8], byte: u8, rest: [u8]) {
  require not line.has('\n')
  claim if byte == '\n' {
    first_line(line + [byte] + rest) == line
  } else {
    first_line(line + [byte] + rest).size > line.size
  }
}

// Finds the line that begins after `before` among a design's lines.
pub proof fn line_of_design(before: [u8], after: [u8]) {
  require before.is_empty() or before.ends_with("\n"), after.size > 0, is_design(before + after)
  claim lines_of(before).size < lines_of(before + after).size
  claim lines_of(before + after)[..lines_of(before).size + 1]
    == lines_of(before) + [first_line(after)]

  line = first_line(after)
  prove after[after.size - 1] == '\n'
  rest = after[line.size + 1..]
  prove before + after == before + line + ['\n'] + rest
  one_more_line(before, line)
  parts_join(before + line, '\n', rest)
  parts_join(before + line, '\n', [])
  prove lines_of(before + after) == lines_of(before) + [line] + lines_of(rest)
}
