// Lemmas about a text's lines.
part of format

pub proof fn one_more_line(text: [u8], line: [u8]) {
  require text.is_empty() or text.ends_with("\n"), not line.has('\n')
  claim lines_of(text + line + ['\n']) == lines_of(text) + [line]
}

pub proof fn lines_of_design(text: [u8]) {
  require is_design(text)
  claim lines_of(text) == lines_of(text[..text.size - 4]) + ["end"]

  one_more_line(text[..text.size - 4], "end")
}

// The line that `text` starts with.
pub spec fn first_line(text: [u8]) -> [u8] { text.cut('\n').0 }

// Finds the line that begins after `before` among a design's lines.
pub proof fn line_of_design(before: [u8], after: [u8]) {
  require before.is_empty() or before.ends_with("\n"), after.size > 0, is_design(before + after)
  claim lines_of(before).size < lines_of(before + after).size
  claim lines_of(before + after)[..lines_of(before).size + 1]
    == lines_of(before) + [first_line(after)]

  line = first_line(after)
  prove after[after.size - 1] == '\n'
  one_more_line(before, line)
}
