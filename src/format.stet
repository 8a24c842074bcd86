// The stitch format as README.md gives it, for claims to use. None of this runs, and it shares no
// code with the scanner that it judges.
part proofs/format

// The lines whose newline has arrived.
pub spec fn lines_of(text: [u8]) -> List<List<u8>> {
  parts = text.parts('\n')
  parts[..parts.size - 1]
}

spec fn is_number(word: [u8]) -> Bool {
  parsed_int(word) is some(number) and Int.min_value() <= number <= Int.max_value()
}

spec fn is_point(text: [u8]) -> Bool {
  any gap in 0..text.size {
    text[gap] == ' ' and is_number(text[..gap]) and is_number(text[gap + 1..])
  }
}

pub spec fn is_color(line: [u8]) -> Bool { line.size <= 1000 and line.starts_with("color ") }

pub spec fn is_move(line: [u8]) -> Bool {
  line.size <= 1000
    and ((line.starts_with("stitch ") and is_point(line[7..]))
      or (line.starts_with("jump ") and is_point(line[5..])))
}

// Each line is a color or a move, the first is a color, and no color comes right after another.
pub spec fn is_in_order(lines: [List<u8>]) -> Bool {
  every at in 0..lines.size {
    if at == 0 {
      is_color(lines[at])
    } else {
      is_move(lines[at]) or (is_color(lines[at]) and is_move(lines[at - 1]))
    }
  }
}

// One or more colors, each with at least one stitch or jump, and nothing else.
pub spec fn is_whole_colors(text: [u8]) -> Bool {
  lines = lines_of(text)
  text.ends_with("\n") and is_in_order(lines) and lines.last() is some(last) and is_move(last)
}

pub spec fn is_design(text: [u8]) -> Bool {
  text.ends_with("end\n") and is_whole_colors(text[..text.size - 4])
}

pub spec fn color_count(text: [u8]) -> Int { lines_of(text).count(line => is_color(line)) }
