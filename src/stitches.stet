// The stitch format, and a scanner that finds its color changes as the text arrives in pieces.
//
//     color deep red    starts a color, and so ends the one before it
//     jump 120 -40      moves without sewing
//     stitch 125 -40    sews to that point
//     end               says that nothing is missing
//
// A line counts only once its newline has arrived, since "stitch 1 2" may yet become "stitch 1 25".
part proofs/stitches

import ./format
import ./forms { Form }
import ./pattern { Move, Pattern }
import ./sewing

const max_line_bytes = 1000

type Line = color | move | end

pub table Problem | message: Str {
  unknown_line    | "expected color NAME, stitch X Y, jump X Y or end"
  long_line       | "a line can have at most 1,000 bytes"
  no_color        | "a design has to start with a color"
  empty_color     | "a color needs at least one stitch or jump"
  after_end       | "nothing can follow the end"
  too_large       | "too large for a machine file"
}

pub data BadLine { number: Int, problem: Problem }

type Phase = before_design | color_started | sewing | ended

fn parse_move(line: [u8]) -> Move? {
  claim if line.size <= max_line_bytes { (result is not none) == format.is_move(line) }
  claim if result is some(move) {
    move.is_stitch == line.starts_with("stitch ")
      and (not move.is_stitch or (move.x, move.y) == sewing.point_of(line[7..]))
  }

  point = try (line.strip_prefix("stitch ") else line.strip_prefix("jump "))
  (x, some(y)) = point.cut(' ') else return none
  Move { x: try x.to_int(), y: try y.to_int(), is_stitch: line.starts_with("stitch ") }
}

fn classify(line: [u8]) -> Line? {
  proved require line.size <= max_line_bytes
  claim (result == :color) == format.is_color(line)
  claim (result == :move) == format.is_move(line)
  claim (result == :end) == (line == "end")

  if line.starts_with("color ") { return :color }
  if line == "end" { return :end }
  if parse_move(line) is not none { :move } else { none }
}

// Returns false if the line is too large for a machine file.
fn add_line(edit pattern: Pattern, line: [u8]) -> Bool {
  proved require line.size <= max_line_bytes
    and (format.is_color(line) or pattern.color_count() > 0)
  claim result or identical(pattern, old pattern)
  claim if result {
    pattern.color_count() == (old pattern).color_count() + Int(format.is_color(line))
  }

  claim if result and (format.is_move(line) or not line.starts_with("stitch ")) {
    pattern.holes()
      == (old pattern).holes() + sewing.holes_in_line(line, (old pattern).color_count())
  }

  claim if result {
    pattern.finished_holes()
      == if format.is_color(line) and pattern.color_count() > 1 {
        (old pattern).holes()
      } else {
        (old pattern).finished_holes()
      }
  }

  if line.strip_prefix("color ") is some(name) { return pattern.add_color(name) }
  if parse_move(line) is some(move) { return pattern.add_move(move) }

  true
}

// Returns why a line can't come in this phase, or none if it can.
table misplaced(phase: Phase, line: Line) -> Problem? {
  :ended         | _              => :after_end
  :before_design | :move or :end  => :no_color
  :color_started | :color or :end => :empty_color
  _              | _              => none
}

table phase_after(line: Line) -> Phase {
  :color => :color_started
  :move  => :sewing
  :end   => :ended
}

// Whether a complete color line, other than the first line of the text, begins at this offset.
pub spec fn is_color_change(text: [u8], at: Int) -> Bool {
  0 < at
    and at + 6 < text.size
    and text[at - 1] == '\n'
    and text[at..at + 6] == "color "
    and any end in at..text.size { text[end] == '\n' }
}

// What the complete lines amount to in each phase.
spec fn is_in_phase(text: [u8], phase: Phase) -> Bool {
  lines = format.lines_of(text)
  match phase {
    :before_design => text.is_empty()
    :color_started =>
      format.is_in_order(lines) and lines.last() is some(last) and format.is_color(last)
    :sewing => format.is_whole_colors(text)
    :ended => format.is_design(text)
  }
}

pub type Scanner {
  pub readonly seen: ProofOnly<List<u8>> = proof_only([]),  // all the text so far
  phase: Phase = :before_design,
  line: List<u8> = [],  // the line that's still arriving
  line_start: Int = 0,
  line_number: Int = 1,
  // How many colors a color change has ended, and how many bytes they take up.
  pub readonly finished_colors: Int = 0,
  pub readonly finished_bytes: Int = 0,
  pub readonly form: Form,
  // Gets each complete line if the form is :dst, and otherwise stays empty.
  pub readonly pattern: Pattern,
}
  // The finished colors end at a true color change, and no later one has been missed.
  claim (@finished_colors > 0) == (@finished_bytes > 0)
  claim @finished_bytes == 0 or is_color_change(@seen, @finished_bytes)
  claim every at in 0..@seen.size {
    if is_color_change(@seen, at) { at <= @finished_bytes }
  }

  // They're all in the format, and are counted right.
  claim @finished_bytes == 0 or format.is_whole_colors(@seen[..@finished_bytes])
  claim @finished_colors == format.color_count(@seen[..@finished_bytes])

  // `line` is all that follows the last newline.
  claim 0 <= @line_start <= @seen.size and @seen[@line_start..] == @line
  claim @line_start == 0 or @seen[@line_start - 1] == '\n'
  claim every at in @line_start..@seen.size { @seen[at] != '\n' }
  claim (@phase is :before_design) == (@line_start == 0)
  claim @finished_colors >= 0 and @finished_bytes <= @line_start
  claim @line.size <= max_line_bytes and (@phase is not :ended or @line.is_empty())

  // All that comes before `line` is in the format, and only its last color is unfinished.
  claim is_in_phase(@seen[..@line_start], @phase)
  claim @phase is :before_design or format.color_count(@seen[..@line_start]) == @finished_colors + 1

  // The pattern has a hole for each complete `stitch` line, and knows which are in finished colors.
  claim if @form is :dst {
    @pattern.holes() == sewing.holes_in(@seen[..@line_start])
      and @pattern.finished_holes() == sewing.holes_in(@seen[..@finished_bytes])
      and @pattern.color_count() == format.color_count(@seen[..@line_start])
  }

pub fn Scanner.new(form: Form = :text) -> Scanner { Scanner { form, pattern: Pattern.new() } }

// Whether the text so far is a design from its first color to its end.
pub fn Scanner.is_whole(self) -> Bool {
  claim result == format.is_design(@seen)
  claim if result and @form is :dst { @pattern.holes() == sewing.holes_in(@seen) }

  proof if format.is_design(@seen) {
    format.lines_of_design(@seen)
    prove @seen[..@line_start] == @seen
  }

  @phase is :ended
}

// Reads the next piece of text, which may begin or end anywhere in a line. With `stops_at_change`,
// it reads no further than the next color change, and returns true if it has reached that.
pub fn Scanner.feed(edit self, piece: [u8], stops_at_change: Bool) -> Bool {
  claim (old @seen + piece).starts_with(@seen)
  claim @form == old @form
  claim if succeeds and not result { @seen == old @seen + piece }
  claim if succeeds {
    result == (stops_at_change and @finished_bytes > old @finished_bytes)
  }

  // No part of a good design is refused, unless a machine file is wanted and can't hold it.
  claim every design: List<u8> {
    if format.is_design(design) and design.starts_with(old @seen + piece) {
      succeeds or (@form is :dst and fails BadLine { problem: :too_large, .. })
    }
  }

  // It doesn't pass one change to stop at a later one.
  claim if stops_at_change {
    every at in old @finished_bytes + 1..@finished_bytes { not is_color_change(@seen, at) }
  }

  for byte in piece {
    invariant if stops_at_change { @finished_bytes == old @finished_bytes }

    if @push(byte) and stops_at_change { return true }
  }

  false
}

// Returns true if this byte completes a color change.
fn Scanner.push(edit self, byte: u8) -> Bool {
  claim @seen == if succeeds { old @seen + [byte] } else { old @seen }
  claim @form == old @form
  claim if succeeds and result {
    @finished_bytes > old @finished_bytes
  } else {
    @finished_bytes == old @finished_bytes
  }

  claim every at in old @finished_bytes + 1..@finished_bytes { not is_color_change(@seen, at) }
  claim every design: List<u8> {
    if format.is_design(design) and design.starts_with(old @seen + [byte]) {
      succeeds or (@form is :dst and fails BadLine { problem: :too_large, .. })
    }
  } by {
    rest = design[old @seen.size + 1..]
    next_line_is_allowed((old @seen)[..old @line_start], old @line + [byte] + rest, old @phase)
  }

  if @phase is :ended { fail @bad_line(:after_end) }
  if byte != '\n' {
    if @line.size >= max_line_bytes { fail @bad_line(:long_line) }
    @line.push(byte)
    @seen = proof_only(@seen + [byte])
    return false
  }

  kind = classify(@line) else fail @bad_line(:unknown_line)
  if misplaced(@phase, kind) is some(problem) { fail @bad_line(problem) }
  if @form is :dst and not add_line(edit @pattern, @line) { fail @bad_line(:too_large) }

  proof next_phase(@seen[..@line_start], @line, @phase, kind)
  is_change = kind is :color and @phase is :sewing
  if is_change {
    @finished_colors += 1
    @finished_bytes = @line_start
  }

  @phase = phase_after(kind)
  @seen = proof_only(@seen + [byte])
  @line_start += @line.size + 1
  @line_number += 1
  @line.clear()
  is_change
}

fn Scanner.bad_line(self, problem: Problem) -> BadLine { BadLine { number: @line_number, problem } }
