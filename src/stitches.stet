// The stitch format, and a scanner that finds its color changes as the text arrives in pieces.
//
//     color deep red    starts a color, and so ends the one before it
//     jump 120 -40      moves without sewing
//     stitch 125 -40    sews to that point
//     end               says that nothing is missing
//
// A line counts only once its newline has arrived, since "stitch 1 2" may yet become "stitch 1 25".

const max_line_bytes = 1000

type Line = color | move | end

pub table Problem | message: Str {
  unknown_line    | "expected color NAME, stitch X Y, jump X Y or end"
  long_line       | "a line can have at most 1,000 bytes"
  no_color        | "a design has to start with a color"
  empty_color     | "a color needs at least one stitch or jump"
  after_end       | "nothing can follow the end"
}

pub data BadLine { number: Int, problem: Problem }

type Phase = before_design | color_started | sewing | ended

fn is_point(text: [u8]) -> Bool {
  (x, some(y)) = text.cut(' ') else return false
  x.to_int() is not none and y.to_int() is not none
}

fn classify(line: [u8]) -> Line? {
  if line.starts_with("color ") { return :color }
  if line == "end" { return :end }
  point = try (line.strip_prefix("stitch ") else line.strip_prefix("jump "))
  if is_point(point) { :move } else { none }
}

// Returns why a line can't come in this phase, or none if it can.
table misplaced(phase: Phase, line: Line) -> Problem? {
  :ended         | _              => :after_end
  :before_design | :move or :end  => :no_color
  :color_started | :color or :end => :empty_color
  _              | _              => none
}

pub type Scanner {
  phase: Phase = :before_design,
  line: List<u8> = [],  // the line that's still arriving
  line_start: Int = 0,
  line_number: Int = 1,
  // How many colors a color change has ended, and how many bytes they take up.
  pub readonly finished_colors: Int = 0,
  pub readonly finished_bytes: Int = 0,
}

pub fn Scanner.new() -> Scanner { Scanner {} }

// Whether the text so far is a design from its first color to its end.
pub fn Scanner.is_whole(self) -> Bool { @phase is :ended }

// Reads the next piece of text, which may begin or end anywhere in a line. With `stops_at_change`,
// it reads no further than the next color change, and returns true if it has reached that.
pub fn Scanner.feed(edit self, piece: [u8], stops_at_change: Bool) -> Bool {
  for byte in piece {
    if @push(byte) and stops_at_change { return true }
  }

  false
}

// Returns true if this byte completes a color change.
fn Scanner.push(edit self, byte: u8) -> Bool {
  if @phase is :ended { fail @bad_line(:after_end) }
  if byte != '\n' {
    if @line.size >= max_line_bytes { fail @bad_line(:long_line) }
    @line.push(byte)
    return false
  }

  kind = classify(@line) else fail @bad_line(:unknown_line)
  if misplaced(@phase, kind) is some(problem) { fail @bad_line(problem) }
  is_change = kind is :color and @phase is :sewing
  if is_change {
    @finished_colors += 1
    @finished_bytes = @line_start
  }

  @phase = match kind {
    :color => :color_started
    :move => :sewing
    :end => :ended
  }

  @line_start += @line.size + 1
  @line_number += 1
  @line.clear()
  is_change
}

fn Scanner.bad_line(self, problem: Problem) -> BadLine { BadLine { number: @line_number, problem } }
