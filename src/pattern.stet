// Turns a design's lines into a Tajima machine file and its color sheet. Both are kept in memory
// until they're saved, since the header comes first and is known last. Its fields limit them to
// about 30 MB.
import system
import ./records
import ./sewing { Hole }

pub const header_bytes = 512
pub const label_bytes = 16

// The most that the header's fields can hold.
const max_records = 9_999_999
const max_changes = 999
const max_reach = 99_999

type Coordinate = Int where -max_reach <= it <= max_reach

// What the points so far come to along one axis. Until there's a point, `low` is above `high`.
data Axis { position: Coordinate = 0, low: Coordinate = max_reach, high: Coordinate = -max_reach }

fn Axis.move_to(edit self, position: Coordinate) {
  @position = position
  @low = min(@low, position)
  @high = max(@high, position)
}

// A `stitch` or a `jump` line.
pub data Move { x: Int, y: Int, is_stitch: Bool }

data Color { name: List<u8>, stitches: Int = 0 }

// How the pattern stood after some line.
data Mark { record_bytes: Int = 0, colors: Int = 0, x: Axis = Axis {}, y: Axis = Axis {} }

pub type Pattern {
  records: List<u8> = [],  // all but the last, which ends the file
  colors: List<Color> = [],
  x: Axis = Axis {},
  y: Axis = Axis {},
  finished: Mark = Mark {},  // just before the latest color change
}
  // A machine that has run the records is where the pattern says it is, and is in its color.
  claim @records.size % 3 == 0 and not sewing.run(@records).has_stopped
  claim sewing.run(@records).x == @x.position and sewing.run(@records).y == @y.position
  claim sewing.run(@records).color == max(@colors.size, 1)
  claim @is_valid(@finished)

spec fn Pattern.is_valid(self, mark: Mark) -> Bool {
  0 <= mark.record_bytes <= @records.size
    and mark.record_bytes % 3 == 0
    and not sewing.run(@records[..mark.record_bytes]).has_stopped
}

pub spec fn Pattern.holes(self) -> List<Hole> { sewing.run(@records).holes }

pub spec fn Pattern.finished_holes(self) -> List<Hole> {
  sewing.run(@records.first_items(@finished.record_bytes)).holes
}

pub spec fn Pattern.color_count(self) -> Int { @colors.size }

pub data Files { machine: List<u8>, sheet: List<u8> }

pub fn Pattern.new() -> Pattern {
  claim result.holes().is_empty()
    and result.finished_holes().is_empty()
    and result.color_count() == 0

  Pattern {}
}

// Returns false, and changes nothing, if the header can't hold another color.
pub fn Pattern.add_color(edit self, name: [u8]) -> Bool {
  claim result or identical(self, old self)
  claim if result {
    @color_count() == (old self).color_count() + 1 and @holes() == (old self).holes()
  }

  claim if result {
    @finished_holes() == if @color_count() > 1 { @holes() } else { (old self).finished_holes() }
  }

  if not @colors.is_empty() {
    if @colors.size > max_changes or not @has_room_for(1) { return false }
    @finished = @mark()
    @records.extend(records.color_change)
  }

  @colors.push(Color { name })
  true
}

// Returns false, and changes nothing, if the header can't hold this move.
pub fn Pattern.add_move(edit self, move: Move) -> Bool {
  proved require @color_count() > 0
  claim result or identical(self, old self)
  claim @color_count() == (old self).color_count()
    and @finished_holes() == (old self).finished_holes()
  claim @holes()
    == if result and move.is_stitch {
      (old self).holes() + [Hole { color: @color_count(), x: move.x, y: move.y }]
    } else {
      (old self).holes()
    }

  x = Coordinate.of(move.x) else return false
  y = Coordinate.of(move.y) else return false
  (across, up) = (x - @x.position, y - @y.position)
  if not @has_room_for(records.count(across, up)) { return false }

  records.add_move(edit @records, across, up, move.is_stitch)
  @x.move_to(x)
  @y.move_to(y)
  if move.is_stitch { @colors[@colors.size - 1].stitches += 1 }
  true
}

// The record that ends the file is counted too.
fn Pattern.has_room_for(self, more: Int) -> Bool { @records.size / 3 + more + 1 <= max_records }

fn Pattern.mark(self) -> Mark {
  Mark { record_bytes: @records.size, colors: @colors.size, x: @x, y: @y }
}

// `name` is for the label.
pub fn Pattern.whole(self, name: Str) -> Files {
  claim sewing.sews(result.machine, @holes())

  @files_up_to(@mark(), name)
}

// Describes only the colors that a color change has ended.
pub fn Pattern.finished_colors(self, name: Str) -> Files {
  claim sewing.sews(result.machine, @finished_holes())

  @files_up_to(@finished, name)
}

fn Pattern.files_up_to(self, mark: Mark, name: Str) -> Files {
  proved require @is_valid(mark)
  claim sewing.sews(result.machine, sewing.run(@records[..mark.record_bytes]).holes)

  Files {
    machine: concat([header(mark, name), @records[..mark.record_bytes], records.end]),
    sheet: sheet(@colors[..mark.colors], mark),
  }
}

fn header(mark: Mark, name: Str) -> List<u8> {
  claim result.size == 512

  fields = [
    "ST:{field(mark.record_bytes / 3 + 1, 7)}",
    "CO:{field(mark.colors - 1, 3)}",
    "+X:{reach(mark.x.high)}",
    "-X:{reach(-mark.x.low)}",
    "+Y:{reach(mark.y.high)}",
    "-Y:{reach(-mark.y.low)}",
    "AX:{signed(mark.x.position)}",
    "AY:{signed(mark.y.position)}",
    "MX:{signed(0)}",
    "MY:{signed(0)}",
    "PD:******",
  ]

  text = concat(["LA:", label(name), "\r", fields.join("\r"), "\r\u{1a}"])
  var bytes = List.filled(header_bytes, u8(' '))
  bytes[..text.size].copy_from(text)
  bytes
}

// A name needn't be UTF-8, and it's the bytes on the disk that count.
fn label(name: Str) -> List<u8> {
  raw = system.raw_name_bytes(name)
  var bytes = raw.first_items(label_bytes).map(byte => if byte is ' '..='~' { byte } else { '_' })
  bytes.grow_to(label_bytes, ' ')
  bytes
}

fn field(number: Int, width: Int) -> Text { "{number}".pad_start(width) }

// The needle starts at 0, so it has always reached that far.
fn reach(farthest: Int) -> Text { field(max(farthest, 0), 5) }

fn signed(position: Coordinate) -> Text {
  "{if position < 0 { "-" } else { "+" }}{field(position.abs(), 5)}"
}

fn sheet(colors: [Color], mark: Mark) -> List<u8> {
  var text = List<u8>()
  for index, color in colors {
    // Unlike the program's messages, a sheet has no commas in its numbers.
    noun = if color.stitches == 1 { "stitch" } else { "stitches" }
    text.append(concat(["{index + 1}. ", color.name, ": {color.stitches} {noun}\n"]))
  }

  text.extend("Size: {millimeters(mark.x)} x {millimeters(mark.y)} mm\n")
  text
}

fn millimeters(axis: Axis) -> Text {
  tenths = axis.high - axis.low
  "{tenths / 10}.{tenths % 10}"
}
