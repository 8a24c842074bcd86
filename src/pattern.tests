import codec
import system
import ./machine

fn stitch(x: Int, y: Int) -> Move { Move { x, y, is_stitch: true } }

fn jump(x: Int, y: Int) -> Move { Move { x, y, is_stitch: false } }

fn pattern_of(colors: List<(Text, List<Move>)>) -> Pattern {
  var pattern = Pattern.new()
  for (name, moves) in colors {
    expect pattern.add_color(name)
    for move in moves { expect pattern.add_move(move) }
  }

  pattern
}

fn Files.field(self, name: Str) -> Text {
  line = @machine[..512].split('\r').first_where(line => line.starts_with(name))
  (line else panic("there's no {name}")).utf8_lossy()
}

test "a design of two colors has just the files that were worked out by hand" {
  files = pattern_of([
    ("deep red", [jump(10, -5), stitch(10, -5), stitch(131, -5)]),
    ("gold", [stitch(-119, 40)]),
  ]).whole("rose")

  expect files.machine[..512].utf8_lossy()
    == "LA:rose            \rST:      8\rCO:  1\r+X:  131\r-X:  119\r+Y:   40\r-Y:    5\r"
      + "AX:-  119\rAY:+   40\rMX:+    0\rMY:+    0\rPD:******\r\u{1a}{" ".repeat(387)}"
  expect codec.hex(files.machine[512..]) == "9580830000030505070000c311628b11628b10620b0000f3"
  expect files.sheet.utf8() == "1. deep red: 2 stitches\n2. gold: 1 stitch\nSize: 25.0 x 4.5 mm\n"
}

test "a label is the name's first 16 bytes, with _ for each that isn't printable" {
  pattern = pattern_of([("red", [stitch(0, 0)])])
  expect pattern.whole("a rose by any other name").field("LA") == "LA:a rose by any ot"
  expect pattern.whole("~é\r\u{7f}\u{1a}").field("LA") == "LA:~_____          "
  expect pattern.whole("fifteen letters刺").field("LA") == "LA:fifteen letters_"
  expect pattern.whole(system.decode_file_name(['a', 0xFF, 'b'])).field("LA")
    == "LA:a_b             "
}

test "a sheet has each name as it was given, and plain counts" {
  var pattern = pattern_of([("", [jump(30, 40)]), (" red\r", List.filled(1204, stitch(35, 40)))])
  expect pattern.add_color([0xFF]) and pattern.add_move(stitch(30, 40))
  expect pattern.whole("rose").sheet
    == concat(["1. : 0 stitches\n2.  red\r: 1204 stitches\n3. ", [0xFF], ": 1 stitch\n"])
      + "Size: 0.5 x 0.0 mm\n".bytes
}

test "a point has to be within 99,999 on both axes" {
  far = each(100_000, -100_000, Int.max_value(), Int.min_value())
  var pattern = pattern_of([("red", [jump(-99_999, 99_999), stitch(99_999, -99_999)])])
  before = pattern.whole("edge")
  expect before.field("-X") == "-X:99999" and before.field("AY") == "AY:-99999"
  expect not pattern.add_move(stitch(far, 0)) and not pattern.add_move(jump(0, far))
  expect pattern.whole("edge") == before
}

test "there can be 999 color changes, and no more" {
  var pattern = pattern_of(List.filled_by(1000, n => ("thread {n}", [stitch(n, 0)])))
  expect not pattern.add_color("one more")
  expect pattern.whole("rose").field("CO") == "CO:999"
  expect pattern.finished_colors("rose").field("CO") == "CO:998"
}

test "there can be 9,999,999 records, counting the last" {
  var pattern = pattern_of([("red", [stitch(0, 0)])])
  pattern.records.grow_to(3 * 9_999_996, 0x03)
  expect not pattern.add_move(stitch(243, 0)) and pattern.add_move(stitch(242, 0))
  expect not pattern.add_move(stitch(242, 0)) and not pattern.add_color("gold")
  expect pattern.whole("rose").field("ST") == "ST:9999999"
}

type Near = Int where -2000 <= it <= 2000
type Moves = List<(Near, Near, Bool)> where 1 <= it.size <= 6
type Colors = List<Moves> where 1 <= it.size <= 5

fn pattern_from(colors: [Moves]) -> Pattern {
  pattern_of(colors.map(moves => ("c", moves.map(((x, y, is_stitch)) => Move { x, y, is_stitch }))))
}

test "the needle goes down at each stitch, in its color, and nowhere else" (colors: Colors) {
  actions = machine.run(pattern_from(colors).whole("rose").machine[512..])
  expect actions.find(:end) == actions.size - 1

  var sewn: List<List<(Int, Int)>> = [[]]
  for action in actions {
    if action is :color_change { sewn.push([]) }
    if action is :stitch(x, y) { sewn[sewn.size - 1].push((x, y)) }
  }

  expect sewn == colors.map(moves => moves.filter(m => m.2).map(m => (Int(m.0), Int(m.1))))
}

test "the header and the sheet agree with the lines" (colors: Colors) {
  files = pattern_from(colors).whole("rose")
  expect files.field("ST")[3..].trim().to_int() == (files.machine.size - 512) / 3
  expect files.field("CO")[3..].trim().to_int() == colors.size - 1

  var sizes = List<Text>()
  for axis in ["X", "Y"] {
    points = colors.flat_map(moves => moves.map(m => Int(if axis == "X" { m.0 } else { m.1 })))
    sorted = points.sorted()
    (low, high, last) = (sorted[0], sorted[sorted.size - 1], points[points.size - 1])
    expect files.field("+{axis}")[3..].trim().to_int() == max(high, 0)
    expect files.field("-{axis}")[3..].trim().to_int() == -min(low, 0)
    expect files.field("A{axis}").replace(" ", "")
      == "A{axis}:{if last >= 0 { "+" } else { "" }}{last}"
    sizes.push((F64(high - low) / 10.0).to_fixed(1))
  }

  var sheet = ""
  for index, moves in colors {
    count = moves.count(m => m.2)
    sheet.add("{index + 1}. c: {count.with_noun("stitch", "stitches")}\n")
  }

  expect files.sheet.utf8() == "{sheet}Size: {sizes.join(" x ")} mm\n"
}

test "the finished colors have the files of a design that ends there" (
  finished: Colors,
  unfinished: Moves,
) {
  expect pattern_from(finished + [unfinished]).finished_colors("rose")
    == pattern_from(finished).whole("rose")
}
