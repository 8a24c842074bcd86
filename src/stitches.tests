import ./machine

const red = "color red\njump 0 0\nstitch 5 -5\n"
const green = "color color end\nstitch 6 7\n"  // A name can look like a marker.
const blue = "color blue\nstitch 8 9\n"
const design = "{red}{green}{blue}end\n"

fn scan(text: Str) -> Scanner {
  var scanner = Scanner.new()
  _ = scanner.feed(text, stops_at_change: false)
  scanner
}

test "a design is whole only with its very last byte" {
  size = each(0..=design.size)
  expect scan(design[..size]).is_whole() == (size == design.size)
}

test "a color is finished once the next color's line is complete, and not before" {
  expect scan(red).finished_colors == 0
  expect scan("{red}color blue").finished_colors == 0
  scanner = scan("{red}color blue\n")
  expect scanner.finished_colors == 1 and scanner.finished_bytes == red.size
}

test "it stops at the first change that ends after the request, wherever a read ends" {
  split = each(0..=design.size)
  var scanner = scan(design[..split])
  stopped = scanner.feed(design[split..], stops_at_change: true)
  if split < "{red}color color end\n".size {
    expect stopped and scanner.finished_colors == 1 and design[..scanner.finished_bytes] == red
  } else if split < "{red}{green}color blue\n".size {
    expect stopped and scanner.finished_colors == 2
    expect design[..scanner.finished_bytes] == "{red}{green}"
  } else {
    expect not stopped and scanner.is_whole()
  }
}

test "a marker is found when it arrives a byte at a time" {
  var scanner = Scanner.new(), cuts = List<Int>()
  for byte in design.bytes {
    if scanner.feed([byte], stops_at_change: true) { cuts.push(scanner.finished_bytes) }
  }

  expect cuts == [red.size, red.size + green.size] and scanner.is_whole()
}

test "a line that isn't in the format is refused" {
  line = each("", "colors 2", " color red", "stitch 1", "stitch 1 2 3", "jump 1 2color red", "end ")
  expect scan("{red}{line}\n") fails BadLine { number: 4, problem: :unknown_line }
}

test "lines have to come in the format's order" {
  expect scan("stitch 1 2\n") fails BadLine { number: 1, problem: :no_color }
  expect scan("end\n") fails BadLine { number: 1, problem: :no_color }
  expect scan("color a\ncolor b\n") fails BadLine { number: 2, problem: :empty_color }
  expect scan("color a\nend\n") fails BadLine { number: 2, problem: :empty_color }
  expect scan("{red}end\ns") fails BadLine { number: 5, problem: :after_end }
}

test "a line can't grow without limit" {
  expect scan("{red}color {"x".repeat(994)}\n").finished_colors == 1
  expect scan("{red}color {"x".repeat(995)}") fails BadLine { number: 4, problem: :long_line }
}

test "a point is two whole numbers that fit in 64 bits" {
  expect scan("color a\njump +1 -0\nstitch 9223372036854775807 007\nend\n").is_whole()
  point =
    each("1.5 2", "1 2.5", "x 2", "1 y", "1  2", " 1 2", "1 2\r", "- 2", "9223372036854775808 0")
  expect scan("color a\nstitch {point}\n") fails BadLine { number: 2, problem: :unknown_line }
}

fn scan_for_machine(text: Str) -> Scanner {
  var scanner = Scanner.new(:dst)
  _ = scanner.feed(text, stops_at_change: false)
  scanner
}

test "the pattern gets each line once, wherever a read ends" {
  split = each(0..=design.size)
  var scanner = scan_for_machine(design[..split])
  _ = scanner.feed(design[split..], stops_at_change: false)
  files = scanner.pattern.whole("rose")
  expect files.sheet.utf8()
    == "1. red: 1 stitch\n2. color end: 1 stitch\n3. blue: 1 stitch\nSize: 0.8 x 1.4 mm\n"
  expect machine.run(files.machine[512..]) == [
    :jump(0, 0),
    :stitch(5, -5),
    :color_change,
    :stitch(6, 7),
    :color_change,
    :stitch(8, 9),
    :end,
  ]
}

test "a line is too large only if a machine file is wanted" {
  (text, number) = each(
    ("{red}stitch -100000 0\n", 4),
    ("{red}jump 0 -9223372036854775808\n", 4),
    ("{blue.repeat(1000)}color one more\n", 2001),
  )

  expect scan_for_machine(text) fails BadLine { number, problem: :too_large }
  expect not scan(text).is_whole()
}

test "a line that's out of order is refused for that, however large it is" {
  expect scan_for_machine("jump 100000 0\n") fails BadLine { number: 1, problem: :no_color }
}

test "a line that's too large doesn't matter once the scanner has stopped" {
  var scanner = scan_for_machine(red)
  expect scanner.feed("color blue\nstitch 100000 0\n", stops_at_change: true)
  expect scanner.pattern.finished_colors("rose") == scan_for_machine(red).pattern.whole("rose")
}
