// Where the needle goes down, by the converter's lines and by a machine file's bytes, for claims to
// compare. None of this runs, and it shares no code with what it judges.
import ./format

// Colors are counted from 1.
pub spec data Hole { color: Int, x: Int, y: Int }

// One for each `stitch` line.
pub spec fn holes_in(text: [u8]) -> List<Hole> { holes_in_lines(format.lines_of(text)) }

pub spec fn holes_in_lines(lines: [List<u8>]) -> List<Hole> {
  last = lines.last() else return []
  earlier = lines[..lines.size - 1]
  holes_in_lines(earlier) + holes_in_line(last, earlier.count(line => format.is_color(line)))
}

pub spec fn holes_in_line(line: [u8], color: Int) -> List<Hole> {
  if not line.starts_with("stitch ") { return [] }

  (x, y) = point_of(line[7..])
  [Hole { color, x, y }]
}

pub spec fn point_of(text: [u8]) -> (Int, Int) {
  (x, y) = text.cut(' ')
  (parsed_int(x) else 0, parsed_int(y else []) else 0)
}

pub spec data Machine { x: Int, y: Int, color: Int, holes: List<Hole>, has_stopped: Bool }

// Bits are numbered from the lowest, which is 0.
spec fn bit(byte: u8, number: Int) -> Int { (Int(byte) >> number) % 2 }

pub spec fn across(a: u8, b: u8, c: u8) -> Int {
  (bit(a, 0) - bit(a, 1))
    + 3 * (bit(b, 0) - bit(b, 1))
    + 9 * (bit(a, 2) - bit(a, 3))
    + 27 * (bit(b, 2) - bit(b, 3))
    + 81 * (bit(c, 2) - bit(c, 3))
}

pub spec fn up(a: u8, b: u8, c: u8) -> Int {
  (bit(a, 7) - bit(a, 6))
    + 3 * (bit(b, 7) - bit(b, 6))
    + 9 * (bit(a, 5) - bit(a, 4))
    + 27 * (bit(b, 5) - bit(b, 4))
    + 81 * (bit(c, 5) - bit(c, 4))
}

// By a record's last byte.
pub spec fn is_move(c: u8) -> Bool { (c & 0x43) == 0x03 }

pub spec fn is_jump(c: u8) -> Bool { c >= 0x80 }

pub spec fn moved(machine: Machine, right: Int, upward: Int, sews: Bool) -> Machine {
  (x, y) = (machine.x + right, machine.y + upward)
  holes = if sews { machine.holes + [Hole { color: machine.color, x, y }] } else { machine.holes }
  Machine { ..machine, x, y, holes }
}

// The end record stops it for good, and so does any that it doesn't know.
pub spec fn after_record(machine: Machine, a: u8, b: u8, c: u8) -> Machine {
  if machine.has_stopped { return machine }
  if is_move(c) {
    return moved(machine, across(a, b, c), up(a, b, c), not is_jump(c))
  }

  if a == 0 and b == 0 and c == 0xC3 { return Machine { ..machine, color: machine.color + 1 } }

  Machine { ..machine, has_stopped: true }
}

pub spec fn run(records: [u8]) -> Machine {
  at = records.size - 3
  if at < 0 {
    return Machine { x: 0, y: 0, color: 1, holes: [], has_stopped: false }
  }

  after_record(run(records[..at]), records[at], records[at + 1], records[at + 2])
}

// Whether a machine that's given this file makes just these holes, in order, and then reaches the
// end record.
pub spec fn sews(file: [u8], holes: [Hole]) -> Bool {
  file.size >= 515
    and (file.size - 512) % 3 == 0
    and file[file.size - 3..] == [0x00, 0x00, 0xF3]
    and not run(file[512..file.size - 3]).has_stopped
    and run(file[512..file.size - 3]).holes == holes
}
