// Reads records as an embroidery machine does, for other tests to check against.

// What each bit adds to X and to Y, highest first, in Tajima's format.
const moves_by_bit: List<List<(Int, Int)>> = [
  [(0, 1), (0, -1), (0, 9), (0, -9), (-9, 0), (9, 0), (-1, 0), (1, 0)],
  [(0, 3), (0, -3), (0, 27), (0, -27), (-27, 0), (27, 0), (-3, 0), (3, 0)],
  [(0, 0), (0, 0), (0, 81), (0, -81), (-81, 0), (81, 0), (0, 0), (0, 0)],
]

pub type Action = stitch(x: Int, y: Int) | jump(x: Int, y: Int) | color_change | end

// Says what each record does, and where it leaves the needle.
pub fn run(records: [u8]) -> List<Action> {
  expect records.size % 3 == 0
  var actions = List<Action>(), x = 0, y = 0
  for record in records.chunks(3) {
    match record {
      [0x00, 0x00, 0xC3] => actions.push(:color_change)
      [0x00, 0x00, 0xF3] => actions.push(:end)
      else => {
        for (across, up) in moves_of(record) {
          x += across
          y += up
        }

        actions.push(if record[2] >= 0x80 { :jump(x, y) } else { :stitch(x, y) })
      }
    }
  }

  actions
}

fn moves_of(record: [u8]) -> List<(Int, Int)> {
  expect (record[2] & 0x43) == 0x03
  var moves = List<(Int, Int)>()
  for row, byte in record {
    for column, (across, up) in moves_by_bit[row] {
      if (byte & (0x80 >> column)) == 0 or (across, up) == (0, 0) { continue }
      expect not moves.has((-across, -up))
      moves.push((across, up))
    }
  }

  moves
}
