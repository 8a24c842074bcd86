import codec
import ./machine

fn records_for(across: Int, up: Int, is_stitch: Bool) -> List<u8> {
  var records = List<u8>()
  add_move(edit records, across, up, is_stitch)
  records
}

test "moves have the bytes that were worked out by hand" {
  expect codec.hex(records_for(10, -5, is_stitch: false)) == "958083"
  expect codec.hex(records_for(0, 0, is_stitch: true)) == "000003"
  expect codec.hex(records_for(121, 0, is_stitch: true)) == "050507"
  expect codec.hex(records_for(-250, 45, is_stitch: true)) == "11628b11628b10620b"
}

test "each move of at most 121 is one record" {
  for x in -121..=121 {
    for y in -121..=121 {
      expect machine.run(records_for(x, y, is_stitch: true)) == [:stitch(x, y)]
      expect machine.run(records_for(x, y, is_stitch: false)) == [:jump(x, y)]
    }
  }
}

test "a longer move is split evenly, and rounded toward its start" {
  expect machine.run(records_for(122, -1, is_stitch: true)) == [:jump(61, 0), :stitch(122, -1)]
  expect machine.run(records_for(5, -243, is_stitch: false))
    == [:jump(1, -81), :jump(3, -162), :jump(5, -243)]
}

type Distance = Int where -199_998 <= it <= 199_998

test "a stitch of any length takes the fewest records, and only the last one sews" (
  x: Distance,
  y: Distance,
) {
  actions = machine.run(records_for(x, y, is_stitch: true))
  n = actions.size
  expect n == 1 or max(x.abs(), y.abs()) > 121 * (n - 1)
  expect actions.last() == :stitch(x, y)
  for k in 1..n {
    expect actions[k - 1] == :jump(x.sign() * (x.abs() * k / n), y.sign() * (y.abs() * k / n))
  }
}
