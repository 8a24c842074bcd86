// The three-byte records of a Tajima machine file. Each moves the needle by the sum of its bits:
//
//     y+1   y-1  y+9   y-9   x-9   x+9   x-1  x+1
//     y+3   y-3  y+27  y-27  x-27  x+27  x-3  x+3
//     jump  0    y+81  y-81  x-81  x+81  1    1
import ./sewing

pub const color_change: [u8; 3] = [0x00, 0x00, 0xC3]
pub const end: [u8; 3] = [0x00, 0x00, 0xF3]

const max_step = 121

// How far one record can go along an axis.
type Step = Int where -max_step <= it <= max_step

// The fewest records that can make this move.
pub fn count(across: Int, up: Int) -> Int {
  claim result >= 1 and across.abs() <= 121 * result and up.abs() <= 121 * result
  claim result == 1 or max(across.abs(), up.abs()) > 121 * (result - 1)

  max(max(across.abs(), up.abs()).ceil_div(max_step), 1)
}

// Only the last record may sew, or a long stitch would leave holes along its way.
pub fn add_move(edit records: List<u8>, across: Int, up: Int, is_stitch: Bool) {
  spec before = sewing.run(old records)
  proved require not sewing.run(records).has_stopped
  claim records.size == (old records).size + 3 * count(across, up)
    and records.starts_with(old records)
  claim sewing.run(records) == sewing.moved(before, across, up, is_stitch)

  total = count(across, up)
  for done in 0..total {
    invariant sewing.run(records)
      == sewing.moved(before, across * done / total, up * done / total, is_stitch and done == total)

    is_last = done + 1 == total
    records.extend(record(step(across, done, total), step(up, done, total), is_stitch and is_last))
  }
}

// Division rounds toward 0, which is the move's start.
fn step(distance: Int, done: Int, total: Int) -> Step {
  distance * (done + 1) / total - distance * done / total
}

fn record(x: Step, y: Step, is_stitch: Bool) -> [u8; 3] {
  claim sewing.across(result[0], result[1], result[2]) == x
  claim sewing.up(result[0], result[1], result[2]) == y
  claim sewing.is_move(result[2]) and sewing.is_jump(result[2]) != is_stitch

  [
    bit(y, 1, 0x80, 0x40) | bit(y, 9, 0x20, 0x10) | bit(x, 9, 0x04, 0x08) | bit(x, 1, 0x01, 0x02),
    bit(y, 3, 0x80, 0x40) | bit(y, 27, 0x20, 0x10) | bit(x, 27, 0x04, 0x08) | bit(x, 3, 0x01, 0x02),
    bit(y, 81, 0x20, 0x10) | bit(x, 81, 0x04, 0x08) | if is_stitch { 0x03 } else { 0x83 },
  ]
}

// Adding 121 adds 1 to each of five digits in base 3, so they stand for minus, nothing and plus.
fn bit(distance: Step, place: Int, plus: u8, minus: u8) -> u8 {
  match (distance + max_step) / place % 3 {
    0 => minus
    1 => 0
    else => plus
  }
}
