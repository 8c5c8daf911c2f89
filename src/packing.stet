// Moves some of a row's lanes to its front, with no branch.
import ./wave { width }

// For each byte, the positions of its set bits, in a hexadecimal digit each from the lowest.
const positions: List<u32> = List.filled_by(256, byte => {
  var digits: u32 = 0
  for bit in reverse 0..8 {
    if (byte >> bit) & 1 == 1 { digits = digits * 16 + u32(bit) }
  }

  digits
})

// The lanes whose bits are set, in order. What comes after them doesn't matter.
pub inline fn order(chosen: u16) -> [u32; width] {
  (low, high) = (chosen & 255, chosen >> 8)
  high_digits = u64(positions[Int(high)] | 0x8888_8888)
  digits = u64(positions[Int(low)]) | (high_digits <<% (4 * low.count_ones()))
  (front, back) = (u32.wrap(digits), u32(digits >> 32))
  var lanes = [u32(0); width]
  for lane in 0..width {
    lanes[lane] = (if lane < 8 { front } else { back }) >> (4 * (lane % 8))
  }

  lanes
}

pub inline fn in_order<T: Plain>(row: [T; width], lanes: [u32; width]) -> [T; width] {
  var moved = row
  for lane in 0..width { moved[lane] = row[Int(lanes[lane] % width)] }
  moved
}
