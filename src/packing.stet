// Moves some of a row's lanes to its front, with no branch.
import ./wave { width }

// For each byte, the positions of its set bits, in a hexadecimal digit each from the lowest.
const positions: List<u32> = List.filled_by(256, byte => {
  var digits: u32 = 0
  for bit in reverse 0..8 {
    if (byte >> bit) & 1 == 1 { digits = digits * 16 + u32(bit) }
  }

  digits
})

pub spec fn is_chosen(chosen: u16, lane: Int) -> Bool {
  0 <= lane < width and (chosen >> lane) & 1 == 1
}

spec fn digit(digits: u64, at: Int) -> Int {
  if 0 <= at < width { (digits >> (4 * at)) & 15 } else { 0 }
}

// The same as `positions`, for two bytes.
inline fn positions_in(chosen: u16) -> u64 {
  spec count = chosen.count_ones()
  claim every i in 0..16 { i >= count or is_chosen(chosen, digit(result, i)) } by bits
  claim every i in 1..16 { i >= count or digit(result, i - 1) < digit(result, i) } by bits
  claim every lane in 0..16 {
    not is_chosen(chosen, lane) or any i in 0..16 { i < count and digit(result, i) == lane }
  } by bits

  (low, high) = (chosen & 255, chosen >> 8)
  high_digits = u64(positions[Int(high)] | 0x8888_8888)
  u64(positions[Int(low)]) | (high_digits <<% (4 * low.count_ones()))
}

// The lanes whose bits are set, in order. What comes after them doesn't matter.
pub inline fn order(chosen: u16) -> [u32; width] {
  spec count = chosen.count_ones()
  claim count <= width and every i in 0..count { is_chosen(chosen, result[i] % width) }
  claim every j in 0..count {
    every i in 0..j { result[i] % width < result[j] % width }
  }

  claim every lane in 0..width {
    if is_chosen(chosen, lane) {
      any i in 0..count { result[i] % width == lane }
    }
  }

  digits = positions_in(chosen)
  (front, back) = (u32.wrap(digits), u32(digits >> 32))
  var lanes = [u32(0); width]
  prove every lane in 0..16 {
    ((if lane < 8 { front } else { back }) >> (4 * (lane % 8))) % 16 == digit(digits, lane)
  } by bits

  for lane in 0..width {
    invariant every i in 0..lane { lanes[i] % width == digit(digits, i) }

    lanes[lane] = (if lane < 8 { front } else { back }) >> (4 * (lane % 8))
  }

  prove every i in 1..count { lanes[i - 1] % width < lanes[i] % width }
  lanes
}

pub inline fn in_order<T: Plain>(row: [T; width], lanes: [u32; width]) -> [T; width] {
  claim every lane in 0..width { identical(result[lane], row[lanes[lane] % width]) }

  var moved = row
  for lane in 0..width { moved[lane] = row[Int(lanes[lane] % width)] }
  moved
}
