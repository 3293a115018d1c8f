// Pictures that are packed 64 lamps to a word. Each column follows the one before it, so the lamp
// at (x, y) is bit x * height + y, and sliding a picture sideways is just a shift.

pub type Mask = List<u64>

pub fn words_for(lamps: Int) -> Int { lamps.ceil_div(64) }

// Returns a dark picture. It has spare words, so that a read may begin at any of its lamps.
pub fn dark(width: Int, height: Int) -> Mask { List.filled(words_for(width * height) + 2, u64(0)) }

pub inline fn set(edit mask: [u64], bit: Size) { mask[bit / 64] |= u64(1) << (bit % 64) }

// Returns the 64 bits that begin at any bit.
pub inline fn word_at(mask: [u64], bit: Size) -> u64 {
  join(mask[bit / 64], mask[bit / 64 + 1], bit % 64)
}

// Returns so many words, beginning at any bit.
pub fn words_at(mask: [u64], start: Int, size: Int) -> Mask {
  List.filled_by(size, i => word_at(mask, start + 64 * i))
}

pub fn count(mask: [u64]) -> Int { mask.sum(word => word.count_ones()) }

// Whether any of the bits `first..end` is set in the first mask, and not in the second.
pub inline fn has_any_but(mask: [u64], except: [u64], first: Size, end: Size) -> Bool {
  for i in first / 64..words_for(end) {
    (below, above) = (max(first - 64 * i, 0), max(64 * (i + 1) - end, 0))
    if ((mask[i] & ~except[i]) <<% above) >> (below + above) != 0 { return true }
  }

  false
}

inline fn join(low: u64, high: u64, shift: Int) -> u64 {
  require 0 <= shift < 64
  claim every i in 0..64 {
    has(result, i) == if i + shift < 64 { has(low, i + shift) } else { has(high, i + shift - 64) }
  } by bits

  // There are two shifts because one of 64 isn't allowed.
  (low >> shift) | ((high <<% 1) <<% (63 - shift))
}

spec fn has(word: u64, bit: Int) -> Bool { 0 <= bit < 64 and (word >> bit) & 1 == 1 }

test "a bit is found by every read that covers it" (bit: u8, start: u8) {
  var mask = dark(32, 8)
  set(edit mask, bit)
  offset = Int(bit) - Int(start)
  expect word_at(mask, start) == if 0 <= offset < 64 { u64(1) << offset } else { 0 }
}

test "a bit is found in every range that has it, unless it's excepted" (bit: u8, a: u8, b: u8) {
  var mask = dark(32, 8)
  set(edit mask, bit)
  (first, end) = (Size(min(a, b)), Size(max(a, b)) + 1)
  expect has_any_but(mask, dark(32, 8), first, end) == (first <= bit < end)
  expect not has_any_but(mask, mask, first, end)
}
