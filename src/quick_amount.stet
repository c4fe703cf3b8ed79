// Reads the two usual ways to write an amount, 1250000 and "12,50,000", a word of eight bytes at a
// time. Each reader returns none for anything else, which may still be a valid amount.
part proofs/quick_amount

import masks
import ./money { Entered }
import ./numeral { byte_of }
import ./spelling { in_pairs, spelled }

// `end` is where the cell ends, after any closing quote.
pub data AmountCell { value: Entered, end: Size, is_blank: Bool }

const zeros: u64 = 0x3030_3030_3030_3030
const high_bits: u64 = 0x8080_8080_8080_8080

// Sets the high bit of the first byte that's above 9, and maybe of later ones.
inline fn non_digits(word: u64) -> u64 {
  claim (result == 0) == every k in 0..8 { byte_of(word, k) <= 9 } by bits
  claim every k in 0..8 { result.trailing_zeros() / 8 <= k or byte_of(word, k) <= 9 } by bits

  ((word +% 0x7676_7676_7676_7676) | word) & high_bits
}

// Each byte is a digit's value, and the lowest byte is the first.
inline fn eight_digits(word: u64) -> u32 {
  claim if every k in 0..8 { byte_of(word, k) <= 9 } { result == number_in(word) }

  pairs = ((word *% (10 * 0x100 + 1)) >> 8) & 0x00ff_00ff_00ff_00ff
  fours = ((pairs *% (100 * 0x1_0000 + 1)) >> 16) & 0x0000_ffff_0000_ffff
  u32((fours *% (10_000 * 0x1_0000_0000 + 1)) >> 32)
}

// Reads a cell of up to eight digits, with no needless leading zero.
pub inline fn read_digits(bytes: [u8], at: Size) -> AmountCell? {
  require at + 9 <= bytes.size

  claim if result is some(amount) {
    at <= amount.end < bytes.size
      and bytes[amount.end] is ',' | '\n' | '\r'
      and amount.is_blank == (amount.end == at)
      and if amount.is_blank {
        amount.value == 0
      } else {
        bytes[at..amount.end] == decimal(amount.value)
      }
  }

  word = bytes.load_le64(at) ^ zeros
  size = non_digits(word).trailing_zeros() / 8
  after = bytes[at + size]
  if (after != ',') & (after != '\n') & (after != '\r') { return none }
  if (size > 1) & (bytes[at] == '0') { return none }
  digits = moved_to_the_end(word, size)
  proof digits_are_read(bytes, at, size, word, digits)
  proof one_decimal(bytes[at..at + size])
  AmountCell { value: eight_digits(digits), end: at + size, is_blank: size == 0 }
}

// Keeps a word's first `count` bytes, with zeros before them.
inline fn moved_to_the_end(word: u64, count: Int) -> u64 {
  require 0 <= count <= 8

  claim every k in 0..8 {
    byte_of(result, k) == if k < 8 - count { 0 } else { byte_of(word, k - 8 + count) }
  }

  // A count of 0 needs a shift of all 64 bits, which one shift can't do, so this takes two halves.
  half = 32 - 4 * count
  (word <<% half) <<% half
}

// Reads a quoted amount with Indian commas, by comparing its last sixteen bytes with a pattern.
pub inline fn read_grouped(bytes: [u8], at: Size) -> AmountCell? {
  claim if result is some(amount) {
    at + 2 <= amount.end <= bytes.size
      and bytes[at] == '"'
      and bytes[amount.end - 1] == '"'
      and bytes[at + 1..amount.end - 1] == spelled(amount.value)
      and not amount.is_blank
  }

  if at < 16 or at + 17 > bytes.size or bytes[at] != '"' or bytes[at + 1] is not '1'..='9' {
    return none
  }

  size = masks.bitmask_x16(k => bytes[at + 1 + k] == '"').trailing_zeros()
  if size > 15 { return none }

  end = at + 1 + size
  front = last_bytes(bytes.load_le64(end - 16) ^ front_pattern, max(size - 8, 0))
  back = last_bytes(bytes.load_le64(end - 8) ^ back_pattern, min(size, 8))
  value = try Entered.of(try grouped_digits(front, back))
  proof { pattern_spells(bytes[at + 1..end], front, back) }

  AmountCell { value, end: end + 1, is_blank: false }
}

const front_pattern = ",00,00,0".bytes.load_le64(0)
const back_pattern = "0,00,000".bytes.load_le64(0)

// The words have each byte's difference from the pattern, which is a digit's value, or 0 for a
// comma.
inline fn grouped_digits(front: u64, back: u64) -> Int? {
  claim if result is some(value) {
    fits_pattern(front, back) and value == grouped_value(front, back)
  }

  wrong_commas = (front & 0x00ff_0000_ff00_00ff) | (back & 0x0000_00ff_0000_ff00)
  if (wrong_commas | non_digits(front) | non_digits(back)) != 0 { return none }
  Int(eight_digits(front_without_commas(front))) * 1_000_000
    + eight_digits(back_without_commas(back))
}

// Closing up the gaps leaves five digits in front, and six at the back.
inline fn front_without_commas(front: u64) -> u64 {
  claim every k in 0..3 { byte_of(result, k) == 0 }
  claim every k in 3..8 { byte_of(result, k) == byte_of(front, [1, 2, 4, 5, 7][k - 3]) }

  (front & 0xff00_0000_0000_0000)
    | ((front & 0x0000_ffff_0000_0000) << 8)
    | ((front & 0x00ff_ff00) << 16)
}

inline fn back_without_commas(back: u64) -> u64 {
  claim every k in 0..2 { byte_of(result, k) == 0 }
  claim every k in 2..8 {
    byte_of(result, k) == byte_of(back, [0, 2, 3, 5, 6, 7][k - 2])
  }

  (back & 0xffff_ff00_0000_0000) | ((back & 0xffff_0000) << 8) | ((back & 0xff) << 16)
}

// Clears all but the last `count` bytes of a word.
inline fn last_bytes(word: u64, count: Int) -> u64 {
  require 0 <= count <= 8

  claim every k in 0..8 {
    byte_of(result, k) == if k < 8 - count { 0 } else { byte_of(word, k) }
  }

  // As in `moved_to_the_end`, the shift is in two halves, since it's all 64 bits for a count of 8.
  half = 4 * count
  word & ~((u64.max_value() >> half) >> half)
}
