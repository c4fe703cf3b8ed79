// Amounts with their commas, as money.grouped writes them, put together from three pieces. One
// amount gets them from tables, and a row of amounts calculates them in its lanes.
part proofs/numeral

import masks
import ./block { lanes }
import ./money
import ./spelling { digit, spelled }

// Amounts below this take up to twelve bytes, in three pieces of four: "99,9", "9,99" and ",999".
pub const limit = 1_000_000_000
pub type Short = Int where 0 <= it < limit

pub const blanks: u64 = 0x2020_2020_2020_2020

// Sixteen bytes of text, aligned right among blanks. The first byte of each word is its lowest.
pub data Field { front: u64, back: u64 }

pub const field_size = 16

pub fn Field.of(text: Str) -> Field {
  require text.size <= 16

  padded = " ".repeat(16 - text.size) + text
  Field { front: padded.bytes.load_le64(0), back: padded.bytes.load_le64(8) }
}

// Each table has a piece for each three digits. The second half of a table is for digits that
// follow others, and so keep their zeros.
const millions: Millions = pieces<1000>(1_000_000, 4)
const thousands: Thousands = pieces<2000>(1000, 8)
const units: Units = pieces<2000>(1, 12)

// The build checks these for every piece, and the proofs go by them.
type Millions = [u32; 1000] where every i in 0..1000 { it[i] == plain_millions(u32(i)) }

type Thousands = [u32; 2000]
  where every i in 0..2000 { it[i] == plain_thousands(u32(i % 1000), i >= 1000) }

type Units = [u32; 2000] where every i in 0..2000 { it[i] == plain_units(u32(i % 1000), i >= 1000) }

fn pieces<count>(scale: Int, offset: Size) -> [u32; count] {
  var table = [u32(0); count]
  for digits in 0..count {
    padded = money.grouped(digits * scale).pad_start(16)
    table[digits] = padded.bytes.load_le32(offset)
  }

  table
}

pub inline fn field(amount: Short) -> Field {
  claim result.shows(amount)

  in_thousands = u32(amount) / 1000
  in_millions = u32(amount) / 1_000_000
  middle = thousands[min(in_thousands, 1000 + (in_thousands - in_millions * 1000))]
  last = units[min(u32(amount), 1000 + (u32(amount) - in_thousands * 1000))]
  written = joined(millions[in_millions], u64(middle) | (u64(last) << 32))
  proof {
    pieces_spell(written, amount, millions[in_millions], middle, last)
  }

  written
}

// Up to four bytes of text, at the end of a word.
pub type Suffix { word: u64, bits: Int where 8 <= it <= 32 }

pub fn Suffix.new(text: Str) -> Suffix {
  bits = 8 * text.size
  Suffix { word: text.bytes.load_le64_padded() << (64 - bits), bits }
}

pub inline fn Field.followed_by(self, suffix: Suffix) -> Field {
  Field {
    front: (@front >> suffix.bits) | (@back <<% (64 - suffix.bits)),
    back: (@back >> suffix.bits) | suffix.word,
  }
}

// A row of amounts. The pieces and sizes leave out the sign, and the pieces of an amount that isn't
// Short mean nothing. `clamped` has each amount, or the nearest one that's only just not Short.
pub data Numerals {
  fronts: [u32; lanes],
  backs: [u64; lanes],
  sizes: [u32; lanes],
  clamped: [i32; lanes],
}

pub const short_size = 12

// Each size goes with amounts from this one up.
const size_steps: [(u32, u32); 8] = [
  (10, 2),
  (100, 3),
  (1000, 5),
  (10_000, 6),
  (100_000, 8),
  (1_000_000, 9),
  (10_000_000, 11),
  (100_000_000, 12),
]

pub inline fn Numerals.new(amounts: [Int; lanes]) -> Numerals {
  claim every k, amount in amounts {
    result.sizes[k] == spelled(amount.abs()).size
      and result.is_short(k) == (amount.abs() < limit)
      and result.clamped[k].sign() == amount.sign()
      and if amount.abs() < limit { result.field(k).shows(amount.abs()) }
  }

  var clamped = [i32(0); lanes], short = [u32(0); lanes]
  for k in 0..lanes { clamped[k] = i32(amounts[k].clamp(-limit, limit)) }
  for k in 0..lanes { short[k] = u32.wrap(max(clamped[k], 0 -% clamped[k])) }

  (fronts, backs) = short_pieces(short)
  var numerals = Numerals { fronts, backs, sizes: short_sizes(short), clamped }
  if masks.bitmask_x16(k => short[k] == limit) != 0 { numerals.sizes = long_sizes(amounts) }
  prove every k in 0..lanes {
    numerals.sizes[k] == spelled(amounts[k].abs()).size
      and numerals.is_short(k) == (amounts[k].abs() < limit)
  } by {
    size_by_steps(amounts[k].abs())
  }

  numerals
}

inline fn short_sizes(short: [u32; lanes]) -> [u32; lanes] {
  claim every k in 0..lanes { result[k] == size_of(short[k], size_steps.size) }

  var sizes = [u32(1); lanes]
  for step in 0..size_steps.size {
    for k in 0..lanes {
      sizes[k] = if short[k] >= size_steps[step].0 { size_steps[step].1 } else { sizes[k] }
    }
  }

  sizes
}

inline fn short_pieces(short: [u32; lanes]) -> ([u32; lanes], [u64; lanes]) {
  claim every k in 0..lanes {
    if short[k] < limit { joined(result.0[k], result.1[k]).shows(short[k]) }
  }

  var fronts = [u32(0); lanes], middles = [u32(0); lanes], lasts = [u32(0); lanes]
  for k in 0..lanes {
    (fronts[k], middles[k], lasts[k]) = calculated_pieces(short[k])
  }

  var backs = [u64(0); lanes]
  for k in 0..lanes { backs[k] = u64(middles[k]) | (u64(lasts[k]) << 32) }
  prove every k in 0..lanes {
    if short[k] < limit { joined(fronts[k], backs[k]).shows(short[k]) }
  } by {
    pieces_spell(joined(fronts[k], backs[k]), short[k], fronts[k], middles[k], lasts[k])
  }

  (fronts, backs)
}

inline fn calculated_pieces(amount: u32) -> (u32, u32, u32) {
  claim if amount < limit { are_pieces_of(amount, result.0, result.1, result.2) }

  in_thousands = amount / 1000
  in_millions = amount / 1_000_000
  (
    millions_piece(in_millions),
    thousands_piece(in_thousands -% in_millions *% 1000, min(in_millions, 1)),
    units_piece(amount -% in_thousands *% 1000, min(in_thousands, 1)),
  )
}

inline fn millions_piece(digits: u32) -> u32 {
  claim if digits < 1000 { result == plain_millions(digits) } by bits

  spread = spread_digits(digits, 0, 8)
  as_text(spread, spread, 0x100c_1010)
}

// `follows` is 1 if other digits come first, and otherwise 0.
inline fn thousands_piece(digits: u32, follows: u32) -> u32 {
  claim if digits < 1000 and follows <= 1 {
    result == plain_thousands(digits, follows == 1)
  } by bits

  spread = spread_digits(digits, 0, 16)
  as_text(spread, spread | follows, 0x1010_0c10)
}

inline fn units_piece(digits: u32, follows: u32) -> u32 {
  claim if digits < 1000 and follows <= 1 { result == plain_units(digits, follows == 1) } by bits

  spread = spread_digits(digits, 8, 16)
  as_text(spread, spread | follows | (1 << 24), 0x1010_100c)
}

inline fn joined(front: u32, back: u64) -> Field {
  Field { front: (blanks >> 32) | (u64(front) << 32), back }
}

fn long_sizes(amounts: [Int; lanes]) -> [u32; lanes] {
  claim every k in 0..lanes { result[k] == spelled(amounts[k].abs()).size }

  var sizes = [u32(0); lanes]
  for k in 0..lanes { sizes[k] = u32(size(amounts[k].abs())) }
  sizes
}

// Puts each of three digits in a byte, with the units in the last. Each multiple of ten that's
// added in its own byte is taken out of the next one's.
inline fn spread_digits(number: u32, hundreds_at: Int, tens_at: Int) -> u32 {
  tens = (number *% 205) >> 11
  hundreds = (number *% 41) >> 12
  per_ten = (u32(1) << tens_at) -% (u32(10) << 24)
  per_hundred = (u32(1) << hundreds_at) -% (u32(10) << tens_at)
  (number <<% 24) +% tens *% per_ten +% hundreds *% per_hundred
}

// `marks` turns blanks into zeros and a comma, from the first bit that's set in `shown` on.
inline fn as_text(digits: u32, shown: u32, marks: u32) -> u32 {
  0x2020_2020 | digits | (marks & (shown | (0 -% shown)))
}

pub inline fn Numerals.is_short(self, lane: Size) -> Bool { @sizes[lane] <= short_size }

pub inline fn Numerals.field(self, lane: Size) -> Field { joined(@fronts[lane], @backs[lane]) }

// Returns how many bytes an amount takes.
pub fn size(amount: Size) -> Size {
  claim result == spelled(amount).size

  var digits = 1, left = amount
  while left >= 10 {
    invariant digits - 1 + decimal(left).size == decimal(amount).size

    (digits, left) = (digits + 1, left / 10)
  }

  proof spelling.size_by_digits(amount)
  digits + max(digits - 2, 0) / 2
}
