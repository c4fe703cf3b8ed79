// Amounts with their commas, as money.grouped writes them, put together from three pieces. One
// amount gets them from tables, and a row of amounts calculates them in its lanes.
import masks
import ./block { lanes }
import ./money

// Amounts below this take up to twelve bytes, in three pieces of four: "99,9", "9,99" and ",999".
pub const limit = 1_000_000_000
pub type Short = Int where 0 <= it < limit

pub const blanks: u64 = 0x2020_2020_2020_2020

// Sixteen bytes of text, aligned right among blanks. The first byte of each word is its lowest.
pub data Field { front: u64, back: u64 }

pub fn Field.of(text: Str) -> Field {
  require text.size <= 16

  padded = " ".repeat(16 - text.size) + text
  Field { front: padded.bytes.load_le64(0), back: padded.bytes.load_le64(8) }
}

// Each table has a piece for each three digits. The second half of a table is for digits that
// follow others, and so keep their zeros.
const millions: [u32; 1000] = pieces<1000>(1_000_000, 4)
const thousands: [u32; 2000] = pieces<2000>(1000, 8)
const units: [u32; 2000] = pieces<2000>(1, 12)

fn pieces<count>(scale: Int, offset: Size) -> [u32; count] {
  var table = [u32(0); count]
  for digits in 0..count {
    padded = money.grouped(digits * scale).pad_start(16)
    table[digits] = padded.bytes.load_le32(offset)
  }

  table
}

pub inline fn field(amount: Short) -> Field {
  in_thousands = u32(amount) / 1000
  in_millions = u32(amount) / 1_000_000
  middle = thousands[min(in_thousands, 1000 + (in_thousands - in_millions * 1000))]
  last = units[min(u32(amount), 1000 + (u32(amount) - in_thousands * 1000))]
  Field {
    front: (blanks >> 32) | (u64(millions[in_millions]) << 32),
    back: u64(middle) | (u64(last) << 32),
  }
}

// Up to four bytes of text, at the end of a word.
pub type Suffix { word: u64, bits: Int where 8 <= it <= 32 }

pub fn Suffix.new(text: Str) -> Suffix {
  bits = 8 * text.size
  Suffix { word: text.bytes.load_le64_padded() << (64 - bits), bits }
}

pub inline fn Field.followed_by(self, suffix: Suffix) -> Field {
  Field {
    front: (@front >> suffix.bits) | (@back <<% (64 - suffix.bits)),
    back: (@back >> suffix.bits) | suffix.word,
  }
}

// A row of amounts. The pieces and sizes leave out the sign, and the pieces of an amount that isn't
// Short mean nothing. `clamped` has each amount, or the nearest one that's only just not Short.
pub data Numerals {
  fronts: [u32; lanes],
  backs: [u64; lanes],
  sizes: [u32; lanes],
  clamped: [i32; lanes],
}

pub const short_size = 12

// Each size goes with amounts from this one up.
const size_steps: [(u32, u32); 8] = [
  (10, 2),
  (100, 3),
  (1000, 5),
  (10_000, 6),
  (100_000, 8),
  (1_000_000, 9),
  (10_000_000, 11),
  (100_000_000, 12),
]

pub inline fn Numerals.new(amounts: [Int; lanes]) -> Numerals {
  var clamped = [i32(0); lanes], short = [u32(0); lanes], sizes = [u32(1); lanes]
  for k in 0..lanes { clamped[k] = i32(amounts[k].clamp(-limit, limit)) }
  for k in 0..lanes { short[k] = u32.wrap(max(clamped[k], 0 -% clamped[k])) }
  for step in 0..size_steps.size {
    for k in 0..lanes {
      sizes[k] = if short[k] >= size_steps[step].0 { size_steps[step].1 } else { sizes[k] }
    }
  }

  var fronts = [u32(0); lanes], middles = [u32(0); lanes], lasts = [u32(0); lanes]
  for k in 0..lanes {
    in_thousands = short[k] / 1000
    in_millions = short[k] / 1_000_000
    front = spread_digits(in_millions, 0, 8)
    middle = spread_digits(in_thousands -% in_millions *% 1000, 0, 16)
    last = spread_digits(short[k] -% in_thousands *% 1000, 8, 16)
    fronts[k] = as_text(front, front, 0x100c_1010)
    middles[k] = as_text(middle, middle | min(in_millions, 1), 0x1010_0c10)
    lasts[k] = as_text(last, last | min(in_thousands, 1) | (1 << 24), 0x1010_100c)
  }

  var numerals = Numerals { fronts, backs: [0; lanes], sizes, clamped }
  for k in 0..lanes { numerals.backs[k] = u64(middles[k]) | (u64(lasts[k]) << 32) }
  if masks.bitmask_x16(k => short[k] == limit) != 0 { numerals.sizes = long_sizes(amounts) }

  numerals
}

fn long_sizes(amounts: [Int; lanes]) -> [u32; lanes] {
  var sizes = [u32(0); lanes]
  for k in 0..lanes { sizes[k] = u32(size(amounts[k].abs())) }
  sizes
}

// Puts each of three digits in a byte, with the units in the last. Each multiple of ten that's
// added in its own byte is taken out of the next one's.
inline fn spread_digits(number: u32, hundreds_at: Int, tens_at: Int) -> u32 {
  tens = (number *% 205) >> 11
  hundreds = (number *% 41) >> 12
  per_ten = (u32(1) << tens_at) -% (u32(10) << 24)
  per_hundred = (u32(1) << hundreds_at) -% (u32(10) << tens_at)
  (number <<% 24) +% tens *% per_ten +% hundreds *% per_hundred
}

// `marks` turns blanks into zeros and a comma, from the first bit that's set in `shown` on.
inline fn as_text(digits: u32, shown: u32, marks: u32) -> u32 {
  0x2020_2020 | digits | (marks & (shown | (0 -% shown)))
}

pub inline fn Numerals.is_short(self, lane: Size) -> Bool { @sizes[lane] <= short_size }

pub inline fn Numerals.field(self, lane: Size) -> Field {
  Field { front: (blanks >> 32) | (u64(@fronts[lane]) << 32), back: @backs[lane] }
}

// Returns how many bytes an amount takes.
pub fn size(amount: Size) -> Size {
  digits = if amount == 0 { 1 } else { u64(amount).ilog10() + 1 }
  digits + max(digits - 2, 0) / 2
}
