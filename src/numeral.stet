// Amounts with their commas, as money.grouped writes them, put together from tables.
import ./money

// Amounts below this take up to twelve bytes, in three pieces of four: "99,9", "9,99" and ",999".
pub const limit = 1_000_000_000
pub type Short = Int where 0 <= it < limit

pub const blanks: u64 = 0x2020_2020_2020_2020

// Sixteen bytes of text, aligned right among blanks. The first byte of each word is its lowest.
pub data Field { front: u64, back: u64 }

pub fn Field.of(text: Str) -> Field {
  require text.size <= 16

  padded = " ".repeat(16 - text.size) + text
  Field { front: padded.bytes.load_le64(0), back: padded.bytes.load_le64(8) }
}

// Each table has a piece for each three digits. The second half of a table is for digits that
// follow others, and so keep their zeros.
const millions: [u32; 1000] = pieces<1000>(1_000_000, 4)
const thousands: [u32; 2000] = pieces<2000>(1000, 8)
const units: [u32; 2000] = pieces<2000>(1, 12)

fn pieces<count>(scale: Int, offset: Size) -> [u32; count] {
  var table = [u32(0); count]
  for digits in 0..count {
    padded = money.grouped(digits * scale).pad_start(16)
    table[digits] = padded.bytes.load_le32(offset)
  }

  table
}

pub inline fn field(amount: Short) -> Field {
  in_thousands = u32(amount) / 1000
  in_millions = u32(amount) / 1_000_000
  middle = thousands[min(in_thousands, 1000 + (in_thousands - in_millions * 1000))]
  last = units[min(u32(amount), 1000 + (u32(amount) - in_thousands * 1000))]
  Field {
    front: (blanks >> 32) | (u64(millions[in_millions]) << 32),
    back: u64(middle) | (u64(last) << 32),
  }
}

pub type SuffixSize = Int where 1 <= it <= 4

// Moves the text left, to make room for the last few bytes of `suffix`.
pub inline fn Field.followed_by(self, suffix: Field, size: SuffixSize) -> Field {
  bits = 8 * size
  Field {
    front: (@front >> bits) | (@back <<% (64 - bits)),
    back: (@back >> bits) | (suffix.back & (u64.max_value() <<% (64 - bits))),
  }
}

// All the amounts with one number of bits have the same size, or else a larger one from `step` on.
data Sizes { step: Int, below: u8, from: u8 }

const sizes_by_bits: [Sizes; 65] = all_sizes()

fn all_sizes() -> [Sizes; 65] {
  var table = [Sizes { step: 0, below: 1, from: 1 }; 65]
  for bits in 1..=57 {
    least = 1 << (bits - 1)
    step = Int(10).pow("{least}".size)
    table[bits] = Sizes {
      step,
      below: u8(money.grouped(least).size),
      from: u8(money.grouped(step).size),
    }
  }

  table
}

// Returns how many bytes an amount takes.
pub inline fn size(amount: Size) -> u8 {
  sizes = sizes_by_bits[u64(amount).bit_width()]
  sizes.below + u8(amount >= sizes.step) * (sizes.from - sizes.below)
}
