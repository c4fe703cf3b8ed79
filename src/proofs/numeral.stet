// Why three pieces of four bytes spell an amount.
part of numeral

pub spec fn Field.byte(self, at: Int) -> u8 {
  require 0 <= at < 16

  if at < 8 { byte_of(@front, at) } else { byte_of(@back, at - 8) }
}

// The first byte of a word is its lowest.
pub spec fn byte_of(word: u64, at: Int) -> u8 {
  require 0 <= at < 8

  u8.wrap(word >> (8 * at))
}

pub proof fn bytes_move_down(word: u64, count: Int) {
  require 0 <= count < 8

  claim every at in 0..8 - count {
    byte_of(word >> (8 * count), at) == byte_of(word, count + at)
  }

  claim every at in 0..8 - count {
    byte_of(word.rotate_right(8 * count), at) == byte_of(word, count + at)
  }
}

// Says that the field has blanks, and then the amount.
pub spec fn Field.shows(self, amount: Int) -> Bool {
  opaque

  0 <= amount < limit and every at in 0..16 { @byte(at) == aligned(spelled(amount), at) }
}

// Says that the last `size` bytes are text, and the rest are blank.
pub spec fn Field.has_text_of(self, size: Int) -> Bool {
  every at in 0..16 { (@byte(at) == ' ') == (at < 16 - size) }
}

pub proof fn blanks_then_text(field: Field, amount: Int) {
  require field.shows(amount)

  spec size = spelled(amount).size
  claim 1 <= size <= short_size, field.has_text_of(size)
  claim every at in 0..size { field.byte(16 - size + at) == spelled(amount)[at] }

  size_by_steps(amount)
  spelling.commas_change_nothing(amount)
}

pub spec fn aligned(text: [u8], at: Int) -> u8 { text.get(at - 16 + text.size) else ' ' }

// The pieces, written plainly. Each is for three digits, which keep their zeros if they follow
// others.
fn plain_millions(digits: u32) -> u32 {
  word(
    shown(digits / 100, digits >= 100),
    shown(digits / 10, digits >= 10),
    comma(digits >= 10),
    shown(digits, digits >= 1),
  )
}

fn plain_thousands(digits: u32, follows: Bool) -> u32 {
  has_all = follows or digits >= 100
  word(
    shown(digits / 100, has_all),
    comma(has_all),
    shown(digits / 10, follows or digits >= 10),
    shown(digits, follows or digits >= 1),
  )
}

fn plain_units(digits: u32, follows: Bool) -> u32 {
  word(
    comma(follows),
    shown(digits / 100, follows or digits >= 100),
    shown(digits / 10, follows or digits >= 10),
    shown(digits, true),
  )
}

fn shown(number: u32, is_shown: Bool) -> u8 {
  if is_shown { '0' + u8(number % 10) } else { ' ' }
}

fn comma(is_shown: Bool) -> u8 {
  if is_shown { ',' } else { ' ' }
}

fn word(a: u8, b: u8, c: u8, d: u8) -> u32 {
  u32(a) | (u32(b) << 8) | (u32(c) << 16) | (u32(d) << 24)
}

spec fn are_pieces_of(amount: Int, front: u32, middle: u32, last: u32) -> Bool {
  0 <= amount < limit
    and front == plain_millions(u32(amount / 1_000_000))
    and middle == plain_thousands(u32(amount / 1000 % 1000), amount >= 1_000_000)
    and last == plain_units(u32(amount % 1000), amount >= 1000)
}

spec fn size_of(amount: Int, steps: Int) -> Int {
  if steps <= 0 or steps > size_steps.size { return 1 }
  if amount >= size_steps[steps - 1].0 {
    size_steps[steps - 1].1
  } else {
    size_of(amount, steps - 1)
  }
}

pub proof fn size_by_steps(amount: Int) {
  require amount >= 0

  claim if amount < limit {
    spelled(amount).size == size_of(amount, size_steps.size) and spelled(amount).size <= short_size
  } else {
    spelled(amount).size > short_size
  }
}

// The text of an amount below 10^9, aligned right in twelve bytes.
spec fn twelve_bytes(amount: Int) -> List<u8> {
  require amount >= 0

  [
    digit_from(amount, 100_000_000),
    digit_from(amount, 10_000_000),
    comma(amount >= 10_000_000),
    digit_from(amount, 1_000_000),
    digit_from(amount, 100_000),
    comma(amount >= 100_000),
    digit_from(amount, 10_000),
    digit_from(amount, 1000),
    comma(amount >= 1000),
    digit_from(amount, 100),
    digit_from(amount, 10),
    digit(amount),
  ]
}

spec fn digit_from(amount: Int, power: Int) -> u8 {
  require power > 0

  if amount >= power { digit(amount / power) } else { ' ' }
}

proof fn twelve_bytes_spell(amount: Short) {
  claim every at in 0..16 {
    aligned(spelled(amount), at) == if at < 4 { ' ' } else { twelve_bytes(amount)[at - 4] }
  }

  size = spelled(amount).size
  size_by_steps(amount)
  prove spelled(amount) == twelve_bytes(amount)[12 - size..]
      and every at in 0..12 - size { twelve_bytes(amount)[at] == ' ' } by {
    unfold size_of(amount, size_steps.size) 9
    unfold spelling.in_pairs(amount / 1000) 3
    cases size
  }
}

proof fn pieces_spell(field: Field, amount: Int, front: u32, middle: u32, last: u32) {
  require are_pieces_of(amount, front, middle, last),
    field == joined(front, u64(middle) | (u64(last) << 32))

  claim field.shows(amount)

  twelve_bytes_spell(amount)
  text = twelve_bytes(amount)
  prove middle == word(text[4], text[5], text[6], text[7])
  words_hold_bytes(field, text)
}

proof fn words_hold_bytes(field: Field, text: [u8]) {
  require text.size == 12

  spec middle = word(text[4], text[5], text[6], text[7])
  spec last = word(text[8], text[9], text[10], text[11])

  require field == joined(word(text[0], text[1], text[2], text[3]), u64(middle) | (u64(last) << 32))

  claim every at in 0..16 {
    field.byte(at) == if at < 4 { ' ' } else { text[at - 4] }
  }
}
