// Why the tricks with words read an amount as it's spelled.
part of quick_amount

spec fn number_in(word: u64) -> Int {
  10_000_000 * Int(byte_of(word, 0))
    + 1_000_000 * Int(byte_of(word, 1))
    + 100_000 * Int(byte_of(word, 2))
    + 10_000 * Int(byte_of(word, 3))
    + 1000 * Int(byte_of(word, 4))
    + 100 * Int(byte_of(word, 5))
    + 10 * Int(byte_of(word, 6))
    + byte_of(word, 7)
}

proof fn word_is_loaded(bytes: [u8], at: Size, pattern: u64) {
  require at + 8 <= bytes.size

  claim every k in 0..8 {
    byte_of(bytes.load_le64(at) ^ pattern, k) == bytes[at + k] ^ byte_of(pattern, k)
  }
}

proof fn difference_is_digit(byte: u8) {
  claim if (byte ^ '0') <= 9 { byte == '0' + (byte ^ '0') } by bits
  claim if (byte ^ ',') == 0 { byte == ',' } by bits
}

proof fn digits_are_read(bytes: [u8], at: Size, size: Int, word: u64, digits: u64) {
  require at + 8 <= bytes.size, 0 <= size <= 8, word == bytes.load_le64(at) ^ zeros
  require every k in 0..size { byte_of(word, k) <= 9 }
  require every k in 0..8 {
    byte_of(digits, k) == if k < 8 - size { 0 } else { byte_of(word, k - 8 + size) }
  }

  claim number_in(digits) == if size == 0 { 0 } else { bytes[at..at + size].parse_digits(10) }

  word_is_loaded(bytes, at, zeros)
  prove every k in 0..size { bytes[at + k] == '0' + byte_of(word, k) } by {
    difference_is_digit(bytes[at + k])
  }

  prove value_of_digits(bytes[at..at + size], 10) == number_in(digits) by {
    unfold value_of_digits(bytes[at..at + size], 10) 9
  }
}

// Places are counted from the end of an amount, where the units are at 0.
spec fn is_comma_place(place: Int) -> Bool { place > 0 and place % 3 == 0 }

spec fn difference(front: u64, back: u64, place: Int) -> Int {
  if not 0 <= place < 16 {
    0
  } else if place < 8 {
    byte_of(back, 7 - place)
  } else {
    byte_of(front, 15 - place)
  }
}

spec fn fits_pattern(front: u64, back: u64) -> Bool {
  every place in 0..16 {
    difference(front, back, place) <= if is_comma_place(place) { 0 } else { 9 }
  }
}

spec fn grouped_value(front: u64, back: u64) -> Int {
  difference(front, back, 0) + 10 * pair_at(front, back, 0) + 1000 * pairs_from(front, back, 3)
}

// The two digits that come before a place.
spec fn pair_at(front: u64, back: u64, place: Int) -> Int {
  difference(front, back, place + 1) + 10 * difference(front, back, place + 2)
}

spec fn pairs_from(front: u64, back: u64, place: Int) -> Int {
  decreases 16 - place
  claim result >= 0

  if place >= 15 {
    0
  } else {
    pair_at(front, back, place) + 100 * pairs_from(front, back, place + 3)
  }
}

// Says that the words have the text's differences from the pattern, and nothing before it.
spec fn are_differences_of(front: u64, back: u64, text: [u8]) -> Bool {
  every place in 0..16 {
    difference(front, back, place)
      == if place >= text.size {
        0
      } else {
        text[text.size - 1 - place] ^ if is_comma_place(place) { ',' } else { '0' }
      }
  }
}

spec fn is_written_in(front: u64, back: u64, text: [u8]) -> Bool {
  1 <= text.size <= 15 and '1' <= text[0] <= '9' and every place in 0..16 {
    value = difference(front, back, place)
    if place >= text.size {
      value == 0
    } else {
      value <= 9
        and text[text.size - 1 - place] == if is_comma_place(place) { ',' } else { '0' + value }
    }
  }
}

proof fn pattern_spells(text: [u8], front: u64, back: u64) {
  require 1 <= text.size <= 15, '1' <= text[0] <= '9'
  require are_differences_of(front, back, text), fits_pattern(front, back)

  claim text == spelled(grouped_value(front, back))

  prove every place in 0..text.size {
    text[text.size - 1 - place]
      == if is_comma_place(place) { ',' } else { '0' + difference(front, back, place) }
  }

  pairs_spell(text, front, back, 3)
  value = grouped_value(front, back)
  (units, tens, hundreds) =
    (difference(front, back, 0), difference(front, back, 1), difference(front, back, 2))
  prove 0 <= units <= 9, 0 <= tens <= 9, 0 <= hundreds <= 9
  if text.size <= 3 { unfold decimal(value) 3 }
}

// The text before the comma at `place` spells the pairs of digits from there on.
proof fn pairs_spell(text: [u8], front: u64, back: u64, place: Int) {
  require is_written_in(front, back, text), is_comma_place(place), place <= 15
  decreases 16 - place

  spec number = pairs_from(front, back, place)
  claim if place >= text.size {
    number == 0
  } else {
    number > 0 and text[..text.size - 1 - place] == in_pairs(number)
  }

  if place < 15 {
    pairs_spell(text, front, back, place + 3)
    left = text.size - 1 - place
    if left > 2 {} else if left > 0 { unfold decimal(number) 2 }
  }
}
