// How an amount is spelled, for proofs: its digits, with a comma before the last three and before
// each two from there on. The code that prints and reads amounts is proved against this.

pub spec fn spelled(amount: Int) -> List<u8> {
  require amount >= 0

  if amount < 1000 { return decimal(amount) }
  in_pairs(amount / 1000) + [',', digit(amount / 100), digit(amount / 10), digit(amount)]
}

pub spec fn in_pairs(number: Int) -> List<u8> {
  require number >= 0
  decreases number

  if number < 100 { return decimal(number) }
  in_pairs(number / 100) + [',', digit(number / 10), digit(number)]
}

// The last digit of a number.
pub spec fn digit(number: Int) -> u8 {
  require number >= 0

  u8('0' + number % 10)
}

// Whoever passes over the commas reads the amount itself.
pub proof fn commas_change_nothing(amount: Int) {
  require amount >= 0

  claim spelled(amount).filter(byte => byte != ',') == decimal(amount)
  claim every byte in spelled(amount) { byte == ',' or '0' <= byte <= '9' }

  pairs_are_digits(amount / 1000)
  if amount >= 1000 {
    prove decimal(amount)
        == decimal(amount / 1000) + [digit(amount / 100), digit(amount / 10), digit(amount)] by {
      unfold decimal(amount) 3
    }
  }
}

proof fn pairs_are_digits(number: Int) {
  require number >= 0

  claim in_pairs(number).filter(byte => byte != ',') == decimal(number)
  claim every byte in in_pairs(number) { byte == ',' or '0' <= byte <= '9' }

  if number >= 100 { pairs_are_digits(number / 100) }
}

// The first `count` digits, with a comma before each that has an odd number left, from three up.
pub spec fn with_commas(digits: [u8], count: Int) -> List<u8> {
  if count <= 0 or count > digits.size { return [] }
  left = digits.size - count + 1
  comma: List<u8> = if count > 1 and left >= 3 and left % 2 == 1 { [','] } else { [] }
  with_commas(digits, count - 1) + comma + [digits[count - 1]]
}

// Counting from the front puts the commas in the same places.
pub proof fn front_to_back(amount: Int) {
  require amount >= 0

  spec digits = decimal(amount)
  claim with_commas(digits, digits.size) == spelled(amount)

  if amount < 1000 {} else { pairs_from_the_front(digits, amount / 1000) }
}

proof fn pairs_from_the_front(digits: [u8], number: Int) {
  require number >= 0

  spec count = decimal(number).size

  require digits.size - count >= 3,
    (digits.size - count) % 2 == 1,
    digits[..count] == decimal(number)

  claim with_commas(digits, count) == in_pairs(number)

  if number < 100 {} else { pairs_from_the_front(digits, number / 100) }
}

pub proof fn size_by_digits(amount: Int) {
  require amount >= 0

  spec digits = decimal(amount).size
  claim spelled(amount).size == digits + max(digits - 2, 0) / 2

  pairs_size(amount / 1000)
}

proof fn pairs_size(number: Int) {
  require number >= 0

  spec digits = decimal(number).size
  claim in_pairs(number).size == digits + (digits - 1) / 2

  if number >= 100 { pairs_size(number / 100) }
}

// The two usual ways to enter an amount, which the quick reader of clients takes by itself.
pub spec fn is_usual(text: [u8], amount: Int) -> Bool {
  amount >= 0 and (text == spelled(amount) or text == decimal(amount))
}

pub proof fn usual_is_read(text: [u8], amount: Size) {
  require is_usual(text, amount)

  claim text.size > 0, text[0] <= '9', text.filter(byte => byte != ',').parse_digits(10) == amount
  claim text == spelled(amount) or not text.has(',')

  commas_change_nothing(amount)
  if text != spelled(amount) { prove text.filter(byte => byte != ',') == text }
}

pub proof fn replacing_is_filtering(text: [u8]) {
  decreases text.size

  claim text.replace(",", "") == text.filter(byte => byte != ',')

  if text.find_bytes(",") is some(at) {
    replacing_is_filtering(text[at + 1..])
    prove text[..at].filter(byte => byte != ',') == text[..at]
  }
}
