import sim

fn any_length() -> Int {
  power = Int(10).pow(Sim.below(14))
  sim.one_of([power - 1, power, Sim.below(power)])
}

test "amounts are written as the plain version writes them" (_seed: u32) {
  var out = Page(0), expected = ""
  for _ in 0..50 {
    amount = any_length()
    out.add_amount(amount)
    expected.add(money.grouped(amount))
    expect numeral.size(amount) == money.grouped(amount).size
  }

  expect out.text() == expected.bytes
}

test "a row of amounts is written as each would be alone" (_seed: u32) {
  var amounts: [Int; 16] = [0; 16]
  most = sim.one_of([numeral.limit - 1, Int.max_value()])
  for k in 0..16 { amounts[k] = min(any_length(), most) }
  numerals = numeral.Numerals(amounts)
  for k, amount in amounts {
    text = money.grouped(amount)
    expect numerals.sizes[k] == text.size and numerals.is_short(k) == (amount < numeral.limit)
    if not numerals.is_short(k) { continue }
    expect numerals.field(k) == Field.of(text)
    expect numerals.field(k).followed_by(numeral.Suffix(" #12")) == Field.of("{text} #12")

    var line = [u8(' '); 16]
    expect put_left(edit line, numerals.field(k)) == text.size
    expect line[..] == text.pad_end(16).bytes
  }
}

test "every three digits are written in each place" {
  for digits in 0..1000 {
    var amounts: [Int; 16] = [digits; 16]
    (amounts[1], amounts[2]) = (digits * 1001, digits * 1_001_001)
    numerals = numeral.Numerals(amounts)
    for k in 0..3 {
      expect numerals.field(k) == Field.of(money.grouped(amounts[k]))
      expect numeral.field(amounts[k]) == numerals.field(k)
    }
  }
}

test "every rate is written as the plain version writes it" {
  var out = Page(0)
  for rate in 0..=money.full_rate {
    out.clear()
    out.add_percent(rate)
    expect out.text() == money.percent(rate).bytes
  }
}

test "a snippet can be any length" {
  text = "₹123456789".first_bytes(each(0, 3, 8, 9, 12))
  var out = Page(each(0, 9, 100))
  for _ in 0..2 { out.add_snippet(snippet<8>(text)) }
  expect out.text() == text.repeat(2).bytes
}
