import sim

fn any_length() -> Int {
  power = Int(10).pow(Sim.below(14))
  sim.one_of([power - 1, power, Sim.below(power)])
}

test "amounts are written as the plain version writes them" (_seed: u32) {
  var out = Page(0), expected = ""
  for _ in 0..50 {
    amount = any_length()
    out.add_amount(amount)
    expected.add(money.grouped(amount))
    expect numeral.size(amount) == money.grouped(amount).size
  }

  expect out.text() == expected.bytes
}

test "amounts are aligned in a table" (_seed: u32) {
  left = any_length()
  right = any_length() * sim.one_of([1, -1])
  var out = Page(0)
  out.add_blanks(70)
  put_amount(edit out.last(70), 70, right)
  put_first_amount(edit out.last(70), left)
  expect out.text() == (money.grouped(left).pad_end(35) + money.grouped(right).pad_start(35)).bytes
}

test "a snippet can be any length" {
  text = "₹123456789".first_bytes(each(0, 3, 8, 9, 12))
  var out = Page(each(0, 9, 100))
  for _ in 0..2 { out.add_snippet(snippet<8>(text)) }
  expect out.text() == text.repeat(2).bytes
}
