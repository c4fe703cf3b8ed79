test "a half rounds up, and only once" {
  tens = Rounding { unit: 10 }
  expect tens.of_rupees(1234) == 1230
  expect tens.of_rupees(1235) == 1240
  expect tens.of_exact(1234_9999) == 1230
  expect Rounding {}.of_exact(4999) == 0
  expect Rounding {}.of_exact(5000) == 1
}

test "rounding down and up" {
  expect Rounding { direction: :down, unit: 100 }.of_rupees(199) == 100
  expect Rounding { direction: :up, unit: 100 }.of_exact(100_0001) == 200
  expect Rounding { direction: each(Direction.all), unit: 100 }.of_rupees(300) == 300
}

test "amounts are read in either grouping" {
  expect parse_amount(each("1250000", "12,50,000", "1,250,000", "₹12,50,000")) == 1_250_000
  expect parse_amount("10,00,00,00,000") == max_entered
}

test "a doubtful amount is refused" {
  expect parse_amount(each("", "-5", "12.50", "12,50", "1,2500", ",100", "10000000001")) is none
}

test "a leading zero is refused, but 0 isn't" {
  expect parse_amount(each("00", "007", "₹05", "0,100", "04,00,000", "00000000000")) is none
  expect parse_amount(each("0", "₹0")) == 0
}

test "an amount reads back as it was printed" (amount: Entered) {
  expect parse_amount(rupees(amount)) == amount
}

expect [0, 999, 1000, 100_000, -12_345_678].map(n => grouped(n))
  == ["0", "999", "1,000", "1,00,000", "-1,23,45,678"]

expect parse_rate("7.5%") == 750
expect percent(1000) == "10%"

test "a doubtful rate is refused" {
  expect parse_rate(each("5", "%", "-1%", "100.01%", "0.125%")) is none
}

test "a stray e in a rate isn't an exponent" { expect parse_rate("1e2%") is none }

test "a rate reads back as it was printed" (rate: Rate) { expect parse_rate(percent(rate)) == rate }

// Reads nothing but a sign, digits and a decimal point.
fn rate_by_hand(number: Str) -> Rate? {
  sign = if number.starts_with("-") { "-" } else { "+" }
  (whole, after_point) = number.trim_prefix(sign).cut('.')
  decimals = after_point else ""
  scaled = 100 * Int(try "{whole}{decimals}".parse_digits(10))
  scale = Int(10).pow(decimals.size)
  if scaled % scale != 0 { return none }
  Rate.of(if sign == "-" { -scaled / scale } else { scaled / scale })
}

test "a rate with any stray key in it is what its digits say, or is refused" (rate: Rate) {
  number = percent(rate).trim_suffix("%")
  for at in 0..=number.size {
    for key in 0x20..0x7f {
      typed = "{number[..at]}{Char(u8(key))}{number[at..]}"
      expect parse_rate("{typed}%") == rate_by_hand(typed)
    }
  }
}
