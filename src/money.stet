// Whole rupees, percentages and rounding, and how people write them.
import ./spelling { spelled }

// The largest amount that can be entered, which is 1,000 crore. It keeps every product of an amount
// and a rate small enough to be exact in a vector lane.
pub const max_entered = 10_000_000_000

// A year-end outcome can double a figure.
pub const max_figure = 2 * max_entered

pub type Entered = Int where 0 <= it <= max_entered
pub type Figure = Int where 0 <= it <= max_figure

// A rate is in hundredths of a percent, so an amount times a rate is in 10,000ths of a rupee.
pub const full_rate = 10_000
pub type Rate = Int where 0 <= it <= full_rate

type Percent = Decimal(2)

pub type Direction = nearest | down | up
pub type RoundingUnit = Int where 1 <= it <= 1000
pub data Rounding { direction: Direction = :nearest, unit: RoundingUnit = 1 }

// Rounds an exact amount, in 10,000ths of a rupee, to a multiple of the unit. A half goes up.
pub fn Rounding.of_exact(self, exact: Int) -> Int {
  require exact >= 0
  claim result >= 0
  claim match @direction {
    :nearest => -@unit * full_rate < 2 * (result * full_rate - exact) <= @unit * full_rate
    :down => 0 <= exact - result * full_rate < @unit * full_rate
    :up => 0 <= result * full_rate - exact < @unit * full_rate
  }

  claim result % @unit == 0

  step = @unit * full_rate
  steps = match @direction {
    :nearest => (exact + step / 2) / step
    :down => exact / step
    :up => (exact + step - 1) / step
  }

  steps * @unit
}

pub fn Rounding.of_rupees(self, amount: Int) -> Int {
  require amount >= 0

  @of_exact(amount * full_rate)
}

// Reads 1250000, 12,50,000 or 1,250,000. A comma anywhere else may be a slip or a decimal mark, so
// it's refused.
pub fn parse_amount(text: Str) -> Entered? {
  // The text has exactly the amount's own digits, and nothing else but commas and a leading ₹.
  claim if result is some(amount) {
    text.trim_prefix("₹").bytes.filter(byte => byte != ',') == decimal(amount)
  }

  claim every amount: Entered {
    if spelling.is_usual(text.bytes, amount) { result == amount }
  } by {
    spelling.usual_is_read(text.bytes, amount)
  }

  written = text.trim_prefix("₹")
  proof spelling.replacing_is_filtering(written.bytes)
  amount = try Entered.of(try parse_plain(written.replace(",", "")))
  is_well_grouped =
    not written.has(',') or written == grouped(amount) or written == amount.with_commas()
  if is_well_grouped { amount } else { none }
}

// Reads digits with no commas. A leading zero is refused, since it may be the only sign that
// 4,00,000 without quotes has been cut into three cells.
pub inline fn parse_plain(digits: [u8]) -> Int? {
  claim if result is some(number) { digits == decimal(number) }

  if digits.size > 1 and digits[0] == '0' { return none }
  proof one_decimal(digits)
  digits.parse_digits(10)
}

// Reads a percentage with up to two decimal places, such as 7.5%.
pub fn parse_rate(text: Str) -> Rate? {
  if text.has('e') or text.has('E') { return none }  // `read` would take it for an exponent.
  percent = try Percent.read(try text.strip_suffix("%"))
  Rate.of(percent.units)
}

// Groups digits in the Indian way, as in 1,23,45,678.
pub fn grouped(amount: Int) -> Text {
  claim result.bytes == if amount < 0 { ['-'] + spelled(-amount) } else { spelled(amount) }

  digits = "{amount.abs()}"
  proof spelling.front_to_back(amount.abs())
  var text = if amount < 0 { "-" } else { "" }
  spec sign = text.bytes
  for at, digit in digits.bytes {
    invariant text.bytes == sign + spelling.with_commas(digits.bytes, at)

    left = digits.size - at
    if at > 0 and left >= 3 and left % 2 == 1 { text.push(',') }
    text.push(digit)
  }

  text
}

pub fn rupees(amount: Int) -> Text { "₹{grouped(amount)}" }

pub fn percent(rate: Rate) -> Text { "{Percent.units(rate).text().without_trailing_zeros()}%" }
