// The settings of one scheme, each of which is a line such as "cess: 4%".
import ./input { Mistake, amount }
import ./money { Direction, Figure, Rate, Rounding, RoundingUnit }
import ./rules { Bands, ProfitMethod, Rebate, Step, Surcharges }
import ./schemes { Rulebook, Scheme, TurnoverLimit }

pub const cap_marker = " up to "
const relief_marker = "with relief"

// A setting replaces all of what the scheme had for it.
pub fn apply(edit scheme: Scheme, key: Str, value: Str, book: Rulebook) {
  edit rules = scheme.rules
  match key {
    "requires" => scheme.requires = input.tags(book.tags, value)
    "excludes" => scheme.excludes = input.tags(book.tags, value)
    "turnover limit" =>
      scheme.turnover_limits = input.items(value).map(item => turnover_limit(item))
    "profit" => rules.profit = profit_method(value)
    "allows" => rules.caps = caps(book.deductions, value)
    "bands" => rules.bands = bands(value)
    "rebate" => rules.rebate = rebate(value)
    "surcharge" => {
      (items, has_relief) = items_and_relief(value)
      rules.surcharges = surcharges(items)
      rules.has_surcharge_relief = has_relief
    }
    "cess" => rules.cess = rate(value)
    "round profit" => rules.round.profit = rounding(value)
    "round income" => rules.round.income = rounding(value)
    "round band tax" => rules.round.band_tax = rounding(value)
    "round surcharge" => rules.round.surcharge = rounding(value)
    "round cess" => rules.round.cess = rounding(value)
    "round payable" => rules.round.payable = rounding(value)
    else => fail Mistake { message: "a scheme has no setting called \"{key}\"" }
  }
}

fn expected(form: Str) -> Mistake { Mistake { message: "expected something like \"{form}\"" } }

fn rate(text: Str) -> Rate {
  money.parse_rate(text) else fail Mistake {
    message: "\"{text}\" isn't a rate from 0% to 100% with at most two decimal places",
  }
}

fn turnover_limit(text: Str) -> TurnoverLimit {
  match text.words().list() {
    [limit] => TurnoverLimit { up_to: amount(limit) }
    [limit, "if", "cash", "is", "at", "most", share] => TurnoverLimit {
      up_to: amount(limit),
      max_cash_share: rate(share),
    }
    else => fail expected("2,00,00,000; 3,00,00,000 if cash is at most 5%")
  }
}

fn profit_method(text: Str) -> ProfitMethod {
  match text.words().list() {
    ["books"] => :books
    [share, "of", "turnover"] => :presumed(rate(share), rate(share))
    [cash, "of", "cash", "and", digital, "of", "digital"] => :presumed(rate(cash), rate(digital))
    else => fail expected("books\", \"8% of turnover\" or \"8% of cash and 6% of digital")
  }
}

fn caps(declared: [Text], text: Str) -> List<Figure> {
  var allowed: List<Figure> = List.filled(declared.size, 0), seen = Set<Int>()
  for item in input.items(text) {
    (name, cap) = item.cut_text(cap_marker)
    head = input.position_among(declared, name, "deductions")
    if seen.has(head) { fail Mistake { message: "\"{name}\" is listed twice" } }
    seen.add(head)
    allowed[head] = if cap is some(written) { amount(written) } else { money.max_figure }
  }

  allowed
}

fn step(text: Str) -> Step {
  [share, "above", threshold] = text.words().list() else fail expected("5% above 4,00,000")
  Step { above: amount(threshold), rate: rate(share) }
}

fn bands(text: Str) -> Bands {
  Bands.of(input.items(text).map(item => step(item)))
    else fail Mistake { message: "each band has to start above the one before" }
}

fn surcharges(items: [Text]) -> Surcharges {
  Surcharges.of(items.map(item => step(item))) else fail Mistake {
    message: "each surcharge has to start above the one before, and its rate can't be lower",
  }
}

fn items_and_relief(text: Str) -> (List<Text>, Bool) {
  var items = input.items(text)
  has_relief = items.size > 1 and items[items.size - 1] == relief_marker
  if has_relief { _ = items.pop() }
  (items, has_relief)
}

fn rebate(text: Str) -> Rebate {
  (items, has_relief) = items_and_relief(text)
  if items.is_empty() { return Rebate {} }
  if items is [item] and item.words().list() is [most, "if", "income", "is", "at", "most", limit] {
    return Rebate { amount: amount(most), income_limit: amount(limit), has_relief }
  }

  fail expected("60,000 if income is at most 12,00,000; with relief")
}

fn rounding(text: Str) -> Rounding {
  problem = Mistake { message: "expected nearest, down or up, and then a unit from 1 to 1,000" }
  [way, size] = text.words().list() else fail problem
  direction = Direction.from_name(way) else fail problem
  unit = RoundingUnit.of(amount(size)) else fail problem
  Rounding { direction, unit }
}
