// A slow and simple version of the whole report, which the tests compare the real one with.
import unicode
import ./advice { Comparison, compare_plainly }
import ./clients { Client }
import ./figures { Figures, Lever }
import ./money { Figure, grouped, max_entered, percent, rupees }
import ./outcomes { Spread }
import ./rules { Rules }
import ./schemes { Refusal, Rulebook, Scheme }
import ./tax { Working }

pub fn for_client(book: Rulebook, client: Client, spread: Spread, unit: Int = 1) -> Text {
  today = compare_plainly(book.schemes, client, client.figures)
  var out = "== {client.name} ==\n"
  write_comparison(edit out, book, client, today)
  write_note(edit out, book, client, spread, unit)
  write_outcomes(edit out, book.schemes, client, today, spread)
  out.add("\n")
  out
}

// A column of the working, for a scheme that the client can use.
data PlainColumn { scheme: Size, rules: read Rules, working: Working }

// A line that isn't always shown is left out when it's nothing under every scheme.
table Line         | label: Str         | is_always_shown: Bool {
  profit           | "Profit"           | true
  other_income     | "Other income"     | false
  unused_loss      | "Unused loss"      | false
  deductions       | "Deductions"       | false
  income_rounding  | "Income rounding"  | false
  income           | "Taxable income"   | true
  band_tax         | "Tax on the bands" | true
  rebate           | "Rebate"           | false
  rebate_relief    | "Rebate relief"    | false
  surcharge        | "Surcharge"        | false
  surcharge_relief | "Surcharge relief" | false
  cess             | "Cess"             | false
  tax_rounding     | "Tax rounding"     | false
  payable          | "Tax payable"      | true
}

fn Line.amount(self, figures: Figures, working: Working) -> Int {
  match self {
    :profit => working.profit
    :other_income => figures.other_income
    :unused_loss => working.unused_loss
    :deductions => -working.deductions
    :income_rounding => working.income_rounding
    :income => working.income
    :band_tax => working.band_tax
    :rebate => -working.rebate
    :rebate_relief => -working.rebate_relief
    :surcharge => working.surcharge
    :surcharge_relief => -working.surcharge_relief
    :cess => working.cess
    :tax_rounding => working.tax_rounding
    :payable => working.payable
  }
}

// The report numbers the schemes from 1.
fn label(scheme: Size) -> Text { "#{scheme + 1}" }

fn write_comparison(edit out: Text, book: Rulebook, client: Client, today: Comparison) {
  schemes = book.schemes
  out.add("{advice_line(schemes, today)}\n")
  if client.present_scheme is some(present) { out.add("{present_line(present, today)}\n") }
  out.add("\n")
  out.add(scheme_list(book, client, today))

  var columns = List<PlainColumn>()
  for i, scheme in schemes {
    if today.taxes[i] is none { continue }
    working = tax.work_out(scheme.rules, client.figures)
    columns.push(PlainColumn { scheme: i, rules: scheme.rules, working })
  }

  if columns.is_empty() { return }
  out.add("\n{working_table(columns, client.figures)}\n")
  for column in columns {
    out.add("{label(column.scheme)} profit: {profit_terms(column.rules, client.figures)}\n")
    out.add("{label(column.scheme)} bands:  {band_terms(column.rules, column.working.income)}\n")
  }
}

fn advice_line(schemes: [Scheme], today: Comparison) -> Text {
  (best, lowest) =
    today.best() else return "Advice: none, as this client can't use any of the schemes."
  opening = "Advice: {label(best)} {schemes[best].name}, with tax of {rupees(lowest)}."

  var rivals = List<(Int, Size)>()
  for i, tax in today.taxes {
    if i != best and tax is some(amount) { rivals.push((amount, i)) }
  }

  (next_tax, next) = rivals.min() else return "{opening} No other scheme is open."
  if next_tax == lowest { return "{opening} {label(next)} costs the same." }
  "{opening} That's {rupees(next_tax - lowest)} less than {label(next)}."
}

fn present_line(present: Size, today: Comparison) -> Text {
  due = today.taxes[present] else return "Now on {label(present)}, which can't be used."
  (_, lowest) = today.best() else panic("there's advice")
  saving = if due == lowest { "nothing" } else { rupees(due - lowest) }
  "Now on {label(present)}: changing saves {saving}."
}

fn scheme_list(book: Rulebook, client: Client, today: Comparison) -> Text {
  var rows = List<List<Text>>()
  for i, scheme in book.schemes {
    var row: List<Text> = [label(i), scheme.name]
    if today.taxes[i] is some(amount) { row.push(rupees(amount)) }
    if scheme.refusal(client, client.figures.turnover) is some(refusal) {
      row.append(["not eligible", reason(book.tags, refusal)])
    }

    rows.push(row)
  }

  unicode.format_table(rows, [:left, :left, :right])
}

fn reason(tags: [Text], refusal: Refusal) -> Text {
  match refusal {
    :lacks_tag(tag) => "isn't tagged {tags[tag]}"
    :has_tag(tag) => "is tagged {tags[tag]}"
    :too_much_cash => "takes too much in cash"
    :turnover_above(limit) => "turnover is above {rupees(limit)}"
  }
}

fn working_table(columns: [PlainColumn], figures: Figures) -> Text {
  var rows: List<List<Text>> = [["Working, in ₹"]]
  rows[0].append(columns.map(column => label(column.scheme)))
  for line in Line.all {
    amounts = columns.map(column => line.amount(figures, column.working))
    if not line.is_always_shown and amounts.all(amount => amount == 0) { continue }
    var row: List<Text> = [line.label]
    for amount in amounts { row.push(grouped(amount)) }
    rows.push(row)
  }

  table_of_amounts(rows)
}

// The first column has labels, and the others are aligned right.
fn table_of_amounts(rows: [List<Text>]) -> Text {
  require not rows.is_empty()

  alignments: List<unicode.Align> =
    List.filled_by(rows[0].size, i => if i == 0 { :left } else { :right })
  unicode.format_table(rows, alignments)
}

fn profit_terms(rules: Rules, figures: Figures) -> Text {
  match rules.profit {
    :books => "{grouped(figures.turnover)} turnover - {grouped(figures.cost_of_goods)} goods"
      + " - {grouped(figures.expenses)} expenses"
    :presumed(on_cash, on_digital) => "{percent(on_cash)} of {grouped(figures.cash_receipts)} cash"
      + " + {percent(on_digital)} of {grouped(figures.turnover - figures.cash_receipts)} digital"
  }
}

fn band_terms(rules: Rules, income: Int) -> Text {
  var terms = List<Text>()
  for i, band in rules.bands {
    part = tax.income_in_band(rules.bands, i, income)
    if part > 0 { terms.push("{percent(band.rate)} of {grouped(part)}") }
  }

  if terms.is_empty() { "none is reached" } else { terms.join(" + ") }
}

fn write_note(edit out: Text, book: Rulebook, client: Client, spread: Spread, unit: Int) {
  out.add("\nHow far each figure can move, by itself, before the advice changes\n")

  var levers: List<(Text, Lever)> = [("Turnover", :turnover)]
  for head, name in book.deductions { levers.push((name, :deduction(head))) }
  for (name, lever) in levers {
    start = client.figures.value_of(lever)
    (lowest, highest) = match lever {
      :turnover => (start - start * spread / 100, start + start * spread / 100)
      :deduction(_) => (0, max_entered)
    }

    below = nearest_switch(book.schemes, client, lever, start, lowest)
    above = nearest_switch(book.schemes, client, lever, start, highest)
    out.add("{name}, now {rupees(start)}: ")
    if lever is :deduction(_) and below is none and above is none {
      out.add("no amount changes the advice.\n")
      continue
    }

    from = round_figure(book.schemes, client, lever, :lower, below?.holds_at else lowest, unit)
    to = round_figure(book.schemes, client, lever, :upper, above?.holds_at else highest, unit)
    out.add("the advice holds from {rupees(from)} ")
    out.add(if lever is :deduction(_) and above is none { "up.\n" } else { "to {rupees(to)}.\n" })

    for (found, end) in [(below, lowest), (above, highest)] {
      if found is some(switch) {
        write_switch(edit out, start, switch)
      } else if lever is :turnover and end > 0 {
        out.add("  The search stopped at {rupees(end)}, the end of the spread.\n")
      }
    }

    if lever is :turnover { write_limits(edit out, book.schemes, client) }
  }
}

fn write_limits(edit out: Text, schemes: [Scheme], client: Client) {
  entered = client.figures
  advised = compare_plainly(schemes, client, entered).advice else return
  limits = schemes[advised].turnover_limits
  if limits.is_empty() { return }

  var terms = List<Text>(), has_condition = false
  for limit in limits {
    var term = "at most {rupees(limit.up_to)}"
    if percent(limit.max_cash_share) != "100%" {
      term.add(" if cash is at most {percent(limit.max_cash_share)}")
      has_condition = true
    }

    terms.push(term)
  }

  out.add("  {label(advised)} needs turnover of {terms.join(", or ")}.\n")
  if not has_condition or entered.turnover == 0 { return }
  var share = entered.cash_receipts * 10_000 / entered.turnover
  if share * entered.turnover < entered.cash_receipts * 10_000 { share += 1 }
  out.add("  Cash is {percent(share)} of turnover, and is taken to keep that share.\n")
}

type Side = lower | upper

// Returns the nearest multiple if the advice holds all the way there. Otherwise it's the one on the
// end's other side, if that's on the way to the end. But an end stays exact if its nearest multiple
// would leave today's figure outside the range.
fn round_figure(
  schemes: [Scheme],
  client: Client,
  lever: Lever,
  side: Side,
  end: Int,
  unit: Int,
) -> Int {
  if end % unit == 0 { return end }
  now = client.figures.value_of(lever)
  (down, up) = (end - end % unit, end - end % unit + unit)
  (nearest, other) = if up - end <= end - down { (up, down) } else { (down, up) }
  if (side is :lower and now < nearest) or (side is :upper and nearest < now) { return end }
  most = if lever is :turnover { 2 * now } else { max_entered }
  if nearest <= most and nearest_switch(schemes, client, lever, now, nearest) is none {
    return nearest
  }

  if min(now, end) <= other <= max(now, end) { other } else { end }
}

fn write_switch(edit out: Text, start: Figure, switch: Switch) {
  move = switch.changes_at - start
  way = if move > 0 { "rise" } else { "fall" }
  out.add("  After a {way} of {rupees(move.abs())}, {new_advice(switch)}.\n")
  out.add("    At {rupees(switch.holds_at)}: {both_taxes(switch, switch.before)}\n")
  out.add("    At {rupees(switch.changes_at)}: {both_taxes(switch, switch.after)}\n")
}

fn new_advice(switch: Switch) -> Text {
  (next, tax) = switch.after.best() else return "no scheme can be used"
  is_tied = switch.before.advice is some(previous) and switch.after.taxes[previous] == tax
  if is_tied {
    "use {label(next)}, which costs the same and is listed first"
  } else {
    "use {label(next)}"
  }
}

// Shows the scheme that's left and the one that's taken up, on one side of the switch.
fn both_taxes(switch: Switch, side: Comparison) -> Text {
  var parts = List<Text>()
  for advised in [switch.before.advice, switch.after.advice] {
    scheme = advised else continue
    cost = if side.taxes[scheme] is some(tax) { "costs {rupees(tax)}" } else { "can't be used" }
    parts.push("{label(scheme)} {cost}")
  }

  parts.join(", ")
}

data Switch { holds_at: Figure, changes_at: Figure, before: Comparison, after: Comparison }

// Halves the range until the taxes at its ends show that the advice is the same all through it.
fn nearest_switch(
  schemes: [Scheme],
  client: Client,
  lever: Lever,
  from: Figure,
  to: Figure,
) -> Switch? {
  before = compare_plainly(schemes, client, client.figures.moved(lever, from))
  after = compare_plainly(schemes, client, client.figures.moved(lever, to))
  if (to - from).abs() <= 1 {
    if after.advice == before.advice { return none }
    return Switch { holds_at: from, changes_at: to, before, after }
  }

  if holds_between(before, after) { return none }
  middle = (from + to) / 2
  nearest_switch(schemes, client, lever, from, middle)
    else nearest_switch(schemes, client, lever, middle, to)
}

fn holds_between(before: Comparison, after: Comparison) -> Bool {
  (advised, tax_before) = before.best() else return after.advice is none
  most = max(tax_before, after.taxes[advised] else return false)
  for rival in 0..before.taxes.size {
    match (before.taxes[rival], after.taxes[rival]) {
      (none, none) => {}
      (some(a), some(b)) => {
        if rival != advised and (min(a, b), rival) < (most, advised) { return false }
      }
      else => return false
    }
  }

  true
}

fn write_outcomes(
  edit out: Text,
  schemes: [Scheme],
  client: Client,
  today: Comparison,
  spread: Spread,
) {
  out.add("\nYear-end outcomes: the tax in ₹, and the scheme to use\n")

  entered = client.figures
  percentages: List<Int> = if entered.deductions.any(claimed => claimed > 0) {
    [0, 50, 100, 150, 200]
  } else {
    [100]
  }

  var rows: List<List<Text>> = [["Turnover", ""]], all = List<Comparison>()
  for percentage in percentages { rows[0].push("{percentage}% deductions") }
  for step in -5..=5 {
    change = spread * 20 * step
    turnover = entered.turnover + entered.turnover * change / 10_000
    var row: List<Text> = [grouped(turnover), signed_percent(change)]
    for percentage in percentages {
      var figures = entered.with_turnover(turnover)
      for edit claimed in figures.deductions { claimed = claimed * percentage / 100 }
      outcome = compare_plainly(schemes, client, figures)
      row.push(cell(outcome))
      all.push(outcome)
    }

    rows.push(row)
  }

  out.add(table_of_amounts(rows))
  if today.advice is some(advised) { out.add("{risk_line(advised, all)}\n") }
}

fn signed_percent(change: Int) -> Text {
  "{if change < 0 { "-" } else { "+" }}{percent(change.abs())}"
}

fn cell(comparison: Comparison) -> Text {
  (best, tax) = comparison.best() else return "no scheme"
  "{grouped(tax)} {label(best)}"
}

// Says what the client risks by keeping to today's advice.
fn risk_line(advised: Size, outcomes: [Comparison]) -> Text {
  var total = 0, held = 0, closed = 0, worst_loss = 0
  for outcome in outcomes {
    total += 1
    if outcome.advice == advised { held += 1 }
    if outcome.taxes[advised] is some(tax) and outcome.best() is some((_, lowest)) {
      worst_loss = max(worst_loss, tax - lowest)
    } else {
      closed += 1
    }
  }

  var text = "{label(advised)} is the advice in {held} of these {total}."
  if closed > 0 { text.add(" It can't be used in {closed}.") }
  if worst_loss > 0 {
    text.add(" In the worst of these where it can be used, it costs {rupees(worst_loss)} more")
    text.add(" than the best. Between them, the gap may be wider.")
  }

  text
}
