// The advice on a client's figures as they stand, and the working behind it.
import unicode
import ./advice { Comparison }
import ./clients { Client }
import ./figures { Figures }
import ./money { grouped, percent, rupees }
import ./rules { Rules }
import ./schemes { Refusal, Rulebook, Scheme }
import ./tax { Working }

// A column of the working, for a scheme that the client can use.
data Column { scheme: Size, rules: read Rules, working: Working }

// A line that isn't always shown is left out when it's nothing under every scheme.
table Line         | label: Str         | is_always_shown: Bool {
  profit           | "Profit"           | true
  other_income     | "Other income"     | false
  deductions       | "Deductions"       | false
  income           | "Taxable income"   | true
  band_tax         | "Tax on the bands" | true
  rebate           | "Rebate"           | false
  rebate_relief    | "Rebate relief"    | false
  surcharge        | "Surcharge"        | false
  surcharge_relief | "Surcharge relief" | false
  cess             | "Cess"             | false
  payable          | "Tax payable"      | true
}

fn Line.amount(self, figures: Figures, working: Working) -> Int {
  match self {
    :profit => working.profit
    :other_income => figures.other_income
    :deductions => -working.deductions
    :income => working.income
    :band_tax => working.band_tax
    :rebate => -working.rebate
    :rebate_relief => -working.rebate_relief
    :surcharge => working.surcharge
    :surcharge_relief => -working.surcharge_relief
    :cess => working.cess
    :payable => working.payable
  }
}

// The report numbers the schemes from 1.
pub fn label(scheme: Size) -> Text { "#{scheme + 1}" }

pub fn write(edit out: Text, book: Rulebook, client: Client, today: Comparison) {
  schemes = book.schemes
  out.add("{advice_line(schemes, today)}\n\n")
  out.add(scheme_list(book, client, today))

  var columns = List<Column>()
  for i, scheme in schemes {
    payable = today.taxes[i] else continue
    working = tax.work_out(scheme.rules, client.figures)
    if working.payable != payable { panic("the vector and plain calculations differ") }
    columns.push(Column { scheme: i, rules: scheme.rules, working })
  }

  if columns.is_empty() { return }
  out.add("\n{working_table(columns, client.figures)}\n")
  for column in columns {
    out.add("{label(column.scheme)} profit: {profit_terms(column.rules, client.figures)}\n")
    out.add("{label(column.scheme)} bands:  {band_terms(column.rules, column.working.income)}\n")
  }
}

fn advice_line(schemes: [Scheme], today: Comparison) -> Text {
  (best, lowest) =
    today.best() else return "Advice: none, as this client can't use any of the schemes."
  opening = "Advice: {label(best)} {schemes[best].name}, with tax of {rupees(lowest)}."

  var rivals = List<(Int, Size)>()
  for i, tax in today.taxes {
    if i != best and tax is some(amount) { rivals.push((amount, i)) }
  }

  (next_tax, next) = rivals.min() else return "{opening} No other scheme is open."
  if next_tax == lowest { return "{opening} {label(next)} costs the same." }
  "{opening} That's {rupees(next_tax - lowest)} less than {label(next)}."
}

fn scheme_list(book: Rulebook, client: Client, today: Comparison) -> Text {
  var rows = List<List<Text>>()
  for i, scheme in book.schemes {
    var row: List<Text> = [label(i), scheme.name]
    if today.taxes[i] is some(amount) { row.push(rupees(amount)) }
    if scheme.refusal(client, client.figures.turnover) is some(refusal) {
      row.append(["not eligible", reason(book.tags, refusal)])
    }

    rows.push(row)
  }

  unicode.format_table(rows, [:left, :left, :right])
}

fn reason(tags: [Text], refusal: Refusal) -> Text {
  match refusal {
    :lacks_tag(tag) => "isn't tagged {tags[tag]}"
    :has_tag(tag) => "is tagged {tags[tag]}"
    :too_much_cash => "takes too much in cash"
    :turnover_above(limit) => "turnover is above {rupees(limit)}"
  }
}

fn working_table(columns: [Column], figures: Figures) -> Text {
  var rows: List<List<Text>> = [["Working, in ₹"]]
  rows[0].append(columns.map(column => label(column.scheme)))
  for line in Line.all {
    amounts = columns.map(column => line.amount(figures, column.working))
    if not line.is_always_shown and amounts.all(amount => amount == 0) { continue }
    var row: List<Text> = [line.label]
    for amount in amounts { row.push(grouped(amount)) }
    rows.push(row)
  }

  table_of_amounts(rows)
}

// The first column has labels, and the others are aligned right.
pub fn table_of_amounts(rows: [List<Text>]) -> Text {
  require not rows.is_empty()

  alignments: List<unicode.Align> =
    List.filled_by(rows[0].size, i => if i == 0 { :left } else { :right })
  unicode.format_table(rows, alignments)
}

fn profit_terms(rules: Rules, figures: Figures) -> Text {
  match rules.profit {
    :books => "{grouped(figures.turnover)} turnover - {grouped(figures.cost_of_goods)} goods"
      + " - {grouped(figures.expenses)} expenses"
    :presumed(on_cash, on_digital) => "{percent(on_cash)} of {grouped(figures.cash_receipts)} cash"
      + " + {percent(on_digital)} of {grouped(figures.turnover - figures.cash_receipts)} digital"
  }
}

fn band_terms(rules: Rules, income: Int) -> Text {
  var terms = List<Text>()
  for i, band in rules.bands {
    part = tax.income_in_band(rules.bands, i, income)
    if part > 0 { terms.push("{percent(band.rate)} of {grouped(part)}") }
  }

  if terms.is_empty() { "none is reached" } else { terms.join(" + ") }
}
