// The advice on a client's figures as they stand, and the working behind it.
import masks
import unicode
import ./clients { Client }
import ./figures { Figures }
import ./label { Label }
import ./money { grouped, percent }
import ./numeral
import ./page { Page, Snippet, snippet }
import ./plan { Plan }
import ./schedule { unlimited }
import ./schemes { Refusal, Rulebook, Scheme }
import ./standing { Standing }
import ./tax { Working }

// A line that isn't always shown is left out when it's nothing under every scheme.
table Line         | label: Str         | is_always_shown: Bool {
  profit           | "Profit"           | true
  other_income     | "Other income"     | false
  deductions       | "Deductions"       | false
  income           | "Taxable income"   | true
  band_tax         | "Tax on the bands" | true
  rebate           | "Rebate"           | false
  rebate_relief    | "Rebate relief"    | false
  surcharge        | "Surcharge"        | false
  surcharge_relief | "Surcharge relief" | false
  cess             | "Cess"             | false
  payable          | "Tax payable"      | true
}

const line_count = 11
const label_width = 16
const padded_labels: List<Text> = Line.all.map(line => line.label.pad_end(label_width))
const always_shown: u64 = Line.all.sum(line => u64(line.is_always_shown) << Int(line))

// The amounts are in the order of the lines.
inline fn amounts_in(working: Working, figures: Figures) -> [Int; line_count] {
  [
    working.profit,
    figures.other_income,
    -working.deductions,
    working.income,
    working.band_tax,
    -working.rebate,
    -working.rebate_relief,
    working.surcharge,
    -working.surcharge_relief,
    working.cess,
    working.payable,
  ]
}

// What's said about a scheme, as far as it's the same for every client.
data SchemeWording {
  advice: Snippet<128>,
  listing: Snippet<64>,
  profit: Snippet<32>,
  after_cash: Snippet<32>,

  // This has every band in full. `band_ends` says where each one's amount begins.
  bands: Snippet<128>,
  band_ends: List<Size>,
}

pub type Wording {
  labels: List<Label>,
  schemes: List<SchemeWording>,
  lacks_tag: List<Snippet<64>>,
  has_tag: List<Snippet<64>>,
}

pub fn Wording.new(book: Rulebook) -> Wording {
  rows = List.filled_by(book.schemes.size, i => [label.of(i), book.schemes[i].name, "|"].list())
  listings = unicode.format_table(rows, [])
  lines = listings.lines()
  Wording {
    labels: label.all(book.schemes.size),
    schemes: List.filled_by(
      lines.size,
      i => wording_for(i, book.schemes[i], lines[i].trim_suffix("|")),
    ),
    lacks_tag: book.tags.map(tag => snippet<64>("not eligible  isn't tagged {tag}\n")),
    has_tag: book.tags.map(tag => snippet<64>("not eligible  is tagged {tag}\n")),
  }
}

fn wording_for(position: Size, scheme: Scheme, listing: Str) -> SchemeWording {
  steps = scheme.rules.bands
  var bands = "{label.of(position)} bands:  ", band_ends: List<Size> = [bands.size]
  for i, step in steps {
    if i > 0 { bands.add("{grouped(step.above - steps[i - 1].above)} + ") }
    bands.add("{percent(step.rate)} of ")
    band_ends.push(bands.size)
  }

  (before_cash, after_cash): (Text, Text) = match scheme.rules.profit {
    :books => ("", "")
    :presumed(on_cash, on_digital) =>
      ("{percent(on_cash)} of ", " cash + {percent(on_digital)} of ")
  }

  SchemeWording {
    advice: snippet<128>("Advice: {label.of(position)} {scheme.name}, with tax of ₹"),
    listing: snippet<64>(listing),
    profit: snippet<32>("{label.of(position)} profit: {before_cash}"),
    after_cash: snippet<32>(after_cash),
    bands: snippet<128>(bands),
    band_ends,
  }
}

// A column of the working, which ends at `end` in each line.
pub data Column { scheme: Size, amounts: [Int; line_count], end: Size }

// `columns` is only scratch space.
pub simd fn Wording.write(
  self,
  edit out: Page,
  schemes: [Scheme],
  plans: [Plan],
  client: Client,
  standing: Standing,
  edit columns: List<Column>,
) {
  @write_advice(edit out, standing)
  @write_list(edit out, schemes, plans, client, standing)
  if standing.columns.is_empty() { return }
  @write_working(edit out, client.figures, standing, edit columns)
  for column in standing.columns {
    @write_profit(edit out, column.scheme, plans[column.scheme], client.figures)
    @write_bands(edit out, column.scheme, plans[column.scheme], column.working.income)
  }
}

inline fn Wording.write_advice(self, edit out: Page, standing: Standing) {
  (best, lowest) = standing.today.best() else {
    out.add("Advice: none, as this client can't use any of the schemes.\n\n")
    return
  }

  out.add_snippet(@schemes[best].advice)
  out.add_amount(lowest)

  var next = best, next_tax = unlimited
  for column in standing.columns {
    is_next = (column.scheme != best) & (column.working.payable < next_tax)
    next = if is_next { column.scheme } else { next }
    next_tax = if is_next { column.working.payable } else { next_tax }
  }

  if next == best {
    out.add(". No other scheme is open.\n\n")
  } else if next_tax == lowest {
    out.add(". ")
    out.add_snippet(@labels[next].text)
    out.add(" costs the same.\n\n")
  } else {
    out.add(". That's ₹")
    out.add_amount(next_tax - lowest)
    out.add(" less than ")
    out.add_snippet(@labels[next].text)
    out.add(".\n\n")
  }
}

inline fn Wording.write_list(
  self,
  edit out: Page,
  schemes: [Scheme],
  plans: [Plan],
  client: Client,
  standing: Standing,
) {
  refusal_width = "not eligible".size
  var highest = 0
  for column in standing.columns { highest = max(highest, column.working.payable) }
  width =
    max(1 + Int(numeral.size(highest)), refusal_width * Int(standing.columns.size < schemes.size))

  for scheme, tax in standing.today.taxes {
    out.add_snippet(@schemes[scheme].listing)
    if tax is some(amount) {
      out.add_blanks(width - 1 - numeral.size(amount))
      out.add("₹")
      out.add_amount(amount)
      out.add("\n")
    } else {
      out.add_blanks(width - refusal_width)
      refusal = plans[scheme].gate.refusal(
        schemes[scheme],
        client,
        standing.tag_bits,
        standing.ceilings[scheme],
      )
      @write_refusal(edit out, refusal)
    }
  }
}

inline fn Wording.write_refusal(self, edit out: Page, refusal: Refusal) {
  match refusal {
    :lacks_tag(tag) => out.add_snippet(@lacks_tag[tag])
    :has_tag(tag) => out.add_snippet(@has_tag[tag])
    :too_much_cash => out.add("not eligible  takes too much in cash\n")
    :turnover_above(limit) => {
      out.add("not eligible  turnover is above ₹")
      out.add_amount(limit)
      out.add("\n")
    }
  }
}

inline fn Wording.write_working(
  self,
  edit out: Page,
  figures: Figures,
  standing: Standing,
  edit columns: List<Column>,
) {
  var shown = always_shown, width: Size = label_width
  columns.clear()
  for column in standing.columns {
    amounts = amounts_in(column.working, figures)
    var highest = 0, lowest = 0
    for line in 0..line_count {
      (highest, lowest) = (max(highest, amounts[line]), min(lowest, amounts[line]))
      shown |= u64(amounts[line] != 0) << line
    }

    widest = max(numeral.size(highest), numeral.size(-lowest) + 1)
    width += 2 + max(Int(widest), @labels[column.scheme].text.size)
    columns.push(Column { scheme: column.scheme, amounts, end: width })
  }

  // The sign of the rupee takes two more bytes than it does columns.
  out.add("\n")
  out.add_blanks(width + 2)
  edit heading = out.last(width + 2)
  for column in reverse columns {
    page.put_field(edit heading, column.end + 2, @labels[column.scheme].field)
  }

  heading[..15].copy_from("Working, in ₹")

  while shown != 0 {
    line = masks.first_set_bit(shown)
    shown = masks.clear_first_set_bit(shown)
    out.add("\n")
    out.add_blanks(width)
    edit row = out.last(width)
    for column in reverse columns { page.put_amount(edit row, column.end, column.amounts[line]) }
    row[..label_width].copy_from(padded_labels[line].bytes[..label_width])
  }

  out.add("\n\n")
}

inline fn Wording.write_profit(self, edit out: Page, scheme: Size, plan: Plan, figures: Figures) {
  out.add_snippet(@schemes[scheme].profit)
  if plan.uses_books() {
    out.add_amount(figures.turnover)
    out.add(" turnover - ")
    out.add_amount(figures.cost_of_goods)
    out.add(" goods - ")
    out.add_amount(figures.expenses)
    out.add(" expenses\n")
  } else {
    out.add_amount(figures.cash_receipts)
    out.add_snippet(@schemes[scheme].after_cash)
    out.add_amount(figures.turnover - figures.cash_receipts)
    out.add(" digital\n")
  }
}

inline fn Wording.write_bands(self, edit out: Page, scheme: Size, plan: Plan, income: Int) {
  reached = plan.schedule.bands_reached(income)
  out.add_start(@schemes[scheme].bands, @schemes[scheme].band_ends[reached])
  if reached == 0 {
    out.add("none is reached\n")
  } else {
    out.add_amount(income - plan.schedule.bands[reached].above)
    out.add("\n")
  }
}
