// The advice on a client's figures as they stand, and the working behind it.
part proofs/worked_comparison

import masks
import unicode
import ./block { lanes }
import ./clients { Client }
import ./figures { Figures }
import ./label { Label }
import ./money { grouped, percent }
import ./monotonic
import ./numeral { Numerals, field_size }
import ./page { Page, Snippet, snippet }
import ./plan { Plan }
import ./schedule { unlimited }
import ./schemes { Refusal, Rulebook, Scheme }
import ./standing { Assessment, Standing }
import ./tax { Working }

// A line that isn't always shown is left out when it's nothing under every scheme.
table Line         | label: Str         | is_always_shown: Bool {
  profit           | "Profit"           | true
  other_income     | "Other income"     | false
  unused_loss      | "Unused loss"      | false
  deductions       | "Deductions"       | false
  income_rounding  | "Income rounding"  | false
  income           | "Taxable income"   | true
  band_tax         | "Tax on the bands" | true
  rebate           | "Rebate"           | false
  rebate_relief    | "Rebate relief"    | false
  surcharge        | "Surcharge"        | false
  surcharge_relief | "Surcharge relief" | false
  cess             | "Cess"             | false
  tax_rounding     | "Tax rounding"     | false
  payable          | "Tax payable"      | true
}

const label_width = 16
const line_starts: [[u8; 1 + label_width]; lanes] = padded_labels()
const always_shown: u64 = Line.all.sum(line => u64(line.is_always_shown) << Int(line))

fn padded_labels() -> [[u8; 1 + label_width]; lanes] {
  var starts = [[u8(0); 1 + label_width]; lanes]
  for line in Line.all {
    starts[Int(line)].copy_from("\n{line.label.pad_end(label_width)}")
  }

  starts
}

// Each line has a lane, and the lanes that are left over hold nothing.
inline fn amounts_in(working: Working, figures: Figures) -> [Int; lanes] {
  // These could change places with other lines, and a column would still add up.
  claim result[Int(Line.unused_loss)] == working.unused_loss
  claim result[Int(Line.income_rounding)] == working.income_rounding
  claim result[Int(Line.tax_rounding)] == working.tax_rounding

  [
    working.profit,
    figures.other_income,
    working.unused_loss,
    -working.deductions,
    working.income_rounding,
    working.income,
    working.band_tax,
    -working.rebate,
    -working.rebate_relief,
    working.surcharge,
    -working.surcharge_relief,
    working.cess,
    working.tax_rounding,
    working.payable,
    0,
    0,
  ]
}

// What's said about a scheme, as far as it's the same for every client.
data SchemeWording {
  advice: Snippet<128>,
  listing: Snippet<64>,
  profit: Snippet<32>,
  after_cash: Snippet<32>,

  // This has every band in full. `band_ends` says where each one's amount begins.
  bands: Snippet<128>,
  band_ends: List<Size>,
}

pub type Wording {
  labels: List<Label>,
  schemes: List<SchemeWording>,
  lacks_tag: List<Snippet<64>>,
  has_tag: List<Snippet<64>>,
}

pub fn Wording.new(book: Rulebook) -> Wording {
  rows = List.filled_by(book.schemes.size, i => [label.of(i), book.schemes[i].name, "|"].list())
  listings = unicode.format_table(rows, [])
  lines = listings.lines()
  Wording {
    labels: label.all(book.schemes.size),
    schemes: List.filled_by(
      lines.size,
      i => wording_for(i, book.schemes[i], lines[i].trim_suffix("|")),
    ),
    lacks_tag: book.tags.map(tag => snippet<64>("not eligible  isn't tagged {tag}\n")),
    has_tag: book.tags.map(tag => snippet<64>("not eligible  is tagged {tag}\n")),
  }
}

fn wording_for(position: Size, scheme: Scheme, listing: Str) -> SchemeWording {
  steps = scheme.rules.bands
  var bands = "{label.of(position)} bands:  ", band_ends: List<Size> = [bands.size]
  for i, step in steps {
    if i > 0 { bands.add("{grouped(step.above - steps[i - 1].above)} + ") }
    bands.add("{percent(step.rate)} of ")
    band_ends.push(bands.size)
  }

  (before_cash, after_cash): (Text, Text) = match scheme.rules.profit {
    :books => ("", "")
    :presumed(on_cash, on_digital) =>
      ("{percent(on_cash)} of ", " cash + {percent(on_digital)} of ")
  }

  SchemeWording {
    advice: snippet<128>("Advice: {label.of(position)} {scheme.name}, with tax of ₹"),
    listing: snippet<64>(listing),
    profit: snippet<32>("{label.of(position)} profit: {before_cash}"),
    after_cash: snippet<32>(after_cash),
    bands: snippet<128>(bands),
    band_ends,
  }
}

// A column of the working. Its fields start at `start` in each line.
pub type WorkingColumn {
  scheme: Size = 0,
  start: Size = 0,
  amounts: [Int; lanes] = [0; lanes],
  signs: [u32; lanes] = [0; lanes],
  numerals: Numerals = Numerals([0; lanes]),
}

pub fn scratch_columns(scheme_count: Size) -> List<WorkingColumn> {
  List.filled(scheme_count, WorkingColumn {})
}

inline fn WorkingColumn.add_to(self, edit out: Page, lane: Size) {
  if @numerals.is_short(lane) {
    out.add_field(@numerals.field(lane))
  } else {
    out.add_long(@amounts[lane])
  }
}

pub simd fn Wording.write(
  self,
  edit out: Page,
  schemes: [Scheme],
  plans: [Plan],
  client: Client,
  standing: Standing,
  edit scratch: [WorkingColumn],
) {
  proved require standing.is_for(plans, client.figures)

  edit columns = scratch[..standing.assessments.size]
  for i, each in standing.assessments {
    edit column = columns[i]
    column.scheme = each.scheme
    column.amounts = amounts_in(each.working, client.figures)
  }

  @write_advice(edit out, standing)
  if client.present_scheme is some(present) { @write_present(edit out, standing, present) }
  out.add("\n")
  (shown, width) = @lay_out(edit columns)
  prove every i, column in columns {
    column.adds_up(shown, :profit, :income) and column.adds_up(shown, :band_tax, :payable)
  } by {
    source = standing.assessments[i]
    shown_lines_add_up(column, shown, source, plans[source.scheme], client.figures)
  }

  @write_list(edit out, schemes, plans, client, standing, columns)
  if columns.is_empty() { return }
  @write_working(edit out, columns, shown, width)
  for each in standing.assessments {
    @write_terms(edit out, each, plans[each.scheme], client.figures)
  }
}

// Returns a bit for each line that's shown, and the width of the working.
inline fn Wording.lay_out(self, edit columns: [WorkingColumn]) -> (u64, Size) {
  claim every i, column in columns { column.amounts == (old columns)[i].amounts }

  // A line is left out only when it's nothing in every column.
  claim every line: Line {
    is_shown(result.0, line)
      == (line.is_always_shown or any column in columns { column.amounts[Int(line)] != 0 })
  }

  claim every column in columns {
    every k in 0..lanes {
      column.signs[k] == if column.amounts[k] < 0 { '-' } else { ' ' }
    }
  }

  var shown = always_shown, width: Size = label_width
  for edit column in columns {
    numerals = Numerals(column.amounts)
    var signs = [u32(' '); lanes], signed_sizes = [u32(0); lanes], widest: u32 = 0
    for k in 0..lanes {
      is_negative = numerals.clamped[k] < 0
      signs[k] = if is_negative { '-' } else { ' ' }
      signed_sizes[k] = numerals.sizes[k] +% u32(is_negative)
    }

    for k in 0..lanes { widest = max(widest, signed_sizes[k]) }
    shown |= masks.bitmask_x16(k => numerals.clamped[k] != 0)
    width += 2 + max(Int(widest), @labels[column.scheme].text.size)
    column.start = width - field_size
    column.signs = signs
    column.numerals = numerals
  }

  (shown, width)
}

inline fn Wording.write_advice(self, edit out: Page, standing: Standing) {
  (best, lowest) = standing.today.best() else {
    out.add("Advice: none, as this client can't use any of the schemes.\n")
    return
  }

  out.add_snippet(@schemes[best].advice)
  out.add_amount(lowest)

  var next = best, next_tax = unlimited
  for each in standing.assessments {
    is_next = (each.scheme != best) & (each.working.payable < next_tax)
    next = if is_next { each.scheme } else { next }
    next_tax = if is_next { each.working.payable } else { next_tax }
  }

  if next == best {
    out.add(". No other scheme is open.\n")
  } else if next_tax == lowest {
    out.add(". ")
    out.add_snippet(@labels[next].text)
    out.add(" costs the same.\n")
  } else {
    out.add(". That's ₹")
    out.add_amount(next_tax - lowest)
    out.add(" less than ")
    out.add_snippet(@labels[next].text)
    out.add(".\n")
  }
}

inline fn Wording.write_present(self, edit out: Page, standing: Standing, present: Size) {
  out.add("Now on ")
  out.add_snippet(@labels[present].text)
  match standing.today.saving_from(present) {
    none => out.add(", which can't be used.\n")
    some(0) => out.add(": changing saves nothing.\n")
    some(saving) => {
      out.add(": changing saves ₹")
      out.add_amount(saving)
      out.add(".\n")
    }
  }
}

inline fn Wording.write_list(
  self,
  edit out: Page,
  schemes: [Scheme],
  plans: [Plan],
  client: Client,
  standing: Standing,
  columns: [WorkingColumn],
) {
  payable = Int(Line.payable)
  refusal_width = "not eligible".size
  var width = refusal_width * Int(columns.size < schemes.size), listed: Size = 0
  for column in columns { width = max(width, 1 + Int(column.numerals.sizes[payable])) }

  for scheme, wording in @schemes {
    out.add_snippet(wording.listing)
    if columns.get(listed) is some(column) and column.scheme == scheme {
      listed += 1
      out.add_few_blanks(width - 1 - column.numerals.sizes[payable])
      out.add("₹")
      column.add_to(edit out, payable)
      out.add("\n")
    } else {
      out.add_few_blanks(width - refusal_width)
      refusal = plans[scheme].gate.refusal(
        schemes[scheme],
        client,
        standing.tag_bits,
        standing.ceilings[scheme],
      )
      @write_refusal(edit out, refusal)
    }
  }
}

inline fn Wording.write_refusal(self, edit out: Page, refusal: Refusal) {
  match refusal {
    :lacks_tag(tag) => out.add_snippet(@lacks_tag[tag])
    :has_tag(tag) => out.add_snippet(@has_tag[tag])
    :too_much_cash => out.add("not eligible  takes too much in cash\n")
    :turnover_above(limit) => {
      out.add("not eligible  turnover is above ₹")
      out.add_amount(limit)
      out.add("\n")
    }
  }
}

inline fn Wording.write_working(
  self,
  edit out: Page,
  columns: [WorkingColumn],
  shown: u64,
  width: Size,
) {
  proved require every column in columns {
    column.adds_up(shown, :profit, :income) and column.adds_up(shown, :band_tax, :payable)
  }

  // Each line comes after a line break. The sign of the rupee takes two more bytes than columns.
  size = 2 + (width + 1) * (shown.count_ones() + 1)
  out.add_blanks(size)
  edit table = out.last(size)
  for column in reverse columns {
    page.put_field(edit table, column.start + 3, @labels[column.scheme].field)
  }

  table[..16].copy_from("\nWorking, in ₹")

  var left = shown, at = width + 3
  while left != 0 {
    line = masks.first_set_bit(left) % lanes
    left = masks.clear_first_set_bit(left)
    edit row = table[at..]
    for column in reverse columns { column.put(edit row, line) }
    row[..1 + label_width].copy_from(line_starts[line])
    at += width + 1
  }

  out.add("\n\n")
}

// Writes one line's amount, aligned right in the column's field. That's wider than the column, and
// overlaps those to its left, so a row is filled in from right to left.
inline fn WorkingColumn.put(self, edit row: [u8], line: masks.Lane16) {
  start = 1 + @start  // The row begins with its line break.
  size = @numerals.sizes[line]
  if size > numeral.short_size {
    page.put_text(edit row, start + field_size, grouped(@amounts[line]))
    return
  }

  // A Short amount and its blanks take the field's last twelve bytes.
  edit field = row[start..start + field_size]
  field.store_le32(4, @numerals.fronts[line])
  field.store_le64(8, @numerals.backs[line])

  // The sign, which may be a blank, goes just before the first digit.
  field[field_size - 1 - size] = u8.wrap(@signs[line])
}

inline fn Wording.write_terms(
  self,
  edit out: Page,
  assessment: Assessment,
  plan: Plan,
  figures: Figures,
) {
  wording = @schemes[assessment.scheme]
  out.add_snippet(wording.profit)
  if plan.uses_books() {
    out.add_amount(figures.turnover)
    out.add(" turnover - ")
    out.add_amount(figures.cost_of_goods)
    out.add(" goods - ")
    out.add_amount(figures.expenses)
    out.add(" expenses\n")
  } else {
    out.add_amount(figures.cash_receipts)
    out.add_snippet(wording.after_cash)
    out.add_amount(figures.turnover - figures.cash_receipts)
    out.add(" digital\n")
  }

  out.add_start(wording.bands, wording.band_ends[assessment.bands_reached])
  if assessment.bands_reached == 0 {
    out.add("none is reached\n")
  } else {
    out.add_amount(assessment.working.income - plan.schedule.bands[assessment.bands_reached].above)
    out.add("\n")
  }
}
