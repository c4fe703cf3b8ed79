// Shows the advice and its tax in each year-end outcome.
import masks
import ./block { lanes }
import ./label { Label }
import ./money { grouped, percent }
import ./numeral { Field, Numerals, Suffix }
import ./outcomes {
  Grid, Risk, Spread, column_count, deduction_percentages, entered_column, level_count,
}
import ./page { Page }

data Heading { field: Field, size: u8 }

pub type Wording {
  labels: List<Label>,
  widest_label: u8,
  suffixes: List<Suffix>,  // for the schemes whose labels fit beside any Short amount
  headings: [Heading; column_count],

  // Each level's change in turnover, such as -50%, aligned right in eight bytes.
  changes: [u64; level_count],
  change_width: u8,
}

pub fn Wording.new(scheme_count: Size, spread: Spread) -> Wording {
  var headings = [Heading { field: Field.of(""), size: 0 }; column_count]
  for column, percentage in deduction_percentages {
    text = "{percentage}% deductions"
    headings[column] = Heading { field: Field.of(text), size: u8(text.size) }
  }

  var changes = [u64(0); level_count], change_width = 0
  for level in 0..level_count {
    change = outcomes.change(spread, level)
    text = "{if change < 0 { "-" } else { "+" }}{percent(change.abs())}"
    changes[level] = Field.of(text).back
    change_width = max(change_width, text.size)
  }

  Wording {
    labels: label.all(scheme_count),
    widest_label: u8("#{scheme_count}".size),
    suffixes: List.filled_by(min(scheme_count, 99), scheme => Suffix(" {label.of(scheme)}")),
    headings,
    changes,
    change_width: u8(change_width),
  }
}

// A column's cells. Where there's no scheme, the position is past the last.
data Cells { schemes: [Int; lanes], taxes: Numerals, widest: Size }

inline fn Wording.cells(self, grid: Grid, column: Size) -> Cells {
  (schemes, amounts) = grid.whole_column(column)
  taxes = Numerals(amounts)
  var widest_tax: u32 = 0
  for k in 0..lanes { widest_tax = max(widest_tax, taxes.sizes[k]) }

  // The headings are nearly always wider than any cell could be.
  most = widest_tax + 1 + @widest_label
  widest = if most <= @headings[0].size { 0 } else { @widest_cell(schemes, taxes.sizes) }
  Cells { schemes, taxes, widest }
}

fn Wording.widest_cell(self, schemes: [Int; lanes], sizes: [u32; lanes]) -> Size {
  var widest = 0
  for level in 0..level_count {
    if @labels.get(schemes[level]) is some(each) {
      widest = max(widest, sizes[level] + 1 + each.text.size)
    }
  }

  widest
}

inline fn Wording.field(self, cells: Cells, level: masks.Lane16) -> Field? {
  suffix = try @suffixes.get(cells.schemes[level])
  if cells.taxes.is_short(level) { cells.taxes.field(level).followed_by(suffix) } else { none }
}

fn put_unusual_cell(edit line: [u8], end: Size, outcome: (Size, Size)?) {
  text = if outcome is some((scheme, tax)) {
    "{grouped(tax)} {label.of(scheme)}"
  } else {
    "no scheme"
  }

  page.put_text(edit line, end, text)
}

pub simd fn Wording.write(self, edit out: Page, advice: Size?, grid: Grid) {
  out.add("\nYear-end outcomes: the tax in ₹, and the scheme to use\n")
  if grid.has_one_column {
    @write_table<1, 1>(edit out, grid, entered_column)
  } else if grid.are_columns_alike {
    @write_table<column_count, 1>(edit out, grid, 0)
  } else {
    @write_table<column_count, column_count>(edit out, grid, 0)
  }

  if advice is some(advised) {
    @write_risk(
      edit out,
      advised,
      grid.risk,
      level_count * if grid.has_one_column { 1 } else { column_count },
    )
  }
}

// Writes `count` columns from `first` on. If only one is `distinct`, they all have its cells.
inline fn Wording.write_table<count, distinct>(self, edit out: Page, grid: Grid, first: Size) {
  var columns = [@cells(grid, first); distinct]
  for i in 1..distinct { columns[i] = @cells(grid, first + i) }
  turnovers = Numerals(grid.turnovers)

  // No line of the table is as long as 256 bytes.
  change_start =
    u8(max("Turnover".size, Int(turnovers.sizes[level_count - 1])) + 2 + @change_width - 8)
  var starts = [u8(0); count], end = change_start + 8
  for i in 0..count {
    end += 2 + u8(max(columns[i % distinct].widest, @headings[first + i].size))
    starts[i] = end - 16
  }

  line_size = Int(end) + 1
  out.add_blanks(line_size * (level_count + 1))
  edit table = out.last(line_size * (level_count + 1))
  for i in reverse 0..count {
    page.put_field(edit table, starts[i], @headings[first + i].field)
  }

  table[..8].copy_from("Turnover")
  table[end] = '\n'

  var at = line_size
  for level, change in @changes[..level_count] {
    edit line = table[at..at + page.slack]
    shared = @field(columns[0], level)
    for i in reverse 0..count {
      if (if distinct == 1 { shared } else { @field(columns[i % distinct], level) })
          is some(field) {
        page.put_field(edit line, starts[i], field)
      } else {
        put_unusual_cell(edit line, starts[i] + 16, grid.best(first + i, level))
      }
    }

    line.store_le64(change_start, change)
    if turnovers.is_short(level) {
      _ = page.put_left(edit line, turnovers.field(level))
    } else {
      page.put_text(edit line, turnovers.sizes[level], grouped(grid.turnover(level)))
    }

    line[end] = '\n'
    at += line_size
  }
}

// Says what the client risks by keeping to today's advice, in the table's outcomes alone.
inline fn Wording.write_risk(self, edit out: Page, advised: Size, risk: Risk, total: Size) {
  out.add_snippet(@labels[advised].text)
  out.add(" is the advice in ")
  out.add_amount(risk.held)
  out.add(" of these ")
  out.add_amount(total)
  if risk.closed > 0 {
    out.add(". It can't be used in ")
    out.add_amount(risk.closed)
  }

  if risk.worst_loss > 0 {
    out.add(". In the worst of these where it can be used, it costs ₹")
    out.add_amount(risk.worst_loss)
    out.add(" more than the best. Between them, the gap may be wider")
  }

  out.add(".\n")
}
