// Shows the advice and its tax in each year-end outcome.
import hint
import ./label { Label }
import ./money { grouped, percent }
import ./numeral { Field }
import ./outcomes {
  Grid, Risk, Spread, column_count, deduction_percentages, entered_column, level_count,
}
import ./page { Page }

data Heading { field: Field, size: u8 }

pub type Wording {
  labels: List<Label>,
  headings: [Heading; column_count],

  // Each level's change in turnover, such as -50%, aligned right in eight bytes.
  changes: [u64; level_count],
  change_width: u8,
}

pub fn Wording.new(scheme_count: Size, spread: Spread) -> Wording {
  var headings = [Heading { field: Field.of(""), size: 0 }; column_count]
  for column, percentage in deduction_percentages {
    text = "{percentage}% deductions"
    headings[column] = Heading { field: Field.of(text), size: u8(text.size) }
  }

  var changes = [u64(0); level_count], change_width = 0
  for level in 0..level_count {
    change = outcomes.change(spread, level)
    text = "{if change < 0 { "-" } else { "+" }}{percent(change.abs())}"
    changes[level] = Field.of(text).back
    change_width = max(change_width, text.size)
  }

  Wording { labels: label.all(scheme_count), headings, changes, change_width: u8(change_width) }
}

// The field is only filled in if the text is short enough.
data Cell { field: Field, size: u8, is_short: Bool }

data Cells { each: [Cell; level_count], widest: u8 }

const no_scheme = Cell { field: Field.of("no scheme"), size: 9, is_short: true }

inline fn Wording.cell(self, outcome: (Size, Size)?) -> Cell {
  (scheme, tax) = outcome else return no_scheme
  suffix_size = 1 + @labels[scheme].text.size
  size = numeral.size(tax) + u8(suffix_size)
  if numeral.Short.of(tax) is some(short) and numeral.SuffixSize.of(suffix_size) is some(room) {
    field = numeral.field(short).followed_by(@labels[scheme].field, room)
    return Cell { field, size, is_short: true }
  }

  Cell { ..no_scheme, size, is_short: false }
}

inline fn Wording.cells(self, grid: Grid, column: Size) -> Cells {
  var cells = Cells { each: [no_scheme; level_count], widest: 0 }
  for level in 0..level_count {
    cell = @cell(grid.best(column, level))
    cells.each[level] = cell
    cells.widest = max(cells.widest, cell.size)
  }

  cells
}

fn long_cell(grid: Grid, column: Size, level: Size) -> Text {
  hint.no_inline()
  (scheme, tax) = grid.best(column, level) else panic("that's a short cell")
  "{grouped(tax)} {label.of(scheme)}"
}

pub simd fn Wording.write(self, edit out: Page, advice: Size?, grid: Grid) {
  out.add("\nYear-end outcomes: the tax in ₹, and the scheme to use\n")
  if grid.has_one_column {
    @write_table<1, 1>(edit out, grid, entered_column)
  } else if grid.are_columns_alike {
    @write_table<column_count, 1>(edit out, grid, 0)
  } else {
    @write_table<column_count, column_count>(edit out, grid, 0)
  }

  if advice is some(advised) {
    @write_risk(
      edit out,
      advised,
      grid.risk,
      level_count * if grid.has_one_column { 1 } else { column_count },
    )
  }
}

// Writes `count` columns from `first` on. If only one is `distinct`, they all have its cells.
inline fn Wording.write_table<count, distinct>(self, edit out: Page, grid: Grid, first: Size) {
  var columns = [Cells { each: [no_scheme; level_count], widest: 0 }; distinct]
  for i in 0..distinct { columns[i] = @cells(grid, first + i) }

  turnover_width = max("Turnover".size, Int(numeral.size(grid.turnover(level_count - 1))))
  change_end = turnover_width + 2 + @change_width
  var ends = [0; count], width = change_end
  for i in 0..count {
    width += 2 + Int(max(columns[i % distinct].widest, @headings[first + i].size))
    ends[i] = width
  }

  out.add_blanks((width + 1) * (level_count + 1))
  edit table = out.last((width + 1) * (level_count + 1))
  for i in reverse 0..count {
    page.put_field(edit table, ends[i], @headings[first + i].field)
  }

  table[..8].copy_from("Turnover")
  table[width] = '\n'

  for level in 0..level_count {
    edit line = table.chunk(level + 1, width + 1)
    for i in reverse 0..count {
      cell = columns[i % distinct].each[level]
      if cell.is_short {
        page.put_field(edit line, ends[i], cell.field)
      } else {
        hint.cold_path()
        page.put_text(edit line, ends[i], long_cell(grid, first + i, level))
      }
    }

    line.store_le64(change_end - 8, @changes[level])
    page.put_first_amount(edit line, grid.turnover(level))
    line[width] = '\n'
  }
}

// Says what the client risks by keeping to today's advice.
inline fn Wording.write_risk(self, edit out: Page, advised: Size, risk: Risk, total: Size) {
  out.add_snippet(@labels[advised].text)
  out.add(" is the advice in ")
  out.add_amount(risk.held)
  out.add(" of these ")
  out.add_amount(total)
  if risk.closed > 0 {
    out.add(". It can't be used in ")
    out.add_amount(risk.closed)
  }

  if risk.worst_loss > 0 {
    out.add(". Where it can be used, it costs at most ₹")
    out.add_amount(risk.worst_loss)
    out.add(" more than the best")
  }

  out.add(".\n")
}
