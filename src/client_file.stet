// Reads a CSV file with a row for each client.
import csv
import printf
import ./clients { Client }
import ./figures { Figures }
import ./input { BadLine, Mistake }
import ./money { Figure }
import ./schemes { Rulebook }

pub table FigureColumn | heading: Str {
  turnover             | "turnover"
  cash_receipts        | "cash receipts"
  cost_of_goods        | "cost of goods"
  expenses             | "expenses"
  other_income         | "other income"
}

// A file needs all of these. It may also have `present_column`, and a column for each deduction.
pub const fixed_columns: List<Text> =
  ["name", "tags"] + FigureColumn.all.map(each => "{each.heading}")

pub const present_column = "present scheme"

pub fn parse(text: Str, book: Rulebook) -> List<Client> {
  parse_rows(text, book) catch csv.ParseError(e) {
    fail BadLine { line: e.line, message: "{e.kind.message()}" }
  }
}

fn parse_rows(text: Str, book: Rulebook) -> List<Client> {
  var reader = read_header(text, book), clients = List<Client>()
  while reader.next() {
    client = parse_row(Row { columns: reader.names, cells: reader.row }, book) catch e {
      fail BadLine { line: reader.line, message: e.message }
    }

    if client is some(found) { clients.push(found) }
  }

  clients
}

pub fn read_header(text: Str, book: Rulebook) -> csv.Reader {
  from text

  var reader = csv.named_reader(text, ',')
  reader.rename_columns(name => "{name.trim()}")
  check_header(reader.names, book) catch e {
    fail BadLine { line: reader.line, message: e.message }
  }

  reader
}

fn check_header(columns: [Text], book: Rulebook) {
  for column in fixed_columns {
    if not columns.has(column) { fail Mistake { message: "there's no \"{column}\" column" } }
    check_not_deduction(column, book)
  }

  for column in columns {
    if column == present_column {
      check_not_deduction(column, book)
    } else if not fixed_columns.has(column) {
      _ = input.position_among(book.deductions, column, "deductions")
    }
  }
}

fn check_not_deduction(column: Text, book: Rulebook) {
  if book.deductions.has(column) {
    fail Mistake { message: "the \"{column}\" column can't also be a deduction" }
  }
}

pub data Row { columns: [Text], cells: [Text] }

fn Row.get(self, column: Str) -> Str? {
  @cells[try @columns.find_where(each => each == column)][..]
}

// Returns none for a row of empty cells, which spreadsheets often save.
pub fn parse_row(row: Row, book: Rulebook) -> Client? {
  if row.cells.all(cell => cell.is_blank()) { return none }
  name = cell(row, "name")
  if name.is_blank() { fail Mistake { message: "the client has no name" } }
  tags = cell(row, "tags")

  turnover = amount(row, "turnover")
  cash_receipts = amount(row, "cash receipts")
  if cash_receipts > turnover {
    fail Mistake { message: "cash receipts are more than turnover" }
  }

  Client {
    name: printf.replace_control_chars(name),
    tags: if tags.is_empty() { [] } else { input.tags(book.tags, tags) },
    present_scheme: present_scheme(row, book),
    figures: Figures {
      turnover,
      cash_receipts,
      cost_of_goods: amount(row, "cost of goods"),
      expenses: amount(row, "expenses"),
      other_income: amount(row, "other income"),
      deductions: book.deductions.map(column => deduction(row, column)),
    },
  }
}

fn cell(row: Row, column: Str) -> Str {
  (row.get(column) else panic("the header was checked")).trim()
}

fn amount(row: Row, column: Str) -> Figure {
  input.amount(cell(row, column)) catch e { fail Mistake { message: "{column}: {e.message}" } }
}

fn present_scheme(row: Row, book: Rulebook) -> Size? {
  name = (try row.get(present_column)).trim()
  if name.is_blank() { return none }
  position = book.schemes.find_where(scheme => scheme.name == name)
    else fail Mistake { message: "{present_column}: no scheme is called \"{name}\"" }
  position
}

// A deduction that's blank or has no column isn't claimed.
fn deduction(row: Row, column: Str) -> Figure {
  if row.get(column) is some(text) and not text.is_blank() { amount(row, column) } else { 0 }
}
