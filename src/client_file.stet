// Reads a CSV file with a row for each client.
import csv
import printf
import ./clients { Client }
import ./figures { Figures }
import ./input { BadLine, Mistake }
import ./money { Figure }
import ./schemes { Rulebook }

// A file needs all of these. It may also have a column for each deduction.
const fixed_columns: List<Text> = [
  "name",
  "tags",
  "turnover",
  "cash receipts",
  "cost of goods",
  "expenses",
  "other income",
]

pub fn parse(text: Str, book: Rulebook) -> List<Client> {
  parse_rows(text, book) catch csv.ParseError(e) {
    fail BadLine { line: e.line, message: "{e.kind.message()}" }
  }
}

fn parse_rows(text: Str, book: Rulebook) -> List<Client> {
  var reader = csv.named_reader(text, ','), clients = List<Client>()
  reader.rename_columns(name => "{name.trim()}")
  check_header(reader.names, book) catch e { fail BadLine { line: 1, message: e.message } }
  while reader.next() {
    // Spreadsheets often save rows of empty cells.
    if reader.row.all(cell => cell.is_blank()) { continue }
    client = parse_client(reader, book) catch e {
      fail BadLine { line: reader.line, message: e.message }
    }

    clients.push(client)
  }

  clients
}

fn check_header(columns: [Text], book: Rulebook) {
  for column in fixed_columns {
    if not columns.has(column) { fail Mistake { message: "there's no \"{column}\" column" } }
    if book.deductions.has(column) {
      fail Mistake { message: "the \"{column}\" column can't also be a deduction" }
    }
  }

  for column in columns {
    if not fixed_columns.has(column) {
      _ = input.position_among(book.deductions, column, "deductions")
    }
  }
}

fn parse_client(row: csv.Reader, book: Rulebook) -> Client {
  name = cell(row, "name")
  if name.is_empty() { fail Mistake { message: "the client has no name" } }
  tags = cell(row, "tags")

  turnover = amount(row, "turnover")
  cash_receipts = amount(row, "cash receipts")
  if cash_receipts > turnover {
    fail Mistake { message: "cash receipts are more than turnover" }
  }

  Client {
    name: printf.replace_control_chars(name),
    tags: if tags.is_empty() { [] } else { input.tags(book.tags, tags) },
    figures: Figures {
      turnover,
      cash_receipts,
      cost_of_goods: amount(row, "cost of goods"),
      expenses: amount(row, "expenses"),
      other_income: amount(row, "other income"),
      deductions: book.deductions.map(column => deduction(row, column)),
    },
  }
}

fn cell(row: csv.Reader, column: Str) -> Str {
  (row.get(column) else panic("the header was checked")).trim()
}

fn amount(row: csv.Reader, column: Str) -> Figure {
  input.amount(cell(row, column)) catch e { fail Mistake { message: "{column}: {e.message}" } }
}

// A deduction that's blank or has no column isn't claimed.
fn deduction(row: csv.Reader, column: Str) -> Figure {
  if row.get(column) is some(text) and not text.is_blank() { amount(row, column) } else { 0 }
}
