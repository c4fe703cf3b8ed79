// Reads a clients file in which each row is one line, so that it can be read in pieces.
//
// This never words a mistake. It gives up, and client_file.stet reads the file from the start.
part proofs/client_lines

import csv
import printf
import ./client_file { FigureColumn, Row, present_column }
import ./clients { Client, Tag }
import ./figures { Figures }
import ./money { Entered, Figure }
import ./quick_amount { AmountCell }
import ./schemes { Rulebook }
import ./spelling { is_usual }

// The file has a mistake, or a cell with a line break in it.
pub data Irregular {}

// What the cells of one column hold.
type CellKind = name | tags | present_scheme | figure(FigureColumn) | deduction(Size)

pub type Layout { book: Rulebook, names: List<Text>, kinds: List<CellKind> }

pub fn Layout.new(header: [u8], book: Rulebook) -> Layout {
  text = header.utf8() else fail Irregular {}
  reader = client_file.read_header(text, book) catch _ { fail Irregular {} }
  Layout { book, names: reader.names, kinds: reader.names.map(name => kind_of(name, book)) }
}

fn kind_of(name: Text, book: Rulebook) -> CellKind {
  if name == "name" { return :name }
  if name == "tags" { return :tags }
  if name == present_column { return :present_scheme }
  for figure in FigureColumn.all {
    if name == figure.heading { return :figure(figure) }
  }

  :deduction(book.deductions.find(name) else panic("the header was checked"))
}

// A row as it's read. Its lists are lent to each client in turn.
data Cells {
  name: Text,
  tags: List<Tag>,
  present_scheme: Size?,
  figures: [Entered; FigureColumn.all.size],
  deductions: List<Figure>,
}

inline fn Cells.figure(self, column: FigureColumn) -> edit Entered { @figures[Int(column)] }

// Visits the client on each line that starts before `end`. Each of those lines has to be whole.
pub simd fn Layout.each_client(self, bytes: [u8], end: Size, visit: fn(Client)) {
  var at: Size = 0
  var cells = Cells {
    name: "",
    tags: [],
    present_scheme: none,
    figures: [0; FigureColumn.all.size],
    deductions: List.filled(@book.deductions.size, 0),
  }

  while at < end {
    next = @read_quickly(bytes, at, edit cells) else {
      line_end = min(at + bytes[at..].find_or_end('\n') + 1, bytes.size)
      if @read_plainly(bytes[at..line_end]) is some(client) { visit(client) }
      at = line_end
      continue
    }

    client = Client {
      name: take cells.name,
      tags: take cells.tags,
      present_scheme: cells.present_scheme,
      figures: Figures {
        turnover: cells.figure(:turnover),
        cash_receipts: cells.figure(:cash_receipts),
        cost_of_goods: cells.figure(:cost_of_goods),
        expenses: cells.figure(:expenses),
        other_income: cells.figure(:other_income),
        deductions: take cells.deductions,
      },
    }

    visit(client)
    cells.name = take client.name
    cells.tags = take client.tags
    cells.deductions = take client.figures.deductions
    at = next
  }
}

fn Layout.read_plainly(self, line: [u8]) -> Client? {
  if line == "\n" or line == "\r\n" { return none }
  var reader = csv.reader_with_blank_lines(line.utf8() else fail Irregular {}, ',')
  has_row = reader.next() catch _ { fail Irregular {} }
  if not has_row or reader.row.size != @names.size { fail Irregular {} }
  client_file.parse_row(Row { columns: @names, cells: reader.row }, @book) catch _ {
    fail Irregular {}
  }
}

// Returns where the next line starts, or none if this one needs a closer look.
inline fn Layout.read_quickly(self, bytes: [u8], start: Size, edit cells: Cells) -> Size? {
  var at = start
  for i, kind in @kinds {
    if i > 0 {
      if bytes.get(at) != ',' { return none }
      at += 1
    }

    at = match kind {
      :name => try read_name(bytes, at, edit cells.name)
      :tags => try @read_tags(bytes, at, edit cells.tags)
      :present_scheme => try @read_scheme(bytes, at, edit cells.present_scheme)
      :figure(column) => {
        amount = try read_amount(bytes, at)
        if amount.is_blank { return none }
        cells.figure(column) = amount.value
        amount.end
      }
      :deduction(head) => {
        amount = try read_amount(bytes, at)
        cells.deductions[head] = amount.value
        amount.end
      }
    }
  }

  if bytes.get(at) == '\r' { at += 1 }
  has_too_much_cash = cells.figure(:cash_receipts) > cells.figure(:turnover)
  if bytes.get(at) != '\n' or has_too_much_cash { none } else { at + 1 }
}

const ends_bare_cell = ascii_set(",\"\r\n")
const ends_quoted_cell = ascii_set("\"\r\n")

// Returns a cell's trimmed text, and where the cell ends. If the cell isn't that simple, there's a
// quote or a line break at that place, and the row is given up on.
inline fn read_cell(bytes: [u8], at: Size) -> ([u8], Size)? {
  claim if result is some((cell, end)) {
    at <= end <= bytes.size and cell == contents(bytes[at..end])
  }

  if bytes.get(at) != '"' {
    end = at + bytes[at..].find_in_or_end(ends_bare_cell)
    return (bytes[at..end].trim(), end)
  }

  end = at + 1 + bytes[at + 1..].find_in_or_end(ends_quoted_cell)
  if bytes.get(end) == '"' { (bytes[at + 1..end].trim(), end + 1) } else { none }
}

const printable = ascii_set_where(c => c is ' '..='~')

inline fn read_name(bytes: [u8], at: Size, edit name: Text) -> Size? {
  (cell, end) = try read_cell(bytes, at)
  if cell.is_empty() { return none }
  simple = cell.span(printable)
  if simple.size == cell.size {
    name.clear()
    name.add(simple.as_str())
  } else {
    text = try cell.utf8()
    if text.is_blank() { return none }
    name = printf.replace_control_chars(text)
  }

  end
}

inline fn Layout.read_tags(self, bytes: [u8], at: Size, edit tags: List<Tag>) -> Size? {
  (cell, end) = try read_cell(bytes, at)
  tags.clear()
  if cell.is_empty() or cell == "none" { return end }
  for item in cell.split(';') {
    name = item.trim()
    tags.push(try @book.tags.find_where(tag => tag.bytes == name))
  }

  end
}

inline fn Layout.read_scheme(self, bytes: [u8], at: Size, edit scheme: Size?) -> Size? {
  (cell, end) = try read_cell(bytes, at)
  scheme = @book.schemes.find_where(each => each.name.bytes == cell)
  if scheme is none and not cell.is_empty() { none } else { end }
}

inline fn read_amount(bytes: [u8], at: Size) -> AmountCell? {
  // An amount is only taken from a cell that the plain reader's `parse_amount` reads as the same.
  claim if result is some(amount) {
    at <= amount.end <= bytes.size and is_amount_in(amount, bytes[at..amount.end])
  }

  if at + 9 <= bytes.size {
    if quick_amount.read_digits(bytes, at) is some(amount) { return amount }
    if quick_amount.read_grouped(bytes, at) is some(amount) { return amount }
  }

  (cell, end) = try read_cell(bytes, at)
  value = if cell.is_empty() { 0 } else { try any_amount(cell) }
  AmountCell { value, end, is_blank: cell.is_empty() }
}

fn any_amount(cell: [u8]) -> Entered? {
  claim if result is some(value) { is_read_as(cell, value) }

  if money.parse_plain(cell) is some(number) { return Entered.of(number) }
  money.parse_amount(try cell.utf8())
}
