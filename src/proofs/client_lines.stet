// What it means for the quick reader to read an amount as the plain reader does.
part of client_lines

// A cell's text, without any quotes or blanks around it.
spec fn contents(cell: [u8]) -> [u8] {
  if cell.size >= 2 and cell[0] == '"' and cell[cell.size - 1] == '"' {
    cell[1..cell.size - 1].trim()
  } else {
    cell.trim()
  }
}

// `money.parse_amount` claims to read the usual ways too.
spec fn is_read_as(text: [u8], value: Int) -> Bool {
  is_usual(text, value) or (text.utf8() is some(written) and money.parse_amount(written) == value)
}

spec fn is_amount_in(amount: AmountCell, cell: [u8]) -> Bool {
  if amount.is_blank {
    contents(cell).size == 0 and amount.value == 0
  } else {
    is_read_as(contents(cell), amount.value)
  }
}
