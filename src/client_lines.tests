import sim
import ./client_file { fixed_columns }
import ./money { grouped, max_entered }
import ./schemes { Scheme }

const book = Rulebook {
  tags: ["resident", "senior", "a,b"],
  deductions: ["80C", "80D", "gifts"],
  schemes: ["a", "a,b", "a\"b", "नई व्यवस्था"].map(name => Scheme { name }),
}

const odd_cells: List<Text> = [
  "",
  " ",
  "\"\"",
  "\"",
  "a\"b",
  "\"a\"\"b\"",
  "\"a\"b",
  " \"1\"",
  "\"1\" ",
  "\"a\nb\"",
  "a\rb",
  "\u{feff}A",
  "\u{a0}",
  "\u{b}",
  "-1",
  "1.5",
  "007",
  "\"0,100\"",
  "\"12,50\"",
  "\"1,2500\"",
  "\",100\"",
  "\"1,000,\"",
  "10000000001",
  "\"10,00,00,00,001\"",
  "\"1,00,00,00,00,000\"",
  "\"1-000\"",
  "\"1,0:0\"",
  "12/",
  "₹",
  "none",
  "resident;",
  "none; senior",
  "a,b",
  "Resident",
]

fn any_cell(column: Str, is_odd: Bool) -> Text {
  if is_odd { return sim.one_of(odd_cells) }
  if column == "name" {
    return sim.one_of([
      "A",
      " Shop 12 ",
      "\"Asha, Stores\"",
      "दुकान",
      "A\u{1b}B",
      "A\u{7f}",
      "A\u{200f}",
    ])
  }

  if column == "tags" {
    return sim.one_of(["", "none", "resident", "senior; resident", "\" a,b ;senior\""])
  }

  if column == present_column {
    return sim.one_of(["", " ", "a", " a ", "\" a,b\"", "\"a\"\"b\"", "नई व्यवस्था"])
  }

  power = Int(10).pow(Sim.below(11))
  amount = match column {
    "turnover" => 100 + Sim.below(power - power / 1000)
    "cash receipts" => Sim.below(102)
    else => sim.one_of([power, power - 1, Sim.below(power)])
  }

  match Sim.below(10) {
    0 | 1 | 2 => "\"{grouped(amount)}\""
    3 => "\"{amount.with_commas()}\""
    4 => sim.one_of([" {amount}", "{amount}\t", "₹{amount}", "\"{amount}\""])
    5 if book.deductions.has(column) => ""
    else => "{amount}"
  }
}

fn by_lines(header: Str, rows: Str) -> List<Client>? {
  var clients = List<Client>()
  Layout(header, book).each_client(rows, rows.size, client => clients.push(client)) catch _ {
    return none
  }

  clients
}

test "lines are read as the whole file is, or else given up on" (_seed: u32) {
  var columns = fixed_columns + ["gifts", "80C"]
  if Sim.below(2) == 0 { columns.push(present_column) }
  empty_row = ",".repeat(columns.size - 1)
  columns.swap(Sim.below(columns.size), Sim.below(columns.size))
  header = "{sim.one_of(["", "\u{feff}"])}{columns.join(",")}\n"
  for _ in 0..20 {
    var rows = ""
    for _ in 0..2 {
      odd = Sim.below(3 * columns.size)
      rows.add(List.filled_by(columns.size, i => any_cell(columns[i], i == odd)).join(","))
      rows.add(sim.one_of([
        "\n",
        "\n",
        "\n",
        "\n",
        "\r\n",
        "\r\n",
        "\n\n",
        "\n{empty_row}\r\n\r\n",
        "",
        ",\n",
        "\r",
        "\n \n",
      ]))
    }

    whole: List<Client>? = some(client_file.parse(header + rows, book)) catch _ { none }
    expect by_lines(header, rows)
      == if rows.contains("a\nb") or has_open_quote(rows) { none } else { whole }
  }
}

// The quick reader has ways of its own, which depend on a cell's length and on what's around it.
test "both readers take an amount only as it would be written" (_seed: u32) {
  header = "{fixed_columns.join(",")},80C\n"
  for _ in 0..50 {
    digits = List.filled_by(1 + Sim.below(11), _ => sim.one_of(["0", "0", "1", "9"])).join("")
    amount = digits.to_int() else panic("they're digits")
    cell = sim.one_of([digits, "\"{digits}\"", " {digits}", "₹{digits}"])
    rows = "Some shop or other,,9,0,0,0,{sim.one_of(["0,{cell}", "{cell},0"])}"
      + sim.one_of(["", "\n", "\r\nB,,9,0,0,0,0,\n"])
    is_right = digits == "{amount}" and amount <= max_entered
    whole: List<Client>? = some(client_file.parse(header + rows, book)) catch _ { none }
    for clients in [by_lines(header, rows), whole] {
      taken = clients.map(all => all[0].figures.other_income + all[0].figures.deductions[0])
      expect taken == if is_right { some(amount) } else { none }
    }
  }
}

fn has_open_quote(rows: Str) -> Bool { rows.split('\n').any(line => line.count("\"") % 2 == 1) }

test "a byte that isn't UTF-8 is given up on" {
  layout = Layout("{fixed_columns.join(",")}\n", book)
  row = concat(["A", [u8(0xff)], ",,9,0,0,0,0\n"])
  expect layout.each_client(row, row.size, _ => {}) fails Irregular {}
}

// The proofs cover a cell's amount. This is for how a row is cut into cells, and into rows.
test "a row with any one byte changed is read as the whole file is, or else given up on" {
  header = "{fixed_columns.join(",")},80C\n"
  rows = "Some shop,resident; senior,\"1,32,50,000\",12345678,0, 7,\"1,000\",\r\nB,,9,0,0,0,0,5\n"
  for at in 0..rows.size {
    for byte in ["", ",", "\"", "\r", "\n", " ", "\t", "0", "9", "/", ":", ";", ".", "-"] {
      changed = "{rows[..at]}{byte}{rows[at + 1..]}"
      whole: List<Client>? = some(client_file.parse(header + changed, book)) catch _ { none }
      expect by_lines(header, changed) == if has_open_quote(changed) { none } else { whole }
    }
  }
}
