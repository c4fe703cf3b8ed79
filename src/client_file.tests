import sim
import ./samples { header }
import ./schemes { Scheme }

const book = Rulebook { tags: ["resident", "senior"], deductions: ["80C", "80D", "gifts"] }

test "columns are found by name" {
  text =
    "\u{feff}gifts, 80C,{header}\r\n7,,Asha,senior; resident,\"1,000\", 2,3,4,5\r\n,,,,,,,,\r\n"
  expect parse(text, book) == [
    Client {
      name: "Asha",
      tags: [1, 0],
      figures: Figures {
        turnover: 1000,
        cash_receipts: 2,
        cost_of_goods: 3,
        expenses: 4,
        other_income: 5,
        deductions: [0, 0, 7],
      },
    },
  ]
}

test "a mistaken row is refused at its line" {
  (row, reason) = each(
    (",,9,0,0,0,0", "no name"),
    ("B,senoir,9,0,0,0,0", "isn't one of the tags"),
    ("B,,9,,0,0,0", "cash receipts: "),
    ("B,,9,10,0,0,0", "more than turnover"),
    ("B,,9,0,0,-1,0", "expenses: "),
    ("B,,10000000001,0,0,0,0", "turnover: "),
    ("B,,9,000,0,0,0,0", "cells"),
  )
  expect refusal("{header}\nA,,9,0,0,0,0\n{row}\n", book) is some(bad)
    and bad.line == 3
    and bad.message.contains(reason)
}

test "a mistaken header is refused" {
  text = each("", header.replace("tags,", ""), "{header},80c", "{header},80C, 80C")
  expect refusal(text, book)?.line == 1
}

test "a mistaken header after blank lines is refused at its own line" {
  expect refusal("\n\n{header},80c\n", book)?.line == 3
}

test "a mistake in any row is refused at the line where that row starts" (_seed: u32) {
  rows: List<Text> = [header, "\"Two\nlines\",,9,0,0,0,0", ",,,,,,", "A,,9,0,0,0,0"]
  mistaken = Sim.below(rows.size)
  var text = "", line = 0
  for i, row in rows {
    text.add(sim.one_of(["", "\n", "\r\n\n"]))
    if i == mistaken { line = 1 + text.count("\n") }
    text.add("{row}{if i == mistaken { sim.one_of(["x", ",x", ",name"]) } else { "" }}\n")
  }

  expect refusal(text, book)?.line == line
}

expect refusal(header, Rulebook { deductions: ["expenses"] })?.line == 1

const two_schemes = Rulebook { schemes: [Scheme { name: "Old, books" }, Scheme { name: "none" }] }

test "a present scheme is named exactly, but for spaces around it" {
  rows = ["\"Old, books\"", "", "  none\t", " ", "\" Old, books \"", "\u{a0}"].map(
    cell => "A,,9,0,0,0,0,{cell}\n"
  )
  clients = parse("{header}, present scheme\n{rows.join("")}", two_schemes)
  expect clients.map(client => client.present_scheme)
    == [some(0), none, some(1), none, some(0), none]
  expect parse("{header}\nA,,9,0,0,0,0", two_schemes)[0].present_scheme is none
}

test "any other present scheme is refused at its line" {
  name = each("old, books", "Old", "Old,  books", "Old, books too", "#1", "1")
  expect refusal("{header},present scheme\nA,,9,0,0,0,0,\nB,,9,0,0,0,0,\"{name}\"", two_schemes)
    == BadLine { line: 3, message: "present scheme: no scheme is called \"{name}\"" }
}

test "a column can't be both the present scheme and a deduction" {
  clashing = Rulebook { deductions: ["present scheme"] }
  expect refusal("{header},present scheme", clashing)?.line == 1
  expect refusal(header, clashing) is none
}

test "a name can't send codes to the terminal" {
  expect parse("{header}\nA\u{1b}B,,9,0,0,0,0", book)[0].name == "A\u{fffd}B"
}

fn refusal(text: Str, rulebook: Rulebook) -> BadLine? {
  _ = parse(text, rulebook) catch bad { return bad }
  none
}
