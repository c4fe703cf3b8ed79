const book = Rulebook { tags: ["resident", "senior"], deductions: ["80C", "80D", "gifts"] }
const header = "name,tags,turnover,cash receipts,cost of goods,expenses,other income"

test "columns are found by name" {
  text =
    "\u{feff}gifts, 80C,{header}\r\n7,,Asha,senior; resident,\"1,000\", 2,3,4,5\r\n,,,,,,,,\r\n"
  expect parse(text, book) == [
    Client {
      name: "Asha",
      tags: [1, 0],
      figures: Figures {
        turnover: 1000,
        cash_receipts: 2,
        cost_of_goods: 3,
        expenses: 4,
        other_income: 5,
        deductions: [0, 0, 7],
      },
    },
  ]
}

test "a mistaken row is refused at its line" {
  (row, reason) = each(
    (",,9,0,0,0,0", "no name"),
    ("B,senoir,9,0,0,0,0", "isn't one of the tags"),
    ("B,,9,,0,0,0", "cash receipts: "),
    ("B,,9,10,0,0,0", "more than turnover"),
    ("B,,9,0,0,-1,0", "expenses: "),
    ("B,,10000000001,0,0,0,0", "turnover: "),
    ("B,,9,000,0,0,0,0", "cells"),
  )
  expect refusal("{header}\nA,,9,0,0,0,0\n{row}\n", book) is some(bad)
    and bad.line == 3
    and bad.message.contains(reason)
}

test "a mistaken header is refused" {
  text = each("", header.replace("tags,", ""), "{header},80c", "{header},80C, 80C")
  expect refusal(text, book)?.line == 1
}

test "a mistaken header after blank lines is refused at its own line" {
  expect refusal("\n\n{header},80c\n", book)?.line == 3
}

expect refusal(header, Rulebook { deductions: ["expenses"] })?.line == 1

test "a name can't send codes to the terminal" {
  expect parse("{header}\nA\u{1b}B,,9,0,0,0,0", book)[0].name == "A\u{fffd}B"
}

fn refusal(text: Str, rulebook: Rulebook) -> BadLine? {
  _ = parse(text, rulebook) catch bad { return bad }
  none
}
