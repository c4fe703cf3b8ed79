// A slow and simple version of a row of the summary, which the tests compare the real one with.
import csv
import ./advice { compare_plainly }
import ./clients { Client }
import ./figures { Lever }
import ./money { Figure, max_entered }
import ./outcomes { Spread }
import ./schemes { Rulebook, Scheme }

pub fn for_client(book: Rulebook, client: Client, spread: Spread, worth: Int) -> Text {
  today = compare_plainly(book.schemes, client, client.figures)
  present = client.present_scheme
  present_tax = if present is some(scheme) { today.taxes[scheme] } else { none }
  cheapest_tax = today.taxes.filter_map(tax => tax).min()
  saving = present_tax.map(tax => tax - (cheapest_tax else panic("they can use one")))
  action = if cheapest_tax is none {
    "no scheme"
  } else if present is none {
    "choose"
  } else if present_tax is none {
    "must change"
  } else if saving is some(amount) and amount > worth {
    "change"
  } else {
    "keep"
  }

  var cells: List<Text> = [
    client.name,
    name_of(book, present),
    digits(present_tax),
    name_of(book, today.advice),
    digits(cheapest_tax),
    digits(saving),
    action,
  ]

  held = if action == "keep" { present } else { today.advice }
  turnover = client.figures.turnover
  reach = turnover * spread / 100
  var searches: List<(Lever, Int, Int)> = [(:turnover, turnover - reach, turnover + reach)]
  for head in 0..book.deductions.size { searches.push((:deduction(head), 0, max_entered)) }
  for (lever, lowest, highest) in searches {
    search = Search { schemes: book.schemes, client, held, worth, lever }
    for end in [lowest, highest] {
      cells.push(digits(search.last_standing(client.figures.value_of(lever), end)))
    }
  }

  var row = ""
  csv.add_exact_row(edit row, cells, ',', :lf)
  row
}

fn name_of(book: Rulebook, scheme: Size?) -> Text { book.schemes[scheme else return ""].name }

fn digits(amount: Int?) -> Text { "{amount else return ""}" }

data Search { schemes: [Scheme], client: read Client, held: Size?, worth: Int, lever: Lever }

// Halves the range until the taxes at its ends show that the decision stands all through it.
fn Search.last_standing(self, from: Figure, to: Figure) -> Figure? {
  (before, after) = (@taxes_at(from), @taxes_at(to))
  if (to - from).abs() <= 1 {
    return if @stands_between(after, after) { none } else { from }
  }

  if @stands_between(before, after) { return none }
  middle = (from + to) / 2
  @last_standing(from, middle) else @last_standing(middle, to)
}

fn Search.taxes_at(self, value: Figure) -> List<Int?> {
  compare_plainly(@schemes, @client, @client.figures.moved(@lever, value)).taxes
}

fn Search.stands_between(self, before: [Int?], after: [Int?]) -> Bool {
  held = @held else return (before + after).all(tax => tax is none)
  most = max(before[held] else return false, after[held] else return false)
  for rival in 0..before.size {
    match (before[rival], after[rival]) {
      (none, none) => {}
      (some(a), some(b)) => if rival != held and most - min(a, b) > @worth { return false }
      else => return false
    }
  }

  true
}
