// Shows the advice and its tax in each year-end outcome.
import ./advice { Comparison }
import ./money { grouped, percent, rupees }
import ./outcomes { Grid }
import ./worked_comparison { label, table_of_amounts }

pub fn write(edit out: Text, today: Comparison, grid: Grid) {
  out.add("\nYear-end outcomes: the tax in ₹, and the scheme to use\n")

  var rows: List<List<Text>> = [["Turnover", ""]]
  for column in grid.columns { rows[0].push("{column.deduction_percentage}% deductions") }
  for i, level in grid.levels {
    var row: List<Text> = [grouped(level.turnover), signed_percent(level.change)]
    for column in grid.columns { row.push(cell(column.comparisons[i])) }
    rows.push(row)
  }

  out.add(table_of_amounts(rows))
  if today.advice is some(advised) { out.add("{summary(advised, grid)}\n") }
}

fn signed_percent(change: Int) -> Text {
  "{if change < 0 { "-" } else { "+" }}{percent(change.abs())}"
}

fn cell(comparison: Comparison) -> Text {
  (best, tax) = comparison.best() else return "no scheme"
  "{grouped(tax)} {label(best)}"
}

// Says what the client risks by keeping to today's advice.
fn summary(advised: Size, grid: Grid) -> Text {
  var total = 0, held = 0, closed = 0, worst_loss = 0
  for column in grid.columns {
    for outcome in column.comparisons {
      total += 1
      if outcome.advice == advised { held += 1 }
      if outcome.taxes[advised] is some(tax) and outcome.best() is some((_, lowest)) {
        worst_loss = max(worst_loss, tax - lowest)
      } else {
        closed += 1
      }
    }
  }

  var text = "{label(advised)} is the advice in {held} of these {total}."
  if closed > 0 { text.add(" It can't be used in {closed}.") }
  if worst_loss > 0 {
    text.add(" Where it can be used, it costs at most {rupees(worst_loss)} more than the best.")
  }

  text
}
