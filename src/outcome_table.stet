// Shows the advice and its tax in each year-end outcome.
import ./advice { Comparison }
import ./money { grouped, percent, rupees }
import ./outcomes { Grid, Risk, Spread, deduction_percentages, entered_column, level_count }
import ./worked_comparison { label, table_of_amounts }

pub fn write(edit out: Text, today: Comparison, grid: Grid, spread: Spread) {
  out.add("\nYear-end outcomes: the tax in ₹, and the scheme to use\n")

  columns: List<Size> = if grid.has_one_column { [entered_column] } else { [0, 1, 2, 3, 4] }
  var rows: List<List<Text>> = [["Turnover", ""]]
  for column in columns { rows[0].push("{deduction_percentages[column]}% deductions") }
  for level in 0..level_count {
    var row: List<Text> = [
      grouped(grid.turnover(level)),
      signed_percent(outcomes.change(spread, level)),
    ]
    for column in columns { row.push(cell(grid.best(column, level))) }
    rows.push(row)
  }

  out.add(table_of_amounts(rows))
  if today.advice is some(advised) {
    out.add("{summary(advised, grid.risk, columns.size * level_count)}\n")
  }
}

fn signed_percent(change: Int) -> Text {
  "{if change < 0 { "-" } else { "+" }}{percent(change.abs())}"
}

fn cell(outcome: (Size, Size)?) -> Text {
  (best, tax) = outcome else return "no scheme"
  "{grouped(tax)} {label(best)}"
}

// Says what the client risks by keeping to today's advice.
fn summary(advised: Size, risk: Risk, total: Size) -> Text {
  Risk { held, closed, worst_loss } = risk
  var text = "{label(advised)} is the advice in {held} of these {total}."
  if closed > 0 { text.add(" It can't be used in {closed}.") }
  if worst_loss > 0 {
    text.add(" Where it can be used, it costs at most {rupees(worst_loss)} more than the best.")
  }

  text
}
