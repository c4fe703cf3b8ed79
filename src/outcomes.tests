import ./money { max_entered }
import ./samples { any_client, any_schemes }

expect turnover_range(1999, 10) == (1800, 2198)
expect turnover_range(max_entered, 100) == (0, 2 * max_entered)

test "every outcome matches the plain calculation" (spread: Spread, is_large: Bool) {
  most = if is_large { max_entered } else { 5000 }
  schemes = any_schemes(most)
  client = any_client(most)
  grid = calculate(schemes, schemes.map(scheme => Plan(scheme.rules)), client, spread)

  expect grid.levels.size == 11 and grid.levels[5].turnover == client.figures.turnover
  expect grid.columns.size == if client.figures.deductions == [0, 0] { 1 } else { 5 }
  for column in grid.columns {
    for i, each in grid.levels {
      var figures = client.figures.with_turnover(each.turnover)
      for edit claimed in figures.deductions {
        claimed = claimed * column.deduction_percentage / 100
      }

      plain = advice.compare_plainly(schemes, client, figures)
      expect column.comparisons[i].taxes == plain.taxes
      expect column.comparisons[i].advice == plain.advice
    }
  }
}
