import ./advice
import ./clients { Client }
import ./money { max_entered }
import ./samples { any_client, any_schemes, standing_of }
import ./schemes { Scheme }

fn grid_for(schemes: [Scheme], client: Client, spread: Spread) -> Grid {
  var grid = Grid(schemes.size, spread)
  grid.calculate(plan.for_schemes(schemes), client.figures, standing_of(schemes, client))
  grid
}

fn turnover_span(turnover: Figure, spread: Spread) -> Span {
  grid_for([], Client { name: "Shop", figures: Figures { turnover } }, spread).span()
}

expect turnover_span(1999, 10) == Span { from: 1800, to: 2198 }
expect turnover_span(max_entered, 100) == Span { from: 0, to: 2 * max_entered }

test "every outcome matches the plain calculation" (spread: Spread, is_large: Bool) {
  most = if is_large { max_entered } else { 5000 }
  schemes = any_schemes(most)
  client = any_client(most)
  entered = client.figures
  grid = grid_for(schemes, client, spread)

  expect grid.has_one_column == (entered.deductions == [0, 0])
  advised = advice.compare_plainly(schemes, client, entered).advice
  var risk = Risk { held: 0, closed: 0, worst_loss: 0 }
  for column, percentage in deduction_percentages {
    if grid.has_one_column and percentage != 100 { continue }
    for level in 0..level_count {
      expect grid.turnover(level)
        == entered.turnover + entered.turnover * spread * (level - 5) / 500
      var figures = entered.with_turnover(grid.turnover(level))
      for edit claimed in figures.deductions { claimed = claimed * percentage / 100 }

      plain = advice.compare_plainly(schemes, client, figures)
      expect grid.best(column, level) == plain.best()
      for scheme, due in plain.taxes {
        if percentage == 200 and due is some(amount) {
          expect grid.least_taxes[scheme][level] == F64(amount)
        }
      }

      kept = advised else continue
      risk.held += Int(plain.advice == kept)
      if plain.taxes[kept] is some(amount) and plain.best() is some((_, lowest)) {
        risk.worst_loss = max(risk.worst_loss, amount - lowest)
        if percentage == 100 { expect grid.advised_taxes[level] == F64(amount) }
      } else {
        risk.closed += 1
      }
    }
  }

  expect grid.risk == risk
}
