import sim
import ./money { Entered, max_entered }

fn expect_plain_shares(entered: Figures, turnovers: [Int; lanes]) {
  moved = Block(entered, turnovers)
  for lane, turnover in turnovers {
    plain = entered.with_turnover(turnover).trade()
    expect entered.trade_at(turnover) == plain
    expect moved.turnover[lane] == F64(plain.turnover)
    expect moved.cash_receipts[lane] == F64(plain.cash_receipts)
    expect moved.costs[lane] == F64(plain.costs)
  }
}

test "shares of turnover match the plain ones" (
  turnover: Entered,
  cash: Entered,
  cost_of_goods: Entered,
) {
  entered = Figures { turnover, cash_receipts: min(cash, turnover), cost_of_goods }
  var turnovers = [0; lanes]
  for k in 0..lanes {
    turnovers[k] = if k <= 6 { turnover * k / 3 } else { Sim.below(2 * turnover + 1) }
  }

  expect_plain_shares(entered, turnovers)
}

// These quotients are within 10^-8 of a whole number, on one side or the other.
test "shares are exact where the product is too large for a lane" {
  turnover = max_entered - each(1, 7, 33)
  entered = Figures { turnover, cash_receipts: turnover - 1, cost_of_goods: turnover + 1 }
  var turnovers = [0; lanes]
  start = each(turnover - 8, 2 * turnover - 15)
  for k in 0..lanes { turnovers[k] = start + k }
  expect_plain_shares(entered, turnovers)
}

// In floats, 49 * (1 / 49) is just under 1.
test "a share that's a whole number isn't rounded down" {
  expect_plain_shares(Figures { turnover: 49, cash_receipts: 1 }, [49; lanes])
}
