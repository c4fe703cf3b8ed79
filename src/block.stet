// Several sets of figures side by side, one in each lane of a vector.
//
// The lanes hold whole numbers in F64s, because AVX2 can multiply those and can't multiply 64-bit
// integers. Sums and products of them are exact below 2^53.
import ./figures { Figures }

pub const lanes = 16
pub type Row = [F64; lanes]

pub data Block {
  turnover: Row,
  cash_receipts: Row,
  cost_of_goods: Row,
  expenses: Row,
  other_income: Row,
  deductions: List<Row>,
}

// Returns a block that has the same figures in every lane.
pub fn Block.repeating(figures: Figures) -> Block {
  Block {
    turnover: [F64(figures.turnover); lanes],
    cash_receipts: [F64(figures.cash_receipts); lanes],
    cost_of_goods: [F64(figures.cost_of_goods); lanes],
    expenses: [F64(figures.expenses); lanes],
    other_income: [F64(figures.other_income); lanes],
    deductions: figures.deductions.map(claimed => [F64(claimed); lanes]),
  }
}

pub fn Block.set_lane(edit self, lane: Size, figures: Figures) {
  require lane < lanes, figures.deductions.size == @deductions.size

  @turnover[lane] = F64(figures.turnover)
  @cash_receipts[lane] = F64(figures.cash_receipts)
  @cost_of_goods[lane] = F64(figures.cost_of_goods)
  @expenses[lane] = F64(figures.expenses)
  @other_income[lane] = F64(figures.other_income)
  for head, claimed in figures.deductions { @deductions[head][lane] = F64(claimed) }
}

// Does what `entered.with_turnover` does, with a turnover for each lane.
pub simd fn Block.set_turnovers(edit self, entered: Figures, turnovers: Row) {
  if entered.turnover == 0 { return }
  @turnover = turnovers
  @cash_receipts = shares(F64(entered.cash_receipts), turnovers, F64(entered.turnover))
  @cost_of_goods = shares(F64(entered.cost_of_goods), turnovers, F64(entered.turnover))
}

// Returns amount * part / total for each part, rounded down. The product can pass 2^53, so the
// estimate may be off by one. Fused multiply-adds give its exact remainder, which corrects it.
inline fn shares(amount: F64, parts: Row, total: F64) -> Row {
  ratio = amount / total
  var quotients = [0.0; lanes]
  for k in 0..lanes {
    estimate = (parts[k] * ratio).floor()
    product = estimate * total
    lost_from_product = estimate.mul_add(total, -product)
    remainder = amount.mul_add(parts[k], -product) - lost_from_product
    quotients[k] = if remainder < 0.0 {
      estimate - 1.0
    } else if remainder >= total {
      estimate + 1.0
    } else {
      estimate
    }
  }

  quotients
}

pub fn row_of(amounts: [Int; lanes]) -> Row {
  var row = [0.0; lanes]
  for k in 0..lanes { row[k] = F64(amounts[k]) }
  row
}

pub fn whole(amount: F64) -> Int {
  amount.to_int() else panic("a lane holds a number of rupees")
}
