// Several sets of figures side by side, one in each lane of a vector.
//
// The lanes hold whole numbers in F64s, because AVX2 can multiply those and can't multiply 64-bit
// integers. Sums and products of them are exact below 2^53.
import ./figures { Figures }

pub const lanes = 16
pub type Row = [F64; lanes]

pub data Block {
  turnover: Row,
  cash_receipts: Row,
  cost_of_goods: Row,
  expenses: Row,
  other_income: Row,
  deductions: List<Row>,
}

// Returns a block that has the same figures in every lane.
pub fn Block.repeating(figures: Figures) -> Block {
  Block {
    turnover: [F64(figures.turnover); lanes],
    cash_receipts: [F64(figures.cash_receipts); lanes],
    cost_of_goods: [F64(figures.cost_of_goods); lanes],
    expenses: [F64(figures.expenses); lanes],
    other_income: [F64(figures.other_income); lanes],
    deductions: figures.deductions.map(claimed => [F64(claimed); lanes]),
  }
}

pub fn Block.set_lane(edit self, lane: Size, figures: Figures) {
  require lane < lanes, figures.deductions.size == @deductions.size

  @turnover[lane] = F64(figures.turnover)
  @cash_receipts[lane] = F64(figures.cash_receipts)
  @cost_of_goods[lane] = F64(figures.cost_of_goods)
  @expenses[lane] = F64(figures.expenses)
  @other_income[lane] = F64(figures.other_income)
  for head, claimed in figures.deductions { @deductions[head][lane] = F64(claimed) }
}

pub fn whole(amount: F64) -> Int {
  amount.to_int() else panic("a lane holds a number of rupees")
}
