// A client's figures for one year.
import ./money { Figure, Rate, full_rate, max_entered, max_figure }

pub data Figures {
  turnover: Figure,
  cash_receipts: Figure = 0,  // the part of the turnover that came in cash
  cost_of_goods: Figure = 0,
  expenses: Figure = 0,
  other_income: Figure = 0,
  deductions: List<Figure> = [],  // in the order that the schemes file names them
} where cash_receipts <= turnover

// Returns the share of turnover that came in cash, rounded up, or none if there's no turnover.
pub inline fn Figures.cash_share(self) -> Rate? {
  claim (result is none) == (@turnover == 0)

  // It's never understated, and is less than a hundredth of a percent too high.
  claim if result is some(shown) { 0 <= shown * @turnover - @cash_receipts * 10_000 < @turnover }

  // So it looks to be within a limit on cash just when it is.
  claim if result is some(shown) {
    every limit: Rate {
      (shown <= limit) == (@cash_receipts * 10_000 <= @turnover * limit)
    }
  }

  if @turnover == 0 { none } else { (@cash_receipts * full_rate).ceil_div(@turnover) }
}

pub spec fn Figures.is_scaled_from(self, entered: Figures) -> Bool {
  entered.turnover > 0
    and @cash_receipts == entered.cash_receipts * @turnover / entered.turnover
    and @cost_of_goods == entered.cost_of_goods * @turnover / entered.turnover
    and @expenses == entered.expenses
    and @other_income == entered.other_income
    and @deductions == entered.deductions
}

pub spec fn Figures.share_at(self, amount: Int, turnover: Int) -> Int {
  if @turnover == 0 { amount } else { amount * turnover / @turnover }
}

// Cash receipts and the cost of goods keep their share of the turnover, rounded down.
pub fn Figures.with_turnover(self, turnover: Figure) -> Figures {
  require turnover <= 2 * @turnover, @cost_of_goods <= max_entered

  claim result.turnover == turnover
  claim if @turnover > 0 { result.is_scaled_from(self) } else { result == self }

  if turnover == @turnover { return self }
  Figures {
    ..self,
    turnover,
    cash_receipts: @cash_receipts.mul_div(turnover, @turnover, :floor)
      else panic("it at most doubles"),
    cost_of_goods: @cost_of_goods.mul_div(turnover, @turnover, :floor)
      else panic("it at most doubles"),
  }
}

// What profit is counted from. The costs are the cost of goods and the expenses.
pub data Trade {
  turnover: Figure,
  cash_receipts: Figure,
  costs: Int where 0 <= it <= 2 * max_figure,
} where cash_receipts <= turnover

pub inline fn Figures.trade(self) -> Trade {
  Trade { turnover: @turnover, cash_receipts: @cash_receipts, costs: @cost_of_goods + @expenses }
}

// Returns the trade of `with_turnover`, without copying the deductions.
pub inline fn Figures.trade_at(self, turnover: Figure) -> Trade {
  require turnover <= 2 * @turnover, @cost_of_goods <= max_entered

  claim result.turnover == turnover
  claim result.cash_receipts == @share_at(@cash_receipts, turnover)
  claim result.costs == @share_at(@cost_of_goods, turnover) + @expenses

  if @turnover == 0 { return @trade() }
  Trade {
    turnover,
    cash_receipts: share(@cash_receipts, turnover, @turnover),
    costs: share(@cost_of_goods, turnover, @turnover) + @expenses,
  }
}

inline fn share(amount: Figure, part: Figure, total: Figure) -> Int {
  claim result == amount * part / total

  if amount.checked_mul(part) is some(product) { return product / total }
  amount.mul_div(part, total, :floor) else panic("it at most doubles")
}

// A figure that can be moved, to see where the advice changes or a decision stops standing.
pub type Lever = turnover | deduction(Size)

pub fn Figures.value_of(self, lever: Lever) -> Figure {
  match lever {
    :turnover => @turnover
    :deduction(head) => @deductions[head]
  }
}

pub inline fn Figures.can_move(self, lever: Lever, value: Figure) -> Bool {
  match lever {
    :turnover => value <= 2 * @turnover and @cost_of_goods <= max_entered
    :deduction(head) => head < @deductions.size
  }
}

pub fn Figures.moved(self, lever: Lever, value: Figure) -> Figures {
  require @can_move(lever, value)

  claim result.value_of(lever) == value
  claim never panics

  match lever {
    :turnover => @with_turnover(value)
    :deduction(head) => {
      var changed = self
      changed.deductions[head] = value
      changed
    }
  }
}
