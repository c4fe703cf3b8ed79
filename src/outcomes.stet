// Repeats a client's comparison over a grid of year-end outcomes, with a turnover in each lane.
import masks
import ./block { Block, Row, WholeRow, lanes }
import ./figures { Figures }
import ./money { Figure, full_rate }
import ./plan { Plan }
import ./schedule { unlimited }
import ./standing { Standing }

// How far turnover may move either way, as a percentage.
pub type Spread = Int where 1 <= it <= 100

// The levels of turnover take the first lanes. The rest have the client's own figures.
pub const steps_each_way = 5
pub const level_count = 2 * steps_each_way + 1

// Each deduction is this percentage of what was entered, in each column.
pub const column_count = 5
pub const deduction_percentages: [u8; column_count] = [0, 50, 100, 150, 200]
pub const entered_column = 2

// The lowest tax at each level, and the scheme that has it. With no scheme, both are `unlimited`.
pub data Column { taxes: Row, advice: WholeRow }

const no_advice = Column { taxes: [F64(unlimited); lanes], advice: [unlimited; lanes] }

// What the client risks by keeping to today's advice, over the outcomes.
pub data Risk { held: Size, closed: Size, worst_loss: Size }

// One Grid serves for client after client.
pub type Grid {
  pub readonly spread: Spread,
  pub readonly turnovers: WholeRow,

  // For each scheme that's open at any level, this has the tax with every deduction doubled. No
  // column's is lower.
  pub readonly least_taxes: List<Row>,

  // The client has one column if they claim nothing. Where the deductions make no difference to
  // the advice or its tax, only the first is filled in.
  pub readonly has_one_column: Bool,
  pub readonly are_columns_alike: Bool,
  pub readonly columns: [Column; column_count],

  // This is the tax under today's advice, with the deductions as entered.
  pub readonly advised_taxes: Row,
  pub readonly risk: Risk,
}

pub fn Grid.new(scheme_count: Size, spread: Spread) -> Grid {
  Grid {
    spread,
    turnovers: [0; lanes],
    least_taxes: List.filled(scheme_count, [0.0; lanes]),
    has_one_column: true,
    are_columns_alike: true,
    columns: [no_advice; column_count],
    advised_taxes: [0.0; lanes],
    risk: Risk { held: 0, closed: 0, worst_loss: 0 },
  }
}

// Returns how far a level is from the client's turnover, in hundredths of a percent.
pub fn change(spread: Spread, level: Size) -> Int {
  spread * (100 / steps_each_way) * (level - steps_each_way)
}

inline fn levels_of(turnover: Figure, spread: Spread) -> WholeRow {
  var levels: WholeRow = [turnover; lanes]
  for level in 0..level_count {
    levels[level] += turnover * change(spread, level) / full_rate
  }

  levels
}

pub inline fn Grid.turnover(self, level: Size) -> Figure { @turnovers[level] }

// Returns the advised scheme and its tax in one outcome.
pub fn Grid.best(self, column: Size, level: Size) -> (Size, Size)? {
  (schemes, taxes) = @whole_column(column)
  if schemes[level] == unlimited { none } else { (schemes[level], taxes[level]) }
}

// Returns a column's schemes and taxes. Where there's no scheme, they're `unlimited` and nothing.
pub inline fn Grid.whole_column(self, column: Size) -> (WholeRow, WholeRow) {
  filled = if @are_columns_alike { 0 } else { column }
  var taxes = @columns[filled].taxes
  for k in 0..lanes {
    taxes[k] = if taxes[k] == F64(unlimited) { 0.0 } else { taxes[k] }
  }

  (@columns[filled].advice, block.whole_row(taxes))
}

pub simd fn Grid.calculate(edit self, plans: [Plan], entered: Figures, standing: Standing) {
  turnovers = levels_of(entered.turnover, @spread)
  @turnovers = turnovers
  trade = Block(entered, turnovers)
  lowest = @turnover(0)

  // A scheme that allows none of the client's deductions costs the same in every column.
  var shared = no_advice
  for scheme, plan in plans {
    if standing.ceilings[scheme] < lowest { continue }
    allowed = standing.allowed[scheme]
    more_if_doubled = F64(plan.allowed(entered.deductions, 200) - allowed)
    var net = plan.lanes.net(trade, entered.other_income - allowed)
    for k in 0..lanes {
      net[k] -= if k < level_count { more_if_doubled } else { 0.0 }
    }

    taxes = plan.lanes.payable(net)
    @least_taxes[scheme] = taxes
    if allowed == 0 {
      shared.offer(scheme, taxes, turnovers, standing.ceilings[scheme])
    }
  }

  for column in standing.columns {
    if @least_taxes[column.scheme][level_count] != F64(column.working.payable) {
      panic("the vector and whole-number calculations differ")
    }
  }

  // Any other only needs its columns if it's advised, or beats those at its very cheapest.
  @has_one_column = entered.deductions.sum() == 0
  @are_columns_alike = true
  @columns[0] = shared
  for scheme, ceiling in standing.ceilings {
    if (ceiling < lowest) | (standing.allowed[scheme] == 0) { continue }
    if standing.today.advice == scheme
        or shared.loses_to(scheme, @least_taxes[scheme], turnovers, ceiling) {
      if @are_columns_alike { @columns = [shared; column_count] }
      @are_columns_alike = false
      for column in 0..column_count {
        taxes = @taxes_in(column, scheme, plans[scheme], entered, trade)
        @columns[column].offer(scheme, taxes, turnovers, ceiling)
      }
    }
  }

  advised = standing.today.advice else return
  @risk = Risk { held: 0, closed: 0, worst_loss: 0 }
  @advised_taxes = @least_taxes[advised]
  if @are_columns_alike {
    count = if @has_one_column { 1 } else { column_count }
    @add_risk(0, count, advised, @least_taxes[advised], standing.ceilings[advised])
    return
  }

  for column in 0..column_count {
    taxes = if standing.allowed[advised] == 0 {
      @least_taxes[advised]
    } else {
      @taxes_in(column, advised, plans[advised], entered, trade)
    }

    if column == entered_column { @advised_taxes = taxes }
    @add_risk(column, 1, advised, taxes, standing.ceilings[advised])
  }
}

inline fn Grid.taxes_in(
  self,
  column: Size,
  scheme: Size,
  plan: Plan,
  entered: Figures,
  trade: Block,
) -> Row {
  if column == column_count - 1 { return @least_taxes[scheme] }
  allowed = plan.allowed(entered.deductions, deduction_percentages[column])
  plan.lanes.payable(plan.lanes.net(trade, entered.other_income - allowed))
}

// Counts a column `count` times.
inline fn Grid.add_risk(
  edit self,
  column: Size,
  count: Size,
  advised: Size,
  taxes: Row,
  ceiling: Int,
) {
  best = @columns[column]
  levels = u16((1 << level_count) - 1)
  held = masks.bitmask_x16(k => best.advice[k] == advised) & levels
  closed = masks.bitmask_x16(k => @turnovers[k] > ceiling) & levels

  var losses = [0.0; lanes], worst = @risk.worst_loss
  for k in 0..lanes {
    counts = (@turnovers[k] <= ceiling) & (k < level_count)
    losses[k] = if counts { taxes[k] - best.taxes[k] } else { 0.0 }
  }

  whole_losses = block.whole_row(losses)
  for k in 0..lanes { worst = max(worst, whole_losses[k]) }
  @risk = Risk {
    held: @risk.held + count * held.count_ones(),
    closed: @risk.closed + count * closed.count_ones(),
    worst_loss: worst,
  }
}

inline fn Column.is_beaten(
  self,
  lane: Size,
  scheme: Size,
  tax: F64,
  turnover: Int,
  ceiling: Int,
) -> Bool {
  wins_tie = (tax == @taxes[lane]) & (scheme < @advice[lane])
  (turnover <= ceiling) & ((tax < @taxes[lane]) | wins_tie)
}

inline fn Column.loses_to(
  self,
  scheme: Size,
  taxes: Row,
  turnovers: WholeRow,
  ceiling: Int,
) -> Bool {
  masks.bitmask_x16(k => @is_beaten(k, scheme, taxes[k], turnovers[k], ceiling)) != 0
}

// Takes up the scheme wherever the client can use it, and it's better.
inline fn Column.offer(edit self, scheme: Size, taxes: Row, turnovers: WholeRow, ceiling: Int) {
  var next = self
  for k in 0..lanes {
    wins = @is_beaten(k, scheme, taxes[k], turnovers[k], ceiling)
    next.taxes[k] = if wins { taxes[k] } else { @taxes[k] }
    next.advice[k] = if wins { scheme } else { @advice[k] }
  }

  self = next
}
