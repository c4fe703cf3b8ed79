// Repeats a client's comparison over a grid of year-end outcomes, with a turnover in each lane.
part proofs/outcomes

import masks
import ./block { Block, Row, WholeRow, lanes }
import ./exact_lanes { are_exact, holds }
import ./figures { Figures }
import ./formula
import ./money { Figure, full_rate, max_entered }
import ./monotonic
import ./plan { Plan }
import ./schedule { unlimited }
import ./schemes { is_eligible }
import ./span { Span }
import ./standing { Standing }

// How far turnover may move either way, as a percentage.
pub type Spread = Int where 1 <= it <= 100

// The levels of turnover take the first lanes. The rest have the client's own figures.
pub const steps_each_way = 5
pub const level_count = 2 * steps_each_way + 1

// Each deduction is this percentage of what was entered, in each column.
pub const column_count = 5
pub const deduction_percentages: [u8; column_count] = [0, 50, 100, 150, 200]
pub const entered_column = 2
pub const last_column = column_count - 1

// The lowest tax at each level, and the scheme that has it. With no scheme, both are `unlimited`.
pub data OutcomeColumn { taxes: Row, advice: WholeRow }

const no_advice = OutcomeColumn { taxes: [F64(unlimited); lanes], advice: [unlimited; lanes] }

// What the client risks by keeping to today's advice, over the outcomes.
pub data Risk { held: Size, closed: Size, worst_loss: Size }

// One Grid serves for client after client.
pub type Grid {
  pub readonly spread: Spread,
  pub readonly turnovers: WholeRow,

  // For each scheme that's open at any level, this has the tax with every deduction doubled. No
  // column's is lower.
  pub readonly least_taxes: List<Row>,

  // The client has one column if they claim nothing. Where the deductions make no difference to
  // the advice or its tax, only the first is filled in.
  pub readonly has_one_column: Bool,
  pub readonly are_columns_alike: Bool,
  pub readonly columns: [OutcomeColumn; column_count],

  // This is the tax under today's advice, with the deductions as entered.
  pub readonly advised_taxes: Row,
  pub readonly risk: Risk,
}

pub fn Grid.new(scheme_count: Size, spread: Spread) -> Grid {
  Grid {
    spread,
    turnovers: [0; lanes],
    least_taxes: List.filled(scheme_count, [0.0; lanes]),
    has_one_column: true,
    are_columns_alike: true,
    columns: [no_advice; column_count],
    advised_taxes: [0.0; lanes],
    risk: Risk { held: 0, closed: 0, worst_loss: 0 },
  }
}

// Returns how far a level is from the client's turnover, in hundredths of a percent.
pub fn change(spread: Spread, level: Size) -> Int {
  spread * (100 / steps_each_way) * (level - steps_each_way)
}

inline fn levels_of(turnover: Figure, spread: Spread) -> WholeRow {
  claim are_levels_of(result, turnover, spread)

  var levels: WholeRow = [turnover; lanes]
  for level in 0..level_count {
    levels[level] += turnover * change(spread, level) / full_rate
  }

  levels
}

pub spec fn are_levels_of(levels: WholeRow, turnover: Int, spread: Spread) -> Bool {
  opaque

  every k in 0..lanes {
    levels[k] == turnover + if k < level_count { turnover * spread * (k - 5) / 500 } else { 0 }
  }
}

pub inline fn Grid.turnover(self, level: Size) -> Figure { @turnovers[level] }

// Returns the ends of the spread.
pub inline fn Grid.span(self) -> Span {
  Span { from: @turnovers[0], to: @turnovers[level_count - 1] }
}

// Returns the advised scheme and its tax in one outcome.
pub fn Grid.best(self, column: Size, level: Size) -> (Size, Size)? {
  (schemes, taxes) = @whole_column(column)
  if schemes[level] == unlimited { none } else { (schemes[level], taxes[level]) }
}

pub spec fn Grid.column(self, column: Int) -> OutcomeColumn {
  if @are_columns_alike or not 0 <= column < column_count { @columns[0] } else { @columns[column] }
}

// Returns a column's schemes and taxes. Where there's no scheme, they're `unlimited` and nothing.
pub inline fn Grid.whole_column(self, column: Size) -> (WholeRow, WholeRow) {
  claim result.0 == @column(column).advice
  claim if exact_lanes.are_read_back() {
    every k in 0..lanes {
      every amount in 0..unlimited {
        if holds(@column(column).taxes[k], amount) { result.1[k] == amount }
      }
    }
  }

  filled = if @are_columns_alike { 0 } else { column }
  var taxes = @columns[filled].taxes
  for k in 0..lanes {
    taxes[k] = if taxes[k] == F64(unlimited) { 0.0 } else { taxes[k] }
  }

  (@columns[filled].advice, block.whole_row(taxes))
}

// Says that if a cell of the table names a scheme, the client can use it in that outcome.
pub spec fn Grid.is_open_in(self, standing: Standing, column: Int, level: Int) -> Bool {
  require 0 <= level < level_count

  best = @column(column).advice[level]
  best == unlimited
    or (0 <= best < standing.schemes.size
      and is_eligible(standing.schemes[best], standing.client, @turnovers[level]))
}

// Says that a cell names the first of the cheapest schemes that are open, and has its tax.
pub spec fn Grid.is_cheapest_in(self, standing: Standing, column: Int, level: Int) -> Bool {
  require 0 <= column < column_count, 0 <= level < level_count

  (schemes, client) = (standing.schemes, standing.client)
  (turnover, percentage) = (@turnovers[level], deduction_percentages[column])
  best = @column(column).advice[level]
  every i, scheme in schemes {
    if is_eligible(scheme, client, turnover) {
      due = formula.tax_in_outcome(scheme.rules, client.figures, turnover, percentage)
      0 <= best < schemes.size and {
        lowest = formula.tax_in_outcome(schemes[best].rules, client.figures, turnover, percentage)
        holds(@column(column).taxes[level], lowest)
          and (lowest < due or (lowest == due and best <= i))
      }
    }
  }
}

pub simd fn Grid.calculate(edit self, plans: [Plan], entered: Figures, standing: Standing) {
  proved require standing.is_for(plans, entered)

  claim @spread == old @spread, are_levels_of(@turnovers, entered.turnover, @spread)

  // No outcome advises a scheme that the client can't use there, whatever amounts the lanes give.
  claim every column in 0..column_count {
    every level in 0..level_count { @is_open_in(standing, column, level) }
  }

  // No scheme that they can use there costs less, and the tax that's shown is the formula's.
  claim if are_exact(plans, entered) {
    every column in 0..column_count {
      every level in 0..level_count { @is_cheapest_in(standing, column, level) }
    }
  }

  claim @is_for(plans, entered, standing)

  @turnovers = levels_of(entered.turnover, @spread)
  outcomes = Outcomes {
    plans,
    entered,
    standing,
    turnovers: @turnovers,
    trade: Block(entered, @turnovers),
  }

  shared = outcomes.fill_least_taxes(edit @least_taxes)
  for assessment in standing.assessments {
    if @least_taxes[assessment.scheme][level_count] != F64(assessment.working.payable) {
      panic("the vector and whole-number calculations differ")
    }
  }

  @has_one_column = entered.deductions.sum() == 0
  @are_columns_alike = outcomes.fill_columns(shared, @least_taxes, edit @columns)
  prove every column in 0..column_count {
    every level in 0..level_count {
      @is_open_in(standing, column, level)
        and if are_exact(plans, entered) { @is_cheapest_in(standing, column, level) }
    }
  } by {
    cell_is_right(self, outcomes, column, level)
  }

  advised = standing.today.advice else return
  @weigh(outcomes, advised)
}

// Returns a scheme's tax at each level, with the deductions as entered.
pub inline fn Grid.taxes_under(
  self,
  scheme: Size,
  plans: [Plan],
  entered: Figures,
  standing: Standing,
) -> Row {
  proved require standing.is_for(plans, entered), @is_for(plans, entered, standing)
  proved require scheme < plans.size, standing.ceilings[scheme] >= 0
  claim if are_exact(plans, entered) { @has_taxes(result, plans[scheme], entered, 100) }

  if standing.today.advice == scheme { return @advised_taxes }
  plan = plans[scheme]
  rest = entered.other_income - standing.allowed[scheme]
  taxes = plan.lanes.payable(plan.lanes.net(Block(entered, @turnovers), rest))
  proof if are_exact(plans, entered) {
    exact_lanes.each_is_exact(plans, entered, scheme)
    levels_rise(@turnovers, entered.turnover, @spread)
    monotonic.allowed_keeps_order(plan.caps, entered.deductions, 100, 100, plan.caps.size)
    exact_lanes.taxes_are_exact(plan, entered, @turnovers, rest, taxes)
  }

  taxes
}

// What one client's grid is calculated from.
data Outcomes {
  plans: [Plan],
  entered: read Figures,
  standing: read Standing,
  turnovers: WholeRow,
  trade: Block,
}

// Returns the best of the schemes that allow none of the client's deductions. Each of those costs
// the same in every column.
inline fn Outcomes.fill_least_taxes(self, edit least_taxes: [Row]) -> OutcomeColumn {
  proved require @is_valid()
  claim @are_least(least_taxes, @plans.size), @is_shared_best(result, @plans.size)

  var shared = no_advice
  for scheme in 0..@plans.size {
    invariant @are_least(least_taxes, scheme), @is_shared_best(shared, scheme)

    ceiling = @standing.ceilings[scheme]
    if ceiling < @turnovers[0] { continue }
    taxes = @least_taxes(scheme)
    least_taxes[scheme] = taxes
    if @standing.allowed[scheme] == 0 { shared.offer(scheme, taxes, @turnovers, ceiling) }
  }

  shared
}

// The lanes past the last level get today's tax, to check against the whole-number code.
inline fn Outcomes.least_taxes(self, scheme: Size) -> Row {
  proved require @is_valid(), @is_ever_open(scheme)
  claim @is_row_of(result, scheme, last_column)

  plan = @plans[scheme]
  allowed = @standing.allowed[scheme]
  doubled = plan.allowed(@entered.deductions, deduction_percentages[last_column])
  as_entered = plan.lanes.net(@trade, @entered.other_income - allowed)
  nets = less_at_each_level(as_entered, doubled - allowed)
  taxes = plan.lanes.payable(nets)
  prove if are_exact(@plans, @entered) {
    every k in 0..level_count { holds(taxes[k], @tax(scheme, last_column, k)) }
  } by {
    @allowed_is_bounded(scheme, last_column)
    exact_lanes.nets_are_exact(
      plan,
      @entered,
      @turnovers,
      @entered.other_income - allowed,
      as_entered,
    )
    prove every k in 0..level_count { holds(taxes[k], @tax(scheme, last_column, k)) } by {
      monotonic.profit_is_bounded(plan.rules(), @entered, @turnovers[k])
      gross = formula.profit_at(plan.rules(), @entered, @turnovers[k]) + @entered.other_income
      prove holds(as_entered[k], gross - allowed)
      exact_lanes.difference_is_exact(as_entered[k], gross - allowed, doubled - allowed)
      prove holds(nets[k], gross - doubled)
    }
  }

  taxes
}

inline fn less_at_each_level(row: Row, amount: Int) -> Row {
  claim every k in 0..level_count { identical(result[k], row[k] - F64(amount)) }

  var less = [0.0; lanes]
  for k in 0..lanes {
    less[k] = row[k] - if k < level_count { F64(amount) } else { 0.0 }
  }

  less
}

// A scheme that allows some deductions only needs its columns if it's advised, or beats the shared
// column at its very cheapest. Returns true if none does, and then fills in only the first.
inline fn Outcomes.fill_columns(
  self,
  shared: OutcomeColumn,
  least_taxes: [Row],
  edit columns: [OutcomeColumn; column_count],
) -> Bool {
  proved require @is_valid(), @are_least(least_taxes, @plans.size)
  proved require @is_shared_best(shared, @plans.size)
  claim every column in 0..column_count {
    @is_best(columns[if result { 0 } else { column }], column, @plans.size)
  }

  claim if result and @standing.today.advice is some(advised) { @standing.allowed[advised] == 0 }

  var are_alike = true
  columns[0] = shared
  prove every column in 0..column_count { @is_on_the_way(shared, column, 0) } by {
    @shared_is_a_start(shared, column)
  }

  for scheme in 0..@plans.size {
    invariant every column in 0..column_count {
      @is_on_the_way(if are_alike { shared } else { columns[column] }, column, scheme)
    }

    invariant if are_alike { identical(columns[0], shared) }
    invariant if are_alike and @standing.today.advice is some(advised) and advised < scheme {
      @standing.allowed[advised] == 0
    }

    ceiling = @standing.ceilings[scheme]
    if (ceiling < @turnovers[0]) | (@standing.allowed[scheme] == 0) { continue }
    if @standing.today.advice == scheme
        or shared.loses_to(scheme, least_taxes[scheme], @turnovers, ceiling) {
      if are_alike { columns = [shared; column_count] }
      are_alike = false
      for column in 0..column_count {
        invariant every other in 0..column_count {
          @is_on_the_way(columns[other], other, if other < column { scheme + 1 } else { scheme })
        }

        taxes = @taxes_in(column, scheme, least_taxes[scheme])
        spec before = columns[column]
        columns[column].offer(scheme, taxes, @turnovers, ceiling)
        proof @offering_goes_on(before, columns[column], column, scheme, taxes)
      }
    } else {
      prove every column in 0..column_count {
        @is_on_the_way(if are_alike { shared } else { columns[column] }, column, scheme + 1)
      } by {
        found = if are_alike { shared } else { columns[column] }
        @losing_goes_on(found, shared, column, scheme, least_taxes[scheme])
      }
    }
  }

  are_alike
}

inline fn Outcomes.taxes_in(self, column: Size, scheme: Size, least: Row) -> Row {
  proved require @is_valid(), @is_ever_open(scheme), column < column_count
  proved require @is_row_of(least, scheme, last_column)
  claim @is_row_of(result, scheme, column)

  if column == last_column { return least }
  plan = @plans[scheme]
  rest = @entered.other_income - plan.allowed(@entered.deductions, deduction_percentages[column])
  taxes = plan.lanes.payable(plan.lanes.net(@trade, rest))
  proof if are_exact(@plans, @entered) {
    @allowed_is_bounded(scheme, column)
    exact_lanes.taxes_are_exact(plan, @entered, @turnovers, rest, taxes)
  }

  taxes
}

// Works out what the client risks by keeping to today's advice.
inline fn Grid.weigh(edit self, outcomes: Outcomes, advised: Size) {
  proved require outcomes.is_valid(), outcomes.is_ever_open(advised)
  proved require outcomes.are_least(@least_taxes, outcomes.plans.size)
  proved require if @are_columns_alike { outcomes.standing.allowed[advised] == 0 }
  claim identical(self, Grid { ..old self, risk: @risk, advised_taxes: @advised_taxes })
  claim outcomes.is_row_of(@advised_taxes, advised, entered_column)

  ceiling = outcomes.standing.ceilings[advised]
  proof outcomes.doubling_is_least(advised, entered_column)
  @risk = Risk { held: 0, closed: 0, worst_loss: 0 }
  @advised_taxes = @least_taxes[advised]
  if @are_columns_alike {
    count = if @has_one_column { 1 } else { column_count }
    @add_risk(0, count, advised, @least_taxes[advised], ceiling)
    return
  }

  for column in 0..column_count {
    invariant if column > entered_column {
      outcomes.is_row_of(@advised_taxes, advised, entered_column)
    }

    taxes = if outcomes.standing.allowed[advised] == 0 {
      @least_taxes[advised]
    } else {
      outcomes.taxes_in(column, advised, @least_taxes[advised])
    }

    if column == entered_column { @advised_taxes = taxes }
    @add_risk(column, 1, advised, taxes, ceiling)
  }
}

// Counts a column `count` times.
inline fn Grid.add_risk(
  edit self,
  column: Size,
  count: Size,
  advised: Size,
  taxes: Row,
  ceiling: Int,
) {
  best = @columns[column]
  levels = u16((1 << level_count) - 1)
  held = masks.bitmask_x16(k => best.advice[k] == advised) & levels
  closed = masks.bitmask_x16(k => @turnovers[k] > ceiling) & levels

  var losses = [0.0; lanes], worst = @risk.worst_loss
  for k in 0..lanes {
    counts = (@turnovers[k] <= ceiling) & (k < level_count)
    losses[k] = if counts { taxes[k] - best.taxes[k] } else { 0.0 }
  }

  whole_losses = block.whole_row(losses)
  for k in 0..lanes { worst = max(worst, whole_losses[k]) }
  @risk = Risk {
    held: @risk.held + count * held.count_ones(),
    closed: @risk.closed + count * closed.count_ones(),
    worst_loss: worst,
  }
}

inline fn OutcomeColumn.is_beaten(
  self,
  lane: Size,
  scheme: Size,
  tax: F64,
  turnover: Int,
  ceiling: Int,
) -> Bool {
  wins_tie = (tax == @taxes[lane]) & (scheme < @advice[lane])
  (turnover <= ceiling) & ((tax < @taxes[lane]) | wins_tie)
}

inline fn OutcomeColumn.loses_to(
  self,
  scheme: Size,
  taxes: Row,
  turnovers: WholeRow,
  ceiling: Int,
) -> Bool {
  claim if not result {
    every k in 0..lanes { not @is_beaten(k, scheme, taxes[k], turnovers[k], ceiling) }
  }

  masks.bitmask_x16(k => @is_beaten(k, scheme, taxes[k], turnovers[k], ceiling)) != 0
}

// Takes up the scheme wherever the client can use it, and it's better.
inline fn OutcomeColumn.offer(
  edit self,
  scheme: Size,
  taxes: Row,
  turnovers: WholeRow,
  ceiling: Int,
) {
  claim @is_after_offer(old self, scheme, taxes, turnovers, ceiling)

  var next = self
  for k in 0..lanes {
    wins = @is_beaten(k, scheme, taxes[k], turnovers[k], ceiling)
    next.taxes[k] = if wins { taxes[k] } else { @taxes[k] }
    next.advice[k] = if wins { scheme } else { @advice[k] }
  }

  self = next
}
