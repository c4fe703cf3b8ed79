// What each stage of `Grid.calculate` leaves behind.
part of outcomes

// Says what the search may take from the grid.
pub spec fn Grid.is_for(self, plans: [Plan], entered: Figures, standing: Standing) -> Bool {
  are_levels_of(@turnovers, entered.turnover, @spread) and @has_rows_for(plans, entered, standing)
}

spec fn Grid.has_rows_for(self, plans: [Plan], entered: Figures, standing: Standing) -> Bool {
  opaque

  standing.ceilings.size == plans.size
    and if are_exact(plans, entered) {
      (every scheme, plan in plans {
        if standing.ceilings[scheme] >= @turnovers[0] {
          scheme < @least_taxes.size and @has_taxes(@least_taxes[scheme], plan, entered, 200)
        }
      })
        and if standing.today.advice is some(advised) {
          advised < plans.size and @has_taxes(@advised_taxes, plans[advised], entered, 100)
        }
    }
}

pub spec fn Grid.has_taxes(self, row: Row, plan: Plan, entered: Figures, percentage: u8) -> Bool {
  every k in 0..level_count {
    holds(row[k], formula.tax_in_outcome(plan.rules(), entered, @turnovers[k], percentage))
  }
}

spec fn Outcomes.is_valid(self) -> Bool {
  identical(@trade, Block(@entered, @turnovers))
    and @entered.turnover <= max_entered
    and (every k in 0..lanes { 0 <= @turnovers[0] <= @turnovers[k] <= 2 * @entered.turnover })
    and @standing.ceilings.size == @plans.size
    and @standing.allowed.size == @plans.size
    and (if @standing.today.advice is some(advised) { @is_ever_open(advised) })
    and every scheme, plan in @plans {
      if @standing.ceilings[scheme] >= 0 {
        plan.caps.size == @entered.deductions.size
          and @standing.allowed[scheme] == formula.deductions(plan.rules(), @entered)
      }
    }
}

pub proof fn levels_rise(levels: WholeRow, turnover: Int, spread: Spread) {
  require turnover >= 0, are_levels_of(levels, turnover, spread)

  claim every k in 0..lanes { 0 <= levels[0] <= levels[k] <= 2 * turnover }
  claim every k in 0..level_count {
    every j in 0..k { levels[j] <= levels[k] }
  }

  claim levels[steps_each_way] == turnover, levels[level_count] == turnover
}

spec fn Outcomes.is_ever_open(self, scheme: Int) -> Bool {
  0 <= scheme < @plans.size
    and @plans.size == @standing.ceilings.size == @standing.allowed.size
    and @turnovers[0] <= @standing.ceilings[scheme]
}

spec fn Outcomes.is_open(self, scheme: Int, level: Int) -> Bool {
  0 <= level < lanes and @is_ever_open(scheme) and @turnovers[level] <= @standing.ceilings[scheme]
}

spec fn Outcomes.tax(self, scheme: Int, column: Int, level: Int) -> Int {
  opaque

  if not (0 <= scheme < @plans.size and 0 <= column < column_count and 0 <= level < lanes) {
    return 0
  }

  formula.tax_in_outcome(
    @plans[scheme].rules(),
    @entered,
    @turnovers[level],
    deduction_percentages[column],
  )
}

spec fn Outcomes.is_row_of(self, row: Row, scheme: Int, column: Int) -> Bool {
  if are_exact(@plans, @entered) {
    every k in 0..level_count { holds(row[k], @tax(scheme, column, k)) }
  }
}

spec fn Outcomes.are_least(self, rows: [Row], count: Int) -> Bool {
  every scheme in 0..count {
    if @is_ever_open(scheme) {
      scheme < rows.size and @is_row_of(rows[scheme], scheme, last_column)
    }
  }
}

// A cell is empty, or has an open scheme and its tax.
spec fn Outcomes.is_sound(self, found: OutcomeColumn, column: Int) -> Bool {
  every k in 0..level_count {
    if found.advice[k] == unlimited {
      found.taxes[k] == F64(unlimited)
    } else {
      @is_open(found.advice[k], k)
        and if are_exact(@plans, @entered) {
          holds(found.taxes[k], @tax(found.advice[k], column, k))
        }
    }
  }
}

spec fn Outcomes.is_as_good(self, found: OutcomeColumn, column: Int, scheme: Int) -> Bool {
  every k in 0..level_count {
    if are_exact(@plans, @entered) and @is_open(scheme, k) {
      best = found.advice[k]
      (lowest, due) = (@tax(best, column, k), @tax(scheme, column, k))
      best != unlimited and (lowest < due or (lowest == due and best <= scheme))
    }
  }
}

spec fn Outcomes.is_best(self, found: OutcomeColumn, column: Int, count: Int) -> Bool {
  @is_sound(found, column) and every scheme in 0..count { @is_as_good(found, column, scheme) }
}

spec fn Outcomes.allows_none(self, scheme: Int) -> Bool {
  @is_ever_open(scheme) and @standing.allowed[scheme] == 0
}

spec fn Outcomes.is_shared_best(self, shared: OutcomeColumn, count: Int) -> Bool {
  @is_sound(shared, last_column)
    and (every k in 0..level_count {
      shared.advice[k] == unlimited or @allows_none(shared.advice[k])
    })
    and every scheme in 0..count {
      if @allows_none(scheme) { @is_as_good(shared, last_column, scheme) }
    }
}

// It's as good as the first `count` schemes, and as all those that allow no deductions.
spec fn Outcomes.is_on_the_way(self, found: OutcomeColumn, column: Int, count: Int) -> Bool {
  @is_sound(found, column) and every scheme in 0..@plans.size {
    if scheme < count or @allows_none(scheme) { @is_as_good(found, column, scheme) }
  }
}

proof fn Outcomes.allowed_is_bounded(self, scheme: Size, column: Int) {
  require @is_valid(),
    @is_ever_open(scheme),
    0 <= column < column_count,
    are_exact(@plans, @entered)

  spec caps = @plans[scheme].caps
  claim exact_lanes.is_exact(@plans[scheme], @entered), @standing.allowed[scheme] <= unlimited
  claim formula.allowed(caps, @entered.deductions, deduction_percentages[column], caps.size)
    <= unlimited

  monotonic.allowed_keeps_order(caps, @entered.deductions, 100, 100, caps.size)
  monotonic.allowed_keeps_order(
    caps,
    @entered.deductions,
    0,
    deduction_percentages[column],
    caps.size,
  )
}

proof fn Outcomes.doubling_is_least(self, scheme: Size, column: Int) {
  require @is_valid(), @is_ever_open(scheme), 0 <= column < column_count

  claim every k in 0..level_count {
    (least, due) = (@tax(scheme, last_column, k), @tax(scheme, column, k))
    least <= due and if @allows_none(scheme) { least == due }
  } by {
    monotonic.tax_falls_with_percentage(
      @plans[scheme].rules(),
      @entered,
      @turnovers[k],
      deduction_percentages[column],
      200,
    )
  }
}

spec fn OutcomeColumn.is_after_offer(
  self,
  before: OutcomeColumn,
  scheme: Size,
  taxes: Row,
  turnovers: WholeRow,
  ceiling: Int,
) -> Bool {
  every k in 0..lanes {
    if before.is_beaten(k, scheme, taxes[k], turnovers[k], ceiling) {
      identical(@taxes[k], taxes[k]) and @advice[k] == scheme
    } else {
      identical(@taxes[k], before.taxes[k]) and @advice[k] == before.advice[k]
    }
  }
}

proof fn Outcomes.shared_is_a_start(self, shared: OutcomeColumn, column: Int) {
  require @is_valid(), @is_shared_best(shared, @plans.size), 0 <= column < column_count

  claim @is_on_the_way(shared, column, 0)

  prove every scheme in 0..@plans.size {
    if @allows_none(scheme) {
      every k in 0..level_count { @tax(scheme, column, k) == @tax(scheme, last_column, k) }
    }
  } by {
    @doubling_is_least(scheme, column)
  }
}

proof fn Outcomes.offering_goes_on(
  self,
  before: OutcomeColumn,
  after: OutcomeColumn,
  column: Int,
  scheme: Size,
  taxes: Row,
) {
  require @is_ever_open(scheme),
    @is_on_the_way(before, column, scheme),
    @is_row_of(taxes, scheme, column)
  require after.is_after_offer(before, scheme, taxes, @turnovers, @standing.ceilings[scheme])

  claim @is_on_the_way(after, column, scheme + 1)

  prove @is_as_good(after, column, scheme)
}

// A scheme that can't beat the shared column even with its deductions doubled can't beat any.
proof fn Outcomes.losing_goes_on(
  self,
  found: OutcomeColumn,
  shared: OutcomeColumn,
  column: Int,
  scheme: Size,
  least: Row,
) {
  require @is_valid(), @is_ever_open(scheme), 0 <= column < column_count
  require @is_on_the_way(found, column, scheme), @is_shared_best(shared, @plans.size)
  require @is_row_of(least, scheme, last_column)
  require every k in 0..lanes {
    not shared.is_beaten(k, scheme, least[k], @turnovers[k], @standing.ceilings[scheme])
  }

  claim @is_on_the_way(found, column, scheme + 1)

  @doubling_is_least(scheme, column)
  prove every k in 0..level_count {
    if are_exact(@plans, @entered) and @is_open(scheme, k) {
      best = found.advice[k]
      (lowest, due) = (@tax(best, column, k), @tax(scheme, column, k))
      best != unlimited and (lowest < due or (lowest == due and best <= scheme))
    }
  } by {
    @doubling_is_least(shared.advice[k], column)
  }
}

proof fn cell_is_right(grid: Grid, outcomes: Outcomes, column: Int, level: Int) {
  require 0 <= column < column_count, 0 <= level < level_count, grid.turnovers == outcomes.turnovers
  require outcomes.is_valid(), outcomes.standing.is_for(outcomes.plans, outcomes.entered)
  require outcomes.is_best(grid.column(column), column, outcomes.plans.size)

  claim grid.is_open_in(outcomes.standing, column, level)
  claim if are_exact(outcomes.plans, outcomes.entered) {
    grid.is_cheapest_in(outcomes.standing, column, level)
  }
}
