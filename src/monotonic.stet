// Proofs that as one figure moves, a scheme's tax only moves one way. The search relies on that to
// pass over stretches without trying each rupee.
import ./figures { Figures }
import ./formula {
  before_cess, net_income, on_bands, payable, profit, rebated, relieved, rounded, surcharge_rate,
  surcharged, tax_on, tax_on_net, taxable_income,
}
import ./money { Figure, Rounding, max_figure }
import ./rules { Rules, Step, Surcharges }
import ./tax { Working }

// However a scheme is set up, nobody is paid to be taxed, or pays less for having earned more.
pub proof fn tax_rises_with_income(rules: Rules, low: Int, high: Int) {
  require low <= high

  claim 0 <= payable(rules, low) <= payable(rules, high)

  before_cess_keeps_order(rules, low, high)
  less = before_cess(rules, low)
  more = before_cess(rules, high)
  rounding_keeps_order(
    rules.round.payable,
    (less + rounded(rules.round.cess, less * rules.cess)) * 10_000,
    (more + rounded(rules.round.cess, more * rules.cess)) * 10_000,
  )
}

// A client can add up the working, and no rebate or relief in it ever adds to their tax.
pub proof fn working_adds_up(working: Working, rules: Rules, figures: Figures) {
  require formula.is_working_of(working, rules, figures)

  spec gross = max(working.profit + figures.other_income, 0)
  spec additions = working.band_tax + working.surcharge + working.cess
  spec reductions = working.rebate + working.rebate_relief + working.surcharge_relief
  claim working.income == rounded(rules.round.income, (gross - working.deductions) * 10_000)
  claim working.payable == rounded(rules.round.payable, (additions - reductions) * 10_000)
  claim working.profit + figures.other_income + working.unused_loss == gross
  claim gross - working.deductions + working.income_rounding == working.income
  claim additions - reductions + working.tax_rounding == working.payable
  claim 0 <= working.deductions <= gross, reductions <= additions
  claim working.rebate >= 0, working.rebate_relief >= 0, working.surcharge_relief >= 0
  claim working.band_tax >= 0, working.surcharge >= 0, working.cess >= 0

  income = working.income
  band_tax_keeps_order(rules, income, income)
  before_cess_keeps_order(rules, income, income)
}

// Claiming more of a deduction never raises the tax.
pub proof fn tax_falls_with_deductions(rules: Rules, less: Figures, more: Figures) {
  require more == Figures { ..less, deductions: more.deductions }
  require less.deductions.size == more.deductions.size
  require every head, claimed in less.deductions { claimed <= more.deductions[head] }

  claim tax_on(rules, more) <= tax_on(rules, less)

  tax_follows_net_income(rules, more, less)
}

// More turnover never lowers the tax, unless the books show goods that are sold at a loss, and
// then it never raises it.
pub proof fn tax_moves_one_way_with_turnover(
  rules: Rules,
  entered: Figures,
  low: Figures,
  high: Figures,
) {
  require low.turnover <= high.turnover
  require low.is_scaled_from(entered), high.is_scaled_from(entered)

  claim if rules.profit is :books and entered.cost_of_goods > entered.turnover {
    tax_on(rules, high) <= tax_on(rules, low)
  } else {
    tax_on(rules, low) <= tax_on(rules, high)
  }

  share_keeps_pace(entered.cost_of_goods, entered.turnover, low.turnover, high.turnover)
  share_keeps_pace(entered.cash_receipts, entered.turnover, low.turnover, high.turnover)
  if rules.profit is :books and entered.cost_of_goods > entered.turnover {
    profit_keeps_order(rules, high, low)  // Each extra rupee of sales adds to the loss.
    tax_follows_net_income(rules, high, low)
  } else {
    profit_keeps_order(rules, low, high)
    tax_follows_net_income(rules, low, high)
  }
}

proof fn share_keeps_pace(amount: Int, total: Int, low: Int, high: Int) {
  require 0 <= amount, 0 < total, 0 <= low <= high

  spec growth = amount * high / total - amount * low / total
  claim if amount <= total { 0 <= growth <= high - low } else { growth >= high - low }
}

proof fn profit_keeps_order(rules: Rules, less: Figures, more: Figures) {
  require less.expenses == more.expenses
  require if rules.profit is :books {
    less.turnover - less.cost_of_goods <= more.turnover - more.cost_of_goods
  } else {
    less.cash_receipts <= more.cash_receipts
      and less.turnover - less.cash_receipts <= more.turnover - more.cash_receipts
  }

  claim profit(rules, less) <= profit(rules, more)

  match rules.profit {
    :books => rounding_keeps_order(
      rules.round.profit,
      max(less.turnover - less.cost_of_goods - less.expenses, 0) * 10_000,
      max(more.turnover - more.cost_of_goods - more.expenses, 0) * 10_000,
    )
    :presumed(on_cash, on_digital) => rounding_keeps_order(
      rules.round.profit,
      less.cash_receipts * on_cash + (less.turnover - less.cash_receipts) * on_digital,
      more.cash_receipts * on_cash + (more.turnover - more.cash_receipts) * on_digital,
    )
  }
}

proof fn tax_follows_net_income(rules: Rules, less: Figures, more: Figures) {
  require net_income(rules, less) <= net_income(rules, more)

  claim tax_on(rules, less) <= tax_on(rules, more)

  tax_rises_with_net(rules, net_income(rules, less), net_income(rules, more))
}

pub proof fn tax_rises_with_net(rules: Rules, low: Int, high: Int) {
  require low <= high

  claim 0 <= tax_on_net(rules, low) <= tax_on_net(rules, high)

  tax_rises_with_income(rules, taxable_income(rules, low), taxable_income(rules, high))
}

pub proof fn rounding_keeps_order(rounding: Rounding, low: Int, high: Int) {
  require 0 <= low <= high

  claim 0 <= rounded(rounding, low) <= rounded(rounding, high)
}

pub proof fn band_tax_keeps_order(rules: Rules, low: Int, high: Int) {
  require low <= high

  claim 0 <= on_bands(rules, low) <= on_bands(rules, high)
}

pub proof fn rebate_keeps_order(rules: Rules, low: Int, high: Int) {
  require low <= high

  claim 0 <= rebated(rules, low) <= rebated(rules, high)

  band_tax_keeps_order(rules, low, high)
  if low <= rules.rebate.income_limit {
    band_tax_keeps_order(rules, low, rules.rebate.income_limit)
  }
}

pub proof fn surcharge_rate_keeps_order(steps: Surcharges, low: Int, high: Int, count: Int) {
  require low <= high, count <= steps.size

  claim surcharge_rate(steps, low, count) <= surcharge_rate(steps, high, count)
  claim if count > 0 { surcharge_rate(steps, high, count) <= steps[count - 1].rate }

  if count > 0 { surcharge_rate_keeps_order(steps, low, high, count - 1) }
}

pub proof fn surcharge_keeps_order(rules: Rules, low: Int, high: Int) {
  require low <= high

  claim 0 <= surcharged(rules, low) <= surcharged(rules, high)

  steps = rules.surcharges
  rebate_keeps_order(rules, low, high)
  surcharge_rate_keeps_order(steps, low, high, steps.size)
  rounding_keeps_order(
    rules.round.surcharge,
    rebated(rules, low) * surcharge_rate(steps, low, steps.size),
    rebated(rules, high) * surcharge_rate(steps, high, steps.size),
  )
}

pub proof fn relief_keeps_order(rules: Rules, low: Int, high: Int, count: Int) {
  require low <= high, 0 <= count <= rules.surcharges.size

  claim 0 <= relieved(rules, low, count) <= relieved(rules, high, count)
  claim relieved(rules, low, count) <= surcharged(rules, low)

  surcharge_keeps_order(rules, low, high)
  if count > 0 {
    threshold = rules.surcharges[count - 1].above
    relief_keeps_order(rules, low, high, count - 1)
    surcharge_keeps_order(rules, min(low, threshold), threshold)
  }
}

pub proof fn before_cess_keeps_order(rules: Rules, low: Int, high: Int) {
  require low <= high

  claim 0 <= before_cess(rules, low) <= before_cess(rules, high)
  claim before_cess(rules, low) <= surcharged(rules, low)

  count = if rules.has_surcharge_relief { rules.surcharges.size } else { 0 }
  relief_keeps_order(rules, low, high, count)
}

pub proof fn profit_is_bounded(rules: Rules, entered: Figures, turnover: Int) {
  require 0 <= turnover <= 2 * entered.turnover

  claim formula.profit_at(rules, entered, turnover) <= turnover + 1000
}

// A larger percentage of the same claims is never allowed less, and none of nothing is nothing.
pub proof fn allowed_keeps_order(caps: [Figure], claimed: [Figure], low: u8, high: u8, count: Int) {
  require low <= high, 0 <= count <= caps.size == claimed.size

  spec more = formula.allowed(caps, claimed, high, count)
  claim formula.allowed(caps, claimed, low, count) <= more <= count * max_figure
  claim if formula.allowed(caps, claimed, 100, count) == 0 { more == 0 }

  if count > 0 { allowed_keeps_order(caps, claimed, low, high, count - 1) }
}

pub proof fn tax_falls_with_percentage(
  rules: Rules,
  entered: Figures,
  turnover: Int,
  low: u8,
  high: u8,
) {
  require low <= high, rules.caps.size == entered.deductions.size

  spec least = formula.tax_in_outcome(rules, entered, turnover, high)
  spec most = formula.tax_in_outcome(rules, entered, turnover, low)
  claim 0 <= least <= most, if formula.deductions(rules, entered) == 0 { least == most }

  gross = formula.profit_at(rules, entered, turnover) + entered.other_income
  allowed_keeps_order(rules.caps, entered.deductions, low, high, rules.caps.size)
  tax_rises_with_net(
    rules,
    gross - formula.allowed(rules.caps, entered.deductions, high, rules.caps.size),
    gross - formula.allowed(rules.caps, entered.deductions, low, rules.caps.size),
  )
}

pub proof fn profit_moves_one_way(rules: Rules, entered: Figures, low: Int, high: Int) {
  require 0 <= low <= high <= 2 * entered.turnover

  spec growth = formula.profit_at(rules, entered, high) - formula.profit_at(rules, entered, low)
  claim if rules.profit is :books and entered.cost_of_goods > entered.turnover {
    growth <= 0
  } else {
    growth >= 0
  }

  if entered.turnover > 0 {
    share_keeps_pace(entered.cost_of_goods, entered.turnover, low, high)
    share_keeps_pace(entered.cash_receipts, entered.turnover, 0, low)
    share_keeps_pace(entered.cash_receipts, entered.turnover, low, high)
    if rules.profit is :presumed(on_cash, on_digital) {
      (less, more) = (
        entered.share_at(entered.cash_receipts, low),
        entered.share_at(entered.cash_receipts, high),
      )
      prove 0 <= (low - less) * on_digital <= (high - more) * on_digital
      rounding_keeps_order(
        rules.round.profit,
        less * on_cash + (low - less) * on_digital,
        more * on_cash + (high - more) * on_digital,
      )
    }
  }
}

pub proof fn profit_today_is_bounded(rules: Rules, figures: Figures) {
  claim -2 * max_figure <= profit(rules, figures) <= figures.turnover + 1000
}

pub proof fn allowed_has_each(caps: [Figure], claimed: [Figure], head: Size, count: Int) {
  require head < count <= caps.size == claimed.size

  claim formula.allowed(caps, claimed, 100, count) >= min(claimed[head], caps[head])

  if count > head + 1 { allowed_has_each(caps, claimed, head, count - 1) }
}
