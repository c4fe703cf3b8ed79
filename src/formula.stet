// The tax as a formula in exact arithmetic. The whole-number code is proved to follow it.
//
// A function that takes a `count` covers only that many of the first bands, surcharges or
// deductions, so that a proof can add them one at a time.
import ./figures { Figures, Lever }
import ./money { Figure, Rounding }
import ./rules { Rules, Step }
import ./tax { Working }

// `exact` is in 10,000ths of a rupee.
pub spec fn rounded(rounding: Rounding, exact: Int) -> Int {
  step = rounding.unit * 10_000
  match rounding.direction {
    :nearest => (exact + step / 2) / step * rounding.unit
    :down => exact / step * rounding.unit
    :up => (exact + step - 1) / step * rounding.unit
  }
}

pub spec fn profit(rules: Rules, figures: Figures) -> Int {
  costs = figures.cost_of_goods + figures.expenses
  profit_on(rules, figures.turnover, figures.cash_receipts, costs)
}

pub spec fn profit_on(rules: Rules, turnover: Int, cash: Int, costs: Int) -> Int {
  in_books = turnover - costs
  match rules.profit {
    :books => if in_books < 0 { in_books } else { rounded(rules.round.profit, in_books * 10_000) }
    :presumed(on_cash, on_digital) =>
      rounded(rules.round.profit, cash * on_cash + (turnover - cash) * on_digital)
  }
}

// Each deduction is this percentage of what was claimed, as it is in a year-end outcome.
pub spec fn allowed(caps: [Figure], claimed: [Figure], percentage: u8, count: Int) -> Int {
  claim result >= 0

  if count <= 0 or count > caps.size or count > claimed.size { return 0 }
  last = min(claimed[count - 1] * percentage / 100, caps[count - 1])
  allowed(caps, claimed, percentage, count - 1) + last
}

pub spec fn deductions(rules: Rules, figures: Figures) -> Int {
  allowed(rules.caps, figures.deductions, 100, rules.caps.size)
}

// This is negative if a loss or the deductions come to more than the income.
pub spec fn net_income(rules: Rules, figures: Figures) -> Int {
  profit(rules, figures) + figures.other_income - deductions(rules, figures)
}

// The same, with one figure moved to `value`.
pub spec fn net_moved(rules: Rules, entered: Figures, lever: Lever, value: Int) -> Int {
  match lever {
    :turnover =>
      profit_at(rules, entered, value) + entered.other_income - deductions(rules, entered)
    :deduction(head) => {
      cap = rules.caps.get(head) else 0
      net_income(rules, entered) + min(entered.deductions.get(head) else 0, cap) - min(value, cap)
    }
  }
}

pub spec fn profit_at(rules: Rules, entered: Figures, turnover: Int) -> Int {
  opaque

  cash = entered.share_at(entered.cash_receipts, turnover)
  costs = entered.share_at(entered.cost_of_goods, turnover) + entered.expenses
  profit_on(rules, turnover, cash, costs)
}

pub proof fn net_moved_is_net_income(rules: Rules, entered: Figures, lever: Lever, value: Figure) {
  require entered.can_move(lever, value), rules.caps.size == entered.deductions.size

  claim net_moved(rules, entered, lever, value) == net_income(rules, entered.moved(lever, value))
}

pub spec fn taxable_income(rules: Rules, net: Int) -> Int {
  rounded(rules.round.income, max(net, 0) * 10_000)
}

pub spec fn exact_on_bands(bands: [Step], income: Int, count: Int) -> Int {
  claim result >= 0

  if count <= 0 or count > bands.size { return 0 }
  top = if count < bands.size { min(income, bands[count].above) } else { income }
  band = bands[count - 1]
  exact_on_bands(bands, income, count - 1) + max(top - band.above, 0) * band.rate
}

pub spec fn on_bands(rules: Rules, income: Int) -> Int {
  rounded(rules.round.band_tax, exact_on_bands(rules.bands, income, rules.bands.size))
}

pub spec fn rebated(rules: Rules, income: Int) -> Int {
  rebate = rules.rebate
  tax = on_bands(rules, income)
  if income <= rebate.income_limit { return max(tax - rebate.amount, 0) }
  if not rebate.has_relief { return tax }
  at_limit = max(on_bands(rules, rebate.income_limit) - rebate.amount, 0)
  min(tax, at_limit + income - rebate.income_limit)
}

pub spec fn surcharge_rate(steps: [Step], income: Int, count: Int) -> Int {
  claim result >= 0

  if count <= 0 or count > steps.size { return 0 }
  step = steps[count - 1]
  if income > step.above { step.rate } else { surcharge_rate(steps, income, count - 1) }
}

pub spec fn surcharged(rules: Rules, income: Int) -> Int {
  rate = surcharge_rate(rules.surcharges, income, rules.surcharges.size)
  rebated(rules, income) + rounded(rules.round.surcharge, rebated(rules, income) * rate)
}

pub spec fn relieved(rules: Rules, income: Int, count: Int) -> Int {
  if count <= 0 or count > rules.surcharges.size { return surcharged(rules, income) }
  threshold = rules.surcharges[count - 1].above
  tax = relieved(rules, income, count - 1)
  if income > threshold { min(tax, surcharged(rules, threshold) + income - threshold) } else { tax }
}

pub spec fn before_cess(rules: Rules, income: Int) -> Int {
  relieved(rules, income, if rules.has_surcharge_relief { rules.surcharges.size } else { 0 })
}

pub spec fn payable(rules: Rules, income: Int) -> Int {
  tax = before_cess(rules, income)
  rounded(rules.round.payable, (tax + rounded(rules.round.cess, tax * rules.cess)) * 10_000)
}

pub spec fn tax_on_net(rules: Rules, net: Int) -> Int {
  opaque

  payable(rules, taxable_income(rules, net))
}

// The tax in a year-end outcome, in which each deduction is this percentage of what was entered.
pub spec fn tax_in_outcome(rules: Rules, entered: Figures, turnover: Int, percentage: u8) -> Int {
  deducted = allowed(rules.caps, entered.deductions, percentage, rules.caps.size)
  tax_on_net(rules, profit_at(rules, entered, turnover) + entered.other_income - deducted)
}

pub spec fn tax_on(rules: Rules, figures: Figures) -> Int {
  tax_on_net(rules, net_income(rules, figures))
}

// Says what each line of the working is, from the rounding of income down.
pub spec fn is_working_from(working: Working, rules: Rules, net: Int) -> Bool {
  income = taxable_income(rules, net)
  band_tax = on_bands(rules, income)
  rebate = if income <= rules.rebate.income_limit { min(rules.rebate.amount, band_tax) } else { 0 }
  working.income_rounding == income - max(net, 0)
    and working.income == income
    and working.band_tax == band_tax
    and working.rebate == rebate
    and working.rebate_relief == band_tax - rebate - rebated(rules, income)
    and working.surcharge == surcharged(rules, income) - rebated(rules, income)
    and working.surcharge_relief == surcharged(rules, income) - before_cess(rules, income)
    and working.cess == rounded(rules.round.cess, before_cess(rules, income) * rules.cess)
    and working.tax_rounding == tax_on_net(rules, net) - (before_cess(rules, income) + working.cess)
    and working.payable == tax_on_net(rules, net)
}

pub spec fn is_working_of(working: Working, rules: Rules, figures: Figures) -> Bool {
  gross = max(profit(rules, figures) + figures.other_income, 0)
  working.profit == profit(rules, figures)
    and working.unused_loss == max(-(profit(rules, figures) + figures.other_income), 0)
    and working.deductions == min(deductions(rules, figures), gross)
    and is_working_from(working, rules, net_income(rules, figures))
}

pub proof fn same_schedule(a: Rules, b: Rules, net: Int) {
  require a.has_schedule_of(b)

  claim tax_on_net(a, net) == tax_on_net(b, net)
}
