// The plain calculation: one client under one scheme, in whole numbers. It defines every amount.
import ./figures { Figures }
import ./formula
import ./rules { Bands, Rules }

// Each line of the calculation, in rupees.
pub data Working {
  profit: Int,       // negative for a loss
  unused_loss: Int,  // how far profit and other income are below nothing
  deductions: Int,
  income_rounding: Int,  // negative if it took something off
  income: Int,
  band_tax: Int,
  rebate: Int,
  rebate_relief: Int,
  surcharge: Int,
  surcharge_relief: Int,
  cess: Int,
  tax_rounding: Int,  // negative if it took something off
  payable: Int,
}

pub fn work_out(rules: Rules, figures: Figures) -> Working {
  require rules.caps.size == figures.deductions.size

  claim formula.is_working_of(result, rules, figures)

  profit = business_profit(rules, figures)
  unused_loss = max(-(profit + figures.other_income), 0)
  gross_income = profit + figures.other_income + unused_loss
  deductions = min(allowed_deductions(rules, figures), gross_income)
  income = rules.round.income.of_rupees(gross_income - deductions)

  band_tax = tax_on_bands(rules, income)
  rebated = after_rebate(rules, income)
  before_surcharge = after_rebate_relief(rules, income)
  surcharged = after_surcharge(rules, income)
  before_cess = after_surcharge_relief(rules, income)
  cess = cess_on(rules, before_cess)
  payable = rules.round.payable.of_rupees(before_cess + cess)
  Working {
    profit,
    unused_loss,
    deductions,
    income_rounding: income - (gross_income - deductions),
    income,
    band_tax,
    rebate: band_tax - rebated,
    rebate_relief: rebated - before_surcharge,
    surcharge: surcharged - before_surcharge,
    surcharge_relief: surcharged - before_cess,
    cess,
    tax_rounding: payable - (before_cess + cess),
    payable,
  }
}

// A loss isn't rounded.
fn business_profit(rules: Rules, figures: Figures) -> Int {
  claim result == formula.profit(rules, figures)

  match rules.profit {
    :books => {
      profit = figures.turnover - figures.cost_of_goods - figures.expenses
      if profit < 0 { profit } else { rules.round.profit.of_rupees(profit) }
    }
    :presumed(on_cash, on_digital) => {
      digital_receipts = figures.turnover - figures.cash_receipts
      rules.round.profit.of_exact(figures.cash_receipts * on_cash + digital_receipts * on_digital)
    }
  }
}

fn allowed_deductions(rules: Rules, figures: Figures) -> Int {
  require rules.caps.size == figures.deductions.size

  claim result == formula.deductions(rules, figures)

  var total = 0
  for head, claimed in figures.deductions { total += min(claimed, rules.caps[head]) }

  total
}

pub fn income_in_band(bands: Bands, band: Size, income: Int) -> Int {
  require band < bands.size

  top = if bands.get(band + 1) is some(next) { min(income, next.above) } else { income }
  max(top - bands[band].above, 0)
}

fn tax_on_bands(rules: Rules, income: Int) -> Int {
  claim result == formula.on_bands(rules, income)

  var exact = 0
  for i, band in rules.bands {
    invariant exact == formula.exact_on_bands(rules.bands, income, i)

    exact += income_in_band(rules.bands, i, income) * band.rate
  }

  rules.round.band_tax.of_exact(exact)
}

pub fn after_rebate(rules: Rules, income: Int) -> Int {
  tax = tax_on_bands(rules, income)
  if income <= rules.rebate.income_limit { max(tax - rules.rebate.amount, 0) } else { tax }
}

// Relief holds the tax down to the tax at the threshold, plus the income above the threshold.
pub fn after_rebate_relief(rules: Rules, income: Int) -> Int {
  claim result == formula.rebated(rules, income)

  tax = after_rebate(rules, income)
  limit = rules.rebate.income_limit
  if not rules.rebate.has_relief or income <= limit { return tax }
  min(tax, after_rebate(rules, limit) + income - limit)
}

pub fn after_surcharge(rules: Rules, income: Int) -> Int {
  claim result == formula.surcharged(rules, income)

  var rate = 0
  for i, step in rules.surcharges {
    invariant rate == formula.surcharge_rate(rules.surcharges, income, i)

    if income > step.above { rate = step.rate }
  }

  tax = after_rebate_relief(rules, income)
  tax + rules.round.surcharge.of_exact(tax * rate)
}

// Every threshold that's been passed counts, since the tax at one may itself have had relief.
pub fn after_surcharge_relief(rules: Rules, income: Int) -> Int {
  claim result == formula.before_cess(rules, income)

  var tax = after_surcharge(rules, income)
  if not rules.has_surcharge_relief { return tax }
  for step in rules.surcharges {
    if income > step.above {
      tax = min(tax, after_surcharge(rules, step.above) + income - step.above)
    }
  }

  tax
}

fn cess_on(rules: Rules, tax: Int) -> Int { rules.round.cess.of_exact(tax * rules.cess) }
