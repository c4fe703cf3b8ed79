// The calculation of tax.stet, for a block of figures at once and with no division.
//
// The largest value here is the tax with its surcharge, times the rate of cess. That's under
// 10^15, since an income is about 4 * 10^10 at most and a surcharge can at most double the tax.
import ./block { Block, Row, lanes }
import ./figures { Figures }
import ./money { Rounding, full_rate }
import ./rules { Rules, Step }
import ./tax

data Rounder { bias: F64, reciprocal: F64, unit: F64 }

// The extra half keeps the true quotient at least 0.5 / step away from a whole number. Below 2^51,
// multiplying by a rounded reciprocal errs by less than that, so the floor is exact.
fn Rounder.new(rounding: Rounding) -> Rounder {
  step = rounding.unit * full_rate
  bias = match rounding.direction {
    :nearest => step / 2
    :down => 0
    :up => step - 1
  }

  Rounder { bias: F64(bias) + 0.5, reciprocal: 1.0 / F64(step), unit: F64(rounding.unit) }
}

inline fn Rounder.of_exact(self, exact: F64) -> F64 {
  ((exact + @bias) * @reciprocal).floor() * @unit
}

inline fn Rounder.of_rupees(self, amount: F64) -> F64 { @of_exact(amount * F64(full_rate)) }

// These are one instruction each, as they have no rule for a NaN.
pub inline fn lesser(a: F64, b: F64) -> F64 {
  if a < b { a } else { b }
}

pub inline fn greater(a: F64, b: F64) -> F64 {
  if a > b { a } else { b }
}

// Above the threshold, the rate is higher by this much than below it.
data RateChange { above: F64, by: F64 }

// Above the threshold, the tax is at most the income plus the offset.
data Relief { above: F64, offset: F64 }

data Allowance { head: Size, cap: F64 }

// A scheme's rules, with all that doesn't depend on the client worked out in advance.
pub type Plan {
  presumed_rates: (F64, F64)?,
  allowances: List<Allowance>,
  bands: List<RateChange>,
  rebate: F64,
  rebate_limit: F64,
  rebate_relief: Relief?,
  surcharges: List<RateChange>,
  surcharge_reliefs: List<Relief>,
  cess: F64,
  round_profit: Rounder,
  round_income: Rounder,
  round_band_tax: Rounder,
  round_surcharge: Rounder,
  round_cess: Rounder,
  round_payable: Rounder,
}

pub fn Plan.new(rules: Rules) -> Plan {
  var allowances = List<Allowance>()
  for head, cap in rules.caps {
    if cap > 0 { allowances.push(Allowance { head, cap: F64(cap) }) }
  }

  limit = rules.rebate.income_limit
  rebate_relief = relief(limit, tax.after_rebate(rules, limit))
  surcharge_reliefs =
    rules.surcharges.map(step => relief(step.above, tax.after_surcharge(rules, step.above)))
  Plan {
    presumed_rates: match rules.profit {
      :books => none
      :presumed(on_cash, on_digital) => (F64(on_cash), F64(on_digital))
    },
    allowances,
    bands: rate_changes(rules.bands),
    rebate: F64(rules.rebate.amount),
    rebate_limit: F64(limit),
    rebate_relief: if rules.rebate.has_relief { rebate_relief } else { none },
    surcharges: rate_changes(rules.surcharges),
    surcharge_reliefs: if rules.has_surcharge_relief { surcharge_reliefs } else { [] },
    cess: F64(rules.cess),
    round_profit: Rounder(rules.round.profit),
    round_income: Rounder(rules.round.income),
    round_band_tax: Rounder(rules.round.band_tax),
    round_surcharge: Rounder(rules.round.surcharge),
    round_cess: Rounder(rules.round.cess),
    round_payable: Rounder(rules.round.payable),
  }
}

fn relief(threshold: Int, tax_there: Int) -> Relief {
  Relief { above: F64(threshold), offset: F64(tax_there - threshold) }
}

fn rate_changes(steps: [Step]) -> List<RateChange> {
  List.filled_by(steps.size, i => {
    rate_below = if i == 0 { 0 } else { steps[i - 1].rate }
    RateChange { above: F64(steps[i].above), by: F64(steps[i].rate - rate_below) }
  })
}

// Returns the tax payable in each lane.
pub simd fn Plan.payable(self, figures: Block) -> Row {
  income = @taxable_income(figures)

  var due = [0.0; lanes]
  for band in @bands {
    for k in 0..lanes { due[k] += greater(income[k] - band.above, 0.0) * band.by }
  }

  for k in 0..lanes {
    rebate = if income[k] <= @rebate_limit { @rebate } else { 0.0 }
    due[k] = greater(@round_band_tax.of_exact(due[k]) - rebate, 0.0)
  }

  if @rebate_relief is some(at_limit) { at_limit.apply(income, edit due) }

  var surcharge_rate = [0.0; lanes]
  for step in @surcharges {
    for k in 0..lanes {
      surcharge_rate[k] += if income[k] > step.above { step.by } else { 0.0 }
    }
  }

  for k in 0..lanes {
    due[k] += @round_surcharge.of_exact(due[k] * surcharge_rate[k])
  }

  for at_threshold in @surcharge_reliefs { at_threshold.apply(income, edit due) }
  for k in 0..lanes {
    due[k] = @round_payable.of_rupees(due[k] + @round_cess.of_exact(due[k] * @cess))
  }

  due
}

inline fn Plan.taxable_income(self, figures: Block) -> Row {
  var income = [0.0; lanes]
  if @presumed_rates is some((on_cash, on_digital)) {
    for k in 0..lanes {
      cash = figures.cash_receipts[k]
      income[k] = @round_profit.of_exact(cash * on_cash + (figures.turnover[k] - cash) * on_digital)
    }
  } else {
    for k in 0..lanes {
      profit = figures.turnover[k] - figures.cost_of_goods[k] - figures.expenses[k]
      income[k] = if profit < 0.0 { profit } else { @round_profit.of_rupees(profit) }
    }
  }

  for k in 0..lanes {
    income[k] = greater(income[k] + figures.other_income[k], 0.0)
  }

  for allowance in @allowances {
    claimed = figures.deductions[allowance.head]
    for k in 0..lanes {
      income[k] = greater(income[k] - lesser(claimed[k], allowance.cap), 0.0)
    }
  }

  for k in 0..lanes { income[k] = @round_income.of_rupees(income[k]) }
  income
}

inline fn Relief.apply(self, income: Row, edit due: Row) {
  for k in 0..lanes {
    due[k] = if income[k] > @above { lesser(due[k], income[k] + @offset) } else { due[k] }
  }
}

// Returns, for each of the figures, the tax payable under each plan.
pub fn payable_for_each(plans: [Plan], all: [Figures]) -> List<List<Int>> {
  var payable = List<List<Int>>()
  for group in all.chunks(lanes) {
    var figures = Block.repeating(group[0])
    for lane, each in group { figures.set_lane(lane, each) }
    payable.append(payable_by_lane(plans, figures, group.size))
  }

  payable
}

// Returns, for each of the first lanes, the tax payable under each plan.
pub fn payable_by_lane(plans: [Plan], figures: Block, lane_count: Size) -> List<List<Int>> {
  rows = plans.map(plan => plan.payable(figures))
  List.filled_by(lane_count, lane => rows.map(row => block.whole(row[lane])))
}
