// The calculation of tax.stet, for a row of figures at once and with no division.
//
// The largest value here is the tax with its surcharge, times the rate of cess. That's under
// 10^15, since an income is about 4 * 10^10 at most and a surcharge can at most double the tax.
import ./block { Block, Row, greater, lanes, lesser }
import ./money { full_rate }
import ./plan { Weights }
import ./rounder { Rounder }
import ./schedule { Schedule, unlimited }

data LaneRounder { reciprocal: F64, offset: F64, unit: F64 }

// The extra half keeps the true quotient at least 0.5 / step away from a whole number. Below 2^50,
// multiplying by a rounded reciprocal errs by less than that, so the floor is exact.
fn LaneRounder.new(step: Int, bias: Int, unit: Int) -> LaneRounder {
  LaneRounder {
    reciprocal: 1.0 / F64(step),
    offset: (F64(bias) + 0.5) / F64(step),
    unit: F64(unit),
  }
}

fn for_exact(rounder: Rounder) -> LaneRounder {
  LaneRounder(rounder.unit * full_rate, rounder.bias, rounder.unit)
}

fn for_rupees(rounder: Rounder) -> LaneRounder {
  LaneRounder(rounder.unit, rounder.rupee_bias, rounder.unit)
}

inline fn LaneRounder.estimate(self, amount: F64) -> F64 { amount.mul_add(@reciprocal, @offset) }

// This is the one step of the lanes' tax that isn't a sum or a product of whole numbers. Its error
// never takes it past a whole number, so its floor is the true quotient.
pub proof fn estimate_is_close(amount: Int, step: Int, bias: Int, quotient: Int) {
  require 0 <= amount <= 1_000_000_000_000_000, 1 <= step <= 1000 * full_rate, 0 <= bias < step
  require 0 <= quotient <= 1 << 50, quotient * step <= amount + bias < quotient * step + step

  claim F64(quotient) <= LaneRounder(step, bias, 1).estimate(F64(amount)) < F64(quotient + 1)
}

inline fn LaneRounder.units(self, amount: F64) -> F64 { @estimate(amount).floor() }

inline fn LaneRounder.of(self, amount: F64) -> F64 { @units(amount) * @unit }

// Above the threshold, the exact tax is the income times the rate, plus the offset.
data Band { above: F64, rate: F64, offset: F64 }

data Surcharge { above: F64, rate: F64, relief_offset: F64 }

// A scheme's rules, in the form that the lanes use.
pub type Lanes {
  on_turnover: F64,
  on_cash_receipts: F64,
  on_costs: F64,
  bands: List<Band>,
  rebate: F64,
  rebate_limit: F64,
  rebate_relief_offset: F64,
  surcharges: List<Surcharge>,
  cess: F64,
  round_profit: LaneRounder,
  round_income: LaneRounder,
  round_band_tax: LaneRounder,
  round_surcharge: LaneRounder,
  round_cess: LaneRounder,
  round_payable: LaneRounder,
}

pub fn Lanes.new(weights: Weights, round_profit: Rounder, schedule: Schedule) -> Lanes {
  Lanes {
    on_turnover: F64(weights.turnover),
    on_cash_receipts: F64(weights.cash_receipts),
    on_costs: F64(weights.costs),
    bands: schedule.bands[1..].map(band => Band {
      above: F64(band.above),
      rate: F64(band.rate),
      offset: F64(band.exact_below - band.above * band.rate),
    }),
    rebate: F64(schedule.rebate),
    rebate_limit: F64(schedule.rebate_limit),
    rebate_relief_offset: F64(schedule.rebate_relief_offset),
    surcharges: schedule.surcharges.map(step => Surcharge {
      above: F64(step.above),
      rate: F64(step.rate),
      relief_offset: F64(step.relief_offset),
    }),
    cess: F64(schedule.cess),
    round_profit: for_exact(round_profit),
    round_income: for_rupees(schedule.round_income),
    round_band_tax: for_exact(schedule.round_band_tax),
    round_surcharge: for_exact(schedule.round_surcharge),
    round_cess: for_exact(schedule.round_cess),
    round_payable: for_rupees(schedule.round_payable),
  }
}

// Returns the profit in each lane, plus `rest`.
pub inline fn Lanes.net(self, trade: Block, rest: Int) -> Row {
  claim never panics
  claim terminates

  var net = [0.0; lanes]
  for k in 0..lanes {
    on_receipts =
      trade.cash_receipts[k].mul_add(@on_cash_receipts, trade.turnover[k] * @on_turnover)
    exact = trade.costs[k].mul_add(@on_costs, on_receipts)
    profit = if exact < 0.0 { trade.turnover[k] - trade.costs[k] } else { @round_profit.of(exact) }
    net[k] = profit + F64(rest)
  }

  net
}

// Returns the tax payable on the net income in each lane.
pub inline fn Lanes.payable(self, net: Row) -> Row {
  claim never panics
  claim terminates

  var income = [0.0; lanes], due = [0.0; lanes]
  for k in 0..lanes { income[k] = @round_income.of(greater(net[k], 0.0)) }
  for band in @bands {
    for k in 0..lanes {
      in_band = income[k].mul_add(band.rate, band.offset)
      due[k] = if income[k] > band.above { in_band } else { due[k] }
    }
  }

  for k in 0..lanes {
    band_tax = @round_band_tax.of(due[k])
    rebated = greater(band_tax - @rebate, 0.0)
    relieved = lesser(band_tax, income[k] + @rebate_relief_offset)
    due[k] = if income[k] <= @rebate_limit { rebated } else { relieved }
  }

  var rate = [0.0; lanes], relief_offset = [F64(unlimited); lanes]
  for step in @surcharges {
    for k in 0..lanes {
      rate[k] = if income[k] > step.above { step.rate } else { rate[k] }
      relief_offset[k] = if income[k] > step.above { step.relief_offset } else { relief_offset[k] }
    }
  }

  for k in 0..lanes {
    surcharged = @round_surcharge.units(due[k] * rate[k]).mul_add(@round_surcharge.unit, due[k])
    before_cess = lesser(surcharged, income[k] + relief_offset[k])
    with_cess = @round_cess.units(before_cess * @cess).mul_add(@round_cess.unit, before_cess)
    due[k] = @round_payable.of(with_cess)
  }

  due
}
