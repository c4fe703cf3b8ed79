// How a scheme turns a year's figures into tax. tax.stet does the calculation.
import ./money { Entered, Figure, Rate, Rounding }

pub type ProfitMethod = books | presumed(on_cash: Rate, on_digital: Rate)

pub data Step { above: Entered, rate: Rate }

// A band's rate applies to the part of the income between its threshold and the next one.
pub type Bands = List<Step> where thresholds_rise(it)

// A surcharge applies to all of the tax once the income is above its threshold. If a later rate
// could be lower, the tax could fall as income rose, and the search for switching points relies on
// that never happening.
pub type Surcharges = List<Step> where thresholds_rise(it) and rates_never_fall(it)

fn thresholds_rise(steps: [Step]) -> Bool {
  every i in 1..steps.size { steps[i - 1].above < steps[i].above }
}

fn rates_never_fall(steps: [Step]) -> Bool {
  every i in 1..steps.size { steps[i - 1].rate <= steps[i].rate }
}

pub data Rebate { amount: Entered = 0, income_limit: Entered = 0, has_relief: Bool = false }

// The amounts that are rounded, in the order that they're calculated.
pub data Roundings {
  profit: Rounding = Rounding {},
  income: Rounding = Rounding {},
  band_tax: Rounding = Rounding {},
  surcharge: Rounding = Rounding {},
  cess: Rounding = Rounding {},
  payable: Rounding = Rounding {},
}

pub data Rules {
  profit: ProfitMethod = :books,
  // the most that's allowed of each deduction, which is 0 if none of it is
  caps: List<Figure> = [],
  bands: Bands = [],
  rebate: Rebate = Rebate {},
  surcharges: Surcharges = [],
  has_surcharge_relief: Bool = false,
  cess: Rate = 0,
  round: Roundings = Roundings {},
}

// Returns true if both turn a net income into tax in the same way.
pub fn Rules.has_schedule_of(self, other: Rules) -> Bool {
  round = Roundings { ..other.round, profit: @round.profit }
  self == Rules { ..other, profit: @profit, caps: @caps, round }
}

pub fn Rules.has_profit_of(self, other: Rules) -> Bool {
  @profit == other.profit and @round.profit == other.round.profit
}
