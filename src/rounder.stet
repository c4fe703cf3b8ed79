// A Rounding that's ready for repeated use, and that can also be run backward.
import ./money { Rate, Rounding, RoundingUnit, full_rate }

// Adding the bias, which is in 10,000ths of a rupee, turns any rounding into rounding down.
pub type Rounder {
  pub readonly unit: RoundingUnit,
  pub readonly bias: Int where 0 <= it < 1000 * full_rate,
  pub readonly rupee_bias: Int where 0 <= it < 1000,
}

pub Rounder is Equal

pub fn Rounder.new(rounding: Rounding) -> Rounder {
  step = rounding.unit * full_rate
  bias = match rounding.direction {
    :nearest => step / 2
    :down => 0
    :up => step - 1
  }

  Rounder { unit: rounding.unit, bias, rupee_bias: bias / full_rate }
}

// Most steps round to a rupee, which needs no division.
inline fn Rounder.down_to_unit(self, amount: Size) -> Size {
  if @unit == 1 { amount } else { amount / @unit * @unit }
}

pub inline fn Rounder.of_exact(self, exact: Size) -> Size {
  @down_to_unit((exact + @bias) / full_rate)
}

pub inline fn Rounder.of_rupees(self, amount: Size) -> Size { @down_to_unit(amount + @rupee_bias) }

// Returns the largest exact amount that rounds to no more than `rounded`.
pub inline fn Rounder.most_exact(self, rounded: Size) -> Size {
  (@down_to_unit(rounded) + @unit) * full_rate - 1 - @bias
}

pub inline fn Rounder.most_rupees(self, rounded: Size) -> Size {
  @down_to_unit(rounded) + @unit - 1 - @rupee_bias
}

// Returns the largest amount that comes to no more than `total` with its rounded share added.
pub inline fn Rounder.most_before_share(self, rate: Rate, total: Size) -> Size {
  if rate == 0 { return total }

  // This is the largest share that leaves enough of the total to give rise to it.
  share = (total * rate + @bias) / (@unit * (full_rate + rate)) * @unit
  min(total - share, ((share + @unit) * full_rate - 1 - @bias) / rate)
}
