// A Rounding that's ready for repeated use, and that can also be run backward.
import ./money { Rate, Rounding, RoundingUnit, full_rate }

// This is more than any amount that's rounded, whether in rupees or in 10,000ths.
pub type Amount = Int where 0 <= it <= 1 << 51

// Adding the bias, which is in 10,000ths of a rupee, turns any rounding into rounding down.
// Multiplying by a reciprocal then divides by the unit, and is exact for any Amount.
pub type Rounder {
  pub readonly unit: RoundingUnit,
  pub readonly bias: Int where 0 <= it < 1000 * full_rate,
  pub readonly rupee_bias: Int where 0 <= it < 1000,
  reciprocal: u64 where it <= 15_111_572_745_182_864_684,  // 2^77 / (unit * full_rate), rounded up
  rupee_reciprocal: u64 where it <= (1 << 63) + 1,         // 2^63 / unit, likewise
}

pub Rounder is Equal

pub fn Rounder.new(rounding: Rounding) -> Rounder {
  step = rounding.unit * full_rate
  bias = match rounding.direction {
    :nearest => step / 2
    :down => 0
    :up => step - 1
  }

  Rounder {
    unit: rounding.unit,
    bias,
    rupee_bias: bias / full_rate,
    reciprocal: u64((i128(1) << 77) / step + 1),
    rupee_reciprocal: u64((i128(1) << 63) / rounding.unit + 1),
  }
}

inline fn Rounder.down_to_unit(self, amount: Int) -> Int {
  require 0 <= amount <= 1 << 52

  Int(u64(2 * amount).mul_high(@rupee_reciprocal)) * @unit
}

pub inline fn Rounder.of_exact(self, exact: Amount) -> Int {
  Int(u64(exact + @bias).mul_high(@reciprocal) >> 13) * @unit
}

pub inline fn Rounder.of_rupees(self, amount: Amount) -> Int { @down_to_unit(amount + @rupee_bias) }

// Returns the largest exact amount that rounds to no more than `rounded`.
pub inline fn Rounder.most_exact(self, rounded: Amount) -> Int {
  (@down_to_unit(rounded) + @unit) * full_rate - 1 - @bias
}

pub inline fn Rounder.most_rupees(self, rounded: Amount) -> Int {
  @down_to_unit(rounded) + @unit - 1 - @rupee_bias
}

// Returns the largest amount that comes to no more than `total` with its rounded share added.
pub inline fn Rounder.most_before_share(self, rate: Rate, total: Amount) -> Int {
  if rate == 0 { return total }

  // This is the largest share that leaves enough of the total to give rise to it.
  share = (total * rate + @bias) / (@unit * (full_rate + rate)) * @unit
  min(total - share, ((share + @unit) * full_rate - 1 - @bias) / rate)
}
