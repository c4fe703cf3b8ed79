// A Rounding that's ready for repeated use, and that can also be run backward.
import ./formula
import ./money { Rate, Rounding, RoundingUnit, full_rate }

// This is more than any amount that's rounded, whether in rupees or in 10,000ths.
pub type Roundable = Int where 0 <= it <= 1 << 51

// Adding the bias, which is in 10,000ths of a rupee, turns any rounding into rounding down.
// Multiplying by a reciprocal then divides by the unit, and is exact for any Roundable.
pub type Rounder {
  pub readonly unit: RoundingUnit,
  pub readonly bias: Int where 0 <= it < 1000 * full_rate,
  pub readonly rupee_bias: Int where 0 <= it < 1000,
  reciprocal: u64 where it <= 15_111_572_745_182_864_684,  // 2^77 / (unit * full_rate), rounded up
  rupee_reciprocal: u64 where it <= (1 << 63) + 1,         // 2^63 / unit, likewise
}
  claim 1 << 77 < @reciprocal * @unit * full_rate <= (1 << 77) + @unit * full_rate
  claim 1 << 63 < @rupee_reciprocal * @unit <= (1 << 63) + @unit

  claim @rupee_bias == @bias / full_rate, @bias < @unit * full_rate

pub spec fn Rounder.rounded(self, exact: Int) -> Int {
  opaque

  (exact + @bias) / (@unit * full_rate) * @unit
}

pub proof fn rounds_as_formula(rounder: Rounder, rounding: Rounding, exact: Int) {
  require rounder.is_for(rounding)

  about rounder.rounded(exact), rounder.is_for(rounding)

  claim rounder.rounded(exact) == formula.rounded(rounding, exact)
}

pub spec fn Rounder.is_for(self, rounding: Rounding) -> Bool {
  step = rounding.unit * full_rate
  @unit == rounding.unit
    and @bias == match rounding.direction {
      :nearest => step / 2
      :down => 0
      :up => step - 1
    }
}

pub fn Rounder.new(rounding: Rounding) -> Rounder {
  claim result.is_for(rounding)
  claim every exact: Roundable { result.of_exact(exact) == formula.rounded(rounding, exact) }
  claim every amount: Roundable {
    result.of_rupees(amount) == formula.rounded(rounding, amount * full_rate)
  }

  step = rounding.unit * full_rate
  bias = match rounding.direction {
    :nearest => step / 2
    :down => 0
    :up => step - 1
  }

  Rounder {
    unit: rounding.unit,
    bias,
    rupee_bias: bias / full_rate,
    reciprocal: u64((i128(1) << 77) / step + 1),
    rupee_reciprocal: u64((i128(1) << 63) / rounding.unit + 1),
  }
}

// A reciprocal that's rounded up divides exactly, while its error stays below one part of the
// divisor.
proof fn divides_exactly(amount: Int, divisor: Int, reciprocal: Int, scale: Int) {
  require amount >= 0,
    divisor > 0,
    scale < reciprocal * divisor <= scale + divisor,
    amount * divisor < scale

  claim amount * reciprocal / scale == amount / divisor

  // The product lies between this quotient and the next, in units of the scale.
  quotient = amount / divisor
  prove quotient * scale * divisor <= amount * reciprocal * divisor
  prove amount * reciprocal * divisor < (amount + 1) * scale  // The error is under one part.

  // So it rounds down to it.
  prove quotient * scale <= amount * reciprocal < (quotient + 1) * scale
}

inline fn Rounder.down_to_unit(self, amount: Int) -> Int {
  require 0 <= amount <= 1 << 52

  claim result == amount / @unit * @unit

  proof divides_exactly(amount, @unit, @rupee_reciprocal, 1 << 63)
  Int(u64(2 * amount).mul_high(@rupee_reciprocal)) * @unit
}

pub inline fn Rounder.of_exact(self, exact: Roundable) -> Int {
  claim result == @rounded(exact)

  proof divides_exactly(exact + @bias, @unit * full_rate, @reciprocal, 1 << 77)
  Int(u64(exact + @bias).mul_high(@reciprocal) >> 13) * @unit
}

pub inline fn Rounder.of_rupees(self, amount: Roundable) -> Int {
  claim result == @rounded(amount * full_rate)

  @down_to_unit(amount + @rupee_bias)
}

// Returns the largest exact amount that rounds to no more than `rounded`.
pub inline fn Rounder.most_exact(self, rounded: Roundable) -> Int {
  claim result >= 0
  claim every exact: Size { (@rounded(exact) <= rounded) == (exact <= result) }

  (@down_to_unit(rounded) + @unit) * full_rate - 1 - @bias
}

pub inline fn Rounder.most_rupees(self, rounded: Roundable) -> Int {
  claim result >= 0
  claim every amount: Size {
    (@rounded(amount * full_rate) <= rounded) == (amount <= result)
  }

  @down_to_unit(rounded) + @unit - 1 - @rupee_bias
}

// Returns the largest amount that comes to no more than `total` with its rounded share added.
pub inline fn Rounder.most_before_share(self, rate: Rate, total: Roundable) -> Int {
  claim result >= 0
  claim every amount: Size {
    (amount + @rounded(amount * rate) <= total) == (amount <= result)
  }

  if rate == 0 { return total }

  // This is the largest share that leaves enough of the total to give rise to it.
  share = (total * rate + @bias) / (@unit * (full_rate + rate)) * @unit
  most = min(total - share, ((share + @unit) * full_rate - 1 - @bias) / rate)
  prove every amount: Size {
    (amount + @rounded(amount * rate) <= total) == (amount <= most)
  } by {
    share_fits(self, rate, total, share, amount)
  }

  proof share_fits(self, rate, total, share, 0)
  most
}

proof fn share_fits(rounder: Rounder, rate: Int, total: Int, share: Int, amount: Int) {
  spec unit = rounder.unit
  spec bias = rounder.bias

  require rate > 0, total >= 0, amount >= 0
  require share == (total * rate + bias) / (unit * (full_rate + rate)) * unit

  claim (amount + rounder.rounded(amount * rate) <= total)
    == (amount <= total - share and amount <= ((share + unit) * full_rate - 1 - bias) / rate)

  // `share` is the most that fits in the total, along with an amount that gives rise to it.
  prove share * (full_rate + rate) <= total * rate + bias < (share + unit) * (full_rate + rate)
}
