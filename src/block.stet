// Several sets of figures side by side, one in each lane of a vector.
//
// The lanes hold whole numbers in F64s, because AVX2 can multiply those and can't multiply 64-bit
// integers. Sums and products of them are exact below 2^53.
import ./figures { Figures }

pub const lanes = 16
pub type Row = [F64; lanes]
pub type WholeRow = [Int; lanes]

// A client's trade, with a turnover in each lane.
pub data Block { turnover: Row, cash_receipts: Row, costs: Row }

// Does what `entered.trade_at` does.
pub inline fn Block.new(entered: Figures, whole_turnovers: WholeRow) -> Block {
  claim never panics
  claim terminates

  turnovers = float_row(whole_turnovers)
  cash = F64(entered.cash_receipts)
  goods = F64(entered.cost_of_goods)
  var block = Block { turnover: turnovers, cash_receipts: [cash; lanes], costs: [goods; lanes] }
  if entered.turnover > 0 {
    block.cash_receipts = shares(cash, turnovers, F64(entered.turnover))
    block.costs = shares(goods, turnovers, F64(entered.turnover))
  }

  for k in 0..lanes { block.costs[k] += F64(entered.expenses) }
  block
}

// Returns amount * part / total for each part, rounded down. The product can pass 2^53, so the
// estimate may be off by one. Fused multiply-adds give its exact remainder, which corrects it.
inline fn shares(amount: F64, parts: Row, total: F64) -> Row {
  ratio = amount / total
  var quotients = [0.0; lanes]
  for k in 0..lanes {
    estimate = (parts[k] * ratio).floor()
    product = estimate * total
    lost_from_product = estimate.mul_add(total, -product)
    remainder = amount.mul_add(parts[k], -product) - lost_from_product
    quotients[k] = if remainder < 0.0 {
      estimate - 1.0
    } else if remainder >= total {
      estimate + 1.0
    } else {
      estimate
    }
  }

  quotients
}

// These are one instruction each, as they have no rule for a NaN.
pub inline fn lesser(a: F64, b: F64) -> F64 {
  if a < b { a } else { b }
}

pub inline fn greater(a: F64, b: F64) -> F64 {
  if a > b { a } else { b }
}

const two_to_52 = 4_503_599_627_370_496.0

// Adding 2^52 leaves a lane's whole number in the low bits of the float.
pub inline fn whole_row(amounts: Row) -> WholeRow {
  claim never panics
  claim terminates

  var row = [0; lanes]
  for k in 0..lanes {
    row[k] = Int((amounts[k] + two_to_52).bits() & ((1 << 52) - 1))
  }

  row
}

// This is the other way. AVX2 has no instruction that converts 64-bit integers.
inline fn float_row(amounts: WholeRow) -> Row {
  var row = [0.0; lanes]
  for k in 0..lanes {
    row[k] = F64.from_bits(u64.wrap(amounts[k]) | two_to_52.bits()) - two_to_52
  }

  row
}

pub inline fn whole(amount: F64) -> Size {
  amount.to_int(0, 1 << 53) else panic("a lane holds a number of rupees")
}
