// Finds the first value of a figure at which one rival beats the advised scheme.
//
// Bisection or a fixed grid could miss it, since a rebate or a rounding can make the rival better
// for just a few rupees. But as one figure moves, each scheme's tax only moves one way. That allows
// two safe ways to skip ahead:
// - A leap goes straight to where one tax has moved far enough to close today's gap. Where the
//   other tax stands still, as it does in most cases, that's the answer.
// - Otherwise the lanes divide the range into stretches. The taxes at the two ends of a stretch
//   bound all those between, and most stretches are ruled out by that.
import masks
import ./block { Block, Row, greater, lane_numbers, lanes, lesser }
import ./figures { Figures, Lever }
import ./money { Figure, full_rate, max_figure }
import ./plan { Plan }

// The lanes hold the ends of this many stretches.
const stretches = lanes - 1

const leaps_before_dividing = 3

// `rest` is the part of the net income that the figure doesn't move.
pub data Side { plan: read Plan, rest: Int }

pub data Duel {
  entered: read Figures,
  lever: Lever,
  way: Int where it == 1 or it == -1,
  advised: Side,
  rival: Side,
  margin: Margin,
}

// How much less the rival has to cost, which is nothing if it's listed first.
pub type Margin = Int where 0 <= it <= 1

pub inline fn margin(advised: Size, rival: Size) -> Margin { Int(rival > advised) }

// Searches from `from` to `to`, including both. It's empty if they're in the wrong order.
pub simd fn Duel.first_win(self, from: Int, to: Int) -> Figure? {
  if (to - from) * @way < 0 or @is_outclassed(from, to) { return none }

  var at = from
  if (to - from).abs() > stretches {
    for _ in 0..leaps_before_dividing {
      next = try @leap(at, to)
      if next == at { return at }
      at = next
    }
  }

  @divide(at, to)
}

// A later scheme can't win while the same schedule taxes it on at least as much income. This is
// what makes a near copy of a scheme quick to rule out.
inline fn Duel.is_outclassed(self, from: Figure, to: Figure) -> Bool {
  if @margin == 0 or @advised.plan.schedule_kind != @rival.plan.schedule_kind { return false }
  match @lever {
    :turnover =>
      @advised.plan.profit_kind == @rival.plan.profit_kind and @advised.rest <= @rival.rest
    // The gap between two capped amounts only moves one way, so the ends settle it.
    :deduction(_) =>
      @net(@advised, from) <= @net(@rival, from) and @net(@advised, to) <= @net(@rival, to)
  }
}

inline fn Duel.net(self, side: Side, value: Figure) -> Int {
  match @lever {
    :turnover => side.rest + side.plan.profit(@entered.trade_at(value))
    :deduction(head) => side.rest - min(value, side.plan.caps[head])
  }
}

// Returns true if the tax never falls along the way. If not, it never rises.
inline fn Duel.rises(self, side: Side) -> Bool {
  rises_with_figure = match @lever {
    :turnover => (not side.plan.uses_books()) | (@entered.cost_of_goods <= @entered.turnover)
    :deduction(_) => false
  }

  rises_with_figure == (@way > 0)
}

// Returns `at` if the rival wins there, and otherwise the next value at which it might.
inline fn Duel.leap(self, at: Figure, to: Figure) -> Figure? {
  to_beat = @advised.plan.schedule.payable(@net(@advised, at)) - @margin
  offer = @rival.plan.schedule.payable(@net(@rival, at))
  if offer <= to_beat { return at }

  next = match (@rises(@advised), @rises(@rival)) {
    (true, true) =>
      @crossing(@advised, @advised.plan.schedule.most_net(offer + @margin - 1), true, at, to)
    (false, false) if to_beat >= 0 =>
      @crossing(@rival, @rival.plan.schedule.most_net(to_beat), false, at, to)
    (true, false) => at + @way
    else => return none
  }

  if (to - next) * @way < 0 { none } else { next }
}

// Returns a value after `at`, before which the net income stays on the same side of the limit. It's
// usually the very value at which it goes above the limit if it's rising, or reaches it if not.
inline fn Duel.crossing(
  self,
  side: Side,
  limit: Int,
  is_rising: Bool,
  at: Figure,
  to: Figure,
) -> Int {
  beyond = to + @way
  if limit > 2 * max_figure { return beyond }
  if @lever is :deduction(head) {
    needed = side.rest - limit
    return if is_rising {
      needed - 1
    } else if needed <= side.plan.caps[head] {
      needed
    } else {
      beyond
    }
  }

  // This is only a guess, so it's checked on the rupee before it.
  guess = @turnover_for(side.plan, limit - side.rest).floor() + if @way > 0 { 1.0 } else { 0.0 }
  var next = guess.to_int_clamped(min(at + @way, beyond), max(at + @way, beyond))
  for _ in 0..2 {
    if (@net(side, next - @way) > limit) != is_rising { return next }
    next -= @way
  }

  at + @way
}

// Estimates the turnover at which the profit passes this amount.
inline fn Duel.turnover_for(self, plan: Plan, profit: Int) -> F64 {
  weights = plan.weights
  exact = if profit < 0 { profit * full_rate } else { plan.round_profit.most_exact(profit) }

  // The books deal in whole rupees. Rounding down loses the cash half a rupee, on average.
  target = if plan.uses_books() {
    (exact / full_rate + @entered.expenses) * full_rate
  } else {
    exact + weights.cash_receipts / 2
  }

  per_year = @entered.turnover * weights.turnover
    + @entered.cash_receipts * weights.cash_receipts
    + @entered.cost_of_goods * weights.costs
  F64(target) * (F64(@entered.turnover) / F64(per_year))
}

simd fn Duel.divide(self, from: Figure, to: Figure) -> Figure? {
  // A stretch is never too short to fill the lanes, unless each lane can take a single value.
  distance = (to - from).abs()
  stride = if distance <= stretches { 1 } else { max(distance.ceil_div(stretches), stretches) }
  var values = [0.0; lanes]
  for k in 0..lanes {
    values[k] = F64(from) + F64(@way) * lesser(lane_numbers[k] * F64(stride), F64(distance))
  }

  advised = @taxes(@advised, values)
  rival = @taxes(@rival, values)
  if stride == 1 {
    wins = masks.bitmask_x16(k => rival[k] + F64(@margin) <= advised[k])
    return if wins == 0 { none } else { from + @way * wins.trailing_zeros() }
  }

  var doubts = u64(doubtful_stretches(advised, rival, @margin))
  while doubts != 0 {
    start = masks.first_set_bit(doubts) * stride
    if start >= distance { break }
    end = min(start + stride, distance)
    if @first_win(from + @way * start, from + @way * end) is some(found) { return found }
    doubts = masks.clear_first_set_bit(doubts)
  }

  none
}

inline fn Duel.taxes(self, side: Side, values: Row) -> Row {
  var net = [0.0; lanes]
  match @lever {
    :turnover => net = side.plan.lanes.net(Block(@entered, values), side.rest)
    :deduction(head) => {
      cap = F64(side.plan.caps[head])
      for k in 0..lanes { net[k] = F64(side.rest) - lesser(values[k], cap) }
    }
  }

  side.plan.lanes.payable(net)
}

// Sets a lane's bit if the rival may win somewhere from its value to the next lane's.
pub inline fn doubtful_stretches(advised: Row, rival: Row, margin: Margin) -> u16 {
  var next_advised = advised, next_rival = rival
  for k in 0..stretches {
    (next_advised[k], next_rival[k]) = (advised[k + 1], rival[k + 1])
  }

  masks.bitmask_x16(
    k => lesser(rival[k], next_rival[k]) + F64(margin) <= greater(advised[k], next_advised[k])
  )
}
