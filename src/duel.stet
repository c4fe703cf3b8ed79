// Finds the first value of a figure at which one rival beats the incumbent, which is the scheme of
// the search's goal.
//
// Bisection or a fixed grid could miss it, since a rebate or a rounding can make the rival better
// for just a few rupees. But as one figure moves, each scheme's tax only moves one way, so the
// taxes at the two ends of a stretch bound all those between. That rules out most stretches.
//
// In any other, the search leaps to where one tax has moved far enough to close the gap. If the
// other tax stands still, as it usually does, that's the answer. If not, the lanes divide the rest.
//
// Each division uses up some `patience`. If that falls below zero, a win may have been missed.
part proofs/duel

import masks
import ./block { Block, Row, WholeRow, greater, lanes, lesser }
import ./exact_lanes { holds }
import ./figures { Figures, Lever }
import ./formula
import ./goal { Margin }
import ./money { Figure, full_rate, max_entered, max_figure }
import ./monotonic
import ./plan { Plan }
import ./schedule { max_net, unlimited }
import ./span { Way }

// The lanes hold the ends of this many stretches.
const stretches = lanes - 1

// `rest` is the part of the net income that the figure doesn't move.
pub data Side { plan: read Plan, rest: Int }

pub data Duel {
  entered: read Figures,
  lever: Lever,
  way: Way,
  incumbent: Side,
  rival: Side,
  margin: Margin,
  has_exact_lanes: ProofOnly<Bool>,  // what the proofs take on trust (exact_lanes.stet)
}

// What's known of the taxes in a stretch. One that's flat is the same all through it.
pub data Bounds {
  most_incumbent: Size,
  least_rival: Size,
  is_incumbent_flat: Bool,
  is_rival_flat: Bool,
}

// `rival` only has to be exact if `is_exact`, and may otherwise be too low.
pub inline fn Bounds.new(incumbent: Row, rival: Row, is_exact: Bool, stretch: Size) -> Bounds {
  claim result.most_incumbent == amount_in(greater(incumbent[stretch], incumbent[stretch + 1]))
  claim result.least_rival == amount_in(lesser(rival[stretch], rival[stretch + 1]))

  Bounds {
    most_incumbent: block.whole(greater(incumbent[stretch], incumbent[stretch + 1])),
    least_rival: block.whole(lesser(rival[stretch], rival[stretch + 1])),
    is_incumbent_flat: incumbent[stretch] == incumbent[stretch + 1],
    is_rival_flat: is_exact & (rival[stretch] == rival[stretch + 1]),
  }
}

// Searches from `from` to `to`, including both. That's empty if they're in the wrong order.
pub inline fn Duel.first_win(self, from: Int, to: Int, edit patience: Int) -> Figure? {
  proved require @is_well_formed(), @can_search(from, to)
  claim patience <= old patience, @has_searched(from, to, result, patience)

  if (to - from) * @way < 0 or @is_outclassed(from, to) {
    none
  } else {
    @divide(from, to, edit patience)
  }
}

// Searches part or all of a doubtful stretch.
pub simd fn Duel.first_win_within(
  self,
  bounds: Bounds,
  from: Int,
  to: Int,
  edit patience: Int,
) -> Figure? {
  proved require @is_well_formed(), @can_search(from, to), @is_within(bounds, from, to)
  claim patience <= old patience, @has_searched(from, to, result, patience)

  if (to - from) * @way < 0 or @is_outclassed(from, to) { return none }

  // Even against the other's best, one tax has to move past some amount for the rival to win.
  is_rising = @rises(@incumbent)
  if is_rising != @rises(@rival) or (to - from).abs() <= stretches {
    return @divide(from, to, edit patience)
  }

  mover = if is_rising { @incumbent } else { @rival }
  gap_closes_at = if is_rising {
    bounds.least_rival + @margin - 1
  } else {
    bounds.most_incumbent - @margin
  }

  if gap_closes_at < 0 { return @divide(from, to, edit patience) }

  limit = mover.plan.schedule.most_net(gap_closes_at)
  leap = @leap(mover, limit, is_rising, from, to)
  prove every value: Int {
    if @is_between(from, value, leap.lands_at - @way) { not @is_lost_at(value) }
  } by {
    @net_is_bounded(mover, value)
    prove (@tax_at(mover, value) <= gap_closes_at) == (@net_at(mover, value) <= limit)
  }

  if (to - leap.lands_at) * @way < 0 { return none }
  is_other_flat = if is_rising { bounds.is_rival_flat } else { bounds.is_incumbent_flat }
  if leap.has_crossed & is_other_flat {
    leap.lands_at
  } else {
    @divide(leap.lands_at, to, edit patience)
  }
}

// A rival that has to cost less can't win while the same schedule taxes it on at least as much
// income. This is what makes a near copy of a scheme quick to rule out.
inline fn Duel.is_outclassed(self, from: Figure, to: Figure) -> Bool {
  claim if result and @is_well_formed() and @can_search(from, to) {
    every value: Int {
      if @is_between(from, value, to) { not @is_beaten_at(value) }
    }
  } by {
    prove every value: Int {
      if @is_between(from, value, to) { not @is_beaten_at(value) }
    } by {
      @more_income_never_wins(value)
    }
  }

  if @margin == 0 or @incumbent.plan.schedule_kind != @rival.plan.schedule_kind { return false }
  match @lever {
    :turnover =>
      @incumbent.plan.differs_only_in_deductions(@rival.plan) and @incumbent.rest <= @rival.rest
    // The gap between two capped amounts only moves one way, so the ends settle it.
    :deduction(_) =>
      @net(@incumbent, from) <= @net(@rival, from) and @net(@incumbent, to) <= @net(@rival, to)
  }
}

inline fn Duel.net(self, side: Side, value: Figure) -> Int {
  claim result == @net_at(side, value)

  match @lever {
    :turnover => side.rest + side.plan.profit(@entered.trade_at(value))
    :deduction(head) => side.rest - min(value, side.plan.caps[head])
  }
}

// Returns true if the tax never falls along the way. If not, it never rises.
inline fn Duel.rises(self, side: Side) -> Bool {
  rises_with_figure = match @lever {
    :turnover => (not side.plan.uses_books()) | (@entered.cost_of_goods <= @entered.turnover)
    :deduction(_) => false
  }

  rises_with_figure == (@way > 0)
}

data Leap { lands_at: Int, has_crossed: Bool }

// Passes over values at which the net income is yet to cross the limit, by going above it if it's
// rising, or else by falling to it.
inline fn Duel.leap(
  self,
  side: Side,
  limit: Int,
  is_rising: Bool,
  from: Figure,
  to: Figure,
) -> Leap {
  proved require @is_between(from, from, to), @can_search(from, to), is_rising == @rises(side)
  claim @is_between(from, result.lands_at, to + @way)
  claim every value: Int {
    if @is_between(from, value, result.lands_at - @way) {
      (@net_at(side, value) > limit) != is_rising
    }
  } by {
    @net_moves_one_way(side, value, result.lands_at - @way)
  }

  // This is only a guess, so it's checked on the rupee before it.
  guess = match @lever {
    :turnover => {
      last_below = @turnover_for(side.plan, min(limit - side.rest, max_figure)).floor()
      last_below.to_int_clamped(-1, max_figure) + Int(@way > 0)
    }
    :deduction(_) => side.rest - limit - Int(is_rising)
  }

  var at = if @way > 0 { guess.clamp(from, to + 1) } else { guess.clamp(to - 1, from) }
  var has_crossed = at != to + @way and (@net(side, at) > limit) == is_rising
  for _ in 0..2 {
    if at == from or (@net(side, at - @way) > limit) != is_rising {
      return Leap { lands_at: at, has_crossed }
    }

    (at, has_crossed) = (at - @way, true)
  }

  Leap { lands_at: from, has_crossed: false }
}

// Estimates the turnover at which the profit passes this amount.
inline fn Duel.turnover_for(self, plan: Plan, profit: Int) -> F64 {
  weights = plan.weights
  exact = if profit < 0 { profit * full_rate } else { plan.round_profit.most_exact(profit) }

  // The books deal in whole rupees. Rounding down loses the cash half a rupee, on average.
  target = if plan.uses_books() {
    (exact / full_rate + @entered.expenses) * full_rate
  } else {
    exact + weights.cash_receipts / 2
  }

  per_year = @entered.turnover * weights.turnover
    + @entered.cash_receipts * weights.cash_receipts
    + @entered.cost_of_goods * weights.costs
  F64(target) * (F64(@entered.turnover) / F64(per_year))
}

simd fn Duel.divide(self, from: Figure, to: Figure, edit patience: Int) -> Figure? {
  proved require @is_well_formed(), @is_between(from, from, to), @can_search(from, to)
  claim patience <= old patience, @has_searched(from, to, result, patience)

  patience -= 1
  if patience < 0 { return none }

  values = @values_between(from, to)
  incumbent = @taxes(@incumbent, values)
  rival = @taxes(@rival, values)
  wins = @wins(incumbent, rival, proof_only(values))
  if (to - from).abs() <= stretches or (wins & 1) == 1 {
    proof @lanes_miss_none(values, wins, from, to)
    return if wins == 0 { none } else { values[wins.trailing_zeros()] }
  }

  all_doubts = doubtful_stretches(incumbent, rival, @margin)
  var doubts = u64(all_doubts)
  proof @lanes_bound_wins(values, incumbent, rival)
  proof @wins_are_in_doubt(values, incumbent, rival, all_doubts, 0, stretches, from, to)
  spec entry = patience
  while doubts != 0 {
    invariant patience <= entry, every k in stretches..64 { not has_bit(doubts, k) }
    invariant patience < 0 or @has_wins_only_in(values, doubts, from, to)

    stretch = masks.first_set_bit(doubts)
    (start, end) = (values[stretch], values[stretch + 1])
    bounds = Bounds(incumbent, rival, true, stretch)
    proof @bounds_hold(bounds, values, incumbent, rival, stretch, start, end)
    found = @first_win_within(bounds, start, end, edit patience)
    if found is not none or end == to { return found }
    doubts = masks.clear_first_set_bit(doubts)
  }

  none
}

// A stretch is never too short to fill the lanes, unless each lane can take a single value.
inline fn Duel.values_between(self, from: Figure, to: Figure) -> WholeRow {
  proved require @is_between(from, from, to)
  claim @are_steps(result, from, to)

  distance = (to - from).abs()
  stride = if distance <= stretches { 1 } else { max(distance.ceil_div(stretches), stretches) }
  var values = [0; lanes]
  for k in 0..lanes { values[k] = from + @way * min(k * stride, distance) }
  values
}

inline fn Duel.taxes(self, side: Side, values: WholeRow) -> Row {
  claim if @is_exact_for(side)
      and @is_well_formed()
      and every value in values { @can_take(value) } {
    @are_taxes(result, side, values)
  }

  var nets = [0.0; lanes]
  match @lever {
    :turnover => nets = side.plan.lanes.net(Block(@entered, values), side.rest)
    :deduction(head) => {
      cap = side.plan.caps[head]
      for k in 0..lanes { nets[k] = F64(side.rest) - F64(min(values[k], cap)) }
    }
  }

  taxes = side.plan.lanes.payable(nets)
  proof if @is_exact_for(side)
      and @is_well_formed()
      and every value in values { @can_take(value) } {
    if @lever is :turnover {
      exact_lanes.nets_are_exact(side.plan, @entered, values, side.rest, nets)
    }

    prove every k in 0..lanes { holds(taxes[k], @tax_at(side, values[k])) } by {
      @net_is_bounded(side, values[k])
      exact_lanes.tax_is_exact(side.plan, @entered, nets, taxes, k, @net_at(side, values[k]))
    }
  }

  taxes
}

// Sets a lane's bit if the rival wins there.
inline fn Duel.wins(self, incumbent: Row, rival: Row, values: ProofOnly<WholeRow>) -> u16 {
  claim if @are_taxes(incumbent, @incumbent, values) and @are_taxes(rival, @rival, values) {
    every k in 0..lanes { has_bit(result, k) == @is_beaten_at(values[k]) }
  } by {
    prove every k in 0..lanes {
      rival[k] + F64(@margin) == F64(@tax_at(@rival, values[k]) + @margin)
    } by {
      exact_lanes.sum_is_exact(rival[k], @tax_at(@rival, values[k]), @margin)
    }
  }

  masks.bitmask_x16(k => rival[k] + F64(@margin) <= incumbent[k])
}

// Sets a lane's bit if the rival may win somewhere from its value to the next lane's.
pub inline fn doubtful_stretches(incumbent: Row, rival: Row, margin: Margin) -> u16 {
  claim are_doubts(result, incumbent, rival, margin)

  var offers = [0.0; lanes]
  for k in 0..lanes { offers[k] = rival[k] + F64(margin) }
  (next_offers, next_incumbent) = (next_lanes(offers), next_lanes(incumbent))
  doubts = masks.bitmask_x16(
    k => lesser(offers[k], next_offers[k]) <= greater(incumbent[k], next_incumbent[k])
  )
  prove every k in 0..stretches {
    if are_whole(incumbent, rival, k) and least_in(rival, k) + margin <= most_in(incumbent, k) {
      has_bit(doubts, k)
    }
  } by {
    gap_may_close(incumbent, rival, margin, k)
  }

  doubts & u16((1 << stretches) - 1)
}

inline fn next_lanes(row: Row) -> Row {
  claim every k in 0..stretches { identical(result[k], row[k + 1]) }

  var next = [0.0; lanes]
  for k in 0..lanes { next[k] = row[(k + 1) % lanes] }
  next
}
