// What it means for the rival to win, and why the stretches that a duel passes over have no win.
part of duel

pub spec fn Duel.net_at(self, side: Side, value: Int) -> Int {
  match @lever {
    :turnover => side.rest + formula.profit_at(side.plan.rules(), @entered, value)
    :deduction(head) => side.rest - min(value, side.plan.caps.get(head) else 0)
  }
}

pub spec fn Duel.tax_at(self, side: Side, value: Int) -> Int {
  formula.tax_on_net(side.plan.rules(), @net_at(side, value))
}

pub spec fn Duel.is_beaten_at(self, value: Int) -> Bool {
  @tax_at(@rival, value) + @margin <= @tax_at(@incumbent, value)
}

pub spec fn Duel.is_well_formed(self) -> Bool {
  @entered.turnover <= max_entered
    and plan.kinds_agree(@incumbent.plan, @rival.plan)
    and if @has_exact_lanes { @is_exact_for(@incumbent) and @is_exact_for(@rival) }
}

// Includes both ends, and is false if they're in the wrong order.
pub spec fn Duel.is_between(self, from: Int, value: Int, to: Int) -> Bool {
  if @way > 0 { from <= value <= to } else { to <= value <= from }
}

pub spec fn Duel.can_take(self, value: Int) -> Bool {
  0 <= value <= if @lever is :turnover { 2 * @entered.turnover } else { max_entered }
}

pub spec fn Duel.can_search(self, from: Int, to: Int) -> Bool {
  if @is_between(from, from, to) { @can_take(from) and @can_take(to) }
}

proof fn Duel.more_income_never_wins(self, value: Int) {
  require @is_well_formed()

  spec (incumbent, rival) = (@incumbent.plan, @rival.plan)
  claim if incumbent.differs_only_in_deductions(rival) and @lever is :turnover {
    @net_at(@rival, value) - @net_at(@incumbent, value) == @rival.rest - @incumbent.rest
  }

  claim if incumbent.schedule_kind == rival.schedule_kind
      and @net_at(@incumbent, value) <= @net_at(@rival, value) {
    @tax_at(@incumbent, value) <= @tax_at(@rival, value)
  }

  if incumbent.schedule_kind == rival.schedule_kind
      and @net_at(@incumbent, value) <= @net_at(@rival, value) {
    monotonic.tax_rises_with_net(
      incumbent.rules(),
      @net_at(@incumbent, value),
      @net_at(@rival, value),
    )
  }
}

pub spec fn Duel.is_exact_for(self, side: Side) -> Bool {
  most = if @lever is :turnover { max_figure } else { max_net }
  exact_lanes.is_exact(side.plan, @entered) and -unlimited <= side.rest <= most
}

// A win that the search has to find. It owes none unless the lanes are exact.
pub spec fn Duel.is_lost_at(self, value: Int) -> Bool { @has_exact_lanes and @is_beaten_at(value) }

// Unless patience has run out, there's no win before the value that was found, or none at all.
pub spec fn Duel.has_searched(self, from: Int, to: Int, found: Figure?, patience: Int) -> Bool {
  last = if found is some(value) { value - @way } else { to }
  (if found is some(value) { @is_between(from, value, to) })
    and (patience < 0 or every value: Int {
      if @is_between(from, value, last) { not @is_lost_at(value) }
    })
}

pub spec fn Duel.wins_between(self, value: Int, least_rival: Int, most_incumbent: Int) -> Bool {
  if @is_lost_at(value) {
    least_rival <= @tax_at(@rival, value) <= most_incumbent - @margin
  }
}

pub spec fn Duel.is_within(self, bounds: Bounds, from: Int, to: Int) -> Bool {
  every value: Int {
    if @is_between(from, value, to) {
      @wins_between(value, bounds.least_rival, bounds.most_incumbent)
    }
  }
}

proof fn Duel.net_is_bounded(self, side: Side, value: Int) {
  require @is_well_formed(), @is_exact_for(side), @can_take(value)

  claim @net_at(side, value) <= max_net

  if @lever is :turnover {
    monotonic.profit_is_bounded(side.plan.rules(), @entered, value)
  }
}

proof fn Duel.net_moves_one_way(self, side: Side, first: Int, later: Int) {
  require @can_take(first), @can_take(later), @is_between(first, first, later)

  spec growth = @net_at(side, later) - @net_at(side, first)
  claim if @rises(side) { growth >= 0 } else { growth <= 0 }

  if @lever is :turnover {
    monotonic.profit_moves_one_way(
      side.plan.rules(),
      @entered,
      min(first, later),
      max(first, later),
    )
  }
}

pub proof fn Duel.tax_is_between(self, side: Side, low: Int, value: Int, high: Int) {
  require @can_take(low), @can_take(high), low <= value <= high

  spec (at_low, at_high) = (@tax_at(side, low), @tax_at(side, high))
  claim 0 <= min(at_low, at_high) <= @tax_at(side, value) <= max(at_low, at_high)

  rules = side.plan.rules()
  (from, to) = if @way > 0 { (low, high) } else { (high, low) }
  @net_moves_one_way(side, from, value)
  (least, most) =
    (min(@net_at(side, low), @net_at(side, high)), max(@net_at(side, low), @net_at(side, high)))
  monotonic.tax_rises_with_net(rules, least, @net_at(side, value))
  monotonic.tax_rises_with_net(rules, @net_at(side, value), most)
}

spec fn Duel.are_taxes(self, row: Row, side: Side, values: WholeRow) -> Bool {
  every k in 0..lanes { holds(row[k], @tax_at(side, values[k])) }
}

// The lanes go from one end to the other, and take every value if they can.
spec fn Duel.are_steps(self, values: WholeRow, from: Int, to: Int) -> Bool {
  values[0] == from
    and values[stretches] == to
    and (every k in 0..lanes { @is_between(from, values[k], to) })
    and (every k in 0..lanes {
      every j in 0..k { @is_between(from, values[j], values[k]) }
    })
    and if (to - from).abs() <= stretches {
      every k in 0..lanes {
        values[k] == if @way > 0 { min(from + k, to) } else { max(from - k, to) }
      }
    }
}

proof fn Duel.lanes_miss_none(self, values: WholeRow, wins: u16, from: Int, to: Int) {
  require @are_steps(values, from, to), (to - from).abs() <= stretches or (wins & 1) == 1
  require every k in 0..lanes {
    if @is_lost_at(values[k]) { has_bit(wins, k) }
  }

  spec last = if wins == 0 { to } else { values[wins.trailing_zeros()] - @way }
  claim every value: Int {
    if @is_between(from, value, last) { not @is_lost_at(value) }
  } by {
    prove values[(value - from).abs()] == value
  }
}

// The number in a lane.
pub spec fn amount_in(lane: F64) -> Int { lane.to_int(0, 1 << 53) else -1 }

pub spec fn least_in(row: Row, k: Int) -> Int {
  require 0 <= k < stretches

  min(amount_in(row[k]), amount_in(row[k + 1]))
}

pub spec fn most_in(row: Row, k: Int) -> Int {
  require 0 <= k < stretches

  max(amount_in(row[k]), amount_in(row[k + 1]))
}

pub spec fn is_whole(lane: F64) -> Bool { amount_in(lane) >= 0 and holds(lane, amount_in(lane)) }

pub proof fn is_read(lane: F64, amount: Int) {
  require holds(lane, amount), amount >= 0

  claim is_whole(lane), amount_in(lane) == amount
}

pub spec fn are_whole(incumbent: Row, rival: Row, k: Int) -> Bool {
  0 <= k < stretches
    and is_whole(incumbent[k])
    and is_whole(incumbent[k + 1])
    and is_whole(rival[k])
    and is_whole(rival[k + 1])
}

pub spec fn are_doubts(doubts: u16, incumbent: Row, rival: Row, margin: Margin) -> Bool {
  (every k in stretches..64 { not has_bit(doubts, k) }) and every k in 0..stretches {
    if are_whole(incumbent, rival, k) and least_in(rival, k) + margin <= most_in(incumbent, k) {
      has_bit(doubts, k)
    }
  }
}

proof fn gap_may_close(incumbent: Row, rival: Row, margin: Margin, k: Int) {
  require are_whole(incumbent, rival, k), least_in(rival, k) + margin <= most_in(incumbent, k)

  claim lesser(rival[k] + F64(margin), rival[k + 1] + F64(margin))
    <= greater(incumbent[k], incumbent[k + 1])

  exact_lanes.sum_is_exact(rival[k], amount_in(rival[k]), margin)
  exact_lanes.sum_is_exact(rival[k + 1], amount_in(rival[k + 1]), margin)
}

pub spec fn is_in_stretch(values: WholeRow, k: Int, value: Int) -> Bool {
  0 <= k < stretches and min(values[k], values[k + 1]) <= value <= max(values[k], values[k + 1])
}

// In each of the first `count` stretches, the two rows bound the taxes at any win.
pub spec fn Duel.is_bounded_by(
  self,
  values: WholeRow,
  incumbent: Row,
  rival: Row,
  count: Int,
) -> Bool {
  every k in 0..min(count, stretches) {
    every value: Int {
      if is_in_stretch(values, k, value) and @is_lost_at(value) {
        are_whole(incumbent, rival, k)
          and @wins_between(value, least_in(rival, k), most_in(incumbent, k))
      }
    }
  }
}

pub spec fn Duel.has_wins_only_in(self, values: WholeRow, doubts: u64, from: Int, to: Int) -> Bool {
  every value: Int {
    if @is_between(from, value, to) and @is_lost_at(value) {
      any k in 0..stretches { has_bit(doubts, k) and is_in_stretch(values, k, value) }
    }
  }
}

proof fn Duel.lanes_bound_wins(self, values: WholeRow, incumbent: Row, rival: Row) {
  require every value in values { @can_take(value) }
  require if @has_exact_lanes {
    @are_taxes(incumbent, @incumbent, values) and @are_taxes(rival, @rival, values)
  }

  claim @is_bounded_by(values, incumbent, rival, stretches)

  prove every k in 0..stretches {
    every value: Int {
      if is_in_stretch(values, k, value) and @is_lost_at(value) {
        are_whole(incumbent, rival, k)
          and @wins_between(value, least_in(rival, k), most_in(incumbent, k))
      }
    }
  } by {
    (low, high) = (min(values[k], values[k + 1]), max(values[k], values[k + 1]))
    @tax_is_between(@incumbent, low, value, high)
    @tax_is_between(@rival, low, value, high)
  }
}

// A value between two lanes' is in one of the stretches between them.
pub spec fn stretch_of(values: WholeRow, first: Int, end: Int, value: Int) -> Int {
  require 0 <= first < end <= stretches
  require min(values[first], values[end]) <= value <= max(values[first], values[end])
  decreases end - first
  claim first <= result < end, is_in_stretch(values, result, value)

  if is_in_stretch(values, first, value) {
    first
  } else {
    stretch_of(values, first + 1, end, value)
  }
}

// `doubts` has at least the doubtful stretches among those from `first` to `end`.
pub proof fn Duel.wins_are_in_doubt(
  self,
  values: WholeRow,
  incumbent: Row,
  rival: Row,
  doubts: u64,
  first: Int,
  end: Int,
  from: Int,
  to: Int,
) {
  require 0 <= first < end <= stretches, @is_bounded_by(values, incumbent, rival, end)
  require every k in first..end {
    if are_whole(incumbent, rival, k) and least_in(rival, k) + @margin <= most_in(incumbent, k) {
      has_bit(doubts, k)
    }
  }

  spec (low, high) = (min(values[first], values[end]), max(values[first], values[end]))

  require if @is_between(from, from, to) { low <= from <= high and low <= to <= high }

  claim @has_wins_only_in(values, doubts, from, to)
}

pub proof fn Duel.bounds_hold(
  self,
  bounds: Bounds,
  values: WholeRow,
  incumbent: Row,
  rival: Row,
  stretch: Int,
  start: Int,
  end: Int,
) {
  require 0 <= stretch < stretches, @is_bounded_by(values, incumbent, rival, stretch + 1)
  require bounds.most_incumbent == amount_in(greater(incumbent[stretch], incumbent[stretch + 1]))
  require bounds.least_rival == amount_in(lesser(rival[stretch], rival[stretch + 1]))
  require if @is_between(start, start, end) {
    is_in_stretch(values, stretch, start) and is_in_stretch(values, stretch, end)
  }

  claim @is_within(bounds, start, end)
}
