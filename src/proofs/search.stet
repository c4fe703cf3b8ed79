// What it means for a rival to oust the incumbent, and why no shortcut passes over a value at which
// one does. Where none does, the goal holds, whether that's the advice or a decision.
part of search

spec fn are_in_range(spans: [Span]) -> Bool {
  every span in spans { span.is_within(every_amount) }
}

spec fn are_narrower(spans: [Span], wider: [Span]) -> Bool {
  spans.size == wider.size and every head, span in spans { span.is_within(wider[head]) }
}

spec fn Search.is_valid(self) -> Bool {
  @is_assessed()
    and @plans.size == @standing.ceilings.size == @standing.allowed.size == @standing.nets.size
    and @plans.size == @standing.today.taxes.size
    and @goal.scheme(@standing.today) == @incumbent
    and @incumbent < @plans.size
    and @entered.turnover <= min(@standing.ceilings[@incumbent], max_entered)
    and @plans[@incumbent].caps.size == @entered.deductions.size
    and @standing.today.taxes[@incumbent] == @tax_today(@incumbent)
    and every claimed in @entered.deductions { claimed <= max_entered }
}

spec fn Search.is_assessed(self) -> Bool {
  opaque

  @standing.is_for(@plans, @entered) and @goal.holds_today(@standing.today)
}

proof fn Search.is_set_up(self) {
  require @standing.is_for(@plans, @entered), @goal.holds_today(@standing.today)
  require @goal.scheme(@standing.today) == @incumbent

  claim @is_valid()
}

spec fn Search.tax_today(self, scheme: Int) -> Int {
  if 0 <= scheme < @plans.size { formula.tax_on(@plans[scheme].rules(), @entered) } else { 0 }
}

proof fn Search.is_set_up_for(self, scheme: Size) {
  require @is_valid(), scheme < @plans.size

  spec rules = @plans[scheme].rules()
  claim plan.kinds_agree(@plans[@incumbent], @plans[scheme])
  claim if @standing.ceilings[scheme] >= 0 {
    rules.caps.size == @entered.deductions.size
      and @standing.allowed[scheme] == formula.deductions(rules, @entered)
  }

  claim if @entered.turnover <= @standing.ceilings[scheme] {
    @standing.nets[scheme] == formula.net_income(rules, @entered)
      and @standing.nets[scheme] <= max_net
      and @standing.today.taxes[scheme] == @tax_today(scheme)
      and (scheme == @incumbent or @tax_today(scheme) + @margin(scheme) > @tax_today(@incumbent))
  } else {
    @standing.today.taxes[scheme] is none
  }

  unfold @is_assessed()
  plan.kinds_are_right(@plans[@incumbent], @plans[scheme], @standing.schemes)
  monotonic.profit_today_is_bounded(rules, @entered)
}

spec fn Search.value_of(self, lever: Lever) -> Int {
  if lever is :deduction(head) { @entered.deductions.get(head) else 0 } else { @entered.turnover }
}

spec fn Search.can_move_to(self, lever: Lever, lowest: Int, highest: Int) -> Bool {
  lowest >= 0 and match lever {
    :turnover => highest <= 2 * @entered.turnover
    :deduction(head) => highest <= max_entered and head < @entered.deductions.size
  }
}

// The standing has what's needed to move this figure under this scheme.
spec fn Search.is_in_play(self, scheme: Int, lever: Lever) -> Bool {
  0 <= scheme < min(@plans.size, @standing.ceilings.size) and match lever {
    :turnover => @standing.ceilings[scheme] >= 0
    :deduction(head) =>
      @standing.ceilings[scheme] >= @entered.turnover and head < @entered.deductions.size
  }
}

spec fn Search.tax(self, scheme: Int, lever: Lever, value: Int) -> Int {
  opaque

  if not 0 <= scheme < @plans.size { return 0 }
  rules = @plans[scheme].rules()
  formula.tax_on_net(rules, formula.net_moved(rules, @entered, lever, value))
}

// The search owes nothing unless the lanes are exact.
spec fn Search.is_ousted(self, rival: Int, lever: Lever, value: Int) -> Bool {
  are_exact(@plans, @entered)
    and rival != @incumbent
    and 0 <= rival < @standing.ceilings.size
    and (if lever is :turnover { value } else { @entered.turnover }) <= @standing.ceilings[rival]
    and @tax(rival, lever, value) + @margin(rival) <= @tax(@incumbent, lever, value)
}

spec fn Search.holds_off(self, rival: Int, lever: Lever, lowest: Int, highest: Int) -> Bool {
  every value in lowest..=highest { not @is_ousted(rival, lever, value) }
}

spec fn Search.holds_off_first(self, count: Int, lever: Lever, lowest: Int, highest: Int) -> Bool {
  every rival in 0..count { @holds_off(rival, lever, lowest, highest) }
}

// None of the first `count` rivals wins from `from` to just before `found`, or else to `to`.
spec fn Search.holds_off_along(
  self,
  count: Int,
  lever: Lever,
  way: Int,
  from: Int,
  to: Int,
  found: Figure?,
) -> Bool {
  last = if found is some(value) { value - way } else { to }
  if way > 0 {
    (found is none or from <= last + 1 <= to) and @holds_off_first(count, lever, from, last)
  } else {
    (found is none or to <= last - 1 <= from) and @holds_off_first(count, lever, last, from)
  }
}

spec fn Search.holds_off_above(self, rival: Int, spans: [Span]) -> Bool {
  every head in 0..min(spans.size, @entered.deductions.size) {
    @holds_off(rival, :deduction(head), @entered.deductions[head], spans[head].to)
  }
}

spec fn Search.holds_off_all(self, spans: [Span], count: Int) -> Bool {
  every head in 0..min(count, spans.size) {
    @holds_off_first(@plans.size, :deduction(head), spans[head].from, spans[head].to)
  }
}

proof fn Search.goal_holds(self, lever: Lever, lowest: Int, highest: Int) {
  require @is_valid(),
    @can_move_to(lever, lowest, highest),
    @holds_off_first(@plans.size, lever, lowest, highest)
  require if lever is :turnover { highest <= @standing.ceilings[@incumbent] }

  claim every value in lowest..=highest {
    if are_exact(@plans, @entered) { @goal.holds_at(@standing, lever, value) }
  } by {
    unfold @is_assessed()
    prove every scheme in 0..@plans.size {
      @tax(scheme, lever, value) == @standing.tax_moved(scheme, lever, value)
    }
  }
}

// Duels

spec fn Search.rest(self, lever: Lever, scheme: Int) -> Int {
  match lever {
    :turnover => @entered.other_income - (@standing.allowed.get(scheme) else 0)
    :deduction(head) =>
      (@standing.nets.get(scheme) else 0) + @counted(scheme, head, @value_of(lever))
  }
}

// How much of an amount of one deduction a scheme allows.
spec fn Search.counted(self, scheme: Int, head: Int, amount: Int) -> Int {
  if 0 <= scheme < @plans.size { min(amount, @plans[scheme].caps.get(head) else 0) } else { 0 }
}

spec fn Search.is_side(self, side: Side, lever: Lever, scheme: Int) -> Bool {
  0 <= scheme < @plans.size
    and identical(side.plan, @plans[scheme])
    and side.rest == @rest(lever, scheme)
}

spec fn Search.is_duel(self, duel: Duel, rival: Size) -> Bool {
  duel.is_well_formed()
    and identical(duel.entered, @entered)
    and duel.has_exact_lanes == are_exact(@plans, @entered)
    and duel.margin == @margin(rival)
    and @is_side(duel.incumbent, duel.lever, @incumbent)
    and @is_side(duel.rival, duel.lever, rival)
}

proof fn Search.side_is_right(self, duel: Duel, side: Side, scheme: Size) {
  require @is_valid(), @is_in_play(scheme, duel.lever), @is_side(side, duel.lever, scheme)
  require identical(duel.entered, @entered)

  claim every value: Int { duel.tax_at(side, value) == @tax(scheme, duel.lever, value) }
  claim if are_exact(@plans, @entered) { duel.is_exact_for(side) }

  rules = side.plan.rules()
  @is_set_up_for(scheme)
  monotonic.profit_today_is_bounded(rules, @entered)
  monotonic.allowed_keeps_order(rules.caps, @entered.deductions, 100, 100, rules.caps.size)
}

// Turnover

spec fn are_in_order(turnovers: WholeRow) -> Bool {
  every k in 0..level_count {
    every j in 0..k { turnovers[j] <= turnovers[k] }
  }
}

spec fn are_between_levels(doubts: u16) -> Bool {
  every k in level_count - 1..64 { not has_bit(doubts, k) }
}

spec fn Search.are_incumbent_taxes(self, taxes: Row, grid: Grid) -> Bool {
  @incumbent < @plans.size
    and if are_exact(@plans, @entered) { grid.has_taxes(taxes, @plans[@incumbent], @entered, 100) }
}

proof fn Search.grid_bounds_wins(
  self,
  grid: Grid,
  taxes: Row,
  duel: Duel,
  rival: Size,
  to_match: Row,
) {
  require @is_valid(),
    grid.is_for(@plans, @entered, @standing),
    @is_duel(duel, rival),
    duel.lever is :turnover
  require grid.turnovers[0] <= @standing.ceilings[rival], rival < grid.least_taxes.size
  require @are_incumbent_taxes(taxes, grid)
  require identical(to_match, if @is_trailing(rival) { no_tax } else { taxes })

  spec least = grid.least_taxes[rival]
  claim duel.is_bounded_by(grid.turnovers, to_match, least, level_count - 1)

  levels = grid.turnovers
  outcomes.levels_rise(levels, @entered.turnover, grid.spread)
  prove every k in 0..level_count - 1 {
    every value: Int {
      if is_in_stretch(levels, k, value) and duel.is_lost_at(value) {
        are_whole(to_match, least, k)
          and duel.wins_between(value, least_in(least, k), most_in(to_match, k))
      }
    }
  } by {
    @level_is_right(grid, taxes, duel, rival, k)
    @level_is_right(grid, taxes, duel, rival, k + 1)
    duel.tax_is_between(duel.rival, levels[k], value, levels[k + 1])
    if @is_trailing(rival) { @trailing_wins_at_no_tax(duel, rival, value) }
  }
}

proof fn Search.level_is_right(self, grid: Grid, taxes: Row, duel: Duel, rival: Size, k: Int) {
  require @is_valid(),
    grid.is_for(@plans, @entered, @standing),
    @is_duel(duel, rival),
    duel.lever is :turnover
  require 0 <= grid.turnovers[0] <= @standing.ceilings[rival],
    0 <= k < level_count,
    are_exact(@plans, @entered)
  require @are_incumbent_taxes(taxes, grid)

  spec (least, incumbent) = (grid.least_taxes[rival][k], taxes[k])
  spec turnover = grid.turnovers[k]
  claim is_whole(least), amount_in(least) <= duel.tax_at(duel.rival, turnover)
  claim is_whole(incumbent), amount_in(incumbent) == duel.tax_at(duel.incumbent, turnover)

  @is_set_up_for(rival)
  @is_set_up_for(@incumbent)
  (rules, incumbent_rules) = (@plans[rival].rules(), @plans[@incumbent].rules())
  monotonic.tax_falls_with_percentage(rules, @entered, turnover, 100, 200)
  monotonic.tax_falls_with_percentage(incumbent_rules, @entered, turnover, 100, 100)
  is_read(least, formula.tax_in_outcome(rules, @entered, turnover, 200))
}

proof fn Search.trailing_wins_at_no_tax(self, duel: Duel, rival: Size, value: Int) {
  require @is_valid(), @is_duel(duel, rival), duel.lever is :turnover, @is_trailing(rival)
  require @is_in_play(rival, :turnover), duel.can_take(value), duel.is_beaten_at(value)

  claim duel.tax_at(duel.incumbent, value) == 0

  (rules, incumbent_rules) = (@plans[rival].rules(), @plans[@incumbent].rules())
  (low, high) = (duel.net_at(duel.incumbent, value), duel.net_at(duel.rival, value))
  formula.same_schedule(incumbent_rules, rules, low)
  monotonic.profit_is_bounded(rules, @entered, value)
  monotonic.tax_rises_with_net(rules, low, low)
  @is_set_up_for(rival)
  @plans[rival].schedule.rise_is_sure(low, high)
}

proof fn ends_of_doubts(doubts: u16, stretch: Int) {
  spec (lowest, highest) = (doubts.trailing_zeros(), doubts.bit_width() - 1)

  require doubts != 0, are_between_levels(doubts), stretch == lowest or stretch == highest

  claim 0 <= lowest <= highest < level_count - 1
  claim every k in 0..64 {
    if has_bit(doubts, k) { lowest <= k <= highest }
  }

  claim every k in 0..64 {
    has_bit(doubts ^ (u16(1) << stretch), k) == (has_bit(doubts, k) and k != stretch)
  }
}

// Says that the range from `start` to `end` is the part of that from `from` to `to` that's between
// two turnovers.
spec fn is_cut_to(
  way: Int,
  bottom: Int,
  top: Int,
  from: Int,
  to: Int,
  start: Int,
  end: Int,
) -> Bool {
  if way > 0 {
    start == max(bottom, from) and end == min(top, to)
  } else {
    start == min(top, from) and end == max(bottom, to)
  }
}

proof fn nearest_is_settled(
  duel: Duel,
  turnovers: WholeRow,
  doubts: u16,
  left: u16,
  stretch: Int,
  from: Int,
  to: Int,
  start: Int,
  end: Int,
  found: Figure?,
) {
  require are_in_order(turnovers), duel.has_wins_only_in(turnovers, doubts, from, to)
  require 0 <= stretch < level_count - 1, are_between_levels(doubts)
  require every k in 0..64 {
    if has_bit(doubts, k) {
      if duel.way > 0 { k >= stretch } else { k <= stretch }
    }
  }

  require every k in 0..64 { has_bit(left, k) == (has_bit(doubts, k) and k != stretch) }
  require is_cut_to(duel.way, turnovers[stretch], turnovers[stretch + 1], from, to, start, end)
  require duel.has_searched(start, end, found, 0)

  claim if found is none {
    duel.has_wins_only_in(turnovers, left, from, to)
  } else {
    duel.has_searched(from, to, found, 0)
  }
}

// Deductions

proof fn Search.deduction_moves(self, scheme: Size, head: Size, amount: Int) {
  require @is_valid(), @is_in_play(scheme, :deduction(head))

  spec rules = @plans[scheme].rules()
  spec extra = @counted(scheme, head, amount) - @counted(scheme, head, @entered.deductions[head])
  spec due = @tax(scheme, :deduction(head), amount)
  claim due == formula.tax_on_net(rules, @standing.nets[scheme] - extra), due >= 0
  claim if extra >= 0 { due <= @tax_today(scheme) }, if extra <= 0 { due >= @tax_today(scheme) }

  @is_set_up_for(scheme)
  net = @standing.nets[scheme]
  monotonic.tax_rises_with_net(rules, min(net, net - extra), max(net, net - extra))
}

// To win on more of a deduction, a rival has to be allowed more, and get below today's tax.
proof fn Search.win_needs_more(self, rival: Size, head: Size, amount: Int) {
  require @is_valid(), head < @entered.deductions.size, amount >= @entered.deductions[head]

  claim if @is_ousted(rival, :deduction(head), amount) {
    @plans[rival].has_deductions
      and 0 <= @tax(rival, :deduction(head), amount) <= @tax_today(@incumbent) - @margin(rival)
  }

  if @is_ousted(rival, :deduction(head), amount) {
    @is_set_up_for(rival)
    @deduction_moves(rival, head, amount)
    @deduction_moves(@incumbent, head, amount)
  }
}

spec fn Search.needs(self, rival: Int, needed: Int) -> Bool {
  needed > 0 and every head, claimed in @entered.deductions {
    every amount in claimed..=max_entered {
      if @is_ousted(rival, :deduction(head), amount) {
        claimed + needed <= @counted(rival, head, amount)
      }
    }
  }
}

proof fn Search.needs_that_much(self, rival: Size, to_beat: Int, most: Int) {
  require @is_valid(),
    rival < @plans.size,
    rival != @incumbent,
    @entered.turnover <= @standing.ceilings[rival]
  require to_beat == @tax_today(@incumbent) - @margin(rival)
  require every net: Int {
    if net <= max_net {
      (formula.tax_on_net(@plans[rival].rules(), net) <= to_beat) == (net <= most)
    }
  }

  spec needed = @standing.nets[rival] - most
  claim @needs(rival, needed)

  @is_set_up_for(rival)
  prove every head, claimed in @entered.deductions {
    every amount in claimed..=max_entered {
      if @is_ousted(rival, :deduction(head), amount) {
        claimed + needed <= @counted(rival, head, amount)
      }
    }
  } by {
    @win_needs_more(rival, head, amount)
  }
}

proof fn Search.more_than_the_cap_adds_nothing(self, rival: Size, head: Size, amount: Int) {
  require @is_valid(), @is_in_play(rival, :deduction(head)), head < @plans[rival].caps.size

  spec cap = @plans[rival].caps[head]

  require amount >= cap

  claim if @is_ousted(rival, :deduction(head), amount) { @is_ousted(rival, :deduction(head), cap) }

  @deduction_moves(@incumbent, head, amount)
  @deduction_moves(@incumbent, head, cap)
  rest = @rest(:deduction(head), @incumbent)
  monotonic.tax_rises_with_net(
    @plans[@incumbent].rules(),
    rest - @counted(@incumbent, head, amount),
    rest - @counted(@incumbent, head, cap),
  )
}

// The incumbent's tax with none of one deduction.
spec fn Search.tax_without(self, head: Size) -> Int {
  if @incumbent < @plans.size {
    formula.tax_on_net(@plans[@incumbent].rules(), @rest(:deduction(head), @incumbent))
  } else {
    0
  }
}

// To win on less of a deduction, a rival needs the incumbent's tax to rise to its own.
proof fn Search.win_needs_less(self, rival: Size, head: Size, amount: Int) {
  require @is_valid(), head < @entered.deductions.size, 0 <= amount <= @entered.deductions[head]

  claim if @is_ousted(rival, :deduction(head), amount) {
    amount < @counted(@incumbent, head, @entered.deductions[head])
      and @tax_today(rival) + @margin(rival) <= @tax_without(head)
  }

  if @is_ousted(rival, :deduction(head), amount) {
    @is_set_up_for(rival)
    @deduction_moves(rival, head, amount)
    rest = @rest(:deduction(head), @incumbent)
    monotonic.tax_rises_with_net(
      @plans[@incumbent].rules(),
      rest - @counted(@incumbent, head, amount),
      rest,
    )
  }
}
