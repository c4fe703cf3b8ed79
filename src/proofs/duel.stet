// What it means for the rival to win, and why the stretches that a duel passes over have no win.
part of duel

pub spec fn Duel.net_at(self, side: Side, value: Int) -> Int {
  match @lever {
    :turnover => side.rest + formula.profit_at(side.plan.rules(), @entered, value)
    :deduction(head) => side.rest - min(value, side.plan.caps.get(head) else 0)
  }
}

pub spec fn Duel.tax_at(self, side: Side, value: Int) -> Int {
  formula.tax_on_net(side.plan.rules(), @net_at(side, value))
}

pub spec fn Duel.is_beaten_at(self, value: Int) -> Bool {
  @tax_at(@rival, value) + @margin <= @tax_at(@advised, value)
}

pub spec fn Duel.is_well_formed(self) -> Bool {
  @entered.turnover <= max_entered and plan.kinds_agree(@advised.plan, @rival.plan)
}

// Includes both ends, and is false if they're in the wrong order.
pub spec fn Duel.is_between(self, from: Int, value: Int, to: Int) -> Bool {
  if @way > 0 { from <= value <= to } else { to <= value <= from }
}

pub spec fn Duel.can_take(self, value: Int) -> Bool {
  0 <= value <= if @lever is :turnover { 2 * @entered.turnover } else { max_entered }
}

pub spec fn Duel.can_search(self, from: Int, to: Int) -> Bool {
  if @is_between(from, from, to) { @can_take(from) and @can_take(to) }
}

proof fn Duel.more_income_never_wins(self, value: Int) {
  require @is_well_formed()

  spec (advised, rival) = (@advised.plan, @rival.plan)
  claim if advised.differs_only_in_deductions(rival) and @lever is :turnover {
    @net_at(@rival, value) - @net_at(@advised, value) == @rival.rest - @advised.rest
  }

  claim if advised.schedule_kind == rival.schedule_kind
      and @net_at(@advised, value) <= @net_at(@rival, value) {
    @tax_at(@advised, value) <= @tax_at(@rival, value)
  }

  if advised.differs_only_in_deductions(rival) {
    formula.same_profit(advised.rules(), rival.rules(), @entered, value)
  }

  if advised.schedule_kind == rival.schedule_kind
      and @net_at(@advised, value) <= @net_at(@rival, value) {
    formula.same_schedule(advised.rules(), rival.rules(), @net_at(@rival, value))
    monotonic.tax_rises_with_net(advised.rules(), @net_at(@advised, value), @net_at(@rival, value))
  }
}
