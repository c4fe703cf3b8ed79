// A scheme's rules, with all that doesn't depend on the client worked out in advance.
import ./figures { Trade }
import ./formula
import ./gate { Gate }
import ./money { Figure, full_rate }
import ./rounder { Rounder }
import ./rules { Rules }
import ./schedule { Schedule }
import ./schemes { Scheme }
import ./vector_tax { Lanes }

// What each rupee adds to the profit, in 10,000ths. This covers both ways of counting it.
pub data Weights { turnover: Weight, cash_receipts: Weight, costs: Weight }
type Weight = Int where -full_rate <= it <= full_rate

pub type Plan {
  pub readonly gate: Gate,
  pub readonly weights: Weights,
  pub readonly round_profit: Rounder,
  pub readonly caps: List<Figure>,
  pub readonly has_deductions: Bool,
  pub readonly schedule: Schedule,
  pub readonly lanes: Lanes,

  // Schemes have the same number in one of these only if that part of their rules is the same.
  profit_kind: Size,
  pub readonly schedule_kind: Size,
}
  claim @caps == @rules().caps, @has_deductions or every cap in @caps { cap == 0 }
  claim @round_profit.is_for(@rules().round.profit)
  claim match @rules().profit {
    :books => @weights == Weights { turnover: full_rate, cash_receipts: 0, costs: -full_rate }
    :presumed(on_cash, on_digital) => @weights.turnover == on_digital
      and @weights.cash_receipts == on_cash - on_digital
      and @weights.costs == 0
  }

pub spec fn Plan.rules(self) -> Rules { @schedule.rules }

pub spec fn are_for(plans: [Plan], schemes: [Scheme]) -> Bool {
  plans.size == schemes.size and every i, scheme in schemes {
    plans[i].gate.is_for(scheme)
      and plans[i].rules() == scheme.rules
      and plans[i].has_kinds_in(schemes)
  }
}

pub spec fn Plan.has_kinds_in(self, schemes: [Scheme]) -> Bool {
  opaque

  @profit_kind < schemes.size
    and @schedule_kind < schemes.size
    and schemes[@profit_kind].rules.has_profit_of(@rules())
    and schemes[@schedule_kind].rules.has_schedule_of(@rules())
}

// Says that where two plans' numbers match, so do their rules.
pub spec fn kinds_agree(a: Plan, b: Plan) -> Bool {
  (if a.schedule_kind == b.schedule_kind { a.rules().has_schedule_of(b.rules()) })
    and if a.differs_only_in_deductions(b) { a.rules().has_profit_of(b.rules()) }
}

pub proof fn kinds_are_right(a: Plan, b: Plan, schemes: [Scheme]) {
  require a.has_kinds_in(schemes), b.has_kinds_in(schemes)

  claim kinds_agree(a, b)
}

pub fn for_schemes(schemes: [Scheme]) -> List<Plan> {
  claim are_for(result, schemes)

  var plans = List<Plan>()
  for scheme in schemes { plans.push(Plan(scheme, schemes)) }
  plans
}

fn Plan.new(scheme: Scheme, schemes: [Scheme]) -> Plan {
  claim result.gate.is_for(scheme), result.rules() == scheme.rules, result.has_kinds_in(schemes)

  rules = scheme.rules
  weights = match rules.profit {
    :books => Weights { turnover: full_rate, cash_receipts: 0, costs: -full_rate }
    :presumed(on_cash, on_digital) => Weights {
      turnover: on_digital,
      cash_receipts: on_cash - on_digital,
      costs: 0,
    }
  }

  round_profit = Rounder(rules.round.profit)
  schedule = Schedule(rules)
  Plan {
    gate: Gate(scheme),
    weights,
    round_profit,
    caps: rules.caps,
    has_deductions: rules.caps.any(cap => cap > 0),
    lanes: Lanes(weights, round_profit, schedule),
    profit_kind: schemes.find_where(each => each.rules.has_profit_of(rules))
      else panic("it's among them"),
    schedule_kind: schemes.find_where(each => each.rules.has_schedule_of(rules))
      else panic("it's among them"),
    schedule,
  }
}

pub inline fn Plan.uses_books(self) -> Bool { @weights.costs != 0 }

pub inline fn Plan.differs_only_in_deductions(self, other: Plan) -> Bool {
  (@profit_kind == other.profit_kind) & (@schedule_kind == other.schedule_kind)
}

// Only the books can show a loss, and it isn't rounded.
pub inline fn Plan.profit(self, trade: Trade) -> Int {
  claim result == formula.profit_on(@rules(), trade.turnover, trade.cash_receipts, trade.costs)

  exact = trade.turnover * @weights.turnover
    + trade.cash_receipts * @weights.cash_receipts
    + trade.costs * @weights.costs
  if exact < 0 { trade.turnover - trade.costs } else { @round_profit.of_exact(exact) }
}

// Returns how much is allowed of the deductions, if each is this percentage of what was claimed.
pub inline fn Plan.allowed(self, deductions: [Figure], percentage: u8 = 100) -> Int {
  require deductions.size == @caps.size

  claim result == formula.allowed(@caps, deductions, percentage, deductions.size)

  if not @has_deductions { return 0 }
  var total = 0
  for head, claimed in deductions { total += min(claimed * percentage / 100, @caps[head]) }

  total
}
