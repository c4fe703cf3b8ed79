// The one thing that the proofs about vector code take on trust: that its arithmetic is exact.
//
// The prover can't show that a product of floats is a whole number. So each claim that needs it
// begins with `if are_exact(…)`, and exact_lanes.tests tests what that says.
import ./block { Block, Row, WholeRow, lanes }
import ./figures { Figures }
import ./formula
import ./money { max_entered, max_figure }
import ./monotonic
import ./plan { Plan }
import ./schedule { max_net, unlimited }

// With no more kinds of deduction than this, their total fits a lane even when they're doubled.
pub const max_deductions = 50_000

pub spec fn holds(lane: F64, amount: Int) -> Bool {
  -2 * unlimited <= amount < unlimited and lane == F64(amount)
}

pub spec fn are_exact(plans: [Plan], entered: Figures) -> Bool {
  opaque

  every plan in plans { is_exact(plan, entered) }
}

pub spec fn is_exact(plan: Plan, entered: Figures) -> Bool {
  opaque

  entered.deductions.size <= max_deductions
    and has_exact_nets(plan, entered)
    and has_exact_taxes(plan)
    and are_read_back()
}

// `Block.new` and `Lanes.net` give the formula's profit.
spec fn has_exact_nets(plan: Plan, entered: Figures) -> Bool {
  opaque

  every turnovers: WholeRow {
    every rest in -unlimited..=max_figure {
      every k in 0..lanes {
        if 0 <= turnovers[k] <= 2 * entered.turnover {
          net = formula.profit_at(plan.rules(), entered, turnovers[k]) + rest
          holds(plan.lanes.net(Block(entered, turnovers), rest)[k], net)
        }
      }
    }
  }
}

// `Lanes.payable` gives the formula's tax.
spec fn has_exact_taxes(plan: Plan) -> Bool {
  opaque

  every nets: Row {
    every k in 0..lanes {
      every net in -2 * unlimited..=max_net {
        if holds(nets[k], net) {
          holds(plan.lanes.payable(nets)[k], formula.tax_on_net(plan.rules(), net))
        }
      }
    }
  }
}

// `whole_row` gives the number that's in a lane.
pub spec fn are_read_back() -> Bool {
  opaque

  every row: Row {
    every k in 0..lanes {
      every amount in 0..unlimited {
        if holds(row[k], amount) { block.whole_row(row)[k] == amount }
      }
    }
  }
}

pub proof fn nets_are_exact(
  plan: Plan,
  entered: Figures,
  turnovers: WholeRow,
  rest: Int,
  nets: Row,
) {
  require is_exact(plan, entered), -unlimited <= rest <= max_figure
  require identical(nets, plan.lanes.net(Block(entered, turnovers), rest))

  claim every k in 0..lanes {
    if 0 <= turnovers[k] <= 2 * entered.turnover {
      holds(nets[k], formula.profit_at(plan.rules(), entered, turnovers[k]) + rest)
    }
  }
}

pub proof fn tax_is_exact(plan: Plan, entered: Figures, nets: Row, taxes: Row, k: Int, net: Int) {
  require is_exact(plan, entered), 0 <= k < lanes, net <= max_net, holds(nets[k], net)
  require identical(taxes, plan.lanes.payable(nets))

  claim holds(taxes[k], formula.tax_on_net(plan.rules(), net))
}

pub proof fn taxes_are_exact(
  plan: Plan,
  entered: Figures,
  turnovers: WholeRow,
  rest: Int,
  taxes: Row,
) {
  require is_exact(plan, entered), entered.turnover <= max_entered, -unlimited <= rest <= max_figure
  require identical(taxes, plan.lanes.payable(plan.lanes.net(Block(entered, turnovers), rest)))

  spec rules = plan.rules()
  claim every k in 0..lanes {
    if 0 <= turnovers[k] <= 2 * entered.turnover {
      holds(
        taxes[k],
        formula.tax_on_net(rules, formula.profit_at(rules, entered, turnovers[k]) + rest),
      )
    }
  } by {
    nets = plan.lanes.net(Block(entered, turnovers), rest)
    nets_are_exact(plan, entered, turnovers, rest, nets)
    monotonic.profit_is_bounded(rules, entered, turnovers[k])
  }
}

pub proof fn each_is_exact(plans: [Plan], entered: Figures, scheme: Size) {
  require are_exact(plans, entered), scheme < plans.size

  claim is_exact(plans[scheme], entered), entered.deductions.size <= max_deductions, are_read_back()
}

// This much the prover can show by itself.
pub proof fn difference_is_exact(lane: F64, amount: Int, less: Int) {
  require holds(lane, amount),
    -unlimited <= less <= unlimited,
    -2 * unlimited <= amount - less < unlimited

  claim holds(lane - F64(less), amount - less)

  prove F64(amount) - F64(less) == F64(amount - less)
}

pub proof fn sum_is_exact(lane: F64, amount: Int, more: Int) {
  require holds(lane, amount), 0 <= more <= unlimited

  claim lane + F64(more) == F64(amount + more)

  prove F64(amount) + F64(more) == F64(amount + more)
}
