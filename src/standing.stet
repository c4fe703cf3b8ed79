// Where one client stands under each scheme. One Standing serves for client after client.
import ./advice { Comparison }
import ./clients { Client }
import ./figures { Figures, Lever }
import ./gate
import ./money { Figure }
import ./plan { Plan, have_gates_for }
import ./schemes { Scheme, is_eligible }
import ./tax { Working }

// The working under a scheme that the client can use.
pub data Column { scheme: Size, working: Working, bands_reached: Size }

// All the lists but `columns` have an item for each scheme.
pub type Standing {
  pub readonly ceilings: List<Int>,  // the highest turnover at which the client can use it
  pub readonly allowed: List<Int>,   // the deductions that count, unless it's closed to them
  pub readonly nets: List<Int>,      // profit and other income, less those
  pub readonly tag_bits: u64,
  pub readonly columns: List<Column>,
  pub readonly today: Comparison,
}

pub fn Standing.new(scheme_count: Size) -> Standing {
  Standing {
    ceilings: List.filled(scheme_count, schemes.closed),
    allowed: List.filled(scheme_count, 0),
    nets: List.filled(scheme_count, 0),
    tag_bits: 0,
    columns: [],
    today: Comparison(scheme_count),
  }
}

pub simd fn Standing.assess(edit self, all: [Scheme], plans: [Plan], client: Client) {
  proved require have_gates_for(plans, all)
  require @ceilings.size == all.size

  // There's a tax under just those schemes that the client can use. A Comparison advises the least.
  claim @today.taxes.size == all.size
  claim every i, scheme in all {
    (@today.taxes[i] is not none) == is_eligible(scheme, client, client.figures.turnover)
  }

  claim @ceilings.size == all.size
  claim every i, scheme in all {
    every turnover: Figure {
      is_eligible(scheme, client, turnover) == (turnover <= @ceilings[i])
    }
  }

  entered = client.figures
  @tag_bits = gate.tag_bits(client.tags)
  for i, plan in plans {
    ceiling = plan.gate.ceiling(all[i], client, @tag_bits)
    @ceilings[i] = ceiling
    if ceiling != schemes.closed { @allowed[i] = plan.allowed(entered.deductions) }
  }

  trade = entered.trade()
  @columns.clear()
  @today.redo(@ceilings, entered.turnover, scheme => {
    profit = plans[scheme].profit(trade)
    gross = profit + entered.other_income
    @nets[scheme] = gross - @allowed[scheme]
    deductions = min(@allowed[scheme], max(gross, 0))
    (working, bands_reached) = plans[scheme].schedule.work_out(profit, deductions, @nets[scheme])
    @columns.push(Column { scheme, working, bands_reached })
    working.payable
  })
}

// Compares the schemes with one of the client's figures moved to `value`.
pub simd fn Standing.compare_moved(
  self,
  plans: [Plan],
  entered: Figures,
  lever: Lever,
  value: Figure,
  edit into: Comparison,
) {
  spec turnover = if lever is :turnover { value } else { entered.turnover }
  claim into.taxes.size == @ceilings.size
  claim every i, ceiling in @ceilings { (into.taxes[i] is not none) == (turnover <= ceiling) }

  match lever {
    :turnover => {
      trade = entered.trade_at(value)
      into.redo(@ceilings, value, scheme => {
        net = plans[scheme].profit(trade) + entered.other_income - @allowed[scheme]
        plans[scheme].schedule.payable(net)
      })
    }
    :deduction(head) => into.redo(@ceilings, entered.turnover, scheme => {
      cap = plans[scheme].caps[head]
      extra = min(value, cap) - min(entered.deductions[head], cap)
      if extra == 0 and @today.taxes[scheme] is some(unchanged) {
        unchanged
      } else {
        plans[scheme].schedule.payable(@nets[scheme] - extra)
      }
    })
  }
}
