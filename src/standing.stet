// Where one client stands under each scheme. One Standing serves for client after client.
import ./advice { Comparison }
import ./clients { Client }
import ./figures { Figures, Lever }
import ./formula
import ./gate
import ./money { Figure }
import ./plan { Plan }
import ./rules { Rules }
import ./schedule { has_passed }
import ./schemes { Scheme, is_eligible }
import ./tax { Working }

// The working under a scheme that the client can use.
pub data Assessment { scheme: Size, working: Working, bands_reached: Size }

// All the lists but `assessments` have an item for each scheme.
pub type Standing {
  pub readonly schemes: ProofOnly<List<Scheme>>,
  pub readonly client: ProofOnly<Client>,
  pub readonly ceilings: List<Int>,  // the highest turnover at which the client can use it
  pub readonly allowed: List<Int>,   // the deductions that count, unless it's closed to them
  pub readonly nets: List<Int>,      // profit and other income, less those
  taxes: List<Int>,                  // the tax on that, if they can use it today
  pub readonly tag_bits: u64,
  pub readonly assessments: List<Assessment>,
  pub readonly today: Comparison,
}

pub fn Standing.new(scheme_count: Size) -> Standing {
  Standing {
    schemes: proof_only([]),
    client: proof_only(Client { name: "", figures: Figures { turnover: 0 } }),
    ceilings: List.filled(scheme_count, schemes.closed),
    allowed: List.filled(scheme_count, 0),
    nets: List.filled(scheme_count, 0),
    taxes: List.filled(scheme_count, 0),
    tag_bits: 0,
    assessments: [],
    today: Comparison(scheme_count),
  }
}

// Says that this is where the client with these figures stands, by the formula.
pub spec fn Standing.is_for(self, plans: [Plan], entered: Figures) -> Bool {
  count = plans.size
  plan.are_for(plans, @schemes)
    and @client.figures == entered
    and @ceilings.size == count
    and @allowed.size == count
    and @nets.size == count
    and (every i in 0..count { is_open_to(@schemes[i], @client, @ceilings[i], @allowed[i]) })
    and (every i in 0..count {
      if entered.turnover <= @ceilings[i] {
        @nets[i] == formula.net_income(plans[i].rules(), entered)
      }
    })
    and @today.is_on(@schemes, @client, entered)
    and are_assessments_for(@assessments, plans, entered, @ceilings, count)
}

spec fn is_open_to(scheme: Scheme, client: Client, ceiling: Int, allowed: Int) -> Bool {
  (every turnover: Figure {
    is_eligible(scheme, client, turnover) == (turnover <= ceiling)
  })
    and if ceiling >= 0 {
      scheme.rules.caps.size == client.figures.deductions.size
        and allowed == formula.deductions(scheme.rules, client.figures)
    }
}

// There's an assessment for each of the first `count` schemes that the client can use, and no
// other.
spec fn are_assessments_for(
  assessments: [Assessment],
  plans: [Plan],
  entered: Figures,
  ceilings: [Int],
  count: Int,
) -> Bool {
  count <= plans.size
    and count <= ceilings.size
    and (every assessment in assessments {
      assessment.scheme < count
        and entered.turnover <= ceilings[assessment.scheme]
        and assessment.is_under(plans[assessment.scheme].rules(), entered)
    })
    and every i in 0..count {
      if entered.turnover <= ceilings[i] {
        any assessment in assessments { assessment.scheme == i }
      }
    }
}

pub spec fn Assessment.is_under(self, rules: Rules, entered: Figures) -> Bool {
  opaque

  formula.is_working_of(@working, rules, entered)
    and has_passed(rules.bands, @bands_reached, @working.income)
}

pub simd fn Standing.assess(edit self, all: [Scheme], plans: [Plan], client: Client) {
  proved require plan.are_for(plans, all)
  require @ceilings.size == all.size, @allowed.size == all.size, @nets.size == all.size

  claim @schemes == all, @client == client, @is_for(plans, client.figures)

  // Every line of each working follows the formula.
  claim every assessment in @assessments {
    assessment.scheme < all.size
      and formula.is_working_of(assessment.working, all[assessment.scheme].rules, client.figures)
  }

  // There's a tax under just those schemes that the client can use. A Comparison advises the least.
  claim @today.is_on(all, client, client.figures)

  (@schemes, @client) = (proof_only(all), proof_only(client))
  entered = client.figures
  @tag_bits = gate.tag_bits(client.tags)
  for i, plan in plans {
    invariant every j in 0..i { is_open_to(all[j], client, @ceilings[j], @allowed[j]) }

    ceiling = plan.gate.ceiling(all[i], client, @tag_bits)
    @ceilings[i] = ceiling
    if ceiling != schemes.closed { @allowed[i] = plan.allowed(entered.deductions) }
  }

  @assessments.clear()
  for i, plan in plans {
    // Those so far are right.
    invariant are_assessments_for(@assessments, plans, entered, @ceilings, i)
    invariant every j in 0..i {
      if entered.turnover <= @ceilings[j] {
        @nets[j] == formula.net_income(plans[j].rules(), entered)
          and @taxes[j] == formula.tax_on(plans[j].rules(), entered)
      }
    }

    if entered.turnover > @ceilings[i] { continue }
    (assessment, net) = assessment_under(plan, i, entered, @allowed[i])
    (@nets[i], @taxes[i]) = (net, assessment.working.payable)
    @assessments.push(assessment)
  }

  @today.redo(@ceilings, entered.turnover, scheme => @taxes[scheme])
}

// Also returns the net income.
inline fn assessment_under(
  plan: Plan,
  scheme: Size,
  entered: Figures,
  allowed: Int,
) -> (Assessment, Int) {
  proved require allowed == formula.deductions(plan.rules(), entered)
  claim result.0.scheme == scheme, result.0.is_under(plan.rules(), entered)
  claim result.0.working.payable == formula.tax_on(plan.rules(), entered)
  claim result.1 == formula.net_income(plan.rules(), entered)

  profit = plan.profit(entered.trade())
  (working, bands_reached) = plan.schedule.work_out(profit, entered.other_income, allowed)
  (Assessment { scheme, working, bands_reached }, profit + entered.other_income - allowed)
}

// Compares the schemes with one of the client's figures moved to `value`.
pub simd fn Standing.compare_moved(
  self,
  plans: [Plan],
  entered: Figures,
  lever: Lever,
  value: Figure,
  edit into: Comparison,
) {
  proved require @is_for(plans, entered)
  require entered.can_move(lever, value)

  claim into.is_on(@schemes, @client, entered.moved(lever, value))

  match lever {
    :turnover => {
      trade = entered.trade_at(value)
      into.redo(@ceilings, value, scheme => {
        net = plans[scheme].profit(trade) + entered.other_income - @allowed[scheme]
        plans[scheme].schedule.payable(net)
      })
    }
    :deduction(head) => into.redo(@ceilings, entered.turnover, scheme => {
      cap = plans[scheme].caps[head]
      extra = min(value, cap) - min(entered.deductions[head], cap)
      if extra == 0 and @today.taxes[scheme] is some(unchanged) {
        unchanged
      } else {
        plans[scheme].schedule.payable(@nets[scheme] - extra)
      }
    })
  }

  // Each tax is that on the moved net income, which is the net income of the moved figures.
  spec moved = entered.moved(lever, value)
  prove every i in 0..plans.size {
    if moved.turnover <= @ceilings[i] { into.taxes[i] == formula.tax_on(plans[i].rules(), moved) }
  } by {
    formula.net_moved_is_net_income(plans[i].rules(), entered, lever, value)
  }
}

pub spec fn Standing.tax_moved(self, scheme: Int, lever: Lever, value: Int) -> Int {
  require 0 <= scheme < @schemes.size

  rules = @schemes[scheme].rules
  formula.tax_on_net(rules, formula.net_moved(rules, @client.figures, lever, value))
}

// Says that with one figure moved to `value`, today's advice is still open to the client and still
// the first of the cheapest. If there's no advice, it says that no scheme has opened.
pub spec fn Standing.advice_holds_at(self, lever: Lever, value: Int) -> Bool {
  turnover = if lever is :turnover { value } else { @client.figures.turnover }
  best = @today.advice
    else return every scheme in @schemes { not is_eligible(scheme, @client, turnover) }

  best < @schemes.size
    and is_eligible(@schemes[best], @client, turnover)
    and every i, scheme in @schemes {
      (lowest, due) = (@tax_moved(best, lever, value), @tax_moved(i, lever, value))
      if is_eligible(scheme, @client, turnover) { lowest < due or (lowest == due and best <= i) }
    }
}

// So a comparison that's made there, such as the plain one, gives today's advice.
pub proof fn Standing.advice_is_unchanged(self, lever: Lever, value: Figure, there: Comparison) {
  spec entered = @client.figures

  require entered.can_move(lever, value), @advice_holds_at(lever, value)
  require every scheme in @schemes { scheme.rules.caps.size == entered.deductions.size }
  require there.is_on(@schemes, @client, entered.moved(lever, value))

  claim there.advice == @today.advice

  prove every i, scheme in @schemes {
    @tax_moved(i, lever, value) == formula.tax_on(scheme.rules, entered.moved(lever, value))
  } by {
    formula.net_moved_is_net_income(scheme.rules, entered, lever, value)
  }
}
