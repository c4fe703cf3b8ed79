// What a Schedule's tables hold, and why looking a tax up in them follows the formula.
part of schedule

spec fn Schedule.follows_rules(self) -> Bool {
  rules: Rules = @rules
  limit = rules.rebate.income_limit
  are_bands_of(@bands, rules.bands, rules.bands.size)
    and are_first_of(@first_thresholds, @first_exacts, @bands)
    and are_surcharges_of(@surcharges, rules, rules.surcharges.size)
    and @surcharge_threshold == (rules.surcharges.first()?.above else unlimited)
    and @rebate == rules.rebate.amount
    and @rebate_limit == limit
    and @rebate_relief_offset
      == (if rules.rebate.has_relief { formula.rebated(rules, limit) - limit } else { unlimited })
    and @least_tax_without_rebate == formula.rebated(rules, limit + 1)
    and @cess == rules.cess
    and @round_income.is_for(rules.round.income)
    and @round_band_tax.is_for(rules.round.band_tax)
    and @round_surcharge.is_for(rules.round.surcharge)
    and @round_cess.is_for(rules.round.cess)
    and @round_payable.is_for(rules.round.payable)
}

spec fn are_bands_of(bands: [Band], steps: [Step], count: Int) -> Bool {
  0 <= count <= steps.size
    and bands.size == count + 1
    and bands[0] == Band { above: 0, rate: 0, exact_below: 0 }
    and every i in 0..count {
      bands[i + 1].above == steps[i].above
        and bands[i + 1].rate == steps[i].rate
        and bands[i + 1].exact_below == formula.exact_on_bands(steps, steps[i].above, steps.size)
    }
}

spec fn are_first_of(
  thresholds: [Int; usual_bands],
  exacts: [Int; usual_bands],
  bands: [Band],
) -> Bool {
  every k in 0..usual_bands {
    if k + 1 < bands.size {
      thresholds[k] == bands[k + 1].above and exacts[k] == bands[k + 1].exact_below
    } else {
      thresholds[k] == Int.max_value() and exacts[k] == Int.max_value()
    }
  }
}

spec fn are_surcharges_of(surcharges: [Surcharge], rules: Rules, count: Int) -> Bool {
  count <= rules.surcharges.size and surcharges.size == count and every i in 0..count {
    surcharges[i].above == rules.surcharges[i].above
      and surcharges[i].rate == rules.surcharges[i].rate
      and surcharges[i].relief_offset == offset_after(rules, i + 1)
      and surcharges[i].least_tax == formula.before_cess(rules, rules.surcharges[i].above + 1)
  }
}

// The tightest of the reliefs at the first `count` thresholds.
spec fn offset_after(rules: Rules, count: Int) -> Int {
  if count <= 0 or count > rules.surcharges.size or not rules.has_surcharge_relief {
    return unlimited
  }

  threshold = rules.surcharges[count - 1].above
  min(offset_after(rules, count - 1), formula.surcharged(rules, threshold) - threshold)
}

spec fn is_rising(steps: [Step]) -> Bool {
  every i in 1..steps.size { steps[i - 1].above < steps[i].above }
}

proof fn thresholds_are_sorted(steps: [Step]) {
  require is_rising(steps)

  claim every j in 0..steps.size {
    every i in 0..j { steps[i].above < steps[j].above }
  }
}

// Within a band, the tax is that at its threshold, plus its rate on the rest.
proof fn exact_in_band(steps: [Step], reached: Int, income: Int, count: Int) {
  require is_rising(steps), 0 <= count <= steps.size, 0 <= reached <= steps.size
  require reached == 0 or steps[reached - 1].above <= income
  require reached == steps.size or income <= steps[reached].above

  claim if reached == 0 {
    formula.exact_on_bands(steps, income, count) == 0
  } else {
    band = steps[reached - 1]
    formula.exact_on_bands(steps, income, count)
      == formula.exact_on_bands(steps, band.above, count)
        + if count >= reached { (income - band.above) * band.rate } else { 0 }
  }

  thresholds_are_sorted(steps)
  if count > 0 { exact_in_band(steps, reached, income, count - 1) }
}

proof fn exact_is_bounded(steps: [Step], income: Int, count: Int) {
  require is_rising(steps), 0 <= count <= steps.size, income >= 0

  spec top = if count < steps.size { min(income, steps[count].above) } else { income }
  claim formula.exact_on_bands(steps, income, count) <= top * full_rate

  if count > 0 { exact_is_bounded(steps, income, count - 1) }
}

// No rate is above 100%, and no rounding adds more than 1,000 rupees.
proof fn tax_is_bounded(rules: Rules, income: Int) {
  require income >= 0

  claim 0 <= formula.rebated(rules, income) <= formula.on_bands(rules, income) <= income + 1000
  claim 0
    <= formula.before_cess(rules, income)
    <= formula.surcharged(rules, income)
    <= 2 * income + 3000

  exact_is_bounded(rules.bands, income, rules.bands.size)
  monotonic.rebate_keeps_order(rules, income, income)
  monotonic.before_cess_keeps_order(rules, income, income)
  rate = formula.surcharge_rate(rules.surcharges, income, rules.surcharges.size)
  prove rate <= full_rate
}

// Only the last threshold that's been passed matters, given the tightest relief up to it.
proof fn surcharge_on(rules: Rules, passed: Int, income: Int) {
  require 0 <= income <= unlimited / 2, has_passed(rules.surcharges, passed, income)

  spec rebated = formula.rebated(rules, income)
  spec rate = if passed == 0 { 0 } else { rules.surcharges[passed - 1].rate }
  claim formula.surcharged(rules, income)
    == rebated + formula.rounded(rules.round.surcharge, rebated * rate)
  claim if passed == 0 { formula.surcharged(rules, income) == rebated }
  claim formula.before_cess(rules, income)
    == min(formula.surcharged(rules, income), income + offset_after(rules, passed))

  tax_is_bounded(rules, income)
  surcharge_so_far(rules, passed, income, rules.surcharges.size)
}

proof fn surcharge_so_far(rules: Rules, passed: Int, income: Int, count: Int) {
  require has_passed(rules.surcharges, passed, income), 0 <= count <= rules.surcharges.size
  require formula.surcharged(rules, income) <= income + unlimited

  spec last = min(passed, count)
  claim formula.surcharge_rate(rules.surcharges, income, count)
    == if last == 0 { 0 } else { rules.surcharges[last - 1].rate }
  claim if rules.has_surcharge_relief {
    formula.relieved(rules, income, count)
      == min(formula.surcharged(rules, income), income + offset_after(rules, last))
  }

  thresholds_are_sorted(rules.surcharges)
  if count > 0 { surcharge_so_far(rules, passed, income, count - 1) }
}

proof fn exacts_are_sorted(bands: [Band], steps: [Step]) {
  require is_rising(steps), are_bands_of(bands, steps, steps.size)

  claim every i in 1..bands.size { bands[i - 1].exact_below <= bands[i].exact_below }
}

proof fn undoes_a_band(bands: [Band], steps: [Step], reached: Int, exact: Int, income: Int) {
  require is_rising(steps), are_bands_of(bands, steps, steps.size), 0 <= reached < bands.size
  require bands[reached].exact_below <= exact, income >= 0
  require reached + 1 == bands.size or exact < bands[reached + 1].exact_below

  spec band = bands[reached]
  claim (formula.exact_on_bands(steps, income, steps.size) <= exact)
    == (band.rate == 0 or income <= band.above + (exact - band.exact_below) / band.rate)

  if reached < steps.size {
    next = steps[reached].above
    exact_in_band(steps, reached, next, steps.size)
    prove exact < band.exact_below + (next - band.above) * band.rate
  }

  if income < band.above {} else if reached == steps.size or income <= steps[reached].above {
    exact_in_band(steps, reached, income, steps.size)
  }
}
