// Why `sure_rise` more income always means more tax. Each lemma takes one more step of the
// calculation, and shows that its amount grows by a whole unit of the last rounding.
part of schedule

// No band before `first_taxed` has a rate, and none from it on has less than `least_rate`. At that
// rate, `enough` income outruns the roundings.
spec data Slope { first_taxed: Int, least_rate: Int, enough: Int }

spec fn Slope.is_of(self, rules: Rules) -> Bool {
  bands = rules.bands
  0 <= @first_taxed < bands.size
    and 0 < @least_rate <= full_rate
    and (every i in 0..@first_taxed { bands[i].rate == 0 })
    and (every i in @first_taxed..bands.size { bands[i].rate >= @least_rate })
    and @enough * @least_rate >= (rules.round.band_tax.unit + rules.round.payable.unit) * full_rate
    and @enough >= rules.round.payable.unit
}

pub proof fn Schedule.rise_is_sure(self, low: Int, high: Int) {
  require low + @sure_rise <= high <= max_net

  spec less = formula.tax_on_net(@rules, low)
  claim less <= 0 or formula.tax_on_net(@rules, high) > less

  unlimited_is_sure(@rules)
}

proof fn unlimited_is_sure(rules: Rules) {
  claim is_sure_rise(rules, unlimited), formula.tax_on_net(rules, 0) == 0

  exact_in_band(rules.bands, 0, 0, rules.bands.size)
  nothing_comes_of_nothing(rules, 0)
}

proof fn is_enough(rules: Rules, slope: Slope, rise: Int) {
  require slope.is_of(rules)
  require rise == (rules.surcharges.size + 2) * (slope.enough + 1) + rules.round.income.unit

  claim is_sure_rise(rules, rise)

  prove every low: Int {
    every high: Int {
      if low + rise <= high and formula.tax_on_net(rules, low) > 0 {
        formula.tax_on_net(rules, high) > formula.tax_on_net(rules, low)
      }
    }
  } by {
    tax_grows(rules, slope, low, high)
  }
}

proof fn tax_grows(rules: Rules, slope: Slope, low: Int, high: Int) {
  require slope.is_of(rules), formula.tax_on_net(rules, low) > 0
  require high - low >= min(rules.surcharges.size + 2, 3) * slope.enough + rules.round.income.unit

  claim formula.tax_on_net(rules, high) > formula.tax_on_net(rules, low)

  less = formula.taxable_income(rules, low)
  more = formula.taxable_income(rules, high)
  nothing_comes_of_nothing(rules, less)
  exact_in_band(rules.bands, 0, 0, rules.bands.size)
  prove formula.rebated(rules, less) > 0
  relieved_grows(
    rules,
    slope,
    less,
    more,
    if rules.has_surcharge_relief { rules.surcharges.size } else { 0 },
  )

  monotonic.before_cess_keeps_order(rules, less, more)
  from = formula.before_cess(rules, less)
  to = formula.before_cess(rules, more)
  monotonic.rounding_keeps_order(rules.round.cess, from * rules.cess, to * rules.cess)
}

proof fn nothing_comes_of_nothing(rules: Rules, income: Int) {
  require income >= 0

  claim if formula.exact_on_bands(rules.bands, income, rules.bands.size) == 0 {
    formula.rebated(rules, income) == 0
  }

  claim if formula.rebated(rules, income) == 0 { formula.payable(rules, income) == 0 }

  tax_is_bounded(rules, income)
}

proof fn exact_grows(rules: Rules, slope: Slope, low: Int, high: Int, count: Int) {
  require slope.is_of(rules), low <= high, 0 <= count <= rules.bands.size

  spec bands = rules.bands
  spec top = if count < bands.size { bands[count].above } else { high }
  spec before = formula.exact_on_bands(bands, low, count)
  claim if low <= bands[slope.first_taxed].above {
    before == 0
  } else {
    formula.exact_on_bands(bands, high, count)
      >= before + (min(high, top) - min(low, top)) * slope.least_rate
  }

  thresholds_are_sorted(bands)
  if count > 0 { exact_grows(rules, slope, low, high, count - 1) }
}

proof fn band_tax_grows(rules: Rules, slope: Slope, low: Int, high: Int) {
  require slope.is_of(rules), low >= 0, formula.rebated(rules, low) > 0, high - low >= slope.enough

  claim formula.on_bands(rules, high) >= formula.on_bands(rules, low) + rules.round.payable.unit

  count = rules.bands.size
  exact_grows(rules, slope, low, high, count)
}

// The rebate's limit may cut the stretch in two, and then one part is long enough.
proof fn rebated_grows(rules: Rules, slope: Slope, low: Int, high: Int) {
  require slope.is_of(rules), low >= 0, formula.rebated(rules, low) > 0
  require high - low >= 2 * slope.enough

  claim formula.rebated(rules, high) >= formula.rebated(rules, low) + rules.round.payable.unit

  limit = rules.rebate.income_limit
  band_tax_grows(rules, slope, low, high)
  if low <= limit { monotonic.band_tax_keeps_order(rules, low, limit) }
  if limit - low >= slope.enough { band_tax_grows(rules, slope, low, limit) }
}

proof fn surcharged_grows(rules: Rules, slope: Slope, low: Int, high: Int) {
  require slope.is_of(rules), low >= 0, formula.rebated(rules, low) > 0
  require high - low >= 2 * slope.enough

  claim formula.surcharged(rules, high) >= formula.surcharged(rules, low) + rules.round.payable.unit

  steps = rules.surcharges
  rebated_grows(rules, slope, low, high)
  monotonic.surcharge_rate_keeps_order(steps, low, high, steps.size)
  monotonic.rounding_keeps_order(
    rules.round.surcharge,
    formula.rebated(rules, low) * formula.surcharge_rate(steps, low, steps.size),
    formula.rebated(rules, high) * formula.surcharge_rate(steps, high, steps.size),
  )
}

proof fn relieved_grows(rules: Rules, slope: Slope, low: Int, high: Int, count: Int) {
  require slope.is_of(rules), low >= 0, formula.rebated(rules, low) > 0
  require 0 <= count <= rules.surcharges.size, high - low >= min(count + 2, 3) * slope.enough

  claim formula.relieved(rules, high, count)
    >= formula.relieved(rules, low, count) + rules.round.payable.unit

  if count == 0 {
    surcharged_grows(rules, slope, low, high)
  } else {
    threshold = rules.surcharges[count - 1].above
    relieved_grows(rules, slope, low, high, count - 1)
    monotonic.relief_keeps_order(rules, low, low, count - 1)
    if low <= threshold { monotonic.surcharge_keeps_order(rules, low, threshold) }
    if threshold - low >= 2 * slope.enough { surcharged_grows(rules, slope, low, threshold) }
  }
}
