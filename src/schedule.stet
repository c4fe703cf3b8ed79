// The steps of tax.stet from net income to tax payable, with all that doesn't depend on the client
// worked out in advance. Net income is profit and other income less deductions, and may be
// negative.
part proofs/schedule, proofs/sure_rise

import ./formula
import ./monotonic
import ./money { Entered, Rate, Rounding, full_rate, max_entered, max_figure }
import ./rounder { Roundable, Rounder }
import ./rules { Rules, Step }
import ./tax { Working }

// This is more than any income or tax.
pub const unlimited = 1 << 50

// The most that a profit, once it's rounded, and other income can come to.
pub const max_net = 2 * max_figure + 1000

// Rounding adds little to that.
const max_income = 2 * max_net

type Offset = Int where -max_entered <= it <= unlimited

// Most schemes have no more bands than this, and one comparison of vectors finds the right one.
const usual_bands = 8

// `exact_below` is the tax on the income up to the threshold, in 10,000ths of a rupee.
pub data Band {
  above: Entered,
  rate: Rate,
  exact_below: Int where 0 <= it <= max_entered * full_rate,
}

// Relief holds the tax down to the income plus `relief_offset`. `least_tax` is the tax with its
// surcharge on the first rupee above the threshold.
pub data Surcharge { above: Entered, rate: Rate, relief_offset: Offset, least_tax: Int }

pub type Schedule {
  pub readonly rules: ProofOnly<Rules>,
  first_thresholds: [Int; usual_bands],
  first_exacts: [Int; usual_bands],
  pub readonly bands: List<Band>,  // The first has no rate, and covers the income below the rest.
  pub readonly rebate: Entered,
  pub readonly rebate_limit: Entered,
  pub readonly rebate_relief_offset: Offset,
  pub readonly surcharges: List<Surcharge>,
  pub readonly surcharge_threshold: Int,
  pub readonly cess: Rate,
  pub readonly round_income: Rounder,
  pub readonly round_band_tax: Rounder,
  pub readonly round_surcharge: Rounder,
  pub readonly round_cess: Rounder,
  pub readonly round_payable: Rounder,
  least_tax_without_rebate: Int,

  // Once there's any tax, this much more net income always means more.
  pub readonly sure_rise: Int,
}
  claim @follows_rules(), is_sure_rise(@rules, @sure_rise)

pub fn Schedule.new(rules: Rules) -> Schedule {
  claim result.rules == rules

  limit = rules.rebate.income_limit
  bands = bands_of(rules)
  var first_thresholds = [Int.max_value(); usual_bands], first_exacts = first_thresholds
  for i, band in bands[1..].first_items(usual_bands) {
    (first_thresholds[i], first_exacts[i]) = (band.above, band.exact_below)
  }

  Schedule {
    rules: proof_only(rules),
    first_thresholds,
    first_exacts,
    bands,
    rebate: rules.rebate.amount,
    rebate_limit: limit,
    rebate_relief_offset: if rules.rebate.has_relief {
      tax.after_rebate(rules, limit) - limit
    } else {
      unlimited
    },
    surcharges: surcharges_of(rules),
    surcharge_threshold: rules.surcharges.first()?.above else unlimited,
    cess: rules.cess,
    round_income: Rounder(rules.round.income),
    round_band_tax: Rounder(rules.round.band_tax),
    round_surcharge: Rounder(rules.round.surcharge),
    round_cess: Rounder(rules.round.cess),
    round_payable: Rounder(rules.round.payable),
    least_tax_without_rebate: tax.after_rebate_relief(rules, limit + 1),
    sure_rise: sure_rise(rules),
  }
}

pub spec fn is_sure_rise(rules: Rules, rise: Int) -> Bool {
  opaque

  rise > 0 and every low: Int {
    every high: Int {
      if low + rise <= high <= max_net and formula.tax_on_net(rules, low) > 0 {
        formula.tax_on_net(rules, high) > formula.tax_on_net(rules, low)
      }
    }
  }
}

// Between the thresholds of the rebate and the surcharges, the tax rises at least as fast as it
// does on the bands. So one such stretch has to be long enough to outrun the roundings.
fn sure_rise(rules: Rules) -> Int {
  claim is_sure_rise(rules, result)

  proof unlimited_is_sure(rules)
  first_taxed = rules.bands.find_where(band => band.rate > 0) else return unlimited
  least_rate = rules.bands[first_taxed..].map(band => band.rate).min() else panic("it has one")
  if least_rate == 0 { return unlimited }
  enough = ((rules.round.band_tax.unit + rules.round.payable.unit) * full_rate).ceil_div(least_rate)
  rise = (rules.surcharges.size + 2) * (enough + 1) + rules.round.income.unit

  proof is_enough(rules, Slope { first_taxed, least_rate, enough }, rise)
  rise
}

fn bands_of(rules: Rules) -> List<Band> {
  claim are_bands_of(result, rules.bands, rules.bands.size)

  var bands: List<Band> = [Band { above: 0, rate: 0, exact_below: 0 }]
  for i, step in rules.bands {
    proof exact_in_band(rules.bands, i, step.above, rules.bands.size)
    exact_below = bands[i].exact_below + (step.above - bands[i].above) * bands[i].rate
    bands.push(Band { above: step.above, rate: step.rate, exact_below })
  }

  bands
}

fn surcharges_of(rules: Rules) -> List<Surcharge> {
  claim are_surcharges_of(result, rules, rules.surcharges.size)

  var surcharges = List<Surcharge>(), relief_offset = unlimited
  for i, step in rules.surcharges {
    invariant are_surcharges_of(surcharges, rules, i), relief_offset == offset_after(rules, i)

    if rules.has_surcharge_relief {
      relief_offset = min(relief_offset, tax.after_surcharge(rules, step.above) - step.above)
    }

    least_tax = tax.after_surcharge_relief(rules, step.above + 1)
    surcharges.push(Surcharge { above: step.above, rate: step.rate, relief_offset, least_tax })
  }

  surcharges
}

// Returns how many of the scheme's bands the income reaches.
inline fn Schedule.bands_reached(self, income: Int) -> Size {
  claim has_passed(@rules.bands, result, income)

  proof thresholds_are_sorted(@rules.bands)
  count = count_below(@first_thresholds, income)
  if count < usual_bands { count } else { @bands.partition_point(band => band.above < income) - 1 }
}

inline fn count_below(amounts: [Int; usual_bands], limit: Int) -> Size {
  claim result <= usual_bands
  claim if every k in 1..usual_bands { amounts[k - 1] <= amounts[k] } {
    every k in 0..usual_bands { (amounts[k] < limit) == (k < result) }
  }

  var bits: u8 = 0
  for k in 0..usual_bands {
    bits |= if amounts[k] < limit { u8(1) << k } else { 0 }
  }

  bits.count_ones()
}

// The amounts on the way from a net income to the tax payable.
data Stages {
  income: Int,
  bands_reached: Size,
  band_tax: Int,
  rebated: Int,
  before_surcharge: Int,
  surcharged: Int,
  before_cess: Int,
  cess: Int,
  payable: Int,
}

inline fn Schedule.stages(self, net: Int) -> Stages {
  require net <= max_net

  income = @round_income.of_rupees(max(net, 0))
  prove income == formula.taxable_income(@rules, net), 0 <= income <= max_income
  bands_reached = @bands_reached(income)
  band_tax = @band_tax(income, bands_reached)
  (rebated, before_surcharge) = @rebated(income, band_tax)
  (surcharged, before_cess) = @surcharged(income, before_surcharge)
  cess = @round_cess.of_exact(before_cess * @cess)
  payable = @round_payable.of_rupees(before_cess + cess)
  Stages {
    income,
    bands_reached,
    band_tax,
    rebated,
    before_surcharge,
    surcharged,
    before_cess,
    cess,
    payable,
  }
}

// `allowed` is the deductions that the scheme allows, which may be more than the income. Also
// returns how many bands the income reaches.
pub inline fn Schedule.work_out(
  self,
  profit: Int,
  other_income: Int,
  allowed: Int,
) -> (Working, Size) {
  require profit + other_income - allowed <= max_net

  claim result.0.profit == profit, result.0.unused_loss == max(-(profit + other_income), 0)
  claim result.0.deductions == min(allowed, max(profit + other_income, 0))
  claim formula.is_working_from(result.0, @rules, profit + other_income - allowed)
  claim has_passed(@rules.bands, result.1, result.0.income)

  gross = profit + other_income
  net = gross - allowed
  stages = @stages(net)
  working = Working {
    profit,
    unused_loss: max(-gross, 0),
    deductions: min(allowed, max(gross, 0)),
    income_rounding: stages.income - max(net, 0),
    income: stages.income,
    band_tax: stages.band_tax,
    rebate: stages.band_tax - stages.rebated,
    rebate_relief: stages.rebated - stages.before_surcharge,
    surcharge: stages.surcharged - stages.before_surcharge,
    surcharge_relief: stages.surcharged - stages.before_cess,
    cess: stages.cess,
    tax_rounding: stages.payable - (stages.before_cess + stages.cess),
    payable: stages.payable,
  }

  (working, stages.bands_reached)
}

inline fn Schedule.band_tax(self, income: Int, reached: Size) -> Int {
  proved require income >= 0, has_passed(@rules.bands, reached, income)
  claim result == formula.on_bands(@rules, income)

  proof exact_in_band(@rules.bands, reached, income, @rules.bands.size)
  band = @bands[reached]
  @round_band_tax.of_exact(band.exact_below + (income - band.above) * band.rate)
}

// Returns the tax after the rebate, and then after its relief.
inline fn Schedule.rebated(self, income: Int, band_tax: Int) -> (Int, Int) {
  proved require income >= 0, band_tax == formula.on_bands(@rules, income)
  claim result.0
    == if income <= @rules.rebate.income_limit {
      max(band_tax - @rules.rebate.amount, 0)
    } else {
      band_tax
    }

  claim result.1 == formula.rebated(@rules, income)

  proof tax_is_bounded(@rules, income)
  has_rebate = income <= @rebate_limit
  rebated = max(band_tax - Int(has_rebate) * @rebate, 0)
  (rebated, min(rebated, income + if has_rebate { unlimited } else { @rebate_relief_offset }))
}

// Returns the tax with its surcharge, and then after its relief.
inline fn Schedule.surcharged(self, income: Int, before_surcharge: Int) -> (Int, Int) {
  proved require 0 <= income <= max_income, before_surcharge == formula.rebated(@rules, income)
  claim result.0 == formula.surcharged(@rules, income)
  claim result.1 == formula.before_cess(@rules, income)

  if income <= @surcharge_threshold {
    proof surcharge_on(@rules, 0, income)
    return (before_surcharge, before_surcharge)
  }

  var passed: Size = 1
  while passed < @surcharges.size and income > @surcharges[passed].above {
    invariant 1 <= passed <= @surcharges.size, income > @surcharges[passed - 1].above

    passed += 1
  }

  proof surcharge_on(@rules, passed, income)
  step = @surcharges[passed - 1]
  surcharged = before_surcharge + @round_surcharge.of_exact(before_surcharge * step.rate)
  (surcharged, min(surcharged, income + step.relief_offset))
}

pub inline fn Schedule.payable(self, net: Int) -> Int {
  require net <= max_net

  claim result == formula.tax_on_net(@rules, net)

  @stages(net).payable
}

// Says that the income is above the thresholds of just that many of the steps.
pub spec fn has_passed(steps: [Step], count: Int, income: Int) -> Bool {
  0 <= count <= steps.size
    and (count == 0 or steps[count - 1].above < income)
    and (count == steps.size or income <= steps[count].above)
}

// Returns the highest net income on which no more than `payable` is due, or about `unlimited` if
// more is never due. It undoes each step of the calculation, from the last to the first.
pub simd fn Schedule.most_net(self, payable: Roundable) -> Int {
  claim every net: Int {
    if net <= max_net {
      (formula.tax_on_net(@rules, net) <= payable) == (net <= result)
    }
  }

  with_cess = @round_payable.most_rupees(payable)
  before_cess = @round_cess.most_before_share(@cess, with_cess)
  most_income = @most_before_cess(before_cess)
  most = @round_income.most_rupees(most_income)
  prove every net: Int {
    if net <= max_net {
      (formula.tax_on_net(@rules, net) <= payable) == (net <= most)
    }
  } by {
    income = formula.taxable_income(@rules, net)
    prove 0 <= income <= max_income
    prove income == @round_income.rounded(max(net, 0) * full_rate)
    prove (income <= most_income) == (net <= most)
    due = formula.before_cess(@rules, income)
    cess = @round_cess.rounded(due * @cess)
    prove formula.tax_on_net(@rules, net) == @round_payable.rounded((due + cess) * full_rate)
  }

  most
}

inline fn Schedule.most_before_cess(self, before_cess: Roundable) -> Int {
  claim every income in 0..=max_income {
    (formula.before_cess(@rules, income) <= before_cess) == (income <= result)
  }

  var passed: Size = 0
  while passed < @surcharges.size and @surcharges[passed].least_tax <= before_cess {
    invariant passed <= @surcharges.size
    invariant passed == 0 or @surcharges[passed - 1].least_tax <= before_cess

    passed += 1
  }

  var before_surcharge = before_cess, by_relief = 0
  if passed > 0 {
    step = @surcharges[passed - 1]
    before_surcharge = @round_surcharge.most_before_share(step.rate, before_cess)
    by_relief = before_cess - step.relief_offset
  }

  within = max(@most_before_surcharge(before_surcharge), by_relief)
  prove every income in 0..=max_income {
    if has_passed(@rules.surcharges, passed, income) {
      (formula.before_cess(@rules, income) <= before_cess) == (income <= within)
    }
  } by {
    surcharge_on(@rules, passed, income)
    tax_is_bounded(@rules, income)
    due = formula.rebated(@rules, income)
    if passed > 0 {
      rate = @surcharges[passed - 1].rate
      prove formula.surcharged(@rules, income) == due + @round_surcharge.rounded(due * rate)
      prove (due + @round_surcharge.rounded(due * rate) <= before_cess) == (due <= before_surcharge)
    }

    prove (formula.surcharged(@rules, income) <= before_cess) == (due <= before_surcharge)
  }

  most = min(within, @surcharges.get(passed)?.above else unlimited)
  prove every income in 0..=max_income {
    (formula.before_cess(@rules, income) <= before_cess) == (income <= most)
  } by {
    if passed > 0 and income <= @surcharges[passed - 1].above {
      first = @surcharges[passed - 1].above + 1
      monotonic.before_cess_keeps_order(@rules, income, first)
      prove has_passed(@rules.surcharges, passed, first)
    }

    if passed < @surcharges.size and income > @surcharges[passed].above {
      monotonic.before_cess_keeps_order(@rules, @surcharges[passed].above + 1, income)
    }
  }

  most
}

inline fn Schedule.most_before_surcharge(self, before_surcharge: Roundable) -> Int {
  claim every income in 0..=max_income {
    (formula.rebated(@rules, income) <= before_surcharge) == (income <= result)
  }

  has_rebate = before_surcharge < @least_tax_without_rebate
  band_tax = before_surcharge + Int(has_rebate) * @rebate
  on_bands = @most_on_bands(@round_band_tax.most_exact(band_tax))
  prove every income in 0..=max_income {
    (formula.on_bands(@rules, income) <= band_tax) == (income <= on_bands)
  } by {
    exact_is_bounded(@rules.bands, income, @rules.bands.size)
  }

  most = if has_rebate {
    min(on_bands, @rebate_limit)
  } else {
    max(on_bands, before_surcharge - @rebate_relief_offset)
  }

  prove every income in 0..=max_income {
    (formula.rebated(@rules, income) <= before_surcharge) == (income <= most)
  } by {
    first = @rebate_limit + 1
    monotonic.rebate_keeps_order(@rules, min(income, first), max(income, first))
    tax_is_bounded(@rules, income)
    tax_is_bounded(@rules, first)
  }

  most
}

inline fn Schedule.most_on_bands(self, exact: Size) -> Int {
  claim every income in 0..=max_income {
    (formula.exact_on_bands(@rules.bands, income, @rules.bands.size) <= exact) == (income <= result)
  }

  // A band with no rate is passed over unless it's the last, as the next begins at the same tax.
  proof exacts_are_sorted(@bands, @rules.bands)
  var reached = count_below(@first_exacts, exact + 1)
  if reached == usual_bands {
    reached = @bands.partition_point(band => band.exact_below <= exact) - 1
  }

  band = @bands[reached]
  most = if band.rate == 0 {
    unlimited
  } else {
    band.above + (exact - band.exact_below) / band.rate
  }

  prove every income in 0..=max_income {
    (formula.exact_on_bands(@rules.bands, income, @rules.bands.size) <= exact) == (income <= most)
  } by {
    undoes_a_band(@bands, @rules.bands, reached, exact, income)
  }

  most
}
