// The steps of tax.stet from net income to tax payable, with all that doesn't depend on the client
// worked out in advance. Net income is profit and other income less deductions, and may be
// negative.
import ./money { Entered, Rate, full_rate, max_entered }
import ./rounder { Amount, Rounder }
import ./rules { Rules }
import ./tax { Working }

// This is more than any income or tax.
pub const unlimited = 1 << 50

type Offset = Int where -max_entered <= it <= unlimited

// Most schemes have no more bands than this, and one comparison of vectors finds the right one.
const usual_bands = 8

// `exact_below` is the tax on the income up to the threshold, in 10,000ths of a rupee.
pub data Band {
  above: Entered,
  rate: Rate,
  exact_below: Int where 0 <= it <= max_entered * full_rate,
}

// Relief holds the tax down to the income plus `relief_offset`. `least_tax` is the tax with its
// surcharge on the first rupee above the threshold.
pub data Surcharge { above: Entered, rate: Rate, relief_offset: Offset, least_tax: Int }

pub type Schedule {
  first_thresholds: [Int; usual_bands],
  first_exacts: [Int; usual_bands],
  pub readonly bands: List<Band>,  // The first has no rate, and covers the income below the rest.
  pub readonly rebate: Entered,
  pub readonly rebate_limit: Entered,
  pub readonly rebate_relief_offset: Offset,
  pub readonly surcharges: List<Surcharge>,
  pub readonly surcharge_threshold: Int,
  pub readonly cess: Rate,
  pub readonly round_income: Rounder,
  pub readonly round_band_tax: Rounder,
  pub readonly round_surcharge: Rounder,
  pub readonly round_cess: Rounder,
  pub readonly round_payable: Rounder,
  least_tax_without_rebate: Int,

  // Once there's any tax, this much more net income always means more.
  pub readonly sure_rise: Int,
}

pub Schedule is Equal

pub fn Schedule.new(rules: Rules) -> Schedule {
  limit = rules.rebate.income_limit
  bands = bands_of(rules)
  var first_thresholds = [Int.max_value(); usual_bands], first_exacts = first_thresholds
  for i, band in bands[1..].first_items(usual_bands) {
    (first_thresholds[i], first_exacts[i]) = (band.above, band.exact_below)
  }

  Schedule {
    first_thresholds,
    first_exacts,
    bands,
    rebate: rules.rebate.amount,
    rebate_limit: limit,
    rebate_relief_offset: if rules.rebate.has_relief {
      tax.after_rebate(rules, limit) - limit
    } else {
      unlimited
    },
    surcharges: surcharges_of(rules),
    surcharge_threshold: rules.surcharges.first()?.above else unlimited,
    cess: rules.cess,
    round_income: Rounder(rules.round.income),
    round_band_tax: Rounder(rules.round.band_tax),
    round_surcharge: Rounder(rules.round.surcharge),
    round_cess: Rounder(rules.round.cess),
    round_payable: Rounder(rules.round.payable),
    least_tax_without_rebate: tax.after_rebate_relief(rules, limit + 1),
    sure_rise: sure_rise(rules),
  }
}

// Between the thresholds of the rebate and the surcharges, the tax rises at least as fast as it
// does on the bands. So one such stretch has to be long enough to outrun the roundings.
fn sure_rise(rules: Rules) -> Int {
  first_taxed = rules.bands.find_where(band => band.rate > 0) else return unlimited
  least_rate = rules.bands[first_taxed..].map(band => band.rate).min() else panic("it has one")
  if least_rate == 0 { return unlimited }
  enough = ((rules.round.band_tax.unit + rules.round.payable.unit) * full_rate).ceil_div(least_rate)
  (rules.surcharges.size + 2) * (enough + 1) + rules.round.income.unit
}

fn bands_of(rules: Rules) -> List<Band> {
  var bands: List<Band> = [Band { above: 0, rate: 0, exact_below: 0 }]
  for i, step in rules.bands {
    exact_below = bands[i].exact_below + (step.above - bands[i].above) * bands[i].rate
    bands.push(Band { above: step.above, rate: step.rate, exact_below })
  }

  bands
}

fn surcharges_of(rules: Rules) -> List<Surcharge> {
  var surcharges = List<Surcharge>(), relief_offset = unlimited
  for step in rules.surcharges {
    if rules.has_surcharge_relief {
      relief_offset = min(relief_offset, tax.after_surcharge(rules, step.above) - step.above)
    }

    least_tax = tax.after_surcharge_relief(rules, step.above + 1)
    surcharges.push(Surcharge { above: step.above, rate: step.rate, relief_offset, least_tax })
  }

  surcharges
}

// Returns how many of the scheme's bands the income reaches.
inline fn Schedule.bands_reached(self, income: Int) -> Size {
  count = count_below(@first_thresholds, income)
  if count < usual_bands { count } else { @bands.partition_point(band => band.above < income) - 1 }
}

inline fn count_below(amounts: [Int; usual_bands], limit: Int) -> Size {
  var bits: u8 = 0
  for k in 0..usual_bands {
    bits |= if amounts[k] < limit { u8(1) << k } else { 0 }
  }

  bits.count_ones()
}

// Fills in every line of the working but the first two, which it's given. Also returns how many
// bands the income reaches.
pub inline fn Schedule.work_out(self, profit: Int, deductions: Int, net: Int) -> (Working, Size) {
  income = @round_income.of_rupees(max(net, 0))
  reached = @bands_reached(income)
  band = @bands[reached]
  band_tax = @round_band_tax.of_exact(band.exact_below + (income - band.above) * band.rate)

  has_rebate = income <= @rebate_limit
  rebated = max(band_tax - Int(has_rebate) * @rebate, 0)
  before_surcharge =
    min(rebated, income + if has_rebate { unlimited } else { @rebate_relief_offset })

  var surcharged = before_surcharge, before_cess = before_surcharge
  if income > @surcharge_threshold {
    var passed: Size = 1
    while passed < @surcharges.size and income > @surcharges[passed].above { passed += 1 }
    step = @surcharges[passed - 1]
    surcharged += @round_surcharge.of_exact(before_surcharge * step.rate)
    before_cess = min(surcharged, income + step.relief_offset)
  }

  cess = @round_cess.of_exact(before_cess * @cess)
  working = Working {
    profit,
    deductions,
    income,
    band_tax,
    rebate: band_tax - rebated,
    rebate_relief: rebated - before_surcharge,
    surcharge: surcharged - before_surcharge,
    surcharge_relief: surcharged - before_cess,
    cess,
    payable: @round_payable.of_rupees(before_cess + cess),
  }

  (working, reached)
}

pub inline fn Schedule.payable(self, net: Int) -> Int { @work_out(0, 0, net).0.payable }

// Returns the highest net income on which no more than `payable` is due, or about `unlimited` if
// more is never due. It undoes each step of the calculation, from the last to the first.
pub simd fn Schedule.most_net(self, payable: Amount) -> Int {
  before_cess = @round_cess.most_before_share(@cess, @round_payable.most_rupees(payable))

  var passed: Size = 0
  while passed < @surcharges.size and @surcharges[passed].least_tax <= before_cess { passed += 1 }
  var before_surcharge = before_cess, by_relief = 0
  if passed > 0 {
    step = @surcharges[passed - 1]
    before_surcharge = @round_surcharge.most_before_share(step.rate, before_cess)
    by_relief = before_cess - step.relief_offset
  }

  income = max(@most_income(before_surcharge), by_relief)
  @round_income.most_rupees(min(income, @surcharges.get(passed)?.above else unlimited))
}

inline fn Schedule.most_income(self, before_surcharge: Amount) -> Int {
  has_rebate = before_surcharge < @least_tax_without_rebate
  exact = @round_band_tax.most_exact(before_surcharge + Int(has_rebate) * @rebate)

  // A band with no rate is passed over unless it's the last, as the next begins at the same tax.
  var reached = count_below(@first_exacts, exact + 1)
  if reached == usual_bands {
    reached = @bands.partition_point(band => band.exact_below <= exact) - 1
  }

  band = @bands[reached]
  income = if band.rate == 0 {
    unlimited
  } else {
    band.above + (exact - band.exact_below) / band.rate
  }

  if has_rebate {
    min(income, @rebate_limit)
  } else {
    max(income, before_surcharge - @rebate_relief_offset)
  }
}
