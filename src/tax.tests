// The expected amounts were worked out by hand.
import ./money { Figure, Rounding }
import ./rules { Roundings, Step }
import ./samples { lakh, new_regime }

fn on_income(rules: Rules, income: Figure) -> Working {
  work_out(rules, Figures { turnover: income })
}

fn new_regime_tax(income: Figure) -> Int { on_income(new_regime(), income).payable }

test new_regime_tax {
  0          => 0
  1_200_000  => 0
  1_200_004  => 0  // The income rounds down to the rebate's limit.
  1_200_005  => 10
  1_210_000  => 10_400  // Relief holds 61,500 down to 10,000.
  1_275_000  => 74_100  // Relief has run out.
  2_400_000  => 312_000
  5_000_000  => 1_123_200
  5_010_000  => 1_133_600  // 10,80,000 at the threshold, and the 10,000 above it
  6_000_000  => 1_578_720
  10_001_000 => 2_952_560  // 28,38,000 at the threshold, and the 1,000 above it
  30_000_000 => 11_154_000
}

test "every line of a working with surcharge relief" {
  expect on_income(new_regime(), 5_010_000) == Working {
    profit: 5_010_000,
    unused_loss: 0,
    deductions: 0,
    income_rounding: 0,
    income: 5_010_000,
    band_tax: 1_083_000,
    rebate: 0,
    rebate_relief: 0,
    surcharge: 108_300,
    surcharge_relief: 101_300,
    cess: 43_600,
    tax_rounding: 0,
    payable: 1_133_600,
  }
}

test "without relief, a threshold is a cliff" {
  var rules = new_regime()
  rules.rebate.has_relief = false
  rules.has_surcharge_relief = false
  expect on_income(rules, 1_200_010).payable == 62_400
  expect on_income(rules, 5_000_010).payable == 1_235_520
}

test "relief at one threshold carries over to a close second one" {
  rules = Rules {
    bands: [Step { above: 0, rate: 5000 }],
    surcharges: [Step { above: 1000, rate: 1000 }, Step { above: 1010, rate: 2000 }],
    has_surcharge_relief: true,
  }

  expect on_income(rules, 1020).payable == 520
}

test "presumed profit has a rate for cash and one for the rest, and ignores costs" {
  figures = Figures { turnover: 100 * lakh, cash_receipts: 25 * lakh, expenses: 99 * lakh }
  expect work_out(Rules { profit: :presumed(800, 600) }, figures).profit == 650_000
}

test "a loss reduces other income, but not below nothing" {
  figures = Figures { turnover: 1000, cost_of_goods: 900, expenses: 400, other_income: 500 }
  expect work_out(Rules {}, figures) is Working { profit: -300, income: 200, .. }
  expect work_out(Rules {}, Figures { ..figures, other_income: 100 }).income == 0
}

test "the unused loss is what other income doesn't cover, whatever the deductions" {
  (other_income, unused_loss) = each((0, 300), (100, 200), (299, 1), (300, 0), (301, 0))
  figures = Figures { turnover: 100, expenses: 400, other_income, deductions: [50] }
  expect work_out(Rules { caps: [50] }, figures).unused_loss == unused_loss
}

test "each deduction stops at its cap, and all of them at the income" {
  rules = Rules { caps: [150, 0, 25] }
  expect work_out(rules, Figures { turnover: 1000, deductions: [200, 70, 10] }).deductions == 160
  expect work_out(rules, Figures { turnover: 100, deductions: [200, 70, 10] }).deductions == 100
}

test "each step works on the rounded result of the one before" {
  rules = Rules {
    profit: :presumed(0, 1000),
    bands: [Step { above: 0, rate: 1000 }],
    surcharges: [Step { above: 0, rate: 1000 }],
    cess: 400,
    round: Roundings {
      profit: Rounding { direction: :up, unit: 5 },      // 12,340.1 to 12,345
      income: Rounding { unit: 10 },                     // to 12,350
      band_tax: Rounding { direction: :up, unit: 100 },  // 1,235 to 1,300
      surcharge: Rounding { unit: 20 },                  // 130 to 140
      cess: Rounding { direction: :down },               // 57.6 to 57
      payable: Rounding { direction: :down, unit: 2 },   // 1,497 to 1,496
    },
  }

  expect on_income(rules, 123_401)
    is Working { profit: 12_345, income: 12_350, surcharge: 140, cess: 57, payable: 1496, .. }
  expect on_income(rules, 123_401) is Working { income_rounding: 5, tax_rounding: -1, .. }
}
