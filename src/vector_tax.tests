import ./figures { Figures }
import ./money { Direction, Rounding, RoundingUnit, max_entered, max_figure }
import ./rules { Roundings, Rules, Step }
import ./samples { any_figures, any_rules, new_regime }
import ./schemes { Scheme }
import ./tax

table Scale | most: Int {
  tiny      | 60
  shop      | 30_000_000
  largest   | max_entered
}

fn expect_plain_amounts(rules: Rules, all: [Figures]) {
  prepared = plan.for_schemes([Scheme { name: "Any", rules }])[0]
  for group in all.chunks(lanes) {
    var trade = Block(group[0], [0; lanes])
    for k, each in group {
      trade.turnover[k] = F64(each.turnover)
      trade.cash_receipts[k] = F64(each.cash_receipts)
      trade.costs[k] = F64(each.trade().costs)
    }

    var net = prepared.lanes.net(trade, 0)
    for k, each in group {
      net[k] += F64(each.other_income - prepared.allowed(each.deductions))
    }

    taxes = prepared.lanes.payable(net)
    for k, each in group { expect taxes[k] == F64(tax.work_out(rules, each).payable) }
  }
}

test "the lanes match the plain calculation, however many are in use" (scale: Scale, count: u8) {
  expect_plain_amounts(
    any_rules(scale.most),
    List.filled_by(count % 40, _ => any_figures(scale.most)),
  )
}

test "the lanes match on both sides of every threshold" (scale: Scale, _seed: u16) {
  drawn = any_rules(scale.most)
  rules = Rules { ..drawn, profit: :books }
  thresholds =
    (rules.bands + rules.surcharges).map(step => step.above) + [rules.rebate.income_limit]
  for threshold in thresholds {
    expect_plain_amounts(rules, List.filled_by(16, k => {
      Figures { turnover: max(threshold - 7, 0) + k, deductions: [0, 0] }
    }))
  }
}

test "the lanes match around the new regime's reliefs" {
  start = each(1_199_990, 1_270_570, 4_999_990, 9_999_990, 19_999_990)
  expect_plain_amounts(new_regime(), List.filled_by(40, k => Figures { turnover: start + k }))
}

test "the lanes match at the largest figures and rates" {
  rounding = Rounding { direction: each(Direction.all), unit: each(1, 7, 999, 1000) }
  steps = [Step { above: 0, rate: each(9999, full_rate) }]
  rules = Rules {
    bands: steps,
    surcharges: steps,
    cess: steps[0].rate,
    round: Roundings { band_tax: rounding, surcharge: rounding, cess: rounding, payable: rounding },
  }

  expect_plain_amounts(rules, List.filled_by(32, k => {
    Figures { turnover: max_figure - k, other_income: max_figure }
  }))
}

// A reciprocal that was slightly off would show just where the rounded amount steps up.
test "rounding by a reciprocal is exact beside each step" (
  direction: Direction,
  unit: RoundingUnit,
  fraction: u32,
) {
  rounding = Rounding { direction, unit }
  step = unit * full_rate
  multiple = (1_000_000_000_000_000 - Int(fraction) * 232_000) / step * step
  for exact in [multiple, multiple + step / 2] {
    for near in exact - 1..=exact + 1 {
      expect for_exact(Rounder(rounding)).of(F64(near)) == F64(rounding.of_exact(near))
      rupees = exact / full_rate + near - exact
      expect for_rupees(Rounder(rounding)).of(F64(rupees)) == F64(rounding.of_rupees(rupees))
    }
  }
}
