import sim
import ./figures { Figures }
import ./money { max_entered, max_figure }
import ./rules { Roundings }
import ./samples { any_amount, any_rules, new_regime }

fn plain_working(rules: Rules, net: Int) -> Working {
  other_income = min(net, max_figure)
  tax.work_out(
    Rules {
      ..rules,
      profit: :books,
      caps: [],
      round: Roundings { ..rules.round, profit: money.Rounding {} },
    },
    Figures { turnover: net - other_income, other_income },
  )
}

// Returns incomes all over the range, and on both sides of each threshold.
fn any_incomes(rules: Rules, most: Int) -> List<Int> {
  thresholds =
    (rules.bands + rules.surcharges).map(step => step.above) + [rules.rebate.income_limit]
  var incomes = List.filled_by(12, _ => any_amount(4 * most))
  for threshold in thresholds {
    for near in [-1, 0, 1, Sim.below(2000), Sim.below(most / 20)] {
      incomes.push(max(threshold + near, 0))
    }
  }

  incomes
}

test "every line matches the plain calculation" (_seed: u32) {
  most = sim.one_of([60, 5000, 30_000_000, max_entered])
  rules = any_rules(most)
  schedule = Schedule(rules)
  for net in any_incomes(rules, most) {
    plain = plain_working(rules, net)
    expect schedule.work_out(plain.profit, net - plain.profit, 0)
      == (plain, rules.bands.count(band => band.above < plain.income))
  }

  expect schedule.payable(-any_amount(most)) == 0
}

test "the most that can be earned for a tax is found to the rupee" (_seed: u32) {
  most = sim.one_of([60, 5000, 30_000_000, max_entered])
  rules = any_rules(most)
  schedule = Schedule(rules)
  for net in any_incomes(rules, most) {
    due = plain_working(rules, net).payable
    for payable in [max(due - 1, 0), due, due + 1] {
      highest = schedule.most_net(payable)
      expect plain_working(rules, min(highest, 2 * max_figure)).payable <= payable
      if highest < 2 * max_figure { expect plain_working(rules, highest + 1).payable > payable }
    }
  }
}

test "once there's any tax, a sure rise in income adds to it" (_seed: u32) {
  most = sim.one_of([5000, 100_000, 30_000_000])
  rules = any_rules(most)
  rise = Schedule(rules).sure_rise
  if rise == unlimited { return }
  for net in any_incomes(rules, most) {
    for low in [net, max(net - rise / 2, 0), max(net - rise, 0)] {
      due = plain_working(rules, low).payable
      expect due == 0 or plain_working(rules, low + rise).payable > due
    }
  }
}

expect Schedule(new_regime()).most_net(0) == 1_200_004
