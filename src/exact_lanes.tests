// The proofs about the table and the search rest on these. Each tests one part of `is_exact`, out
// to the ends of its ranges, with tax.stet standing in for the formula that it's proved to follow.
import sim
import ./money { Rounding }
import ./rules { Roundings, Rules }
import ./samples { any_amount, any_figures, any_rules }
import ./schemes { Scheme }
import ./tax

fn any_scale() -> Int { sim.one_of([60, 5000, 30_000_000, max_entered, max_entered]) }

fn plan_for(rules: Rules) -> Plan { plan.for_schemes([Scheme { name: "Any", rules }])[0] }

test "the lanes have the exact profit at any turnover, plus any rest" (_seed: u32) {
  most = any_scale()
  (rules, entered) = (any_rules(most), any_figures(most))
  var turnovers = [0; lanes]
  for k in 0..lanes { turnovers[k] = any_amount(2 * entered.turnover) }
  for rest in [0, any_amount(max_figure), -any_amount(most), -any_amount(unlimited)] {
    nets = plan_for(rules).lanes.net(Block(entered, turnovers), rest)
    for k, turnover in turnovers {
      expect nets[k] == F64(tax.work_out(rules, entered.with_turnover(turnover)).profit + rest)
    }
  }
}

// The profit is rounded up, so that it can pass the largest figure.
fn plain_tax(rules: Rules, net: Int) -> Int {
  if net <= 0 { return 0 }
  other_income = min(net, max_figure)
  profit = net - other_income
  unit = if profit > max_figure { 999 } else { 1 }
  round = Roundings { ..rules.round, profit: Rounding { direction: :up, unit } }
  figures = Figures { turnover: min(profit, max_figure), other_income }
  tax.work_out(Rules { ..rules, profit: :books, caps: [], round }, figures).payable
}

test "the lanes have the exact tax on any net income" (_seed: u32) {
  most = any_scale()
  rules = any_rules(most)
  var nets = [0; lanes], row = [0.0; lanes]
  for k in 0..lanes { nets[k] = any_amount(4 * most) }
  (nets[0], nets[1]) = (-any_amount(2 * unlimited), max_figure + Int(max_figure).round_up(999))
  for k in 0..lanes { row[k] = F64(nets[k]) }
  taxes = plan_for(rules).lanes.payable(row)
  for k, net in nets { expect taxes[k] == F64(plain_tax(rules, net)) }
}

test "a whole number is read back from its lane" (_seed: u32) {
  var amounts = [0; lanes], row = [0.0; lanes]
  for k in 1..lanes { amounts[k] = any_amount((1 << Sim.below(51)) - 1) }
  for k in 0..lanes { row[k] = F64(amounts[k]) }
  row[0] = sim.one_of([0.0, -0.0])
  expect block.whole_row(row) == amounts
}
