import sim
import ./money { Figure, max_entered }
import ./rules { Rebate, Rules, Step }
import ./samples { any_amount, any_client_of, any_schemes }

fn half_of_turnover(name: Text, rebate: Rebate) -> Scheme {
  bands: List<Step> = [Step { above: 0, rate: 1000 }]
  Scheme { name, rules: Rules { profit: :presumed(5000, 5000), bands, rebate } }
}

// The rival saves 6,000 on a turnover from 2,00,001 to 2,00,006, and nothing anywhere else.
fn narrow_gap() -> List<Scheme> {
  [
    half_of_turnover("Mine", Rebate { amount: 10_000, income_limit: 100_000 }),
    half_of_turnover("Rival", Rebate { amount: 6000, income_limit: 100_003 }),
  ]
}

fn shop(turnover: Figure) -> Client {
  Client { name: "Shop", present_scheme: 0, figures: Figures { turnover } }
}

test "the first rupee at which a decision fails ends its range, whoever came before" {
  all = narrow_gap()
  var findings = Findings(Rulebook { schemes: all }, 50)
  for (turnover, worth, range) in [
    (150_000, 5999, Span { from: 75_000, to: 200_000 }),
    (250_000, 5999, Span { from: 200_007, to: 375_000 }),
    (250_000, 6000, Span { from: 125_000, to: 375_000 }),
    (200_000, 0, Span { from: 100_000, to: 200_000 }),
  ] {
    findings.calculate(all, plan.for_schemes(all), shop(turnover), worth)
    expect findings.decision.action == :keep
    expect findings.turnover == range
  }
}

test "at a real shop's size, each end is confirmed and no outcome before it disagrees" (
  _seed: u32,
) {
  all = any_schemes(3_000_000)
  client = any_client_of(all, 3_000_000)
  var findings = Findings(Rulebook { deductions: ["a", "b"], schemes: all }, 10)
  findings.calculate(all, plan.for_schemes(all), client, any_amount(sim.one_of([500, 500_000])))
  now = client.figures.turnover
  expect findings.turnovers_searched == Span { from: now - now / 10, to: now + now / 10 }
  for (lever, range) in [
    (Lever.turnover, findings.turnover),
    (Lever.deduction(0), findings.deductions[0]),
    (Lever.deduction(1), findings.deductions[1]),
  ] {
    // No cap is above 30 lakh, so nothing changes past that.
    (from, to) = (range.from, if range.to == max_entered { 3_000_000 } else { range.to })
    for i in 0..=20 {
      figures = client.figures.moved(lever, from + (to - from) * i / 20)
      expect findings.decision.stands_in(compare_plainly(all, client, figures))
    }
  }
}
