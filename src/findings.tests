import ./rules { Rebate, Rules, Step }

fn half_of_turnover(name: Text, rebate: Rebate) -> Scheme {
  bands: List<Step> = [Step { above: 0, rate: 1000 }]
  Scheme { name, rules: Rules { profit: :presumed(5000, 5000), bands, rebate } }
}

// The rival saves 6,000 on a turnover from 2,00,001 to 2,00,006, and nothing anywhere else.
fn narrow_gap() -> List<Scheme> {
  [
    half_of_turnover("Mine", Rebate { amount: 10_000, income_limit: 100_000 }),
    half_of_turnover("Rival", Rebate { amount: 6000, income_limit: 100_003 }),
  ]
}

fn shop(turnover: Figure) -> Client {
  Client { name: "Shop", present_scheme: 0, figures: Figures { turnover } }
}

test "the first rupee at which a decision fails ends its range, whoever came before" {
  all = narrow_gap()
  var findings = Findings(Rulebook { schemes: all }, 50)
  for (turnover, worth, range) in [
    (150_000, 5999, Range { to: 200_000 }),
    (250_000, 5999, Range { from: 200_007 }),
    (250_000, 6000, Range {}),
    (200_000, 0, Range { to: 200_000 }),
  ] {
    findings.calculate(all, plan.for_schemes(all), shop(turnover), worth)
    expect findings.decision.action == :keep
    expect findings.turnover == range
  }
}
