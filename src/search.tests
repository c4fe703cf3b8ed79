import sim
import ./advice
import ./clients { Client }
import ./decision { Decision }
import ./figures { Lever }
import ./rules { Rebate, Roundings, Rules, Step }
import ./samples {
  any_amount, any_client, any_client_of, any_rules, any_schemes, standing_of, study_of,
}
import ./schemes { Scheme, TurnoverLimit }

fn advice_at(schemes: [Scheme], client: Client, lever: Lever, value: Figure) -> Size? {
  advice.compare_plainly(schemes, client, client.figures.moved(lever, value)).advice
}

// Returns the nearest change from the entered value as far as `end`.
fn found(schemes: [Scheme], client: Client, lever: Lever, end: Figure) -> Figure? {
  study = study_of(schemes, client, 100)
  holds = match lever {
    :turnover => study.turnover.exact
    :deduction(head) => study.deductions[head].exact
  }

  if end < holds.from { holds.from - 1 } else if end > holds.to { holds.to + 1 } else { none }
}

// The model tries every rupee in turn.
fn walked(schemes: [Scheme], client: Client, lever: Lever, end: Figure) -> Figure? {
  var value: Int = client.figures.value_of(lever)
  today = advice_at(schemes, client, lever, value)
  while value != end {
    value += (end - value).sign()
    if advice_at(schemes, client, lever, value) != today { return value }
  }

  none
}

test "the search finds what trying every rupee finds" (_seed: u32) {
  schemes = any_schemes(600)
  client = any_client(600)
  for lever in [Lever.turnover, :deduction(0), :deduction(1)] {
    for end in [0, if lever is :turnover { 2 * client.figures.turnover } else { 600 }] {
      expect found(schemes, client, lever, end) == walked(schemes, client, lever, end)
    }
  }
}

test "the advice holds over a stretch just when it does at every rupee" (_seed: u32) {
  schemes = any_schemes(600)
  client = any_client(600)
  (plans, standing) = (plan.for_schemes(schemes), standing_of(schemes, client))
  holds = List.filled_by(2 * client.figures.turnover + 1, turnover => {
    advice_at(schemes, client, :turnover, turnover) == standing.today.advice
  })

  for _ in 0..20 {
    to = Sim.below(holds.size)
    from = to - any_amount(to)
    expect advice_holds_over(plans, client.figures, standing, from, to)
      == not holds[from..to + 1].has(false)
  }
}

fn flat(rate: u16) -> Rules { Rules { bands: [Step { above: 0, rate }] } }

fn shop(turnover: Figure) -> Client { Client { name: "Shop", figures: Figures { turnover } } }

test "a rival that's better for a single rupee is found from far away" {
  // The rival always costs 100. The usual scheme reaches 101 just at the rival's turnover limit.
  edge = 1_234_567_891
  rival = Scheme {
    name: "Rival",
    turnover_limits: [TurnoverLimit { up_to: edge }],
    rules: Rules { bands: [Step { above: 0, rate: 10_000 }, Step { above: 100, rate: 0 }] },
  }

  usual = Scheme {
    name: "Usual",
    rules: Rules { bands: [Step { above: edge - 101, rate: 10_000 }] },
  }

  expect found([usual, rival], shop(700_000_000), :turnover, 1_400_000_000) == edge
  expect found([usual, rival], shop(max_entered), :turnover, 0) == edge
  expect found([usual, rival], shop(max_entered), :turnover, edge + 1) is none
}

// Each copy differs only in what it allows, and may come before its original or after it.
fn any_near_copies() -> List<Scheme> {
  rules = Rules {
    ..any_rules(300),
    bands: [Step { above: Sim.below(300), rate: 3000 }],
    round: Roundings {},
  }

  List.filled_by(3, _ => {
    Scheme { name: "Copy", rules: Rules { ..rules, caps: [50 * Sim.below(3), 40 * Sim.below(4)] } }
  })
}

test "the search finds what trying every rupee finds, among near copies" (_seed: u32) {
  schemes = any_near_copies()
  client = any_client(600)
  for lever in [Lever.turnover, :deduction(0), :deduction(1)] {
    for end in [0, if lever is :turnover { 2 * client.figures.turnover } else { 600 }] {
      expect found(schemes, client, lever, end) == walked(schemes, client, lever, end)
    }
  }
}

test "a copy that costs the same is ruled out without trying each rupee" {
  original = Scheme { name: "Original", rules: Rules { ..flat(3000), caps: [0] } }
  schemes = [original, Scheme { name: "Copy", rules: Rules { ..original.rules, caps: [200_000] } }]
  client = Client { name: "Shop", figures: Figures { turnover: max_entered, deductions: [0] } }
  expect found(schemes, client, :turnover, each(0, 2 * max_entered)) is none
  expect found(schemes, client, :deduction(0), max_entered) == 2
}

test "a rebate's cliff is found to the rupee" {
  rebate = Rebate { amount: 1_000_000, income_limit: 500_000 }
  schemes = [
    Scheme { name: "Rebate", rules: Rules { ..flat(2000), rebate } },
    Scheme { name: "Flat", rules: flat(1000) },
  ]
  expect found(schemes, shop(400_000), :turnover, 800_000) == 500_001
  expect found(schemes, shop(900_000), :turnover, 0) == 500_000
}

test "the only scheme opening or closing is a change" {
  schemes = [Scheme { name: "Small", turnover_limits: [TurnoverLimit { up_to: 5000 }] }]
  expect found(schemes, shop(4000), :turnover, 8000) == 5001
  expect found(schemes, shop(9000), :turnover, 0) == 5000
}

// The twin always costs the same, but is written differently, so only trying each rupee shows it.
test "a near change is found without first ruling out a rival that ties for 1,000 crore" {
  usual = Scheme { name: "Usual", rules: Rules { ..flat(3000), caps: [max_entered] } }
  bands = [Step { above: 0, rate: 3000 }, Step { above: 1, rate: 3000 }]
  twin = Scheme { name: "Twin", rules: Rules { ..usual.rules, bands } }
  rebate = Rebate { amount: 1, income_limit: max_entered - 5000 }
  rival = Scheme { name: "Rival", rules: Rules { ..usual.rules, rebate } }
  figures = Figures { turnover: max_entered - 4000, deductions: [0] }
  standing = standing_of([usual, twin, rival], Client { name: "Shop", figures })
  var spans = [every_amount]
  in_deductions(plan.for_schemes([usual, twin, rival]), figures, standing, :advice, edit spans)
  expect spans[0].to == 999
}

test "taking the rivals abreast finds what trying every rupee finds" (_seed: u32) {
  schemes = any_schemes(600)
  client = any_client(600)
  plans = plan.for_schemes(schemes)
  standing = standing_of(schemes, client)
  incumbent = standing.today.advice else return
  search = Search { plans, entered: client.figures, standing, goal: :advice, incumbent }
  for lever in [Lever.turnover, :deduction(0), :deduction(1)] {
    highest = if lever is :turnover {
      min(2 * client.figures.turnover, standing.ceilings[incumbent])
    } else {
      600
    }

    for (way, end) in [(-1, 0), (1, max(highest, client.figures.value_of(lever)))] {
      expect search.abreast(lever, way, end) == walked(schemes, client, lever, end)
    }
  }
}

// With little or no patience, the hand-over comes at each stage of the search in turn.
test "running out of patience changes nothing that's found" (_seed: u32) {
  most = sim.one_of([600, 20_000])
  schemes = any_schemes(most)
  client = any_client(most)
  plans = plan.for_schemes(schemes)
  usual = study_of(schemes, client, 100)
  for patience in [u8(0), 1, 2, 255] {
    expect in_turnover(plans, client.figures, usual.standing, usual.grid, :advice, patience)
      == usual.turnover.exact
    var spans = [every_amount; 2]
    in_deductions(plans, client.figures, usual.standing, :advice, edit spans, patience)
    expect spans[..] == usual.deductions.map(headroom => headroom.exact)
  }
}

fn stands(decision: Decision, schemes: [Scheme], client: Client, lever: Lever, at: Figure) -> Bool {
  taxes = advice.compare_plainly(schemes, client, client.figures.moved(lever, at)).taxes
  held = decision.scheme else return taxes.all(tax => tax is none)
  due = taxes[held] else return false
  not taxes.any(tax => tax is some(other) and due - other > decision.worth)
}

// No cap is above 600, so nothing changes past that.
fn expect_walked_decision(schemes: [Scheme], client: Client, worth: Figure) {
  (plans, entered) = (plan.for_schemes(schemes), client.figures)
  study = study_of(schemes, client, 100)
  decided = decision.decide(study.standing.today, client.present_scheme, worth)
  expected = [Lever.turnover, :deduction(0), :deduction(1)].map(lever => {
    now = entered.value_of(lever)
    top = if lever is :turnover { 2 * now } else { 601 }
    failures = List.filled_by(top + 1, at => not stands(decided, schemes, client, lever, at))
    last_searched = if lever is :turnover { top } else { max_entered }
    Span {
      from: failures[..now].find_last_where(has_failed => has_failed).map(at => at + 1) else 0,
      to: failures[now..].find(true).map(rise => now + rise - 1) else last_searched,
    }
  })

  for patience in [u8(0), 1, 2, usual_patience] {
    var spans = [every_amount; 3]
    spans[0] = in_turnover(plans, entered, study.standing, study.grid, :decision(decided), patience)
    in_deductions(plans, entered, study.standing, :decision(decided), edit spans[1..], patience)
    expect spans[..] == expected
  }
}

test "a decision ends where trying every rupee says, however patient the search" (_seed: u32) {
  schemes = any_schemes(600)
  expect_walked_decision(schemes, any_client_of(schemes, 600), any_amount(sim.one_of([3, 60, 600])))
}

test "a decision ends where trying every rupee says, among near copies" (_seed: u32) {
  schemes = any_near_copies()
  expect_walked_decision(schemes, any_client_of(schemes, 600), 3 * Sim.below(14) + Sim.below(2))
}
