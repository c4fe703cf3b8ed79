import ./figures { Figures }
import ./outcomes
import ./rules { Rules, Step }
import ./samples { any_client, any_schemes }

// The first scheme's tax passes the second's, which is 100, when the turnover passes 1,100.
const pair: List<Scheme> = [
  Scheme { name: "Rising", rules: Rules { bands: [Step { above: 1000, rate: 10_000 }] } },
  Scheme {
    name: "Fixed",
    rules: Rules { bands: [Step { above: 0, rate: 10_000 }, Step { above: 100, rate: 0 }] },
  },
]

const shop = Client { name: "Shop", figures: Figures { turnover: 900 } }

test "a true switching point is confirmed, with the tax on both sides" {
  switch = confirm(pair, shop, 0, :turnover, 1100, 1101) else panic("it's confirmed")
  expect switch.before.taxes == [some(100), some(100)]
  expect switch.after.taxes == [some(101), some(100)]
}

test "a point that's early, late, backwards or not exact isn't confirmed" {
  (holds_at, changes_at) = each((1099, 1100), (1101, 1102), (1101, 1100), (1099, 1101))
  expect confirm(pair, shop, 0, :turnover, holds_at, changes_at) is none
}

test "at a real shop's size, each point is confirmed and no outcome before it disagrees" (
  _seed: u32,
) {
  schemes = any_schemes(3_000_000)
  client = any_client(3_000_000)
  plans = schemes.map(scheme => Plan(scheme.rules))
  today = compare_plainly(schemes, client, client.figures)
  (lowest, highest) = outcomes.turnover_range(client.figures.turnover, 10)
  for (lever, end) in [(Lever.turnover, lowest), (Lever.turnover, highest), (:deduction(0), 0)] {
    start = client.figures.value_of(lever)
    holds_to = nearest(schemes, plans, client, today, lever, end)?.holds_at else end
    for i in 1..=20 {
      figures = client.figures.moved(lever, start + (holds_to - start) * i / 20)
      expect compare_plainly(schemes, client, figures).advice == today.advice
    }
  }
}
