import ./advice { compare_plainly }
import ./clients { Client }
import ./decision { Decision }
import ./rules { Rules, Step }
import ./samples { any_client, any_schemes, standing_of, study_of }
import ./schemes { Scheme }

// The first scheme's tax passes the second's, which is 100, when the turnover passes 1,100.
const pair: List<Scheme> = [
  Scheme { name: "Rising", rules: Rules { bands: [Step { above: 1000, rate: 10_000 }] } },
  Scheme {
    name: "Fixed",
    rules: Rules { bands: [Step { above: 0, rate: 10_000 }, Step { above: 100, rate: 0 }] },
  },
]

const shop = Client { name: "Shop", figures: Figures { turnover: 900 } }

fn confirmed(
  schemes: [Scheme],
  client: Client,
  lever: Lever,
  changes_at: Figure,
  goal: Goal = :advice,
) -> Switch? {
  (plans, today) = (plan.for_schemes(schemes), standing_of(schemes, client))
  var switch = Switch(schemes.size)
  if switch.confirm(plans, client.figures, today, goal, lever, changes_at) { switch } else { none }
}

test "a true switching point is confirmed, with the tax on both sides" {
  switch = confirmed(pair, shop, :turnover, 1101) else panic("it's confirmed")
  expect switch.holds_at == 1100
  expect switch.before.taxes == [some(100), some(100)]
  expect switch.after.taxes == [some(101), some(100)]
}

test "a point that's early, late, backwards or no move at all isn't confirmed" {
  expect confirmed(pair, shop, :turnover, each(1100, 1102, 899, 900)) is none
  expect confirmed(pair, Client { ..shop, figures: Figures { turnover: 1200 } }, :turnover, 1101)
    is none
}

test "the end of a decision is confirmed only where the saving passes what it's worth" {
  kept = Goal.decision(Decision { action: :keep, scheme: 0, worth: 50 })
  expect confirmed(pair, shop, :turnover, 1151, kept)?.holds_at == 1150
  expect confirmed(pair, shop, :turnover, each(1101, 1150, 1152, 900), kept) is none
}

test "at a real shop's size, each point is confirmed and no outcome before it disagrees" (
  _seed: u32,
) {
  schemes = any_schemes(3_000_000)
  client = any_client(3_000_000)
  today = compare_plainly(schemes, client, client.figures)
  study = study_of(schemes, client, 10)
  for (lever, headroom, way, furthest) in [
    (Lever.turnover, study.turnover, -1, study.grid.turnover(0)),
    (Lever.turnover, study.turnover, 1, study.grid.turnover(10)),
    (Lever.deduction(0), study.deductions[0], -1, 0),
    (Lever.deduction(1), study.deductions[1], 1, 3_000_000),
  ] {
    start = client.figures.value_of(lever)
    var holds_to = furthest
    if headroom.exact.ends_at_change(way, headroom.searched) {
      changes_at = headroom.exact.end(way) + way
      holds_to =
        (confirmed(schemes, client, lever, changes_at) else panic("it's confirmed")).holds_at
    }

    for i in 1..=20 {
      figures = client.figures.moved(lever, start + (holds_to - start) * i / 20)
      expect compare_plainly(schemes, client, figures).advice == today.advice
    }
  }
}
