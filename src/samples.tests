// The rules, figures and setup that several modules' tests share.
import sim
import ./clients { Client }
import ./figures { Figures }
import ./money { Direction, Rate, Rounding }
import ./outcomes { Spread }
import ./page { Page }
import ./plan
import ./report { Form, Report }
import ./rules { Rebate, Roundings, Rules, Step }
import ./schemes { Rulebook, Scheme, TurnoverLimit }
import ./standing { Standing }
import ./study { Study }

pub const lakh = 100_000

pub const example_schemes: Str = embed "../examples/schemes.txt"

// These are the columns that every clients file needs.
pub const header = "name,tags,turnover,cash receipts,cost of goods,expenses,other income"

// India's new regime for 2025-26, whose worked examples are widely published.
pub fn new_regime() -> Rules {
  Rules {
    bands: List.filled_by(6, i => Step { above: 4 * lakh * (i + 1), rate: 500 * (i + 1) }),
    rebate: Rebate { amount: 60_000, income_limit: 12 * lakh, has_relief: true },
    surcharges: [
      Step { above: 50 * lakh, rate: 1000 },
      Step { above: 100 * lakh, rate: 1500 },
      Step { above: 200 * lakh, rate: 2500 },
    ],
    has_surcharge_relief: true,
    cess: 400,
    round: Roundings { income: Rounding { unit: 10 }, payable: Rounding { unit: 10 } },
  }
}

// The generators below draw amounts up to `most`, and favor the ends of each range.
pub fn any_amount(most: Int) -> Int {
  match Sim.below(8) {
    0 => 0
    1 => most
    2 | 3 => Sim.below(most / 4 + 1)
    else => Sim.below(most + 1)
  }
}

fn any_rate() -> Rate {
  if Sim.below(2) == 0 { any_amount(10_000) } else { 500 * Sim.below(8) }
}

fn any_rounding() -> Rounding {
  Rounding {
    direction: sim.one_of(Direction.all),
    unit: sim.one_of([1, 1, 1, 10, 10, 3, 49, 1000]),
  }
}

fn any_thresholds(most: Int) -> List<Int> {
  var thresholds =
    List.filled_by(Sim.below(sim.one_of([5, 5, 5, 24])), _ => any_amount(most)).sorted()
  thresholds.dedup()
  thresholds
}

// The rules and figures both have two deductions.
pub fn any_rules(most: Int) -> Rules {
  thresholds = any_thresholds(most)
  rates = thresholds.map(_ => any_rate()).sorted()
  Rules {
    profit: if Sim.below(2) == 0 { :books } else { :presumed(any_rate(), any_rate()) },
    caps: [any_amount(most / 4), any_amount(most)],
    bands: any_thresholds(most).map(above => Step { above, rate: any_rate() }),
    rebate: Rebate {
      amount: any_amount(most / 4),
      income_limit: any_amount(most),
      has_relief: Sim.below(2) == 0,
    },
    surcharges: List.filled_by(rates.size, i => Step { above: thresholds[i], rate: rates[i] }),
    has_surcharge_relief: Sim.below(2) == 0,
    cess: any_rate(),
    round: Roundings {
      profit: any_rounding(),
      income: any_rounding(),
      band_tax: any_rounding(),
      surcharge: any_rounding(),
      cess: any_rounding(),
      payable: any_rounding(),
    },
  }
}

pub fn any_figures(most: Int) -> Figures {
  turnover = any_amount(most)
  Figures {
    turnover,
    cash_receipts: any_amount(turnover),
    cost_of_goods: any_amount(if Sim.below(6) == 0 { most } else { turnover / 2 }),
    expenses: any_amount(most / 4),
    other_income: any_amount(most),
    deductions: [any_amount(most / 4), any_amount(most / 4)],
  }
}

pub fn any_client(most: Int) -> Client {
  Client { name: "Any", tags: if Sim.below(2) == 0 { [0] } else { [] }, figures: any_figures(most) }
}

// Most clients are on one of the schemes, which they may not be able to use.
pub fn any_client_of(schemes: [Scheme], most: Int) -> Client {
  present_scheme = if Sim.below(4) == 0 { none } else { some(Sim.below(schemes.size)) }
  Client { ..any_client(most), present_scheme }
}

// Some schemes are near copies of the first, since close rivals make the advice change most often.
pub fn any_schemes(most: Int) -> List<Scheme> {
  first = any_rules(most)
  List.filled_by(2 + Sim.below(3), i => {
    other = any_rules(most)
    Scheme {
      name: "Scheme {i}",
      requires: if Sim.below(8) == 0 { [0] } else { [] },
      excludes: if Sim.below(8) == 0 { [0] } else { [] },
      turnover_limits: List.filled_by(sim.one_of([0, 0, 1, 2]), _ => {
        TurnoverLimit { up_to: any_amount(most), max_cash_share: sim.one_of([5000, 10_000]) }
      }),
      rules: match Sim.below(5) {
        0 => Rules { ..first, profit: other.profit }
        1 => Rules { ..first, caps: other.caps, rebate: other.rebate }
        2 => Rules { ..first, round: other.round }
        else => other
      },
    }
  })
}

// Declares the one tag and the two deductions that the generators use.
pub fn book_of(schemes: List<Scheme>) -> Rulebook {
  Rulebook { tags: ["a"], deductions: ["80C", "दान"], schemes }
}

pub fn standing_of(schemes: [Scheme], client: Client) -> Standing {
  var standing = Standing(schemes.size)
  standing.assess(schemes, plan.for_schemes(schemes), client)
  standing
}

// The schemes allow as many deductions as the client has.
pub fn study_of(schemes: [Scheme], client: Client, spread: Spread) -> Study {
  var study =
    Study(Rulebook { deductions: client.figures.deductions.map(_ => "any"), schemes }, spread)
  study.calculate(schemes, plan.for_schemes(schemes), client, 1)
  study
}

// Returns what's printed for these clients, who share one desk as they do on a core.
pub fn printed(book: Rulebook, clients: [Client], spread: Spread, form: Form = :full(1)) -> Text {
  var out = Page(0)
  prepared = Report(book, spread, form)
  var desk = prepared.new_desk()
  for client in clients { prepared.write(edit out, client, edit desk) }
  out.text().utf8_lossy()
}
