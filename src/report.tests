import sim
import ./advice { compare_plainly }
import ./figures { Figures, Lever }
import ./money { Rounding, full_rate, max_entered }
import ./plain_report
import ./plain_summary
import ./rules { Roundings, Rules, Step }
import ./samples {
  any_amount, any_client_of, any_schemes, book_of, example_schemes, lakh, new_regime, printed,
}
import ./scheme_file
import ./schemes { Scheme, TurnoverLimit }

const home_loan_copies = """
  scheme: New regime with a home loan, books
  like: New regime, books
  allows: home loan up to 2,00,000
  scheme: New regime with a home loan, presumptive
  like: New regime, presumptive
  allows: home loan up to 2,00,000
  """

fn expect_plain_report(book: Rulebook, clients: [Client], spread: Spread, unit: Unit = 1) {
  expect printed(book, clients, spread, :full(unit))
    == clients.map(client => plain_report.for_client(book, client, spread, unit)).join("")
}

test "the report is the plain one, under any schemes" (spread: Spread, count: u8) {
  var schemes = any_schemes(1500)
  if count % 8 == 0 {
    while schemes.size < 10 { schemes.append(any_schemes(1500)) }
  }

  for edit scheme in schemes {
    scheme.name = sim.one_of(["A", "नई व्यवस्था", "新制度", "Long ".repeat(20) + "name"])
  }

  book = book_of(schemes)
  expect_plain_report(book, List.filled_by(count % 4, _ => any_client_of(schemes, 1500)), spread)
}

// Each number of digits is about as likely as any other.
fn any_length(most: Int) -> Int { Sim.below(min(Int(10).pow(Sim.below(12)), most) + 1) }

test "the report is the plain one, for amounts of every length" (spread: Spread, _seed: u32) {
  turnover = any_length(max_entered)
  figures = Figures {
    turnover,
    cash_receipts: any_length(turnover),
    cost_of_goods: any_length(max_entered),
    expenses: any_length(max_entered),
    other_income: any_length(max_entered),
    deductions: List.filled_by(4, _ => any_length(max_entered)),
  }

  // The plain search can't get through crores of rupees where two schemes' taxes rise side by side.
  // So for large amounts, each scheme has a cess of its own.
  var book = scheme_file.parse(example_schemes)
  if turnover + figures.other_income > 1_000_000 {
    for i in 0..book.schemes.size { book.schemes[i].rules.cess += 500 * i }
  }

  expect_plain_report(book, [Client { name: "Shop", tags: any_tags(), figures }], spread)
}

// These schemes share a cess, and their taxes rise side by side all through the search. It's the
// other income that's large, so the plain search can try each rupee of the turnover.
test "the report is the plain one, where large taxes tie" (_seed: u32) {
  rules = Rules { ..new_regime(), caps: [400] }
  last_band = Step { above: 24 * lakh + 1, rate: 3000 }
  twin = Rules { ..rules, bands: rules.bands + [last_band] }
  var all: List<Rules> = [
    rules,
    twin,
    Rules { ..twin, caps: [sim.one_of([0, 399, 401])] },
    Rules { ..rules, round: Roundings { ..rules.round, cess: Rounding { direction: :up } } },
  ]

  all.swap(0, Sim.below(all.size))
  all.truncate(2 + Sim.below(3))
  near = sim.one_of([
    12 * lakh,
    50 * lakh,
    200 * lakh,
    max_entered,
    10 * lakh + Sim.below(max_entered / 2),
  ])
  figures = Figures {
    turnover: 1000 + Sim.below(500),
    other_income: near - Sim.below(2500),
    deductions: [Sim.below(500)],
  }

  book = Rulebook {
    deductions: ["80C"],
    schemes: all.map(each => Scheme { name: "Tied", rules: each }),
  }

  expect_plain_report(book, [Client { name: "Shop", figures }], 100)
}

// Everyone is resident, and some are seniors or have opted out.
fn any_tags() -> List<Size> {
  var tags: List<Size> = [0]
  if Sim.below(4) == 0 { tags.push(1) }
  if Sim.below(4) == 0 { tags.push(2) }
  tags
}

// The plain search is slow where a copy costs the same as its original, so these shopkeepers claim
// enough of a home loan to keep the two apart.
fn any_shopkeeper() -> Client {
  turnover = 2_000_000 + Sim.below(30_000_000)
  figures = Figures {
    turnover,
    cash_receipts: Sim.below(turnover / sim.one_of([1, 10])),
    cost_of_goods: turnover * (650 + Sim.below(230)) / 1000,
    expenses: turnover * (30 + Sim.below(70)) / 1000,
    other_income: Sim.below(400_000),
    deductions: [
      Sim.below(200_000),
      Sim.below(60_000),
      20_000 + Sim.below(200_000),
      Sim.below(900_000),
    ],
  }

  Client { name: "Shop", tags: any_tags(), figures }
}

fn example_book(has_copies: Bool) -> Rulebook {
  scheme_file.parse(example_schemes + if has_copies { home_loan_copies } else { "" })
}

test "the report is the plain one, for shopkeepers" (has_copies: Bool, _seed: u32) {
  expect_plain_report(example_book(has_copies), [any_shopkeeper()], 50)
}

fn any_unit(most: Int) -> Unit {
  sim.one_of([2, 10, 1 + Sim.below(most / 10), 1 + Sim.below(most), max_entered])
}

test "in round figures, the report is the plain one, under any schemes" (
  spread: Spread,
  _seed: u32,
) {
  schemes = any_schemes(1500)
  book = book_of(schemes)
  expect_plain_report(
    book,
    List.filled_by(3, _ => any_client_of(schemes, 1500)),
    spread,
    any_unit(1500),
  )
}

test "in round figures, the report is the plain one, for shopkeepers" (spread: Spread, _seed: u32) {
  unit = sim.one_of([1000, 25_000, lakh, 10 * lakh, 100 * lakh])
  expect_plain_report(example_book(false), [any_shopkeeper()], spread, unit)
}

// Returns a line of the report with no digits after "holds from", and the amounts that were there.
fn without_ends(line: Str) -> (Text, List<Entered>) {
  (opening, some(ends)) = line.cut_text(" the advice holds from ") else return (line, [])
  words = ends.trim_suffix(".").words().list()
  wording = words.filter(word => not word.starts_with("₹")).join(" ")
  ("{opening} {wording}", words.filter_map(word => money.parse_amount(word)))
}

test "round figures change only the ends, and the advice holds all the way to each" (
  spread: Spread,
  _seed: u32,
) {
  schemes = any_schemes(600)
  book = book_of(schemes)
  client = any_client_of(schemes, 600)
  exact = printed(book, [client], spread)
  rounded = printed(book, [client], spread, :full(any_unit(600)))
  expect rounded.lines().map(line => without_ends(line).0)
    == exact.lines().map(line => without_ends(line).0)

  today = compare_plainly(schemes, client, client.figures).advice
  ranges = rounded.lines().filter(line => line.contains(", now ₹"))
  for i, lever in [Lever.turnover, :deduction(0), :deduction(1)] {
    now = client.figures.value_of(lever)
    for end in without_ends(ranges[i]).1 {
      for value in min(now, end)..=max(now, end) {
        expect compare_plainly(schemes, client, client.figures.moved(lever, value)).advice == today
      }
    }
  }
}

test "every range in the note has today's figure in it" (spread: Spread, _seed: u32) {
  schemes = any_schemes(600)
  book = book_of(schemes)
  clients = List.filled_by(3, _ => any_client_of(schemes, 600))
  for line in printed(book, clients, spread, :full(sim.one_of([1, any_unit(600)]))).lines() {
    (_, some(rest)) = line.cut_text(", now ") else continue
    now = money.parse_amount(rest.cut(':').0) else panic("the line gives today's figure")
    ends = without_ends(line).1
    if ends.get(0) is some(from) { expect from <= now }
    if ends.get(1) is some(to) { expect now <= to }
  }
}

// Returns the rest of the report's line that starts in this way.
fn line_after(report: Str, opening: Str) -> Text? {
  "{(try report.cut_text("\n{opening}").1).cut('\n').0}"
}

fn limit_in(term: Str) -> TurnoverLimit? {
  (amount, share) = (try term.strip_prefix("at most ")).cut_text(" if cash is at most ")
  TurnoverLimit {
    up_to: try money.parse_amount(amount),
    max_cash_share: try money.parse_rate(share else "100%"),
  }
}

test "the note has every limit of the advised scheme, and never understates cash" (
  spread: Spread,
  _seed: u32,
) {
  var schemes = any_schemes(600)
  for edit scheme in schemes {
    scheme.turnover_limits = List.filled_by(sim.one_of([0, 1, 2, 3, 12]), _ => {
      TurnoverLimit {
        up_to: any_amount(sim.one_of([600, max_entered])),
        max_cash_share: any_amount(full_rate),
      }
    })
  }

  book = book_of(schemes)
  client = any_client_of(schemes, 600)
  entered = client.figures
  report = printed(book, [client], spread, :full(sim.one_of([1, any_unit(600)])))
  advised = compare_plainly(schemes, client, entered).advice else {
    expect not report.contains("needs turnover") and not report.contains("Cash is")
    return
  }

  limits = schemes[advised].turnover_limits
  terms = line_after(report, "  #{advised + 1} needs turnover of ") else ""
  expect terms.trim_suffix(".").split_text(", or ").filter_map(term => limit_in(term)) == limits

  cash_line = line_after(report, "  Cash is ")
  expect (cash_line is not none)
    == (entered.turnover > 0 and limits.any(limit => limit.max_cash_share < full_rate))
  if cash_line is some(line) {
    share = money.parse_rate(line.cut(' ').0) else panic("the line starts with a rate")
    expect 0 <= share * entered.turnover - entered.cash_receipts * full_rate < entered.turnover
  }
}

test "a loss under the table is the most in the whole spread, or is said not to be" (
  spread: Spread,
  _seed: u32,
) {
  schemes = any_schemes(600)
  book = book_of(schemes)
  client = any_client_of(schemes, 600)
  advised = compare_plainly(schemes, client, client.figures).advice else return
  line = line_after(printed(book, [client], spread), "#{advised + 1} is the advice in ")
    else panic("there's advice")
  amounts = line.words().filter(word => word.starts_with("₹"))
  stated = amounts.filter_map(word => money.parse_amount(word)).first() else return

  now = client.figures.turnover
  for turnover in now - now * spread / 100..=now + now * spread / 100 {
    outcome = compare_plainly(schemes, client, client.figures.with_turnover(turnover))
    if outcome.taxes[advised] is some(tax) and outcome.best() is some((_, lowest)) {
      expect tax - lowest <= stated or line.contains("may be wider")
    }
  }
}

fn expect_plain_summary(book: Rulebook, clients: [Client], spread: Spread, worth: Entered) {
  expect printed(book, clients, spread, :summary(worth))
    == clients.map(client => plain_summary.for_client(book, client, spread, worth)).join("")
}

test "the summary is the plain one, under any schemes" (spread: Spread, _seed: u32) {
  var schemes = any_schemes(1500)
  for edit scheme in schemes { scheme.name = sim.one_of(["A", "a, b", "\"नई\" व्यवस्था"]) }
  clients = List.filled_by(3, _ => {
    Client { ..any_client_of(schemes, 1500), name: sim.one_of(["A B", "A,", "\"", "=1;'"]) }
  })

  book = book_of(schemes)
  expect_plain_summary(book, clients, spread, any_amount(sim.one_of([3, 100, 1500, max_entered])))
}

test "the summary is the plain one, for shopkeepers" (has_copies: Bool, _seed: u32) {
  book = example_book(has_copies)
  client = Client { ..any_shopkeeper(), present_scheme: Sim.below(book.schemes.size) }
  expect_plain_summary(book, [client], 50, sim.one_of([0, 10, 5000, 25_000, 200_000]))
}
