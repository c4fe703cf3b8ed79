import sim
import ./money { Rounding, max_figure }
import ./rules { Rebate, Roundings }
import ./samples { example_schemes, new_regime }
import ./schemes { TurnoverLimit }

const opening = "tags: resident\ndeductions: 80C; gifts\nscheme: A\nprofit: books\nbands: none\n"

test "the example's schemes, one of which is like another" {
  book = parse(example_schemes)
  rules = Rules { ..new_regime(), caps: [0, 0, 0, 0] }
  expect book.schemes[0] == Scheme { name: "New regime, books", requires: [0], rules }
  expect book.schemes[1] == Scheme {
    name: "New regime, presumptive",
    requires: [0],
    excludes: [2],
    turnover_limits: [
      TurnoverLimit { up_to: 20_000_000 },
      TurnoverLimit { up_to: 30_000_000, max_cash_share: 500 },
    ],
    rules: Rules { ..rules, profit: :presumed(800, 600) },
  }

  expect book.schemes[2].rules.rebate == Rebate { amount: 12_500, income_limit: 500_000 }
  expect book.schemes[4].excludes.is_empty()
  expect book.schemes[4].rules.caps == [150_000, 50_000, 200_000, max_figure]
}

test "each rounding goes to its own step" {
  text = opening
    + "round profit: up 2\nround income: up 3\nround band tax: up 4\n"
    + "round surcharge: up 5\nround cess: down 6\nround payable: nearest 7\n"
  expect parse(text).schemes[0].rules.round == Roundings {
    profit: Rounding { direction: :up, unit: 2 },
    income: Rounding { direction: :up, unit: 3 },
    band_tax: Rounding { direction: :up, unit: 4 },
    surcharge: Rounding { direction: :up, unit: 5 },
    cess: Rounding { direction: :down, unit: 6 },
    payable: Rounding { unit: 7 },
  }
}

test "a file from Windows, with a deduction that has no cap" {
  text = "\u{feff}{opening}scheme: B\n\tlike : A\nallows: gifts\nprofit: 50%  of turnover\n"
  rules = parse(text.replace("\n", "\r\n")).schemes[1].rules
  expect rules == Rules { profit: :presumed(5000, 5000), caps: [0, max_figure] }
}

test "none clears what a scheme took from another" {
  first = "requires: resident\nrebate: 5 if income is at most 9; with relief\nsurcharge: 1% above 9; with relief\n"
  second = "scheme: B\nlike: A\nrequires: none\nrebate: none\nsurcharge: none\n"
  expect parse(opening + first + second).schemes[1]
    == Scheme { name: "B", rules: Rules { caps: [0, 0] } }
}

test "a mistaken setting is refused at its line" {
  (setting, reason) = each(
    ("cess 4%", "a colon"),
    ("excludes:", "a colon"),
    ("ces: 4%", "no setting called"),
    ("cess: 4", "isn't a rate"),
    ("profit: books", "given twice"),
    ("excludes: residnet", "isn't one of the tags"),
    ("allows: 80D", "isn't one of the deductions"),
    ("allows: 80C; 80C up to 5", "listed twice"),
    ("allows: 80C up to 1,50", "whole number of rupees"),
    ("turnover limit: 5 if cash", "something like"),
    ("rebate: 500", "something like"),
    ("surcharge: with relief", "something like"),
    ("surcharge: 10% above 5; 5% above 9", "can't be lower"),
    ("round cess: nearest 0", "a unit from 1"),
    ("round cess: nearest", "a unit from 1"),
    ("round cess: about 10", "a unit from 1"),
    ("like: A", "first setting"),
    ("scheme: A", "already a scheme"),
    ("scheme: B", "no \"profit\""),
  )
  expect refusal(opening + setting) is some(bad) and bad.line == 6 and bad.message.contains(reason)
}

test "a mistaken file is refused" {
  (text, line, reason) = each(
    ("", 1, "no schemes"),
    ("cess: 4%", 1, "before the first scheme"),
    ("tags: a; none", 1, "can't be a name"),
    ("deductions: a; a", 1, "listed twice"),
    ("scheme: A\nlike: A", 2, "no earlier scheme"),
    ("scheme: A\nprofit: guess", 2, "something like"),
    ("scheme: A\nprofit: books", 1, "no \"bands\""),
    ("scheme: A\nbands: 5% above 9; 10% above 9", 2, "start above"),
  )
  expect refusal(text) is some(bad) and bad.line == line and bad.message.contains(reason)
}

test "a scheme is judged by its tags as they stand after all of its settings" {
  old_regime = "tags: resident; senior\n\nscheme: Old\nrequires: resident\nexcludes: senior\n"
    + "profit: books\nbands: none\n\nscheme: Seniors\nlike: Old\nrequires: resident; senior\n"
  expect refusal(old_regime)
    == BadLine { line: 9, message: "this scheme both requires and excludes \"senior\"" }
  expect refusal(old_regime + "excludes: none") is none

  odd = "tags: resident; audited\nscheme: Plain\nprofit: books\nbands: none\n"
    + "scheme: Odd\nexcludes: resident; audited\nrequires: audited\nprofit: books\nbands: none"
  expect refusal(odd)
    == BadLine { line: 5, message: "this scheme both requires and excludes \"audited\"" }
}

const tag_names: List<Text> = ["resident", "senior", "audited", "opted-out"]

// A scheme's tags as they stand, and the line of its name.
data Drawn { line: Int = 0, requires: List<Text> = [], excludes: List<Text> = [] }

// Each of its lists may be written, copied or left out, and they come in either order.
fn add_any_scheme(edit lines: List<Text>, earlier: [Drawn]) -> Drawn {
  line = lines.size + 1
  lines.push("scheme: {earlier.size}")
  var scheme = Drawn {}
  if not earlier.is_empty() and Sim.below(3) > 0 {
    model = Sim.below(earlier.size)
    scheme = earlier[model]
    lines.push("like: {model}")
  } else {
    lines.append(["profit: books", "bands: none"])
  }

  for key in sim.one_of([["requires", "excludes"], ["excludes", "requires"]]) {
    if Sim.below(3) == 0 { continue }
    tags = List.filled_by(Sim.below(4), _ => sim.one_of(tag_names))
    lines.push("{key}: {if tags.is_empty() { "none" } else { tags.join("; ") }}")
    if key == "requires" { scheme.requires = tags } else { scheme.excludes = tags }
  }

  Drawn { ..scheme, line }
}

test "a file is refused just if a scheme's tags clash, and at the first clash" (_seed: u32) {
  for _ in 0..20 {
    var lines: List<Text> = ["tags: {tag_names.join("; ")}"], drawn = List<Drawn>()
    for _ in 0..1 + Sim.below(4) { drawn.push(add_any_scheme(edit lines, drawn)) }

    var clashes = List<BadLine>()
    for scheme in drawn {
      for tag in scheme.requires.filter(tag => scheme.excludes.has(tag)) {
        message = "this scheme both requires and excludes \"{tag}\""
        clashes.push(BadLine { line: scheme.line, message })
      }
    }

    expect refusal(lines.join("\n")) == clashes.first()
  }
}

test "a deduction's name isn't read as another deduction with a cap" {
  text = opening.replace("80C", "gifts up to 2,000") + "allows: gifts up to 2,000"
  expect refusal(text) is some(bad) and bad.line == 2 and bad.message.contains("can't be a name")
}

test "a name that can be declared means itself in every setting" (_seed: u32) {
  phrases: List<Text> = ["gifts", "up to", "up", "to", "5", "none", "with relief", "#", "like:"]
  for _ in 0..20 {
    name = List.filled_by(1 + Sim.below(3), _ => sim.one_of(phrases)).join(" ")
    declared = opening.replace("resident", name).replace("80C", name)
    if refusal(declared) is not none {
      expect name == "none" or name == "gifts" or "{name} ".contains(" up to ")
      continue
    }

    schemes = parse(
      declared
        + "requires: {name}\nallows: {name}\n"
        + "scheme: {name}\nlike: A\nrequires: none\nexcludes: {name}\n"
        + "scheme: B\nlike: {name}\nallows: {name} up to 7"
    ).schemes
    expect schemes[0].requires == [0] and schemes[0].rules.caps == [max_figure, 0]
    expect schemes[2].excludes == [0] and schemes[2].rules.caps == [7, 0]
  }
}

test "a setting after a lone carriage return isn't lost in a comment or a name" {
  hidden =
    each("# Only for residents\rrequires: resident", "scheme: B\rrequires: resident\nlike: A")
  expect refusal(opening + hidden) is some(bad)
    and bad.line == 6
    and bad.message.contains("line break")
}

// An editor may start a new line at any of these.
const line_endings: List<Text> = [
  "\n",
  "\r\n",
  "\r",
  "\u{b}",
  "\u{c}",
  "\u{85}",
  "\u{2028}",
  "\u{2029}",
]

test "however a line ends, the file is read as it looks or is refused at that line" {
  lines = example_schemes.replace("  cess", "  # Health and education\n  cess").lines()
  meant = parse(lines.join("\n"))
  for count in 1..lines.size {
    for ending in line_endings {
      text = lines[..count].join("\n") + ending + lines[count..].join("\n")
      if refusal(text) is some(bad) {
        expect bad.line == count and not ending.has('\n')
      } else {
        expect parse(text) == meant
      }
    }
  }
}

fn refusal(text: Str) -> BadLine? {
  _ = parse(text) catch bad { return bad }
  none
}
