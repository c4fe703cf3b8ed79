// These tests run the real main on a simulated machine.
import server/scenarios { CommandResult, run_command, start_command, write_file }
import ./samples { example_schemes, header }

const example_clients: Str = embed "../examples/clients.csv"
const example_report: Str = embed "../examples/report.txt"
const example_present: Str = embed "../examples/present.csv"
const example_summary: Str = embed "../examples/summary.csv"

// Runs a scene on a new machine, which has schemes.txt and clients.csv.
fn with_files(schemes: Str, clients: [u8], scene: fn()) {
  scenarios.run(main, autostart: false, () => {
    write_file("schemes.txt", schemes)
    write_file("clients.csv", clients)
    scene()
  })
}

fn run_on(schemes: Str, clients: [u8], options: Str = "") -> CommandResult {
  var result = CommandResult {}
  with_files(schemes, clients, () => {
    result = run_command("schemes.txt clients.csv {options}".trim())
  })

  result
}

// Returns the report on one client, who claims no deductions.
fn report_on(row: Str, options: Str = "", schemes: Str = example_schemes) -> Text {
  run_on(schemes, "{header}\n{row}\n", options).stdout
}

test "the example's report" with scenarios {
  expect run_on(example_schemes, example_clients) == CommandResult { stdout: example_report }
}

test "a tie, a single scheme and no scheme" with scenarios {
  expect report_on("A,resident,100,0,0,0,0")
    .contains("Advice: #1 New regime, books, with tax of ₹0. #2 costs the same.")
  expect report_on("A,,100,0,0,0,0").contains("Advice: none")

  flat = "scheme: Flat\nprofit: books\nbands: 10% above 0"
  expect report_on("A,,100,0,0,0,0", schemes: flat).contains("tax of ₹10. No other scheme is open.")
}

test "a mistake in either file means that no report is printed" with scenarios {
  bad = "{header}\nA,,9,0,0,0,0\nB,,9,10,0,0,0\n"
  expect run_on(example_schemes, bad) == CommandResult {
    exit_code: 1,
    stderr: "twoways: clients.csv, line 3: cash receipts are more than turnover\n",
  }

  expect run_on(bad, example_clients) == CommandResult {
    exit_code: 1,
    stderr: "twoways: schemes.txt, line 1: expected a setting, a colon and a value\n",
  }

  with_files(example_schemes, example_clients, () => {
    expect run_command("schemes.txt x")
      == CommandResult { exit_code: 2, stderr: "twoways: \"x\": no such file or folder\n" }
  })
}

test "a scheme that requires and excludes a tag is refused, and doesn't make the advice dearer"
    with scenarios {
  slip = example_schemes.replace("  excludes: none\n", "")
  expect run_on(slip, example_clients) == CommandResult {
    exit_code: 1,
    stderr: "twoways: schemes.txt, line 41: this scheme both requires and excludes \"senior\"\n",
  }
}

test "a name of nothing but spaces of any kind is no name" with scenarios {
  clients = "{header}\n{each(" ", "\u{a0}", "\u{3000} \u{200b}")},,9,0,0,0,0\n"
  expect run_on(example_schemes, clients) == CommandResult {
    exit_code: 1,
    stderr: "twoways: clients.csv, line 2: the client has no name\n",
  }
}

test "lost output is reported" with scenarios {
  options = each("", " --summary")
  with_files(example_schemes, example_clients, () => {
    process = start_command("schemes.txt clients.csv{options}")
    process.close_output()
    expect process.wait_for_exit(1m) == 3
  })
}

test "the spread sets the range of outcomes" with scenarios {
  report = report_on("A,resident,1000,0,0,0,0", "--spread 7")
  expect report.contains("\n930         -7%") and report.contains("\n1,014     +1.4%")
  expect run_on(example_schemes, example_clients, "--spread {each(0, 101)}").exit_code == 2
}

test "the note says when the only scheme closes or opens" with scenarios {
  schemes = "scheme: Small\nturnover limit: 120\nprofit: books\nbands: 10% above 0"
  expect report_on("A,,100,0,0,0,0", schemes: schemes).contains("""
    Turnover, now ₹100: the advice holds from ₹50 to ₹120.
      The search stopped at ₹50, the end of the spread.
      After a rise of ₹21, no scheme can be used.
        At ₹120: #1 costs ₹12
        At ₹121: #1 can't be used
    """)
  expect report_on("A,,200,0,0,0,0", schemes: schemes).contains("""
      After a fall of ₹80, use #1.
        At ₹121: #1 can't be used
        At ₹120: #1 costs ₹12
    """)
}

test "a client with no turnover has none to move" with scenarios {
  expect report_on("A,resident,0,0,500,0,900")
    .contains("Turnover, now ₹0: the advice holds from ₹0 to ₹0.\n")
}

test "a client is told which turnover limit keeps them out" with scenarios {
  schemes = "scheme: A\nturnover limit: 99 if cash is at most 5%\nprofit: books\nbands: none"
  expect report_on("A,,100,6,0,0,0", schemes: schemes)
    .contains("#1  A  not eligible  takes too much in cash\n")
  expect report_on("A,,100,5,0,0,0", schemes: schemes)
    .contains("#1  A  not eligible  turnover is above ₹99\n")
}

// These rows make a file large enough to be read in pieces.
fn with_long_rows(last: [u8]) -> List<u8> {
  concat([header, "\n", "{"A".repeat(9000)},resident,100,0,0,0,0\n".repeat(2), last])
}

test "a large file's mistakes are worded as a small one's are" with scenarios {
  expect run_on(example_schemes, with_long_rows("B,,9,10,0,0,0\n")) == CommandResult {
    exit_code: 1,
    stderr: "twoways: clients.csv, line 4: cash receipts are more than turnover\n",
  }

  expect run_on(example_schemes, with_long_rows([0xff])).exit_code == 2
}

test "whatever fails, what's printed is right, and a report that's cut short is an error"
    with scenarios {
  command = "schemes.txt clients.csv{each("", " --summary")}"
  with_files(example_schemes, with_long_rows("B,resident,9,0,0,0,0\n"), () => {
    whole = run_command(command).stdout
    simulate(() => {
      result = run_command(command)
      expect whole.starts_with(result.stdout)
      expect result.exit_code != 0 or result.stdout == whole
    })
  })
}

test "a cell can have a line break in it" with scenarios {
  row = "\"B\nC,,9,0,0,0,0\nD\",resident,9,0,0,0,0"
  last = report_on(row)
  expect last.starts_with("== B\u{fffd}C,,9,0,0,0,0\u{fffd}D ==\n")

  first = run_on(example_schemes, with_long_rows("")).stdout
  expect run_on(example_schemes, with_long_rows(row)) == CommandResult { stdout: first + last }
}

test "a file with no clients has an empty report, but needs its header" with scenarios {
  expect run_on(example_schemes, each(header, "\n{header}\n")) == CommandResult {}
  expect run_on(example_schemes, "").exit_code == 1
}

const books_or_flat = """
  tags: resident
  deductions: gifts

  scheme: Books
    requires: resident
    profit: books
    bands: 10% above 0

  scheme: Flat
    requires: resident
    turnover limit: 12,00,000
    profit: 8% of turnover
    allows: gifts
    bands: 10% above 0
  """

test "a present scheme adds a line under the advice, and changes nothing else" with scenarios {
  clients = """
    {header},gifts,present scheme
    Could save,resident,1000000,0,800000,100000,0,,Books
    Stays,resident,1000000,0,800000,120000,0,,Flat
    Grown,resident,1300000,0,1000000,100000,0,,Flat
    New,resident,1000000,0,800000,100000,0,,
    Abroad,,1000000,0,800000,100000,0,,Books
    """
  report = run_on(books_or_flat, clients).stdout
  openings = report.split_text("== ").filter_map(part => part.cut_text("\n\n").0.cut('\n').1)
  expect openings == [
    "Advice: #2 Flat, with tax of ₹8,000. That's ₹2,000 less than #1.\nNow on #1: changing saves ₹2,000.",
    "Advice: #1 Books, with tax of ₹8,000. #2 costs the same.\nNow on #2: changing saves nothing.",
    "Advice: #1 Books, with tax of ₹20,000. No other scheme is open.\nNow on #2, which can't be used.",
    "Advice: #2 Flat, with tax of ₹8,000. That's ₹2,000 less than #1.",
    "Advice: none, as this client can't use any of the schemes.\nNow on #1, which can't be used.",
  ]

  without_column = clients.lines().map(line => line.cut_last(',').0).join("\n")
  expect report.lines().filter(line => not line.starts_with("Now on"))
    == run_on(books_or_flat, without_column).stdout.lines()
}

const summary_header = "name,present scheme,present tax,cheapest scheme,cheapest tax,saving,action,turnover from,turnover to"

fn expect_summary(schemes: Str, clients: Str, options: Str, summary: Str) {
  expect run_on(schemes, clients, "--summary {options}") == CommandResult { stdout: "{summary}\n" }
}

test "the example's summary" with scenarios {
  expect run_on(example_schemes, example_present, "--summary --worth 25,000")
    == CommandResult { stdout: example_summary }
}

test "a saving has to be above what it's worth, and a turnover within its limit" with scenarios {
  clients = """
    {header},gifts,present scheme
    At the margin,resident,1000000,0,800000,110000,0,,Books
    Just over it,resident,1000000,0,800000,109990,0,,  Books{" "}
    At the limit,resident,1200000,0,900000,100000,0,5000,Flat
    Past the limit,resident,1200001,0,900000,100000,0,5000,Flat
    No trade,resident,0,0,0,0,50000,20000,Flat
    """
  summary = """
    {summary_header},gifts from,gifts to
    At the margin,Books,9000,Flat,8000,1000,keep,,1000020,,5
    Just over it,Books,9001,Flat,8000,1001,change,833221,1200000,,
    At the limit,Flat,9100,Flat,9100,0,keep,,1200000,,
    Past the limit,Flat,,Books,20000,,must change,1200001,,,
    No trade,Flat,3000,Flat,3000,0,keep,,,,
    """
  expect_summary(books_or_flat, clients, "--worth 1000", summary)
}

test "a tie never ends a decision" with scenarios {
  clients = """
    {header},gifts,present scheme
    Tied today,resident,1000000,0,800000,120000,0,,Flat
    Tied throughout,resident,500000,0,460000,0,0,,Flat
    """
  summary = """
    {summary_header},gifts from,gifts to
    Tied today,Flat,8000,Books,8000,0,keep,999971,,,
    Tied throughout,Flat,4000,Books,4000,0,keep,,,,
    """
  expect_summary(books_or_flat, clients, "--spread 20", summary)
}

test "a range ends at the first failure, even if the decision stands further on" with scenarios {
  schemes = """
    scheme: Mine
      profit: 50% of turnover
      bands: 10% above 0
      rebate: 10,000 if income is at most 1,00,000

    scheme: Same
      like: Mine

    scheme: Dearer today
      like: Mine
      rebate: 6,000 if income is at most 1,00,003
    """
  clients = """
    {header},present scheme
    Below the gap,,150000,0,0,0,0,Mine
    Above the gap,,250000,0,0,0,0,Same
    In the gap,,200003,0,0,0,0,Mine
    """
  summary = """
    {summary_header}
    Below the gap,Mine,0,Mine,0,0,keep,,200000
    Above the gap,Same,12500,Mine,12500,0,keep,200007,
    In the gap,Mine,10000,Dearer today,4000,6000,change,,
    """
  expect_summary(schemes, clients, "--worth 5000", summary)
}

test "a cell is quoted only if it has a comma or a quote" with scenarios {
  schemes = """
    deductions: rent, paid; gifts

    scheme: The "small" one
      turnover limit: 10,00,000
      profit: 8% of turnover
      allows: gifts
      bands: 10% above 0
    """
  clients = """
    {header}
    "Rao, Rao and ""Sons""\",,900000,0,0,0,0
    Too large,,1100000,0,0,0,0
    Far too large,,2100000,0,0,0,0
    """
  summary = """
    {summary_header},"rent, paid from","rent, paid to",gifts from,gifts to
    "Rao, Rao and ""Sons""\",,,"The ""small"" one",7200,,choose,,1000000,,,,
    Too large,,,,,,no scheme,1000001,,,,,
    Far too large,,,,,,no scheme,,,,,,
    """
  expect_summary(schemes, clients, "", summary)
}

// A line break in a cell makes the file be read whole.
test "the summary has its header once, however the file is read" with scenarios {
  columns = each(header, header.replace("name", "\"name\n\""))
  (name, count) = ("A".repeat(200), each(0, 1, 100))
  expect_summary(
    "scheme: Flat\nprofit: books\nbands: 10% above 0",
    columns + each("", "\n") + "\n{name},,100,0,0,0,0".repeat(count),
    "",
    summary_header + "\n{name},,,Flat,10,,choose,,".repeat(count),
  )
}

test "after a mistake, not even the summary's header is printed" with scenarios {
  good = "{each("Good", "A".repeat(20_000))},resident,1000000,0,800000,100000,0,Books"
  clients = "{header},present scheme\n{good}\nSlip,resident,1000000,0,800000,100000,0,flat\n"
  expect run_on(books_or_flat, clients, "--summary") == CommandResult {
    exit_code: 1,
    stderr: "twoways: clients.csv, line 3: present scheme: no scheme is called \"flat\"\n",
  }
}

test "--worth needs --summary, and an amount" with scenarios {
  options = each(
    "--worth 1000",
    "--worth 0",
    "--summary --worth",
    "--summary --worth=",
    "--summary --worth -1",
    "--summary --worth 1.5",
    "--summary --worth 25,00",
    "--summary --worth 10000000001",
  )
  result = run_on(example_schemes, example_clients, "{options}")
  expect result.exit_code == 2 and result.stdout == "" and result.stderr.contains("--worth")
}

test "--worth is written like an amount in the files" with scenarios {
  worth = each("₹1,00,000", "100,000")
  expect run_on(example_schemes, example_clients, "--summary --worth {worth}") == CommandResult {
    stdout: run_on(example_schemes, example_clients, "--summary --worth 100000").stdout,
  }
}

const deductions_header = "{header},80C,80D,home loan,donations"
const asha = "Asha,resident,18000000,9000000,15300000,1300000,40000,150000,25000,,"
const bashir = "Bashir,resident,28500000,1000000,24200000,1600000,0,100000,,180000,"
const chitra = "Chitra,resident;senior;opted-out,32000000,8000000,24000000,2900000,20000,150000,50000,200000,200000"
const deepa = "Deepa,resident,9001000,6000000,7000000,900000,0,150000,,,"
const eastern = "Eastern,,9174321,0,7000000,900000,0,,,,"
const farida = "Farida,resident,4175000,1000000,3300000,250000,0,,,,"

// Returns the lines that give a range, and checks that `--round` changes no other.
fn rounded_lines(row: Str, unit: Str, spread: Int = 50) -> List<Text> {
  clients = "{deductions_header}\n{row}\n"
  exact = run_on(example_schemes, clients, "--spread {spread}").stdout
  rounded = run_on(example_schemes, clients, "--spread {spread} --round {unit}")
  expect rounded.exit_code == 0
  expect rounded.stdout.lines().map(line => line.cut_text("holds from").0)
    == exact.lines().map(line => line.cut_text("holds from").0)
  rounded.stdout.lines().filter(line => line.contains("holds from")).map(line => "{line}")
}

test "--round gives the ends of the turnover and of each deduction in round figures"
    with scenarios {
  expect rounded_lines(bashir, each("1,00,000", "₹100,000")) == [
    "Turnover, now ₹2,85,00,000: the advice holds from ₹1,86,00,000 to ₹3,00,00,000.",
    "donations, now ₹0: the advice holds from ₹0 to ₹3,00,000.",
  ]

  expect rounded_lines(chitra, "10000") == [
    "Turnover, now ₹3,20,00,000: the advice holds from ₹3,18,10,000 to ₹3,43,70,000.",
    "80C, now ₹1,50,000: the advice holds from ₹40,000 up.",
    "home loan, now ₹2,00,000: the advice holds from ₹90,000 up.",
    "donations, now ₹2,00,000: the advice holds from ₹90,000 up.",
  ]
}

test "--round rounds the ends of the spread too" with scenarios {
  expect rounded_lines(deepa, "1,000")
    == ["Turnover, now ₹90,01,000: the advice holds from ₹45,01,000 to ₹94,46,000."]
  expect rounded_lines(eastern, "25,000", 20)
    == ["Turnover, now ₹91,74,321: the advice holds from ₹73,50,000 to ₹1,10,00,000."]
  expect rounded_lines(farida, "25,000", 20)
    == ["Turnover, now ₹41,75,000: the advice holds from ₹33,50,000 to ₹50,00,000."]
}

// Asha's advice holds from 1,64,00,027, and Chitra's from 3,18,05,737 to 3,43,73,696.
test "--round never takes an end past a switching point" with scenarios {
  expect rounded_lines(asha, "1,00,000")[0]
    == "Turnover, now ₹1,80,00,000: the advice holds from ₹1,65,00,000 to ₹2,00,00,000."
  expect rounded_lines(chitra, "1,00,000")[..2] == [
    "Turnover, now ₹3,20,00,000: the advice holds from ₹3,19,00,000 to ₹3,43,00,000.",
    "80C, now ₹1,50,000: the advice holds from ₹1,00,000 up.",
  ]

  expect rounded_lines(chitra, "1,00,00,000")[..2] == [
    "Turnover, now ₹3,20,00,000: the advice holds from ₹3,18,05,737 to ₹3,43,73,696.",
    "80C, now ₹1,50,000: the advice holds from ₹36,686 up.",
  ]
}

test "an end of the spread is rounded outward just when the advice holds that far" with scenarios {
  expect rounded_lines(farida, "1,00,000", 21)
    == ["Turnover, now ₹41,75,000: the advice holds from ₹33,00,000 to ₹51,00,000."]
  expect rounded_lines(farida, "1,00,000", 20)
    == ["Turnover, now ₹41,75,000: the advice holds from ₹33,00,000 to ₹50,00,000."]

  // Asha's spread ends at 1,65,60,000 and Deepa's at 93,61,040, both just short of a change.
  expect rounded_lines(asha, "4,00,000", 8)[0]
    == "Turnover, now ₹1,80,00,000: the advice holds from ₹1,68,00,000 to ₹1,96,00,000."
  expect rounded_lines(deepa, "5,00,000", 4)
    == ["Turnover, now ₹90,01,000: the advice holds from ₹85,00,000 to ₹93,61,040."]
}

test "no end is rounded to more than twice today's turnover" with scenarios {
  expect rounded_lines("A,,80,0,0,0,0,,,,", "100", 100)
    == ["Turnover, now ₹80: the advice holds from ₹0 to ₹100."]
}

test "--round 1 changes nothing" with scenarios {
  expect run_on(example_schemes, example_clients, "--round 1")
    == CommandResult { stdout: example_report }
}

test "--round needs an amount of at least 1, and the full report" with scenarios {
  options = each(
    "--round 0",
    "--round",
    "--round=",
    "--round -1",
    "--round 1.5",
    "--round 25,00",
    "--round 10000000001",
    "--summary --round 1",
    "--round 1000 --summary --worth 5",
  )
  result = run_on(example_schemes, example_clients, "{options}")
  expect result.exit_code == 2 and result.stdout == "" and result.stderr.contains("--round")
}

test "--round is in the help" with scenarios {
  with_files("", "", () => {
    expect run_command("--help").stdout.contains("--round AMOUNT")
  })
}

test "an amount without quotes isn't read as three cells" with scenarios {
  clients = "{deductions_header}\nA,resident,18000000,9000000,15300000,1300000,4,00,000,,\n"
  expect run_on(example_schemes, clients) == CommandResult {
    exit_code: 1,
    stderr: "twoways: clients.csv, line 2: 80C: \"00\" isn't a whole number of rupees from 0 to 10,00,00,00,000\n",
  }
}

const tiers = """
  tags: trader; farmer; maker

  scheme: Tiers
    requires: trader
    turnover limit: 30,00,000 if cash is at most 0.5%; 10,00,000 if cash is at most 100%; 20,00,000 if cash is at most 33.40%
    profit: 10% of turnover
    bands: 10% above 0

  scheme: Small farm
    like: Tiers
    requires: farmer
    turnover limit: 50,00,000

  scheme: No limit
    like: Tiers
    requires: maker
    turnover limit: none
  """

test "a leading zero is refused in the schemes file and in an option" with scenarios {
  clients = "{header}\nA,farmer,900000,0,0,0,0\n"
  (option, options) = each(("--worth", "--summary --worth 000"), ("--round", "--round 01000"))
  expect run_on(tiers.replace("50,00,000", "05000000"), clients, "--summary") == CommandResult {
    exit_code: 1,
    stderr: "twoways: schemes.txt, line 12: \"05000000\" isn't a whole number of rupees from 0 to 10,00,00,00,000\n",
  }

  result = run_on(tiers, clients, options)
  expect result.exit_code == 2 and result.stdout == "" and result.stderr.contains(option)
}

test "rates and the spread can still begin with a zero" with scenarios {
  clients = "{header}\nA,trader,900000,0,0,0,0\n"
  expect run_on(tiers.replace("10%", "010%").replace("0.5%", "00.5%"), clients, "--spread 07")
    == CommandResult { stdout: run_on(tiers, clients, "--spread 7").stdout }
}

test "the note says that the advice rests on the share of cash" with scenarios {
  report =
    report_on("B,resident,28500000,1425000,24200000,1600000,0", each("", "--round 70,00,000"))
  expect report.contains("""
        At ₹3,00,00,001: #2 can't be used, #1 costs ₹4,76,210
      #2 needs turnover of at most ₹2,00,00,000, or at most ₹3,00,00,000 if cash is at most 5%.
      Cash is 5% of turnover, and is taken to keep that share.
    80C, now ₹0:
    """)
}

test "the note gives a limit that's just past the first change" with scenarios {
  clients = "{deductions_header}\nD,resident,19800000,19800000,16830000,0,0,150000,25000,,400000"
  expect run_on(example_schemes, clients).stdout.contains("""
        At ₹1,99,99,432: #4 costs ₹1,24,790, #2 costs ₹1,24,790
      #4 needs turnover of at most ₹2,00,00,000, or at most ₹3,00,00,000 if cash is at most 5%.
      Cash is 100% of turnover, and is taken to keep that share.
    80C, now ₹1,50,000:
    """)
}

test "limits are given as written, and the share of cash only where it matters" with scenarios {
  tiers_need =
    "  #1 needs turnover of at most ₹30,00,000 if cash is at most 0.5%, or at most ₹10,00,000,"
      + " or at most ₹20,00,000 if cash is at most 33.4%.\n"
  keeps = "of turnover, and is taken to keep that share.\n"
  (row, ending) = each(
    ("A third,trader,900000,300000", "spread.\n{tiers_need}  Cash is 33.34% {keeps}"),
    ("One rupee,trader,2400000,1", "used\n{tiers_need}  Cash is 0.01% {keeps}"),
    ("No cash,trader,2400000,0", "used\n{tiers_need}  Cash is 0% {keeps}"),
    ("On a multiple,trader,1000000,2500", "spread.\n{tiers_need}  Cash is 0.25% {keeps}"),
    ("New shop,trader,0,0", "from ₹0 to ₹0.\n{tiers_need}"),
    ("Farm,farmer,900000,300000", "spread.\n  #2 needs turnover of at most ₹50,00,000.\n"),
    ("Workshop,maker,900000,300000", "the end of the spread.\n"),
    ("Too much cash,trader,2400000,12001", "the end of the spread.\n"),
  )
  expect run_on(tiers, "{header}\n{row},0,0,0").stdout.contains("{ending}\nYear-end outcomes")
}

// The note has #1 costing ₹9,56,800 more than #2 at ₹3,00,00,000, which is between two rows.
test "the worst outcome in the table isn't called the most that can be lost" with scenarios {
  expect report_on("C,resident,33500000,0,26800000,1000000,0").ends_with(
    "\n#1 is the advice in 7 of these 11. In the worst of these where it can be used, it costs"
      + " ₹7,97,060 more than the best. Between them, the gap may be wider.\n\n"
  )
}

test "an end stays exact if its nearest multiple is past today's figure" with scenarios {
  expect rounded_lines(chitra, "25,00,000")[0]
    == "Turnover, now ₹3,20,00,000: the advice holds from ₹3,18,05,737 to ₹3,25,00,000."
  expect rounded_lines("{asha}300000", "25,00,000").last()
    == "donations, now ₹3,00,000: the advice holds from ₹0 to ₹3,12,525."
}

test "an end of the spread can be rounded to today's figure, but not past it" with scenarios {
  (row, line) = each(
    ("farmer,980000,0", "now ₹9,80,000: the advice holds from ₹9,70,200 to ₹10,00,000."),
    ("farmer,1020000,0", "now ₹10,20,000: the advice holds from ₹10,00,000 to ₹10,30,200."),
    ("trader,1000000,2500", "now ₹10,00,000: the advice holds from ₹10,00,000 to ₹10,00,000."),
  )
  expect run_on(tiers, "{header}\nA,{row},0,0,0", "--spread 1 --round 1,00,000").stdout
    .contains(line)
}

const loss_between_rows: Str = embed "expected/loss_between_rows.txt"
const round_figures: Str = embed "expected/round_figures.txt"
const only_scheme_closes: Str = embed "expected/only_scheme_closes.txt"
const eleven_schemes: Str = embed "expected/eleven_schemes.txt"
const largest_figures: Str = embed "expected/largest_figures.txt"

fn expect_report(schemes: Str, clients: Str, options: Str, report: Str) {
  expect run_on(schemes, clients, options) == CommandResult { stdout: report }
}

test "a loss between two rows is in the note, though the table shows none" with scenarios {
  clients = "{deductions_header}\nE,resident,30000000,15000000,24900000,1800000,0,,,,\n"
  expect_report(example_schemes, clients, "", loss_between_rows)
}

test "a whole report in round figures" with scenarios {
  clients = "{deductions_header}\n{asha}\n"
  expect_report(example_schemes, clients, "--round 1,00,000", round_figures)
}

test "a rupee too much in cash leaves one scheme, which closes within the spread" with scenarios {
  schemes = """
    scheme: Books
      turnover limit: 1,00,00,000
      profit: books
      bands: 5% above 4,00,000; 10% above 8,00,000; 15% above 12,00,000
      rebate: 60,000 if income is at most 12,00,000; with relief
      cess: 4%

    scheme: Digital
      like: Books
      turnover limit: 3,00,00,000 if cash is at most 5%
      profit: 6% of turnover
    """
  clients = "{header}\nGita,,9000000,450001,7200000,590000,0\n"
  expect_report(schemes, clients, "--spread 25", only_scheme_closes)
}

test "labels of two digits line up with the others" with scenarios {
  var schemes = "scheme: At 20%\nprofit: books\nbands: 20% above 0\n"
  for rate in reverse 10..20 {
    schemes.add("scheme: At {rate}%\nlike: At 20%\nbands: {rate}% above 0\n")
  }

  schemes.add("turnover limit: 1,100\n")
  expect_report(schemes, "{header}\nHari,,1000,0,0,0,0\n", "--spread 20", eleven_schemes)
}

test "the largest figures line up too" with scenarios {
  clients = "{deductions_header}\nLargest,resident,10000000000,10000000000,0,0,10000000000,,,,\n"
  expect_report(example_schemes, clients, "--spread 100", largest_figures)
}

test "a file is read as a spreadsheet saves it, with its columns in any order" with scenarios {
  lines = [
    "\u{feff}present scheme,80D,other income,expenses,cost of goods,cash receipts,turnover,tags,name",
    `"Old regime, books","₹25,000","40,000","1,300,000","₹1,53,00,000", 9000000 ,"18,000,000",resident,=Asha`,
    ",,,,,,,,",
    "",
    ",,0,900000,7000000,6000000,9001000,senior; resident,दीपा",
  ]
  summary = """
    {summary_header},80C from,80C to,80D from,80D to,home loan from,home loan to,donations from,donations to
    =Asha,"Old regime, books",246480,"New regime, presumptive",78000,168480,change,,20000000,,,,,,,,462525
    दीपा,,,"New regime, books",0,,choose,,9446344,,,,,,,,
    """
  expect_summary(example_schemes, lines.join("\r\n"), "", summary)
}

test "a deduction's column has to be spelled as it was declared" with scenarios {
  clients = "{header},80c\nAsha,resident,18000000,9000000,15300000,1300000,40000,150000\n"
  expect run_on(example_schemes, clients) == CommandResult {
    exit_code: 1,
    stderr: "twoways: clients.csv, line 1: \"80c\" isn't one of the deductions that the schemes file declares\n",
  }
}
