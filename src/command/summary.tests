// `--summary` and `--worth`.
import server/scenarios { CommandResult }
import ../main { example_clients, run_on }
import ../samples { example_schemes, header }
import ./inputs { books_or_flat }

const example_present: Str = embed "../../examples/present.csv"
const example_summary: Str = embed "../../examples/summary.csv"
const summary_header = "name,present scheme,present tax,cheapest scheme,cheapest tax,saving,action,turnover from,turnover to"

fn expect_summary(schemes: Str, clients: Str, options: Str, summary: Str) {
  expect run_on(schemes, clients, "--summary {options}") == CommandResult { stdout: "{summary}\n" }
}

test "the example's summary" with scenarios {
  expect run_on(example_schemes, example_present, "--summary --worth 25,000")
    == CommandResult { stdout: example_summary }
}

test "a saving has to be above what it's worth, and a turnover within its limit" with scenarios {
  clients = """
    {header},gifts,present scheme
    At the margin,resident,1000000,0,800000,110000,0,,Books
    Just over it,resident,1000000,0,800000,109990,0,,  Books{" "}
    At the limit,resident,1200000,0,900000,100000,0,5000,Flat
    Past the limit,resident,1200001,0,900000,100000,0,5000,Flat
    No trade,resident,0,0,0,0,50000,20000,Flat
    """
  summary = """
    {summary_header},gifts from,gifts to
    At the margin,Books,9000,Flat,8000,1000,keep,,1000020,,5
    Just over it,Books,9001,Flat,8000,1001,change,833221,1200000,,
    At the limit,Flat,9100,Flat,9100,0,keep,,1200000,,
    Past the limit,Flat,,Books,20000,,must change,1200001,,,
    No trade,Flat,3000,Flat,3000,0,keep,,,,
    """
  expect_summary(books_or_flat, clients, "--worth 1000", summary)
}

test "a tie never ends a decision" with scenarios {
  clients = """
    {header},gifts,present scheme
    Tied today,resident,1000000,0,800000,120000,0,,Flat
    Tied throughout,resident,500000,0,460000,0,0,,Flat
    """
  summary = """
    {summary_header},gifts from,gifts to
    Tied today,Flat,8000,Books,8000,0,keep,999971,,,
    Tied throughout,Flat,4000,Books,4000,0,keep,,,,
    """
  expect_summary(books_or_flat, clients, "--spread 20", summary)
}

test "a range ends at the first failure, even if the decision stands further on" with scenarios {
  schemes = """
    scheme: Mine
      profit: 50% of turnover
      bands: 10% above 0
      rebate: 10,000 if income is at most 1,00,000

    scheme: Same
      like: Mine

    scheme: Dearer today
      like: Mine
      rebate: 6,000 if income is at most 1,00,003
    """
  clients = """
    {header},present scheme
    Below the gap,,150000,0,0,0,0,Mine
    Above the gap,,250000,0,0,0,0,Same
    In the gap,,200003,0,0,0,0,Mine
    """
  summary = """
    {summary_header}
    Below the gap,Mine,0,Mine,0,0,keep,,200000
    Above the gap,Same,12500,Mine,12500,0,keep,200007,
    In the gap,Mine,10000,Dearer today,4000,6000,change,,
    """
  expect_summary(schemes, clients, "--worth 5000", summary)
}

test "a cell is quoted only if it has a comma or a quote" with scenarios {
  schemes = """
    deductions: rent, paid; gifts

    scheme: The "small" one
      turnover limit: 10,00,000
      profit: 8% of turnover
      allows: gifts
      bands: 10% above 0
    """
  clients = """
    {header}
    "Rao, Rao and ""Sons""\",,900000,0,0,0,0
    Too large,,1100000,0,0,0,0
    Far too large,,2100000,0,0,0,0
    """
  summary = """
    {summary_header},"rent, paid from","rent, paid to",gifts from,gifts to
    "Rao, Rao and ""Sons""\",,,"The ""small"" one",7200,,choose,,1000000,,,,
    Too large,,,,,,no scheme,1000001,,,,,
    Far too large,,,,,,no scheme,,,,,,
    """
  expect_summary(schemes, clients, "", summary)
}

test "a file is read as a spreadsheet saves it, with its columns in any order" with scenarios {
  lines = [
    "\u{feff}present scheme,80D,other income,expenses,cost of goods,cash receipts,turnover,tags,name",
    `"Old regime, books","₹25,000","40,000","1,300,000","₹1,53,00,000", 9000000 ,"18,000,000",resident,=Asha`,
    ",,,,,,,,",
    "",
    ",,0,900000,7000000,6000000,9001000,senior; resident,दीपा",
  ]
  summary = """
    {summary_header},80C from,80C to,80D from,80D to,home loan from,home loan to,donations from,donations to
    =Asha,"Old regime, books",246480,"New regime, presumptive",78000,168480,change,,20000000,,,,,,,,462525
    दीपा,,,"New regime, books",0,,choose,,9446344,,,,,,,,
    """
  expect_summary(example_schemes, lines.join("\r\n"), "", summary)
}

// A line break in a cell makes the file be read whole.
test "the summary has its header once, however the file is read" with scenarios {
  columns = each(header, header.replace("name", "\"name\n\""))
  (name, count) = ("A".repeat(200), each(0, 1, 100))
  expect_summary(
    "scheme: Flat\nprofit: books\nbands: 10% above 0",
    columns + each("", "\n") + "\n{name},,100,0,0,0,0".repeat(count),
    "",
    summary_header + "\n{name},,,Flat,10,,choose,,".repeat(count),
  )
}

test "after a mistake, not even the summary's header is printed" with scenarios {
  good = "{each("Good", "A".repeat(20_000))},resident,1000000,0,800000,100000,0,Books"
  clients = "{header},present scheme\n{good}\nSlip,resident,1000000,0,800000,100000,0,flat\n"
  expect run_on(books_or_flat, clients, "--summary") == CommandResult {
    exit_code: 1,
    stderr: "twoways: clients.csv, line 3: present scheme: no scheme is called \"flat\"\n",
  }
}

test "--worth needs --summary, and an amount" with scenarios {
  options = each(
    "--worth 1000",
    "--worth 0",
    "--summary --worth",
    "--summary --worth=",
    "--summary --worth -1",
    "--summary --worth 1.5",
    "--summary --worth 25,00",
    "--summary --worth 10000000001",
  )
  result = run_on(example_schemes, example_clients, "{options}")
  expect result.exit_code == 2 and result.stdout == "" and result.stderr.contains("--worth")
}

test "--worth is written like an amount in the files" with scenarios {
  worth = each("₹1,00,000", "100,000")
  expect run_on(example_schemes, example_clients, "--summary --worth {worth}") == CommandResult {
    stdout: run_on(example_schemes, example_clients, "--summary --worth 100000").stdout,
  }
}
