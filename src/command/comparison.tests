// Whole reports, and the advice and the list of schemes at the top of each.
import server/scenarios { CommandResult }
import ../main {
  deductions_header, example_clients, example_report, expect_report, report_on, run_on,
}
import ../samples { example_schemes, header }
import ./inputs { books_or_flat }

const readme: Str = embed "../../README.md"
const first_schemes: Str = embed "../../examples/first_schemes.txt"
const first_client: Str = embed "../../examples/first_client.csv"
const only_scheme_closes: Str = embed "expected/only_scheme_closes.txt"
const eleven_schemes: Str = embed "expected/eleven_schemes.txt"
const largest_figures: Str = embed "expected/largest_figures.txt"

test "README.md's first example runs as shown" with scenarios {
  report = run_on(first_schemes, first_client).stdout
  for shown in [first_schemes, first_client, report[..]] {
    expect readme.contains("```\n{shown.trim_end()}\n```")
  }
}

test "the example's report" with scenarios {
  expect run_on(example_schemes, example_clients) == CommandResult { stdout: example_report }
}

test "a rupee too much in cash leaves one scheme, which closes within the spread" with scenarios {
  schemes = """
    scheme: Books
      turnover limit: 1,00,00,000
      profit: books
      bands: 5% above 4,00,000; 10% above 8,00,000; 15% above 12,00,000
      rebate: 60,000 if income is at most 12,00,000; with relief
      cess: 4%

    scheme: Digital
      like: Books
      turnover limit: 3,00,00,000 if cash is at most 5%
      profit: 6% of turnover
    """
  clients = "{header}\nGita,,9000000,450001,7200000,590000,0\n"
  expect_report(schemes, clients, "--spread 25", only_scheme_closes)
}

test "labels of two digits line up with the others" with scenarios {
  var schemes = "scheme: At 20%\nprofit: books\nbands: 20% above 0\n"
  for rate in reverse 10..20 {
    schemes.add("scheme: At {rate}%\nlike: At 20%\nbands: {rate}% above 0\n")
  }

  schemes.add("turnover limit: 1,100\n")
  expect_report(schemes, "{header}\nHari,,1000,0,0,0,0\n", "--spread 20", eleven_schemes)
}

test "the largest figures line up too" with scenarios {
  clients = "{deductions_header}\nLargest,resident,10000000000,10000000000,0,0,10000000000,,,,\n"
  expect_report(example_schemes, clients, "--spread 100", largest_figures)
}

test "a tie, a single scheme and no scheme" with scenarios {
  expect report_on("A,resident,100,0,0,0,0")
    .contains("Advice: #1 New regime, books, with tax of ₹0. #2 costs the same.")
  expect report_on("A,,100,0,0,0,0").contains("Advice: none")

  flat = "scheme: Flat\nprofit: books\nbands: 10% above 0"
  expect report_on("A,,100,0,0,0,0", schemes: flat).contains("tax of ₹10. No other scheme is open.")
}

test "a client is told which turnover limit keeps them out" with scenarios {
  schemes = "scheme: A\nturnover limit: 99 if cash is at most 5%\nprofit: books\nbands: none"
  expect report_on("A,,100,6,0,0,0", schemes: schemes)
    .contains("#1  A  not eligible  takes too much in cash\n")
  expect report_on("A,,100,5,0,0,0", schemes: schemes)
    .contains("#1  A  not eligible  turnover is above ₹99\n")
}

test "a present scheme adds a line under the advice, and changes nothing else" with scenarios {
  clients = """
    {header},gifts,present scheme
    Could save,resident,1000000,0,800000,100000,0,,Books
    Stays,resident,1000000,0,800000,120000,0,,Flat
    Grown,resident,1300000,0,1000000,100000,0,,Flat
    New,resident,1000000,0,800000,100000,0,,
    Abroad,,1000000,0,800000,100000,0,,Books
    """
  report = run_on(books_or_flat, clients).stdout
  openings = report.split_text("== ").filter_map(part => part.cut_text("\n\n").0.cut('\n').1)
  expect openings == [
    "Advice: #2 Flat, with tax of ₹8,000. That's ₹2,000 less than #1.\nNow on #1: changing saves ₹2,000.",
    "Advice: #1 Books, with tax of ₹8,000. #2 costs the same.\nNow on #2: changing saves nothing.",
    "Advice: #1 Books, with tax of ₹20,000. No other scheme is open.\nNow on #2, which can't be used.",
    "Advice: #2 Flat, with tax of ₹8,000. That's ₹2,000 less than #1.",
    "Advice: none, as this client can't use any of the schemes.\nNow on #1, which can't be used.",
  ]

  without_column = clients.lines().map(line => line.cut_last(',').0).join("\n")
  expect report.lines().filter(line => not line.starts_with("Now on"))
    == run_on(books_or_flat, without_column).stdout.lines()
}
