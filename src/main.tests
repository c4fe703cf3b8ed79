// These tests run the real main on a simulated machine.
import server/scenarios { CommandResult, run_command, start_command, write_file }

const example_schemes: [u8] = embed "../examples/schemes.txt"
const example_clients: [u8] = embed "../examples/clients.csv"
const example_report: [u8] = embed "../examples/report.txt"

const header = "name,tags,turnover,cash receipts,cost of goods,expenses,other income"

fn with_examples(scene: fn()) {
  scenarios.run(main, autostart: false, () => {
    write_file("schemes", example_schemes)
    write_file("clients", example_clients)
    scene()
  })
}

// Returns the report on one client, under the example's schemes.
fn report_on(row: Str, options: Str = "") -> Text {
  write_file("one", "{header}\n{row}\n")
  run_command("schemes one {options}".trim()).stdout
}

test "the example's report" with scenarios {
  with_examples(() => {
    expect run_command("schemes clients") == CommandResult { stdout: example_report.utf8_lossy() }
  })
}

test "a tie, a single scheme and no scheme" with scenarios {
  with_examples(() => {
    expect report_on("A,resident,100,0,0,0,0")
      .contains("Advice: #1 New regime, books, with tax of ₹0. #2 costs the same.")
    expect report_on("A,,100,0,0,0,0").contains("Advice: none")

    write_file("schemes", "scheme: Flat\nprofit: books\nbands: 10% above 0")
    expect report_on("A,,100,0,0,0,0").contains("tax of ₹10. No other scheme is open.")
  })
}

test "a mistake in either file means that no report is printed" with scenarios {
  with_examples(() => {
    write_file("bad", "{header}\nA,,9,0,0,0,0\nB,,9,10,0,0,0\n")
    expect run_command("schemes bad") == CommandResult {
      exit_code: 1,
      stderr: "twoways: bad, line 3: cash receipts are more than turnover\n",
    }

    expect run_command("bad clients") == CommandResult {
      exit_code: 1,
      stderr: "twoways: bad, line 1: expected a setting, a colon and a value\n",
    }

    expect run_command("schemes x")
      == CommandResult { exit_code: 2, stderr: "twoways: \"x\": no such file or folder\n" }
  })
}

test "a scheme that requires and excludes a tag is refused, and doesn't make the advice dearer"
    with scenarios {
  with_examples(() => {
    write_file("slip", example_schemes.utf8_lossy().replace("  excludes: none\n", ""))
    expect run_command("slip clients") == CommandResult {
      exit_code: 1,
      stderr: "twoways: slip, line 41: this scheme both requires and excludes \"senior\"\n",
    }
  })
}

test "a name of nothing but spaces of any kind is no name" with scenarios {
  with_examples(() => {
    write_file("bad", "{header}\n{each(" ", "\u{a0}", "\u{3000} \u{200b}")},,9,0,0,0,0\n")
    expect run_command("schemes bad")
      == CommandResult { exit_code: 1, stderr: "twoways: bad, line 2: the client has no name\n" }
  })
}

test "lost output is reported" with scenarios {
  with_examples(() => {
    process = start_command("schemes clients")
    process.close_output()
    expect process.wait_for_exit(1m) == 3
  })
}

test "the spread sets the range of outcomes" with scenarios {
  with_examples(() => {
    report = report_on("A,resident,1000,0,0,0,0", "--spread 7")
    expect report.contains("\n930         -7%") and report.contains("\n1,014     +1.4%")
    expect run_command("schemes clients --spread {each(0, 101)}").exit_code == 2
  })
}

test "the note says when the only scheme closes or opens" with scenarios {
  with_examples(() => {
    write_file("schemes", "scheme: Small\nturnover limit: 120\nprofit: books\nbands: 10% above 0")
    expect report_on("A,,100,0,0,0,0").contains("""
      Turnover, now ₹100: the advice holds from ₹50 to ₹120.
        The search stopped at ₹50, the end of the spread.
        After a rise of ₹21, no scheme can be used.
          At ₹120: #1 costs ₹12
          At ₹121: #1 can't be used
      """)
    expect report_on("A,,200,0,0,0,0").contains("""
        After a fall of ₹80, use #1.
          At ₹121: #1 can't be used
          At ₹120: #1 costs ₹12
      """)
  })
}

test "a client with no turnover has none to move" with scenarios {
  with_examples(() => {
    expect report_on("A,resident,0,0,500,0,900")
      .contains("Turnover, now ₹0: the advice holds from ₹0 to ₹0.\n")
  })
}

test "a client is told which turnover limit keeps them out" with scenarios {
  with_examples(() => {
    write_file(
      "schemes",
      "scheme: A\nturnover limit: 99 if cash is at most 5%\nprofit: books\nbands: none",
    )
    expect report_on("A,,100,6,0,0,0").contains("#1  A  not eligible  takes too much in cash\n")
    expect report_on("A,,100,5,0,0,0").contains("#1  A  not eligible  turnover is above ₹99\n")
  })
}

// These rows make a file large enough to be read in pieces.
fn with_long_rows(last: [u8]) -> List<u8> {
  concat([header, "\n", "{"A".repeat(9000)},resident,100,0,0,0,0\n".repeat(2), last])
}

test "a large file's mistakes are worded as a small one's are" with scenarios {
  with_examples(() => {
    write_file("large", with_long_rows("B,,9,10,0,0,0\n"))
    expect run_command("schemes large") == CommandResult {
      exit_code: 1,
      stderr: "twoways: large, line 4: cash receipts are more than turnover\n",
    }

    write_file("large", with_long_rows([0xff]))
    expect run_command("schemes large").exit_code == 2
  })
}

test "whatever fails, what's printed is right, and a report that's cut short is an error"
    with scenarios {
  with_examples(() => {
    write_file("large", with_long_rows("B,resident,9,0,0,0,0\n"))
    whole = run_command("schemes large").stdout
    simulate(() => {
      result = run_command("schemes large")
      expect whole.starts_with(result.stdout)
      expect result.exit_code != 0 or result.stdout == whole
    })
  })
}

test "a cell can have a line break in it" with scenarios {
  with_examples(() => {
    row = "\"B\nC,,9,0,0,0,0\nD\",resident,9,0,0,0,0"
    last = report_on(row)
    expect last.starts_with("== B\u{fffd}C,,9,0,0,0,0\u{fffd}D ==\n")

    write_file("large", with_long_rows(""))
    first = run_command("schemes large").stdout
    write_file("large", with_long_rows(row))
    expect run_command("schemes large") == CommandResult { stdout: first + last }
  })
}

test "a file with no clients has an empty report, but needs its header" with scenarios {
  with_examples(() => {
    write_file("none", each(header, "\n{header}\n"))
    expect run_command("schemes none") == CommandResult {}
    write_file("none", "")
    expect run_command("schemes none").exit_code == 1
  })
}

const books_or_flat = """
  tags: resident
  deductions: gifts

  scheme: Books
    requires: resident
    profit: books
    bands: 10% above 0

  scheme: Flat
    requires: resident
    turnover limit: 12,00,000
    profit: 8% of turnover
    allows: gifts
    bands: 10% above 0
  """

fn run_on(schemes: Str, clients: Str, options: Str = "") -> CommandResult {
  write_file("schemes", schemes)
  write_file("clients", clients)
  run_command("schemes clients {options}".trim())
}

test "a present scheme adds a line under the advice, and changes nothing else" with scenarios {
  clients = """
    {header},gifts,present scheme
    Could save,resident,1000000,0,800000,100000,0,,Books
    Stays,resident,1000000,0,800000,120000,0,,Flat
    Grown,resident,1300000,0,1000000,100000,0,,Flat
    New,resident,1000000,0,800000,100000,0,,
    Abroad,,1000000,0,800000,100000,0,,Books
    """
  with_examples(() => {
    report = run_on(books_or_flat, clients).stdout
    openings = report.split_text("== ").filter_map(part => part.cut_text("\n\n").0.cut('\n').1)
    expect openings == [
      "Advice: #2 Flat, with tax of ₹8,000. That's ₹2,000 less than #1.\nNow on #1: changing saves ₹2,000.",
      "Advice: #1 Books, with tax of ₹8,000. #2 costs the same.\nNow on #2: changing saves nothing.",
      "Advice: #1 Books, with tax of ₹20,000. No other scheme is open.\nNow on #2, which can't be used.",
      "Advice: #2 Flat, with tax of ₹8,000. That's ₹2,000 less than #1.",
      "Advice: none, as this client can't use any of the schemes.\nNow on #1, which can't be used.",
    ]

    without_column = clients.lines().map(line => line.cut_last(',').0).join("\n")
    expect report.lines().filter(line => not line.starts_with("Now on"))
      == run_on(books_or_flat, without_column).stdout.lines()
  })
}
