// What the command accepts in its files, and how it refuses the rest.
import server/scenarios { CommandResult }
import ../main { deductions_header, example_clients, report_on, run_on, with_long_rows }
import ../samples { example_schemes, header }
import ./inputs { tiers }

test "a scheme that requires and excludes a tag is refused, and doesn't make the advice dearer"
    with scenarios {
  slip = example_schemes.replace("  excludes: none\n", "")
  expect run_on(slip, example_clients) == CommandResult {
    exit_code: 1,
    stderr: "twoways: schemes.txt, line 41: this scheme both requires and excludes \"senior\"\n",
  }
}

test "a name of nothing but spaces of any kind is no name" with scenarios {
  clients = "{header}\n{each(" ", "\u{a0}", "\u{3000} \u{200b}")},,9,0,0,0,0\n"
  expect run_on(example_schemes, clients) == CommandResult {
    exit_code: 1,
    stderr: "twoways: clients.csv, line 2: the client has no name\n",
  }
}

test "a deduction's column has to be spelled as it was declared" with scenarios {
  clients = "{header},80c\nAsha,resident,18000000,9000000,15300000,1300000,40000,150000\n"
  expect run_on(example_schemes, clients) == CommandResult {
    exit_code: 1,
    stderr: "twoways: clients.csv, line 1: \"80c\" isn't one of the deductions that the schemes file declares\n",
  }
}

test "a file with no clients has an empty report, but needs its header" with scenarios {
  expect run_on(example_schemes, each(header, "\n{header}\n")) == CommandResult {}
  expect run_on(example_schemes, "").exit_code == 1
}

test "a cell can have a line break in it" with scenarios {
  row = "\"B\nC,,9,0,0,0,0\nD\",resident,9,0,0,0,0"
  last = report_on(row)
  expect last.starts_with("== B\u{fffd}C,,9,0,0,0,0\u{fffd}D ==\n")

  first = run_on(example_schemes, with_long_rows("")).stdout
  expect run_on(example_schemes, with_long_rows(row)) == CommandResult { stdout: first + last }
}

test "a large file's mistakes are worded as a small one's are" with scenarios {
  expect run_on(example_schemes, with_long_rows("B,,9,10,0,0,0\n")) == CommandResult {
    exit_code: 1,
    stderr: "twoways: clients.csv, line 4: cash receipts are more than turnover\n",
  }

  expect run_on(example_schemes, with_long_rows([0xff])).exit_code == 2
}

test "an amount without quotes isn't read as three cells" with scenarios {
  clients = "{deductions_header}\nA,resident,18000000,9000000,15300000,1300000,4,00,000,,\n"
  expect run_on(example_schemes, clients) == CommandResult {
    exit_code: 1,
    stderr: "twoways: clients.csv, line 2: 80C: \"00\" isn't a whole number of rupees from 0 to 10,00,00,00,000\n",
  }
}

test "a leading zero is refused in the schemes file and in an option" with scenarios {
  clients = "{header}\nA,farmer,900000,0,0,0,0\n"
  (option, options) = each(("--worth", "--summary --worth 000"), ("--round", "--round 01000"))
  expect run_on(tiers.replace("50,00,000", "05000000"), clients, "--summary") == CommandResult {
    exit_code: 1,
    stderr: "twoways: schemes.txt, line 12: \"05000000\" isn't a whole number of rupees from 0 to 10,00,00,00,000\n",
  }

  result = run_on(tiers, clients, options)
  expect result.exit_code == 2 and result.stdout == "" and result.stderr.contains(option)
}

test "rates and the spread can still begin with a zero" with scenarios {
  clients = "{header}\nA,trader,900000,0,0,0,0\n"
  expect run_on(tiers.replace("10%", "010%").replace("0.5%", "00.5%"), clients, "--spread 07")
    == CommandResult { stdout: run_on(tiers, clients, "--spread 7").stdout }
}
