// The table of outcomes, and the line under it.
import server/scenarios
import ../main { deductions_header, example_clients, expect_report, report_on, run_on }
import ../samples { example_schemes }

const loss_between_rows: Str = embed "expected/loss_between_rows.txt"

test "the spread sets the range of outcomes" with scenarios {
  report = report_on("A,resident,1000,0,0,0,0", "--spread 7")
  expect report.contains("\n930         -7%") and report.contains("\n1,014     +1.4%")
  expect run_on(example_schemes, example_clients, "--spread {each(0, 101)}").exit_code == 2
}

// The note has #1 costing ₹9,56,800 more than #2 at ₹3,00,00,000, which is between two rows.
test "the worst outcome in the table isn't called the most that can be lost" with scenarios {
  expect report_on("C,resident,33500000,0,26800000,1000000,0").ends_with(
    "\n#1 is the advice in 7 of these 11. In the worst of these where it can be used, it costs"
      + " ₹7,97,060 more than the best. Between them, the gap may be wider.\n\n"
  )
}

test "a loss between two rows is in the note, though the table shows none" with scenarios {
  clients = "{deductions_header}\nE,resident,30000000,15000000,24900000,1800000,0,,,,\n"
  expect_report(example_schemes, clients, "", loss_between_rows)
}
