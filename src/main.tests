// These tests run the real main on a simulated machine. This file has the ways to do that, and what
// holds for any run. The tests of each part of the command are in command/.
import server/scenarios { CommandResult, run_command, start_command, write_file }
import ./samples { example_schemes, header }

pub const example_clients: Str = embed "../examples/clients.csv"
pub const example_report: Str = embed "../examples/report.txt"
pub const deductions_header = "{header},80C,80D,home loan,donations"

// Runs a scene on a new machine, which has schemes.txt and clients.csv.
pub fn with_files(schemes: Str, clients: [u8], scene: fn()) {
  scenarios.run(main, autostart: false, () => {
    write_file("schemes.txt", schemes)
    write_file("clients.csv", clients)
    scene()
  })
}

pub fn run_on(schemes: Str, clients: [u8], options: Str = "") -> CommandResult {
  var result = CommandResult {}
  with_files(schemes, clients, () => {
    result = run_command("schemes.txt clients.csv {options}".trim())
  })

  result
}

// Returns the report on one client, who claims no deductions.
pub fn report_on(row: Str, options: Str = "", schemes: Str = example_schemes) -> Text {
  run_on(schemes, "{header}\n{row}\n", options).stdout
}

pub fn expect_report(schemes: Str, clients: Str, options: Str, report: Str) {
  expect run_on(schemes, clients, options) == CommandResult { stdout: report }
}

// These rows make a file large enough to be read in pieces.
pub fn with_long_rows(last: [u8]) -> List<u8> {
  concat([header, "\n", "{"A".repeat(9000)},resident,100,0,0,0,0\n".repeat(2), last])
}

test "a mistake in either file means that no report is printed" with scenarios {
  bad = "{header}\nA,,9,0,0,0,0\nB,,9,10,0,0,0\n"
  expect run_on(example_schemes, bad) == CommandResult {
    exit_code: 1,
    stderr: "twoways: clients.csv, line 3: cash receipts are more than turnover\n",
  }

  expect run_on(bad, example_clients) == CommandResult {
    exit_code: 1,
    stderr: "twoways: schemes.txt, line 1: expected a setting, a colon and a value\n",
  }

  with_files(example_schemes, example_clients, () => {
    expect run_command("schemes.txt x")
      == CommandResult { exit_code: 2, stderr: "twoways: \"x\": no such file or folder\n" }
  })
}

test "lost output is reported" with scenarios {
  options = each("", " --summary")
  with_files(example_schemes, example_clients, () => {
    process = start_command("schemes.txt clients.csv{options}")
    process.close_output()
    expect process.wait_for_exit(1m) == 3
  })
}

test "whatever fails, what's printed is right, and a report that's cut short is an error"
    with scenarios {
  command = "schemes.txt clients.csv{each("", " --summary")}"
  with_files(example_schemes, with_long_rows("B,resident,9,0,0,0,0\n"), () => {
    whole = run_command(command).stdout
    simulate(() => {
      result = run_command(command)
      expect whole.starts_with(result.stdout)
      expect result.exit_code != 0 or result.stdout == whole
    })
  })
}
