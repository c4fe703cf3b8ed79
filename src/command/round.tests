// `--round`, which puts the ends of the note's ranges in round figures.
import server/scenarios { CommandResult, run_command }
import ../main {
  deductions_header, example_clients, example_report, expect_report, run_on, with_files,
}
import ../samples { example_schemes, header }
import ./inputs { asha, tiers }

const round_figures: Str = embed "expected/round_figures.txt"
const bashir = "Bashir,resident,28500000,1000000,24200000,1600000,0,100000,,180000,"
const chitra = "Chitra,resident;senior;opted-out,32000000,8000000,24000000,2900000,20000,150000,50000,200000,200000"
const deepa = "Deepa,resident,9001000,6000000,7000000,900000,0,150000,,,"
const eastern = "Eastern,,9174321,0,7000000,900000,0,,,,"
const farida = "Farida,resident,4175000,1000000,3300000,250000,0,,,,"

// Returns the lines that give a range, and checks that `--round` changes no other.
fn rounded_lines(row: Str, unit: Str, spread: Int = 50) -> List<Text> {
  clients = "{deductions_header}\n{row}\n"
  exact = run_on(example_schemes, clients, "--spread {spread}").stdout
  rounded = run_on(example_schemes, clients, "--spread {spread} --round {unit}")
  expect rounded.exit_code == 0
  expect rounded.stdout.lines().map(line => line.cut_text("holds from").0)
    == exact.lines().map(line => line.cut_text("holds from").0)
  rounded.stdout.lines().filter(line => line.contains("holds from")).map(line => "{line}")
}

test "a whole report in round figures" with scenarios {
  clients = "{deductions_header}\n{asha}\n"
  expect_report(example_schemes, clients, "--round 1,00,000", round_figures)
}

test "--round gives the ends of the turnover and of each deduction in round figures"
    with scenarios {
  expect rounded_lines(bashir, each("1,00,000", "₹100,000")) == [
    "Turnover, now ₹2,85,00,000: the advice holds from ₹1,86,00,000 to ₹3,00,00,000.",
    "donations, now ₹0: the advice holds from ₹0 to ₹3,00,000.",
  ]

  expect rounded_lines(chitra, "10000") == [
    "Turnover, now ₹3,20,00,000: the advice holds from ₹3,18,10,000 to ₹3,43,70,000.",
    "80C, now ₹1,50,000: the advice holds from ₹40,000 up.",
    "home loan, now ₹2,00,000: the advice holds from ₹90,000 up.",
    "donations, now ₹2,00,000: the advice holds from ₹90,000 up.",
  ]
}

// Asha's advice holds from 1,64,00,027, and Chitra's from 3,18,05,737 to 3,43,73,696.
test "--round never takes an end past a switching point" with scenarios {
  expect rounded_lines(asha, "1,00,000")[0]
    == "Turnover, now ₹1,80,00,000: the advice holds from ₹1,65,00,000 to ₹2,00,00,000."
  expect rounded_lines(chitra, "1,00,000")[..2] == [
    "Turnover, now ₹3,20,00,000: the advice holds from ₹3,19,00,000 to ₹3,43,00,000.",
    "80C, now ₹1,50,000: the advice holds from ₹1,00,000 up.",
  ]

  expect rounded_lines(chitra, "1,00,00,000")[..2] == [
    "Turnover, now ₹3,20,00,000: the advice holds from ₹3,18,05,737 to ₹3,43,73,696.",
    "80C, now ₹1,50,000: the advice holds from ₹36,686 up.",
  ]
}

test "an end stays exact if its nearest multiple is past today's figure" with scenarios {
  expect rounded_lines(chitra, "25,00,000")[0]
    == "Turnover, now ₹3,20,00,000: the advice holds from ₹3,18,05,737 to ₹3,25,00,000."
  expect rounded_lines("{asha}300000", "25,00,000").last()
    == "donations, now ₹3,00,000: the advice holds from ₹0 to ₹3,12,525."
}

test "--round rounds the ends of the spread too" with scenarios {
  expect rounded_lines(deepa, "1,000")
    == ["Turnover, now ₹90,01,000: the advice holds from ₹45,01,000 to ₹94,46,000."]
  expect rounded_lines(eastern, "25,000", 20)
    == ["Turnover, now ₹91,74,321: the advice holds from ₹73,50,000 to ₹1,10,00,000."]
  expect rounded_lines(farida, "25,000", 20)
    == ["Turnover, now ₹41,75,000: the advice holds from ₹33,50,000 to ₹50,00,000."]
}

test "an end of the spread is rounded outward just when the advice holds that far" with scenarios {
  expect rounded_lines(farida, "1,00,000", 21)
    == ["Turnover, now ₹41,75,000: the advice holds from ₹33,00,000 to ₹51,00,000."]
  expect rounded_lines(farida, "1,00,000", 20)
    == ["Turnover, now ₹41,75,000: the advice holds from ₹33,00,000 to ₹50,00,000."]

  // Asha's spread ends at 1,65,60,000 and Deepa's at 93,61,040, both just short of a change.
  expect rounded_lines(asha, "4,00,000", 8)[0]
    == "Turnover, now ₹1,80,00,000: the advice holds from ₹1,68,00,000 to ₹1,96,00,000."
  expect rounded_lines(deepa, "5,00,000", 4)
    == ["Turnover, now ₹90,01,000: the advice holds from ₹85,00,000 to ₹93,61,040."]
}

test "an end of the spread can be rounded to today's figure, but not past it" with scenarios {
  (row, line) = each(
    ("farmer,980000,0", "now ₹9,80,000: the advice holds from ₹9,70,200 to ₹10,00,000."),
    ("farmer,1020000,0", "now ₹10,20,000: the advice holds from ₹10,00,000 to ₹10,30,200."),
    ("trader,1000000,2500", "now ₹10,00,000: the advice holds from ₹10,00,000 to ₹10,00,000."),
  )
  expect run_on(tiers, "{header}\nA,{row},0,0,0", "--spread 1 --round 1,00,000").stdout
    .contains(line)
}

test "no end is rounded to more than twice today's turnover" with scenarios {
  expect rounded_lines("A,,80,0,0,0,0,,,,", "100", 100)
    == ["Turnover, now ₹80: the advice holds from ₹0 to ₹100."]
}

test "--round 1 changes nothing" with scenarios {
  expect run_on(example_schemes, example_clients, "--round 1")
    == CommandResult { stdout: example_report }
}

test "--round needs an amount of at least 1, and the full report" with scenarios {
  options = each(
    "--round 0",
    "--round",
    "--round=",
    "--round -1",
    "--round 1.5",
    "--round 25,00",
    "--round 10000000001",
    "--summary --round 1",
    "--round 1000 --summary --worth 5",
  )
  result = run_on(example_schemes, example_clients, "{options}")
  expect result.exit_code == 2 and result.stdout == "" and result.stderr.contains("--round")
}

test "--round is in the help" with scenarios {
  with_files("", "", () => {
    expect run_command("--help").stdout.contains("--round AMOUNT")
  })
}
