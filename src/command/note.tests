// The note on how far each figure can move, and the limits that it gives.
import server/scenarios
import ../main { deductions_header, report_on, run_on }
import ../samples { example_schemes, header }
import ./inputs { tiers }

test "the note says when the only scheme closes or opens" with scenarios {
  schemes = "scheme: Small\nturnover limit: 120\nprofit: books\nbands: 10% above 0"
  expect report_on("A,,100,0,0,0,0", schemes: schemes).contains("""
    Turnover, now ₹100: the advice holds from ₹50 to ₹120.
      The search stopped at ₹50, the end of the spread.
      After a rise of ₹21, no scheme can be used.
        At ₹120: #1 costs ₹12
        At ₹121: #1 can't be used
    """)
  expect report_on("A,,200,0,0,0,0", schemes: schemes).contains("""
      After a fall of ₹80, use #1.
        At ₹121: #1 can't be used
        At ₹120: #1 costs ₹12
    """)
}

test "a client with no turnover has none to move" with scenarios {
  expect report_on("A,resident,0,0,500,0,900")
    .contains("Turnover, now ₹0: the advice holds from ₹0 to ₹0.\n")
}

test "the note says that the advice rests on the share of cash" with scenarios {
  report =
    report_on("B,resident,28500000,1425000,24200000,1600000,0", each("", "--round 70,00,000"))
  expect report.contains("""
        At ₹3,00,00,001: #2 can't be used, #1 costs ₹4,76,210
      #2 needs turnover of at most ₹2,00,00,000, or at most ₹3,00,00,000 if cash is at most 5%.
      Cash is 5% of turnover, and is taken to keep that share.
    80C, now ₹0:
    """)
}

test "the note gives a limit that's just past the first change" with scenarios {
  clients = "{deductions_header}\nD,resident,19800000,19800000,16830000,0,0,150000,25000,,400000"
  expect run_on(example_schemes, clients).stdout.contains("""
        At ₹1,99,99,432: #4 costs ₹1,24,790, #2 costs ₹1,24,790
      #4 needs turnover of at most ₹2,00,00,000, or at most ₹3,00,00,000 if cash is at most 5%.
      Cash is 100% of turnover, and is taken to keep that share.
    80C, now ₹1,50,000:
    """)
}

test "limits are given as written, and the share of cash only where it matters" with scenarios {
  tiers_need =
    "  #1 needs turnover of at most ₹30,00,000 if cash is at most 0.5%, or at most ₹10,00,000,"
      + " or at most ₹20,00,000 if cash is at most 33.4%.\n"
  keeps = "of turnover, and is taken to keep that share.\n"
  (row, ending) = each(
    ("A third,trader,900000,300000", "spread.\n{tiers_need}  Cash is 33.34% {keeps}"),
    ("One rupee,trader,2400000,1", "used\n{tiers_need}  Cash is 0.01% {keeps}"),
    ("No cash,trader,2400000,0", "used\n{tiers_need}  Cash is 0% {keeps}"),
    ("On a multiple,trader,1000000,2500", "spread.\n{tiers_need}  Cash is 0.25% {keeps}"),
    ("New shop,trader,0,0", "from ₹0 to ₹0.\n{tiers_need}"),
    ("Farm,farmer,900000,300000", "spread.\n  #2 needs turnover of at most ₹50,00,000.\n"),
    ("Workshop,maker,900000,300000", "the end of the spread.\n"),
    ("Too much cash,trader,2400000,12001", "the end of the spread.\n"),
  )
  expect run_on(tiers, "{header}\n{row},0,0,0").stdout.contains("{ending}\nYear-end outcomes")
}
