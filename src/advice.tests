const client = Client { name: "Asha", figures: Figures { turnover: 1000 } }
const open = Scheme { name: "Open" }
const closed = Scheme { name: "Closed", requires: [0] }

test "a cheaper scheme is passed over if the client can't use it" {
  comparison = compare([open, closed, open], client, 1000, [30, 10, 20])
  expect comparison.advice == 2
  expect comparison.taxes == [some(30), none, some(20)]
}

test "the first listed wins a tie" {
  expect compare([open, open, open], client, 1000, [30, 20, 20]).advice == 1
}

test "there's no advice if no scheme is open" {
  expect compare([closed], client, 1000, [0]).advice is none
}
