import ./figures { Figures }

const resident = 0
const opted_out = 1

const presumptive = Scheme {
  name: "Presumptive",
  requires: [resident],
  excludes: [opted_out],
  turnover_limits: [
    TurnoverLimit { up_to: 3000, max_cash_share: 500 },
    TurnoverLimit { up_to: 2000 },
  ],
}

fn shopkeeper(take tags: List<Tag>, cash_receipts: u8) -> Client {
  Client { name: "Asha", tags, figures: Figures { turnover: 1000, cash_receipts } }
}

test "tags let a client in or keep them out" {
  expect presumptive.refusal(shopkeeper([resident], 0), 1000) is none
  expect presumptive.refusal(shopkeeper([], 0), 1000) == :lacks_tag(resident)
  expect presumptive.refusal(shopkeeper([resident, opted_out], 0), 1000) == :has_tag(opted_out)
}

test "the higher limit needs little cash, and both include their last rupee" {
  expect presumptive.refusal(shopkeeper([resident], 50), 3000) is none
  expect presumptive.refusal(shopkeeper([resident], 50), 3001) == :turnover_above(3000)
  expect presumptive.refusal(shopkeeper([resident], 51), 2000) is none
  expect presumptive.refusal(shopkeeper([resident], 51), 2001) == :turnover_above(2000)
}

test "a client can meet none of the limits" {
  scheme = Scheme { name: "Digital", turnover_limits: [presumptive.turnover_limits[0]] }
  expect scheme.refusal(shopkeeper([], 51), 0) == :too_much_cash
}
