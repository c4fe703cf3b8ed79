test "an end is at a change only if the search moved it" {
  (searched, found) = (Span { from: 50, to: 150 }, Span { from: 50, to: 149 })
  expect (found.end(-1), found.end(1)) == (50, 149)
  expect found.ends_at_change(1, searched) and not found.ends_at_change(-1, searched)
}

test "a half goes up" {
  expect [0, 49, 50, 149, 150].map(amount => nearest(amount, 100)) == [0, 0, 100, 100, 200]
  expect [1, 2, 4, 5].map(amount => nearest(amount, 3)) == [0, 3, 3, 6]
}

fn in_hundreds(from: Int, now: Int, to: Int) -> (Int, Int) {
  shown = Span { from, to }.rounded(now, 100)
  (shown.from, shown.to)
}

test "each end goes to the nearest multiple, if that's in the span" {
  expect in_hundreds(150, 300, 449) == (200, 400)
  expect in_hundreds(0, 0, 400) == (0, 400)
  expect in_hundreds(160, 200, 240) == (200, 200)
}

test "an end stays exact where the nearest multiple is past today's figure" {
  expect in_hundreds(160, 170, 340) == (160, 300)
  expect in_hundreds(160, 310, 340) == (200, 340)
}

test "an end that would leave the span goes inward" {
  expect in_hundreds(149, 300, 450) == (200, 400)
  expect in_hundreds(101, 200, 299) == (200, 200)
}

test "an end stays exact where going inward would pass today's figure" {
  expect in_hundreds(140, 170, 260) == (140, 200)
  expect in_hundreds(140, 230, 260) == (200, 260)
}

test "a span with no multiple in it stays exact" {
  (from, to) = each((110, 140), (110, 190), (160, 190), (150, 150))
  expect in_hundreds(from, each(from, to), to) == (from, to)
}

test "rounding never widens a span, or leaves out today's figure" {
  for unit in 1..=9 {
    for from in 0..20 {
      for to in from..20 {
        for now in from..=to {
          shown = Span { from, to }.rounded(now, unit)
          expect from <= shown.from <= now <= shown.to <= to
        }
      }
    }
  }
}
