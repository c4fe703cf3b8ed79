import ./money { Figure }

test "it rounds as the plain version does, and backward too" (rounding: Rounding, amount: Figure) {
  rounder = Rounder(rounding)
  expect rounder.of_exact(amount) == rounding.of_exact(amount)
  expect rounder.of_rupees(amount) == rounding.of_rupees(amount)

  exact = rounder.most_exact(amount)
  expect rounding.of_exact(exact) <= amount < rounding.of_exact(exact + 1)
  rupees = rounder.most_rupees(amount)
  expect rounding.of_rupees(rupees) <= amount < rounding.of_rupees(rupees + 1)
}

// A reciprocal that was slightly off would show just where the rounded amount steps up.
test "the reciprocals are exact for the largest amounts" (rounding: Rounding, below: u16) {
  rounder = Rounder(rounding)
  step = rounding.unit * full_rate
  exact = rounder.most_exact(((1 << 51) / step - 2 - below) * rounding.unit)
  for near in [exact, exact + 1] { expect rounder.of_exact(near) == rounding.of_exact(near) }
}

test "a rounded share can be taken off again" (rounding: Rounding, rate: Rate, total: Figure) {
  most = Rounder(rounding).most_before_share(rate, total)
  expect most + rounding.of_exact(most * rate) <= total
  expect most + 1 + rounding.of_exact((most + 1) * rate) > total
}
