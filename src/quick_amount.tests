import ./money { grouped }

test "an amount with commas is read without the plain reader" (amount: Entered) {
  line = "Some shop or other,\"{grouped(max(amount, 1))}\",,,,,,,,,,,,,,,,"
  expect read_grouped(line, 19)?.value == max(amount, 1)
}
