test "any amount in the range is read back" (amount: Amount) {
  expect parse_amount(amount.text()) == amount
  expect parse_amount(amount.text().without_trailing_zeros()) == amount
}

expect parse_amount("0.01") == 0.01
expect parse_amount("10000.00") == 10_000
expect parse_amount(".5") == 0.5

expect parse_amount(each("0", "0.00", "10000.01", "99999999999999999999")) is none
expect parse_amount(each("1.005", "5.000", "1e2", "+5", "-5")) is none
expect parse_amount(each("", ".", "1..", "1,000", "5mm", " 5", "NaN", "inf")) is none
