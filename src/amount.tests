test "the ways to write an amount" {
  expect read("45") == 4500
  expect read("45.5") == 4550
  expect read("+045.05") == 4505
  expect read("-0.05") == -5
  expect read("1,250.00") == 125_000
  expect read("-4,999,999,999.94") == -largest
}

test "anything that could be misread is refused" {
  expect read(each("", "-", ".", ".50", "12.", "1.234", "1.2.3", "--1", "1-", "4S.00", "$5"))
    is none
  expect read(each("12,50", ",250", "1,2500", "1250,000", "1,,250", "1,250,")) is none
  expect read(each("4999999999.95", "-4999999999.95", "99999999999999999999999")) is none
}

expect text(0) == "0.00"
expect text(-5) == "-0.05"
expect text(125_000) == "1250.00"

test "an amount reads back as it was written" (cents: Cents) { expect read(text(cents)) == cents }
