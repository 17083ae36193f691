const one = "= lines 1  total 1.00  weighted 1.00  squared 1.00"
const two = "= lines 2  total 3.00  weighted 5.00  squared 9.00"

test "notes are kept, and aren't counted" {
  expect sealed("# March 2026\n\na 1\n##\n#104 cheque\t2 \n", none)
    == "# March 2026\n\na 1\n##\n#104 cheque\t2 \n{two}\n".bytes
}

test "a page ends at a mark, or when it's full" {
  expect sealed("a 1\n=\nb 1\nc 2\n", none) == "a 1\n{one}\nb 1\nc 2\n{two}\n".bytes
  expect sealed("a 1\nb 2\nc 1\n", 2) == "a 1\nb 2\n{two}\nc 1\n{one}\n".bytes
}

test "an empty page gets no footer" {
  expect sealed("=\na 1\nb 2\n = \n=\n# end\n", 2) == "a 1\nb 2\n{two}\n# end\n".bytes
}

test "footers end as the ledger's lines do" {
  ending = each("\n", "\r\n", "\r")
  expect sealed("a 1{ending}b 2", none) == "a 1{ending}b 2{ending}{two}{ending}".bytes
}

test "a byte-order mark and other encodings pass through" {
  ledger = concat([[0xef, 0xbb, 0xbf], "# top\ncaf", [0xe9], " 1\n"])
  expect sealed(ledger, none) == concat([ledger, one, "\n"])
}

test "what can't be sealed" {
  expect sealed(each("", "# heading\n=\n"), none) fails :no_figures
  expect sealed("a 1\n\nHeading\n", none) fails :no_amount(3)
  expect sealed("a 1\n=85.00\n", none) fails :no_amount(2)
  expect sealed("a 5000000000.00\n", none) fails :no_amount(1)
  expect sealed("a 1\n{one}\n", none) fails :already_sealed(2)
}

test "a footer that can't be read isn't taken for the end of a page" {
  expect sealed("a 1\n{each("= lines 1", "==", "= 1.00")}\n", none) fails :already_sealed(2)
}
