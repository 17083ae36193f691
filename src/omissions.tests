// What check and fix make of a line that was skipped.
import ./helpers { disagreement, good, good_footer }
import ./review { check, fix }

test "an omitted line is put back, without its description" {
  (line, place) = each(
    ("Subs 10.00", "at the top of the page, before line 1 (Pitch -2.50)"),
    ("Pitch -2.50", "between line 1 (Subs 10.00) and line 2 (Raffle 0.75)"),
    ("Raffle 0.75", "at the foot of the page, after line 2 (Pitch -2.50)"),
  )

  figure = line.split(' ').last() else panic("each line has an amount")
  fixed = fix(good.replace("{line}\n", ""))
  expect fixed.ledger == good.replace(line, "(omitted line) {figure}").bytes
  expect fixed.report.ends_with("  A line for {figure} was skipped {place}.\n")
}

test "each side of a heading is a place for a skipped line, unless it's the ledger's title" {
  sums = "= lines 3  total -73.00  weighted -236.00  squared -732.00"
  typed = """

    # March
    Bob 7.00
    Pitch -85.00
    {sums}
    Ann 5.00
    # Costs
    Pitch -85.00
    {sums}
    # Income
    Bob 7.00
    Pitch -85.00
    {sums}  names 14565 25020 51462
    Ann 5.00
    Bob 7.00

    # Away
    # Costs
    {sums}

    """

  fixed = fix(typed)
  expect fixed.ledger.utf8_lossy() == typed.replace("# March\n", "# March\n(omitted line) 5.00\n")
  expect not fixed.all_agree and fixed.report.count("The page is left unchanged.") == 3
  expect check(typed) == disagreement("""
    Page 1: one slip explains the totals.
      A line for 5.00 was skipped at the top of the page, before line 3 (Bob 7.00).
    Page 2: 2 explanations fit, and only the paper can settle which is right.
      A line for 7.00 was skipped between line 6 (Ann 5.00) and line 7 (# Costs).
      A line for 7.00 was skipped between line 7 (# Costs) and line 8 (Pitch -85.00).
    Page 3: 2 explanations fit, and only the paper can settle which is right.
      A line for 5.00 was skipped at the top of the page, before line 10 (# Income).
      A line for 5.00 was skipped between line 10 (# Income) and line 11 (Bob 7.00).
    Page 4: 3 explanations fit, and only the paper can settle which is right.
      A line for -85.00 was skipped between line 15 (Bob 7.00) and line 17 (# Away).
      A line for -85.00 was skipped between line 17 (# Away) and line 18 (# Costs).
      A line for -85.00 was skipped at the foot of the page, after line 18 (# Costs).

    """)
}

test "the names narrow the places for a skipped line, but can't choose a side of a heading" {
  typed = """
    Ann 5.00
    # Juniors
    Cat 5.00
    = lines 3  total 15.00  weighted 30.00  squared 70.00
    Ann 5.00
    # Juniors
    Cat 5.00
    = lines 3  total 15.00  weighted 30.00  squared 70.00  names 15505 31067 76057
    Ann 5.00
    # Juniors
    Kat 5.00
    = lines 3  total 15.00  weighted 30.00  squared 70.00  names 15505 31067 76057

    """

  expect check(typed) == disagreement("""
    Page 1: 4 explanations fit, and only the paper can settle which is right.
      A line for 5.00 was skipped at the top of the page, before line 1 (Ann 5.00).
      A line for 5.00 was skipped between line 1 (Ann 5.00) and line 2 (# Juniors).
      A line for 5.00 was skipped between line 2 (# Juniors) and line 3 (Cat 5.00).
      A line for 5.00 was skipped at the foot of the page, after line 3 (Cat 5.00).
    Page 2: 2 explanations fit, and only the paper can settle which is right.
      A line for 5.00 was skipped between line 5 (Ann 5.00) and line 6 (# Juniors).
      A line for 5.00 was skipped between line 6 (# Juniors) and line 7 (Cat 5.00).
    Page 3: 4 explanations fit, and only the paper can settle which is right.
      A line for 5.00 was skipped at the top of the page, before line 9 (Ann 5.00).
      A line for 5.00 was skipped between line 9 (Ann 5.00) and line 10 (# Juniors).
      A line for 5.00 was skipped between line 10 (# Juniors) and line 11 (Kat 5.00).
      A line for 5.00 was skipped at the foot of the page, after line 11 (Kat 5.00).
      Compare the descriptions, and the footer's names, with the paper.

    """)
}

test "only the first of the headings that open a ledger is its title" {
  expect check("\u{feff} \n# May\n# Income\nPitch -2.50\nRaffle 0.75\n{good_footer}")
    == disagreement("""
      Page 1: 2 explanations fit, and only the paper can settle which is right.
        A line for 10.00 was skipped at the top of the page, before line 3 (# Income).
        A line for 10.00 was skipped between line 3 (# Income) and line 4 (Pitch -2.50).

      """)
}

// README.md warns of this.
test "a first line that's skipped above a heading comes back below it" {
  rest = "Pitch -2.50\nRaffle 0.75\n{good_footer}"
  expect fix("# Costs\n{rest}").ledger.utf8_lossy() == "# Costs\n(omitted line) 10.00\n{rest}"
}

test "a line that's put back ends as the line below it does" {
  (usual, below) = each(("\n", "\r\n"), ("\r\n", "\r"), ("\r", "\n"))
  expect fix("Subs 10.00{usual}Raffle 0.75{below}{good_footer}").ledger
    == "Subs 10.00{usual}(omitted line) -2.50{below}Raffle 0.75{below}{good_footer}".bytes
}

test "a page's only line is put back" {
  typed = "= lines 1 total 5 weighted 5 squared 5"
  expect fix("#\r\n" + typed).ledger == "#\r\n(omitted line) 5.00\r\n{typed}".bytes
}
