// These tests run the real main on a simulated machine.
import server/scenarios { CommandResult, run_command, start_command }

const march = """
  # Riverside Rovers, March
  Subscriptions     240.00
  Pitch hire        -85.00
  Referee           -35.00
  Raffle             62.40
  Match balls       -47.97

  """

const march_footer = "= lines 5  total 134.43  weighted -25.25  squared -615.85\n"

fn with_tool(scene: fn()) {
  scenarios.run(main, autostart: false, files: [("march", march)], scene)
}

fn refused(message: Str) -> CommandResult {
  CommandResult { exit_code: 2, stderr: "footing: {message}\n" }
}

test "seal reads a file or standard input" with scenarios {
  with_tool(() => {
    expect run_command("seal march") == CommandResult { stdout: march + march_footer }
    expect run_command("seal", input: march) == CommandResult { stdout: march + march_footer }
    expect run_command("seal march --lines 2").stdout.count("= lines") == 3
  })
}

test "seal --names adds the sums of each page's codes" with scenarios {
  ledger = "# March\nAnn 5.00\nBob 7.00\nCat 9.00\nPitch   HIRE  -1,085\n+7.5\n=\nCafé 0\n"
  with_tool(() => {
    expect run_command("seal --names --lines 3", input: ledger) == CommandResult {
      stdout: """
        # March
        Ann 5.00
        Bob 7.00
        Cat 9.00
        = lines 3  total 21.00  weighted 46.00  squared 114.00  names 15652 28281 61245
        Pitch   HIRE  -1,085
        +7.5
        = lines 2  total -1077.50  weighted -1070.00  squared -1055.00  names 9911 13675 21203
        Café 0
        = lines 1  total 0.00  weighted 0.00  squared 0.00  names 3790 3790 3790

        """,
    }
  })
}

test "seal skips empty pages, and its sums wrap around the prime" with scenarios {
  first = "# March 2026\r\n#104 cheque -45.00\r\nGrant 1,250\r\n"
  second = "Ground 4,999,999,999.94\r\nStand 0.02"
  with_tool(() => {
    expect run_command("seal", input: "=\r\n{first} = \r\n=\r\n{second}") == CommandResult {
      stdout: first
        + "= lines 2  total 1205.00  weighted 2455.00  squared 4955.00\r\n"
        + second
        + "\r\n= lines 2  total -4999999999.93  weighted -4999999999.91  squared -4999999999.87\r\n",
    }
  })
}

test "seal prints nothing if it can't seal everything" with scenarios {
  with_tool(() => {
    expect run_command("seal x") == refused("\"x\": no such file or folder")
    expect run_command("seal") == refused("there are no figures to seal")
    expect run_command("seal -n 1", input: "a 1\nb 12,50\n") == refused(
      "line 2 doesn't end with an amount such as -12.50, of at most 4999999999.94. "
        + "If it's a heading, start it with \"# \""
    )
    expect run_command("seal", input: march + march_footer) == refused(
      "line 7 looks like a footer, and sealing a page again would hide its slips. "
        + "To end a page, write \"=\" alone"
    )
    expect run_command("seal march --lines 0").exit_code == 2
  })
}

test "seal refuses a sealed ledger, even with another page length" with scenarios {
  sealed = "Ann 5.00\nBob 7.00\n= lines 2  total 12.00  weighted 19.00  squared 33.00\n"
  with_tool(() => {
    expect run_command("seal --lines 1", input: sealed) == refused(
      "line 3 looks like a footer, and sealing a page again would hide its slips. "
        + "To end a page, write \"=\" alone"
    )
  })
}

test "check's exit code says whether every page agrees" with scenarios {
  with_tool(() => {
    expect run_command("check", input: march + march_footer)
      == CommandResult { stdout: "Page 1: the totals agree.\n" }
    expect run_command("check", input: march.replace("62.40", "26.40") + march_footer).exit_code
      == 1
    expect run_command("check march").exit_code == 1
    expect run_command("check") == refused("there are no pages to check")
  })
}

test "a page that wasn't checked, or can't be corrected, fails wherever it is" with scenarios {
  sealed = march + march_footer
  page = each(
    march + "= lines 5\n",
    "March\n" + sealed,
    sealed.replace("5.00", "S.00"),
    sealed.replace("5.00", "6.00"),
    sealed.replace("134.43", "143.43"),
  )

  with_tool(() => {
    for input in [page, page + sealed, sealed + page] {
      expect run_command("check", input: input).exit_code == 1
      fixed = run_command("fix", input: input)
      expect fixed.exit_code == 1 and fixed.stdout == input
    }
  })
}

test "fix prints the ledger, and reports on standard error" with scenarios {
  with_tool(() => {
    sealed = march + march_footer
    expect run_command("fix", input: sealed) == CommandResult { stdout: sealed }
    expect run_command("fix", input: sealed.replace("62.40", "26.40")) == CommandResult {
      stdout: sealed,
      stderr: """
        Page 1: one slip explains the totals. The page has been corrected.
          The amount on line 5 (Raffle 26.40) should be 62.40. Two digits changed places.

        """,
    }

    unsealed = run_command("fix march")
    expect unsealed.exit_code == 1 and unsealed.stdout == march
    expect run_command("fix") == refused("there are no pages to check")
  })
}

test "fix exits with 0 once every page with names passes" with scenarios {
  pages = [
    (
      "Bob 7.00\nAnn 5.00\nCat 9.00\n",
      "Ann 5.00\nBob 7.00\nCat 9.00\n",
      "= lines 3  total 21.00  weighted 46.00  squared 114.00  names 15652 28281 61245\n",
    ),
    (
      "Subs        -5.00\nPitch      240.00\n",
      "Subs       240.00\nPitch       -5.00\n",
      "= lines 2  total 235.00  weighted 230.00  squared 220.00  names 14494 22849 39559\n",
    ),
    (
      "Cat 5.00\nBob 5.00\nAnn 5.00\nKit -8.00\n",
      "Ann 5.00\nBob 5.00\nCat 5.00\nKit -8.00\n",
      "= lines 4  total 7.00  weighted -2.00  squared -58.00  names 18808 44279 128905\n",
    ),
    (
      "Cheque 104\nAnn 5.00\n",
      "Cheque 104 -104.50\nAnn 5.00\n",
      "= lines 2  total -99.50  weighted -94.50  squared -84.50  names 9259 16135 29887\n",
    ),
    (
      "Ann 5.00\nSubs 46\n",
      "Ann 5.00\nSubs 45.00\n",
      "= lines 2  total 50.00  weighted 95.00  squared 185.00  names 14109 21342 35808\n",
    ),
    (
      "Ann 5.00\nSubs 10.OO\n",
      "Ann 5.00\nSubs 10.00\n",
      "= lines 2  total 15.00  weighted 25.00  squared 45.00  names 11103 15330 23784\n",
    ),
  ]

  input = pages.map(((typed, _, footer)) => typed + footer).join("")
  with_tool(() => {
    fixed = run_command("fix", input: input)
    expect fixed.stdout == pages.map(((_, paper, footer)) => paper + footer).join("")
    expect fixed.exit_code == 0 and fixed.stderr.count("has been corrected.") == 6
    expect run_command(each("check", "fix"), input: input.replace("Kit", "Kid")).exit_code == 1
  })
}

test "a reader that goes away ends the tool with 141" with scenarios {
  with_tool(() => {
    process = start_command("seal march")
    process.close_output()
    expect process.wait_for_exit(1m) == 141
  })
}
