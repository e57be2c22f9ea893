// What the command prints with --fair. Whole reports come last.
import server/scenarios { CommandResult, run_command }
import ../everyday { with_optional_coins }
import ../main { expect_report, no_match, not_fair, uk, uk_report, us_report, with_tool }
import ../model { ModelSheet }
import ../printed { check_fair_report }
import ../tiny { Tiny }

fn expect_fairest(sheet: ModelSheet) {
  run = run_command("--fair -", input: sheet.text())
  usual = run_command("-", input: sheet.text())
  if usual.exit_code == 0 {
    expect run == usual
  } else if sheet.fairest() is some(fairest) {
    expect run.exit_code == 5 and check_fair_report(sheet, run.stdout, true) == fairest
  } else {
    expect run == CommandResult { exit_code: 1, stdout: usual.stdout.replace(no_match, not_fair) }
  }
}

test "with --fair, a tiny sheet's choice is the best, and does what's printed" (tiny: Tiny)
    with scenarios {
  var sheet = tiny.sheet()
  for edit coin in sheet.coins { coin.is_optional = true }
  with_tool(() => expect_fairest(sheet))
}

test "with --fair, an everyday sheet's choice is the best, and does what's printed" (seed: u32)
    with scenarios {
  with_tool(() => expect_fairest(with_optional_coins(seed)))
}

test "without --fair, an optional coin is like any other" with scenarios {
  with_tool(() => {
    expect run_command("-", input: uk.utf8_lossy().replace(" optional", each(" optional", "")))
      == CommandResult { exit_code: 1, stdout: uk_report }
  })
}

test "with --fair, the whole sheet decides what's refused" with scenarios {
  sheet = "coin quarter 0.25 units 1..15\ncredit every 1..15\nlimit 20.00\nprice 1 for 0.50"
  with_tool(() => {
    expect run_command("--fair -", input: "{sheet} optional") == CommandResult {
      exit_code: 2,
      stderr: "coinage: line 4: expected 'price CREDITS for MONEY'\n",
    }

    expect run_command("--fair -", input: "{sheet}\ncoin fifty 50 units 1 optional").exit_code == 2
  })
}

test "with --fair, an optional coin above the limit is refused by name" with scenarios {
  sheet = """
    coin quarter 0.25 units 1..99
    coin fifty 50.00 units 1..99 optional
    price 1 for 0.50
    credit every 1..99
    limit 20.00
    """
  with_tool(() => {
    expect run_command("--fair -", input: sheet) == CommandResult {
      exit_code: 2,
      stderr: "coinage: line 2: 'fifty' is worth more than the limit, so it can't be tested\n",
    }
  })
}

test "with --fair, a price is given away where it's judged, and an off coin still sets the places"
    with scenarios {
  sheet = "coin two 2 units 2\ncoin odd 4.25 units 0 optional\ncredit every 1\nlimit 6.30\n"
    + "price 1 for 1.5\nprice 1 for 1.75"
  with_tool(() => {
    expect run_command("--fair -", input: sheet).stdout.contains(
      "up to 6.25.\n\nGiven away\n  At 2.00: 1 credit\n  At 2.00: 1 credit\n"
        + "  At most: 2 credits, first at 4.00\n"
    )
  })
}

test "with --fair, exact settings get the usual report" with scenarios {
  sheet = """
    currency $
    coin quarter 0.25 units 1..15
    coin dollar 1.00 units 1..15 optional
    token brass 0.25 units 1..15 optional
    price 1 for 0.50
    price 3 for 1.00
    credit every 1..15
    bonus 0..3 every 1..15
    limit 20.00
    """
  expect_report("--fair", sheet, 0, us_report)
}

test "with --fair, a coin goes off, and nothing is given away" with scenarios {
  sheet = """
    currency £
    coin 10p 0.10 units 1..15 optional
    coin 50p 0.50 units 1..15
    coin £1 1.00 units 1..15
    coin £2 2.00 units 1..15 optional
    price 1 for 0.50
    price 3 for 1.00
    credit every 1..15
    bonus 0..3 every 1..15
    limit 10.00
    """
  report = """
    FAIR: up to £10.00, equal money buys equal credits, and never fewer than the prices ask.

    Settings
      10p (£0.10)  off
      50p (£0.50)  3 units
      £1 (£1.00)   6 units
      £2 (£2.00)   12 units
      credit       every 2 units
      bonus 1      0 credits every 1 unit (off)

    Price card
      £0.50  1 credit
      £1.00  3 credits
      Not accepted: 10p.
      Good for any other coins, in any order, up to £10.00.

    Given away
      Nothing.

    """
  expect_report("--fair", sheet, 5, report)
}

test "with --fair, a price keeps a small coin on, so a large one goes off" with scenarios {
  sheet = """
    currency £
    coin 10p 0.10 units 1..15 optional
    coin 50p 0.50 units 1..15
    coin £1 1.00 units 1..15
    coin £2 2.00 units 1..15 optional
    price 1 for 0.30
    price 2 for 0.50
    price 5 for 1.00
    credit every 1..15
    bonus 0..3 every 1..15
    limit 10.00
    """
  report = """
    FAIR: up to £10.00, equal money buys equal credits, and never fewer than the prices ask.

    Settings
      10p (£0.10)  1 unit
      50p (£0.50)  5 units
      £1 (£1.00)   10 units
      £2 (£2.00)   off
      credit       every 2 units
      bonus 1      0 credits every 1 unit (off)

    Price card
      £0.30  1 credit
      £0.50  2 credits
      £1.00  5 credits
      Not accepted: £2.
      Good for any other coins, in any order, up to £10.00.

    Given away
      At £0.30: 0 credits
      At £0.50: 0 credits
      At £1.00: 0 credits
      At most: 1 credit, first at £0.20

    Too many credits: £0.20 buys 1 credit this way, where the prices ask for 0.
      insert    paid  units  credits
      2 x 10p  £0.20      2        1

    """
  expect_report("--fair", sheet, 5, report)
}

test "with --fair, giving credits away comes before turning a coin off" with scenarios {
  sheet = """
    currency $
    coin quarter 0.25 units 1..15
    coin dollar 1.00 units 1..15 optional
    token brass 1.00 units 1..15
    price 1 for 0.50
    price 5 for 2.00
    credit every 1..15
    limit 20.00
    """
  report = """
    FAIR: up to $20.00, equal money buys equal credits, and never fewer than the prices ask.

    Settings
      quarter ($0.25)  2 units
      dollar ($1.00)   8 units
      brass ($1.00)    8 units
      credit           every 3 units

    Price card
      $0.50  1 credit
      $2.00  5 credits
      One token (brass) counts as $1.00.
      Good for any coins, in any order, up to $20.00.

    Given away
      At $0.50: 0 credits
      At $2.00: 0 credits
      At most: 4 credits, first at $15.75

    Too many credits: $0.75 buys 2 credits this way, where the prices ask for 1.
      insert        paid  units  credits
      3 x quarter  $0.75      6        2

    """
  expect_report("--fair", sheet, 5, report)
}

test "with --fair, a coin and a token go off" with scenarios {
  sheet = """
    currency $
    coin quarter 0.25 units 1..15
    coin dollar 1.00 units 1..15 optional
    coin five 5.00 units 1..15 optional
    token gold 10.00 units 1..15 optional
    price 1 for 0.25
    price 5 for 1.00
    credit every 1..15
    limit 20.00
    """
  report = """
    FAIR: up to $20.00, equal money buys equal credits, and never fewer than the prices ask.

    Settings
      quarter ($0.25)  3 units
      dollar ($1.00)   12 units
      five ($5.00)     off
      gold ($10.00)    off
      credit           every 2 units

    Price card
      $0.25  1 credit
      $1.00  5 credits
      Not accepted: five, gold.
      Good for any other coins, in any order, up to $20.00.

    Given away
      At $0.25: 0 credits
      At $1.00: 1 credit
      At most: 20 credits, first at $19.50

    Too many credits: $0.50 buys 3 credits this way, where the prices ask for 2.
      insert        paid  units  credits
      2 x quarter  $0.50      6        3

    """
  expect_report("--fair", sheet, 5, report)
}

test "with --fair, nothing is fair" with scenarios {
  sheet = """
    currency £
    coin 10p 0.10 units 1..15 optional
    coin 50p 0.50 units 1..15
    coin £1 1.00 units 1..15
    coin £2 2.00 units 1..15
    price 1 for 0.30
    price 2 for 0.50
    price 5 for 1.00
    credit every 1..15
    bonus 0..3 every 1..15
    limit 10.00
    """
  report = """
    NOT FAIR: no settings in these ranges are fair. These are the closest.

    Settings
      10p (£0.10)  1 unit
      50p (£0.50)  5 units
      £1 (£1.00)   10 units
      £2 (£2.00)   15 units
      credit       every 2 units
      bonus 1      0 credits every 1 unit (off)

    Price card
      £0.30  1 credit
      £1.40  5 credits
      Good for any coins, in any order, up to £10.00.

    Too few credits: £2.00 buys 7 credits this way, where the prices ask for 10.
      insert   paid  units  credits
      1 x £2  £2.00     15        7

    Equal money, unequal credits: £2.00 buys 7 credits this way,
      insert   paid  units  credits
      1 x £2  £2.00     15        7
    but £2.00 buys 10 credits this way.
      insert   paid  units  credits
      2 x £1  £2.00     20       10

    Too many credits: £0.20 buys 1 credit this way, where the prices ask for 0.
      insert    paid  units  credits
      2 x 10p  £0.20      2        1

    """
  expect_report("--fair", sheet, 1, report)
}

test "with --fair, a price that no coins add up to is given away at the next amount"
    with scenarios {
  sheet = """
    currency $
    coin quarter 0.25 units 1
    price 1 for 0.30
    credit every 1..4
    limit 5.00
    """
  report = """
    FAIR: up to $5.00, equal money buys equal credits, and never fewer than the prices ask.

    Settings
      quarter ($0.25)  1 unit
      credit           every 1 unit

    Price card
      $0.30  1 credit
      Good for any coins, in any order, up to $5.00.

    Given away
      At $0.50: 1 credit
      At most: 4 credits, first at $4.75

    Too many credits: $0.25 buys 1 credit this way, where the prices ask for 0.
      insert        paid  units  credits
      1 x quarter  $0.25      1        1

    """
  expect_report("--fair", sheet, 5, report)
}
