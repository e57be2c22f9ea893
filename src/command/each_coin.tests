// What the command prints with --each-coin. Whole reports come last.
import server/scenarios { CommandResult, run_command }
import ../everyday { with_optional_coins }
import ../main { expect_report, uk, uk_report, us_report, with_tool }
import ../model { ModelSheet }
import ../printed { check_each_coin_report }
import ../tiny { Tiny }

fn expect_only_coin_lines_added(sheet: ModelSheet) {
  for options in ["", "--fair", "--time-limit 0s", "--fair --time-limit 0s"] {
    usual = run_command("- {options}", input: sheet.text())
    run = run_command("- --each-coin {options}", input: sheet.text())
    expect run == CommandResult { ..usual, stdout: run.stdout }
    check_each_coin_report(sheet, usual.stdout, run.stdout)
  }
}

test "--each-coin adds its lines to a tiny sheet's report, and changes nothing else" (tiny: Tiny)
    with scenarios {
  with_tool(() => expect_only_coin_lines_added(tiny.sheet()))
}

test "--each-coin adds its lines to an everyday report, and changes nothing else" (seed: u32)
    with scenarios {
  with_tool(() => expect_only_coin_lines_added(with_optional_coins(seed)))
}

test "with --each-coin, the card doesn't promise 3 credits for £1 while £2 buys 4" with scenarios {
  card = "  £0.50  1 credit\n"
  report = uk_report.replace(card, card + "  £2.00  4 credits\n")
  expect_report("--each-coin", uk.utf8_lossy(), 1, report)
}

test "with --each-coin, even fair settings can have a line that would promise too much"
    with scenarios {
  // The coin of 3 buys 2 credits. With 1 for 2, that would promise 3 for the coin of 5.
  sheet = "coin three 3 units 2\ncoin five 5 units 2\nprice 1 for 2\ncredit every 1\nlimit 5"
  with_tool(() => {
    run = run_command("- --fair --each-coin", input: sheet)
    expect run.exit_code == 5
    expect run.stdout.contains("Price card\n  2  1 credit\n  5  2 credits\n  Good for any coins")
  })
}

test "with --each-coin, a card whose amounts are all listed gains no line" with scenarios {
  sheet = """
    currency $
    coin quarter 0.25 units 1..99
    coin dollar 1.00 units 1..99
    token brass 0.25 units 1..99
    price 1 for 0.50
    price 3 for 1.00
    credit every 1..99
    bonus 0..3 every 1..99
    limit 20.00
    """
  expect_report("--each-coin", sheet, 0, us_report)
}

test "with --each-coin, a five gets a line, and without it none" with scenarios {
  sheet = """
    currency $
    coin quarter 0.25 units 1..99
    coin dollar 1.00 units 1..99
    coin five 5.00 units 1..99
    price 1 for 0.50
    price 3 for 1.00
    credit every 1..99
    bonus 0..3 every 1..99
    limit 20.00
    """
  report = """
    EXACT: every coin sequence up to $20.00 buys just what the prices ask.

    Settings
      quarter ($0.25)  1 unit
      dollar ($1.00)   4 units
      five ($5.00)     20 units
      credit           every 2 units
      bonus 1          1 credit every 4 units

    Price card
      $0.50  1 credit
      $1.00  3 credits
      $5.00  15 credits
      Good for any coins, in any order, up to $20.00.

    """
  expect_report("--each-coin", sheet, 0, report)
  expect_report("", sheet, 0, report.replace("  $5.00  15 credits\n", ""))
}

test "with --each-coin, the lines are in order and aligned, and a token shares one" with scenarios {
  sheet = """
    currency $
    coin ten 10.00 units 1..99
    coin quarter 0.25 units 1..99
    coin dollar 1.00 units 1..99
    coin five 5.00 units 1..99
    token brass 1.00 units 1..99
    price 1 for 0.50
    price 5 for 2.00
    credit every 1..99
    bonus 0..3 every 1..99
    limit 20.00
    """
  report = """
    EXACT: every coin sequence up to $20.00 buys just what the prices ask.

    Settings
      ten ($10.00)     40 units
      quarter ($0.25)  1 unit
      dollar ($1.00)   4 units
      five ($5.00)     20 units
      brass ($1.00)    4 units
      credit           every 2 units
      bonus 1          1 credit every 8 units

    Price card
       $0.50  1 credit
       $1.00  2 credits
       $2.00  5 credits
       $5.00  12 credits
      $10.00  25 credits
      One token (brass) counts as $1.00.
      Good for any coins, in any order, up to $20.00.

    """
  expect_report("--each-coin", sheet, 0, report)
}

test "with --each-coin, the closest settings get lines too" with scenarios {
  sheet = """
    currency $
    coin quarter 0.25 units 1..99
    coin dollar 1.00 units 1..99
    coin five 5.00 units 1..99
    price 1 for 0.50
    price 5 for 2.00
    credit every 1..99
    limit 20.00
    """
  report = """
    NOT EXACT: no settings in these ranges match the prices. These are the closest.

    Settings
      quarter ($0.25)  5 units
      dollar ($1.00)   20 units
      five ($5.00)     99 units
      credit           every 8 units

    Price card
      $0.50  1 credit
      $1.00  2 credits
      $2.25  5 credits
      $5.00  12 credits
      Good for any coins, in any order, up to $20.00.

    Too few credits: $6.00 buys 14 credits this way, where the prices ask for 15.
      insert       paid  units  credits
      1 x five    $5.00     99       12
      1 x dollar  $6.00    119       14

    Equal money, unequal credits: $6.00 buys 14 credits this way,
      insert       paid  units  credits
      1 x five    $5.00     99       12
      1 x dollar  $6.00    119       14
    but $6.00 buys 15 credits this way.
      insert       paid  units  credits
      6 x dollar  $6.00    120       15

    Too many credits: $1.25 buys 3 credits this way, where the prices ask for 2.
      insert        paid  units  credits
      1 x dollar   $1.00     20        2
      1 x quarter  $1.25     25        3

    """
  expect_report("--each-coin", sheet, 1, report)
}

test "with --each-coin and --fair, a coin that's left on gets a line" with scenarios {
  sheet = """
    currency £
    coin 10p 0.10 units 1..15 optional
    coin 50p 0.50 units 1..15
    coin £1 1.00 units 1..15
    coin £2 2.00 units 1..15 optional
    price 1 for 0.50
    price 3 for 1.00
    credit every 1..15
    bonus 0..3 every 1..15
    limit 10.00
    """
  report = """
    FAIR: up to £10.00, equal money buys equal credits, and never fewer than the prices ask.

    Settings
      10p (£0.10)  off
      50p (£0.50)  3 units
      £1 (£1.00)   6 units
      £2 (£2.00)   12 units
      credit       every 2 units
      bonus 1      0 credits every 1 unit (off)

    Price card
      £0.50  1 credit
      £1.00  3 credits
      £2.00  6 credits
      Not accepted: 10p.
      Good for any other coins, in any order, up to £10.00.

    Given away
      Nothing.

    """
  expect_report("--fair --each-coin", sheet, 5, report)
}

test "with --each-coin and --fair, a line shows extra credits, and an off token has none"
    with scenarios {
  sheet = """
    currency $
    coin quarter 0.25 units 1..60
    coin dollar 1.00 units 1..60
    coin five 5.00 units 1..60 optional
    token gold 10.00 units 1..60 optional
    price 1 for 0.25
    price 5 for 1.00
    credit every 1..60
    limit 20.00
    """
  report = """
    FAIR: up to $20.00, equal money buys equal credits, and never fewer than the prices ask.

    Settings
      quarter ($0.25)  3 units
      dollar ($1.00)   12 units
      five ($5.00)     60 units
      gold ($10.00)    off
      credit           every 2 units

    Price card
      $0.25  1 credit
      $1.00  5 credits
      $5.00  30 credits
      Not accepted: gold.
      Good for any other coins, in any order, up to $20.00.

    Given away
      At $0.25: 0 credits
      At $1.00: 1 credit
      At most: 20 credits, first at $19.50

    Too many credits: $0.50 buys 3 credits this way, where the prices ask for 2.
      insert        paid  units  credits
      2 x quarter  $0.50      6        3

    """
  expect_report("--each-coin --fair", sheet, 5, report)
}

test "with --each-coin, a coin that buys more than its change gets no line" with scenarios {
  sheet = """
    currency $
    coin quarter 0.25 units 1
    coin dollar 1.00 units 6
    price 1 for 0.50
    credit every 2
    limit 5.00
    """
  report = """
    NOT EXACT: no settings in these ranges match the prices. These are the closest.

    Settings
      quarter ($0.25)  1 unit
      dollar ($1.00)   6 units
      credit           every 2 units

    Price card
      $0.50  1 credit
      Good for any coins, in any order, up to $5.00.

    Equal money, unequal credits: $1.00 buys 2 credits this way,
      insert        paid  units  credits
      4 x quarter  $1.00      4        2
    but $1.00 buys 3 credits this way.
      insert       paid  units  credits
      1 x dollar  $1.00      6        3

    Too many credits: $1.00 buys 3 credits this way, where the prices ask for 2.
      insert       paid  units  credits
      1 x dollar  $1.00      6        3

    """
  expect_report("--each-coin", sheet, 1, report)
}
