// Which settings the command prints as the closest. Whole reports come last.
import server/scenarios { CommandResult, run_command }
import ../everyday { everyday, on_full_board, with_a_bad_coin }
import ../main { expect_report, no_match, uk, uk_report, with_tool }
import ../model { ModelCoin, ModelSheet }
import ../printed { check_report }
import ../tiny { Tiny }

fn expect_closest(sheet: ModelSheet) {
  run = run_command("-", input: sheet.text())
  machine = check_report(sheet, run.stdout).machine
  expect machine == sheet.chosen()
  expect run.exit_code == if sheet.is_exact(machine) { 0 } else { 1 }
  expect run.stdout.starts_with(if sheet.is_exact(machine) { "EXACT" } else { no_match })
}

test "a tiny sheet's printed settings are the closest, and do what's printed" (tiny: Tiny)
    with scenarios {
  with_tool(() => expect_closest(tiny.sheet()))
}

test "an everyday sheet's printed settings are the closest, and do what's printed" (seed: u32)
    with scenarios {
  with_tool(() => expect_closest(everyday(seed)))
}

test "beside a bad coin, the printed settings short the others as little as any can" (seed: u32)
    with scenarios {
  with_tool(() => expect_closest(with_a_bad_coin(seed)))
}

test "counts of a thousand or more can be read back" with scenarios {
  sheet = ModelSheet {
    coins: [ModelCoin { name: "one", value: 1 }, ModelCoin { name: "two", value: 2 }],
    prices: [(1, 1000), (2, 4000)],
    ranges: [(1000, 1000), (5000, 5000), (1, 1), (1000, 1000), (2000, 2000)],
    limit: 4,
  }

  with_tool(() => expect_closest(sheet))
}

fn expect_no_closer_neighbor(sheet: ModelSheet) {
  row = check_report(sheet, run_command("-", input: sheet.text()).stdout).machine.row()
  for at, range in sheet.ranges {
    var one_free = ModelSheet { ..sheet, ranges: row.map(value => (value, value)) }
    one_free.ranges[at] = range
    expect one_free.chosen().row() == row
  }
}

test "on a full board, no change to one setting comes closer" (seed: u32) with scenarios {
  var sheet = on_full_board(everyday(seed))

  // A rare sheet with two bonuses is slow, so the next test tries those on fixed seeds.
  sheet.ranges.truncate(sheet.coins.size + 3)
  with_tool(() => expect_no_closer_neighbor(sheet))
}

test "with two bonuses too, no change to one setting comes closer" with scenarios {
  set_time_limit(120s)
  sheet = on_full_board(everyday(each(0..60)))
  if sheet.ranges.size == sheet.coins.size + 5 { with_tool(() => expect_no_closer_neighbor(sheet)) }
}

test "a cabinet that gives too much, and one that gives nothing" with scenarios {
  with_tool(() => {
    sheet = "price 1 for 2\ncredit every 1\nbonus 0 every 5\nlimit 4\ncoin one 1 units"
    generous = run_command("-", input: "{sheet} 1").stdout
    expect generous.contains(
      "Too many credits: 1 buys 1 credit this way, where the prices ask for 0."
    )
    expect generous.contains("0 credits every 5 units (off)")
    expect run_command("-", input: "{sheet} 0").stdout
      .contains("None of these prices can be promised")
  })
}

test "the closest settings, with the coins that show the difference" with scenarios {
  with_tool(() => {
    expect run_command("-", input: uk.utf8_lossy())
      == CommandResult { exit_code: 1, stdout: uk_report }
  })
}

test "a coin that can't be counted doesn't take the others down to 0 units" with scenarios {
  sheet = """
    currency $
    coin penny 0.01 units 0..15
    coin quarter 0.25 units 0..15
    coin dollar 1.00 units 0..15
    price 1 for 0.50
    credit every 1..15
    limit 20.00
    """
  report = """
    NOT EXACT: no settings in these ranges match the prices. These are the closest.

    Settings
      penny ($0.01)    0 units
      quarter ($0.25)  1 unit
      dollar ($1.00)   4 units
      credit           every 2 units

    Price card
      None of these prices can be promised for every mix of coins.

    Too few credits: $0.50 buys 0 credits this way, where the prices ask for 1.
      insert       paid  units  credits
      50 x penny  $0.50      0        0

    Equal money, unequal credits: $0.50 buys 0 credits this way,
      insert       paid  units  credits
      50 x penny  $0.50      0        0
    but $0.50 buys 1 credit this way.
      insert        paid  units  credits
      2 x quarter  $0.50      2        1

    """
  expect_report("", sheet, 1, report)
}

test "when nothing is fair, a coin that can't be counted doesn't take the others down either"
    with scenarios {
  sheet = """
    currency $
    coin nickel 0.05 units 0..15
    coin quarter 0.25 units 0..15
    coin dollar 1.00 units 0..15
    price 1 for 2.00
    credit every 1..15
    limit 20.00
    """
  report = """
    NOT FAIR: no settings in these ranges are fair. These are the closest.

    Settings
      nickel ($0.05)   0 units
      quarter ($0.25)  1 unit
      dollar ($1.00)   4 units
      credit           every 8 units

    Price card
      None of these prices can be promised for every mix of coins.

    Too few credits: $2.00 buys 0 credits this way, where the prices ask for 1.
      insert        paid  units  credits
      40 x nickel  $2.00      0        0

    Equal money, unequal credits: $2.00 buys 0 credits this way,
      insert        paid  units  credits
      40 x nickel  $2.00      0        0
    but $2.00 buys 1 credit this way.
      insert       paid  units  credits
      2 x dollar  $2.00      8        1

    """
  expect_report("--fair", sheet, 1, report)
}

test "a token that's past its range doesn't take a bill down with it" with scenarios {
  sheet = """
    currency $
    coin quarter 0.25 units 1..99
    coin five 5.00 units 1..99
    token gold 5.00 units 1..15
    price 1 for 0.25
    credit every 1..99
    limit 20.00
    """
  report = """
    NOT EXACT: no settings in these ranges match the prices. These are the closest.

    Settings
      quarter ($0.25)  1 unit
      five ($5.00)     20 units
      gold ($5.00)     15 units
      credit           every 1 unit

    Price card
      $0.50  1 credit
      One token (gold) counts as $5.00.
      Good for any coins, in any order, up to $20.00.

    Too few credits: $5.00 buys 15 credits this way, where the prices ask for 20.
      insert     paid  units  credits
      1 x gold  $5.00     15       15

    Equal money, unequal credits: $5.00 buys 15 credits this way,
      insert     paid  units  credits
      1 x gold  $5.00     15       15
    but $5.00 buys 20 credits this way.
      insert     paid  units  credits
      1 x five  $5.00     20       20

    """
  expect_report("", sheet, 1, report)
}
