// Which exact settings the command prints. Whole reports come last.
import random
import server/scenarios { CommandResult, run_command }
import ../everyday { on_full_board, planted }
import ../main { expect_report, us_report, with_tool }
import ../model { ModelCoin, ModelSheet }
import ../printed { check_report }

test "on a full board, exact settings are found wherever they were planted" (seed: u32)
    with scenarios {
  var rng = random.new(seed)
  narrow = planted(edit rng)
  sheet = on_full_board(narrow)
  with_tool(() => {
    run = run_command("-", input: sheet.text())
    machine = check_report(sheet, run.stdout).machine
    expect run.exit_code == 0 and sheet.is_exact(machine)
    expect sheet.rank(machine) <= sheet.rank(narrow.closest())
  })
}

test "if the ranges can keep the prices to ten times the limit, the printed settings do" (seed: u32)
    with scenarios {
  // One bonus makes this break for any amount. Under a low limit, others are exact by luck.
  var rng = random.new(seed)
  price = rng.between(1, 3)
  count = rng.between(2, 10)
  values = rng.sample([1, 2, 5], rng.between(1, 3))
  sheet = ModelSheet {
    coins: values.map(value => ModelCoin { name: "c{value}", value }),
    prices: [(price, 1), (count * price, count + rng.between(1, 4))],
    ranges: values.map(_ => (1, 99)) + [(1, 99), (0, 9), (1, 99)],
    limit: count * price + rng.between(4, 30),
  }

  with_tool(() => {
    run = run_command("- {each("", "--fair")}", input: sheet.text())
    expect run.exit_code == 0 and sheet.tenfold().is_exact(check_report(sheet, run.stdout).machine)
  })
}

test "exact settings and their card" with scenarios {
  with_tool(() => {
    expect run_command("us") == CommandResult { stdout: us_report }
  })
}

test "exact settings for three bonuses" with scenarios {
  sheet = """
    currency $
    coin half 0.50 units 1..255
    coin dollar 1.00 units 1..255
    price 1 for 0.20
    price 4 for 0.60
    price 15 for 1.80
    price 32 for 3.60
    credit every 1..255
    bonus 0..255 every 1..255
    bonus 0..255 every 1..255
    bonus 0..255 every 1..255
    limit 100.00
    """
  report = """
    EXACT: every coin sequence up to $100.00 buys just what the prices ask.

    Settings
      half ($0.50)    5 units
      dollar ($1.00)  10 units
      credit          every 2 units
      bonus 1         3 credits every 18 units
      bonus 2         2 credits every 36 units
      bonus 3         1 credit every 6 units

    Price card
      $0.20  1 credit
      $0.60  4 credits
      $1.80  15 credits
      $3.60  32 credits
      Good for any coins, in any order, up to $100.00.

    """
  expect_report("", sheet, 0, report)
}

test "of exact settings, those that stay exact to ten times the limit are chosen" with scenarios {
  sheet = """
    currency $
    coin dollar 1.00 units 1..99
    coin five 5.00 units 1..99
    price 1 for 1.00
    price 7 for 5.00
    credit every 1..99
    bonus 0..9 every 1..99
    limit 20.00
    """
  report = """
    EXACT: every coin sequence up to $20.00 buys just what the prices ask.

    Settings
      dollar ($1.00)  6 units
      five ($5.00)    30 units
      credit          every 5 units
      bonus 1         1 credit every 30 units

    Price card
      $1.00  1 credit
      $5.00  7 credits
      Good for any coins, in any order, up to $20.00.

    """
  expect_report("", sheet, 0, report)
}

test "with --fair too, settings that stay exact are chosen" with scenarios {
  sheet = """
    currency $
    coin dollar 1.00 units 1..99
    coin five 5.00 units 1..99
    price 1 for 1.00
    price 7 for 5.00
    credit every 1..99
    bonus 0..9 every 1..29
    limit 20.00
    """
  report = """
    EXACT: every coin sequence up to $20.00 buys just what the prices ask.

    Settings
      dollar ($1.00)  6 units
      five ($5.00)    30 units
      credit          every 30 units
      bonus 1         1 credit every 5 units

    Price card
      $1.00  1 credit
      $5.00  7 credits
      Good for any coins, in any order, up to $20.00.

    """
  expect_report("--fair", sheet, 0, report)
}

test "if no settings stay exact, a coin may still be undercounted" with scenarios {
  sheet = """
    currency $
    coin dollar 1.00 units 1..15
    coin twenty 20.00 units 1..18
    price 1 for 3.00
    credit every 1..15
    limit 20.00
    """
  report = """
    EXACT: every coin sequence up to $20.00 buys just what the prices ask.

    Settings
      dollar ($1.00)   1 unit
      twenty ($20.00)  18 units
      credit           every 3 units

    Price card
      $3.00  1 credit
      Good for any coins, in any order, up to $20.00.

    """
  expect_report("", sheet, 0, report)
}

test "if ten times the limit is too many steps, settings needn't stay exact" with scenarios {
  sheet = """
    currency $
    coin dollar 1.00 units 1..99
    coin five 5.00 units 1..99
    price 1 for 0.9999
    price 7 for 5.00
    credit every 1..99
    bonus 0..9 every 1..99
    limit 20.00
    """
  report = """
    EXACT: every coin sequence up to $20.0000 buys just what the prices ask.

    Settings
      dollar ($1.0000)  6 units
      five ($5.0000)    30 units
      credit            every 5 units
      bonus 1           1 credit every 29 units

    Price card
      $0.9999  1 credit
      $5.0000  7 credits
      Good for any coins, in any order, up to $20.0000.

    """
  expect_report("", sheet, 0, report)
}
