// These tests run the real main on a simulated machine.
import random
import server/scenarios { CommandResult, run_command, start_command }
import ./everyday { everyday, on_full_board, planted, with_a_bad_coin, with_optional_coins }
import ./model { ModelCoin, ModelSheet }
import ./printed { check_each_coin_report, check_fair_report, check_report }

const us: [u8] = embed "../examples/us.sheet"
pub const uk: [u8] = embed "../examples/uk.sheet"

pub const no_match =
  "NOT EXACT: no settings in these ranges match the prices. These are the closest."

pub const not_fair = "NOT FAIR: no settings in these ranges are fair. These are the closest."

pub const us_report = """
  EXACT: every coin sequence up to $20.00 buys just what the prices ask.

  Settings
    quarter ($0.25)  1 unit
    dollar ($1.00)   4 units
    brass ($0.25)    1 unit
    credit           every 2 units
    bonus 1          1 credit every 4 units

  Price card
    $0.50  1 credit
    $1.00  3 credits
    One token (brass) counts as $0.25.
    Good for any coins, in any order, up to $20.00.

  """

pub const uk_report = """
  NOT EXACT: no settings in these ranges match the prices. These are the closest.

  Settings
    10p (£0.10)  1 unit
    50p (£0.50)  5 units
    £1 (£1.00)   10 units
    £2 (£2.00)   15 units
    credit       every 5 units
    bonus 1      1 credit every 10 units

  Price card
    £0.50  1 credit
    Good for any coins, in any order, up to £10.00.

  Too few credits: £2.00 buys 4 credits this way, where the prices ask for 6.
    insert   paid  units  credits
    1 x £2  £2.00     15        4

  Equal money, unequal credits: £2.00 buys 4 credits this way,
    insert   paid  units  credits
    1 x £2  £2.00     15        4
  but £2.00 buys 6 credits this way.
    insert   paid  units  credits
    2 x £1  £2.00     20        6

  """

pub fn with_tool(scene: fn()) {
  scenarios.run(main, autostart: false, files: [("us", us.utf8_lossy())], scene)
}

pub fn expect_report(options: Str, sheet: Str, exit_code: u8, report: Str) {
  with_tool(() => {
    expect run_command("- {options}", input: sheet) == CommandResult { exit_code, stdout: report }
  })
}

test "exact settings and their card" with scenarios {
  with_tool(() => {
    expect run_command("us") == CommandResult { stdout: us_report }
  })
}

test "a search that runs out of time doesn't say that nothing matches" with scenarios {
  with_tool(() => {
    run = run_command("us --time-limit 0s")
    expect run.exit_code == 4
    expect run.stdout.starts_with("NOT EXACT: the search ran out of time.")
    expect run_command("us --time-limit 1m") == CommandResult { stdout: us_report }
  })
}

test "input that can't be used" with scenarios {
  with_tool(() => {
    expect run_command("x")
      == CommandResult { exit_code: 2, stderr: "coinage: \"x\": no such file or folder\n" }
    expect run_command("-", input: "\nlimit")
      == CommandResult { exit_code: 2, stderr: "coinage: line 2: expected 'limit MONEY'\n" }
    scenarios.write_file("binary", [0xff])
    expect run_command("binary")
      == CommandResult { exit_code: 2, stderr: "coinage: the sheet isn't UTF-8\n" }
    expect run_command("").exit_code == 2
  })
}

test "on a full board, exact settings are found wherever they were planted" (seed: u32)
    with scenarios {
  var rng = random.new(seed)
  narrow = planted(edit rng)
  sheet = on_full_board(narrow)
  with_tool(() => {
    run = run_command("-", input: sheet.text())
    machine = check_report(sheet, run.stdout).machine
    expect run.exit_code == 0 and sheet.is_exact(machine)
    expect sheet.rank(machine) <= sheet.rank(narrow.closest())
  })
}

test "if the ranges can keep the prices to ten times the limit, the printed settings do" (seed: u32)
    with scenarios {
  // One bonus makes this break for any amount. Under a low limit, others are exact by luck.
  var rng = random.new(seed)
  price = rng.between(1, 3)
  count = rng.between(2, 10)
  values = rng.sample([1, 2, 5], rng.between(1, 3))
  sheet = ModelSheet {
    coins: values.map(value => ModelCoin { name: "c{value}", value }),
    prices: [(price, 1), (count * price, count + rng.between(1, 4))],
    ranges: values.map(_ => (1, 99)) + [(1, 99), (0, 9), (1, 99)],
    limit: count * price + rng.between(4, 30),
  }

  with_tool(() => {
    run = run_command("- {each("", "--fair")}", input: sheet.text())
    expect run.exit_code == 0 and sheet.tenfold().is_exact(check_report(sheet, run.stdout).machine)
  })
}

test "a search that's cut short still prints a true report" (seed: u32) with scenarios {
  sheet = on_full_board(everyday(seed))
  with_tool(() => {
    run = run_command("- --time-limit 0s", input: sheet.text())
    is_exact = sheet.is_exact(check_report(sheet, run.stdout).machine)
    expect run.exit_code == if is_exact { 0 } else { 4 }
    expect run.stdout.starts_with(if is_exact { "EXACT" } else { "NOT EXACT: the search ran out" })
  })
}

test "a sheet with huge numbers is refused or reported on, and never overflows" (seed: u32)
    with scenarios {
  var rng = random.new(seed)
  var sheet = everyday(seed)
  for edit range in sheet.ranges {
    if rng.chance(0.3) {
      high = max(Int.max_value() >> rng.below(63), range.1)
      range = (if rng.chance(0.5) { high } else { range.0 }, high)
    }
  }

  if rng.chance(0.3) {
    edit top = sheet.prices[sheet.prices.size - 1]
    top.1 = max(Int.max_value() >> rng.below(63), top.1)
  }

  with_tool(() => {
    options = "{each("", "--fair")} {each("", "--each-coin")}"
    run = run_command("- --time-limit 0s {options}", input: sheet.text())
    if run.exit_code == 2 {
      expect run.stderr.starts_with("coinage: the numbers are too large")
    } else {
      expect run.exit_code is 0 | 1 | 4 and run.stdout.contains("Price card")
    }
  })
}

test "a reader that goes away ends the tool with 141" with scenarios {
  with_tool(() => {
    process = start_command("us")
    process.close_output()
    expect process.wait_for_exit(1m) == 141
  })
}

test "with --fair, a search that runs out of time doesn't say that nothing is fair" with scenarios {
  fixed = "coin one 1 units 1\nprice 1 for 2\nlimit 4\ncredit every"
  with_tool(() => {
    for (units, exit_code, start) in [
      (3, u8(4), "NOT EXACT: the search ran out of time."),
      (2, 0, "EXACT: "),
      (1, 4, "FAIR: "),
    ] {
      run = run_command("--fair - --time-limit 0s", input: "{fixed} {units}")
      expect run.exit_code == exit_code and run.stdout.starts_with(start)
    }

    expect run_command("--fair - --time-limit 1m", input: "{fixed} 3").stdout.starts_with(not_fair)
  })
}

test "exact settings for three bonuses" with scenarios {
  sheet = """
    currency $
    coin half 0.50 units 1..255
    coin dollar 1.00 units 1..255
    price 1 for 0.20
    price 4 for 0.60
    price 15 for 1.80
    price 32 for 3.60
    credit every 1..255
    bonus 0..255 every 1..255
    bonus 0..255 every 1..255
    bonus 0..255 every 1..255
    limit 100.00
    """
  report = """
    EXACT: every coin sequence up to $100.00 buys just what the prices ask.

    Settings
      half ($0.50)    5 units
      dollar ($1.00)  10 units
      credit          every 2 units
      bonus 1         3 credits every 18 units
      bonus 2         2 credits every 36 units
      bonus 3         1 credit every 6 units

    Price card
      $0.20  1 credit
      $0.60  4 credits
      $1.80  15 credits
      $3.60  32 credits
      Good for any coins, in any order, up to $100.00.

    """
  expect_report("", sheet, 0, report)
}

test "of exact settings, those that stay exact to ten times the limit are chosen" with scenarios {
  sheet = """
    currency $
    coin dollar 1.00 units 1..99
    coin five 5.00 units 1..99
    price 1 for 1.00
    price 7 for 5.00
    credit every 1..99
    bonus 0..9 every 1..99
    limit 20.00
    """
  report = """
    EXACT: every coin sequence up to $20.00 buys just what the prices ask.

    Settings
      dollar ($1.00)  6 units
      five ($5.00)    30 units
      credit          every 5 units
      bonus 1         1 credit every 30 units

    Price card
      $1.00  1 credit
      $5.00  7 credits
      Good for any coins, in any order, up to $20.00.

    """
  expect_report("", sheet, 0, report)
}

test "with --fair too, settings that stay exact are chosen" with scenarios {
  sheet = """
    currency $
    coin dollar 1.00 units 1..99
    coin five 5.00 units 1..99
    price 1 for 1.00
    price 7 for 5.00
    credit every 1..99
    bonus 0..9 every 1..29
    limit 20.00
    """
  report = """
    EXACT: every coin sequence up to $20.00 buys just what the prices ask.

    Settings
      dollar ($1.00)  6 units
      five ($5.00)    30 units
      credit          every 30 units
      bonus 1         1 credit every 5 units

    Price card
      $1.00  1 credit
      $5.00  7 credits
      Good for any coins, in any order, up to $20.00.

    """
  expect_report("--fair", sheet, 0, report)
}

test "if no settings stay exact, a coin may still be undercounted" with scenarios {
  sheet = """
    currency $
    coin dollar 1.00 units 1..15
    coin twenty 20.00 units 1..18
    price 1 for 3.00
    credit every 1..15
    limit 20.00
    """
  report = """
    EXACT: every coin sequence up to $20.00 buys just what the prices ask.

    Settings
      dollar ($1.00)   1 unit
      twenty ($20.00)  18 units
      credit           every 3 units

    Price card
      $3.00  1 credit
      Good for any coins, in any order, up to $20.00.

    """
  expect_report("", sheet, 0, report)
}
