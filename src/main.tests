// These tests run the real main on a simulated machine. Those here are on its input and output, and
// those in command/ are on what it reports, with a file for each subject.
import random
import server/scenarios { CommandResult, run_command, start_command }
import ./everyday { everyday }

const us: [u8] = embed "../examples/us.sheet"
const readme: [u8] = embed "../README.md"
pub const uk: [u8] = embed "../examples/uk.sheet"

pub const no_match =
  "NOT EXACT: no settings in these ranges match the prices. These are the closest."

pub const not_fair = "NOT FAIR: no settings in these ranges are fair. These are the closest."

pub const us_report = """
  EXACT: every coin sequence up to $20.00 buys just what the prices ask.

  Settings
    quarter ($0.25)  1 unit
    dollar ($1.00)   4 units
    brass ($0.25)    1 unit
    credit           every 2 units
    bonus 1          1 credit every 4 units

  Price card
    $0.50  1 credit
    $1.00  3 credits
    One token (brass) counts as $0.25.
    Good for any coins, in any order, up to $20.00.

  """

pub const uk_report = """
  NOT EXACT: no settings in these ranges match the prices. These are the closest.

  Settings
    10p (£0.10)  1 unit
    50p (£0.50)  5 units
    £1 (£1.00)   10 units
    £2 (£2.00)   15 units
    credit       every 5 units
    bonus 1      1 credit every 10 units

  Price card
    £0.50  1 credit
    Good for any coins, in any order, up to £10.00.

  Too few credits: £2.00 buys 4 credits this way, where the prices ask for 6.
    insert   paid  units  credits
    1 x £2  £2.00     15        4

  Equal money, unequal credits: £2.00 buys 4 credits this way,
    insert   paid  units  credits
    1 x £2  £2.00     15        4
  but £2.00 buys 6 credits this way.
    insert   paid  units  credits
    2 x £1  £2.00     20        6

  """

pub fn with_tool(scene: fn()) {
  scenarios.run(main, autostart: false, files: [("us", us.utf8_lossy())], scene)
}

pub fn expect_report(options: Str, sheet: Str, exit_code: u8, report: Str) {
  with_tool(() => {
    expect run_command("- {options}", input: sheet) == CommandResult { exit_code, stdout: report }
  })
}

test "README.md shows the example's sheet and its report as they are" {
  expect readme.contains("```text\n{us.utf8_lossy()}```")
  expect readme.contains("```text\n{us_report}```")
}

test "input that can't be used" with scenarios {
  with_tool(() => {
    expect run_command("x")
      == CommandResult { exit_code: 2, stderr: "coinage: \"x\": no such file or folder\n" }
    expect run_command("-", input: "\nlimit")
      == CommandResult { exit_code: 2, stderr: "coinage: line 2: expected 'limit MONEY'\n" }
    scenarios.write_file("binary", [0xff])
    expect run_command("binary")
      == CommandResult { exit_code: 2, stderr: "coinage: the sheet isn't UTF-8\n" }
    expect run_command("").exit_code == 2
  })
}

test "a price break that's a worse deal than the lower prices is refused" with scenarios {
  sheet = """
    coin quarter 0.25 units 1..99
    price 1 for 0.25
    price 3 for 1.00
    credit every 1..99
    limit 20.00
    """
  with_tool(() => {
    expect run_command("-", input: sheet) == CommandResult {
      exit_code: 2,
      stderr: "coinage: line 3: 1.00 already buys 4 credits at the lower prices\n",
    }
  })
}

test "a sheet with huge numbers is refused or reported on, and never overflows" (seed: u32)
    with scenarios {
  var rng = random.new(seed)
  var sheet = everyday(seed)
  for edit range in sheet.ranges {
    if rng.chance(0.3) {
      high = max(Int.max_value() >> rng.below(63), range.1)
      range = (if rng.chance(0.5) { high } else { range.0 }, high)
    }
  }

  if rng.chance(0.3) {
    edit top = sheet.prices[sheet.prices.size - 1]
    top.1 = max(Int.max_value() >> rng.below(63), top.1)
  }

  with_tool(() => {
    options = "{each("", "--fair")} {each("", "--each-coin")}"
    run = run_command("- --time-limit 0s {options}", input: sheet.text())
    if run.exit_code == 2 {
      expect run.stderr.starts_with("coinage: the numbers are too large")
    } else {
      expect run.exit_code is 0 | 1 | 4 and run.stdout.contains("Price card")
    }
  })
}

test "a reader that goes away ends the tool with 141" with scenarios {
  with_tool(() => {
    process = start_command("us")
    process.close_output()
    expect process.wait_for_exit(1m) == 141
  })
}

test "a sheet's lines can be in any order, with CR LF, comments and a word for its currency"
    with scenarios {
  sheet = """
    # Lines in any order
    limit 2.030
    price 3 for 0.200
    currency KWD

    bonus 0..3 every 1..15  # one counter
    coin big 0.1 units 1..15
    price 1 for 0.100
    coin small 0.05 units 1..15
    credit every 1..15

    """
  report = """
    EXACT: every coin sequence up to KWD 2.000 buys just what the prices ask.

    Settings
      big (KWD 0.100)    2 units
      small (KWD 0.050)  1 unit
      credit             every 2 units
      bonus 1            1 credit every 4 units

    Price card
      KWD 0.100  1 credit
      KWD 0.200  3 credits
      Good for any coins, in any order, up to KWD 2.000.

    """
  expect_report("", sheet.replace("\n", "\r\n"), 0, report)
}
