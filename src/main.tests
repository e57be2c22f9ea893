// These tests run the real main on a simulated machine.
import server/scenarios { CommandResult, run_command, start_command }
import ./model
import ./tiny { Tiny }

const us: [u8] = embed "../examples/us.sheet"
const uk: [u8] = embed "../examples/uk.sheet"

const us_report = """
  EXACT: every coin sequence up to $20.00 buys just what the prices ask.

  Settings
    quarter ($0.25)  1 unit
    dollar ($1.00)   4 units
    brass ($0.25)    1 unit
    credit           every 2 units
    bonus 1          1 credit every 4 units

  Price card
    $0.50  1 credit
    $1.00  3 credits
    One token (brass) counts as $0.25.
    Good for any coins, in any order, up to $20.00.

  """

const uk_report = """
  NOT EXACT: no settings in these ranges match the prices. These are the closest.

  Settings
    10p (£0.10)  1 unit
    50p (£0.50)  5 units
    £1 (£1.00)   10 units
    £2 (£2.00)   15 units
    credit       every 5 units
    bonus 1      1 credit every 10 units

  Price card
    £0.50  1 credit
    Good for any coins, in any order, up to £10.00.

  Too few credits: £2.00 buys 4 credits this way, where the prices ask for 6.
    insert   paid  units  credits
    1 x £2  £2.00     15        4

  Equal money, unequal credits: £2.00 buys 4 credits this way,
    insert   paid  units  credits
    1 x £2  £2.00     15        4
  but £2.00 buys 6 credits this way.
    insert   paid  units  credits
    2 x £1  £2.00     20        6

  """

fn with_tool(scene: fn()) {
  scenarios.run(main, autostart: false, files: [("us", us.utf8_lossy())], scene)
}

test "exact settings and their card" with scenarios {
  with_tool(() => {
    expect run_command("us") == CommandResult { stdout: us_report }
  })
}

test "the closest settings, with the coins that show the difference" with scenarios {
  with_tool(() => {
    expect run_command("-", input: uk.utf8_lossy())
      == CommandResult { exit_code: 1, stdout: uk_report }
  })
}

test "a cabinet that gives too much, and one that gives nothing" with scenarios {
  with_tool(() => {
    sheet = "price 1 for 2\ncredit every 1\nbonus 0 every 5\nlimit 4\ncoin one 1 units"
    generous = run_command("-", input: "{sheet} 1").stdout
    expect generous.contains(
      "Too many credits: 1 buys 1 credit this way, where the prices ask for 0."
    )
    expect generous.contains("0 credits every 5 units (off)")
    expect run_command("-", input: "{sheet} 0").stdout
      .contains("None of these prices can be promised")
  })
}

test "a search that runs out of time doesn't say that nothing matches" with scenarios {
  with_tool(() => {
    run = run_command("us --time-limit 0s")
    expect run.exit_code == 4
    expect run.stdout.starts_with("NOT EXACT: the search ran out of time.")
    expect run_command("us --time-limit 1m") == CommandResult { stdout: us_report }
  })
}

test "input that can't be used" with scenarios {
  with_tool(() => {
    expect run_command("x")
      == CommandResult { exit_code: 2, stderr: "coinage: \"x\": no such file or folder\n" }
    expect run_command("-", input: "\nlimit")
      == CommandResult { exit_code: 2, stderr: "coinage: line 2: expected 'limit MONEY'\n" }
    scenarios.write_file("binary", [0xff])
    expect run_command("binary")
      == CommandResult { exit_code: 2, stderr: "coinage: the sheet isn't UTF-8\n" }
    expect run_command("").exit_code == 2
  })
}

// The (price, credits) lines of a report whose money is in whole numbers.
fn printed_card(report: Str) -> List<(Int, Int)> {
  report.split_text("\n\n").list()[2].lines().filter_map(line => {
    [price, credits, _] = line.words().list() else return none
    (try price.to_int(), try credits.to_int())
  })
}

test "the printed verdict and card agree with the model" (tiny: Tiny) with scenarios {
  sheet = tiny.sheet()
  machine = sheet.closest()
  is_exact = sheet.is_exact(machine)
  with_tool(() => {
    run = run_command("-", input: sheet.text())
    expect run.exit_code == if is_exact { 0 } else { 1 }
    expect run.stdout.starts_with(if is_exact { "EXACT" } else { "NOT EXACT" })
    card = printed_card(run.stdout)
    if is_exact { expect card == sheet.prices }

    promised = model.dues(card, sheet.limit)
    due = model.dues(sheet.prices, sheet.limit)
    var is_short = false, is_extra = false, is_unequal = false
    for money, bought in sheet.outcomes(machine) {
      for credits in bought {
        expect credits >= promised[money]
        if credits < due[money] { is_short = true }
        if credits > due[money] { is_extra = true }
        if credits != bought[0] { is_unequal = true }
      }
    }

    expect run.stdout.contains("Too few credits") == is_short
    expect run.stdout.contains("Too many credits") == is_extra
    expect run.stdout.contains("unequal credits") == is_unequal
  })
}

test "a reader that goes away ends the tool with 141" with scenarios {
  with_tool(() => {
    process = start_command("us")
    process.close_output()
    expect process.wait_for_exit(1m) == 141
  })
}
