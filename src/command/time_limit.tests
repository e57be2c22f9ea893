// What the command prints when --time-limit runs out. Time stands still in a test, so that's at
// once or never. report.tests stops the search partway, and test/run.sh uses the real clock.
import server/scenarios { CommandResult, run_command }
import ../everyday { everyday, on_full_board }
import ../main { expect_report, not_fair, us_report, with_tool }
import ../printed { check_report }

test "a search that's cut short still prints a true report" (seed: u32) with scenarios {
  sheet = on_full_board(everyday(seed))
  with_tool(() => {
    run = run_command("- --time-limit 0s", input: sheet.text())
    is_exact = sheet.is_exact(check_report(sheet, run.stdout).machine)
    expect run.exit_code == if is_exact { 0 } else { 4 }
    expect run.stdout.starts_with(if is_exact { "EXACT" } else { "NOT EXACT: the search ran out" })
  })
}

test "a search that runs out of time doesn't say that nothing matches" with scenarios {
  with_tool(() => {
    run = run_command("us --time-limit 0s")
    expect run.exit_code == 4
    expect run.stdout.starts_with("NOT EXACT: the search ran out of time.")
    expect run_command("us --time-limit 1m") == CommandResult { stdout: us_report }
  })
}

test "with --fair, a search that runs out of time doesn't say that nothing is fair" with scenarios {
  fixed = "coin one 1 units 1\nprice 1 for 2\nlimit 4\ncredit every"
  with_tool(() => {
    for (units, exit_code, start) in [
      (3, u8(4), "NOT EXACT: the search ran out of time."),
      (2, 0, "EXACT: "),
      (1, 4, "FAIR: "),
    ] {
      run = run_command("--fair - --time-limit 0s", input: "{fixed} {units}")
      expect run.exit_code == exit_code and run.stdout.starts_with(start)
    }

    expect run_command("--fair - --time-limit 1m", input: "{fixed} 3").stdout.starts_with(not_fair)
  })
}

test "with --fair, fair settings so far get a whole report, which says that time ran out"
    with scenarios {
  sheet = """
    currency $
    coin quarter 0.25 units 1
    price 1 for 0.30
    credit every 1
    limit 5.00
    """
  report = """
    FAIR: up to $5.00, equal money buys equal credits, and never fewer than the prices ask.
    The search ran out of time. Better settings may exist.

    Settings
      quarter ($0.25)  1 unit
      credit           every 1 unit

    Price card
      $0.30  1 credit
      Good for any coins, in any order, up to $5.00.

    Given away
      At $0.50: 1 credit
      At most: 4 credits, first at $4.75

    Too many credits: $0.25 buys 1 credit this way, where the prices ask for 0.
      insert        paid  units  credits
      1 x quarter  $0.25      1        1

    """
  expect_report("--fair --time-limit 0s", sheet, 4, report)
}
