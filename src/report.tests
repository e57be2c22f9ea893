import ./answer { Aim, best_settings }
import ./everyday { on_full_board, with_optional_coins }
import ./helpers { Timer }
import ./parse { read_sheet }
import ./printed { check_each_coin_report, check_fair_report, check_report }

test "wherever a search for fair settings is stopped, its report is true and says so" (
  seed: u32,
  patience: u8,
) {
  narrow = with_optional_coins(seed)
  written = if each(true, false) { narrow } else { on_full_board(narrow) }
  sheet = read_sheet(written.text())
  var timer = Timer { max_looks: patience }
  answer = best_settings(sheet, :fair, () => timer.is_up())
  expect answer.is_complete != timer.has_run_out()
  if answer.is_complete {
    expect answer == best_settings(sheet, :fair, () => false)
    return
  }

  report = Report(sheet, :fair, answer)
  check_each_coin_report(written, report.text(), report.text(shows_each_coin: true))
  if report.verdict() is :fair_so_far {
    _ = check_fair_report(written, report.text(), false)
    return
  }

  machine = check_report(written, report.text()).machine
  if written.is_exact(machine) {
    expect report.verdict() is :exact
  } else {
    expect report.verdict() is :out_of_time and not written.is_fair(machine)
  }
}

test "the best fair settings so far are kept when time runs out" {
  sheet = read_sheet(
    "coin one 1 units 1..15\ncoin twenty 20 units 1..15 optional\nprice 1 for 2\nprice 3 for 4\n"
      + "credit every 1..15\nlimit 60"
  )
  var timer = Timer {}
  whole = best_settings(sheet, :fair, () => timer.is_up())
  timer = Timer { max_looks: timer.looks - 1 }
  last_look = best_settings(sheet, :fair, () => timer.is_up())
  expect whole.best.off == [false, true] and last_look.best.off == whole.best.off
  expect Report(sheet, :fair, last_look).verdict() is :fair_so_far
}

test "exact settings are kept if time runs out in the search for ones that stay exact" {
  sheet = read_sheet(
    "coin one 1 units 1..99\nprice 1 for 1\nprice 7 for 5\ncredit every 1..99\n"
      + "bonus 0..9 every 1..99\nlimit 20"
  )
  aim = each(Aim.all)
  var thresholds = List<Int>(), patience = 0
  loop {
    var timer = Timer { max_looks: patience }
    answer = best_settings(sheet, aim, () => timer.is_up())
    if Report(sheet, aim, answer).verdict() is :exact {
      thresholds.push(answer.best.settings.bonuses[0].threshold)
    } else {
      expect thresholds.is_empty()
    }

    if answer.is_complete { break }
    patience += 20
  }

  expect thresholds.has(29) and thresholds.last() == 30
}
