import ./cabinet { Counter }
import ./helpers { Timer, coin_lines, counter_lines, machine_of }
import ./model { ModelSheet }
import ./parse { read_sheet }
import ./tiny { Tiny }

test "finds what trying every setting on every sequence finds" (tiny: Tiny) {
  settings = closest_settings(read_sheet(tiny.sheet().text()), () => false, each(0, 2, 1000)).best
  expect machine_of(settings) == tiny.sheet().closest()
}

test "finds the closest under a limit so high that amounts are gauged in groups" (tiny: Tiny) {
  sheet = ModelSheet { ..tiny.sheet(), limit: 70 * tiny.first.value }
  expect machine_of(closest_settings(read_sheet(sheet.text()), () => false).best) == sheet.closest()
}

fn closest(prices: Str, bonus_count: Size) -> Settings {
  coins = coin_lines([10, 20, 50, 100], "1..99")
  counters = counter_lines(99, bonus_count, most_credits: 9)
  closest_settings(read_sheet("{coins}{counters}limit 1000\n{prices}"), () => false).best
}

test "a bonus that isn't needed is off" {
  expect closest("price 2 for 10", 1) == Settings {
    coin_units: [2, 4, 10, 20],
    units_per_credit: 1,
    bonuses: [Counter { threshold: 1, credits: 0 }],
  }
}

test "leftover units can make a price break by themselves" {
  expect closest("price 1 for 30\nprice 2 for 50\nprice 5 for 100", 1) == Settings {
    coin_units: [2, 4, 10, 20],
    units_per_credit: 5,
    bonuses: [Counter { threshold: 20, credits: 1 }],
  }
}

test "two bonuses make two breaks" {
  expect closest("price 1 for 50\nprice 3 for 100\nprice 7 for 200", 2) == Settings {
    coin_units: [1, 2, 5, 10],
    units_per_credit: 5,
    bonuses: [Counter { threshold: 10, credits: 1 }, Counter { threshold: 20, credits: 1 }],
  }
}

test "a search that's stopped only says it's complete if it has the closest" (
  tiny: Tiny,
  patience: u8,
) {
  sheet = read_sheet(tiny.sheet().text())
  var timer = Timer { max_looks: patience }
  found = closest_settings(sheet, () => timer.is_up())
  expect found.is_complete != timer.has_run_out()
  if found.is_complete { expect found == closest_settings(sheet, () => false) }
}

test "a coin at the limit keeps its leftover value, though fewer units would pass as exact" {
  sheet = read_sheet(
    "coin quarter 0.25 units 1..99\ncoin five 5 units 1..99\n"
      + "price 1 for 0.75\ncredit every 1..99\nlimit 5"
  )
  expect closest_settings(sheet, () => false).best.coin_units == [1, 20]
}

test "under a high limit, a search that's stopped at once judges settings by the smaller amounts" {
  coins = "coin one 1 units 1..99\ncoin large 15000 units 5..9\ncredit every 1..99\nlimit 20000\n"
  found = closest_settings(read_sheet("{coins}price 1 for 2\nprice 9999 for 16000"), () => true)
  expect not found.is_complete
  expect found.best.coin_units == [1, 9] and found.best.units_per_credit == 2
}

test "a search that's stopped at once has settings, even with no coin or price at a small amount" {
  sheet = read_sheet("coin a 15000 units 1..9\nprice 1 for 14999\ncredit every 1..9\nlimit 20000")
  expect sheet.ranges.allow(closest_settings(sheet, () => true).best)
}
