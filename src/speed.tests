// How long the searches take, counted in looks at the clock. The factors that choose where a region
// is split have to keep these within their bounds. test/run.sh has the tests by the real clock.
// Seeds are fixed, since this is what a search does as a rule, and not a bound on every sheet.
import ./closest { closest_settings }
import ./everyday { everyday, on_full_board, with_optional_coins, with_three_bonuses }
import ./answer { Aim, Choice, best_settings }
import ./helpers { Timer, coin_lines, counter_lines, machine_of }
import ./parse { read_sheet }
import ./regions { Found }

fn found_within(sheet: Str, max_looks: Int, aim: Aim) -> Found<Choice> {
  var timer = Timer { max_looks }
  best_settings(read_sheet(sheet), aim, () => timer.is_up())
}

fn is_done_within(sheet: Str, max_looks: Int, aim: Aim = :fair) -> Bool {
  found_within(sheet, max_looks, aim).is_complete
}

// How many regions the search for the closest settings takes by itself. Returns none if it takes
// more than `max_regions`.
fn regions_searched(sheet: Str, max_regions: Int) -> Int? {
  var timer = Timer { max_looks: max_regions }
  found = closest_settings(read_sheet(sheet), () => timer.is_up())
  if found.is_complete { timer.looks } else { none }
}

// Exact settings

test "exact settings for three bonuses of up to 255 credits are found in a moment" {
  (values, prices) = each(
    ([50, 100], "price 1 for 20\nprice 4 for 60\nprice 15 for 180\nprice 32 for 360"),
    ([25, 100], "price 1 for 10\nprice 12 for 100\nprice 27 for 200\nprice 140 for 1000"),
  )
  coins = coin_lines(values, "1..255")
  counters = counter_lines(255, bonus_count: 3, most_credits: 255)
  expect is_done_within("{coins}{counters}{prices}\nlimit 10000", 100_000, each(Aim.all))
}

// The bound is about five seconds, and only seed 2 comes near it, whose one coin buys 33 credits.
test "wherever exact settings for three bonuses are planted, they're found in seconds" {
  set_time_limit(5m)
  seed = each(0..30)
  planted = with_three_bonuses(seed)
  sheet = on_full_board(planted, 255, 255)
  found = found_within(sheet.text(), 1_500_000, if seed % 2 == 0 { :closest } else { :fair })
  expect found.is_complete and sheet.is_exact(machine_of(found.best.settings))
  expect sheet.rank(machine_of(found.best.settings)) <= sheet.rank(planted.closest())
}

test "exact settings among vast ranges are found in a moment" {
  coins = coin_lines([25, 100], "1..4294967295")
  counters = counter_lines(4294967295, bonus_count: 1, most_credits: 9)
  expect is_done_within("{coins}{counters}price 1 for 50\nprice 3 for 100\nlimit 2000", 100_000)
}

// Fair settings

// A plainer search takes seconds or minutes on sheets like these.
test "five optional coins, two bonuses and ranges to 99 are searched in a moment" {
  (values, prices, limit) = each(
    ([1, 5, 25, 100, 500], "price 1 for 75\nprice 9 for 500", 2000),
    ([35, 100, 200, 500, 1000], "price 1 for 25", 1050),
    ([20, 50, 100, 500, 1000], "price 2 for 25", 1000),
    (
      [25, 30, 110, 120, 500],
      "price 1 for 25\nprice 3 for 60\nprice 4 for 75\nprice 18 for 300",
      550,
    ),
    ([10, 50, 100, 500, 1000], "price 1 for 75\nprice 14 for 1000", 1050),
    ([45, 60, 70, 100, 120], "price 1 for 40\nprice 4 for 60", 120),
  )
  coins = coin_lines(values, "1..99 optional")
  counters = counter_lines(99, bonus_count: 2, most_credits: 99)
  expect is_done_within("{coins}{counters}{prices}\nlimit {limit}", 50_000)
}

test "with --fair, everyday sheets on a full board are searched in a moment" {
  set_time_limit(120s)
  expect is_done_within(on_full_board(with_optional_coins(each(0..100))).text(), 100_000)
}

// The closest settings

test "two bonuses of up to 255 credits are searched in a moment" {
  coins = coin_lines([25, 100, 200], "1..255")
  prices = "price 1 for 100\nprice 3 for 200\nprice 5 for 300\nprice 17 for 1000\n"
  counters = counter_lines(255, bonus_count: 2, most_credits: 255)
  sheet = "{coins}{prices}{counters}limit 1000"
  expect regions_searched(sheet, 100_000) is not none
}

test "three bonuses that can't match four prices are searched in a moment" {
  coins = coin_lines([10, 50, 100], "1..255")
  prices = "price 1 for 20\nprice 16 for 300\nprice 27 for 500\nprice 56 for 1000\n"
  counters = counter_lines(255, bonus_count: 3, most_credits: 9)
  sheet = "{coins}{prices}{counters}limit 2000"
  expect regions_searched(sheet, 100_000) is not none
}

test "room for far larger bonuses than the prices need doesn't multiply the time" {
  set_time_limit(120s)
  sheet = on_full_board(everyday(each(0..150))).text()
  regions = regions_searched(sheet, 200_000) else panic("an everyday sheet takes too long")
  roomy = sheet.replace("bonus 0..9 ", "bonus 0..255 ")
  expect regions_searched(roomy, 2 * regions + 5000) is not none
}

// Beside a coin that counts nothing, nearly all settings are equally close.
test "ties for players with one kind of coin are broken in a moment" {
  (values, top, rest) = each(
    ([1, 5, 25, 100], 15, "price 1 for 50\nlimit 1000"),
    ([1, 5, 10, 25, 100, 500], 99, "price 1 for 200\nprice 3 for 500\nlimit 1000"),
    ([1, 2, 5, 10, 20, 50, 100, 200], 31, "price 1 for 100\nprice 6 for 500\nlimit 1000"),
    ([25, 100, 500], 255, "price 1 for 100\nprice 11 for 1000\nlimit 5000\ntoken t 1000 units 0"),
    (
      [25, 100, 500],
      999,
      "price 1 for 50\nprice 5 for 200\nprice 52 for 2000\nlimit 5000\ntoken t 100 units 0..3",
    ),
  )
  coins = coin_lines(values, "0..{top}")
  counters = counter_lines(top, bonus_count: 2, most_credits: top)
  expect regions_searched("{coins}{counters}{rest}", 100_000) is not none
}

test "an ordinary sheet whose $20 bill is past its range is searched in seconds" {
  values = [5, 10, 25, 100, 500, 1000, 2000]
  coins = coin_lines(values, "1..255")
  prices = "price 1 for 25\nprice 22 for 500\nprice 48 for 1000\nprice 100 for 2000\n"
  counters = counter_lines(255, bonus_count: 2, most_credits: 255)
  found = found_within("{coins}{counters}{prices}limit 10000", 200_000, each(Aim.all))
  expect found.is_complete
  expect machine_of(found.best.settings).bonuses == [(19, 85), (3, 51)]
}
