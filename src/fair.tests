import ./everyday { on_full_board, with_optional_coins, with_three_bonuses }
import ./helpers { Timer, coin_lines, counter_lines, machine_of }
import ./model { ModelSheet }
import ./parse { read_sheet }
import ./tiny { Tiny }

fn expect_like_model(sheet: ModelSheet) {
  Answer { off, found } = best_settings(read_sheet(sheet.text()), :fair, () => false)
  expect found.is_complete
  expect (off, machine_of(found.settings))
    == (sheet.fairest() else (sheet.coins.map(_ => false), sheet.closest()))
}

test "a tiny sheet's choice is that of trying every one" (tiny: Tiny) {
  var sheet = tiny.sheet()
  for edit coin in sheet.coins { coin.is_optional = each(true, false) }
  expect_like_model(sheet)
}

test "an everyday sheet's choice is that of trying every one" (seed: u32) {
  expect_like_model(with_optional_coins(seed))
}

// Each coin is written as its name, value and units, and is optional unless its name is "kept".
fn turned_off(coins: [(Str, Int, Str)], rest: Str) -> List<Text> {
  lines = coins.map(((name, value, units)) => {
    "coin {name} {value} units {units} {if name == "kept" { "" } else { "optional" }}\n"
  })

  off = best_settings(read_sheet(lines.join("") + rest), :fair, () => false).off
  List.filled_by(coins.size, at => at).filter(at => off[at]).map(at => "{coins[at].0}")
}

const one_for_twelve = "price 1 for 12\ncredit every 1..99\nlimit 48"

test "one coin goes off before two do, even if that gives more away" {
  // The first alone would be exact.
  coins = [("a", 12, "12"), ("b", 12, "13"), ("c", 12, "13")]
  expect turned_off(coins, "price 1 for 12\ncredit every 12\nlimit 240") == ["a"]
}

test "a more valuable coin goes off if that gives less away" {
  coins = [("small", 6, "7"), ("large", 12, "15")]
  expect turned_off(coins, "price 1 for 12\ncredit every 14\nlimit 240") == ["large"]
}

test "otherwise the less valuable coin goes off, or the later of two with one value" {
  expect turned_off([("small", 6, "1"), ("large", 12, "5")], one_for_twelve) == ["small"]
  expect turned_off([("large", 12, "5"), ("small", 6, "1")], one_for_twelve) == ["small"]
  expect turned_off([("first", 12, "5"), ("second", 12, "1")], one_for_twelve) == ["second"]
}

test "the most valuable coins that are off are compared first, and not their sums" {
  coins = [("a", 1, "1"), ("b", 6, "6"), ("c", 3, "21"), ("d", 4, "28")]
  expect turned_off(coins, one_for_twelve) == ["c", "d"]
}

test "all of the values are compared before any places in the sheet" {
  coins = [("a", 6, "6"), ("b", 2, "2"), ("c", 6, "42"), ("d", 3, "21")]
  expect turned_off(coins, one_for_twelve) == ["a", "b"]
}

test "a coin stays on if nothing else makes an amount where a price is judged" {
  // 11 is judged at 12, which takes the four. The fives would next pay it at 15.
  coins = [("four", 4, "4"), ("five", 5, "50")]
  expect turned_off(coins, "price 1 for 11\ncredit every 1..99\nlimit 40") == ["five"]
  expect turned_off([coins[0], ("kept", 5, "50")], "price 1 for 11\ncredit every 1..99\nlimit 40")
    == []
}

fn found_within(sheet: Str, max_looks: Int, aim: Aim) -> Found {
  var timer = Timer { max_looks }
  best_settings(read_sheet(sheet), aim, () => timer.is_up()).found
}

fn is_done_within(sheet: Str, max_looks: Int, aim: Aim = :fair) -> Bool {
  found_within(sheet, max_looks, aim).is_complete
}

// A plainer search takes seconds or minutes on sheets like these.
test "five optional coins, two bonuses and ranges to 99 are searched in a moment" {
  (values, prices, limit) = each(
    ([1, 5, 25, 100, 500], "price 1 for 75\nprice 9 for 500", 2000),
    ([35, 100, 200, 500, 1000], "price 1 for 25", 1050),
    ([20, 50, 100, 500, 1000], "price 2 for 25", 1000),
    (
      [25, 30, 110, 120, 500],
      "price 1 for 25\nprice 3 for 60\nprice 4 for 75\nprice 18 for 300",
      550,
    ),
    ([10, 50, 100, 500, 1000], "price 1 for 75\nprice 14 for 1000", 1050),
    ([45, 60, 70, 100, 120], "price 1 for 40\nprice 4 for 60", 120),
  )
  coins = coin_lines(values, "1..99 optional")
  counters = counter_lines(99, bonus_count: 2, most_credits: 99)
  expect is_done_within("{coins}{counters}{prices}\nlimit {limit}", 50_000)
}

// The seeds are fixed, since this is what the search does as a rule, and not a bound on every
// sheet.
test "everyday sheets on a full board are searched in a moment" {
  set_time_limit(120s)
  expect is_done_within(on_full_board(with_optional_coins(each(0..100))).text(), 100_000)
}

test "exact settings for three bonuses of up to 255 credits are found in a moment" {
  (values, prices) = each(
    ([50, 100], "price 1 for 20\nprice 4 for 60\nprice 15 for 180\nprice 32 for 360"),
    ([25, 100], "price 1 for 10\nprice 12 for 100\nprice 27 for 200\nprice 140 for 1000"),
  )
  coins = coin_lines(values, "1..255")
  counters = counter_lines(255, bonus_count: 3, most_credits: 255)
  expect is_done_within("{coins}{counters}{prices}\nlimit 10000", 100_000, each(Aim.all))
}

// The seeds are fixed, as above. The bound is about five seconds, and only seed 2 comes near it,
// whose one coin buys 33 credits.
test "wherever exact settings for three bonuses are planted, they're found in seconds" {
  set_time_limit(5m)
  seed = each(0..30)
  planted = with_three_bonuses(seed)
  sheet = on_full_board(planted, 255, 255)
  found = found_within(sheet.text(), 1_500_000, if seed % 2 == 0 { :closest } else { :fair })
  expect found.is_complete and sheet.is_exact(machine_of(found.settings))
  expect sheet.rank(machine_of(found.settings)) <= sheet.rank(planted.closest())
}

test "an ordinary sheet whose $20 bill is past its range is searched in seconds" {
  values = [5, 10, 25, 100, 500, 1000, 2000]
  coins = coin_lines(values, "1..255")
  prices = "price 1 for 25\nprice 22 for 500\nprice 48 for 1000\nprice 100 for 2000\n"
  counters = counter_lines(255, bonus_count: 2, most_credits: 255)
  found = found_within("{coins}{counters}{prices}limit 10000", 200_000, each(Aim.all))
  expect found.is_complete
  expect machine_of(found.settings).bonuses == [(19, 85), (3, 51)]
}

test "exact settings among vast ranges are found in a moment" {
  coins = coin_lines([25, 100], "1..4294967295")
  counters = counter_lines(4294967295, bonus_count: 1, most_credits: 9)
  expect is_done_within("{coins}{counters}price 1 for 50\nprice 3 for 100\nlimit 2000", 100_000)
}
