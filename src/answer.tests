import ./everyday { with_optional_coins }
import ./helpers { machine_of }
import ./model { ModelSheet }
import ./parse { read_sheet }
import ./tiny { Tiny }

fn expect_like_model(sheet: ModelSheet) {
  found = best_settings(read_sheet(sheet.text()), :fair, () => false)
  expect found.is_complete
  expect (found.best.off, machine_of(found.best.settings))
    == (sheet.fairest() else (sheet.coins.map(_ => false), sheet.closest()))
}

test "a tiny sheet's choice is that of trying every one" (tiny: Tiny) {
  var sheet = tiny.sheet()
  for edit coin in sheet.coins { coin.is_optional = each(true, false) }
  expect_like_model(sheet)
}

test "an everyday sheet's choice is that of trying every one" (seed: u32) {
  expect_like_model(with_optional_coins(seed))
}

// Each coin is written as its name, value and units, and is optional unless its name is "kept".
fn turned_off(coins: [(Str, Int, Str)], rest: Str) -> List<Text> {
  lines = coins.map(((name, value, units)) => {
    "coin {name} {value} units {units} {if name == "kept" { "" } else { "optional" }}\n"
  })

  off = best_settings(read_sheet(lines.join("") + rest), :fair, () => false).best.off
  List.filled_by(coins.size, at => at).filter(at => off[at]).map(at => "{coins[at].0}")
}

const one_for_twelve = "price 1 for 12\ncredit every 1..99\nlimit 48"

test "one coin goes off before two do, even if that gives more away" {
  // The first alone would be exact.
  coins = [("a", 12, "12"), ("b", 12, "13"), ("c", 12, "13")]
  expect turned_off(coins, "price 1 for 12\ncredit every 12\nlimit 240") == ["a"]
}

test "a more valuable coin goes off if that gives less away" {
  coins = [("small", 6, "7"), ("large", 12, "15")]
  expect turned_off(coins, "price 1 for 12\ncredit every 14\nlimit 240") == ["large"]
}

test "otherwise the less valuable coin goes off, or the later of two with one value" {
  expect turned_off([("small", 6, "1"), ("large", 12, "5")], one_for_twelve) == ["small"]
  expect turned_off([("large", 12, "5"), ("small", 6, "1")], one_for_twelve) == ["small"]
  expect turned_off([("first", 12, "5"), ("second", 12, "1")], one_for_twelve) == ["second"]
}

test "the most valuable coins that are off are compared first, and not their sums" {
  coins = [("a", 1, "1"), ("b", 6, "6"), ("c", 3, "21"), ("d", 4, "28")]
  expect turned_off(coins, one_for_twelve) == ["c", "d"]
}

test "all of the values are compared before any places in the sheet" {
  coins = [("a", 6, "6"), ("b", 2, "2"), ("c", 6, "42"), ("d", 3, "21")]
  expect turned_off(coins, one_for_twelve) == ["a", "b"]
}

test "a coin stays on if nothing else makes an amount where a price is judged" {
  // 11 is judged at 12, which takes the four. The fives would next pay it at 15.
  coins = [("four", 4, "4"), ("five", 5, "50")]
  expect turned_off(coins, "price 1 for 11\ncredit every 1..99\nlimit 40") == ["five"]
  expect turned_off([coins[0], ("kept", 5, "50")], "price 1 for 11\ncredit every 1..99\nlimit 40")
    == []
}
