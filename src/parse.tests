import random
import ./everyday { everyday }

const basic = "coin quarter 0.25 units 1..9\nprice 1 for 0.50\ncredit every 1..9\nlimit 5.10\n"

// The message for a sheet that has one more line, which is line 5.
fn refusal(extra: Str) -> Text {
  _ = read_sheet(basic + extra) catch mistake {
    return if mistake.line is some(line) { "{line}: {mistake.message}" } else { mistake.message }
  }

  "accepted"
}

test "a sheet with every kind of line" {
  sheet = read_sheet(
    "\u{feff}# A comment\r\ncurrency $\r\n\r\nprice 3 for 1  # out of order\n"
      + basic
      + "token\tbrass 0.20 units 4\nbonus 0..2 every 3..8"
  )
  expect sheet.coins
    == [Coin { name: "quarter", value: 5 }, Coin { name: "brass", value: 4, is_token: true }]
  expect sheet.offers == [Offer { price: 10, credits: 1 }, Offer { price: 20, credits: 3 }]
  expect sheet.currency.format(sheet.limit) == "$5.10"
  expect sheet.payable_amounts()[..6] == [4, 5, 8, 9, 10, 12]
  expect sheet.ranges == Ranges {
    coin_units: [Range { low: 1, high: 9 }, Range { low: 4, high: 4 }],
    units_per_credit: Range { low: 1, high: 9 },
    bonuses: [
      CounterRanges { credits: Range { low: 0, high: 2 }, threshold: Range { low: 3, high: 8 } },
    ],
  }
}

test "a coin or a token may end with 'optional'" {
  sheet = read_sheet(
    basic
      + "coin dime 0.10 units 2 optional  # old\ntoken brass 1 units 1..9 optional\n"
      + "coin optional 2 units 3"
  )
  expect sheet.coins.map(coin => coin.is_optional) == [false, true, true, false]
}

test "'optional' is refused anywhere else" {
  other = each("price 3 for 1", "bonus 1 every 4", "currency $", "coin dime 0.10 units", "")
  expect refusal("{other} optional").starts_with("5: ")
  expect refusal("coin dime 0.10 units 1 {each("optional optional", "Optional", "off")}")
    == "5: expected 'coin NAME MONEY units RANGE'"
  expect read_sheet("credit every 1 optional") fails Mistake {
    line: 1,
    message: "expected 'credit every RANGE'",
  }

  expect read_sheet("limit 5 optional") fails Mistake { line: 1, message: "expected 'limit MONEY'" }
}

test "a line that can't be read" {
  expect refusal("coins")
    == "5: a line starts with one of currency, coin, token, price, credit, bonus, limit, and not 'coins'"
  expect refusal("coin dime 0.10") == "5: expected 'coin NAME MONEY units RANGE'"
  expect refusal("coin dime 0 units 1").starts_with("5: expected money above zero")
  expect refusal("price {each("0", "1.5", "-1")} for 1")
    .starts_with("5: expected a whole number of credits")
  expect refusal("bonus 1 every 0..9") == "5: a threshold is at least 1 unit"
  expect refusal("currency \u{1b}[2J") == "5: a name can't have control characters"
}

test "a range that can't be read" {
  range = each("9..1", "1..", "..9", "-1..9", "1...9", "1-9", "9223372036854775808")
  expect refusal("coin dime 0.10 units {range}")
    .starts_with("5: expected a whole number or a rising")
}

test "something that's given twice" {
  expect refusal("limit 9") == "5: there's already a 'limit' line"
  expect refusal("token quarter 1 units 1") == "5: there's already a coin or token named 'quarter'"
  expect refusal("price 2 for 0.5") == "5: there's already a price for 0.50"
}

test "a line that's missing" {
  keyword = each("coin", "price", "credit", "limit")
  _ = read_sheet(basic.replace(keyword, "#")) catch mistake {
    expect mistake.message.starts_with("a line is missing: '{keyword} ")
    return
  }

  expect false
}

test "a coin or a price that the limit would leave untested" {
  expect refusal("coin ten 10 units 1")
    == "5: 'ten' is worth more than the limit, so it can't be tested"
  expect refusal("price 20 for 5.05")
    == "5: 5.05 can't be paid within the limit, so it can't be tested"
  expect refusal("price 20 for 5.00") == "accepted"
}

test "a price break can't be a worse deal than the lower prices" {
  expect refusal("price 3 for 2") == "5: 2.00 already buys 4 credits at the lower prices"
  expect refusal("price 4 for 2") == "accepted"
}

test "a sheet that's too large" {
  expect refusal("coin dime 0.10 units 1..9223372036854775807")
    .starts_with("the numbers are too large")
  expect refusal("bonus 9223372036854775807 every 1").starts_with("the numbers are too large")
  expect refusal("price 9223372036854775807 for 1").starts_with("the numbers are too large")
  expect read_sheet(basic.replace("5.10", "250000.25")) fails Mistake {
    line: none,
    message: "with these coins and prices, the limit can be at most 250000.00",
  }
}

test "a damaged sheet is read or refused, and never panics" (position: u16, byte: u8) {
  var bytes = copy basic.bytes
  bytes[Int(position) % bytes.size] = byte
  _ = read_sheet(bytes.utf8_lossy()) catch _ { return }
}

test "an everyday sheet means the same in any order, and with money written shorter" (seed: u32) {
  written = everyday(seed)
  var lines =
    written.text().lines().map(line => line.words().map(word => shortened(word)).join(" "))
  var rng = random.new(seed)
  rng.shuffle(edit lines)
  sheet = read_sheet(lines.join("  # a comment\n"))

  // The program's step can be a multiple of the one that the sheet was drawn in.
  step = written.whole_step()
  expect sheet.limit == written.limit / step
  expect sheet.offers.map(offer => (offer.price * step, Int(offer.credits))) == written.prices
  expect sheet.coins.size == written.coins.size
  for at, coin in written.coins {
    found = sheet.coins.find_where(other => other.name == coin.name) else panic("a coin is lost")
    expect sheet.coins[found]
      == Coin { name: coin.name, value: coin.value / step, is_token: coin.is_token }
    expect ends(sheet.ranges.coin_units[found]) == written.ranges[at]
  }

  counters = written.ranges[written.coins.size..]
  expect ends(sheet.ranges.units_per_credit) == counters[0]
  expect sheet.ranges.bonuses.map(bonus => (ends(bonus.credits), ends(bonus.threshold))).sorted()
    == counters[1..].chunks(2).map(pair => (pair[0], pair[1])).sorted()
}

// Writes 0.50 as 0.5, and 1.00 as 1.
fn shortened(word: Str) -> Text {
  if word.count(".") != 1 { return word }
  var short = word
  while short.ends_with("0") { short = short.trim_suffix("0") }
  short.trim_suffix(".")
}

fn ends(range: Range) -> (Int, Int) { (range.low, range.high) }

test "ten times the limit is allowed just if a sheet with that limit is" {
  (lines, limit, ten_times, is_allowed) = each(
    ("coin a 0.25 units 1\nprice 1 for 0.50", "5.20", "50.00", true),
    ("coin a 1 units 1\nprice 1 for 1", "100000", "1000000", true),
    ("coin a 1 units 1\nprice 1 for 1", "100001", "1000010", false),
    ("coin a 1 units 1..400000000000000\nprice 1 for 1", "10", "100", true),
    ("coin a 1 units 1..500000000000000\nprice 1 for 1", "10", "100", false),
    (
      "coin a 1000000000000 units 1\nprice 1 for 1000000000000",
      "92000000000000",
      "920000000000000",
      true,
    ),
    (
      "coin a 1000000000000 units 1\nprice 1 for 1000000000000",
      "93000000000000",
      "930000000000000",
      false,
    ),
  )
  text = "{lines}\ncredit every 1\nlimit "
  written: Sheet? = read_sheet(text + ten_times) catch _ { none }
  expect (written is not none) == is_allowed
  expect tenfold(read_sheet(text + limit)) == written
}
