import ./parse { read_sheet }
import ./prices { credits_due }

fn short(text: Str) -> i128 {
  sheet = read_sheet(text)
  least_short(sheet.coin_values(), credits_due(sheet.offers, sheet.limit), sheet.ranges)
}

const counter = "price 1 for 2\ncredit every 2\nlimit 7\n"

test "each number of each coin counts, and extra credits make up for nothing" {
  // Up to 7, the ones are short 1, 1, 2, 2, 3 and 3. One three is right, and two are short 1.
  expect short("{counter}coin one 1 units 0\ntoken three 3 units 2\ncoin two 2 units 9") == 13
}

test "a coin with a range counts as much as it can without giving more away" {
  // With 4 units, one three would buy 2 credits. With 3, each number of them is right.
  expect short("{counter}coin three 3 units 0..99") == 0

  // One four is due nothing, so it can't count a unit, and two of them are 3 short.
  expect short(
    "price 3 for 5\ncredit every 1\nlimit 9\ncoin four 4 units 0..9\ncoin five 5 units 3"
  ) == 3
}

test "the sum over many coins can be more than an Int holds" {
  coins = List.filled_by(9, at => "coin c{at} 1 units 0\n").join("")
  expect short("{coins}price 4000000000000000000 for 1\ncredit every 1\nlimit 1")
    == 36_000_000_000_000_000_000
}
