import ./parse { read_sheet }

fn sifted(units: Str, counters: Str) -> Ranges? {
  text = "coin one 1 units {units}\nprice 1 for 2\nprice 4 for 4\nlimit 40\n{counters}"
  sheet = read_sheet(text)
  var sieve = Sieve(sheet)
  sieve.sift(sheet.ranges)
}

test "only thresholds that the prices leave room for are kept, with the credits that they can award" {
  // Four coins add nothing to any others, so a threshold has to divide their 12 units. One coin
  // adds a credit to one more, and two add 2 credits to two more.
  rest = sifted("3", "credit every 5..20\nbonus 1..9 every 7..30") else panic("some are left")
  expect rest.units_per_credit == Range { low: 6, high: 12 }
  expect rest.bonuses == [
    CounterRanges { threshold: Range { low: 12, high: 12 }, credits: Range { low: 1, high: 2 } },
  ]
  expect sifted("3", "credit every 7..11") is none
}

test "a bonus that can award nothing is off, whatever its threshold" {
  expect sifted("3", "credit every 6\nbonus 0..9 every 7..11")?.bonuses
    == [CounterRanges { threshold: Range { low: 7, high: 11 }, credits: Range { low: 0, high: 0 } }]
}

test "nothing is ruled out while the coin's units are open, or among vast numbers" {
  expect sifted("3..4", "credit every 7..11")?.units_per_credit == Range { low: 7, high: 11 }
  expect sifted("3", "credit every 7..9999")?.units_per_credit == Range { low: 7, high: 9999 }
  expect sifted("3000", "credit every 7")?.units_per_credit == Range { low: 7, high: 7 }
}
