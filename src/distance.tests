import ./everyday { everyday }
import ./parse { read_sheet }

const far = Distance { at_prices: 1000 }

fn ruler(prices: Str) -> Ruler {
  Ruler(read_sheet("coin a 10 units 1\ncoin b 20 units 1\ncredit every 1\nlimit 40\n{prices}"))
}

test "each side is measured with the coins that are worst for it" {
  // From 10 to 40, 2, 4, 6 and 8 are due. Small coins buy 1 to 4, and the best mixes 1, 5, 6
  // and 10.
  var two_for_ten = ruler("price 2 for 10")
  settings = Settings { coin_units: [1, 5], units_per_credit: 1, bonuses: [] }
  expect two_for_ten.measure(settings, :short, Distance {}, far)
    == Distance { at_prices: 1, overall: 10, short: 10 }
  expect two_for_ten.measure(settings, :extra, Distance {}, far) == Distance { overall: 3 }
  expect two_for_ten.measure(settings, :extra, Distance {}, Distance { overall: 3 }) is not none
  expect two_for_ten.measure(settings, :extra, Distance { overall: 1 }, Distance { overall: 3 })
    is none
}

test "a price that no coins add up to is judged at the next amount that they do" {
  var one_for_fifteen = ruler("price 1 for 15")
  settings = Settings { coin_units: [1, 2], units_per_credit: 3, bonuses: [] }
  expect one_for_fifteen.measure(settings, :short, Distance {}, far)
    == Distance { at_prices: 1, overall: 3, short: 3 }
}

test "two prices that are judged at the same amount each count" {
  var both_at_twenty = ruler("price 1 for 12\nprice 2 for 15")
  nothing = Settings { coin_units: [0, 0], units_per_credit: 1, bonuses: [] }
  expect both_at_twenty.measure(nothing, :short, Distance {}, far)?.at_prices == 4
}

test "the distance is the model's, for settings that aren't the closest too" (seed: u32) {
  var written = everyday(seed)
  row = written.ranges.map(range => range.0)
  written.ranges = row.map(value => (value, value))
  sheet = read_sheet(written.text())
  var measurer = Ruler(sheet), sum = Distance {}
  no_ceiling = Distance { at_prices: Int.max_value() }
  for side in Side.all {
    measured = measurer.measure(sheet.ranges.least_generous(), side, sum, no_ceiling)
    sum = sum.plus(measured else panic("nothing is past that ceiling"))
  }

  expect written.rank(written.machine(row))[..3] == [sum.at_prices, sum.overall, sum.short]
}
