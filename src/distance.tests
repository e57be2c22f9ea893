import ./parse { read_sheet }

const far = Distance { at_prices: 1000 }

fn ruler(prices: Str) -> Ruler {
  Ruler(read_sheet("coin a 10 units 1\ncoin b 20 units 1\ncredit every 1\nlimit 40\n{prices}"))
}

test "each side is measured with the coins that are worst for it" {
  // From 10 to 40, 2, 4, 6 and 8 are due. Small coins buy 1 to 4, and the best mixes 1, 5, 6
  // and 10.
  var two_for_ten = ruler("price 2 for 10")
  settings = Settings { coin_units: [1, 5], units_per_credit: 1, bonuses: [] }
  expect two_for_ten.measure(settings, :short, Distance {}, far)
    == Distance { at_prices: 1, overall: 10, short: 10 }
  expect two_for_ten.measure(settings, :extra, Distance {}, far) == Distance { overall: 3 }
  expect two_for_ten.measure(settings, :extra, Distance {}, Distance { overall: 3 }) is not none
  expect two_for_ten.measure(settings, :extra, Distance { overall: 1 }, Distance { overall: 3 })
    is none
}

test "a price that no coins add up to is judged at the next amount that they do" {
  var one_for_fifteen = ruler("price 1 for 15")
  settings = Settings { coin_units: [1, 2], units_per_credit: 3, bonuses: [] }
  expect one_for_fifteen.measure(settings, :short, Distance {}, far)
    == Distance { at_prices: 1, overall: 3, short: 3 }
}
