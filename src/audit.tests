import ./cabinet { Counter, Settings }
import ./parse { read_sheet }

const quarter = 0
const dollar = 1

// Audits settings against 1 credit for two quarters and 3 for a dollar.
fn audit(settings: Settings, limit: Size = 20) -> List<Difference> {
  coins = "coin quarter 1 units 0..99\ncoin dollar 4 units 0..99\ncredit every 1..99\n"
  sheet = read_sheet("{coins}price 1 for 2\nprice 3 for 4\nlimit {limit}")
  differences(sheet, Payouts(sheet.coin_values(), settings, limit))
}

const bonus = Counter { threshold: 4, credits: 1 }

test "exact settings have no differences" {
  expect audit(Settings { coin_units: [1, 4], units_per_credit: 2, bonuses: [bonus] }) == []
}

test "a missing bonus leaves every player short" {
  expect audit(Settings { coin_units: [1, 4], units_per_credit: 2, bonuses: [] })
    == [:short([dollar], 3)]
}

test "a bonus that's built into one coin cheats those who pay with others" {
  expect audit(Settings { coin_units: [1, 6], units_per_credit: 2, bonuses: [] }) == [
    :short([quarter, quarter, quarter, quarter], 3),
    :unequal([quarter, quarter, quarter, quarter], [dollar]),
  ]
}

test "a credit that comes early, between the listed prices, isn't exact" {
  expect audit(Settings { coin_units: [3, 12], units_per_credit: 4, bonuses: [] })
    == [:extra([quarter, quarter, quarter], 1)]
}

test "the limit itself is tested, and nothing past it" {
  late = Counter { threshold: 8, credits: 1 }
  settings = Settings { coin_units: [1, 4], units_per_credit: 2, bonuses: [bonus, late] }
  expect audit(settings, limit: 7) == []
  expect audit(settings, limit: 8) == [:extra([dollar, dollar], 6)]
}
