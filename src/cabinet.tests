const quarter = 0
const dollar = 1

test "leftover units carry toward the next credit" {
  settings = Settings { coin_units: [3, 12], units_per_credit: 4, bonuses: [] }
  credits = [0, 1, 2, 3, 4, 5].map(count => settings.play(List.filled(count, Size(quarter))))
  expect credits == [0, 0, 1, 2, 3, 3]
}

test "a coin that overshoots a bonus counts toward the next bonus" {
  bonus = Counter { threshold: 4, credits: 1 }
  settings = Settings { coin_units: [1, 4], units_per_credit: 2, bonuses: [bonus] }
  expect settings.play([quarter, dollar]) == 3
  expect settings.play([quarter, dollar, quarter, quarter, quarter]) == 6
  expect settings.play([quarter, quarter, quarter, quarter, dollar]) == 6
}

test "each bonus counts by itself, and one coin can earn it twice" {
  bonuses: List<Counter> = [
    Counter { threshold: 2, credits: 1 },
    Counter { threshold: 8, credits: 5 },
  ]
  settings = Settings { coin_units: [1, 4], units_per_credit: 2, bonuses }
  expect settings.play([dollar]) == 4
  expect settings.play([dollar, dollar]) == 13
  expect settings.credits_for(8) == 13
}
