test "settings are allowed only if each one is in its range" {
  range = Range { low: 2, high: 3 }
  ranges = Ranges {
    coin_units: [range],
    units_per_credit: range,
    bonuses: [CounterRanges { threshold: range, credits: range }],
  }

  values = [each(1..=4), each(1..=4), each(1..=4), each(1..=4)]
  settings = Settings {
    coin_units: [values[0]],
    units_per_credit: values[1],
    bonuses: [Counter { threshold: values[2], credits: values[3] }],
  }

  expect ranges.allow(settings) == values.all(value => value is 2 | 3)
  expect not ranges.allow(Settings { ..settings, bonuses: [] })
  expect not ranges.allow(Settings { ..settings, coin_units: [2, 2] })
}
