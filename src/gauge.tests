import ./distance { Ruler }
import ./everyday { everyday }
import ./model { ModelSheet }
import ./parse { read_sheet }
import ./tiny { Tiny }

fn gauged(text: Str) -> Int {
  sheet = read_sheet(text)
  var gauge = Gauge(sheet.coin_values(), Ruler(sheet).payments)
  gauge.least_distance(sheet.ranges)
}

test "credits between the worst coins and the best count, though each corner is right" {
  // The two counts 1 unit and its change 2, so a bonus every 1 unit sets them at least 3 apart.
  coins = "coin one 1 units 1\ncoin two 2 units 1\nprice 10 for 1\nlimit 2\n"
  expect gauged("{coins}credit every 1\nbonus 2..99 every 1") == 3
  expect gauged("{coins}credit every 1..9\nbonus 0..99 every 1") == 0
}

fn expect_like_model(sheet: ModelSheet) {
  least = gauged(sheet.text())
  for machine in sheet.machines() { expect least <= sheet.rank(machine)[1] }
}

test "no settings of a tiny sheet are closer than the gauge says" (tiny: Tiny) {
  expect_like_model(tiny.sheet())
}

test "no settings are closer than the gauge says when the amounts are grouped" (tiny: Tiny) {
  expect_like_model(ModelSheet { ..tiny.sheet(), limit: 70 * tiny.first.value })
}

test "with an amount in each group, the gauge is just the distance of fixed settings" (seed: u32) {
  var sheet = everyday(seed)
  row = sheet.ranges.map(range => range.0)
  sheet.ranges = row.map(value => (value, value))
  expect gauged(sheet.text()) == sheet.rank(sheet.machine(row))[1]
}
