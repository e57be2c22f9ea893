import ./cabinet { Counter }
import ./everyday { everyday }
import ./model { Machine, ModelSheet }
import ./parse { read_sheet }
import ./tiny { Tiny }

fn utmost(text: Str) -> Settings? {
  sheet = read_sheet(text)
  most_generous_equal(sheet.coin_values(), sheet.ranges, sheet.limit)
}

fn is_ruled_out(text: Str) -> Bool { utmost(text) is none }

test "units that are out of proportion only matter if a counter pays out between them" {
  // Five ones count 5 units and the five counts 4, and for 6 it's 6 and 5.
  coins = "coin one 1 units 1\ncoin five 5 units 4\nprice 1 for 4\n"
  expect not is_ruled_out("{coins}credit every 2..5\nlimit 5")
  expect not is_ruled_out("{coins}credit every 4\nlimit 6")
  expect is_ruled_out("{coins}credit every 3\nlimit 6")
  expect is_ruled_out("{coins}credit every 4\nbonus 1..9 every 5\nlimit 5")
  expect not is_ruled_out("{coins}credit every 4\nbonus 0..9 every 5\nlimit 5")
}

test "thresholds that pay out within a gap are skipped, and a bonus that has no other is off" {
  // The gaps are from 4 to 5 and from 5 to 6, so only 4 and anything above 6 are safe.
  coins = "coin one 1 units 1\ncoin five 5 units 4\nprice 1 for 4\nlimit 6\n"
  expect utmost("{coins}credit every 1..9\nbonus 0..2 every 5..9\nbonus 0..2 every 1..3")
    == Settings {
      coin_units: [1, 4],
      units_per_credit: 4,
      bonuses: [Counter { threshold: 7, credits: 2 }, Counter { threshold: 1, credits: 0 }],
    }
}

test "a vast range of thresholds is only searched so far" {
  sheet = "coin one 1 units 1\ncoin two 2 units 1\nprice 1 for 1\nlimit 2000\ncredit every 1..9999"
  expect utmost(sheet) is some(settings) and 1 < settings.units_per_credit < 2001
}

fn credits_for(machine: Machine, units: Int) -> Int {
  Machine { ..machine, units: [units] }.credits([0])
}

fn expect_like_model(sheet: ModelSheet) {
  bound = utmost(sheet.text())
  for machine in sheet.machines() {
    is_unequal = sheet.outcomes(machine).any(bought => bought.size > 1)
    fixed = ModelSheet { ..sheet, ranges: machine.row().map(value => (value, value)) }
    expect is_ruled_out(fixed.text()) == is_unequal
    if is_unequal { continue }

    expect bound is some(settings)
      and Int(60).all_below(units => settings.credits_for(units) >= credits_for(machine, units))
  }
}

test "a tiny sheet's ranges are ruled out only if each choice is" (tiny: Tiny) {
  expect_like_model(tiny.sheet())
}

test "an everyday sheet's ranges are ruled out only if each choice is" {
  expect_like_model(everyday(each(0..30)))
}
