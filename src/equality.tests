import ./everyday { everyday }
import ./model { ModelSheet }
import ./parse { read_sheet }
import ./tiny { Tiny }

fn is_ruled_out(text: Str) -> Bool {
  sheet = read_sheet(text)
  is_always_unequal(sheet.coin_values(), sheet.ranges, sheet.limit)
}

test "units that are out of proportion only matter if a counter pays out between them" {
  // Five ones count 5 units and the five counts 4, and for 6 it's 6 and 5.
  coins = "coin one 1 units 1\ncoin five 5 units 4\nprice 1 for 4\n"
  expect not is_ruled_out("{coins}credit every 2..5\nlimit 5")
  expect not is_ruled_out("{coins}credit every 4\nlimit 6")
  expect is_ruled_out("{coins}credit every 3\nlimit 6")
  expect is_ruled_out("{coins}credit every 4\nbonus 1..9 every 5\nlimit 5")
  expect not is_ruled_out("{coins}credit every 4\nbonus 0..9 every 5\nlimit 5")
}

fn expect_like_model(sheet: ModelSheet) {
  for machine in sheet.machines() {
    is_unequal = sheet.outcomes(machine).any(bought => bought.size > 1)
    fixed = ModelSheet { ..sheet, ranges: machine.row().map(value => (value, value)) }
    expect is_ruled_out(fixed.text()) == is_unequal
    expect is_unequal or not is_ruled_out(sheet.text())
  }
}

test "a tiny sheet's ranges are ruled out only if each choice is" (tiny: Tiny) {
  expect_like_model(tiny.sheet())
}

test "an everyday sheet's ranges are ruled out only if each choice is" {
  expect_like_model(everyday(each(0..30)))
}
