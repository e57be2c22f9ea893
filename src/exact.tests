import ./cabinet { Counter }
import ./everyday { everyday }
import ./helpers { machine_of }
import ./model { ModelSheet }
import ./parse { read_sheet }
import ./tiny { Tiny }

fn expect_first_exact(sheet: ModelSheet, max_queued: Size) {
  found = exact_settings(read_sheet(sheet.text()), () => false, max_queued)
  closest = sheet.closest()
  expect found.is_complete
  expect found.best.map(exact => machine_of(exact.settings))
    == if sheet.is_exact(closest) { closest } else { none }
}

test "finds the exact settings that trying every setting finds, on a tiny sheet" (tiny: Tiny) {
  expect_first_exact(tiny.sheet(), each(0, 2, 1000))
}

test "finds the exact settings that trying every setting finds, on an everyday sheet" (seed: u32) {
  expect_first_exact(everyday(seed), 1000)
}

fn exact(lines: Str) -> Settings? {
  sheet = "coin one 1 units 1\nprice 1 for 2\ncredit every 1..9\nlimit 2000\n{lines}"
  exact_settings(read_sheet(sheet), () => false).best?.settings
}

test "settings that are only exact for the first few coins are passed over" {
  expect exact("price 126 for 250\nbonus 0..9 every 1..255")?.bonuses
    == [Counter { threshold: 250, credits: 1 }]
  expect exact("coin large 1000 units 1..1000")?.coin_units == [1, 1000]
  expect exact("coin large 1000 units 1..999") is none
}
