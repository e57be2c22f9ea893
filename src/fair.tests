import ./everyday { everyday }
import ./helpers { machine_of }
import ./model { ModelSheet }
import ./parse { read_sheet }
import ./tiny { Tiny }

fn expect_closest_fair(sheet: ModelSheet, max_queued: Size) {
  found = fair_settings(read_sheet(sheet.text()), () => false, max_queued)
  expect found.is_complete
  expect found.best.map(fair => machine_of(fair.settings)) == sheet.closest_fair()
}

test "finds the fair settings that trying every setting finds, on a tiny sheet" (tiny: Tiny) {
  expect_closest_fair(tiny.sheet(), each(0, 2, 1000))
}

test "finds the fair settings that trying every setting finds, on an everyday sheet" (seed: u32) {
  expect_closest_fair(everyday(seed), 1000)
}

test "finds those fair settings under a limit so high that amounts are gauged in groups" (
  tiny: Tiny,
) {
  expect_closest_fair(ModelSheet { ..tiny.sheet(), limit: 70 * tiny.first.value }, 1000)
}
