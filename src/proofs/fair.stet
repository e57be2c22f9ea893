// Why the search never drops a region that has fair settings, until it has found some.
part of fair

// Settings that give at least as much as any fair ones aren't short either.
proof fn fair_needs_enough(sheet: Sheet, ranges: Ranges, generous: Settings) {
  require every settings: Settings {
    if ranges.allow(settings) and is_fair(sheet, settings) { cabinet.is_leaner(settings, generous) }
  }

  claim if has_fair(sheet, ranges) { is_never(:short, sheet, generous) }

  prove every settings: Settings {
    every coins: List<Size> {
      if ranges.allow(settings) and is_fair(sheet, settings) {
        bought(settings, coins) <= bought(generous, coins)
      }
    }
  } by {
    if ranges.allow(settings) and is_fair(sheet, settings) {
      cabinet.leaner_never_buys_more(settings, generous, coins)
    }
  }
}
