// Why the search never drops a region that has exact settings, until it has found some.
part of exact

proof fn corners_show_what_is_exact(sheet: Sheet, ranges: Ranges) {
  claim if has_exact(sheet, ranges) {
    has_fair(sheet, ranges)
      and is_never(:short, sheet, ranges.most_generous())
      and is_never(:extra, sheet, ranges.least_generous())
  }

  prove every settings: Settings {
    every coins: List<Size> {
      if ranges.allow(settings) {
        bought(ranges.least_generous(), coins)
          <= bought(settings, coins)
          <= bought(ranges.most_generous(), coins)
      }
    }
  } by {
    if ranges.allow(settings) {
      // Any allowed settings lie between the two corners.
      cabinet.leaner_never_buys_more(ranges.least_generous(), settings, coins)
      cabinet.leaner_never_buys_more(settings, ranges.most_generous(), coins)
    }
  }
}
