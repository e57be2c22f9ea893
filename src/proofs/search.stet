// Why the search never drops a region that has exact or fair settings, until it has found some.
part of search

spec fn is_wanted(wanted: Wanted, sheet: Sheet, settings: Settings) -> Bool {
  match wanted {
    :all => true
    :exact => is_exact(sheet, settings)
  }
}

spec fn has_wanted(wanted: Wanted, sheet: Sheet, ranges: Ranges) -> Bool {
  any settings: Settings {
    ranges.allow(settings) and is_wanted(wanted, sheet, settings)
  }
}

spec fn holds_wanted(wanted: Wanted, sheet: Sheet, regions: [Region]) -> Bool {
  any region in regions { has_wanted(wanted, sheet, region.ranges) }
}

proof fn corners_show_what_is_wanted(wanted: Wanted, sheet: Sheet, ranges: Ranges) {
  claim if wanted is not :all and has_wanted(wanted, sheet, ranges) {
    has_fair(sheet, ranges) and is_never(:short, sheet, ranges.most_generous())
  }

  claim if wanted is :exact and has_wanted(wanted, sheet, ranges) {
    is_never(:extra, sheet, ranges.least_generous())
  }

  prove every settings: Settings {
    every coins: List<Size> {
      if ranges.allow(settings) {
        bought(ranges.least_generous(), coins)
          <= bought(settings, coins)
          <= bought(ranges.most_generous(), coins)
      }
    }
  } by {
    if ranges.allow(settings) {
      // Any allowed settings lie between the two corners.
      cabinet.leaner_never_buys_more(ranges.least_generous(), settings, coins)
      cabinet.leaner_never_buys_more(settings, ranges.most_generous(), coins)
    }
  }
}
