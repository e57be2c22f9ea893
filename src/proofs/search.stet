// Why the search never drops a region that has exact or fair settings, until it has found some.
part of search

spec fn is_wanted(wanted: Wanted, sheet: Sheet, settings: Settings) -> Bool {
  match wanted {
    :all => true
    :exact => is_exact(sheet, settings)
  }
}

spec fn has_wanted(wanted: Wanted, sheet: Sheet, ranges: Ranges) -> Bool {
  any settings: Settings {
    ranges.allow(settings) and is_wanted(wanted, sheet, settings)
  }
}

spec fn holds_wanted(wanted: Wanted, sheet: Sheet, regions: [Region]) -> Bool {
  any region in regions { has_wanted(wanted, sheet, region.ranges) }
}
