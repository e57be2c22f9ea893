// The search for exact settings. None are closer than others, so only the ties decide among them.
part proofs/exact

import ./audit
import ./cabinet { Settings, bought }
import ./change { coins_with_change }
import ./distance { Distance, Ruler, Side, is_never }
import ./fair { may_be_fair }
import ./leftovers { Sieve }
import ./ranges { Dial, Ranges, inside_of_inside, is_inside }
import ./ranks { Ranked, Ties, may_beat }
import ./regions { Found, Region, Search, default_max_queued }
import ./sheet { Sheet }
import ./splits
import ./terms { has_exact, has_fair, is_exact }

// A search is quicker under a low limit, and the settings that it finds there usually stay exact.
// So the limit starts at this many of the smallest coin, and only rises if they don't.
const first_coin_count = 64
const limit_growth = 4

// There may be no such settings, so `should_stop` is asked from the start.
pub fn exact_settings(
  sheet: Sheet,
  should_stop: fn() -> Bool,
  max_queued: Size = default_max_queued,
) -> Found<Ranked?> {
  claim if result.best is some(exact) {
    sheet.ranges.allow(exact.settings) and is_exact(sheet, exact.settings)
  }

  claim if result.is_complete and has_exact(sheet, sheet.ranges) { result.best is not none }

  smallest = sheet.coin_values().min() else panic("a sheet has a coin")
  var limit = min(first_coin_count * smallest, sheet.limit)
  loop {
    // So if nothing is exact under this limit, nothing is under the sheet's.
    proof terms.exact_holds_below(sheet, limit)
    lower = sheet.up_to(limit)
    var search = ExactSearch(lower)
    found = regions.run(edit search, _ => should_stop(), max_queued)
    if found.best is not some(exact) or audit.confirms_exact(sheet, exact.settings) { return found }
    if not found.is_complete { return Found { best: none, is_complete: false } }
    limit = min(limit_growth * limit, sheet.limit)
  }
}

type ExactSearch {
  sheet: read Sheet,
  ties: Ties,
  ruler: Ruler,
  sieve: Sieve,
  has_change: List<Bool>,  // for each coin
}
  claim @ties.sheet == @sheet and @ruler.sheet == @sheet and @sieve.sheet == @sheet

fn ExactSearch.new(sheet: Sheet) -> ExactSearch {
  claim result.sheet == sheet

  ExactSearch {
    sheet,
    ties: Ties(sheet),
    ruler: Ruler(sheet),
    sieve: Sieve(sheet),
    has_change: coins_with_change(sheet),
  }
}

ExactSearch is Search {
  spec fn searched(self) -> Sheet { @sheet }
  spec fn is_wanted(sheet: Sheet, settings: Settings) -> Bool { is_exact(sheet, settings) }

  fn whole(edit self) -> Region? { @region(@sheet.ranges, :short, none) }

  fn dial_to_split(edit self, region: Region, _best: Ranked?) -> Dial? {
    ranges = region.ranges
    reach = @sheet.leanest_units(ranges, @sheet.limit)
    splits.most_effective(
      @ties,
      ranges,
      dial => @weight(ranges, dial) * splits.rough_effect(ranges, dial, @has_change, reach),
    )
  }

  fn parts(edit self, region: Region, dial: Dial, best: Ranked?) -> List<Region> {
    (lean, generous) = splits.halves(region.ranges, dial)

    // Both halves are still within the sheet's ranges.
    proof inside_of_inside(lean, region.ranges, @sheet.ranges)
    proof inside_of_inside(generous, region.ranges, @sheet.ranges)
    regions.in_order(@region(lean, :short, best), @region(generous, :extra, best))
  }

  fn accepts(edit self, settings: Settings) -> Bool { @ruler.confirms_exact(settings) }
}

// Returns none if the ranges have no exact settings that beat the best. A half shares one corner
// with its whole, so only the other is tried, which is the one for `side`.
fn ExactSearch.region(edit self, take unsifted: Ranges, side: Side, best: Ranked?) -> Region? {
  proved require is_inside(unsifted, @sheet.ranges)
  claim @sheet == old @sheet
  claim if result is some(region) { is_inside(region.ranges, @sheet.ranges) }
  claim if best is none and has_exact(@sheet, old unsifted) {
    result is some(region) and has_exact(@sheet, region.ranges)
  }

  ranges = try @sieve.sift(unsifted)
  if best is not none and @ties.has_better_twin(ranges) { return none }
  bound = @ties.bound(ranges, Distance {})
  if not may_beat(bound, best) { return none }

  proof corners_show_what_is_exact(@sheet, ranges)
  corner = match side {
    :short => ranges.most_generous()
    :extra => ranges.least_generous()
  }

  if not @ruler.confirms_never(side, corner) { return none }

  // Exact settings are fair too, and units in proportion always give equal money equal credits.
  if bound.is_skewed and not may_be_fair(@sheet, edit @ruler, ranges) { return none }
  Region { ranges, bound }
}

// Measured on the two sheets of "exact settings for three bonuses" in speed.tests, which take 6 and
// 19 times the regions with a weight of 1.
const sieve_coin_weight = 256.0

// The sieve does nothing until its coin is fixed, so that coin comes before all else.
fn ExactSearch.weight(self, ranges: Ranges, dial: Dial) -> F64 {
  match dial {
    :coin_units(coin) if coin == @sieve.coin and @sieve.may_help(ranges) => sieve_coin_weight
    :coin_units(_) => splits.coin_weight(@has_change)
    :units_per_credit | :bonus_threshold(_) | :bonus_credits(_) => 1.0
  }
}
