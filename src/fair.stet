// The search for fair settings. Of those, the closest give the least away.
part proofs/fair

import ./audit
import ./bounds { Bounds }
import ./cabinet { Settings, bought }
import ./distance { Ruler, Side, is_never }
import ./equality { most_generous_equal }
import ./payouts { Payouts }
import ./ranges { Dial, Ranges, inside_of_inside, is_inside }
import ./ranks { Ranked, Ties, distance_to_beat, may_beat }
import ./regions { Found, Region, Search, default_max_queued }
import ./sheet { Sheet }
import ./splits
import ./terms { has_fair, is_fair }

// With all of the sheet's coins on. There may be no such settings, so `should_stop` is asked from
// the start.
pub fn fair_settings(
  sheet: Sheet,
  should_stop: fn() -> Bool,
  max_queued: Size = default_max_queued,
) -> Found<Ranked?> {
  claim if result.best is some(fair) {
    sheet.ranges.allow(fair.settings) and is_fair(sheet, fair.settings)
  }

  claim if result.is_complete and has_fair(sheet, sheet.ranges) { result.best is not none }

  var fair = FairSearch(sheet)
  regions.run(edit fair, _ => should_stop(), max_queued)
}

type FairSearch {
  sheet: read Sheet,
  ties: Ties,
  ruler: Ruler,
  bounds: Bounds,
  top_amount: Int,  // where the highest price is judged
}
  claim @ties.sheet == @sheet and @ruler.sheet == @sheet

fn FairSearch.new(sheet: Sheet) -> FairSearch {
  claim result.sheet == sheet

  ruler = Ruler(sheet)
  top_amount = sheet.judged_amounts().last() else panic("a sheet has a price")
  FairSearch { sheet, ties: Ties(sheet), bounds: Bounds(sheet, ruler), ruler, top_amount }
}

FairSearch is Search {
  spec fn searched(self) -> Sheet { @sheet }
  spec fn is_wanted(sheet: Sheet, settings: Settings) -> Bool { is_fair(sheet, settings) }

  fn whole(edit self) -> Region? { @region(@sheet.ranges, :short, none) }

  fn dial_to_split(edit self, region: Region, best: Ranked?) -> Dial? {
    // While the region may beat the best at the prices, no amount past them can rule it out.
    money = if region.may_win_at_prices(best) { @top_amount } else { @sheet.limit }
    reach = @sheet.leanest_units(region.ranges, money)
    coin_weight = @coin_weight(best)
    splits.most_effective(@ties, region.ranges, dial => {
      weight = if dial is :coin_units(_) { coin_weight } else { 1.0 }
      weight * splits.rough_effect(region.ranges, dial, @bounds.has_change, reach)
    })
  }

  fn parts(edit self, region: Region, dial: Dial, best: Ranked?) -> List<Region> {
    (lean, generous) = splits.halves(region.ranges, dial)

    // Both halves are still within the sheet's ranges.
    proof inside_of_inside(lean, region.ranges, @sheet.ranges)
    proof inside_of_inside(generous, region.ranges, @sheet.ranges)
    regions.in_order(@region(lean, :short, best), @region(generous, :extra, best))
  }

  fn accepts(edit self, settings: Settings) -> Bool {
    if not audit.confirms_fair(@sheet, Payouts(@ruler.values, settings, @sheet.limit)) {
      return false
    }

    @bounds.note_best(settings)
    true
  }
}

// Returns none if the ranges have no fair settings that beat the best. `side` is where they may be
// off though their whole wasn't, and fair settings may give extra.
fn FairSearch.region(edit self, take ranges: Ranges, side: Side, best: Ranked?) -> Region? {
  proved require is_inside(ranges, @sheet.ranges)
  claim @sheet == old @sheet
  claim if result is some(region) { region.ranges == old ranges }
  claim if best is none and has_fair(@sheet, old ranges) { result is not none }

  if best is not none and @ties.has_better_twin(ranges) { return none }
  bound = @ties.bound(ranges, @bounds.least_distance(edit @ruler, ranges, distance_to_beat(best)))
  if not may_beat(bound, best) { return none }

  proof fair_needs_enough(@sheet, ranges, ranges.most_generous())
  if side is :short and not @ruler.confirms_never(:short, ranges.most_generous()) { return none }

  // Units in proportion give equal money equal credits, whatever the counters are.
  if bound.is_skewed and not may_be_fair(@sheet, edit @ruler, ranges) { return none }
  Region { ranges, bound }
}

// Some of the ranges' settings may give equal money equal credits, without shorting anyone.
pub fn may_be_fair(sheet: Sheet, edit ruler: Ruler, ranges: Ranges) -> Bool {
  proved require ruler.sheet == sheet
  claim ruler.sheet == sheet
  claim if has_fair(sheet, ranges) { result }

  settings = most_generous_equal(ruler.values, ranges, sheet.limit) else return false
  proof fair_needs_enough(sheet, ranges, settings)
  settings == ranges.most_generous() or ruler.confirms_never(:short, settings)
}

// Measured on the sheets of "five optional coins" in speed.tests, which take up to 74 times the
// regions with a weight of 1.
const hurried_coin_weight = 16.0

// A limit is low if it holds fewer than this many of some coin. This was chosen for the last of
// those sheets, though now that exact settings are looked for first, it makes no difference there.
const low_limit_coins = 4

// The coins are narrowed in a hurry. But under a low limit, few mixes are equal, so that rules out
// little, and it's only worth it until there are fair settings to prune by.
fn FairSearch.coin_weight(self, best: Ranked?) -> F64 {
  is_limit_low = @sheet.coins.any(coin => low_limit_coins * coin.value > @sheet.limit)
  if is_limit_low and best is not none {
    splits.coin_weight(@bounds.has_change)
  } else {
    hurried_coin_weight
  }
}
