// The search for the closest settings, which takes any that the ranges allow.
import ./alone
import ./bounds { Bounds }
import ./cabinet { Settings }
import ./change { as_change }
import ./distance { Ruler }
import ./mixes { Count }
import ./prices { credits_due }
import ./ranges { Dial, Range, Ranges, inside_of_inside, is_inside }
import ./ranks { Rank, Ranked, Ties, distance_to_beat, may_beat }
import ./regions { Found, Region, Search, default_max_queued }
import ./sheet { Sheet }
import ./splits

// Up to this limit, the first settings take no time to speak of.
const quick_limit = 10_000

// `should_stop` is asked often: from the start under a high limit, and otherwise from when there
// are some settings to return.
pub fn closest_settings(
  sheet: Sheet,
  should_stop: fn() -> Bool,
  max_queued: Size = default_max_queued,
) -> Found<Settings> {
  claim sheet.ranges.allow(result.best)

  var search = ClosestSearch(sheet)
  found = regions.run(
    edit search,
    has_settings => (has_settings or sheet.limit > quick_limit) and should_stop(),
    max_queued,
  )
  Found { best: found.best?.settings else first_settings(sheet), is_complete: found.is_complete }
}

// The first settings that a search comes to, judged only by the smaller amounts.
fn first_settings(sheet: Sheet) -> Settings {
  claim sheet.ranges.allow(result)

  lower = sheet.up_to(min(sheet.limit, quick_limit))
  var search = ClosestSearch(lower)
  found = regions.run(edit search, has_settings => has_settings, max_queued: 0)
  found.best?.settings else panic("no range is empty")
}

type ClosestSearch {
  sheet: read Sheet,
  ties: Ties,
  ruler: Ruler,
  bounds: Bounds,
  dues: List<Count>,  // for each amount up to the limit
}
  claim @ties.sheet == @sheet

fn ClosestSearch.new(sheet: Sheet) -> ClosestSearch {
  claim result.sheet == sheet

  ruler = Ruler(sheet)
  dues = credits_due(sheet.offers, sheet.limit)
  ClosestSearch { sheet, ties: Ties(sheet), bounds: Bounds(sheet, ruler), ruler, dues }
}

ClosestSearch is Search {
  spec fn searched(self) -> Sheet { @sheet }
  spec fn is_wanted(_sheet: Sheet, _settings: Settings) -> Bool { true }

  fn whole(edit self) -> Region? { @region(@sheet.ranges, none) }

  fn dial_to_split(edit self, region: Region, best: Ranked?) -> Dial? {
    outlook = @outlook(region, best)
    splits.most_effective(
      @ties,
      region.ranges,
      dial => (
        @effect_on_credits(region.ranges, dial, outlook),
        @lesser_effect(region.ranges, dial, outlook),
      ),
    )
  }

  fn parts(edit self, region: Region, dial: Dial, best: Ranked?) -> List<Region> {
    (lean, generous) = splits.halves(region.ranges, dial)

    // Both halves are still within the sheet's ranges.
    proof inside_of_inside(lean, region.ranges, @sheet.ranges)
    proof inside_of_inside(generous, region.ranges, @sheet.ranges)
    var parts = regions.in_order(@region(lean, best), @region(generous, best))
    prove every half in parts { is_inside(half.ranges, @sheet.ranges) }

    // This region is sure to have closer settings than the best, so one of those is tried first.
    if region.bound.distance < distance_to_beat(best) and @bounds.is_tight(region.ranges) {
      likely = as_change(@ruler.values, region.ranges)

      // These are within the region, and so within the sheet's ranges.
      proof inside_of_inside(likely, region.ranges, @sheet.ranges)
      if @region(likely, best) is some(one) { parts.push(one) }
    }

    parts
  }

  fn accepts(edit self, settings: Settings) -> Bool {
    @bounds.note_best(settings)
    true
  }
}

// Returns none if the ranges have no settings that beat the best.
fn ClosestSearch.region(edit self, take ranges: Ranges, best: Ranked?) -> Region? {
  claim @sheet == old @sheet
  claim if result is some(region) { region.ranges == old ranges } else { best is not none }

  if best is not none and @ties.has_better_twin(ranges) { return none }
  bound = @bound(ranges, best)
  if may_beat(bound, best) { Region { ranges, bound } } else { none }
}

// No settings in the ranges rank before this. If they allow just one choice, it's that one's rank,
// unless it's farther than the best.
fn ClosestSearch.bound(edit self, ranges: Ranges, best: Ranked?) -> Rank {
  to_beat = distance_to_beat(best)
  distance = @bounds.least_distance(edit @ruler, ranges, to_beat)
  var bound = @ties.bound(ranges, distance)

  // This takes a pass over the amounts, so it waits until it can break a tie. Settings that are
  // never short aren't short alone either.
  is_needed = distance == to_beat or (distance < to_beat and ranges.is_fixed())
  if distance.short > 0 and is_needed {
    // Only the settings that tie with the bound so far matter. They give no more extra than the
    // least generous do, and if any are in proportion, they all are.
    bound.short_alone = alone.least_short(@ruler.values, @dues, @ties.up_to_proportion(ranges))
  }

  bound
}

// The rest of this file chooses where to halve a region, which only affects the search's speed.

// What could still decide between a region and the best.
data Outlook {
  // The region is no closer, but may be less short for players with one kind of coin.
  is_short_tie: Bool,
  reach: F64,          // about the most units that could rule the region out
  samples: List<Int>,  // the units at the prices, and at the limit too once those can't decide
  due: Int,            // the credits that are due at those amounts
}

fn ClosestSearch.outlook(edit self, region: Region, best: Ranked?) -> Outlook {
  Region { ranges, bound } = region
  is_short_tie = bound.distance == distance_to_beat(best) and bound.distance.short > 0
  var samples = List<Int>(), due = @bounds.due_at_prices()
  for span in @bounds.units_at_prices(ranges.coin_units) { samples.extend([span.worst, span.best]) }

  // While the region may beat the best at the prices, no amount past them can rule it out.
  if region.may_win_at_prices(best) {
    top_price = @sheet.offers.last()?.price else panic("a sheet has a price")
    return Outlook { is_short_tie, reach: @sheet.leanest_units(ranges, top_price), samples, due }
  }

  // A tie goes to coins that count more, up to where they'd buy more than is due.
  due_at_limit = @dues[@sheet.limit]
  var reach = @sheet.leanest_units(ranges, @sheet.limit)
  if is_short_tie {
    reach = max(reach, (F64(due_at_limit) + 1.0) * F64(ranges.units_per_credit.high))
  }

  samples.push(reach.to_int_clamped(0, Int.max_value()))
  Outlook { is_short_tie, reach, samples, due: due + due_at_limit }
}

// Both were measured on the grid of sheets with bills past their range in test/run.sh. With a
// weight of 1 for a bonus's credits, those take up to 3 times the regions. The coins' weight
// matters little there: 1 is within a tenth of it.
const coin_units_weight = 6.0
const bonus_credits_weight = 4.0

// Roughly the credits that the samples gain from one end of this dial to the other. A threshold
// that they reach as often at both ends has no effect, nor do the credits of a bonus that they may
// not reach.
fn ClosestSearch.effect_on_credits(self, ranges: Ranges, dial: Dial, outlook: Outlook) -> F64 {
  samples = outlook.samples
  if samples.is_empty() { return 0.0 }
  Range { low, high } = ranges.get(dial)
  match dial {
    :coin_units(coin) if @bounds.has_change[coin] => 0.0

    // Until a coin is narrowed, the samples are too far apart to go by.
    :coin_units(_) if low <= high / 2 => F64.infinity()
    :coin_units(_) => coin_units_weight * F64(outlook.due) * F64(high - low) / F64(high)
    :units_per_credit => awards(samples, low) - awards(samples, high)
    :bonus_threshold(at) =>
      splits.likely_credits(ranges.bonuses[at]) * (awards(samples, low) - awards(samples, high))
    :bonus_credits(at) => bonus_credits_weight * F64(min(high - low, low + 1))
      * awards(samples, ranges.bonuses[at].threshold.high)
  }
}

fn awards(samples: [Int], threshold: Int) -> F64 {
  var count = 0.0
  for units in samples { count += F64(units / threshold) }
  count
}

// Decides among the dials that have no effect on the samples. In a tie, the coins' units come after
// the counters, but before a bonus that's out of reach, or they'd be searched again for each of its
// settings. The smallest coin leads, since it limits what the others can count.
fn ClosestSearch.lesser_effect(self, ranges: Ranges, dial: Dial, outlook: Outlook) -> F64 {
  if outlook.is_short_tie {
    if dial is :coin_units(_) { return F64.epsilon() }
    if dial is :bonus_threshold(_) and F64(ranges.get(dial).low) > outlook.reach { return 0.0 }
  }

  splits.rough_effect(ranges, dial, @bounds.has_change, outlook.reach)
}
