// Finds the closest settings by branch and bound. Within a region of the ranges, all settings are
// at least as short as the most generous ones, and give at least as much extra as the least
// generous. So the search halves regions, and drops any whose two corners show that it can't beat
// the best. A search for fair settings also drops any region that's sure to be short or unequal,
// and one for exact settings drops any that's sure to be off at all.
part splits, proofs/search

import ./audit
import ./cabinet { Settings, bought }
import ./distance { Distance, Ruler, Side, farthest, is_never }
import ./equality { is_equal, most_generous_equal }
import ./leftovers { Sieve }
import ./mixes { Count, Positive, Table }
import ./payouts { Payouts }
import ./prices { Offer }
import ./ranges { BonusRanges, Dial, Range, Ranges }
import ./sheet { Sheet }

// Whether any settings will do, or only fair ones.
pub type Aim = closest | fair

// The settings that one search chooses among.
type Wanted = all | fair | exact

// Of equally close settings, those whose units are in proportion to money come first, since they
// stay fair past the limit. Then the smaller values do.
data Rank { distance: Distance, is_skewed: Bool, values: List<Int> }

Rank is Ordered

data Region {
  ranges: Ranges,
  short: Distance,
  extra: Distance,
  bound: Rank,  // No settings in the region rank before this.
}

fn is_more_promising(a: Region, b: Region) -> Bool { a.bound < b.bound }

type Search {
  wanted: Wanted,
  ruler: Ruler,
  sieve: Sieve,
  dials: List<Dial>,
  values: List<Positive>,
  offers: List<Offer>,
  top_price: Int,
  limit: Size,
  whole_bonuses: List<BonusRanges>,
  has_change: List<Bool>,
  proportions: List<Positive>,
  best: Settings?,
  best_rank: Rank,
}
  claim names_every_setting(@dials, @ruler.sheet.ranges)
  claim @values == @ruler.sheet.coin_values()
  claim @offers == @ruler.sheet.offers and @limit == @ruler.sheet.limit
  claim @best_rank.distance.is_valid()
  claim if @best is none { @best_rank.distance == farthest }
  claim if @wanted is :fair and @best is some(settings) { is_fair(@ruler.sheet, settings) }
  claim if @best is some(settings) { @ruler.sheet.ranges.allow(settings) }
  claim if @best_rank.distance.is_zero() {
    @best is some(settings) and is_match(@ruler.sheet, settings)
  }

// Every sequence of coins up to the limit buys just what's due.
pub spec fn is_match(sheet: Sheet, settings: Settings) -> Bool {
  is_never(:short, sheet, settings) and is_never(:extra, sheet, settings)
}

pub spec fn has_match(sheet: Sheet, ranges: Ranges) -> Bool {
  any settings: Settings { ranges.allow(settings) and is_match(sheet, settings) }
}

// Up to the limit, equal money buys equal credits, and never fewer than are due.
pub spec fn is_fair(sheet: Sheet, settings: Settings) -> Bool {
  is_never(:short, sheet, settings) and is_equal(sheet.coin_values(), settings, sheet.limit)
}

pub spec fn has_fair(sheet: Sheet, ranges: Ranges) -> Bool {
  any settings: Settings { ranges.allow(settings) and is_fair(sheet, settings) }
}

// If the search wasn't complete, there may be closer settings.
pub data Found { settings: Settings, is_complete: Bool }

// `should_stop` is asked often, from when there are some settings to return.
pub fn closest_settings(
  sheet: Sheet,
  should_stop: fn() -> Bool,
  max_queued: Size = 100_000,
) -> Found {
  claim sheet.ranges.allow(result.settings)
  claim if result.is_complete and has_match(sheet, sheet.ranges) {
    is_match(sheet, result.settings)
  }

  var search = Search(sheet, :all)
  is_complete = search.run(sheet.ranges, should_stop, max_queued)
  settings = search.best else panic("no range is empty")
  Found { settings, is_complete }
}

// If the search wasn't complete, there may be exact settings, or ones that win a tie with these.
pub data FoundExact { best: Settings?, is_complete: Bool }

// A search is quicker under a low limit, and the settings that it finds there usually stay exact.
// So the limit starts at this many of the smallest coin, and only rises if they don't.
const first_coin_count = 128

// `should_stop` is asked from the start.
pub fn exact_settings(
  sheet: Sheet,
  should_stop: fn() -> Bool,
  max_queued: Size = 100_000,
) -> FoundExact {
  claim if result.best is some(settings) {
    sheet.ranges.allow(settings) and is_match(sheet, settings)
  }

  claim if result.is_complete and has_match(sheet, sheet.ranges) { result.best is not none }

  smallest = sheet.coin_values().min() else panic("a sheet has a coin")
  var limit = min(first_coin_count * smallest, sheet.limit)
  loop {
    var search = Search(sheet.up_to(limit), :exact)
    is_complete = search.run(sheet.ranges, should_stop, max_queued)
    settings = search.best else return FoundExact { best: none, is_complete }
    if is_exact(sheet, settings) { return FoundExact { best: settings, is_complete } }
    if not is_complete { return FoundExact { best: none, is_complete } }
    limit = min(4 * limit, sheet.limit)
  }
}

pub fn is_exact(sheet: Sheet, settings: Settings) -> Bool {
  claim result == is_match(sheet, settings)

  var ruler = Ruler(sheet)
  ruler.is_never(:short, settings) and ruler.is_never(:extra, settings)
}

pub data Fair { settings: Settings, extra: Distance }

// If the search wasn't complete, there may be fair settings, or better ones.
pub data FoundFair { best: Fair?, is_complete: Bool }

// The closest of the fair settings, with all of the sheet's coins on. There may be none, so
// `should_stop` is asked from the start.
pub fn fair_settings(
  sheet: Sheet,
  should_stop: fn() -> Bool,
  max_queued: Size = 100_000,
) -> FoundFair {
  claim if result.best is some(fair) {
    sheet.ranges.allow(fair.settings) and is_fair(sheet, fair.settings)
  }

  claim if result.is_complete and has_fair(sheet, sheet.ranges) { result.best is not none }
  claim if result.is_complete and has_match(sheet, sheet.ranges) {
    result.best is some(fair) and is_match(sheet, fair.settings)
  }

  // Exact settings are the closest fair ones, and are far quicker to find by themselves.
  exact = exact_settings(sheet, should_stop, max_queued)
  if exact.best is not none or not exact.is_complete { return exact.as_fair() }

  var search = Search(sheet, :fair)
  is_complete = search.run(sheet.ranges, should_stop, max_queued)
  best = search.best.map(settings => Fair { settings, extra: search.best_rank.distance })
  FoundFair { best, is_complete }
}

pub fn FoundExact.as_fair(self) -> FoundFair {
  best = @best.map(settings => Fair { settings, extra: Distance {} })
  FoundFair { best, is_complete: @is_complete }
}

fn Search.new(sheet: Sheet, wanted: Wanted) -> Search {
  claim result.ruler.sheet == sheet and result.wanted == wanted

  // Fair settings can be far from the prices, so it pays to know just which bonuses reach this one.
  top_price: Int? = match wanted {
    :all => sheet.offers.last()?.price
    :fair => sheet.judged_amounts().last()
    :exact => sheet.limit
  }

  Search {
    wanted,
    ruler: Ruler(sheet),
    sieve: Sieve(sheet),
    dials: dials_in_tie_order(sheet),
    values: sheet.coin_values(),
    offers: sheet.offers,
    top_price: top_price else panic("a sheet has a price"),
    limit: sheet.limit,
    whole_bonuses: sheet.ranges.bonuses,
    has_change: coins_with_change(sheet),
    proportions: in_lowest_terms(sheet.coin_values()),
    best: none,
    best_rank: Rank { distance: farthest, is_skewed: true, values: [] },
  }
}

// Bonuses come first, from the last, so that one is only switched on if it helps.
fn dials_in_tie_order(sheet: Sheet) -> List<Dial> {
  claim names_every_setting(result, sheet.ranges)

  bonus_count = sheet.ranges.bonuses.size
  var dials = List<Dial>()
  for at in reverse 0..bonus_count { dials.push(:bonus_credits(at)) }
  dials.push(:units_per_credit)
  for at in 0..bonus_count { dials.push(:bonus_threshold(at)) }
  coins = List.filled_by(sheet.coins.size, at => at).sorted_by(at => sheet.coins[at].value)
  for at in coins { dials.push(:coin_units(at)) }
  dials
}

// Takes the most promising region, and follows its better halves down, which soon gives good
// settings to prune by. The other halves are queued. But until there's an answer, and whenever the
// queue is full, they're searched depth first, which is just as complete and needs little memory.
// Returns false if it was stopped.
fn Search.run(edit self, ranges: Ranges, should_stop: fn() -> Bool, max_queued: Size) -> Bool {
  proved require ranges == @ruler.sheet.ranges
  claim @ruler.sheet == old @ruler.sheet and @wanted == old @wanted
  claim if result and has_match(@ruler.sheet, ranges) { @best_rank.distance.is_zero() }
  claim if result and @wanted is :fair and has_fair(@ruler.sheet, ranges) { @best is not none }

  spec sheet = @ruler.sheet
  var stack: List<Region> = [@region(ranges, short: none, extra: none) else return true]
  var queue = Heap<Region>()
  loop {
    invariant @ruler.sheet == sheet and @wanted == old @wanted
    invariant every waiting in stack { is_measured(sheet, waiting) }
    invariant every waiting in queue.items() { is_measured(sheet, waiting) }

    // A match is never dropped until one has been found.
    invariant if has_match(sheet, ranges) {
      @best_rank.distance.is_zero()
        or holds_match(sheet, stack)
        or holds_match(sheet, queue.items())
    }

    // Nor are fair settings, until there's an answer. Nothing is queued before then.
    invariant if has_fair(sheet, ranges) { @best is not none or holds_fair(sheet, stack) }

    region = stack.pop() else queue.pop(is_more_promising) else return true
    prove is_measured(sheet, region)
    prove if has_match(sheet, ranges) {
      @best_rank.distance.is_zero()
        or holds_match(sheet, stack)
        or holds_match(sheet, queue.items())
        or has_match(sheet, region.ranges)
    }

    prove if has_fair(sheet, ranges) {
      @best is not none or holds_fair(sheet, stack) or has_fair(sheet, region.ranges)
    }

    proof corners_show_a_match(sheet, region.ranges)
    proof a_match_is_fair(sheet, region.ranges)
    if @best is not none and region.bound >= @best_rank { continue }
    if (@wanted is not :all or @best is not none) and should_stop() { return false }
    if @dial_to_split(region) is some(dial) {
      halves = @halves(region, dial)
      spec all_halves = halves
      better_half = halves.size - 1
      for at, half in take halves {
        invariant every waiting in stack { is_measured(sheet, waiting) }
        invariant every waiting in queue.items() { is_measured(sheet, waiting) }
        invariant if has_match(sheet, ranges) {
          @best_rank.distance.is_zero()
            or holds_match(sheet, stack)
            or holds_match(sheet, queue.items())
            or holds_match(sheet, all_halves[at..])
        }

        invariant if has_fair(sheet, ranges) {
          @best is not none or holds_fair(sheet, stack) or holds_fair(sheet, all_halves[at..])
        }

        if at == better_half or @best is none or queue.size >= max_queued {
          stack.push(half)
        } else {
          queue.push(half, is_more_promising)
        }
      }
    } else {
      prove region.ranges.least_generous() == region.ranges.most_generous()
      settings = region.ranges.least_generous()
      prove every other: Settings {
        if region.ranges.allow(other) { other == settings }
      }

      if not @is_wanted(settings) { continue }
      @best = settings
      @best_rank = region.bound
    }
  }
}

// The bounds only have to keep what's fair. This has the last word.
fn Search.is_wanted(edit self, settings: Settings) -> Bool {
  match @wanted {
    :all => true
    :fair => audit.cheats_nobody(Payouts(@values, settings, @limit), @offers)
    :exact => @ruler.is_never(:short, settings) and @ruler.is_never(:extra, settings)
  }
}

// Bonuses that have the same ranges can trade settings, and the later one then wins the tie with
// the fewer credits, or else the higher threshold.
fn Search.has_better_mirror(self, ranges: Ranges) -> Bool {
  for at in 1..ranges.bonuses.size {
    if @whole_bonuses[at - 1] != @whole_bonuses[at] { continue }
    earlier = ranges.bonuses[at - 1]
    later = ranges.bonuses[at]
    if (earlier.credits.high, later.threshold.high) < (later.credits.low, earlier.threshold.low) {
      return true
    }
  }

  false
}

// Measures the sides that aren't given. Returns none if the region is farther than the best, or
// can't be as fair as it has to be.
fn Search.region(edit self, take ranges: Ranges, short: Distance?, extra: Distance?) -> Region? {
  proved require is_inside(ranges, @ruler.sheet.ranges)
  proved require if short is some(known) {
    tells(known, :short, @ruler.sheet, ranges.most_generous())
  }

  proved require if extra is some(known) {
    tells(known, :extra, @ruler.sheet, ranges.least_generous())
  }

  claim @ruler.sheet == old @ruler.sheet
  claim if result is some(region) {
    region.ranges == old ranges and is_measured(@ruler.sheet, region)
  }

  claim if result is none { not has_match(@ruler.sheet, old ranges) }
  claim if result is none and @best is none { not has_fair(@ruler.sheet, old ranges) }

  proof corners_show_a_match(@ruler.sheet, ranges)
  proof a_match_is_fair(@ruler.sheet, ranges)
  if @wanted is :exact {
    return @exact_region(ranges, if short is none { :short } else { :extra })
  }

  ceiling = @best_rank.distance
  short_ceiling = if @wanted is :fair { Distance {} } else { ceiling }
  least_short = short
    else try @ruler.measure(ranges.most_generous(), :short, extra else Distance {}, short_ceiling)
  least_extra = extra else try @ruler.measure(ranges.least_generous(), :extra, least_short, ceiling)

  // Units in proportion give equal money equal credits, whatever the counters are.
  is_skewed = not can_keep_proportions(ranges.coin_units, @proportions)
  if @wanted is :fair and is_skewed and not @may_be_fair(ranges) { return none }

  bound = @rank(ranges, least_short.plus(least_extra))
  Region { ranges, short: least_short, extra: least_extra, bound }
}

// What's left of the ranges that may hold exact settings, if any is. `side` is the one whose corner
// is new.
fn Search.exact_region(edit self, take ranges: Ranges, side: Side) -> Region? {
  rest = try @sieve.sift(ranges)
  bound = @rank(rest, Distance {})
  if bound >= @best_rank { return none }
  if @best is not none and @has_better_mirror(rest) { return none }
  corner = if side is :short { rest.most_generous() } else { rest.least_generous() }
  if not @ruler.is_never(side, corner) { return none }
  if bound.is_skewed and not @may_be_fair(rest) { return none }
  Region { ranges: rest, short: Distance {}, extra: Distance {}, bound }
}

// No settings in the ranges that are this far off rank before this.
fn Search.rank(self, ranges: Ranges, distance: Distance) -> Rank {
  Rank {
    distance,
    is_skewed: not can_keep_proportions(ranges.coin_units, @proportions),
    values: @dials.map(dial => Int(ranges.get(dial).low)),
  }
}

// Some of the ranges' settings may give equal money equal credits, without shorting anyone.
fn Search.may_be_fair(edit self, ranges: Ranges) -> Bool {
  claim @ruler.sheet == old @ruler.sheet
  claim if has_fair(@ruler.sheet, ranges) { result }

  settings = most_generous_equal(@values, ranges, @limit) else return false
  proof fair_needs_enough(@ruler.sheet, ranges, settings)
  settings == ranges.most_generous() or @ruler.is_never(:short, settings)
}

fn in_lowest_terms(values: [Positive]) -> List<Positive> {
  var divisor = 0
  for value in values { divisor = divisor.gcd(value) }
  values.map(value => value / divisor)
}

fn can_keep_proportions(coin_units: [Range], proportions: [Positive]) -> Bool {
  var least_scale = 1, greatest_scale = Int.max_value()
  for coin, range in coin_units {
    least_scale = max(least_scale, range.low.ceil_div(proportions[coin]))
    greatest_scale = min(greatest_scale, range.high / proportions[coin])
  }

  least_scale <= greatest_scale
}

// The halves that may hold better settings, with the more promising one last.
fn Search.halves(edit self, region: Region, dial: Dial) -> List<Region> {
  proved require is_measured(@ruler.sheet, region) and is_open(region.ranges, dial)
  claim @ruler.sheet == old @ruler.sheet
  claim every half in result { is_measured(@ruler.sheet, half) }
  claim if has_match(@ruler.sheet, region.ranges) { holds_match(@ruler.sheet, result) }
  claim if @best is none and has_fair(@ruler.sheet, region.ranges) {
    holds_fair(@ruler.sheet, result)
  }

  Range { low, high } = region.ranges.get(dial)
  middle = middle_by_ratio(low, high)
  var lean = region.ranges, generous = region.ranges
  lean.set(dial, Range { low, high: middle })
  generous.set(dial, Range { low: middle + 1, high })
  if dial is :units_per_credit | :bonus_threshold(_) { swap(edit lean, edit generous) }

  // Each half shares one corner with the whole.
  prove lean.least_generous() == region.ranges.least_generous()
  prove generous.most_generous() == region.ranges.most_generous()
  prove is_inside(lean, @ruler.sheet.ranges) and is_inside(generous, @ruler.sheet.ranges)
  prove every settings: Settings {
    if region.ranges.allow(settings) { lean.allow(settings) or generous.allow(settings) }
  }

  var halves = List<Region>()
  if @region(lean, short: none, extra: region.extra) is some(half) { halves.push(half) }
  if @region(generous, short: region.short, extra: none) is some(half) { halves.push(half) }
  halves.sort_with((a, b) => a.bound > b.bound)
  halves
}
