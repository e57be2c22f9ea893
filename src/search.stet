// Finds the best settings by branch and bound. It halves regions of the ranges, and drops any that
// can't beat the best so far, or that are sure to have none of the fair or exact settings that it
// wants. Within a region, all settings are at least as short as the most generous ones, and give at
// least as much extra as the least generous.
part proofs/search

import ./alone
import ./audit
import ./bounds { Bounds }
import ./cabinet { Settings, bought }
import ./change { as_change }
import ./distance { Distance, Ruler, Side, farthest, is_never }
import ./leftovers { Sieve }
import ./mixes { Count, Positive }
import ./prices { credits_due }
import ./ranges { Dial, Range, Ranges, is_inside, is_open }
import ./ranks { Rank, Ranked, Ties }
import ./regions { Found, Region, is_more_promising }
import ./sheet { Sheet }
import ./splits { likely_credits }
import ./terms { has_exact, has_fair, is_exact }

// The settings that one search chooses among.
type Wanted = all | exact

type Search {
  wanted: Wanted,
  ruler: Ruler,
  sieve: Sieve,
  bounds: Bounds,
  ties: Ties,
  values: List<Positive>,
  sheet: Sheet,
  dues: List<Count>,
  top_price: Int,
  limit: Size,
  best: Settings?,
  best_rank: Rank,
}
  claim @ties.sheet == @ruler.sheet
  claim @values == @ruler.sheet.coin_values()
  claim @sheet == @ruler.sheet and @limit == @ruler.sheet.limit
  claim @sieve.sheet == @ruler.sheet
  claim if @best is some(settings) {
    @ruler.sheet.ranges.allow(settings) and is_wanted(@wanted, @ruler.sheet, settings)
  }

// Up to this limit, the first settings take no time to speak of.
const quick_limit = 10_000

// `should_stop` is asked often: from the start under a high limit, and otherwise from when there
// are some settings to return.
pub fn closest_settings(
  sheet: Sheet,
  should_stop: fn() -> Bool,
  max_queued: Size = 100_000,
) -> Found<Settings> {
  claim sheet.ranges.allow(result.best)

  var search = Search(sheet, :all)
  is_complete = search.run(sheet.ranges, should_stop, max_queued)
  Found { best: search.best else first_settings(sheet), is_complete }
}

// The first settings that a search comes to, judged only by the smaller amounts.
fn first_settings(sheet: Sheet) -> Settings {
  claim sheet.ranges.allow(result)

  lower = sheet.up_to(min(sheet.limit, quick_limit))
  var search = Search(lower, :all)
  _ = search.run(sheet.ranges, () => true, 0)
  search.best else panic("no range is empty")
}

fn Search.new(sheet: Sheet, wanted: Wanted) -> Search {
  claim result.ruler.sheet == sheet and result.wanted == wanted

  top_price: Int? = match wanted {
    :all => sheet.offers.last()?.price
    :exact => sheet.limit
  }

  ruler = Ruler(sheet)
  Search {
    wanted,
    sieve: Sieve(sheet),
    bounds: Bounds(sheet, ruler),
    ruler,
    ties: Ties(sheet),
    values: sheet.coin_values(),
    sheet,
    dues: credits_due(sheet.offers, sheet.limit),
    top_price: top_price else panic("a sheet has a price"),
    limit: sheet.limit,
    best: none,
    best_rank: Rank { distance: farthest, is_skewed: true, short_alone: 0, values: [] },
  }
}

// Takes the most promising region, and follows its better halves down, which soon gives good
// settings to prune by. The other halves are queued. But until there's an answer, and whenever the
// queue is full, they're searched depth first, which is just as complete and needs little memory.
// Returns false if it was stopped.
fn Search.run(edit self, ranges: Ranges, should_stop: fn() -> Bool, max_queued: Size) -> Bool {
  proved require ranges == @ruler.sheet.ranges
  claim @ruler.sheet == old @ruler.sheet and @wanted == old @wanted
  claim if result and has_wanted(@wanted, @ruler.sheet, ranges) { @best is not none }

  spec sheet = @ruler.sheet
  var stack: List<Region> = [@region(ranges) else return true]
  var queue = Heap<Region>()
  loop {
    invariant @ruler.sheet == sheet and @wanted == old @wanted
    invariant every waiting in stack { is_inside(waiting.ranges, ranges) }
    invariant every waiting in queue.items() { is_inside(waiting.ranges, ranges) }

    // Wanted settings are never dropped until there's an answer. Nothing is queued before then.
    invariant if has_wanted(@wanted, sheet, ranges) {
      @best is not none or holds_wanted(@wanted, sheet, stack)
    }

    region = stack.pop() else queue.pop(is_more_promising) else return true
    prove is_inside(region.ranges, ranges)
    prove if has_wanted(@wanted, sheet, ranges) {
      @best is not none
        or holds_wanted(@wanted, sheet, stack)
        or has_wanted(@wanted, sheet, region.ranges)
    }

    if @best is not none and region.bound >= @best_rank { continue }
    can_stop = @wanted is not :all or @best is not none or @limit > quick_limit
    if can_stop and should_stop() { return false }
    if @dial_to_split(region) is some(dial) {
      parts = @parts(region, dial)
      spec all_parts = parts
      first_choice = parts.size - 1
      for at, next in take parts {
        invariant every waiting in stack { is_inside(waiting.ranges, ranges) }
        invariant every waiting in queue.items() { is_inside(waiting.ranges, ranges) }
        invariant if has_wanted(@wanted, sheet, ranges) {
          @best is not none
            or holds_wanted(@wanted, sheet, stack)
            or holds_wanted(@wanted, sheet, all_parts[at..])
        }

        if at == first_choice or @best is none or queue.size >= max_queued {
          stack.push(next)
        } else {
          queue.push(next, is_more_promising)
        }
      }
    } else {
      prove region.ranges.least_generous() == region.ranges.most_generous()
      settings = region.ranges.least_generous()
      prove every other: Settings {
        if region.ranges.allow(other) { other == settings }
      }

      if not @wants(settings) { continue }
      @best = settings
      @best_rank = region.bound
      if @wanted is not :exact { @bounds.note_best(settings) }
    }
  }
}

// The bounds only have to keep what's wanted. This has the last word.
fn Search.wants(edit self, settings: Settings) -> Bool {
  claim @ruler.sheet == old @ruler.sheet
  claim result == is_wanted(@wanted, @ruler.sheet, settings)

  match @wanted {
    :all => true
    :exact => @ruler.confirms_exact(settings)
  }
}

// The halves that may hold better settings, with the more promising one last. If the region is sure
// to have closer settings than the best, one of those comes after them.
fn Search.parts(edit self, region: Region, dial: Dial) -> List<Region> {
  proved require is_inside(region.ranges, @ruler.sheet.ranges) and is_open(region.ranges, dial)
  claim @ruler.sheet == old @ruler.sheet
  claim every next in result { is_inside(next.ranges, @ruler.sheet.ranges) }
  claim if @best is none and has_wanted(@wanted, @ruler.sheet, region.ranges) {
    holds_wanted(@wanted, @ruler.sheet, result)
  }

  (lean, generous) = splits.halves(region.ranges, dial)
  var parts = List<Region>()
  if @region(lean) is some(half) { parts.push(half) }
  if @region(generous) is some(half) { parts.push(half) }
  parts.sort_with((a, b) => a.bound > b.bound)

  is_closer = @wanted is :all and region.bound.distance < @best_rank.distance
  if is_closer and @bounds.is_tight(region.ranges) {
    if @region(as_change(@values, region.ranges)) is some(one) { parts.push(one) }
  }

  parts
}

// Returns none if the ranges have no wanted settings that beat the best.
fn Search.region(edit self, take whole: Ranges) -> Region? {
  proved require is_inside(whole, @ruler.sheet.ranges)
  claim @ruler.sheet == old @ruler.sheet
  claim if result is some(region) { is_inside(region.ranges, @ruler.sheet.ranges) }
  claim if @best is none and has_wanted(@wanted, @ruler.sheet, old whole) {
    result is some(region) and has_wanted(@wanted, @ruler.sheet, region.ranges)
  }

  ranges = if @wanted is :exact { try @sieve.sift(whole) } else { whole }
  if @best is not none and @ties.has_better_twin(ranges) { return none }
  bound = @bound(ranges)
  if @best is not none and bound >= @best_rank { return none }
  Region { ranges, bound }
}

// No wanted settings in the ranges rank before this. If they allow just one choice, it's that one's
// rank, unless it's farther than the best.
fn Search.bound(edit self, ranges: Ranges) -> Rank {
  distance = if @wanted is :exact {
    Distance {}
  } else {
    @bounds.least_distance(edit @ruler, ranges, @best_rank.distance)
  }

  var bound = @ties.bound(ranges, distance)

  // This takes a pass over the amounts, so it waits until it can break a tie. Settings that are
  // never short aren't short alone either.
  is_needed = distance == @best_rank.distance
    or (distance < @best_rank.distance and ranges.least_generous() == ranges.most_generous())
  if distance.short > 0 and is_needed {
    // Only the settings that tie with the bound so far matter. They give no more extra than the
    // least generous do, and if any are in proportion, they all are.
    bound.short_alone = alone.least_short(@values, @dues, @ties.up_to_proportion(ranges))
  }

  bound
}

// Returns none if every setting is fixed.
fn Search.dial_to_split(edit self, region: Region) -> Dial? {
  proved require is_inside(region.ranges, @ruler.sheet.ranges)
  claim if result is some(dial) { is_open(region.ranges, dial) }
  claim if result is none { region.ranges.is_fixed() }

  samples = if @wanted is :all { @sample_units(region) } else { [] }
  splits.most_effective(
    @ties,
    region.ranges,
    dial => (@effect_on_credits(region, dial, samples), @lesser_effect(region, dial)),
  )
}

// Decides among the dials that have no effect on the samples. In a tie, the coins' units come after
// the counters, but before a bonus that's out of reach, or they'd be searched again for each of its
// settings. The smallest coin leads, since it limits what the others can count.
fn Search.lesser_effect(self, region: Region, dial: Dial) -> F64 {
  if @is_short_tie(region) {
    if dial is :coin_units(_) { return F64.epsilon() }
    if dial is :bonus_threshold(_) and F64(region.ranges.get(dial).low) > @units_in_reach(region) {
      return 0.0
    }
  }

  @urgency(region.ranges, dial)
    * splits.rough_effect(region.ranges, dial, @bounds.has_change, @units_in_reach(region))
}

// The units that the closest settings are judged by: those at the prices, and at the limit too once
// the prices can't decide.
fn Search.sample_units(edit self, region: Region) -> List<Int> {
  var samples = List<Int>()
  for span in @bounds.units_at_prices(region.ranges.coin_units) {
    samples.extend([span.worst, span.best])
  }

  if not @may_win_at_prices(region) {
    samples.push(@units_in_reach(region).to_int_clamped(0, Int.max_value()))
  }

  samples
}

// Roughly the credits that the samples gain from one end of this dial to the other. A threshold
// that they reach as often at both ends has no effect, nor do the credits of a bonus that they may
// not reach. The factors were measured.
fn Search.effect_on_credits(self, region: Region, dial: Dial, samples: [Int]) -> F64 {
  if samples.is_empty() { return 0.0 }
  ranges = region.ranges
  due = @bounds.due_at_prices() + if @may_win_at_prices(region) { 0 } else { @dues[@limit] }
  Range { low, high } = ranges.get(dial)
  match dial {
    :coin_units(coin) if @bounds.has_change[coin] => 0.0

    // Until a coin is narrowed, the samples are too far apart to go by.
    :coin_units(_) if low <= high / 2 => F64.infinity()
    :coin_units(_) => 6.0 * F64(due) * F64(high - low) / F64(high)
    :units_per_credit => awards(samples, low) - awards(samples, high)
    :bonus_threshold(at) =>
      likely_credits(ranges.bonuses[at]) * (awards(samples, low) - awards(samples, high))
    :bonus_credits(at) =>
      4.0 * F64(min(high - low, low + 1)) * awards(samples, ranges.bonuses[at].threshold.high)
  }
}

fn awards(samples: [Int], threshold: Int) -> F64 {
  var count = 0.0
  for units in samples { count += F64(units / threshold) }
  count
}

// Whether equal money can buy equal credits only shows once the coins have narrow ranges. Splitting
// the counters before them would rule out the same units again for each. But under a low limit, few
// mixes are equal, so the ranges of coins that have no change would multiply. Those needn't hurry
// once there are fair settings to prune by. In a search for exact settings, the sieve waits for one
// coin alone. The factors were measured.
fn Search.urgency(self, ranges: Ranges, dial: Dial) -> F64 {
  if @wanted is :all or dial is not :coin_units(_) { return 1.0 }
  if dial == :coin_units(@sieve.coin) and @sieve.may_help(ranges) { return 256.0 }
  splits.coin_weight(@bounds.has_change)
}

// About the most units that the region's leanest coins count, for any money that could rule it out.
// While it may beat the best at the listed prices, no amount past them can.
fn Search.units_in_reach(self, region: Region) -> F64 {
  money = if @may_win_at_prices(region) { @top_price } else { @limit }
  units = @sheet.leanest_units(region.ranges, money)

  // But a tie goes to coins that count more, up to where they'd buy more than is due.
  if not @is_short_tie(region) { return units }
  max(units, (F64(@dues[@limit]) + 1.0) * F64(region.ranges.units_per_credit.high))
}

fn Search.may_win_at_prices(self, region: Region) -> Bool {
  region.bound.distance.at_prices < @best_rank.distance.at_prices
}

// The region is no closer than the best, but may be less short for players with one kind of coin.
fn Search.is_short_tie(self, region: Region) -> Bool {
  region.bound.distance == @best_rank.distance and region.bound.distance.short > 0
}
