// Chooses where the search halves a region. This only affects its speed.
part of search

// Where to cut a range. Credits follow the ratios of settings, so 1..255 is cut at 21, and not at
// 128, which would leave almost all of its effect in the lower half.
fn middle_by_ratio(low: Count, high: Count) -> Int {
  require low < high
  claim low <= result < high

  (((F64(low) + 1.0) * (F64(high) + 1.0)).sqrt() - 1.0).to_int_clamped(low, high - 1)
}

// Returns none if every setting is fixed.
fn Search.dial_to_split(edit self, region: Region) -> Dial? {
  proved require is_inside(region.ranges, @ruler.sheet.ranges)
  claim if result is some(dial) { is_open(region.ranges, dial) }
  claim if result is none {
    every dial in @ties.dials { not is_open(region.ranges, dial) }
  }

  ranges = region.ranges
  samples = if @wanted is :all { @sample_units(region) } else { [] }
  var chosen: Dial? = none, greatest = (0.0, 0.0)
  for dial in @ties.dials {
    if ranges.get(dial).low == ranges.get(dial).high { continue }
    effect = (@effect_on_credits(region, dial, samples), @lesser_effect(region, dial))
    if chosen is none or effect > greatest {
      chosen = dial
      greatest = effect
    }
  }

  chosen
}

// Decides among the dials that have no effect on the samples. In a tie, the coins' units come after
// the counters, but before a bonus that's out of reach, or they'd be searched again for each of its
// settings. The smallest coin leads, since it limits what the others can count.
fn Search.lesser_effect(self, region: Region, dial: Dial) -> F64 {
  if @is_short_tie(region) {
    if dial is :coin_units(_) { return F64.epsilon() }
    if dial is :bonus_threshold(_) and F64(region.ranges.get(dial).low) > @units_in_reach(region) {
      return 0.0
    }
  }

  if @can_wait(region, dial) {
    0.0
  } else {
    @urgency(region.ranges, dial) * effect_on_rate(region.ranges, dial)
  }
}

// The units that the closest settings are judged by: those at the prices, and at the limit too once
// the prices can't decide.
fn Search.sample_units(edit self, region: Region) -> List<Int> {
  var samples = List<Int>()
  for span in @bounds.units_at_prices(region.ranges.coin_units) {
    samples.extend([span.worst, span.best])
  }

  if not @may_win_at_prices(region) {
    samples.push(@units_in_reach(region).to_int_clamped(0, Int.max_value()))
  }

  samples
}

// Roughly the credits that the samples gain from one end of this dial to the other. A threshold
// that they reach as often at both ends has no effect, nor do the credits of a bonus that they may
// not reach. The factors were measured.
fn Search.effect_on_credits(self, region: Region, dial: Dial, samples: [Int]) -> F64 {
  if samples.is_empty() { return 0.0 }
  ranges = region.ranges
  due = @bounds.due_at_prices() + if @may_win_at_prices(region) { 0 } else { @dues[@limit] }
  Range { low, high } = ranges.get(dial)
  match dial {
    :coin_units(coin) if @bounds.has_change[coin] => 0.0

    // Until a coin is narrowed, the samples are too far apart to go by.
    :coin_units(_) if low <= high / 2 => F64.infinity()
    :coin_units(_) => 6.0 * F64(due) * F64(high - low) / F64(high)
    :units_per_credit => awards(samples, low) - awards(samples, high)
    :bonus_threshold(at) =>
      likely_credits(ranges.bonuses[at]) * (awards(samples, low) - awards(samples, high))
    :bonus_credits(at) =>
      4.0 * F64(min(high - low, low + 1)) * awards(samples, ranges.bonuses[at].threshold.high)
  }
}

fn awards(samples: [Int], threshold: Int) -> F64 {
  var count = 0.0
  for units in samples { count += F64(units / threshold) }
  count
}

// Whether equal money can buy equal credits only shows once the coins have narrow ranges. Splitting
// the counters before them would rule out the same units again for each. But under a low limit, few
// mixes are equal, so the ranges of coins that have no change would multiply. Those needn't hurry
// once there are fair settings to prune by. In a search for exact settings, the sieve waits for one
// coin alone. The factors were measured.
fn Search.urgency(self, ranges: Ranges, dial: Dial) -> F64 {
  if @wanted is :all or dial is not :coin_units(_) { return 1.0 }
  if @wanted is :exact {
    if dial == :coin_units(@sieve.coin) and @sieve.may_help(ranges) { return 256.0 }
  } else if @best is none or @values.all(value => 4 * value <= @limit) {
    return 16.0
  }

  8.0 / F64(@bounds.has_change.count(has_change => not has_change)).powi(2)
}

// Some dials are best left until the rest is fixed. A coin that has change can then usually just
// count as its change does. And while a bonus may be out of reach, no number of credits is too many
// for it, so splitting them would only multiply the regions.
fn Search.can_wait(self, region: Region, dial: Dial) -> Bool {
  match dial {
    :coin_units(coin) => @bounds.has_change[coin]
    :bonus_credits(at) => F64(region.ranges.bonuses[at].threshold.high) > @units_in_reach(region)
    :units_per_credit | :bonus_threshold(_) => false
  }
}

// About the most units that the region's leanest coins count, for any money that could rule it out.
// While it may beat the best at the listed prices, no amount past them can.
fn Search.units_in_reach(self, region: Region) -> F64 {
  money = if @may_win_at_prices(region) { @top_price } else { @limit }
  units = @sheet.leanest_units(region.ranges, money)

  // But a tie goes to coins that count more, up to where they'd buy more than is due.
  if not @is_short_tie(region) { return units }
  max(units, (F64(@dues[@limit]) + 1.0) * F64(region.ranges.units_per_credit.high))
}

fn Search.may_win_at_prices(self, region: Region) -> Bool {
  region.bound.distance.at_prices < @best_rank.distance.at_prices
}

// The region is no closer than the best, but may be less short for players with one kind of coin.
fn Search.is_short_tie(self, region: Region) -> Bool {
  region.bound.distance == @best_rank.distance and region.bound.distance.short > 0
}

// Roughly the share of the credits per coin that's lost from one end of this dial to the other.
fn effect_on_rate(ranges: Ranges, dial: Dial) -> F64 {
  base_rate = 1.0 / F64(ranges.units_per_credit.low)
  var whole_rate = base_rate
  for bonus in ranges.bonuses { whole_rate += bonus_rate(bonus) }
  share = match dial {
    :coin_units(_) => 1.0
    :units_per_credit => base_rate / whole_rate
    :bonus_threshold(at) | :bonus_credits(at) => bonus_rate(ranges.bonuses[at]) / whole_rate
  }

  Range { low, high } = ranges.get(dial)
  share * F64(high - low) / F64(high)
}

fn bonus_rate(bonus: ranges.CounterRanges) -> F64 {
  likely_credits(bonus) / F64(bonus.threshold.low)
}

// At most one credit above the range's least, or a wide range would drown out the other dials.
fn likely_credits(bonus: ranges.CounterRanges) -> F64 {
  min(F64(bonus.credits.high), F64(bonus.credits.low) + 1.0)
}
