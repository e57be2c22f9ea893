// What the searches share in choosing where to halve a region. This only affects their speed.
import ./cabinet { Settings }
import ./mixes { Count }
import ./ranges { CounterRanges, Dial, Range, Ranges, is_inside, is_open }
import ./ranks { Ties }

// Of the dials that aren't fixed, the one with the most effect, or the first of those in tie order.
pub fn most_effective<T: Ordered + Copy>(
  ties: Ties,
  ranges: Ranges,
  effect_of: fn(Dial) -> T,
) -> Dial? {
  proved require is_inside(ranges, ties.sheet.ranges)
  claim if result is some(dial) { is_open(ranges, dial) } else { ranges.is_fixed() }

  var chosen: (Dial, T)? = none
  for at, dial in ties.dials {
    invariant if chosen is some((open, _)) {
      is_open(ranges, open)
    } else {
      every done in ties.dials[..at] { not is_open(ranges, done) }
    }

    if ranges.get(dial).is_fixed() { continue }
    effect = effect_of(dial)
    if chosen is not some((_, greatest)) or effect > greatest { chosen = (dial, effect) }
  }

  chosen?.0
}

// The less generous half of the ranges, and then the more generous. Each shares that corner with
// the whole.
pub fn halves(ranges: Ranges, dial: Dial) -> (Ranges, Ranges) {
  proved require is_open(ranges, dial)
  claim is_inside(result.0, ranges) and is_inside(result.1, ranges)

  claim every settings: Settings {
    if ranges.allow(settings) { result.0.allow(settings) or result.1.allow(settings) }
  }

  Range { low, high } = ranges.get(dial)
  middle = middle_by_ratio(low, high)
  var lower = ranges, upper = ranges
  lower.set(dial, Range { low, high: middle })
  upper.set(dial, Range { low: middle + 1, high })
  if dial is :units_per_credit | :bonus_threshold(_) { (upper, lower) } else { (lower, upper) }
}

// Where to cut a range. Credits follow the ratios of settings, so 1..255 is cut at 21, and not at
// 128, which would leave almost all of its effect in the lower half.
fn middle_by_ratio(low: Count, high: Count) -> Int {
  require low < high
  claim low <= result < high

  (((F64(low) + 1.0) * (F64(high) + 1.0)).sqrt() - 1.0).to_int_clamped(low, high - 1)
}

// A dial's effect on the rate of credits, or 0 if it's best left until the rest is fixed. A coin
// that has change can then usually just count as its change does. And while a bonus may be past
// `reach`, the most units that matter, no number of credits is too many for it, so splitting them
// would only multiply the regions.
pub inline fn rough_effect(ranges: Ranges, dial: Dial, has_change: [Bool], reach: F64) -> F64 {
  can_wait = match dial {
    :coin_units(coin) => has_change[coin]
    :bonus_credits(at) => F64(ranges.bonuses[at].threshold.high) > reach
    :units_per_credit | :bonus_threshold(_) => false
  }

  if can_wait { 0.0 } else { effect_on_rate(ranges, dial) }
}

// Roughly the share of the credits per coin that's lost from one end of this dial to the other.
inline fn effect_on_rate(ranges: Ranges, dial: Dial) -> F64 {
  base_rate = 1.0 / F64(ranges.units_per_credit.low)
  var whole_rate = base_rate
  for bonus in ranges.bonuses { whole_rate += bonus_rate(bonus) }
  share = match dial {
    :coin_units(_) => 1.0
    :units_per_credit => base_rate / whole_rate
    :bonus_threshold(at) | :bonus_credits(at) => bonus_rate(ranges.bonuses[at]) / whole_rate
  }

  Range { low, high } = ranges.get(dial)
  share * F64(high - low) / F64(high)
}

fn bonus_rate(bonus: CounterRanges) -> F64 { likely_credits(bonus) / F64(bonus.threshold.low) }

// At most one credit above the range's least, or a wide range would drown out the other dials.
pub fn likely_credits(bonus: CounterRanges) -> F64 {
  min(F64(bonus.credits.high), F64(bonus.credits.low) + 1.0)
}

// The weight if just one coin lacks change. Measured on the sheets of "five optional coins" in
// speed.tests, which take up to 48 times the regions with a weight of 1.
const lone_coin_weight = 8.0

// Whether equal money can buy equal credits only shows once the coins have narrow ranges, and
// splitting the counters before them would rule out the same units again for each. So the exact and
// fair searches weigh a coin's effect by this. It falls as more coins lack change, since their
// ranges multiply.
pub fn coin_weight(has_change: [Bool]) -> F64 {
  lone_coin_weight / F64(has_change.count(has => not has)).powi(2)
}
