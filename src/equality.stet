// Rules out settings with which equal money can't buy equal credits.
part proofs/equality

import ./cabinet { Settings, bought, earned }
import ./mixes { Positive, total }
import ./ranges { PositiveRange, Ranges }
import ./spans { Span, Spans }
import ./terms { is_equal }

// Giving up on a vast range only leaves the search to split it, and keeps one call short.
const max_thresholds_tried = 256

// Of the allowed settings that give equal money equal credits, none give more than these. Returns
// none only if there are no such settings, and always does then if the ranges allow just one
// choice.
pub fn most_generous_equal(values: [Positive], ranges: Ranges, limit: Size) -> Settings? {
  require values.size == ranges.coin_units.size
  claim every other: Settings {
    if ranges.allow(other) and is_equal(values, other, limit) {
      result is some(settings) and cabinet.is_leaner(other, settings)
    }
  }

  gaps = find_gaps(values, ranges, limit)

  // Settings that are equal earn nothing within a gap, so no counter that's on pays out there.
  prove every other: Settings {
    if ranges.allow(other) and is_equal(values, other, limit) {
      is_safe(other.units_per_credit, gaps)
        and every bonus in other.bonuses { bonus.credits == 0 or is_safe(bonus.threshold, gaps) }
    }
  }

  var settings = ranges.most_generous()
  settings.units_per_credit = try lowest_threshold(ranges.units_per_credit, gaps)
  for at, bonus in ranges.bonuses {
    if lowest_threshold(bonus.threshold, gaps) is some(threshold) {
      settings.bonuses[at].threshold = threshold
    } else if bonus.credits.low == 0 {
      settings.bonuses[at].credits = 0
    } else {
      return none
    }
  }

  settings
}

// A gap is a span whose best coins are ahead of its worst. No counter takes credits back, so one
// that pays out within a gap gives equal money unequal credits.
fn find_gaps(values: [Positive], ranges: Ranges, limit: Size) -> List<Span> {
  require values.size == ranges.coin_units.size
  claim every settings: Settings {
    if ranges.allow(settings) and is_equal(values, settings, limit) {
      every gap in result { is_level(settings, gap) }
    }
  }

  spans = Spans(values, ranges.coin_units, limit)
  var gaps = List<Span>()
  for money in 0..limit + 1 {
    gap = spans.at(money) else continue
    if gap.worst >= gap.best { continue }
    prove every settings: Settings {
      if ranges.allow(settings) and is_equal(values, settings, limit) { is_level(settings, gap) }
    } by {
      gap_is_level(spans, settings, money, gap)
    }

    gaps.push(gap)
  }

  gaps
}

// Skips the thresholds that have a multiple within a gap. Returns none if they all do.
fn lowest_threshold(thresholds: PositiveRange, gaps: [Span]) -> Positive? {
  claim every threshold in thresholds.low..thresholds.high + 1 {
    if is_safe(threshold, gaps) { result is some(lowest) and lowest <= threshold }
  }

  var lowest: Positive = thresholds.low
  for _ in 0..max_thresholds_tried {
    gap = gaps.first_where(gap => gap.worst / lowest < gap.best / lowest) else break

    // The same multiple of each threshold up to this one is within the gap too.
    last = gap.best / (gap.worst / lowest + 1)
    prove every threshold in lowest..last + 1 { not is_safe(threshold, gaps) } by {
      multiple_is_within(gap, lowest, threshold)
    }

    if last >= thresholds.high { return none }
    lowest = last + 1
  }

  lowest
}
