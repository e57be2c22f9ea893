// Rules out ranges in which equal money can't buy equal credits.
import ./mixes { Count, Positive, Table }
import ./ranges { PositiveRange, Ranges }

// Returns true only if all of the ranges' settings give some equal money unequal credits. Where the
// ranges allow just one choice, false means that it doesn't.
pub fn is_always_unequal(values: [Positive], ranges: Ranges, limit: Size) -> Bool {
  // Whatever the settings, an amount's worst coins count no more than the first of these, and its
  // best coins no less than the second.
  worst = Table(values, ranges.most_generous().coin_units, :least, limit)
  best = Table(values, ranges.least_generous().coin_units, :most, limit)
  for money in 0..limit + 1 {
    fewer = worst.gain(money) else continue
    more = best.gain(money) else continue
    if fewer < more and always_awards_between(ranges, fewer, more) { return true }
  }

  false
}

// No counter takes credits back, so one that pays out is enough.
fn always_awards_between(ranges: Ranges, fewer: Count, more: Count) -> Bool {
  always_trips(ranges.units_per_credit, fewer, more)
    or ranges.bonuses.any(
      bonus => bonus.credits.low > 0 and always_trips(bonus.threshold, fewer, more)
    )
}

// Each of these thresholds has a multiple that's above `fewer`, and no higher than `more`.
fn always_trips(threshold: PositiveRange, fewer: Count, more: Count) -> Bool {
  more - fewer >= threshold.high or more / threshold.high > fewer / threshold.low
}
