// Works out how far off all the settings in some ranges have to be, over a list of amounts, without
// going through them each time. Credits are a sum over the counters, so it's enough to know how
// often a threshold is reached in each group of amounts, and that can be kept.
import ./distance { Payment }
import ./mixes { Positive }
import ./ranges { CounterRanges, Range, Ranges }
import ./spans { Span, Spans }

// Within a group, what's short at one amount and extra at another cancel out, so more groups give a
// better bound, and take longer.
const max_groups = 64

// What's kept is dropped once it has this many spans and tallies, which keeps memory in hand.
const max_kept = 3_000_000

data Group { start: Size, end: Size, due: Int }

// The awards or the credits that a group's spans come to, at their worst and at their best.
data Tally {
  worst: Int = 0,
  best: Int = 0,
  between: Int = 0,  // The best coins are at least this far ahead of the worst.
}

// What's known for some ranges of the coins' units.
data Counted {
  units: List<Span>,              // for each amount
  awards: Map<Int, List<Tally>>,  // for a threshold, and then for each group
}

pub type Gauge {
  values: List<Positive>,
  amounts: List<Size>,
  groups: List<Group>,
  pub readonly due: Int,  // for all of the amounts
  kept: Map<List<Range>, Counted> = Map(),
  kept_size: Int = 0,
}

// The payments are in order of money.
pub fn Gauge.new(values: [Positive], payments: [Payment]) -> Gauge {
  count = min(payments.size, max_groups)
  groups = List.filled_by(count, at => {
    start = payments.size * at / count
    end = payments.size * (at + 1) / count
    Group { start, end, due: payments[start..end].sum(payment => Int(payment.due)) }
  })

  amounts = payments.map(payment => payment.money)
  Gauge { values, amounts, groups, due: groups.sum(group => group.due) }
}

// The units for each amount.
pub fn Gauge.units(edit self, coin_units: List<Range>) -> List<Span> {
  @keep(coin_units)
  (@kept.get(coin_units) else panic("it was just kept")).units
}

// No allowed settings have fewer credits short and extra than this, over all of the amounts.
pub fn Gauge.least_distance(edit self, ranges: Ranges) -> Int {
  @keep(ranges.coin_units)
  edit counted = @kept.get(ranges.coin_units) else panic("it was just kept")
  known_thresholds = counted.awards.size
  var credits = List.filled(@groups.size, Tally {})
  counted.add(edit credits, @groups, ranges.credit_counter())
  for bonus in ranges.bonuses { counted.add(edit credits, @groups, bonus) }
  @kept_size += (counted.awards.size - known_thresholds) * @groups.size

  // If there are credits between the worst coins and the best, they can't both buy what's due.
  var distance = 0
  for at, group in @groups {
    Tally { worst, best, between } = credits[at]
    distance += max(max(group.due - worst, 0) + max(best - group.due, 0), between)
  }

  distance
}

fn Gauge.keep(edit self, coin_units: List<Range>) {
  if @kept_size > max_kept {
    @kept.clear()
    @kept_size = 0
  }

  if @kept.has(coin_units) { return }
  spans = Spans(@values, coin_units, @amounts.last() else 0)
  units = @amounts.map(money => spans.at(money) else panic("the amount can be paid"))
  @kept[coin_units] = Counted { units, awards: Map() }
  @kept_size += @amounts.size + coin_units.size
}

// Adds one counter's credits to those of each group.
fn Counted.add(edit self, edit sums: [Tally], groups: [Group], counter: CounterRanges) {
  CounterRanges { threshold: thresholds, credits } = counter
  if credits.high == 0 { return }
  for threshold in [thresholds.low, thresholds.high] {
    if not @awards.has(threshold) { @awards[threshold] = count_awards(@units, groups, threshold) }
  }

  often = @awards.get(thresholds.low) else panic("it was just counted")
  seldom = @awards.get(thresholds.high) else panic("it was just counted")
  for at, edit sum in sums {
    sum.worst += credits.high * often[at].worst
    sum.best += credits.low * seldom[at].best
    sum.between += credits.low * max(seldom[at].best - often[at].worst, seldom[at].between)
  }
}

fn count_awards(units: [Span], groups: [Group], threshold: Int) -> List<Tally> {
  groups.map(group => {
    var awards = Tally {}
    for span in units[group.start..group.end] {
      awards.worst += span.worst / threshold
      awards.best += span.best / threshold
      awards.between += max(span.best - span.worst, 0) / threshold
    }

    awards
  })
}
