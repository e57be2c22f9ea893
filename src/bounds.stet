// Works out how close the settings in some ranges could be. They're all at least as short as the
// most generous ones, and give at least as much extra as the least generous. Those are the corners.
import ./cabinet { Settings }
import ./change { coins_with_change }
import ./distance { Distance, Ruler, farthest }
import ./gauge { Gauge }
import ./ranges { CounterRanges, Range, Ranges }
import ./sheet { Sheet }
import ./spans { Span }

pub type Bounds {
  sheet: read Sheet,
  pub readonly has_change: List<Bool>,  // for each coin
  at_prices: Gauge,
  overall: Gauge,
  best_gauged: Int = Int.max_value(),  // how far off the overall gauge takes the best to be
}

pub fn Bounds.new(sheet: Sheet, ruler: Ruler) -> Bounds {
  from sheet

  judged = ruler.payments.flat_map(payment => List.filled(payment.prices_reached, payment))
  Bounds {
    sheet,
    has_change: coins_with_change(sheet),
    at_prices: Gauge(ruler.values, judged),
    overall: Gauge(ruler.values, ruler.payments),
  }
}

// Call this with each new best.
pub fn Bounds.note_best(edit self, settings: Settings) {
  @best_gauged = @overall.least_distance(Ranges.only(settings))
}

// No settings in the ranges are closer than this. If they allow just one choice, it's that one's
// distance, unless that's past `ceiling`, which is the best's.
//
// Looks at the prices, then at groups of amounts, and then at every amount, and only goes on while
// the slower way may make a difference.
pub fn Bounds.least_distance(
  edit self,
  edit ruler: Ruler,
  ranges: Ranges,
  ceiling: Distance,
) -> Distance {
  claim ruler.sheet == old ruler.sheet

  var gauged = Distance { at_prices: @at_prices.least_distance(ranges) }
  if gauged.at_prices == ceiling.at_prices { gauged.overall = @overall.least_distance(ranges) }
  if gauged > ceiling { return gauged }

  // The gauge falls short of the best's own distance too, so it's compared with that reading.
  may_be_as_far = gauged.at_prices == ceiling.at_prices and gauged.overall >= @best_gauged
  if not may_be_as_far and not @is_tight(ranges) { return gauged }

  short = ruler.measure(ranges.most_generous(), :short, Distance {}, ceiling) else return farthest
  extra = ruler.measure(ranges.least_generous(), :extra, short, ceiling) else return farthest
  if short.plus(extra) > gauged { short.plus(extra) } else { gauged }
}

// All that's left to choose is the units of coins that have change, and counters that are off or
// out of reach. Some of the settings are then no farther off than the corners show.
pub fn Bounds.is_tight(self, ranges: Ranges) -> Bool {
  for coin, units in ranges.coin_units {
    if not units.is_fixed() and not @has_change[coin] { return false }
  }

  reach = @sheet.leanest_units(ranges, @sheet.limit)
  is_known(ranges.credit_counter(), reach) and ranges.bonuses.all(bonus => is_known(bonus, reach))
}

// The counter awards the same up to `reach` units, wherever it's set within its ranges.
fn is_known(counter: CounterRanges, reach: F64) -> Bool {
  (counter.threshold.is_fixed() and counter.credits.is_fixed())
    or counter.credits.high == 0
    or F64(counter.threshold.low) > reach
}

// The units at the amount where each price is judged.
pub fn Bounds.units_at_prices(edit self, coin_units: List<Range>) -> List<Span> {
  @at_prices.units(coin_units)
}

// The credits that are due at those amounts, in all.
pub fn Bounds.due_at_prices(self) -> Int { @at_prices.due }
