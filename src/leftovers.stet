// Rules out counters that exact settings can't have. Two lots of coins buy together what they buy
// apart, and whatever their leftover units earn. So if their leftovers reach a counter's threshold,
// it can award no more than the prices add for putting those lots together.
part proofs/leftovers

import ./cabinet { Settings, bought, earned }
import ./mixes { Count, Positive, total }
import ./prices { credits_due, is_due }
import ./ranges { CounterRanges, Range, Ranges }
import ./sheet { Sheet }
import ./terms { is_exact }

// Two lots of the smallest coin, and how many more credits are due for them together than apart.
data Lots { few: Positive, many: Positive, added: Int }

// More or larger lots were measured to rule out little more.
const max_few = 4
const max_many = 64

// As many as eight coins make.
const min_lots = 16

// Units and thresholds above this are left to the search, which keeps the tables small.
const max_tabled = 1024

pub type Sieve {
  pub readonly sheet: ProofOnly<Sheet>,
  pub readonly coin: Size,  // the smallest
  lots: List<Lots>,         // those that add least first
  top_threshold: Size,
  // For the coin's units and then a threshold, the most credits that a counter can award.
  most_credits: Map<Int, List<Int>>,
}
  claim every pair in @lots { is_true(pair, @sheet, @coin) }
  claim every units, most in @most_credits { is_tabled(most, @lots, units) }

pub fn Sieve.new(sheet: Sheet) -> Sieve {
  claim result.sheet == sheet

  coin = sheet.coins.find_min_by(each_coin => each_coin.value) else panic("a sheet has a coin")
  value = sheet.coins[coin].value
  max_count = min(sheet.limit / value, max_few + max_many)
  dues = credits_due(sheet.offers, max_count * value)
  var lots = List<Lots>()
  for few in 1..max_few + 1 {
    invariant every pair in lots { is_true(pair, sheet, coin) }

    for many in few..max_count - few + 1 {
      added = dues[(few + many) * value] - dues[few * value] - dues[many * value]
      proof a_lot_earns_its_due(sheet, coin, few, dues[few * value])
      proof a_lot_earns_its_due(sheet, coin, many, dues[many * value])
      proof a_lot_earns_its_due(sheet, coin, few + many, dues[(few + many) * value])
      lots.push(Lots { few, many, added })
    }
  }

  var top_threshold = sheet.ranges.units_per_credit.high
  for bonus in sheet.ranges.bonuses { top_threshold = max(top_threshold, bonus.threshold.high) }
  Sieve {
    sheet: proof_only(sheet),
    coin,
    lots: lots.sorted_by(pair => pair.added),
    top_threshold: min(top_threshold, max_tabled),
    most_credits: Map(),
  }
}

// Whether it's worth fixing the coin's units early. A low limit leaves too few lots to go by.
pub fn Sieve.may_help(self, ranges: Ranges) -> Bool {
  @lots.size >= min_lots and ranges.coin_units[@coin].low <= max_tabled
}

// Narrows the counters' ranges, once the smallest coin's units are fixed. Returns none if nothing
// is left of one.
pub fn Sieve.sift(edit self, take ranges: Ranges) -> Ranges? {
  proved require ranges.coin_units.size == @sheet.coins.size
  claim @sheet == old @sheet
  claim every settings: Settings {
    if result is some(rest) and rest.allow(settings) { (old ranges).allow(settings) }
  }

  claim every settings: Settings {
    if (old ranges).allow(settings) and is_exact(@sheet, settings) {
      result is some(rest) and rest.allow(settings)
    }
  }

  Range { low: units, high } = ranges.coin_units[@coin]
  if units < high or units > max_tabled { return ranges }
  if not @most_credits.has(units) {
    @most_credits[units] = most_credits(@lots, units, @top_threshold)
  }

  most = @most_credits.get(units) else panic("it was just added")
  prove every settings: Settings {
    if ranges.allow(settings) and is_exact(@sheet, settings) { all_fit(settings, most) }
  } by {
    if ranges.allow(settings) and is_exact(@sheet, settings) {
      exact_counters_fit(@sheet, @coin, @lots, units, most, settings)
    }
  }

  narrowed_ranges(ranges, most)
}

fn narrowed_ranges(take ranges: Ranges, most_credits: [Int]) -> Ranges? {
  claim every settings: Settings {
    if result is some(rest) and rest.allow(settings) { (old ranges).allow(settings) }
  }

  claim every settings: Settings {
    if (old ranges).allow(settings) and all_fit(settings, most_credits) {
      result is some(rest) and rest.allow(settings)
    }
  }

  ranges.units_per_credit = (try narrowed(ranges.credit_counter(), most_credits)).threshold
  for at in 0..ranges.bonuses.size {
    ranges.bonuses[at] = try narrowed(ranges.bonuses[at], most_credits)
  }

  ranges
}

fn Lots.reach(self, threshold: Positive, units: Count) -> Bool {
  @few * units % threshold + @many * units % threshold >= threshold
}

fn most_credits(lots: [Lots], units: Count, top_threshold: Size) -> List<Int> {
  claim is_tabled(result, lots, units)

  var most: List<Int> = [0]
  for threshold in 1..top_threshold + 1 {
    most.push(lots.first_where(pair => pair.reach(threshold, units))?.added else Int.max_value())
  }

  most
}

// The least ranges that hold each threshold with each of the credits that it can award.
fn narrowed(counter: CounterRanges, most_credits: [Int]) -> CounterRanges? {
  claim if result is some(rest) {
    has(counter, rest.threshold.low, rest.credits.low)
      and has(counter, rest.threshold.high, rest.credits.high)
  }

  claim every threshold: Int {
    every credits: Int {
      if has(counter, threshold, credits) and fits(threshold, credits, most_credits) {
        result is some(rest) and has(rest, threshold, credits)
      }
    }
  }

  CounterRanges { threshold: thresholds, credits: awards } = counter
  if thresholds.high >= most_credits.size { return counter }

  var lowest: Positive? = none, highest = thresholds.low, most = awards.low
  for threshold in thresholds.low..thresholds.high + 1 {
    invariant thresholds.low <= highest <= thresholds.high and most >= awards.low
    invariant if lowest is some(first) { thresholds.low <= first <= highest < threshold }
    invariant every done in thresholds.low..threshold {
      if most_credits[done] >= awards.low {
        lowest is some(first) and first <= done <= highest and most_credits[done] <= most
      }
    }

    if most_credits[threshold] < awards.low { continue }
    if lowest is none { lowest = threshold }
    highest = threshold
    most = max(most, most_credits[threshold])
  }

  CounterRanges {
    threshold: Range { low: try lowest, high: highest },
    credits: Range { low: awards.low, high: min(most, awards.high) },
  }
}
