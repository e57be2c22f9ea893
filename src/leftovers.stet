// Rules out counters that exact settings can't have. Two lots of coins buy together what they buy
// apart, and whatever their leftover units earn. So if their leftovers reach a counter's threshold,
// it can award no more than the prices add for putting those lots together.
import ./cabinet { Settings }
import ./mixes { Count, Positive }
import ./prices { credits_due }
import ./ranges { BonusRanges, Range, Ranges }
import ./search { is_match }
import ./sheet { Sheet }

// Two lots of the smallest coin, and how many more credits are due for them together than apart.
data Lots { few: Positive, many: Positive, added: Int }

// More or larger lots were measured to rule out little more.
const max_few = 4
const max_many = 64

// Units and thresholds above this are left to the search, which keeps the tables small.
const max_tabled = 1024

pub type Sieve {
  pub readonly sheet: ProofOnly<Sheet>,
  pub readonly coin: Size,  // the smallest
  lots: List<Lots>,         // those that add least first
  top_threshold: Size,
  // For the coin's units and then a threshold, the most credits that a counter can award.
  most_credits: Map<Int, List<Int>>,
}

pub fn Sieve.new(sheet: Sheet) -> Sieve {
  claim result.sheet == sheet

  coin = sheet.coins.find_min_by(each_coin => each_coin.value) else panic("a sheet has a coin")
  value = sheet.coins[coin].value
  max_count = min(sheet.limit / value, max_few + max_many)
  dues = credits_due(sheet.offers, max_count * value)
  var lots = List<Lots>()
  for few in 1..max_few + 1 {
    for many in few..max_count - few + 1 {
      added = dues[(few + many) * value] - dues[few * value] - dues[many * value]
      lots.push(Lots { few, many, added })
    }
  }

  var top_threshold = sheet.ranges.units_per_credit.high
  for bonus in sheet.ranges.bonuses { top_threshold = max(top_threshold, bonus.threshold.high) }
  Sieve {
    sheet: proof_only(sheet),
    coin,
    lots: lots.sorted_by(pair => pair.added),
    top_threshold: min(top_threshold, max_tabled),
    most_credits: Map(),
  }
}

// Narrows the counters' ranges, once the smallest coin's units are fixed. Returns none if nothing
// is left of one.
pub fn Sieve.sift(edit self, take ranges: Ranges) -> Ranges? {
  claim @sheet == old @sheet
  claim every settings: Settings {
    if (old ranges).allow(settings) and is_match(@sheet, settings) {
      result is some(rest) and rest.allow(settings)
    }
  }

  Range { low: units, high } = ranges.coin_units[@coin]
  if units < high or units > max_tabled { return ranges }
  if not @most_credits.has(units) {
    @most_credits[units] = most_credits(@lots, units, @top_threshold)
  }

  most = @most_credits.get(units) else panic("it was just added")
  credit = BonusRanges { threshold: ranges.units_per_credit, credits: Range { low: 1, high: 1 } }
  ranges.units_per_credit = (try narrowed(credit, most)).threshold
  for edit bonus in ranges.bonuses { bonus = try narrowed(bonus, most) }
  ranges
}

fn Lots.reach(self, threshold: Positive, units: Count) -> Bool {
  @few * units % threshold + @many * units % threshold >= threshold
}

fn most_credits(lots: [Lots], units: Count, top_threshold: Size) -> List<Int> {
  var most: List<Int> = [0]
  for threshold in 1..top_threshold + 1 {
    most.push(lots.first_where(pair => pair.reach(threshold, units))?.added else Int.max_value())
  }

  most
}

// The least ranges that hold each threshold with each of the credits that it can award.
fn narrowed(counter: BonusRanges, most_credits: [Int]) -> BonusRanges? {
  BonusRanges { threshold: thresholds, credits } = counter
  if thresholds.high >= most_credits.size { return counter }

  var lowest: Positive? = none, highest = thresholds.low, most = credits.low
  for threshold in thresholds.low..thresholds.high + 1 {
    if most_credits[threshold] < credits.low { continue }
    if lowest is none { lowest = threshold }
    highest = threshold
    most = max(most, most_credits[threshold])
  }

  BonusRanges {
    threshold: Range { low: try lowest, high: highest },
    credits: Range { low: credits.low, high: min(most, credits.high) },
  }
}
