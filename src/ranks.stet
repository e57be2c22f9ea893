// Which of two settings is the better: the closer, and then by README.md's ties.
import ./cabinet { Settings }
import ./distance { Distance, farthest }
import ./mixes { Positive }
import ./ranges { Dial, Range, Ranges, names_every_setting }
import ./sheet { Sheet }

// Of equally close settings, those whose units are in proportion to money come first, since they
// stay fair past the limit. Then come those that are least short for players who use only one kind
// of coin, and then the smaller values.
pub data Rank { distance: Distance, is_skewed: Bool, short_alone: i128, values: List<Int> }

pub Rank is Ordered

pub data Ranked { settings: Settings, rank: Rank }

pub fn may_beat(bound: Rank, best: Ranked?) -> Bool {
  best is not some(rival) or bound < rival.rank
}

pub fn distance_to_beat(best: Ranked?) -> Distance { best?.rank.distance else farthest }

// How one sheet's ties are broken.
pub type Ties {
  pub readonly sheet: read Sheet,
  pub readonly dials: List<Dial>,  // in the order that smaller numbers are compared
  proportions: List<Positive>,     // the coins' values, in lowest terms
}
  claim names_every_setting(@dials, @sheet.ranges)

pub fn Ties.new(sheet: Sheet) -> Ties {
  claim result.sheet == sheet

  Ties {
    sheet,
    dials: dials_in_tie_order(sheet),
    proportions: in_lowest_terms(sheet.coin_values()),
  }
}

// Bonuses come first, from the last, so that one is only switched on if it helps.
fn dials_in_tie_order(sheet: Sheet) -> List<Dial> {
  claim names_every_setting(result, sheet.ranges)

  bonus_count = sheet.ranges.bonuses.size
  var dials = List<Dial>()
  for at in reverse 0..bonus_count { dials.push(:bonus_credits(at)) }
  dials.push(:units_per_credit)
  for at in 0..bonus_count { dials.push(:bonus_threshold(at)) }
  coins = List.filled_by(sheet.coins.size, at => at).sorted_by(at => sheet.coins[at].value)
  for at in coins { dials.push(:coin_units(at)) }
  dials
}

fn in_lowest_terms(values: [Positive]) -> List<Positive> {
  var divisor = 0
  for value in values { divisor = divisor.gcd(value) }
  values.map(value => value / divisor)
}

// No settings in the ranges rank before this, if none are closer than `distance`. It takes nobody
// to be short alone, which is true of all but the closest settings.
pub fn Ties.bound(self, ranges: Ranges, distance: Distance) -> Rank {
  Rank {
    distance,
    is_skewed: greatest_scale(ranges.coin_units, @proportions) is none,
    short_alone: 0,
    values: @dials.map(dial => Int(ranges.get(dial).low)),
  }
}

// If the ranges allow units in proportion to money, this cuts off the units above all of those.
pub fn Ties.up_to_proportion(self, take ranges: Ranges) -> Ranges {
  if greatest_scale(ranges.coin_units, @proportions) is some(scale) {
    for coin, edit range in ranges.coin_units { range.high = scale * @proportions[coin] }
  }

  ranges
}

// The greatest multiple of the proportions that the ranges allow, if they allow any.
fn greatest_scale(coin_units: [Range], proportions: [Positive]) -> Int? {
  var least = 1, greatest = Int.max_value()
  for coin, range in coin_units {
    least = max(least, range.low.ceil_div(proportions[coin]))
    greatest = min(greatest, range.high / proportions[coin])
  }

  if least <= greatest { greatest } else { none }
}

// Whether all of these settings lose a tie to others that give just the same credits.
pub fn Ties.has_better_twin(self, ranges: Ranges) -> Bool {
  for at, bonus in ranges.bonuses {
    // A bonus that's off wins with its lowest threshold.
    whole = @sheet.ranges.bonuses[at]
    if bonus.credits.high == 0 and bonus.threshold.low > whole.threshold.low { return true }

    // Two with the same ranges can trade settings. The later one should have the fewer credits, or
    // else the higher threshold.
    if at == 0 or @sheet.ranges.bonuses[at - 1] != whole { continue }
    earlier = ranges.bonuses[at - 1]
    if (earlier.credits.high, bonus.threshold.high) < (bonus.credits.low, earlier.threshold.low) {
      return true
    }
  }

  false
}
