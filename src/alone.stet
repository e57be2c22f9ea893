// Counts what players are short if they use only one kind of coin: for each coin, the credits that
// one of it is short, then two, and so on up to the limit.
import ./cabinet { Settings }
import ./mixes { Count, Positive, Table }
import ./ranges { Range, Ranges }

// Of the allowed settings that give no amount more extra than the least generous do, none are less
// short than this. `dues` has each amount up to the limit. Each coin's sum fits in an Int, but a
// sheet can have any number of coins.
pub fn least_short(values: [Positive], dues: [Count], ranges: Ranges) -> i128 {
  limit = dues.size - 1
  lean = ranges.least_generous()
  generous = ranges.most_generous()
  best_coins = Table(values, lean.coin_units, :most, limit)
  var short: i128 = 0
  for coin, value in values {
    var units = ranges.coin_units[coin]
    for count in 1..=limit / value {
      if units.low == units.high { break }
      money = count * value
      if lean.credits_for(count * units.high) <= dues[money] { continue }
      at_best = lean.credits_for(best_coins.gain(money) else panic("these coins pay it"))
      units = buying_at_most(max(dues[money], at_best), lean, count, units)
    }

    for count in 1..=limit / value {
      short += max(dues[count * value] - generous.credits_for(count * units.high), 0)
    }
  }

  short
}

// The units with which this many coins buy no more than these credits. The lowest have to.
fn buying_at_most(credits: Int, settings: Settings, count: Int, units: Range) -> Range {
  if settings.credits_for(count * units.high) <= credits { return units }

  // A binary search: the most units are from `low` to `high`.
  var low = units.low, high = units.high
  while low < high {
    middle = high - (high - low) / 2
    if settings.credits_for(count * middle) <= credits { low = middle } else { high = middle - 1 }
  }

  Range { low: units.low, high: low }
}
