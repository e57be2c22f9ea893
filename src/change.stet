// Coins that smaller ones make change for. Such a coin can usually just count as its change does,
// so the searches needn't try each of its units.
import ./mixes { Positive, Table }
import ./ranges { Ranges, is_inside }
import ./sheet { Sheet }

// For each coin, whether the coins before it in order of value can make change for it. One that's
// above the limit needs none.
pub fn coins_with_change(sheet: Sheet) -> List<Bool> {
  values = sheet.coin_values()
  most_coins = Table(values, List.filled(values.size, 1), :most, values.max() else 0)
  List.filled_by(
    values.size,
    at => values[at] > sheet.limit
      or most_coins.gain(values[at]) != 1
      or values[..at].has(values[at]),
  )
}

// The least generous counters, with each coin counting as near as it can to the best change for it.
pub fn as_change(values: [Positive], ranges: Ranges) -> Ranges {
  require values.size == ranges.coin_units.size
  claim is_inside(result, ranges)

  var settings = ranges.least_generous()
  most = Table(values, settings.coin_units, :most, values.max() else 0)
  for coin, range in ranges.coin_units {
    change = most.gain(values[coin]) else panic("a coin pays its own value")
    settings.coin_units[coin] = change.clamp(range.low, range.high)
  }

  Ranges.only(settings)
}
