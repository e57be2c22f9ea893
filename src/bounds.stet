// Works out how well the settings in a region could rank.
part of search

// No wanted settings in the ranges rank before this. If they allow just one choice, it's that one's
// rank, unless it's farther than the best.
fn Search.bound(edit self, ranges: Ranges) -> Rank {
  distance = if @wanted is :exact { Distance {} } else { @least_distance(ranges) }
  var bound = @ties.bound(ranges, distance)

  // This takes a pass over the amounts, so it waits until it can break a tie. Settings that are
  // never short aren't short alone either.
  is_needed = distance == @best_rank.distance
    or (distance < @best_rank.distance and ranges.least_generous() == ranges.most_generous())
  if distance.short > 0 and is_needed {
    // Only the settings that tie with the bound so far matter. They give no more extra than the
    // least generous do, and if any are in proportion, they all are.
    bound.short_alone = alone.least_short(@values, @dues, @ties.up_to_proportion(ranges))
  }

  bound
}

// Looks at the prices, then at groups of amounts, and then at every amount, and only goes on while
// the slower way may make a difference.
fn Search.least_distance(edit self, ranges: Ranges) -> Distance {
  ceiling = @best_rank.distance
  var gauged = Distance { at_prices: @at_prices.least_distance(ranges) }
  if gauged.at_prices == ceiling.at_prices { gauged.overall = @overall.least_distance(ranges) }
  if gauged > ceiling { return gauged }

  // The gauge falls short of the best's own distance too, so it's compared with that reading.
  may_be_as_far = gauged.at_prices == ceiling.at_prices and gauged.overall >= @best_gauged
  if not may_be_as_far and not @is_settled(ranges) { return gauged }

  short = @ruler.measure(ranges.most_generous(), :short, Distance {}, ceiling) else return farthest
  extra = @ruler.measure(ranges.least_generous(), :extra, short, ceiling) else return farthest
  if short.plus(extra) > gauged { short.plus(extra) } else { gauged }
}

// All that's left to choose is the units of coins that have change, and counters that are off or
// out of reach. Some of the settings are then no farther off than the corners show.
fn Search.is_settled(self, ranges: Ranges) -> Bool {
  reach = @leanest_units(ranges, @limit)
  @ties.dials.all(dial => {
    ranges.get(dial).low == ranges.get(dial).high or match dial {
      :coin_units(coin) => @has_change[coin]
      :units_per_credit => F64(ranges.units_per_credit.low) > reach
      :bonus_threshold(at) | :bonus_credits(at) =>
        ranges.bonuses[at].credits.high == 0 or F64(ranges.bonuses[at].threshold.low) > reach
    }
  })
}

// About the most units that this money counts, with each coin at its lowest.
fn Search.leanest_units(self, ranges: Ranges, money: Int) -> F64 {
  var units = 0.0
  for coin, range in ranges.coin_units {
    units = max(units, F64(range.low) * F64(money) / F64(@values[coin]))
  }

  units
}

// The least generous counters, with each coin counting as near as it can to the best change for it.
// If the ranges are settled, none of their settings are closer.
fn as_change(values: [Positive], ranges: Ranges) -> Ranges {
  require values.size == ranges.coin_units.size
  claim is_inside(result, ranges)

  var settings = ranges.least_generous()
  most = Table(values, settings.coin_units, :most, values.max() else 0)
  for coin, range in ranges.coin_units {
    change = most.gain(values[coin]) else panic("a coin pays its own value")
    settings.coin_units[coin] = change.clamp(range.low, range.high)
  }

  Ranges.only(settings)
}
