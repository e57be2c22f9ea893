// Generates sheets that are larger than tiny ones. They're drawn from a seed, since generated
// fields would lean toward tiny sheets.
// - `planted`, `everyday` and `with_optional_coins` are like those that manufacturers write: three
//   to five coins, often tokens, and up to four prices.
// - `with_a_bad_coin` has ties over wide ranges, and `with_three_bonuses` has a high limit.
// - `on_full_board` gives any of them a real board's ranges.
import random { Rng }
import ./model { ModelCoin, ModelSheet, MoneyStyle, dues }

data Country { style: MoneyStyle, values: List<Int> }

const countries: List<Country> = [
  Country { style: MoneyStyle { step: 5, places: 2, symbol: "$" }, values: [1, 2, 5, 10, 20] },
  Country { style: MoneyStyle { step: 25, places: 2, symbol: "$" }, values: [1, 2, 4, 8, 20] },
  Country { style: MoneyStyle { step: 10, places: 2, symbol: "€" }, values: [1, 2, 5, 10, 20] },
  Country { style: MoneyStyle { step: 50, places: 0, symbol: "¥" }, values: [1, 2, 4, 10, 20] },
  Country { style: MoneyStyle { step: 5, places: 3, symbol: "KWD" }, values: [2, 4, 5, 10, 20] },
  Country { style: MoneyStyle { step: 5, places: 1 }, values: [2, 3, 4, 5, 10] },
]

// The model tries all of a sheet's settings, so this bounds a test's time.
const max_machines = 500

// A sheet whose ranges each have just one value, and whose one machine is exact.
pub fn planted(edit rng: Rng) -> ModelSheet {
  country = countries[rng.below(countries.size)]
  var coins = rng.sample(country.values, rng.between(3, 5))
    .map(value => ModelCoin { name: "c{value}", value })
  for at in 0..rng.below(3) {
    coins.push(ModelCoin { name: "t{at}", value: rng.between(1, 10), is_token: true })
  }

  rng.shuffle(edit coins)
  var price = rng.between(1, 5)
  scale = rng.between(1, 2)
  var prices: List<(Int, Int)> = [(price, 1)]
  var row = coins.map(coin => coin.value * scale) + [price * scale]
  for _ in 0..min(rng.between(1, 3), 2) {
    price *= if price <= 3 { rng.between(2, 3) } else { 2 }
    bonus = rng.between(1, 2)
    prices.push((price, dues(prices, price)[price] + bonus))
    row += [bonus, price * scale]
  }

  // Some multiple of any coin pays the top price within this limit.
  limit = rng.between(max(2 * price, 20), 45)
  ModelSheet {
    coins,
    prices,
    ranges: row.map(value => (value, value)),
    limit,
    style: country.style,
  }
}

// A planted sheet with a few choices near its settings. Most can no longer be matched, as a range
// has moved, a bonus counter is missing or a price has changed.
pub fn everyday(seed: Int) -> ModelSheet {
  var rng = random.new(seed)
  var sheet = planted(edit rng)
  if rng.chance(0.2) { sheet.ranges.truncate(sheet.ranges.size - 2) }
  if rng.chance(0.4) { change_prices(edit sheet, edit rng) }

  var machines = 1
  positions = List.filled_by(sheet.ranges.size, at => at)
  for at in rng.sample(positions, positions.size) {
    width = if machines * 3 <= max_machines { rng.between(1, 2) } else { 0 }
    miss = if rng.chance(0.1) { rng.between(-4, 4) } else { 0 }
    least = if is_threshold(sheet, at) { 1 } else { 0 }
    low = max(sheet.ranges[at].0 - rng.between(0, width) + miss, least)
    sheet.ranges[at] = (low, low + width)
    machines *= width + 1
  }

  sheet
}

// An everyday sheet where most coins are optional, and some can't count what they should.
pub fn with_optional_coins(seed: Int) -> ModelSheet {
  var rng = random.new(seed + 1)
  var sheet = everyday(seed)
  for at in 0..sheet.coins.size {
    sheet.coins[at].is_optional = rng.chance(0.7)
    (low, high) = sheet.ranges[at]
    miss = if rng.chance(0.25) { max(rng.between(-3, 3), -low) } else { 0 }
    sheet.ranges[at] = (low + miss, high + miss)
  }

  sheet
}

// A sheet with one coin that can't count what it should, so that the others' units tie over wide
// ranges. That coin is either too small to count at all, or stops short of its value.
pub fn with_a_bad_coin(seed: Int) -> ModelSheet {
  var rng = random.new(seed)
  values = rng.sample([2, 3, 4, 5, 10], 2)
  (bad, most_units) = if rng.chance(0.5) { (1, 0) } else { (rng.between(4, 10), rng.between(1, 3)) }
  price = rng.between(2, 6)
  var prices: List<(Int, Int)> = [(price, 1)]
  if rng.chance(0.5) { prices.push((2 * price, 3)) }
  var ranges = values.map(value => (rng.below(2), min(value + 2, 8))) + [(0, most_units), (1, 4)]
  if rng.chance(0.3) { ranges += [(0, 1), (2 * price, 2 * price + 1)] }
  coins = values.map(value => ModelCoin { name: "c{value}", value })
  ModelSheet {
    coins: coins + [ModelCoin { name: "bad", value: bad, is_token: true }],
    prices,
    ranges,
    limit: rng.between(22, 30),
  }
}

// Like `planted`, with a bonus for each of three price breaks, and one to four coins. The smallest
// may buy several credits.
pub fn with_three_bonuses(seed: Int) -> ModelSheet {
  var rng = random.new(seed)
  values = rng.sample([2, 4, 5, 10, 20, 40], rng.between(1, 4))
  var price = rng.between(1, 6)
  var prices: List<(Int, Int)> = [(price, 1)], row = values + [price]
  for _ in 0..3 {
    price *= rng.between(2, 3)
    bonus = rng.between(1, 5)
    prices.push((price, dues(prices, price)[price] + bonus))
    row += [bonus, price]
  }

  ModelSheet {
    coins: values.map(value => ModelCoin { name: "c{value}", value }),
    prices,
    ranges: row.map(value => (value, value)),
    limit: rng.between(400, 2000),
  }
}

// The same sheet on a real board, whose ranges are far too wide for the model to try them all.
pub fn on_full_board(sheet: ModelSheet, most_units: Int = 99, most_credits: Int = 9) -> ModelSheet {
  ranges = List.filled_by(sheet.ranges.size, at => {
    if at < sheet.coins.size or is_threshold(sheet, at) {
      (1, most_units)
    } else {
      (0, most_credits)
    }
  })

  ModelSheet { ..sheet, ranges }
}

fn is_threshold(sheet: ModelSheet, range: Size) -> Bool {
  range >= sheet.coins.size and (range - sheet.coins.size) % 2 == 0
}

// Adds a price or moves one, and keeps each at least as good a deal as the lower ones.
fn change_prices(edit sheet: ModelSheet, edit rng: Rng) {
  var wanted = copy sheet.prices
  if rng.chance(0.5) { _ = wanted.swap_remove(rng.below(wanted.size)) }
  price = rng.between(1, sheet.limit / 2)
  wanted.push((price, dues(sheet.prices, price)[price] + rng.between(0, 3)))
  wanted.sort()
  wanted.dedup_by(offer => offer.0)

  sheet.prices.clear()
  for (money, credits) in wanted {
    sheet.prices.push((money, max(max(credits, 1), dues(sheet.prices, money)[money])))
  }
}

test "the sheets are varied enough to reach each kind of report" {
  var kinds = Map<Text, Int>()
  for seed in 0..60 {
    sheet = everyday(seed)
    machine = sheet.closest()
    due = dues(sheet.prices, sheet.limit)
    outcomes = sheet.outcomes(machine)
    for (kind, applies) in [
      ("five coins", sheet.coins.count(coin => not coin.is_token) == 5),
      ("token", sheet.coins.any(coin => coin.is_token)),
      ("three prices", sheet.prices.size >= 3),
      ("unpayable price", sheet.prices.any(((price, _)) => outcomes[price].is_empty())),
      ("exact", sheet.is_exact(machine)),
      ("short", not due.size.all_below(at => outcomes[at].all(bought => bought >= due[at]))),
      ("extra", not due.size.all_below(at => outcomes[at].all(bought => bought <= due[at]))),
      ("unequal", outcomes.any(bought => bought.size > 1)),
    ] {
      kinds.get_or_insert(kind, 0) += if applies { 1 } else { 0 }
    }
  }

  for _, count in kinds { expect count >= 5 }
}

test "the sheets with optional coins reach each kind of fair report" {
  var kinds = Map<Text, Int>()
  for seed in 0..60 {
    sheet = with_optional_coins(seed)
    (off, machine) = sheet.fairest() else {
      kinds.increment("nothing fair")
      continue
    }

    kinds.increment("{min(off.count(is_off => is_off), 2)} off")
    kinds.increment(if sheet.without(off).is_exact(machine) { "no extra" } else { "extra" })
  }

  expect kinds.size == 6 and kinds.all((_, count) => count >= 5)
}
