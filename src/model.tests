// A slow, plain model that tries every setting and every sequence of coins, a unit at a time. It
// calls none of the program's code.
type Small = Int where 0 <= it <= 2
type Value = Int where 1 <= it <= 4

pub data Choices { above_least: Small, width: Small }
pub data ModelCoin { value: Value, units: Choices }
pub data ModelBonus { credits: Choices, threshold: Choices }

pub data World {
  first: ModelCoin,
  second: ModelCoin?,
  price: Value,
  more_credits: Small,
  price_break: (Value, Small)?,  // how much more it costs, and its bargain in credits
  credit: Choices,
  bonus: ModelBonus?,
  second_bonus: Choices?,  // the threshold of a bonus of 0..1 credits
}

// Bonuses are (credits, threshold).
pub data Machine { units: List<Int>, credit: Int, bonuses: List<(Int, Int)> }

pub const limit = 8

fn Choices.list(self, least: Int) -> List<Int> {
  List.filled_by(@width + 1, at => least + @above_least + at)
}

pub fn World.values(self) -> List<Int> { @coins().map(coin => Int(coin.value)) }

fn World.coins(self) -> List<ModelCoin> {
  if @second is some(second) { [@first, second] } else { [@first] }
}

// Pairs of (price, credits). Any coin can pay 6 within the limit.
pub fn World.prices(self) -> List<(Int, Int)> {
  base: List<(Int, Int)> = [(@price, 1 + @more_credits)]
  (more, bargain) = @price_break else return base
  price = min(@price + more, 6)
  base + [(price, due(base, price) + bargain)]
}

// The choices for each coin, for the credit, and then for each bonus's credits and threshold.
fn World.choices(self) -> List<List<Int>> {
  var choices = @coins().map(coin => coin.units.list(coin.value - 1)) + [@credit.list(1)]
  if @bonus is some(bonus) { choices += [bonus.credits.list(0), bonus.threshold.list(2)] }
  if @second_bonus is some(threshold) { choices += [[0, 1], threshold.list(4)] }
  choices
}

pub fn World.text(self) -> Text {
  ranges = @choices().map(list => "{list[0]}..{list[list.size - 1]}")
  count = @coins().size
  var text = "limit {limit}\ncredit every {ranges[count]}\n"
  for at, value in @values() { text += "coin c{at} {value} units {ranges[at]}\n" }
  for (price, credits) in @prices() { text += "price {credits} for {price}\n" }
  for pair in ranges[count + 1..].chunks(2) { text += "bonus {pair[0]} every {pair[1]}\n" }
  text
}

pub fn World.machines(self) -> List<Machine> {
  var rows: List<List<Int>> = [[]]
  for list in @choices() {
    rows = rows.flat_map(row => list.map(choice => row + [choice]))
  }

  count = @coins().size
  rows.map(row => Machine {
    units: row[..count],
    credit: row[count],
    bonuses: row[count + 1..].chunks(2).map(pair => (pair[0], pair[1])),
  })
}

pub fn due(prices: [(Int, Int)], money: Int) -> Int {
  var most = 0
  for (price, credits) in prices {
    if price <= money { most = max(most, credits + due(prices, money - price)) }
  }

  most
}

pub fn World.sequences(self, money: Int) -> List<List<Int>> {
  if money == 0 { return [[]] }
  var found = List<List<Int>>()
  for coin, value in @values() {
    if value <= money {
      found += @sequences(money - value).map(start => start + [coin])
    }
  }

  found
}

pub fn Machine.credits(self, coins: [Int]) -> Int {
  var credits = 0
  for (award, threshold) in @bonuses + [(1, @credit)] {
    var counted = 0
    for coin in coins {
      for _ in 0..@units[coin] {
        counted += 1
        if counted == threshold {
          counted = 0
          credits += award
        }
      }
    }
  }

  credits
}

// The closest machine by README.md's rule, and whether it's exact.
pub fn World.closest(self) -> (Machine, Bool) {
  prices = @prices()
  values = @values()
  sequences = List.filled_by(limit + 1, money => @sequences(money))
  dues = List.filled_by(limit + 1, money => due(prices, money))
  ranked = @machines().map(machine => {
    var gaps: List<Int?> = [], short = 0
    for money, paid in sequences {
      credits = paid.map(coins => machine.credits(coins)) + [dues[money]]
      (some(least), some(most)) = (credits.min(), credits.max()) else panic("it isn't empty")
      gaps.push(if paid.is_empty() { none } else { most - least })
      short += dues[money] - least
    }

    at_prices = prices.sum(((price, _)) => gaps[price..].filter_map(gap => gap)[0])
    var rank: List<Int> = [at_prices, gaps.filter_map(gap => gap).sum(), short]
    is_proportional = machine.units[0] > 0
      and values.size.all_below(
        coin => machine.units[coin] * values[0] == machine.units[0] * values[coin]
      )
    rank.push(if is_proportional { 0 } else { 1 })
    rank += machine.bonuses.reversed().map(bonus => bonus.0) + [machine.credit]
    rank += machine.bonuses.map(bonus => bonus.1)
    rank += if values.is_sorted() { machine.units } else { machine.units.reversed() }
    (rank, machine)
  })

  best = ranked.min_by(entry => entry.0) else panic("no range is empty")
  (best.1, best.0[1] == 0)
}
