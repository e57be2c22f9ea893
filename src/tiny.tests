// Generates sheets that are small enough to try every order of their coins, with odd ranges.
import ./model { ModelCoin, ModelSheet, distinct, dues }

type Small = Int where 0 <= it <= 2
type Value = Int where 1 <= it <= 4

pub data Choices { above_least: Small, width: Small }
pub data TinyCoin { value: Value, units: Choices }
pub data TinyBonus { credits: Choices, threshold: Choices }

pub data Tiny {
  first: TinyCoin,
  second: TinyCoin?,
  price: Value,
  more_credits: Small,
  price_break: (Value, Small)?,  // how much more it costs, and its bargain in credits
  credit: Choices,
  bonus: TinyBonus?,
  second_bonus: Choices?,  // the threshold of a bonus of 0..1 credits
}

fn Choices.range(self, least: Int) -> (Int, Int) {
  (least + @above_least, least + @above_least + @width)
}

pub fn Tiny.sheet(self) -> ModelSheet {
  coins = [some(@first), @second].filter_map(coin => coin)
  var prices: List<(Int, Int)> = [(@price, 1 + @more_credits)]
  if @price_break is some((more, bargain)) {
    price = min(@price + more, 6)  // Any coin can pay 6 within the limit.
    prices.push((price, dues(prices, price)[price] + bargain))
  }

  var ranges = coins.map(coin => coin.units.range(coin.value - 1)) + [@credit.range(1)]
  if @bonus is some(bonus) { ranges += [bonus.credits.range(0), bonus.threshold.range(2)] }
  if @second_bonus is some(threshold) { ranges += [(0, 1), threshold.range(4)] }
  ModelSheet {
    coins: List.filled_by(coins.size, at => ModelCoin { name: "c{at}", value: coins[at].value }),
    prices,
    ranges,
    limit: 8,
  }
}

fn sequences(sheet: ModelSheet, money: Int) -> List<List<Int>> {
  if money == 0 { return [[]] }
  var found = List<List<Int>>()
  for at, coin in sheet.coins {
    if coin.value <= money {
      found += sequences(sheet, money - coin.value).map(start => start + [at])
    }
  }

  found
}

test "the model's outcomes are those of playing every sequence in every order" (tiny: Tiny) {
  sheet = tiny.sheet()
  paid = List.filled_by(sheet.limit + 1, money => sequences(sheet, money))
  for machine in sheet.machines() {
    expect sheet.outcomes(machine)
      == paid.map(all => distinct(all.map(coins => machine.credits(coins))))
  }
}
