// What the manufacturer asks for. All money is in the currency's steps.
import ./mixes { Positive, Table, is_reachable }
import ./money { Currency }
import ./prices { Offer }
import ./ranges { Range, Ranges }

// A token is a coin in every way, except that the price card says what it's worth.
pub data Coin {
  name: Text,
  value: Positive,
  is_token: Bool = false,
  is_optional: Bool = false,  // The cabinet can be set to reject it.
}

pub data Sheet {
  currency: Currency,
  coins: List<Coin>,
  offers: List<Offer>,  // cheapest first
  limit: Size,
  ranges: Ranges,
} where ranges.coin_units.size == coins.size

pub fn Sheet.coin_values(self) -> List<Positive> {
  claim result.size == @coins.size
  claim every at, coin in @coins { result[at] == coin.value }

  @coins.map(coin => coin.value)
}

// The amounts above zero and up to the limit that some coins add up to, smallest first.
pub fn Sheet.payable_amounts(self) -> List<Size> {
  claim every amount in result {
    1 <= amount <= @limit and is_reachable(@coin_values(), amount)
  }

  claim every later in 0..result.size {
    every earlier in 0..later { result[earlier] < result[later] }
  }

  claim every amount in 1..@limit + 1 {
    if is_reachable(@coin_values(), amount) { result.has(amount) }
  }

  table = Table(@coin_values(), List.filled(@coins.size, 0), :least, @limit)
  var amounts = List<Size>()
  for money in 1..@limit + 1 {
    invariant every amount in amounts {
      1 <= amount < money and is_reachable(@coin_values(), amount)
    }

    proof mixes.table_has_what_is_reachable(table, money)
    if table.gain(money) is not none { amounts.push(money) }
  }

  amounts
}

// A price is judged at the least amount that pays it.
pub spec fn Sheet.judges_at(self, price: Int, money: Int) -> Bool {
  price <= money <= @limit
    and is_reachable(@coin_values(), money)
    and every less in price..money { not is_reachable(@coin_values(), less) }
}

pub fn Sheet.judged_amounts(self) -> List<Size> {
  claim result.size == @offers.size
  claim every at, offer in @offers { @judges_at(offer.price, result[at]) }

  payable = @payable_amounts()
  var amounts = List<Size>()
  for at, offer in @offers {
    invariant amounts.size == at

    first = payable.find_where(amount => amount >= offer.price) else panic("a price can be paid")
    amounts.push(payable[first])
  }

  amounts
}

// About the most units that this money counts, with each coin at the lowest of these ranges.
pub fn Sheet.leanest_units(self, ranges: Ranges, money: Int) -> F64 {
  var units = 0.0
  for coin, range in ranges.coin_units {
    units = max(units, F64(range.low) * F64(money) / F64(@coins[coin].value))
  }

  units
}

// The same sheet with another limit, which needn't reach each coin and price.
pub fn Sheet.up_to(self, limit: Size) -> Sheet { Sheet { ..self, limit } }

// The same prices, limit and money, with only the coins that aren't off.
pub fn Sheet.without(self, off: [Bool]) -> Sheet {
  require off.size == @coins.size
  claim never panics
  claim terminates
  claim result.coins == left_on(@coins, off)
  claim result.ranges.coin_units == left_on(@ranges.coin_units, off)
  claim result.ranges.units_per_credit == @ranges.units_per_credit
  claim result.ranges.bonuses == @ranges.bonuses
  claim result.offers == @offers and result.limit == @limit
  claim if not off.has(true) { result == self }

  var coins = List<Coin>(), coin_units = List<Range>()
  for at, coin in @coins {
    if off[at] { continue }
    coins.push(coin)
    coin_units.push(@ranges.coin_units[at])
  }

  Sheet { ..self, coins, ranges: Ranges { ..@ranges, coin_units } }
}

spec fn left_on<T: Exact>(items: [T], off: [Bool]) -> [T] {
  is_off = off.last() else return []
  earlier = left_on(items, off[..off.size - 1])
  if not is_off and items.get(off.size - 1) is some(item) { earlier + [item] } else { earlier }
}
