// What the manufacturer asks for. All money is in the currency's steps.
import ./mixes { Positive, Table }
import ./money { Currency }
import ./prices { Offer }
import ./ranges { Ranges }

// A token is a coin in every way, except that the price card says what it's worth.
pub data Coin { name: Text, value: Positive, is_token: Bool = false }

pub data Sheet {
  currency: Currency,
  coins: List<Coin>,
  offers: List<Offer>,  // cheapest first
  limit: Size,
  ranges: Ranges,
} where ranges.coin_units.size == coins.size

pub fn Sheet.coin_values(self) -> List<Positive> {
  claim result.size == @coins.size
  claim every at, coin in @coins { result[at] == coin.value }

  @coins.map(coin => coin.value)
}

// The amounts above zero and up to the limit that some coins add up to, smallest first.
pub fn Sheet.payable_amounts(self) -> List<Size> {
  table = Table(@coin_values(), List.filled(@coins.size, 0), :least, @limit)
  var amounts = List<Size>()
  for money in 1..=@limit {
    if table.gain(money) is not none { amounts.push(money) }
  }

  amounts
}
