// What a cabinet pays out for each amount, over every sequence of coins up to the limit.
import ./cabinet { Settings, bought, earned }
import ./mixes { Count, Positive, Table, total }
import ./sheet { Sheet }

pub data Spread { least: Int, most: Int }

pub type Payouts {
  pub readonly values: List<Positive>,
  pub readonly settings: Settings,
  pub readonly limit: Size,
  fewest_units: Table,
  most_units: Table,
  spreads: List<Spread?>,  // for each amount, since the card goes through them many times
}
  claim @fewest_units.goal == :least and @most_units.goal == :most
  claim @fewest_units.costs == @values and @most_units.costs == @values
  claim @fewest_units.gains == @settings.coin_units and @most_units.gains == @settings.coin_units
  claim @fewest_units.limit == @limit and @most_units.limit == @limit
  claim @spreads.size == @limit + 1
  claim every money, spread in @spreads {
    is_spread(spread, @settings, @fewest_units.gain_at(money), @most_units.gain_at(money))
  }

spec fn is_spread(spread: Spread?, settings: Settings, fewest: Count?, most: Count?) -> Bool {
  (spread is not none) == (fewest is not none and most is not none)
    and if spread is some(known) {
      known.least == earned(settings, fewest else 0) and known.most == earned(settings, most else 0)
    }
}

pub fn Payouts.new(values: [Positive], settings: Settings, limit: Size) -> Payouts {
  claim result.values == values and result.settings == settings and result.limit == limit

  fewest_units = Table(values, settings.coin_units, :least, limit)
  most_units = Table(values, settings.coin_units, :most, limit)
  spreads: List<Spread?> = List.filled_by(limit + 1, money => Spread {
    least: settings.credits_for(try fewest_units.gain(money)),
    most: settings.credits_for(try most_units.gain(money)),
  })

  Payouts { values, settings, limit, fewest_units, most_units, spreads }
}

// The fewest and the most credits that this much money buys, or none if no coins add up to it.
pub fn Payouts.spread(self, money: Size) -> Spread? {
  require money <= @limit
  claim (result is not none) == @is_payable(money)
  claim if result is some(spread) {
    spread.least == @least(money) and spread.most == @most(money)
  }

  @spreads[money]
}

pub fn Payouts.worst_coins(self, money: Size) -> List<Size> {
  claim total(@values, result) == money and bought(@settings, result) == @least(money)

  @fewest_units.mix(money)
}

pub fn Payouts.best_coins(self, money: Size) -> List<Size> {
  claim total(@values, result) == money and bought(@settings, result) == @most(money)

  @most_units.mix(money)
}

pub spec fn Payouts.is_for(self, sheet: Sheet) -> Bool {
  @values == sheet.coin_values() and @limit == sheet.limit
}

pub spec fn Payouts.is_payable(self, money: Int) -> Bool {
  @fewest_units.gain_at(money) is not none and @most_units.gain_at(money) is not none
}

pub spec fn Payouts.least(self, money: Int) -> Int {
  earned(@settings, @fewest_units.gain_at(money) else 0)
}

pub spec fn Payouts.most(self, money: Int) -> Int {
  earned(@settings, @most_units.gain_at(money) else 0)
}

pub proof fn spread_covers_every_sequence(payouts: Payouts, coins: [Size]) {
  spec money = total(payouts.values, coins)
  claim if money <= payouts.limit {
    money >= 0
      and payouts.is_payable(money)
      and payouts.least(money) <= bought(payouts.settings, coins) <= payouts.most(money)
  }

  if money <= payouts.limit {
    units = total(payouts.settings.coin_units, coins)
    mixes.table_bounds_every_mix(payouts.fewest_units, coins)
    mixes.table_bounds_every_mix(payouts.most_units, coins)
    cabinet.more_units_never_earn_less(
      payouts.settings,
      payouts.fewest_units.gain_at(money) else 0,
      units,
    )
    cabinet.more_units_never_earn_less(
      payouts.settings,
      units,
      payouts.most_units.gain_at(money) else 0,
    )
  }
}

pub proof fn some_coins_buy_least(payouts: Payouts, money: Int) {
  require payouts.is_payable(money)
  claim any coins: List<Size> {
    total(payouts.values, coins) == money
      and bought(payouts.settings, coins) == payouts.least(money)
  }

  spec coins = payouts.fewest_units.some_mix(money)
  prove total(payouts.values, coins) == money
    and bought(payouts.settings, coins) == payouts.least(money)
}

pub proof fn some_coins_buy_most(payouts: Payouts, money: Int) {
  require payouts.is_payable(money)
  claim any coins: List<Size> {
    total(payouts.values, coins) == money and bought(payouts.settings, coins) == payouts.most(money)
  }

  spec coins = payouts.most_units.some_mix(money)
  prove total(payouts.values, coins) == money
    and bought(payouts.settings, coins) == payouts.most(money)
}
