// Why a side's distance is zero just when no coins at all are off on that side.
part of distance

spec fn lists_every_payment(sheet: Sheet, payments: [Payment]) -> Bool {
  (every payment in payments {
    1 <= payment.money <= sheet.limit
      and is_reachable(sheet.coin_values(), payment.money)
      and is_due(sheet.offers, payment.money, payment.due)
  })
    and (every later in 0..payments.size {
      every earlier in 0..later { payments[earlier].money < payments[later].money }
    })
    and every money in 1..sheet.limit + 1 {
      if is_reachable(sheet.coin_values(), money) {
        any at in 0..payments.size { payments[at].money == money }
      }
    }
}

spec fn has_only_reachable(values: [Positive], units: [Int?]) -> Bool {
  every money in 1..units.size {
    if units[money] is not none { is_reachable(values, money) }
  }
}

// Of all the coins that come to this money, some have these signed units and none have more.
spec fn is_best(values: [Positive], coin_units: [Count], sign: Int, money: Int, best: Int) -> Bool {
  (any coins: List<Size> {
    coins.size <= money
      and total(values, coins) == money
      and sign * total(coin_units, coins) == best
  })
    and every coins: List<Size> {
      if total(values, coins) == money { sign * total(coin_units, coins) <= best }
    }
}

spec fn step(
  values: [Positive],
  coin_units: [Count],
  sign: Int,
  known: [Int?],
  money: Int,
  coin: Int,
) -> Int? {
  value = values.get(coin) else return none
  entry = known.get(money - value) else return none
  earlier = entry else return none
  earlier + sign * (coin_units.get(coin) else 0)
}

spec fn is_greatest_step(
  values: [Positive],
  coin_units: [Count],
  sign: Int,
  known: [Int?],
  money: Int,
  greatest: Int,
) -> Bool {
  every coin in 0..values.size {
    if step(values, coin_units, sign, known, money, coin) is some(units) {
      units <= greatest and any last in 0..values.size {
        step(values, coin_units, sign, known, money, last) == greatest
      }
    }
  }
}

spec fn is_never_at(side: Side, sheet: Sheet, settings: Settings, money: Int) -> Bool {
  every coins: List<Size> {
    if total(sheet.coin_values(), coins) == money {
      match side {
        :short => honors(sheet.offers, money, bought(settings, coins))
        :extra => affords(sheet.offers, money, bought(settings, coins))
      }
    }
  }
}

proof fn nothing_is_best_for_nothing(values: [Positive], coin_units: [Count], sign: Int) {
  require values.size == coin_units.size
  claim is_best(values, coin_units, sign, 0, 0)
}

// Any coins are some smaller amount's coins and one more.
proof fn one_more_coin_bounds(
  values: [Positive],
  coin_units: [Count],
  sign: Int,
  known: [Int?],
  money: Int,
  coins: [Size],
) {
  require values.size == coin_units.size and 1 <= money < known.size and sign is 1 | -1
  require coins.size <= Size.max_items() and total(values, coins) == money
  require every less in 0..money {
    if is_reachable(values, less) {
      known[less] is some(best) and is_best(values, coin_units, sign, less, best)
    }
  }

  claim any coin in 0..values.size {
    step(values, coin_units, sign, known, money, coin) is some(units)
      and sign * total(coin_units, coins) <= units
  }

  rest = coins[..coins.size - 1]
  last = coins[coins.size - 1]
  mixes.nothing_gains_nothing(values, coin_units, rest)
  if last >= values.size {
    one_more_coin_bounds(values, coin_units, sign, known, money, rest)
  }
}

proof fn one_more_coin_reaches(
  values: [Positive],
  coin_units: [Count],
  sign: Int,
  money: Int,
  best: Int,
  coin: Size,
) {
  require coin < values.size == coin_units.size and money <= Size.max_items() and sign is 1 | -1
  require is_best(values, coin_units, sign, money - values[coin], best - sign * coin_units[coin])
  claim any coins: List<Size> {
    coins.size <= money
      and total(values, coins) == money
      and sign * total(coin_units, coins) == best
  }

  prove every rest: List<Size> {
    if rest.size < money
        and total(values, rest) == money - values[coin]
        and sign * total(coin_units, rest) == best - sign * coin_units[coin] {
      any coins: List<Size> {
        coins.size <= money
          and total(values, coins) == money
          and sign * total(coin_units, coins) == best
      }
    }
  } by {
    prove total(values, rest + [coin]) == money and sign * total(coin_units, rest + [coin]) == best
  }
}

proof fn best_is_one_more_coin(
  values: [Positive],
  coin_units: [Count],
  sign: Int,
  known: [Int?],
  money: Int,
  greatest: Int,
) {
  require values.size == coin_units.size
    and 1 <= money < known.size <= Size.max_items()
    and sign is 1 | -1
  require is_reachable(values, money)
    and has_only_reachable(values, known)
    and is_reachable(values, 0)
  require every less in 0..money {
    if is_reachable(values, less) {
      known[less] is some(best) and is_best(values, coin_units, sign, less, best)
    }
  }

  require is_greatest_step(values, coin_units, sign, known, money, greatest)
  claim is_best(values, coin_units, sign, money, greatest)

  prove every coins: List<Size> {
    if total(values, coins) == money {
      sign * total(coin_units, coins) <= greatest and any last in 0..values.size {
        step(values, coin_units, sign, known, money, last) == greatest
      }
    }
  } by {
    one_more_coin_bounds(values, coin_units, sign, known, money, coins)
  }

  prove every last in 0..values.size {
    if step(values, coin_units, sign, known, money, last) == greatest {
      is_best(values, coin_units, sign, money, greatest)
    }
  } by {
    one_more_coin_reaches(values, coin_units, sign, money, greatest, last)
  }
}

// More units never earn less, so an amount is off on a side just if its most extreme coins are.
proof fn best_coins_decide(
  side: Side,
  sheet: Sheet,
  settings: Settings,
  payment: Payment,
  best: Int,
) {
  require settings.coin_units.size == sheet.coins.size
  require is_due(sheet.offers, payment.money, payment.due)
  require is_best(sheet.coin_values(), settings.coin_units, side.sign, payment.money, best)
  claim is_never_at(side, sheet, settings, payment.money)
    == (side.sign * (earned(settings, side.sign * best) - payment.due) <= 0)

  prove every coins: List<Size> {
    if total(sheet.coin_values(), coins) == payment.money {
      side.sign * bought(settings, coins) <= side.sign * earned(settings, side.sign * best)
    }
  } by {
    match side {
      :short =>
        cabinet.more_units_never_earn_less(settings, -best, total(settings.coin_units, coins))
      :extra =>
        cabinet.more_units_never_earn_less(settings, total(settings.coin_units, coins), best)
    }
  }
}

proof fn payments_cover_all_coins(
  side: Side,
  sheet: Sheet,
  settings: Settings,
  payments: [Payment],
) {
  require settings.coin_units.size == sheet.coins.size and lists_every_payment(sheet, payments)
  claim if (every at in 0..payments.size {
    is_never_at(side, sheet, settings, payments[at].money)
  }) {
    is_never(side, sheet, settings)
  }

  prices.nothing_is_due_for_nothing(sheet.offers)
  prove every coins: List<Size> {
    total(sheet.coin_values(), coins) >= 0
      and is_reachable(sheet.coin_values(), total(sheet.coin_values(), coins))
      and if total(sheet.coin_values(), coins) == 0 { bought(settings, coins) == 0 }
  }
}
