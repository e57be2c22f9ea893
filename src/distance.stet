// Measures how far settings are from a sheet's prices. This is the search's inner loop.
part proofs/distance

import ./cabinet { Settings, bought, earned }
import ./mixes { Count, Positive, is_reachable, total }
import ./prices { affords, credits_due, honors, is_due }
import ./sheet { Sheet }
import ./terms { is_exact }

// Credits given short or extra, summed over amounts. Earlier fields matter more.
pub data Distance {
  at_prices: Int = 0,  // for each listed price, at the least amount that pays it
  overall: Int = 0,    // at every amount that can be paid
  short: Int = 0,      // the part of `overall` that's the players' loss
}

pub Distance is Ordered

// No distance is past this one.
pub const farthest = Distance {
  at_prices: Int.max_value(),
  overall: Int.max_value(),
  short: Int.max_value(),
}

pub fn Distance.plus(self, other: Distance) -> Distance {
  Distance {
    at_prices: @at_prices + other.at_prices,
    overall: @overall + other.overall,
    short: @short + other.short,
  }
}

// `short` looks at the worst coins for each amount, and `extra` at the best.
pub table Side | sign: Int {
  short        | -1
  extra        | 1
}

// No coins up to the limit buy fewer credits than are due, or for the other side, more.
pub spec fn is_never(side: Side, sheet: Sheet, settings: Settings) -> Bool {
  every coins: List<Size> {
    if total(sheet.coin_values(), coins) <= sheet.limit {
      match side {
        :short => honors(sheet.offers, total(sheet.coin_values(), coins), bought(settings, coins))
        :extra => affords(sheet.offers, total(sheet.coin_values(), coins), bought(settings, coins))
      }
    }
  }
}

pub spec fn Distance.is_zero(self) -> Bool { @at_prices == 0 and @overall == 0 and @short == 0 }

pub spec fn Distance.is_valid(self) -> Bool { @at_prices >= 0 and @overall >= 0 and @short >= 0 }

pub data Payment { money: Size, due: Count, prices_reached: Count }

pub type Ruler {
  pub readonly sheet: ProofOnly<Sheet>,
  pub readonly values: List<Positive>,
  pub readonly payments: List<Payment>,
  // Scratch space: the units for each amount, or none if it can't be paid.
  units: List<Int?>,
}
  claim @values == @sheet.coin_values() and @units.size == @sheet.limit + 1
  claim lists_every_payment(@sheet, @payments)
  claim @units[0] == 0 and has_only_reachable(@values, @units)

pub fn Ruler.new(sheet: Sheet) -> Ruler {
  claim result.sheet == sheet

  dues = credits_due(sheet.offers, sheet.limit)
  amounts = sheet.payable_amounts()
  var payments = List<Payment>(), previous = 0
  for at, money in amounts {
    invariant payments.size == at
    invariant every done in 0..at {
      payments[done].money == amounts[done] and payments[done].due == dues[amounts[done]]
    }

    prices_reached = sheet.offers.count(offer => previous < offer.price <= money)
    payments.push(Payment { money, due: dues[money], prices_reached })
    previous = money
  }

  var units: List<Int?> = List.filled(sheet.limit + 1, none)
  units[0] = 0
  Ruler { sheet: proof_only(sheet), values: sheet.coin_values(), payments, units }
}

// Measures one side's distance. Gives up as soon as that and `other_side` exceed the ceiling.
pub fn Ruler.measure(
  edit self,
  settings: Settings,
  side: Side,
  other_side: Distance,
  ceiling: Distance,
) -> Distance? {
  require settings.coin_units.size == @values.size
  claim @sheet == old @sheet
  claim if result is some(distance) { distance.is_valid() }
  claim if ceiling == farthest { result is not none }
  claim (result is some(distance) and distance.is_zero()) == is_never(side, @sheet, settings)

  // The short side's units are negated, so that both sides look for the greatest.
  sign = side.sign
  var distance = Distance {}
  proof nothing_is_best_for_nothing(@values, settings.coin_units, sign)
  for at, payment in @payments {
    // Whatever an earlier call left in the scratch space, each amount so far has been rewritten.
    invariant every done in 0..at {
      @units[@payments[done].money] is some(best)
        and is_best(@values, settings.coin_units, sign, @payments[done].money, best)
    }

    // A distance is only ever counted for coins that really are off.
    invariant distance.is_zero() or not is_never(side, @sheet, settings)
    invariant distance.is_valid()
    invariant if distance.is_zero() {
      every done in 0..at { is_never_at(side, @sheet, settings, @payments[done].money) }
    }

    units = greatest_units(@values, settings.coin_units, sign, @units, payment.money)
    proof best_is_one_more_coin(@values, settings.coin_units, sign, @units, payment.money, units)
    proof best_coins_decide(side, @sheet, settings, payment, units)
    @units[payment.money] = units
    gap = sign * (settings.credits_for(sign * units) - payment.due)
    if gap <= 0 { continue }
    distance.at_prices += gap * payment.prices_reached
    distance.overall += gap
    if side is :short { distance.short += gap }
    if distance.plus(other_side) > ceiling { return none }
  }

  proof payments_cover_all_coins(side, @sheet, settings, @payments)
  distance
}

pub fn Ruler.confirms_never(edit self, side: Side, settings: Settings) -> Bool {
  require settings.coin_units.size == @values.size
  claim @sheet == old @sheet
  claim result == is_never(side, @sheet, settings)

  @measure(settings, side, Distance {}, Distance {}) is some(distance) and distance == Distance {}
}

pub fn Ruler.confirms_exact(edit self, settings: Settings) -> Bool {
  require settings.coin_units.size == @values.size
  claim @sheet == old @sheet
  claim result == is_exact(@sheet, settings)

  @confirms_never(:short, settings) and @confirms_never(:extra, settings)
}

// The greatest signed units for this money, given those for each smaller amount.
inline fn greatest_units(
  values: [Positive],
  coin_units: [Count],
  sign: Int,
  known: [Int?],
  money: Size,
) -> Int {
  require coin_units.size == values.size and money < known.size
  claim is_greatest_step(values, coin_units, sign, known, money, result)

  var units = Int.min_value()
  for coin, value in values {
    invariant units == Int.min_value()
      or any last in 0..coin { step(values, coin_units, sign, known, money, last) == units }

    if value <= money and known[money - value] is some(earlier) {
      units = max(units, earlier + sign * coin_units[coin])
    }
  }

  units
}
