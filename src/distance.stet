// Measures how far settings are from a sheet's prices. This is the search's inner loop, and nothing
// that's printed rests on it but the choice of settings.
import ./cabinet { Settings }
import ./mixes { Count, Positive }
import ./prices { credits_due }
import ./sheet { Sheet }

// Credits given short or extra, summed over amounts. Earlier fields matter more.
pub data Distance {
  at_prices: Int = 0,  // for each listed price, at the least amount that pays it
  overall: Int = 0,    // at every amount that can be paid
  short: Int = 0,      // the part of `overall` that's the players' loss
}

pub Distance is Ordered

pub fn Distance.plus(self, other: Distance) -> Distance {
  Distance {
    at_prices: @at_prices + other.at_prices,
    overall: @overall + other.overall,
    short: @short + other.short,
  }
}

// `short` looks at the worst coins for each amount, and `extra` at the best.
pub table Side | sign: Int {
  short        | -1
  extra        | 1
}

data Payment { money: Size, due: Count, prices_reached: Int }

pub type Ruler {
  values: List<Positive>,
  payments: List<Payment>,
  // Scratch space: the units for each amount, or none if it can't be paid.
  units: List<Int?>,
}

pub fn Ruler.new(sheet: Sheet) -> Ruler {
  dues = credits_due(sheet.offers, sheet.limit)
  var payments = List<Payment>(), previous = 0
  for money in sheet.payable_amounts() {
    prices_reached = sheet.offers.count(offer => previous < offer.price <= money)
    payments.push(Payment { money, due: dues[money], prices_reached })
    previous = money
  }

  var units: List<Int?> = List.filled(sheet.limit + 1, none)
  units[0] = 0
  Ruler { values: sheet.coin_values(), payments, units }
}

// Measures one side's distance. Gives up as soon as that and `other_side` exceed the ceiling.
pub fn Ruler.measure(
  edit self,
  settings: Settings,
  side: Side,
  other_side: Distance,
  ceiling: Distance,
) -> Distance? {
  // The short side's units are negated, so that both sides look for the greatest.
  sign = side.sign
  var distance = Distance {}
  for payment in @payments {
    var units = Int.min_value()
    for coin, value in @values {
      if value <= payment.money and @units[payment.money - value] is some(earlier) {
        units = max(units, earlier + sign * settings.coin_units[coin])
      }
    }

    @units[payment.money] = units
    gap = sign * (settings.credits_for(sign * units) - payment.due)
    if gap <= 0 { continue }
    distance.at_prices += gap * payment.prices_reached
    distance.overall += gap
    if side is :short { distance.short += gap }
    if distance.plus(other_side) > ceiling { return none }
  }

  distance
}
