// What a list of prices leads a player to expect.
import ./mixes { Count, Positive, Table, total }

pub data Offer { price: Positive, credits: Count }

// A basket is any number of each offer, named by its position.
pub spec fn basket_price(offers: [Offer], basket: [Size]) -> Int {
  total(offers.map(offer => offer.price), basket)
}

pub spec fn basket_credits(offers: [Offer], basket: [Size]) -> Int {
  total(offers.map(offer => offer.credits), basket)
}

// No basket that the money covers has more than this many credits.
pub spec fn honors(offers: [Offer], money: Int, credits: Int) -> Bool {
  every basket: List<Size> {
    if basket_price(offers, basket) <= money { basket_credits(offers, basket) <= credits }
  }
}

// Some basket that the money covers has just this many credits.
pub spec fn affords(offers: [Offer], money: Int, credits: Int) -> Bool {
  any basket: List<Size> {
    basket_price(offers, basket) <= money and basket_credits(offers, basket) == credits
  }
}

// For each amount from 0 to the limit, the credits in the best basket that it covers.
pub fn credits_due(offers: [Offer], limit: Size) -> List<Count> {
  claim result.size == limit + 1
  claim every money, credits in result { honors(offers, money, credits) }
  claim every money, credits in result { affords(offers, money, credits) }

  baskets =
    Table(offers.map(offer => offer.price), offers.map(offer => offer.credits), :most, limit)
  var due = List<Count>(), best: Count = 0
  spec var best_basket = List<Size>()
  for money in 0..limit + 1 {
    invariant due.size == money
    invariant every price in 0..money {
      if baskets.gain_at(price) is some(gain) { gain <= best }
    }

    invariant basket_price(offers, best_basket) <= money and best_basket.size <= money
    invariant basket_credits(offers, best_basket) == best

    if baskets.gain(money) is some(credits) and credits > best {
      best = credits
      spec best_basket = baskets.some_mix(money)
    }

    prove every basket: List<Size> {
      if basket_price(offers, basket) <= money { basket_credits(offers, basket) <= best }
    } by {
      if basket_price(offers, basket) <= money { mixes.table_bounds_every_mix(baskets, basket) }
    }

    due.push(best)
  }

  due
}
