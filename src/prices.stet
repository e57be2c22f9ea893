// What a list of prices leads a player to expect.
import ./mixes { Count, Positive, total }

pub data Offer { price: Positive, credits: Count }

// A basket is any number of each offer, named by its position.
pub spec data Basket { picks: List<Int> }

pub spec fn basket_price(offers: [Offer], basket: Basket) -> Int {
  total(offers.map(offer => offer.price), basket.picks)
}

pub spec fn basket_credits(offers: [Offer], basket: Basket) -> Int {
  total(offers.map(offer => offer.credits), basket.picks)
}

// No basket that the money covers has more than this many credits.
pub spec fn honors(offers: [Offer], money: Int, credits: Int) -> Bool {
  every basket: Basket {
    if basket_price(offers, basket) <= money { basket_credits(offers, basket) <= credits }
  }
}

// Some basket that the money covers has at least this many credits.
pub spec fn affords(offers: [Offer], money: Int, credits: Int) -> Bool {
  any basket: Basket {
    basket_price(offers, basket) <= money and basket_credits(offers, basket) >= credits
  }
}

// These are the credits that the offers call for, no fewer and no more.
pub spec fn is_due(offers: [Offer], money: Int, credits: Int) -> Bool {
  honors(offers, money, credits) and affords(offers, money, credits)
}

// The offers give at least as much as each of the lines, for its price.
pub spec fn matches_each(offers: [Offer], lines: [Offer]) -> Bool {
  every line in lines { affords(offers, line.price, line.credits) }
}

pub proof fn affords_each_offer(offers: [Offer]) {
  claim matches_each(offers, offers)

  prove every at, offer in offers { affords(offers, offer.price, offer.credits) } by {
    affords_basket(offers, Basket { picks: [at] })
  }
}

pub proof fn affords_basket(offers: [Offer], basket: Basket) {
  claim affords(offers, basket_price(offers, basket), basket_credits(offers, basket))
}

proof fn purchases_add_up(
  offers: [Offer],
  money: Int,
  credits: Int,
  more_money: Int,
  more_credits: Int,
) {
  require affords(offers, money, credits) and affords(offers, more_money, more_credits)
  claim affords(offers, money + more_money, credits + more_credits)

  prove every a: Basket {
    every b: Basket {
      affords(
        offers,
        basket_price(offers, a) + basket_price(offers, b),
        basket_credits(offers, a) + basket_credits(offers, b),
      )
    }
  } by {
    both = Basket { picks: a.picks + b.picks }
    prove basket_price(offers, both) == basket_price(offers, a) + basket_price(offers, b)
    prove basket_credits(offers, both) == basket_credits(offers, a) + basket_credits(offers, b)
  }
}

proof fn matches_basket(offers: [Offer], lines: [Offer], basket: Basket) {
  require matches_each(offers, lines)
  claim affords(offers, basket_price(lines, basket), basket_credits(lines, basket))
  decreases basket.picks.size

  if basket.picks.last() is some(last) {
    rest = Basket { picks: basket.picks[..basket.picks.size - 1] }
    matches_basket(offers, lines, rest)
    if lines.get(last) is some(line) {
      purchases_add_up(
        offers,
        basket_price(lines, rest),
        basket_credits(lines, rest),
        line.price,
        line.credits,
      )
    }
  }
}

// Offers that match each line match every combination of the lines too.
pub proof fn matches_every_basket(offers: [Offer], lines: [Offer]) {
  require matches_each(offers, lines)
  claim every basket: Basket {
    affords(offers, basket_price(lines, basket), basket_credits(lines, basket))
  } by {
    matches_basket(offers, lines, basket)
  }
}

pub proof fn nothing_is_due_for_nothing(offers: [Offer]) {
  claim honors(offers, 0, 0) and affords(offers, 0, 0)
}

// For each amount from 0 to the limit, the credits in the best basket that it covers.
pub fn credits_due(offers: [Offer], limit: Size) -> List<Count> {
  claim result.size == limit + 1
  claim every money, credits in result { honors(offers, money, credits) }
  claim every money, credits in result { affords(offers, money, credits) }

  var due = List<Count>()
  due.reserve(limit + 1)
  for money in 0..limit + 1 {
    best = one_more_offer(offers, due)
    due.push(best)
  }

  due
}

// The credits due for the next amount. A best basket is one offer, and a best one for what's left.
inline fn one_more_offer(offers: [Offer], due: [Count]) -> Count {
  proved require every less, credits in due { honors(offers, less, credits) }
  proved require every less, credits in due { affords(offers, less, credits) }
  claim honors(offers, due.size, result) and affords(offers, due.size, result)

  var best: Count = 0
  proof affords_each_offer(offers)
  for offer in offers {
    if offer.price > due.size { continue }
    rest = due.size - offer.price
    proof purchases_add_up(offers, rest, due[rest], offer.price, offer.credits)
    best = max(best, due[rest] + offer.credits)
  }

  prove every basket: Basket {
    if basket_price(offers, basket) <= due.size { basket_credits(offers, basket) <= best }
  } by {
    last_offer_bounds(offers, due, best, basket)
  }

  best
}

spec fn covers_each(offers: [Offer], due: [Count], best: Int) -> Bool {
  every offer in offers {
    if offer.price <= due.size { due[due.size - offer.price] + offer.credits <= best }
  }
}

proof fn last_offer_bounds(offers: [Offer], due: [Count], best: Count, basket: Basket) {
  require every less, credits in due { honors(offers, less, credits) }
  require covers_each(offers, due, best)
  claim basket_price(offers, basket) >= 0
  claim if basket_price(offers, basket) <= due.size { basket_credits(offers, basket) <= best }
  decreases basket.picks.size

  if basket.picks.last() is some(last) {
    rest = Basket { picks: basket.picks[..basket.picks.size - 1] }
    last_offer_bounds(offers, due, best, rest)
  }
}
