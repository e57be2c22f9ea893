// Counts the credits that settings give beyond what the prices ask.
import ./payouts { Payouts }
import ./prices { Offer, credits_due }

// What an amount's best coins buy beyond its due.
pub data Extra { money: Size, credits: Int }

pub data Giveaway {
  at_prices: List<Extra>,
  most: Extra,  // at the smallest amount that has it
}

// `judged` has the amount where each price is judged.
pub fn given_away(payouts: Payouts, offers: [Offer], judged: [Size]) -> Giveaway {
  dues = credits_due(offers, payouts.limit)
  var most = Extra { money: 0, credits: 0 }
  for money, due in dues {
    spread = payouts.spread(money) else continue
    if spread.most - due > most.credits { most = Extra { money, credits: spread.most - due } }
  }

  var at_prices = List<Extra>()
  for money in judged {
    spread = payouts.spread(money) else panic("the coins left on pay each judged amount")
    at_prices.push(Extra { money, credits: spread.most - dues[money] })
  }

  Giveaway { at_prices, most }
}
