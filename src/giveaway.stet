// Counts the credits that settings give beyond what the prices ask.
import ./cabinet { bought }
import ./mixes { total }
import ./payouts { Payouts, some_coins_buy_most, spread_covers_every_sequence }
import ./prices { Offer, affords, credits_due, is_due }

// What an amount's best coins buy beyond its due.
pub data Extra { money: Size, credits: Int }

pub data Giveaway {
  at_prices: List<Extra>,
  most: Extra,  // at the smallest amount that has it
}

// Some coins for this money buy just that many credits more than are due.
pub spec fn is_real(extra: Extra, payouts: Payouts, offers: [Offer]) -> Bool {
  extra.money <= payouts.limit and any coins: List<Size> {
    total(payouts.values, coins) == extra.money
      and is_due(offers, extra.money, bought(payouts.settings, coins) - extra.credits)
  }
}

// No coins up to this much money buy more than this many credits beyond what's due.
pub spec fn gives_at_most(credits: Int, money: Int, payouts: Payouts, offers: [Offer]) -> Bool {
  every coins: List<Size> {
    if total(payouts.values, coins) <= money {
      affords(offers, total(payouts.values, coins), bought(payouts.settings, coins) - credits)
    }
  }
}

pub spec fn is_true(given: Giveaway, payouts: Payouts, offers: [Offer]) -> Bool {
  Extra { money, credits } = given.most
  (every extra in given.at_prices { is_real(extra, payouts, offers) })
    and gives_at_most(credits, payouts.limit, payouts, offers)
    and (credits == 0 or is_real(given.most, payouts, offers))
    and gives_at_most(credits - 1, money - 1, payouts, offers)
}

// `judged` has the amount where each price is judged.
pub fn given_away(payouts: Payouts, offers: [Offer], judged: [Size]) -> Giveaway {
  claim is_true(result, payouts, offers)
  claim result.at_prices.size == judged.size
  claim every at, money in judged { result.at_prices[at].money == money }

  dues = credits_due(offers, payouts.limit)
  var most = Extra { money: 0, credits: 0 }
  for money, due in dues {
    invariant most.money <= money and most.money <= payouts.limit
    invariant most.credits == 0 or is_real(most, payouts, offers)
    invariant every done in 0..money {
      if payouts.is_payable(done) {
        payouts.most(done) - dues[done] <= most.credits
          and (done >= most.money or payouts.most(done) - dues[done] < most.credits)
      }
    }

    spread = payouts.spread(money) else continue
    proof some_coins_buy_most(payouts, money)
    if spread.most - due > most.credits { most = Extra { money, credits: spread.most - due } }
  }

  prove every coins: List<Size> {
    if total(payouts.values, coins) <= payouts.limit {
      dues.get(total(payouts.values, coins)) is some(due)
        and bought(payouts.settings, coins) - due <= most.credits
        and (total(payouts.values, coins) >= most.money
          or bought(payouts.settings, coins) - due < most.credits)
    }
  } by {
    spread_covers_every_sequence(payouts, coins)
  }

  var at_prices = List<Extra>()
  for at, money in judged {
    invariant at_prices.size == at and every done in 0..at { at_prices[done].money == judged[done] }

    spread = payouts.spread(money) else panic("the coins left on pay each judged amount")
    proof some_coins_buy_most(payouts, money)
    at_prices.push(Extra { money, credits: spread.most - dues[money] })
  }

  Giveaway { at_prices, most }
}
