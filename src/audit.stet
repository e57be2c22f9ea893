// Decides whether settings are exact, and finds the coins that show it if they aren't.
import ./cabinet { bought }
import ./mixes { total }
import ./payouts { Payouts, spread_covers_every_sequence }
import ./prices { Offer, affords, credits_due, honors }

pub type Difference =
  | short(coins: List<Size>, due: Int)
  | unequal(worse: List<Size>, better: List<Size>)
  | extra(coins: List<Size>, due: Int)

// These are the credits that the offers call for, no fewer and no more.
pub spec fn is_due(offers: [Offer], money: Int, credits: Int) -> Bool {
  honors(offers, money, credits) and affords(offers, money, credits)
}

// Every sequence of coins up to the limit buys just what's due.
pub spec fn is_exact(payouts: Payouts, offers: [Offer]) -> Bool {
  every coins: List<Size> {
    if total(payouts.values, coins) <= payouts.limit {
      is_due(offers, total(payouts.values, coins), bought(payouts.settings, coins))
    }
  }
}

pub spec fn is_real(difference: Difference, payouts: Payouts, offers: [Offer]) -> Bool {
  match difference {
    :short(coins, due) => total(payouts.values, coins) <= payouts.limit
      and is_due(offers, total(payouts.values, coins), due)
      and bought(payouts.settings, coins) < due
    :extra(coins, due) => total(payouts.values, coins) <= payouts.limit
      and is_due(offers, total(payouts.values, coins), due)
      and bought(payouts.settings, coins) > due
    :unequal(worse, better) => total(payouts.values, worse) <= payouts.limit
      and total(payouts.values, worse) == total(payouts.values, better)
      and bought(payouts.settings, worse) < bought(payouts.settings, better)
  }
}

// Returns each kind of difference that there is, at the smallest amount that shows it.
pub fn differences(payouts: Payouts, offers: [Offer]) -> List<Difference> {
  claim if result.is_empty() { is_exact(payouts, offers) }
  claim every difference in result { is_real(difference, payouts, offers) }

  dues = credits_due(offers, payouts.limit)
  var short: Difference? = none, unequal: Difference? = none, extra: Difference? = none
  for money, due in dues {
    invariant if short is some(found) { is_real(found, payouts, offers) }
    invariant if unequal is some(found) { is_real(found, payouts, offers) }
    invariant if extra is some(found) { is_real(found, payouts, offers) }
    invariant if short is none and extra is none {
      every done in 0..money {
        if payouts.is_payable(done) { payouts.most(done) <= dues[done] <= payouts.least(done) }
      }
    }

    spread = payouts.spread(money) else continue
    if short is none and spread.least < due { short = :short(payouts.worst_coins(money), due) }
    if extra is none and spread.most > due { extra = :extra(payouts.best_coins(money), due) }
    if unequal is none and spread.least < spread.most {
      unequal = :unequal(payouts.worst_coins(money), payouts.best_coins(money))
    }
  }

  prove every coins: List<Size> {
    if short is none and extra is none and total(payouts.values, coins) <= payouts.limit {
      dues.get(total(payouts.values, coins)) is some(due) and bought(payouts.settings, coins) == due
    }
  } by {
    spread_covers_every_sequence(payouts, coins)
  }

  [short, unequal, extra].filter_map(found => found)
}

// The harm that "exact" rules out, put without the prices.
pub proof fn equal_money_buys_equal_credits(
  payouts: Payouts,
  offers: [Offer],
  mine: [Size],
  yours: [Size],
) {
  require is_exact(payouts, offers)
  require mine.size <= Size.max_items() and yours.size <= Size.max_items()
  require total(payouts.values, mine) == total(payouts.values, yours)
  require total(payouts.values, mine) <= payouts.limit
  claim bought(payouts.settings, mine) == bought(payouts.settings, yours)
}
