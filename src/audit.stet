// Decides whether settings are exact or fair, and finds the coins that show it if they aren't.
import ./cabinet { Settings, bought }
import ./distance { Ruler }
import ./mixes { total }
import ./payouts {
  Payouts, some_coins_buy_least, some_coins_buy_most, spread_covers_every_sequence,
}
import ./prices { Offer, credits_due, is_due }
import ./sheet { Sheet }
import ./terms { is_exact, is_fair }

pub type Difference =
  | short(coins: List<Size>, due: Int)
  | unequal(worse: List<Size>, better: List<Size>)
  | extra(coins: List<Size>, due: Int)

pub spec fn is_real(difference: Difference, payouts: Payouts, offers: [Offer]) -> Bool {
  match difference {
    :short(coins, due) => total(payouts.values, coins) <= payouts.limit
      and is_due(offers, total(payouts.values, coins), due)
      and bought(payouts.settings, coins) < due
    :extra(coins, due) => total(payouts.values, coins) <= payouts.limit
      and is_due(offers, total(payouts.values, coins), due)
      and bought(payouts.settings, coins) > due
    :unequal(worse, better) => total(payouts.values, worse) <= payouts.limit
      and total(payouts.values, worse) == total(payouts.values, better)
      and bought(payouts.settings, worse) < bought(payouts.settings, better)
  }
}

spec fn Difference.kind(self) -> Int {
  match self {
    :short(_, _) => 0
    :unequal(_, _) => 1
    :extra(_, _) => 2
  }
}

spec fn Difference.money(self, payouts: Payouts) -> Int {
  match self {
    :short(coins, _) | :unequal(coins, _) | :extra(coins, _) => total(payouts.values, coins)
  }
}

// Whatever difference some coins can show, one of its kind is listed, for no more money.
pub spec fn lists_smallest(listed: [Difference], payouts: Payouts, offers: [Offer]) -> Bool {
  every other: Difference {
    if is_real(other, payouts, offers) {
      any shown in listed {
        shown.kind() == other.kind() and shown.money(payouts) <= other.money(payouts)
      }
    }
  }
}

pub spec fn has_no_kind_twice(listed: [Difference]) -> Bool {
  every at in 1..listed.size { listed[at - 1].kind() < listed[at].kind() }
}

// Returns each kind of difference that there is, at the smallest amount that shows it.
pub fn differences(sheet: Sheet, payouts: Payouts) -> List<Difference> {
  proved require payouts.is_for(sheet)
  claim if result.is_empty() { is_exact(sheet, payouts.settings) }
  claim every difference in result { is_real(difference, payouts, sheet.offers) }
  claim lists_smallest(result, payouts, sheet.offers)
  claim has_no_kind_twice(result)

  offers = sheet.offers
  dues = credits_due(offers, payouts.limit)
  var short: Difference? = none, unequal: Difference? = none, extra: Difference? = none
  for money, due in dues {
    invariant if short is some(found) { is_real(found, payouts, offers) }
    invariant if unequal is some(found) { is_real(found, payouts, offers) }
    invariant if extra is some(found) { is_real(found, payouts, offers) }
    invariant if short is some(found) { found is :short(_, _) and found.money(payouts) < money }
    invariant if unequal is some(found) { found is :unequal(_, _) and found.money(payouts) < money }
    invariant if extra is some(found) { found is :extra(_, _) and found.money(payouts) < money }
    invariant every done in 0..money {
      if payouts.is_payable(done) {
        (payouts.least(done) >= dues[done] or is_by(short, payouts, done))
          and (payouts.least(done) >= payouts.most(done) or is_by(unequal, payouts, done))
          and (payouts.most(done) <= dues[done] or is_by(extra, payouts, done))
      }
    }

    spread = payouts.spread(money) else continue
    if short is none and spread.least < due { short = :short(payouts.worst_coins(money), due) }
    if extra is none and spread.most > due { extra = :extra(payouts.best_coins(money), due) }
    if unequal is none and spread.least < spread.most {
      unequal = :unequal(payouts.worst_coins(money), payouts.best_coins(money))
    }
  }

  prove every coins: List<Size> {
    if short is none and extra is none and total(payouts.values, coins) <= payouts.limit {
      dues.get(total(payouts.values, coins)) is some(due) and bought(payouts.settings, coins) == due
    }
  } by {
    spread_covers_every_sequence(payouts, coins)
  }

  prove every other: Difference {
    if is_real(other, payouts, offers) {
      match other {
        :short(_, _) => is_by(short, payouts, other.money(payouts))
        :unequal(_, _) => is_by(unequal, payouts, other.money(payouts))
        :extra(_, _) => is_by(extra, payouts, other.money(payouts))
      }
    }
  } by {
    match other {
      :short(coins, _) | :extra(coins, _) => spread_covers_every_sequence(payouts, coins)
      :unequal(worse, better) => {
        spread_covers_every_sequence(payouts, worse)
        spread_covers_every_sequence(payouts, better)
      }
    }
  }

  [short, unequal, extra].filter_map(found => found)
}

pub fn confirms_exact(sheet: Sheet, settings: Settings) -> Bool {
  claim result == is_exact(sheet, settings)

  var ruler = Ruler(sheet)
  ruler.confirms_exact(settings)
}

pub fn confirms_fair(sheet: Sheet, payouts: Payouts) -> Bool {
  proved require payouts.is_for(sheet)
  claim result == is_fair(sheet, payouts.settings)

  dues = credits_due(sheet.offers, payouts.limit)
  for money, due in dues {
    spread = payouts.spread(money) else continue
    if spread.least < due or spread.least != spread.most {
      proof some_coins_buy_least(payouts, money)
      proof some_coins_buy_most(payouts, money)
      return false
    }
  }

  prove every coins: List<Size> {
    if total(payouts.values, coins) <= payouts.limit {
      dues.get(total(payouts.values, coins)) is some(due)
        and due <= bought(payouts.settings, coins)
        and bought(payouts.settings, coins) == payouts.least(total(payouts.values, coins))
    }
  } by {
    spread_covers_every_sequence(payouts, coins)
  }

  true
}

// A difference has been found at this amount or a smaller one.
spec fn is_by(found: Difference?, payouts: Payouts, money: Int) -> Bool {
  found is some(difference) and difference.money(payouts) <= money
}
